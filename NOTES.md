# Notes

## Open questions
- **Can a kettle carry several labels?** For now it has one plug, one heater and one label. A label that bears two marks is entered as a part of its own, such as "CE+UKCA".
- **Is the setup cost the same for every version?** For now there's one figure, paid once by each build. Volumes should cover the same period as that figure.
- **Does a market ever accept one language or another?** For now every language that's ticked is required, and each adds its price to every kettle of the build.

## Rules that must always hold
1. A build uses only parts that every one of its markets accepts, and the cheapest of those.
2. A build's manual has every language that any of its markets requires.
3. A blank is unknown, never "anything" or zero. A build that has one can't be approved.
4. A merger is suggested only when its exact total cost is lower.
5. Nothing is shown or exported as approved unless it's exactly what somebody approved.
6. What staff have entered is never lost without their being told.
