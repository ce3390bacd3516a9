# Notes

## Open questions
None.

## Rules that must always hold
1. A build uses only parts that every one of its markets accepts, and the cheapest of those.
2. A build's manual has every language that any of its markets requires.
3. A blank is unknown, never "anything" or zero. A build that has one can't be approved.
4. A merger is suggested only when its exact total cost is lower.
5. Nothing is shown or exported as approved unless it's exactly what somebody approved.
6. What staff have entered is never lost without their being told.
7. After any change, the screen warns if the export no longer matches the plan.
8. A copy whose plan has been superseded replaces neither that newer plan nor its export.
9. Work that can't be saved at the end is kept in a file whenever the folder can take one.
10. Taking a proposal gives exactly the builds shown, and lowers the total by exactly the saving shown, which is above zero.
11. Taking a proposal changes only which builds the free markets are in. Every approved build stays approved and unchanged, and no market is lost or becomes blocked.
12. The Best plan screen says "Cheapest possible" only when that's true, and only if no free market has ticked a part without a price.
13. Deleting a part is one change, and one `u` restores the plan exactly.
14. When a part is deleted, a build keeps its specification and its approval if none of its markets had the part ticked.
15. The plan that's saved after a deletion opens again, just as it was left.
16. While a prompt or the move dialog is open, nothing but Enter changes the plan.
17. Neither stopping the program nor exporting loses a plan without the user's being told.

## Other rules
- A kettle has one plug, one heater and one label. A label that bears two marks is entered as a part of its own, such as "CE+UKCA".
- There's one setup cost, paid once by each build. Volumes should cover the same period as that figure.
- Every language that's ticked is required, and each adds its price to every kettle of the build.
- Money is in yuan, with up to four decimal places, and is never rounded. A price, the setup cost and a volume each run from 0 to a billion. A comma may only separate thousands, and an exponent is refused.
- A blank setup cost blocks every build. A blank price blocks only the builds that could use that part.
- Taking away a requirement's last tick makes it blank. "None" is a complete answer for languages, and a conflict for a plug, a heater or a label.
- Of two parts with the same price, the one that was added first is used.
- A new market starts in a build of its own. A move that causes a conflict is allowed, and shown.
- A merged build takes the lowest of the numbers. A number isn't used again, unless the change that made it is undone.
- Any change to a build's markets, volumes, chosen parts, costs or names needs a new approval. If it's changed back, the old approval counts again. A market that's deleted and typed in again goes to the end of its build, which can count as a change.
- A part is known by its name and price. So one that's deleted, added again with both the same, and ticked as before, brings back an old approval.
- The Mergers panel warns that a new approval will be needed whenever a merger includes an approved build, even if it puts back a build whose old approval counts again.
- A blocked build is left out of the total and of the mergers, and both say so.
- The Mergers screen may miss the best group of three or more. With 200 builds that can all share, its search takes some seconds after each change, or minutes if each accepts dozens of parts.
- A market is free unless its build is approved now, or is blocked. No market joins or leaves such a build in a proposal, and the Best plan screen names it with the reason.
- That screen's first row is the cheapest proposal, and a tie goes to fewer builds. Then comes the cheapest for each smaller number of builds. A row appears only if its exact total is lower than today's, so a number of builds can be skipped. The same plan always gives the same rows.
- The screen says "Best found" whenever a family has more than 14 free markets. README.md says what's still promised of the first row then. Nothing more is promised of the lower rows.
- It also says "Best found" whenever a free market has ticked a part whose price is blank, with rows or without, even if no price would in fact give a saving. It gives the number of those parts, and names as many as fit in three lines, in the order of the Prices screen. The rows still leave out every build that a blank price would block.
- In a proposal, a build made of whole old builds takes the lowest of their numbers. The rest get new numbers, in the order in which their earliest markets were added.
- Taking a proposal is one change, and records no approval. If it puts a build back just as it was once approved, under the same number, that approval counts again, as after any other change.
- The search for the best plan runs only while its screen is open. Meanwhile the screen says "Searching", Enter does nothing, and other keys and signals act within a second, though `4` still waits for the Mergers screen's own search. Leaving the screen drops an unfinished search. Its rows are kept until the next change or undo. If it breaks down, the screen says so, and the program carries on.
- A merger's panel names all of its markets. The key help never breaks a line between a key and its meaning.
- An export has every build, stamped APPROVED, DRAFT or BLOCKED, and the time in UTC. It replaces the last export, and doesn't follow later changes: only `x` writes it.
- Every screen shows EXPORT OUT OF DATE exactly while specifications.html differs from what `x` would write now, apart from its time. With no export there's no warning, and one that can't be read is out of date. `x` can't replace one that it may not read. Outside changes to it are noticed at the next start or `x`. The warning never hides NOT SAVED.
- When a market or a part is added or renamed, its name has to differ from the other markets', or those of the other parts of its kind. Case doesn't count. Full-width letters, digits, punctuation and spaces (U+FF01 to U+FF60, and U+3000) count as the ordinary ones. U+00AD, U+200B to U+200F, U+2060 and U+FEFF are ignored, and a name that's then blank is refused.
- Some names that look alike are still accepted: "TÜRKİYE" beside "Türkiye", names that differ by the kind of apostrophe, a no-break space or a doubled space, and a few that show as nothing, such as U+3164.
- A name is stored as typed, less the spaces at its ends. It can't have control characters, which include U+200E and U+200F.
- A saved plan's names need only differ by more than case, so one with names that look alike opens, and can be edited and saved. Renaming one of those needs a name that's distinct.
- Deleting a plug, a heater or a label unticks it in every market. The message names it, says how many markets had it ticked if any did, and says that `u` undoes it. It names no markets or builds, and cuts a name short at 600 columns, so it always fits at 80 by 24.
- A market that accepted only the deleted part is left with a blank, as if it had been unticked by hand, so its build is blocked. The message says how many markets that happened to.
- The message also says how many builds now have a conflict that had none before, if any do. That includes one that was already blocked by a blank.
- A language can't be deleted while a market requires it, since nothing else meets that demand. The message says so, with the number of those markets, and nothing changes.
- The panel that explains the selection grows to half of the screen. On Markets and Sharing, what still doesn't fit ends in …, and the export has it all for each build. On Mergers it scrolls. The panel on Best plan grows until five rows are left above it, and scrolls too.
- Undo goes back as far as the start of the run. It may take back a build number that's been exported, and the export is then out of date.
- Only one copy of the program can have a folder open. It refuses a damaged plan.json, including one with a build or an approval whose number hasn't been given out yet. Edit that by hand only while the program is closed.
- A save fails if plan.json has been changed from outside: by hand, from a backup, or by a second copy that got in because the folder or its .lock was replaced. The two plans aren't combined. A plan.json that has been deleted is written again.
- When plan.json has been changed from outside or can't be read, `x` shows NOT EXPORTED with the reason and leaves the export alone, even if there's nothing to save. A missing plan.json doesn't stop it, and nor does one whose layout alone has changed.
- `x` also shows NOT EXPORTED with the reason, and changes no file, when specifications.html is a symbolic link, or plan.json is a symbolic link that leads to it, even if the link's target is missing. So it does when specifications.html holds a plan that an unsaved file links to. A hard link doesn't stop it, since the other name keeps its contents.
- A failed save shows NOT SAVED and is tried every two seconds. If it still fails at the end, the plan is printed and the exit code is 1, even if a signal or a closed window stopped the program. A signal waits for a search for mergers to finish, and one that comes during the last save is ignored.
- However the program is stopped, short of a kill, it checks plan.json, even with nothing to save. One that holds this plan, in any layout, is left as it is. A missing one is written again, unless the run began without one and changed nothing; a change that was undone counts as a change. If it holds another plan or can't be read, or its folder is gone, that's a failed last save, even for a superseded copy or an empty plan.
- After a failed last save, the plan is also written into its folder as unsaved-1.json, or the lowest such number that's free, and the error names it. It replaces no file. Each start names any such files until the first key, or says that the folder can't be listed. The program never loads or removes them.
