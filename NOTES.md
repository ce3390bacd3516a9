# Notes

## Open questions
None.

## Rules that must always hold
1. A build uses only parts that every one of its markets accepts, and the cheapest of those. Its manual has every language that any of them requires.
2. A blank is unknown, never "anything" or zero. A build that has one can't be approved.
3. A merger is suggested only when its exact total cost is lower.
4. Nothing is shown or exported as approved unless it's exactly what somebody approved.
5. What staff have entered is never lost without their being told, even by stopping the program or exporting. Work that can't be saved at the end is kept in a file whenever the folder can take one.
6. After any change, the screen warns if the export no longer matches the plan.
7. A copy whose plan has been superseded replaces neither that newer plan nor its export.
8. Taking a proposal, which is a row of Best plan, gives exactly the builds shown, and lowers the total by exactly the saving shown, which is above zero. It changes only which builds the free markets are in. Every approved build stays approved and unchanged, and no market is lost or becomes blocked.
9. Best plan says "Cheapest possible" only when that's true, and only if no free market has ticked a part without a price.
10. Deleting a part is one change, which one `u` restores exactly, and the plan that's saved then opens again just as it was left. A build keeps its specification and its approval if none of its markets had the part ticked.
11. While a prompt or the move dialog is open, nothing but Enter changes the plan.

## Other rules
These are the ones that neither SPEC.md nor README.md gives.

### Entries
- Money is in yuan, with up to four decimal places, and is never rounded. A price, the setup cost and a volume each run from 0 to a billion. A comma may only separate thousands, and an exponent is refused.
- "None" is a complete answer for languages, and a conflict for a plug, a heater or a label. A move that causes a conflict is allowed. Parts are listed in the order in which they were added.
- A name is stored as typed, less the spaces at its ends. It can't have control characters, which include U+200E and U+200F.
- A new or changed name has to differ from the other markets', or those of the other parts of its kind, by more than case. Full-width letters, digits, punctuation and spaces (U+FF01 to U+FF60, and U+3000) count as the ordinary ones. U+00AD, U+200B to U+200F, U+2060 and U+FEFF are ignored, and a name that's then blank is refused. A saved plan's names need only differ by more than case, so one with such likenesses can still be opened, edited and saved.
- Other names that look alike are accepted. "TÜRKİYE" is accepted beside "Türkiye", so case does sometimes count. So are names that differ by a Cyrillic "А" for a Latin "A", the kind of apostrophe, a no-break space or a doubled space, and a few that show as nothing, such as U+3164.
- The message after a part's deletion names the part, cut short at 600 columns so that it all fits at 80 by 24, and says that `u` undoes it. It counts, without naming them, any markets that had it ticked, any that are left blank, and any builds with a new conflict, even those that a blank already blocked. A required language's refusal counts the markets that require it.
- Undo goes back as far as the start of the run, even if that takes back a build number that's been exported.

### Builds and approvals
- A merged build, or a proposal's build that's made of whole old ones, takes the lowest of their numbers. A proposal's other builds get new numbers, in the order in which their earliest markets were added.
- An approval covers a build's number, markets, volumes, chosen parts, costs and names, however they came to be so. A merger or a proposal can therefore bring an old approval back. So can a part that's deleted, added again with the same name and price, and ticked as before. A market that's deleted and typed in again goes to the end of its build, which can count as a change.
- The Mergers panel warns that a new approval will be needed whenever a merger includes an approved build, even if it puts back a build whose old approval counts again.

### Searches
- With 200 builds that can all share, the search for mergers takes some seconds after each change, or minutes if each accepts dozens of parts. Keys and signals wait for it.
- The search for the best plan runs only while its screen is open, and its rows are kept until the next change or undo. Meanwhile the screen says "Searching", Enter does nothing, and other keys and signals act within a second. Sixty markets that can all share, with a few ticks in each requirement, take ten seconds at most. If the search breaks down, the screen says so and offers no rows, and the program carries on.
- Best plan gives a tie to fewer builds, skips a number of builds that saves nothing, and always gives the same plan the same rows. It names each build that it leaves alone, with the reason.
- Under "Best found", the first row, or today's plan if there's none, still can't be made cheaper at the known prices by moving one free market, even to a build of its own, or by merging two builds of free markets. With up to 60 markets, all free, it also costs no more than taking the top merger until none is left. Nothing more is promised of the lower rows.
- A missing price brings "Best found" even with no rows, or if no price would in fact give a saving. The screen counts those parts, and names as many as fit in three lines, in the order of the Prices screen. No row has a build that a blank price would block.

### The screen
- The panel that explains the selection grows to half of the screen, or on Best plan until five rows are left above it. On Markets and Sharing, what still doesn't fit ends in …, and the export has it all for each build. A merger's panel names all of its markets.
- The key help never breaks a line between a key and its meaning, and EXPORT OUT OF DATE never hides NOT SAVED.
- Alt-[ and Alt-Shift-O are how a terminal begins keys such as the arrows, so they can swallow a key that follows within 50 ms.

### Exporting
- An export replaces the last one. It has every build, stamped APPROVED, DRAFT or BLOCKED, and the time in UTC.
- EXPORT OUT OF DATE ignores that time. With no export there's no warning, and one that can't be read is out of date. An outside change to it is noticed only at the next start or `x`.
- A refused `x` shows NOT EXPORTED with the reason, and changes no file. It's refused for the reasons in README.md even with nothing to save, or if a link's target is missing, and also if it may not read the old export. A missing plan.json or a hard link doesn't stop it.

### Saving
- The program refuses to open a damaged plan.json, including one with a build or an approval whose number hasn't been given out yet.
- A failed save is tried again every two seconds. Somebody else's change may come from a backup, or from a second copy that got in because the folder or its .lock was replaced. The two plans aren't combined. A change of layout alone doesn't count, and a missing plan.json is written again at the next save.
- However the program is stopped, short of a kill, it checks plan.json, even with nothing to save. It doesn't rewrite one that holds this plan. It writes a missing one even if the run's only change was undone. If the file holds another plan or can't be read, or its folder is gone, the last save has failed, even for a superseded copy or an empty plan. The error names the unsaved file, if one was written. A signal that comes during the last save is ignored.
- The names of unsaved files show at each start until the first key, or else the screen says that the folder can't be listed. The program never loads or removes those files.
