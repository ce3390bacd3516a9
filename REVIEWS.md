# Reviews

## 2027-01-08, at 4320e32
I typed into the built program on a terminal, and found two bugs. Neither is in the costs, the searches or deleting a part.

Tried, with nothing wrong:
- 368 generated plans of 4 to 22 markets, with ties, zeros, blanks and approvals, and three presses of `d` on Prices in each. An independent model agreed on the totals, the saved plan, undo, the export's warning and its number of approvals, the top merger's saving, and the Best plan rows (by trying every grouping, for up to 8 free markets). Each plan then took 400 random keys and a restart.
- Odd amounts and names, a paste outside a prompt, and windows from 1 by 1 to 300 by 100.
- A plan.json that's cut short, mistyped or replaced while open, a linked folder, a second copy and a kill. A plan.json that links out of its folder is refused with an error.
- With 250 markets, Best plan took under 2 s and Mergers about 5 s. With 2,000, a deletion took 0.2 s.

### Bugs, worst first
Each input starts from the sample, in a new folder, with Germany selected.

**1. An Alt key in a prompt changes the plan behind it, and can lose data with no message.** Alt-B, Alt-D and Alt-Backspace are a terminal's usual keys for moving over or deleting a word. Each arrives as Esc and the other key together, as from tmux's `send-keys M-b`.

The right answer is that the key edits the typed text, or does nothing. The plan shouldn't change before Enter. NOTES.md says that what staff have entered is never lost without their being told (rule 6), and that only what somebody approved is exported as approved (rule 5).

In each case the prompt closed, and this was saved:

| Input | What the program did |
|-|-|
| `a`, type "New Zeland", Alt-B | Erased Germany's plug requirement, with no message. Build 1 became blocked, and the total fell to ¥14,051,690.00 |
| `a`, type "Swedn", Alt-Backspace, type "Sweden", Enter | Ran "Sweden" as commands. It deleted Germany, set Austria's plugs to "none", and added no market. The next letter cleared "Deleted Germany". After `q` and a restart, there's nothing to undo |
| `r`, Ctrl-A, Alt-D | Deleted Germany. On the label CE in Prices, it deleted CE and its five ticks. Both did show their message |
| `r`, Alt-Y | Approved build 1, which `x` then stamped APPROVED |

**2. Mergers says that a build will need a new approval when it won't (minor).** Press `y` to approve build 1. Move Austria to a new build, which is 10, and approve that. Press `4`, and select "Germany + Austria". The panel says "This changes an approved build, so it will need a new approval." Press Enter: build 1 is approved at once, and `x` stamps it APPROVED.

NOTES.md says that the old approval counts again, so the panel shouldn't promise that somebody will have to approve the build first.

### For the owner to decide
I saw each of these. They look deliberate, but could hurt a user.
- **Should quitting check that plan.json is still there?** Delete it while the program is open, and press `q` with no further change. The exit code is 0, nothing is said, and the whole plan is gone, though the program held it. If an older copy is put over it instead, the newer work goes just as silently. NOTES.md's "A plan.json that has been deleted is written again" holds only at the next change.
- **Should a deletion say when it causes a conflict?** Give Germany the labels CE and RCM only, approve build 1, and delete CE. The message is just "Deleted CE, which 5 markets had ticked. Press u to undo." But the approved build is now blocked, and the total falls by about ¥3.1 million. On Prices, the only other sign is "+ 2 unknown". A deletion that leaves a blank does get a warning.
- **Should a doubled `d` delete two parts?** On CE, `dd` also deletes CE+UK, and leaves six markets blank. The message names only CE+UK, and one `u` leaves CE deleted.
- **Should a new part bring back a deleted part's approval?** Approve build 1, delete CE, add a label CE at ¥0.08, and tick it for Germany and Austria. Build 1 is approved with no `y`, though the part may be another supplier's.

Limits that are already in README.md or NOTES.md, and still hold:
- "South Africa" can be entered again with a no-break space, or with two spaces, so a market could be counted twice.
- An old APPROVED export that's copied over the current one brings no warning until the next start.
- If the folder is gone and the window is closed, the unsaved work is lost.
- An approval that's written into plan.json by hand is exported as APPROVED.

## 2027-01-08, second review, at 689ea8c
I typed into the built program on a terminal, where the first review hadn't looked. I found two more bugs, both on rare input, and no wrong figure. The code hasn't changed, so the two bugs above are still open.

Tried, with nothing wrong:
- 360 generated plans of 10 to 65 markets, with ties, blank prices, Chinese names, and `<` and `&` in names. An independent model agreed on the parts, volumes and total of every exported sheet, the move dialog's forecasts, every merger's saving, and which pairs are suggested. It agreed on all the Best plan rows of the 255 plans that had up to 13 free markets. In the others, no move or merger improved on the first row.
- 25 runs of 150 random keys, which saved the same plan whether they were sent at once or one by one. Keypad, function and Ctrl keys, mouse reports, and pastes into a prompt with tabs or several lines.
- The largest price, setup cost and volume together, through approval, export and a restart.
- Another program's plan.json, and one with a repeated key or a byte-order mark. Folders named `.`, `..` or in Chinese, one with a GBK file name in it, and one that's renamed while open.
- Ctrl-Z with unsaved work, and then `fg` and `q`, `kill` or closing the window. Each kept unsaved-1.json.
- With 24 ticks in each hardware requirement, Best plan took about 2 s for 60 markets, and Mergers took 14 s for 200. Leaving Best plan stops its search.

### Bugs, worst first
Each input starts from the sample, in a new folder.

**1. `x` destroys the plan if specifications.html is a link to plan.json (unlikely, but everything is lost).** In the folder, run `ln -s plan.json specifications.html`. Press `x`, and then `q`.

The right answer is that the plan survives, as it would if `x` said NOT EXPORTED. NOTES.md says that what staff have entered is never lost without their being told (rule 6).

The program said "Exported to …", put the HTML in plan.json, and ended with exit code 0. The next start said "plan.json isn't a valid plan". A link that leads out of the folder is refused.

**2. "TÜRKİYE" is accepted beside "Türkiye" (minor).** Press `a` and add "Türkiye", and then add "TÜRKİYE", which is that name in Turkish capitals (İ is U+0130).

The right answer is "The name Türkiye is already used.", since README.md says that a name is refused if it differs from another only in case. "TÜRKIYE" is refused, and so is "GROSSBRITANNIEN" beside "Großbritannien".

The program saved both markets, so that country could be counted twice.

### For the owner to decide
I saw each of these. They look deliberate, but could hurt a user.
- **Should Best plan name a blank price that hides a saving?** Move Canada to build 7, make plug A's price blank, and press `5`. It says "Cheapest possible" of ¥17,333,300.00, and doesn't mention that price. With the price back at ¥2.40, the cheapest is ¥232,000.00 lower. Those rows are the ones that the Best plan ticket asked for, but nothing tells staff that a quote is worth getting. If Mexico is deleted, no build is blocked, so the total has no "unknown" either.
- **Should a figure that's typed with no prompt open be able to regroup the plan?** On Prices, select a part and type "3.5" and Enter, as in a spreadsheet. The digits change screens, and Enter takes Best plan's first row. "25000" on Markets does the same, and "3.4" makes the top merger. Each is saved, shows its message, and can be undone.
- **Should Mergers ignore an Enter that comes while it's searching?** With 200 builds that can all share, the old list stays up for seconds after Enter, with no sign that the key was taken. A second Enter then made a merger from the new list before that had been read, and only the second merger's message was left. Best plan ignores such an Enter.
- **Should "Côte d'Ivoire" and "Côte d’Ivoire" be one name?** Both can be added, since the apostrophes differ. A name that shows as nothing, such as U+3164 or U+2800, is accepted too. README.md says that such likenesses count as different.
