# Reviews

## January 8, 2027, at cfd77c5

One bug, in the printout. No wrong count or flag was found. The cases below start from the grid in the ticket on orders (Adams, Baker and Cruz), on March 1, 2027.

### What was tried

All of it was on the built site in Chromium.

- The ticket's seven cases, and orders dated 1900 and 2199.
- 30 random grids with closures, chained rules, repeats, choices and orders. All 7,200 cells of their spreadsheets had the same dates and flags as a separate model.
- Half-typed and impossible dates, odd lengths of a rule, odd pastes, four browser languages, Ctrl+Z in fields, and double clicks in the details on a desk and a phone.
- Two tabs, full storage, midnight, a killed browser, a tab of the last release, damaged backups, and replacing the grid and getting it back.
- Printing 600 hearings, and 12 steps. Editing 2,000 hearings with 12 steps and 130 closures, where nothing took more than a few seconds.

### The bug

**A printout cuts a case's name off after about 21 letters, so different cases print alike.**

- **Input:** add “In re Guardianship of Alice Moore” and “In re Guardianship of Brian Tate” on Mar 24, and “State of Oregon v. Johnson, 27-CR-0114” and “State of Oregon v. Johnston, 27-CR-0290” on Mar 25. Print the grid.
- **Right answer:** each row has its whole name. The name is all that says whose deadlines these are, and on paper she can't point at it to see the rest.
- **What it did:** two rows say “In re Guardianship of …”, and two say “State of Oregon v. Joh…”. Each pair is the same in every column, and neither case number is on the page. The column can't be widened.

### For the owner to decide

Each of these was seen. All but the last follow a rule in README.md, and could still hurt.

1. **An order on a closed day can be “Overdue” before the judge's date.** Close the court from Mar 1 to Mar 5, and enter an order of Mar 5 for Baker's Objection. On Mar 1 it says Fri, Feb 26, “By order” and “Overdue”, which is what the ticket set out to stop. The spreadsheet gives only 2027-02-26. This is README.md's open question.
2. **A change of rule can move such an order's deadline past the judge's date.** An order of Sat, Mar 6 for that cell is due Fri, Mar 5, and work done on Mar 6 is late. Change Objection to calendar days, rolling later, and it's due Mon, Mar 8, and that work is on time.
3. **A tab of the last release erases orders, with no warning in either tab.** Enter an order in a new tab, and mark any step done in the old one. The order is gone from both.
4. **Orders are removed without being mentioned.** Removing a step that has orders and no completions doesn't ask, and then speaks only of “its completed dates”. An older backup says “No completion would be lost”, and drops the orders. Undo brings them back, until a reload.
5. **Holding a hearing hides an order that's still to come.** Enter an order of Mar 5 for Cruz's Objection, and press **Mark past hearings held…**. The step leaves the to-do list, and the question doesn't mention it.
6. **A browser that isn't set to English reads the month first.** In German or Mexican Spanish, a pasted `4/5/2027` or `4.5.27` becomes April 5, where its user means May 4.
7. **Ditto marks in a paste join two rows.** Paste three rows: `Lee` with `3/15`, `"` with `3/16`, and `"` with `3/17`. The marks are read as the quotes around one cell, so it adds Lee, and a case called “3/16” on Mar 17. Nothing is added on Mar 16, and the paste isn't refused.
