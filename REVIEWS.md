# Reviews

## January 8, 2027, at cfd77c5

One bug, in the printout. No wrong count or flag was found. The cases below start from the grid in the ticket on orders (Adams, Baker and Cruz), on March 1, 2027.

### What was tried

All of it was on the built site in Chromium.

- The ticket's seven cases, and orders dated 1900 and 2199.
- 30 random grids with closures, chained rules, repeats, choices and orders. All 7,200 cells of their spreadsheets had the same dates and flags as a separate model.
- Half-typed and impossible dates, odd lengths of a rule, odd pastes, four browser languages, Ctrl+Z in fields, and double clicks in the details on a desk and a phone.
- Two tabs, full storage, midnight, a killed browser, a tab of the last release, damaged backups, and replacing the grid and getting it back.
- Printing 600 hearings, and 12 steps. Editing 2,000 hearings with 12 steps and 130 closures, where nothing took more than a few seconds.

### The bug

**A printout cuts a case's name off after about 21 letters, so different cases print alike.**

- **Input:** add “In re Guardianship of Alice Moore” and “In re Guardianship of Brian Tate” on Mar 24, and “State of Oregon v. Johnson, 27-CR-0114” and “State of Oregon v. Johnston, 27-CR-0290” on Mar 25. Print the grid.
- **Right answer:** each row has its whole name. The name is all that says whose deadlines these are, and on paper she can't point at it to see the rest.
- **What it did:** two rows say “In re Guardianship of …”, and two say “State of Oregon v. Joh…”. Each pair is the same in every column, and neither case number is on the page. The column can't be widened.

### For the owner to decide

Each of these was seen. All but the last follow a rule in README.md, and could still hurt.

1. **An order on a closed day can be “Overdue” before the judge's date.** Close the court from Mar 1 to Mar 5, and enter an order of Mar 5 for Baker's Objection. On Mar 1 it says Fri, Feb 26, “By order” and “Overdue”, which is what the ticket set out to stop. The spreadsheet gives only 2027-02-26. This is README.md's open question.
2. **A change of rule can move such an order's deadline past the judge's date.** An order of Sat, Mar 6 for that cell is due Fri, Mar 5, and work done on Mar 6 is late. Change Objection to calendar days, rolling later, and it's due Mon, Mar 8, and that work is on time.
3. **A tab of the last release erases orders, with no warning in either tab.** Enter an order in a new tab, and mark any step done in the old one. The order is gone from both.
4. **Orders are removed without being mentioned.** Removing a step that has orders and no completions doesn't ask, and then speaks only of “its completed dates”. An older backup says “No completion would be lost”, and drops the orders. Undo brings them back, until a reload.
5. **Holding a hearing hides an order that's still to come.** Enter an order of Mar 5 for Cruz's Objection, and press **Mark past hearings held…**. The step leaves the to-do list, and the question doesn't mention it.
6. **A browser that isn't set to English reads the month first.** In German or Mexican Spanish, a pasted `4/5/2027` or `4.5.27` becomes April 5, where its user means May 4.
7. **Ditto marks in a paste join two rows.** Paste three rows: `Lee` with `3/15`, `"` with `3/16`, and `"` with `3/17`. The marks are read as the quotes around one cell, so it adds Lee, and a case called “3/16” on Mar 17. Nothing is added on Mar 16, and the paste isn't refused.

## January 8, 2027, at f732ce4

A second review, which looked where the first didn't. Three bugs, all in what the page shows or prints. No wrong count or flag was found. The cases start from the same grid, on March 1, 2027.

### What was tried

All of it was on the built site in Chromium. Tablets and phones were emulated.

- Windows from 320 to 1,920 pixels wide, and moving a hearing by Enter, Tab, an arrow, a click, a tap and the planner.
- Printouts as PDF files, including their later sheets, in dark mode, from a scrolled grid, and with up to 30 steps.
- Searches, retyping dates down a sorted grid of 300, reordering columns, and a held Enter on **Remove**.
- Seven time zones and languages, a clock that jumps overnight, blocked storage, and full storage at midnight or with a second tab.
- Formulas, quotes and line breaks in the spreadsheet's names, and the same paste or backup twice.
- Pasting and then holding 5,000 hearings, and a chain of 100 steps of 999 court days. Each took under a second.

### The bugs

**1. In a window 641 to 768 pixels wide, the grid can't be read, and a click on a deadline can remove its hearing.**

- **Input:** open the page at 768 by 1,024, as on an upright tablet. Click or tap the “Tue” of Adams's Test call, which is due Tue, Mar 2. Half of a 1,366 or 1,440 pixel screen is in that range too.
- **Right answer:** each date can be read under its step's name, as at 640 and at 769 pixels, and the click opens that cell's details.
- **What it did:** each hearing's name, date and deadlines are drawn on top of one another, and spill onto the next hearing. No step's name shows. None of the 12 cells can be opened by a click on the middle of its date. The “Tue” shares its place with the Remove button, so the click removed Adams and its four completions. The page said so, and Undo brought them back. A first visit's example is just as unreadable.

**2. In a window under 900 pixels wide, a move that's made with Enter shows no report.**

- **Input:** at 850 pixels, enter an order of Mar 10 for Baker's Notice, and close the details. Retype Baker's date as `3/29`, and press Enter.
- **Right answer:** the move's report, with “Set by order, and not moved: Notice”. The ticket and README.md say that the report names those steps, so that she can ask the judge. It does show at 900 pixels, or with Tab in place of Enter, or on the last row.
- **What it did:** Baker moved, the keyboard went to Cruz's date, and there was no report to read. The same happened at 390, 820 and 899 pixels. The ticket's case 4 fails this way, and moving Adams to Mar 9 gives no list of the steps to repeat. The cells' own flags are right.

**3. After a printout's first sheet, the steps' columns have no names.**

- **Input:** add eight hearings on Mar 24, which makes 11. Print the grid on Letter paper.
- **Right answer:** the second sheet's headings say Notice, Objection, Interpreter and Test call, since nothing else there says which step a date is for.
- **What it did:** the second sheet repeats the row of headings with “Case”, “Hearing” and four empty boxes. Under those are Wed, Mar 10, ≈ Mon, Mar 15, Wed, Mar 17 and Mon, Mar 22. The grids of 15, 25 and 200 hearings had the same empty boxes.

### For the owner to decide

Each of these was seen, and could hurt.

1. **A postponement that's typed with no year can go into the past.** Move Baker to Nov 15, and then type `Jan 10`. It's brought forward to Jan 10, 2027, which its report says. A pasted `1/10` gets that date too, with only “Added 2 hearings”, and **Mark past hearings held…** then counts it. This follows README.md's rule of 60 days.
2. **For up to a minute after the clock jumps, as when a laptop wakes, “Done on” offers yesterday.** Leave the page open on Mar 8, set the clock to the next morning, and at once mark Baker's Notice done. It's recorded on Mar 8 and is on time, though it was a day late. The form does show that date.
3. **Pasting the same rows again adds every hearing again,** with no warning. Each copy has its own to-do items.
4. **Rows that are pasted into a case's name in the grid replace that name.** Paste `Lee` with `3/9` and `Kim` with `3/25` over “Baker”, and press Enter. Baker's hearing is now called “Lee 3/9 Kim 3/25”, and none is added. Only the form under the grid takes rows.
5. **In a narrow window, Print gives whichever section is showing.** From **To do**, it prints that list and no grid, though README.md says that a printout has the grid's hearings.
