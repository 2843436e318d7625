# Scholarship Promise Planner

A page for a girls' scholarship fund in Tanzania. It projects each promise through graduation, and
shows the fund's tightest year and the largest new intake that it could see through. It has no
server, and keeps the plan in the browser. It's written in Stet, whose pages are experimental.

    stet run --watch    # serves it at http://127.0.0.1:8080
    stet prove          # proves the claims
    stet test           # runs the tests, some of them in Chromium

## Using it

It opens on a made-up sample. Try that, and then press **Start your own plan**.

- **Scholars.** Add each girl with this year's grade and school, or paste a list. In any year's
  cell, type `repeat`, `pause` or another school's name, or use the buttons above the grid. `r`, `p`
  or part of a name is enough. The arrows move, Enter edits, Delete clears, and Ctrl+Z undoes.
- **Income** has the bank balance, a cushion to keep, and pledges, which can be switched off.
- **Schools & costs** has fees, boarding, exam fees and a yearly rise. `1.2m` and `350k` both work.
- **Largest safe intake** follows every change. Choose who they would be, and promise them places.
- **Plan** moves on to the next school year, prints, and saves a spreadsheet or a backup. Save
  backups, since clearing the browser's data erases the plan.

## The rules, and what's proved

The rules are in site/src/rules, which has no vars or views.

**A proposed intake never leaves an existing promise unfunded** (intake.stet, proposal.stet). It's
proved that with the proposed scholars, the fund ends every year to come with at least its cushion.
If it's short already, nobody is proposed. One more than the largest intake would leave some year
short, unless that's the limit of 500. Making the promise changes no existing scholar, and is
refused exactly when there isn't room.

**A pause shifts the remaining grades without skipping or repeating any** (path.stet, course.stet).
It's proved that a row has each class of her course once, in order, wherever the pauses fall. A new
pause leaves her course and her earlier years alone, and puts her exactly one class behind in every
later year. No course skips a grade or goes back to an earlier one.

**Each year's total equals the scholars' costs to the shilling** (projection.stet). It's proved that
the projection has a row for each scholar, that each total is the sum of that year's cells, and that
what's left is the bank balance plus the pledges less the costs so far. It's also proved that the
tightest year has the least left among the years that it's chosen from.

**Only tested:** which school's prices and which exam apply to a class, which years a pledge covers,
the split of a total into fees, boarding and exams, the sum that one more scholar would need, reading
what's typed, the rest of what repeats and transfers do, moving on a year, saving, the spreadsheet,
and all that the page draws. The printout was only looked at. No browser but Chromium was tried, and
no screen reader.

## What it decides where the brief is silent

- School is Std 1–7 and Form 1–6, with national exams in Std 4, Std 7 and Forms 2, 4 and 6. The
  six-year primary school of the 2023 reform isn't modeled.
- A promise runs through Form 6, unless it's shortened: pick her name, and set **Promised through**.
- Money carries forward, and is never borrowed from a later year. It's counted at each year's end,
  so a pledge is taken to arrive in time for that year's bills.
- The tightest year is the one that ends with the least, up to the last present scholar's graduation.
- A year for which she has no school, as after she leaves primary, is priced at that stage's
  estimate, and marked ≈.
- A paused year costs nothing, and a repeated one costs everything again, including its exam.
- Repeats and transfers move with their grades. A pause stays in its calendar year.
- A school has one price for all its grades. If it has day girls and boarders, list it twice.
- Each price rises yearly on last year's, rounded up to the shilling. Pledges don't rise.
- No allowance is made for repeats that nobody has typed. That's what the cushion is for.
- Scholars who are added by name are promises already made, so they're never refused for lack of
  money. The page shows the shortfall instead.
- A row has at most 20 years of school and 10 pauses. An intake starts within three years.

## Stet's parts

The page uses the look, data_table, undo, combobox, dialog, menus, tabs, toasts, tooltips, shortcuts,
uploads and icons. It leaves out data_table's `grid`, which only edits a record's fixed fields, while
the years here come and go and need rows of totals. So the scholars' grid has its own markup, over
data_table's search, sorting, headers, cursor rules and clipboard text.
