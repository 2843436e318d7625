# Scholarship Promise Planner

This page is for the coordinator of a girls' scholarship fund in Tanzania, which promises to support
each student until she finishes school. It projects every promise through graduation, and shows the
fund's tightest year and the largest new intake that it could see through. It has no server, and
keeps the plan in the browser.

## Getting started

The page is written in Stet, whose pages are experimental. Run `stet run --watch` in this folder, and
open http://127.0.0.1:8080. It opens on a made-up sample, which starts in the present year. In 2027,
you can see what one repeated year would cost like this:

1. Look at the cards beside the grid. The tightest year is 2031, with TSh 16,945,130 left, and the
   largest safe intake is 2.
2. Click Furaha Lema's cell for 2028, type `repeat`, and press Enter. The rest of her row moves a year
   later. Now 2031 has TSh 15,127,518 left, and the intake is 1.
3. Press Ctrl+Z to take the repeat back. Ctrl+Y or Ctrl+Shift+Z makes it again.

To plan for your own fund, press **Start your own plan**. List your schools under **Schools & costs**,
and put the bank balance, a cushion to keep and the pledges under **Income**. Amounts such as `1.2m`
and `350k` both work. Under **Scholars**, add each girl with this year's grade and school, or paste a
list. On the **Largest safe intake** card, choose who the new girls would be, and press **Promise** to
name them.

The **Plan** menu moves on to the next school year, prints, and saves a spreadsheet or a backup. Save
backups, since clearing the browser's data erases the plan.

## Rules

### What must always hold

1. A proposed or promised intake never leaves any year to come short, which means ending below the
   cushion.
2. A pause shifts a girl's remaining grades without skipping or repeating any.
3. Each year's total equals the scholars' costs to the shilling.
4. While money is for one girl, it never pays for another, fills the cushion or funds an intake.
5. At each year's end, the opening bank and held money plus the gifts so far equal the costs so far
   plus what's left and held.
6. Moving on changes no later year's costs, income, sponsors' payments, held money or money left.
7. No girl is given a name that differs from another's only by capitals or extra spaces.
8. Each girl who's promised a place gets the name, school and cost that her line showed, and nobody
   else's row changes.
9. Nothing in the plan changes until that promise is made, and one Undo takes all of it back.
10. A girl in a pasted list is at the school that her line names, or the list is refused.
11. In the grid and the pledges, an entry or a click reaches the girl or pledge that was chosen, and
    no other.

### A scholar's row

- School is Std 1–7 and Form 1–6, with national exams in Std 4, Std 7 and Forms 2, 4 and 6. The
  six-year primary school of the 2023 reform isn't modeled.
- A girl who's added by name or from a list has been promised already, so she's never refused for
  lack of money. The page shows the shortfall instead.
- Her promise runs through Form 6, unless you pick her name and set **Promised through**, which keeps
  her years up to that grade. Only Std 7, Form 4 and Form 6 count as graduating. For any other grade,
  the page says that her support ends.
- A row has at most 20 years of school and 10 pauses, not counting years that have left the grid.

### Entries in the grid

The arrows move, Enter edits, and Delete or Backspace clears. The buttons above the grid do what typing
does. In a year's cell, all or the start of `pause` or `repeat` means that word. Other text is read as
a grade if it can be, and otherwise as a school.

- A **pause** takes her out of school for that year, so she finishes a year later. It stays in its
  calendar year, while repeats and transfers move with their grades.
- A **repeat** has her take her latest class again, and so does typing that class's grade. It needs a
  class on record, either earlier in her row or remembered from moving on. If she has none, type her
  grade and then her school.
- A **transfer** moves her classes from that year until her next transfer, and changes no grade. The
  school has to teach her grade. Placing a year that has no school never takes away a later one.
- A **grade** puts her in that grade that year, and keeps her classes in later grades. In a repeat's
  cell, the next grade clears the repeat. After a pause, she can only take the grade that's due or
  repeat her latest.
- **Clearing** takes back the cell's pause, or else its repeat, or else its transfer. A repeat that's
  her only year left can't be cleared, so remove her if she has finished. The school of her first class
  can only be retyped.
- Giving her a later transfer's school in an earlier year merges the two transfers, so clearing one
  clears both. Use Undo to take back a slip like that.
- No entry in a year shortens her promise, changes an earlier year in school, or adds or drops another
  pause before she finishes. None drops a grade either, except that a grade in the cell that opens her
  row, with no pause before it, corrects her grade as the Grade column does.

### Names and pasted lists

- A girl's name is saved with one space between its words and none at its ends. No-break and
  zero-width spaces count as spaces. An older plan that has two girls of one name still opens, and
  both can be edited.
- A fund, donor or school keeps the spaces inside its name, which can't be blank. A school's name has
  to be its own, and can't mean anything else in a cell.
- Text that's read as a school has to be its whole name, or a part that starts a word in just one
  school's name. Anything else, even a dash, is refused.
- Each pasted line has a name, a grade and perhaps a school. A blank school means **To be placed**.
- Between tabs, the third cell is the school, and later ones are ignored. Between commas, all that
  follows the grade is the school, apart from empty cells at the end, so `Rose Mrema, Form 1, Upendo
  Day, boarding` is for "Upendo Day, boarding". A cell in quotation marks may hold commas.

### Costs

- A year in school costs her school's fees and boarding, and that grade's exam. A repeated year costs
  all of that again, and a year out of school costs nothing.
- A year with no school that teaches her grade is priced at that stage's estimate, and marked ≈.
  Removing a school leaves its classes to be placed in that way, remembered ones too.
- A school has one price for all its grades. If it has day girls and boarders, list it twice.
- Each price rises yearly on last year's, rounded up to the shilling. Pledges don't rise.

### The fund's money

- A pledge counts from its first year to its last, unless it's switched off. Those are the years whose
  bills it arrives in time to pay, so a December gift belongs under the next year. Setting one of the
  two years past the other takes that along.
- Money is counted at each year's end. It carries forward, and is never borrowed from a later year.
- **In the bank**, **Pledged** and **Left at year's end** are the fund's own money, and the cushion,
  chart and intake go by that. The tightest year is the one that ends with the least of it, up to the
  last present scholar's graduation.
- The bank, and what each sponsor holds, can be at most TSh 1,000,000,000,000. A change that would
  pass that is refused.

### Sponsors

- A pledge is **For** the whole fund, or for one scholar, which makes it her sponsor. She's marked as
  sponsored even while it's switched off.
- A sponsor gives only in those of its years when she's in school. Its last year may be **Until she
  finishes**, which follows her row. What it held as this year began can be typed on Income. Switching
  it off stops its gifts, but what it holds still pays.
- Her sponsors pay her cost first, in the order in which their pledges were added, each from what it
  holds plus that year's gift. The fund pays the rest, and what isn't spent is held for her later years.
- Her cells and **Total cost** show full costs. While any pledge isn't for the whole fund, the grid,
  printout and spreadsheet also have **Paid by sponsors** and **Held for named girls**.
- When she leaves the grid, her pledges end. They give and pay nothing, keep their money, and never
  pass to another girl by themselves.
- A pledge can be changed to another girl, or to the whole fund once it has a last year. It keeps its
  place in the order and its years, so an ended one gives again in any that are left. What it held as
  the year began goes with it, and making it a girl's again doesn't take that back out of the bank. The
  page doesn't ask for or record the donor's consent.
- Deleting a pledge takes what it held out of the plan.

### The intake

- The largest safe intake is the most girls who fit at the card's school, up to 500. If a year is short
  already, it's 0.
- They start within three years, and are promised through Std 7, Form 4 or Form 6. A remembered choice
  of another grade becomes the next of those, and girls who start past it are promised through Form 6.
- The card shows each estimate that their course uses, as fees plus boarding at this year's prices. If
  a listed school charges more for that stage, it names the dearest, or the first listed in a tie.
- The cushion is all that's kept for repeats that nobody has typed, so the card warns while it's 0.
- **Promise** opens a list with a line for each place, which shows what she would cost in all. Each
  line starts with a placeholder name, which a blank also means, and with the card's school. That can
  be changed to any school that teaches their first grade, or to **To be placed**.
- The list keeps the card's grades, and its number of years until they start, as they were when it
  opened. Nothing in the list changes the card.
- **Make the promise** or Enter adds the girls in the list's order. **Cancel** or Escape closes the
  list, and a click outside doesn't.
- A refused list stays as it was typed. If dearer schools don't fit, it says by how much and when,
  unless the plan has changed so that the card's own proposal doesn't fit either. If another tab has
  changed what a line should show without this one hearing, it's refused once and brought up to date.

### Moving on a year

- Girls who have finished leave the grid, so type a repeat of a last year before moving on. Everyone
  else keeps the rest of her row, and what's left and held carries forward.
- Each girl's latest grade and school are remembered, through pauses too, so that she can still repeat
  that class. Typing its grade in the Grade column repeats it, and a change to any other grade there
  forgets it. So does a grade in this year's cell that couldn't follow it.

### Typing, clicking and searching

- What's being typed is saved at Enter or on leaving its field. A click that ends an entry saves it,
  and then acts on what was pressed, even if that has moved. In **Add scholar**, **Done** doesn't add
  a name that's been typed.
- You can type into a pledge's **For** and years, and into **Promised through**. Backspace corrects the
  text, the arrows go on from it, and Escape drops it. Passing through changes nothing.
- That text means the choice that it begins, whatever its capitals and accents, and the list marks it.
  Among several, a whole name comes first, then the present choice, then the first listed. If it begins
  none, the page says so and changes nothing.
- A girl whose row is being changed stays in sight, even if she no longer fits the search, until the
  cursor leaves her row or the search changes. A sorted grid scrolls to where an entry puts her.
- The totals, the spreadsheet and the printout cover every scholar, whatever is being searched for. A
  printout holds up to Stet's limit of 10,000 rows, and cuts long names short.
- The totals stay at the foot of the grid while that leaves room for three scholars. On a shorter
  screen they follow the last row.

### Saving

- Undo keeps 100 steps, and forgets them at a reload or when another tab saves.
- A saved plan or a backup isn't opened if a figure is out of range, ids clash, or a sponsor's girl
  isn't in it. A change is refused if it would leave ids that couldn't be read back.
- A save that can't be read is kept, and offered as a download exactly as it was, until it's discarded.
  If there's no room to keep it beside a new plan, changes aren't saved.

## Known limits

- Pasting one line with commas onto a girl's name replaces her name. Undo that, and use **Paste a list**.
- Alt with a letter types over the current cell. Press Escape before you leave it, or Undo afterward.
- `Fi` in a year means Form 1, even if a school's name starts that way. Type more of the name.
- An open Promise list starts a year later if another tab moves on. Cancel it, and set **Starting in**
  again.
- With 100 pledges or more, **Add pledge** leaves the new one out of sight, and a space or Enter then
  adds another. Scroll to the end of the table to find it.
- **Teaches** is cut to "Form …" in a window 1265 pixels wide. Open its list, or widen the window.
- Entries are slower in a sorted table of hundreds of pledges. Leave it unsorted while you type.

## What is proved, and what is only tested

`stet prove` proves the claims, and `stet test` runs the tests, some of them in Chromium. The claims
are in site/src/rules. They say what a change does when it goes through, and unless this says otherwise,
it's only tested that good changes aren't refused.

These are proved, where a number means one of the rules that must always hold:

- **Rules 1 to 6** hold for every plan. Rule 4 relies on no two scholars sharing an id, which is
  checked as the page runs.
- **Rule 7** holds, but the claims and the code compare names by the same function. That it takes
  every run of spaces for one is only tested. Keeping her own name is never refused.
- **Rule 8** holds for the lines as they're worked out. The promise is refused exactly when a name
  is taken, a line is out of date, a year would be short, or there are over 500 lines.
- **Entries** do what's said of pauses, repeats, transfers and clearing, and those are refused exactly
  when they can't be made. What no entry may do is proved too, and so is what's said of a typed grade,
  the Grade column and **Promised through**. It's only tested which grade or school some text means,
  that a grade in a year's cell clears a repeat or forgets a remembered class, and when a grade is
  refused, unless it's a repeat or follows a pause.
- **Costs and money** are worked out as described, for each cell and each year. No year to come ends
  with less than the tightest one. That each figure goes in the right row of totals is only tested.
- **Sponsors** pay, hold, end and change as described, and a change of **For** is refused exactly when
  it can't be made. Adding or deleting a pledge changes nothing else, and setting a year keeps the two
  in order. Picking out the figures for **Will pay**, **Unused**, one cell or the dialog about moving
  on is only tested.
- **The intake** is the largest that fits, and the shortfall given for one more is the worst year's.
  Its last grade, each girl's cost, the "With N new" row and the estimates' warnings are proved too.
- **Moving on** drops, keeps and remembers what's described. A repeat leaves a girl who stays the same
  classes whether it's typed before or after, but that it gives the same totals is only tested.
- **Adding scholars or removing a school** changes nothing but what's described. That each pasted line
  is added with its own name and grade is only tested.
- **Text typed into a list** means a choice that it begins if there is one, and a whole name wins. What
  counts as beginning a choice, and the rest of the order, are only tested.
- **The rules never hang** on a cell's entry, **Promised through**, a proposal or moving on. For the
  rest, including **Make the promise**, that's only tested, as is that nothing overflows or panics.

Everything else is only tested. That includes rules 9 to 11, the limits' own values, the wording of
refusals, reading amounts, other edits to pledges and prices, Undo, saving, two tabs at once, the chart,
the spreadsheet and the printout. No proof covers what the page draws or which values it passes to the
rules, so figures.tests reads the figures back and compares them with a search far past graduation.

That the plan outlasts a killed browser was tried by hand, and so was printing to a PDF. No browser but
Chromium was tried, and no real phone or screen reader.

## For the next programmer

In site/src, rules/ has the plain functions, views/ draws the page, and the files beside them hold its
state. Tests sit beside their code, and share the helpers in driving.tests and rules/examples.tests.
The test tab doesn't redraw between one field's blur and the next one's focus, so try changes to the
focus in the built page too.

The files charges.stet, effects.stet and earmarks.stet say a second time what should happen, for the
claims to hold the code to. Never merge them, any other spec function or a test's model with that code.

The page uses Stet's look, data_table, undo, combobox, dialog, menus, tabs, toasts, tooltips, shortcuts,
uploads and icons. It leaves out data_table's `grid`, which only edits a record's fixed fields, while
the years here come and go and need rows of totals. A pledge's lists and **Promised through** are menus
Selects and not comboboxes, so that a tap on a phone opens no keyboard. A line's school in the Promise
list is the browser's own select, like the card's **At**.
