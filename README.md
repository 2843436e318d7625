# Scholarship Promise Planner

A page for a girls' scholarship fund in Tanzania. It projects each promise through graduation, and
shows the fund's tightest year and the largest new intake that it could see through. It has no
server, and keeps the plan in the browser. It's written in Stet, whose pages are experimental.

    stet run --watch    # serves it at http://127.0.0.1:8080
    stet prove          # proves the claims
    stet test           # runs the tests, some of them in Chromium

## Using it

It opens on a made-up sample. Try that, and then press **Start your own plan**.

- **Scholars.** Add each girl with this year's grade and school, or paste a list. In a year's
  cell, type `repeat`, `pause` or another school's name, or use the buttons above the grid. `r`, `p`
  or the start of a word in the name is enough. The arrows move, Enter edits, Delete clears, and
  Ctrl+Z undoes.
- **Take care with two transfers.** Giving a girl a later transfer's school in an earlier year merges
  the two into one, so clearing it clears both. To take back a slip like that, use Undo.
- **The totals** stay at the foot of the grid while that leaves room for three scholars. On a shorter
  screen they follow the last row, and are reached by scrolling.
- **Income** has the bank balance, a cushion to keep, and pledges, which can be switched off. Each
  pledge is **For** the whole fund, or for one scholar, which makes it her sponsor.
- **Schools & costs** has fees, boarding, exam fees and a yearly rise. `1.2m` and `350k` both work.
- **Largest safe intake** follows every change. Choose who they would be, and press **Promise** to
  name them.
- **Plan** moves on to the next school year, prints, and saves a spreadsheet or a backup. Save
  backups, since clearing the browser's data erases the plan. Undo keeps 100 steps, and forgets them
  at a reload or when another tab saves. What's being typed is saved at Enter, or on leaving its field.
  A printed grid has every scholar, up to Stet's limit of 10,000 rows, whatever is being searched for.
- **A save that can't be read** is kept, and offered above the grid as a download, exactly as it was,
  until it's discarded. If there's no room to keep it beside a new plan, changes aren't saved.

## Entries and clicks

- What's typed in a pledge's **For**, **First year** or **Last year** is saved at Enter, Tab, Shift+Tab
  or a click elsewhere. It shows in the field until then, Backspace corrects it, and Escape drops it.
  Passing through without typing changes nothing. **Promised through** works the same way.
- That text means the choice that it begins, whatever its capitals and accents, and the list marks it.
  Among several, a whole name comes first, then the present choice, then the first listed. The arrows
  can go on from there. Text that begins none changes nothing, and the page says so.
- A click that ends an entry saves it, and then acts on what was pressed, even if that has moved.
- A girl whose row is being changed stays in sight, even if she no longer fits the search, until the
  cursor leaves her row or the search changes. A sorted grid scrolls to where an entry puts her.

One thing must always hold:

- In the grid and the pledges, an entry or a click reaches the girl or pledge that was chosen, and no
  other.

## Girls' names

- Wherever a girl is added, promised or renamed, any run of spaces of any kind counts as one space, and
  her name is saved that way, with none at its ends. No-break and zero-width spaces count too.
- A saved plan that already has two of a name opens as it is, and both rows can be edited.

One thing must always hold:

- No girl is given a name that differs from another's only by capitals or extra spaces.

## Pasting a list

- Each line has a name, a grade and perhaps a school, between commas or tabs.
- In a line with commas, all that follows the grade is the school, apart from empty cells at its end.
  So `Rose Mrema, Form 1, Upendo Day, boarding` is for "Upendo Day, boarding". A cell in quotation
  marks is read without them, and may hold commas.
- In a line with tabs, the third cell is the school, and any later ones are ignored.
- The school is given by its whole name, or by a part that starts a word in just one school's name. A
  blank means **To be placed**. Anything else, even a dash, names no school, and the line is refused.

One thing must always hold:

- A pasted girl is at the school that her line names, or the list is refused.

## Promising places

- **Promise** opens a list with a line for each place. Each starts with her placeholder name and the
  card's **At**, and shows what she would cost in all.
- A line's school can be any that teaches their first grade, or **To be placed**. She stays there for
  the grades that it teaches, and the estimates apply after that. The starting year, first grade and
  last grade are the card's as the list opened, and nothing in the list changes the card.
- A blank name means her placeholder. One that's in the grid or on another line is refused.
- The card's intake is for the card's school, so dearer schools may not fit. A list that would leave
  any year below the cushion is refused, and it says by how much and when. If the plan has changed so
  that the card's own proposal no longer fits either, it says that instead.
- If another tab has changed what a line should show, and this one hadn't heard, the promise is refused
  once, and the list is brought up to date.
- A refusal keeps the list open as it was typed. **Make the promise** or Enter adds them in the list's
  order. **Cancel** or Escape closes it, and a click outside doesn't.

Two things must always hold:

- Each girl who's added has the name, school and cost that her line showed, and nobody else's row
  changes.
- Nothing in the plan changes until the promise is made, and one Undo takes all of it back.

## Sponsors

- A sponsor gives only in those of its years when she's in school. Its last year may be **Until she
  finishes**, which follows her row. Switching it off stops its gifts, but what it holds still pays.
- Her sponsors pay her cost first, in the order in which their pledges were added, each from what it
  holds plus that year's gift. The fund pays the rest. What isn't spent is held for her later years.
- **In the bank**, **Pledged** and **Left at year's end** are the fund's own money, and the cushion,
  tightest year, chart and intake go by that. Her cells and **Total cost** show full costs. While any
  pledge isn't for the whole fund, the grid, printout and spreadsheet also have **Paid by sponsors**
  and **Held for named girls**.
- What a sponsor held as this year began can be typed on Income, and moving on carries it forward.
- When she leaves the grid, her pledges are marked as ended. They give and pay nothing, keep their
  money, and never pass to another girl by themselves.
- A pledge can be changed to another girl or the whole fund, and what it held as the year began goes
  with it. The whole fund is refused until it has a last year. Deleting it takes that money out of the
  plan.

Three things must always hold:

- While it's for one girl, money never pays for another, fills the cushion or funds an intake.
- At each year's end, the opening bank and held money plus gifts so far equal costs so far plus
  what's left and held, to the shilling.
- Moving on changes no later year's costs, sponsors' payments, held money or money left.

## The rules, and what's proved

The rules are in site/src/rules, which has no vars or views. Three files there say a second time what
should happen, for the claims to hold the code to: charges.stet for prices, effects.stet for entries,
and earmarks.stet for sponsors. Don't merge them with the code.

It's proved that the rules never hang on a cell's entry, a change to **Promised through**, working out
a proposal or moving on a year. For the rest, including **Make the promise**, that's only tested. It's
also only tested that nothing overflows or panics.

### A proposed intake never leaves an existing promise unfunded

Proved, in intake.stet, proposal.stet, estimates.stet and naming.stet:

- With the proposed scholars, no year to come is short, which means ending below the cushion. If a
  year is short already, nobody is proposed.
- One more than the largest intake would leave some year short, unless the intake is at its limit of
  500. The amount and year given for that are the worst year's.
- The "With N new" row is what the fund would have left, and each one's cost covers all her years.
- They're promised through the end of the chosen grade's stage: Std 7, Form 4 or Form 6. If they start
  later than that, they're promised through Form 6.
- Each stage in which they have no school gets an estimate, which is what those years cost before
  rises and exams. The dearest school that teaches that stage is named exactly when it charges more.
- Each line of the list has the typed name, single-spaced, or her placeholder, the card's year and
  grades at the line's school, and the cost of all her years there.
- Making the promise adds each girl in the list's order, with the name, school, course and cost that
  were worked out for her line and an id of her own, and changes nothing else. The fund pays all their
  costs, and still ends every year to come with its cushion, whichever schools were picked.
- The promise is refused exactly when a name is in the grid or on another line, a line is out of date,
  a year would be short, or there are more than 500 lines. Nothing changes then.
- Girls who are all at the card's school fit exactly when they're no more than the largest intake.

That the list draws those lines, what a refusal says, and that Cancel changes nothing and one Undo
takes it all back are only tested.

### A pause shifts the remaining grades without skipping or repeating any

Proved, in path.stet, course.stet, reshaping.stet and typing.stet, for what's typed in a year's cell:

- A row has each class of her course once, in order, wherever the pauses fall. No course skips a
  grade or goes back to an earlier one.
- A new **pause** leaves her course, her earlier years and her other pauses alone. She's one class
  behind in every later year, and finishes exactly one year later. Clearing it puts her back in
  school that year, with the same course.
- A **repeat** has her take her latest class again that year, and all her later classes still follow.
  Typing that class's grade does the same. It may be the class that moving on remembered.
- A **transfer** moves her classes from that year until her next transfer, and no others. Every year
  keeps its grade. Finding a school for a year that has none never takes away one that she has later.
- **Clearing** a repeat drops that one class. Clearing a transfer moves the classes that it covers
  back to her previous school. Neither changes any other class. It's refused only for a repeat that's
  her one class left. A school typed for the first class in her row can't be cleared, only retyped.
- A typed **grade** puts her in that grade that year, and keeps all her classes in later grades.
- In the cell after a pause, a grade is refused unless it's the one that she's due to take, or a
  repeat of her latest. No entry drops a grade that she had to take, except a grade typed in the cell
  that opens her row, with no pause before it. That corrects her grade, as the Grade column does.
- A pause, a repeat or a transfer is refused exactly when it can't be made, as after graduation, past
  a row's limits, or at a school that doesn't teach her grade.
- No entry lowers the grade that she's promised through, changes an earlier year in school, or adds
  or drops a pause in another year before she finishes.

It's proved that all or the start of `pause` or `repeat` is read as that word, even if a school's name
starts the same way. These are only tested:

- Whether other text means a grade or a school, and which one. A grade is tried first.
- What a typed grade does to her repeats, unless it's itself a repeat.
- When a grade is refused, unless it's a repeat or follows a pause.

### Each year's total equals the scholars' costs to the shilling

Proved, in prices.stet, plan.stet and projection.stet:

- Each cell has her school's fees and boarding, or the estimate if she has no school that teaches her
  grade, and that grade's exam, each with its yearly rises. A year out of school costs nothing.
- There's a row for each scholar, and each total is the sum of that year's cells. So are its fees,
  its boarding and its exams.
- A pledge for the whole fund counts from its first year to its last, unless it's switched off. What's
  left is the bank balance plus those pledges, less the costs so far that sponsors don't pay.
- No year to come ends with less than the tightest one. If no year that's shown is short, none ever is.

### A girl's money pays only for her

Proved, in sponsors.stet, projection.stet, safeguards.stet, pledging.stet and new_year.stet:

- Each year, each sponsor pays and holds what the first two rules under Sponsors say. **Paid by
  sponsors** and **Held for named girls** are the sums of those.
- The fund is spared only what each girl's own sponsors pay, which is never more than she costs that
  year. That relies on no two scholars sharing an id, which is checked as it runs.
- In a year when she isn't in school, and once it has ended, a sponsor pays nothing and holds what it
  did.
- At each year's end, the opening bank and held money plus gifts so far equal costs so far plus
  what's left and held.
- Moving on carries forward what each sponsor holds, and ends just the pledges of girls who leave.
  Every sponsor pays and holds in every later year just what it did.
- Removing a scholar ends her pledges, and changes no other pledge, no other scholar and no held money.
- Changing whom a pledge is for changes no other pledge, and keeps the sum of the bank and held money.
  It's refused exactly when the girl isn't in the grid, or, for the whole fund, when it has no last
  year or the bank would pass its limit.

Adding those figures up for Income's **Will pay** and **Unused**, picking them out for one cell or for
the dialog about moving on, and deleting a pledge are only tested.

### Other changes to the plan

Proved, in new_year.stet, enrolling.stet, schools.stet and reshaping.stet:

- Moving on a year drops only those who have finished, and keeps the rest of everyone else's row.
  Every later year costs, receives and ends with just what it did.
- Moving on remembers each one's latest grade and school, through pauses, and whether she was paused.
- For a girl who stays in the grid, a repeat that could be typed for a later year can still be typed
  after moving on, and leaves her the same classes to take. That it gives the same row and totals is
  only tested. A girl in her last year leaves the grid, so type her repeat before moving on.
- In the Grade column, the remembered grade repeats that class, and a change to any other forgets it.
- Adding scholars, by name or from a list, changes no other promise. Each gets an id of her own, and
  one grade each year through Form 6. That every line of a list is added, with the name, grade and
  school that it gives, is only tested.
- No girl who's added, promised or renamed gets another's name, whatever its capitals and spaces, and
  no placeholder is a present scholar's name. The claims and the code compare names by the same
  function, in names.stet. That it takes every run of spaces for one space is only tested.
- Keeping her own name is never refused, so two who share one in an older plan can still be edited.
- Removing a school leaves its classes to be placed, remembered ones too, and changes nothing else.
- Setting **Promised through** keeps each of her years in school up to that grade.

These say what a change does when it goes through. Unless they say so, it's only tested that good ones
aren't refused.

### What's typed into a list of choices

Proved, in choosing.stet:

- The text means a choice that it begins, and means none exactly when it begins none.
- Among the choices that it begins, one that it names in full is never passed over for a longer one.

What counts as beginning a choice, which of several comes first otherwise, and that the keys and clicks
save that choice are only tested.

### Checked as it runs

A saved plan or a backup is checked against the types' limits, for ids that clash, and for a sponsor
whose girl isn't in it, as it's read. Each change is refused if it would leave ids that couldn't be
read back.

### Only tested

No proof covers the page: which values it passes to the rules, how many years it shows, or what it
draws. So figures.tests reads the figures back after each of a run of steps, and compares them with
a search far past graduation. Also only tested are the limits' own values (500, 20 and 10), reading
amounts and pasted lists, other edits to pledges and prices, Undo, saving, keeping an unreadable save,
two tabs at once, the chart, the spreadsheet, and that the printout fits and adds up. So are that a
pasted girl is at her line's school, that entries and clicks reach the girl or pledge that was chosen,
and that a short screen shows three rows and every total.
That the plan outlasts a killed browser was tried by hand, and so was printing to a PDF. No browser
but Chromium was tried, and no screen reader.

## Its rules where the brief is silent

- School is Std 1–7 and Form 1–6, with national exams in Std 4, Std 7 and Forms 2, 4 and 6. The
  six-year primary school of the 2023 reform isn't modeled.
- A promise runs through Form 6, unless it's shortened: pick her name, and set **Promised through**.
  It may end at any grade, since girls do leave. Only Std 7, Form 4 and Form 6 are marked as
  graduating, and for any other the page says that her support ends.
- An intake runs through Std 7, Form 4 or Form 6. A remembered choice of another grade becomes the
  next of them.
- An intake may be promised at the estimates. Its card shows each one that its course uses, as fees
  plus boarding at this year's prices. If a listed school that teaches that stage charges more, it
  warns, and names the dearest, or the first listed in a tie.
- Money carries forward, and is never borrowed from a later year. It's counted at each year's end.
  A pledge's years are those whose bills it arrives in time to pay, so a December gift belongs under
  the next year.
- The tightest year is the one that ends with the least, up to the last present scholar's graduation.
- A year for which she has no school, as after she leaves primary, is priced at that stage's
  estimate, and marked ≈.
- A paused year costs nothing, and a repeated one costs everything again, including its exam.
- A repeat needs a class on record. A girl has none until the plan has moved on past one of hers, so
  type her grade and then her school.
- In the cell of a repeat, the next grade clears the repeat, even after a pause. In this year's cell,
  a grade that couldn't follow her remembered class is a correction, and forgets that class.
- A repeat that's all that's left of her promise can't be cleared. If she has finished, remove her.
- Repeats and transfers move with their grades. A pause stays in its calendar year.
- A school has one price for all its grades. If it has day girls and boarders, list it twice.
- Each price rises yearly on last year's, rounded up to the shilling. Pledges don't rise.
- A pledge keeps its place in the order of paying when it's changed to another girl, or the table is
  sorted. Its years stay as they were, so an ended one gives again in any that are left.
- A girl is marked as sponsored while any pledge is for her, even one that's switched off.
- Money that has gone into the bank is the fund's. Making that pledge a girl's again doesn't take it
  back out, but Undo does.
- The page doesn't ask for a donor's consent, or record it.
- What a sponsor holds has the bank's limit of 1,000,000,000,000. Moving on, or making a pledge the
  whole fund's, is refused if it would pass either.
- The cushion is all that's kept for repeats that nobody has typed. While it's 0, the intake card
  warns that nothing is.
- Scholars who are added by name are promises already made, so they're never refused for lack of
  money. The page shows the shortfall instead.
- A row has at most 20 years of school and 10 pauses. Years that have left the grid don't count, so
  a full row has room for a repeat only after moving on. An intake starts within three years.

## Stet's parts

The page uses the look, data_table, undo, combobox, dialog, menus, tabs, toasts, tooltips, shortcuts,
uploads and icons. It leaves out data_table's `grid`, which only edits a record's fixed fields, while
the years here come and go and need rows of totals. So the scholars' grid has its own markup, over
data_table's search, sorting, headers, cursor rules and clipboard text. A sorted table of pledges draws
all its rows, and not only those in view, so that a row keeps the focus when an entry moves it.

A pledge's **For** and years, and **Promised through**, are menus Selects and not comboboxes, so that a
tap on a phone opens the list and no keyboard. The page reads what's typed into them itself, since a
Select's own search settles for a near miss. A line's school in the list of places is the browser's own
select, like the card's **At**.
