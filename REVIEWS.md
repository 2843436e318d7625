# Reviews

## 2027-01-09, at c358d8c

I drove the built page in Chromium. Six plans with sponsors each got 50 random entries, promises,
Undos and new years. After every step the totals, held money, money left, tightest year and intake
matched a separate model, and so did the spreadsheet's totals at the end. I also tried odd amounts,
damaged backups, replacing a plan and undoing that, full storage, two tabs, 400 scholars with a sponsor
each, and naming 126 places by keyboard at 1280×720 and 360×740. I found no fault in the arithmetic.
No other browser was tried, and no real phone.

### Bugs, worst first

Each starts afresh from the 2027 sample.

1. **A pasted girl is put at the wrong school, and an intake that doesn't fit is called safe.** List a
   school twice, as README.md advises: add "Upendo Day, boarding", for Form 1–4, with fees of 520,000
   and boarding of 900,000. Paste the list `Rose Mrema, Form 1, Upendo Day, boarding`.
   - Right: she's at that school, for 1,420,000 in 2027. 2031 has 8,663,466 left, and the intake is 0.
     The same line with tabs gives that. Refusing the line would do too.
   - Seen: she's added at Upendo Day, for 520,000, with no warning. 2031 has 12,485,284 left, and the
     intake is 1. Promising that place would leave the fund 1,272,778 short of its cushion.

2. **During a search, an entry for one girl renames another.** Search for `Upendo`. In Halima's School
   cell, type `Tumaini`, Tab, `pause` and Enter.
   - Right: Halima is paused in 2027, since Tab goes along her row. If she has to leave the search,
     nobody else's row should change.
   - Seen: Halima isn't paused, and Zawadi Mollel is renamed "pause". Nothing warns of it, and after a
     reload her name is gone for good.

3. **The start of a school's name changes a girl's grade.** Add a school called "Filbert Bayi". In
   Furaha's 2027, type `Fi`, for which that school is the only suggestion, and press Enter.
   - Right: she transfers and stays in Form 3. README.md says that the start of a word in the name is
     enough, and `Fil` does transfer a girl.
   - Seen: she stays at Tumaini Girls, and goes back to Form 1. Her row gains two years, and the intake
     falls from 2 to 1. In Naserian's 2028, `Fi` repeats Form 1.

4. **An extra space lets a girl be counted twice.** Paste the list `Grace  Massawe, Form 2, Tumaini`,
   with two spaces in her name, or with one no-break space.
   - Right: it's refused, as she's already in the grid.
   - Seen: the grid has two rows that look exactly alike. 2027's total goes from 11,910,000 to
     13,490,000, and the intake from 2 to 0. The list under Promise takes the two spaces as well.

5. **With 100 pledges or more, Add pledge seems to do nothing, and typing adds more.** Open a plan
   with 100 pledges. On Income, press Add pledge, type `Friends of Rose`, and press Enter.
   - Right: there's one new pledge, in sight and ready to be named, as with 64 pledges.
   - Seen: the table doesn't move, and the name goes nowhere. Four empty pledges, Donor 101 to Donor
     104, are saved out of sight.

6. **An open list's starting year slips.** Press Promise 2 places, which says "from Form 1 in 2028".
   In another tab, move on to 2028. Go back, and make the promise.
   - Right: they start in 2028. README.md says that the starting year is the card's as the list opened.
   - Seen: the list's heading changes to 2029 with no warning, and they're promised from 2029, at
     12,054,820 each. The fund sets nothing aside for their 2028.

7. **At 1280×720, Schools & costs hides what a school teaches.** With scroll bars showing, Teaches
   reads "Form …" for Upendo Day, Tumaini Girls and Nuru High alike. They should read Form 1–4,
   Form 1–6 and Form 5–6.

### For the owner to decide

- **Should a transfer in her first class be clearable?** Type `Upendo` in Grace's 2028, and Delete puts
  her back at Tumaini Girls. Move on to 2028 first, and Delete does nothing and says nothing, though
  Tumaini Girls is her remembered school. She stays at 540,800 in place of 1,612,000 until the school
  is retyped. The claims allow this.
- **Should moving on warn that a girl who leaves can no longer repeat?** Neema's Form 6 can be repeated
  just before moving on. Just after, she's gone, and any sponsors of hers have ended. Undo brings her
  back only until a reload, and exam results may come later.
- **Should `Pa` or `Re` ask which was meant?** With schools called Pangani Girls and Regina Mundi, both
  readings are suggested, and Enter takes the pause or the repeat. `Pa` in Grace's 2028 makes that year
  free, and 2031 looks 1,668,330 richer.
- **Should typing replace a new pledge's or school's placeholder,** as it does in the list under
  Promise? Pressing Add school and typing `Mbeya Girls` gives "School 5Mbeya Girls".
