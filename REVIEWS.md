# Reviews

Since these were written, bugs 1, 2 and 4 of the first review and 1, 2, 4 and 5 of the second have been
fixed. The others are open. The owner has answered the questions: For refuses a name that matches
nobody, and the other seven stay as they are.

## 2027-01-09, at c358d8c

I drove the built page in Chromium. Six plans with sponsors each got 50 random entries, promises,
Undos and new years. After every step the totals, held money, money left, tightest year and intake
matched a separate model, and so did the spreadsheet's totals at the end. I also tried odd amounts,
damaged backups, replacing a plan and undoing that, full storage, two tabs, 400 scholars with a sponsor
each, and naming 126 places by keyboard at 1280×720 and 360×740. I found no fault in the arithmetic.
No other browser was tried, and no real phone.

### Bugs, worst first

Each starts afresh from the 2027 sample.

1. **A pasted girl is put at the wrong school, and an intake that doesn't fit is called safe.** List a
   school twice, as README.md advises: add "Upendo Day, boarding", for Form 1–4, with fees of 520,000
   and boarding of 900,000. Paste the list `Rose Mrema, Form 1, Upendo Day, boarding`.
   - Right: she's at that school, for 1,420,000 in 2027. 2031 has 8,663,466 left, and the intake is 0.
     The same line with tabs gives that. Refusing the line would do too.
   - Seen: she's added at Upendo Day, for 520,000, with no warning. 2031 has 12,485,284 left, and the
     intake is 1. Promising that place would leave the fund 1,272,778 short of its cushion.

2. **During a search, an entry for one girl renames another.** Search for `Upendo`. In Halima's School
   cell, type `Tumaini`, Tab, `pause` and Enter.
   - Right: Halima is paused in 2027, since Tab goes along her row. If she has to leave the search,
     nobody else's row should change.
   - Seen: Halima isn't paused, and Zawadi Mollel is renamed "pause". Nothing warns of it, and after a
     reload her name is gone for good.

3. **The start of a school's name changes a girl's grade.** Add a school called "Filbert Bayi". In
   Furaha's 2027, type `Fi`, for which that school is the only suggestion, and press Enter.
   - Right: she transfers and stays in Form 3. README.md says that the start of a word in the name is
     enough, and `Fil` does transfer a girl.
   - Seen: she stays at Tumaini Girls, and goes back to Form 1. Her row gains two years, and the intake
     falls from 2 to 1. In Naserian's 2028, `Fi` repeats Form 1.

4. **An extra space lets a girl be counted twice.** Paste the list `Grace  Massawe, Form 2, Tumaini`,
   with two spaces in her name, or with one no-break space.
   - Right: it's refused, as she's already in the grid.
   - Seen: the grid has two rows that look exactly alike. 2027's total goes from 11,910,000 to
     13,490,000, and the intake from 2 to 0. The list under Promise takes the two spaces as well.

5. **With 100 pledges or more, Add pledge seems to do nothing, and typing adds more.** Open a plan
   with 100 pledges. On Income, press Add pledge, type `Friends of Rose`, and press Enter.
   - Right: there's one new pledge, in sight and ready to be named, as with 64 pledges.
   - Seen: the table doesn't move, and the name goes nowhere. Four empty pledges, Donor 101 to Donor
     104, are saved out of sight.

6. **An open list's starting year slips.** Press Promise 2 places, which says "from Form 1 in 2028".
   In another tab, move on to 2028. Go back, and make the promise.
   - Right: they start in 2028. README.md says that the starting year is the card's as the list opened.
   - Seen: the list's heading changes to 2029 with no warning, and they're promised from 2029, at
     12,054,820 each. The fund sets nothing aside for their 2028.

7. **At 1280×720, Schools & costs hides what a school teaches.** With scroll bars showing, Teaches
   reads "Form …" for Upendo Day, Tumaini Girls and Nuru High alike. They should read Form 1–4,
   Form 1–6 and Form 5–6.

### For the owner to decide

- **Should a transfer in her first class be clearable?** Type `Upendo` in Grace's 2028, and Delete puts
  her back at Tumaini Girls. Move on to 2028 first, and Delete does nothing and says nothing, though
  Tumaini Girls is her remembered school. She stays at 540,800 in place of 1,612,000 until the school
  is retyped. The claims allow this.
- **Should moving on warn that a girl who leaves can no longer repeat?** Neema's Form 6 can be repeated
  just before moving on. Just after, she's gone, and any sponsors of hers have ended. Undo brings her
  back only until a reload, and exam results may come later.
- **Should `Pa` or `Re` ask which was meant?** With schools called Pangani Girls and Regina Mundi, both
  readings are suggested, and Enter takes the pause or the repeat. `Pa` in Grace's 2028 makes that year
  free, and 2031 looks 1,668,330 richer.
- **Should typing replace a new pledge's or school's placeholder,** as it does in the list under
  Promise? Pressing Add school and typing `Mbeya Girls` gives "School 5Mbeya Girls".

## 2027-01-09, a second look, at ab0e59a

I drove the built page in Chromium, where the review above hadn't been: sorted tables, clicking away
from an unfinished entry, filling in Income by keyboard, pasting onto the grid, short screens and
emulated touch. Nothing was wrong with double clicks, Ctrl+Z after dialogs, blocked storage, saves and
backups from two earlier versions, scrolling away from an entry among 211 scholars, or the list after
150 random choices on the card. I looked at A4 printouts of up to 51 scholars and 14 years, and every
year fitted. I didn't check the arithmetic again. No other browser was tried, and no real phone.

### Bugs, worst first

Each starts afresh from the 2027 sample, at 1280×720 unless it says otherwise.

1. **Tab drops a typed For or year, and an intake that doesn't fit is called safe.** On Income, press
   Add pledge, and name it Amani. Type Tab, `Imani`, Tab, `2m`, Tab, Tab, `2033` and Enter.
   - Right: it's for Imani, who was marked in the list at the Tab. 2031 has 19,627,562 left, and the
     intake is 2. README.md says that what's being typed is saved on leaving its field, and Tab does
     take a marked suggestion in the grid.
   - Seen: For goes back to Whole fund with no warning, and the intake is 3. Promising those leaves the
     fund's own money 1,181,170 overdrawn in 2031.
   - Typing `2028` and Tab in the Last year of Friends of the fund is dropped too. The intake stays 2,
     though the fund would be 1,054,870 overdrawn.

2. **A click that ends an entry is lost if things move, and the next entry renames the wrong girl.**
   Sort by Scholar. In Asha's name, type `Mariamu Juma`. Without pressing Enter, click Grace's 2028,
   and type `pause` and Enter.
   - Right: Asha is Mariamu Juma, and Grace is paused in 2028.
   - Seen: Grace isn't paused, and Asha is renamed "pause", with no warning. No search is involved,
     unlike bug 2 above. It also happens unsorted, with `Asha Juma Mwakalinga` and a click near the
     left of Grace's 2028.
   - On Income, sort by TSh a year, type `9m` for Friends of the fund, and click Kahawa's Counted
     switch. It stays on, and the intake is 4. Unsorted, it goes off, and the intake is 0.

3. **Pasting a list of one onto the grid overwrites a girl's name.** Click Imani's name, and paste
   `Rose Mrema, Form 2, Tumaini Girls`.
   - Right: Paste a list opens, as it does for the same line with tabs, or for two lines with commas.
     Adding her gives 12 scholars, and an intake of 0.
   - Seen: Imani is renamed "Rose Mrema, Form 2, Tumaini Girls", with no warning. There are still 11
     scholars, nothing is set aside for Rose, and the intake stays 2.

4. **On a short screen, one sponsor hides every scholar.** Add 2,000,000 a year for Imani, from 2027
   to 2033. Look at Scholars in a window of 1093×513, which is about what a 1366×768 laptop has at 125%.
   - Right: the scholars' rows can be seen and picked, if only by scrolling.
   - Seen: the totals cover all the rows and most of the years' headings, however the grid is scrolled.
     The page itself doesn't scroll. On a phone held sideways, at 740×360, the rows get 4 pixels.

5. **A dash for "no school yet" puts a pasted girl at a real school.** Rename Upendo Day to
   "Upendo - day". Paste a list with the cells `Rose Mrema`, `Form 1` and `-`.
   - Right: the line is refused, as it is before the renaming, since a dash isn't the start of a word.
     To be placed would do too, which costs 1,550,000 in 2027, and leaves an intake of 0.
   - Seen: she's added at that school, for 520,000, with no warning, and the intake is 1.

6. **Alt with a letter types over a girl's name.** Click Grace's name, press Alt+D, which is the
   browser's key for its address bar, and click elsewhere. I sent the key to a headless browser.
   - Right: nothing in the plan changes, as with Ctrl and a letter.
   - Seen: Grace Massawe is renamed "d".

### For the owner to decide

- **Should a later transfer outlast a slip in an earlier cell?** Halima moves to Tumaini Girls in 2029.
  Type `Tumaini` in her 2028, and press Delete there. Her 2029 transfer has gone too, and 2031 looks
  1,921,700 richer. Changing her School to Tumaini and back does the same. The claims allow this.
- **Should For refuse a name that matches nobody?** Typing Imani's surname, `Shirima`, and Enter gives
  her sponsor to Subira. `Rose`, who isn't in the grid, gives a pledge to Rehema.
- **Should Done add a name that's been typed?** In Add scholar, type `Rose Mrema` and press Done. She
  isn't added, and nothing says so.
- **Should the printout have whole names?** It prints "Anastazia Emmanuel Mwak…" and "St. Francis
  Girls' Secondary …", so a school that's listed twice, for day girls and boarders, can read alike.
