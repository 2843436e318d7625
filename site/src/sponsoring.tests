// Sponsors from end to end: each is typed into the 2027 sample, and followed through the grid.
import test_tabs { BrowserTab, css, open_tab, role }
import ./driving {
  add_sponsor, amounts, cell, choose, fill, intake, left_in, open_income, open_sample, pick,
  type_in_cell,
}
import ./rules/sample { sample_plan }

with test_tabs

// What Income says that each sponsor will pay, and then what it will leave unused.
fn outcomes(tab: BrowserTab) -> List<Text> { tab.texts(css(".to-pay, .unused")) }

fn payers(tab: BrowserTab, row: Int, year: Int) -> List<Text> {
  tab.click(cell(row, year - 2027 + 4))
  tab.texts(css(".payers"))
}

fn has_no_sponsor_rows(tab: BrowserTab) -> Bool {
  amounts(tab, "sponsored").is_empty() and amounts(tab, "held").is_empty()
}

const paid_for_imani = [295_000, 540_800, 594_880, 584_930, 666_822, 2_250_811, 2_404_113, 0]

const held_for_imani = [
  1_705_000, 3_164_200, 4_569_320, 5_984_390, 7_317_568, 7_066_757, 6_662_644, 6_662_644,
]

test "Imani's money funds no intake, until it's for the whole fund" {
  set_time_limit(120s)
  tab = open_sample()
  (cost, pledged) = (amounts(tab, "total"), amounts(tab, "pledged"))
  tab.click("Income")
  add_sponsor(tab, "Amani", "Imani Shirima", "2,000,000", last: "2033")
  tab.click("Scholars")
  expect amounts(tab, "total") == cost and amounts(tab, "pledged") == pledged
  expect amounts(tab, "sponsored") == paid_for_imani and amounts(tab, "held") == held_for_imani
  expect tab.texts(css(".tightest-year .headline > *")) == ["2031", "TSh 19,627,562 left"]
  expect intake(tab) == "2" and amounts(tab, "proposed")[4] == 5_755_074
  tab.click("Income")
  expect outcomes(tab) == ["7,337,356", "6,662,644"]
  choose(tab, "Whom Amani is for", "Whole fund")
  tab.click("Scholars")
  expect has_no_sponsor_rows(tab) and left_in(tab, 2031) == 26_945_130 and intake(tab) == "3"
}

test "Asha's sponsor waits through her pause, and follows her repeat" {
  set_time_limit(120s)
  tab = open_income(sample_plan(2027))
  add_sponsor(tab, "Amani", "Asha Juma", "1,600,000")
  tab.click("Scholars")
  expect amounts(tab, "sponsored")[..6] == [1_550_000, 0, 1_650_000, 1_600_000, 1_600_000, 0]
  expect amounts(tab, "held")[..3] == [50_000, 50_000, 0]
  expect payers(tab, 4, 2029) == ["Amani pays 1,650,000, and the fund pays 80,560"]
  type_in_cell(tab, 4, 6, "repeat")
  expect amounts(tab, "sponsored")[5] == 1_600_000 and left_in(tab, 2031) == 23_401_460
  tab.click("Undo")
  tab.click("Income")
  choose(tab, "Last year from Amani", "2030")
  tab.click("Scholars")
  expect amounts(tab, "sponsored")[4] == 0 and left_in(tab, 2031) == 21_745_130
}

fn expect_furahas_figures(tab: BrowserTab) {
  expect amounts(tab, "held")[..4] == [450_000, 786_000, 109_520, 0]
  expect [2027, 2028, 2029, 2030].flat_map(year => payers(tab, 5, year)) == [
    "Amani pays 1,000,000, Bahati pays 550,000, and the fund pays 0",
    "Amani pays 1,000,000, Bahati pays 664,000, and the fund pays 0",
    "Amani pays 0, Bahati pays 1,676,480, and the fund pays 0",
    "Amani pays 0, Bahati pays 1,109,520, and the fund pays 690,264",
  ]
}

test "Furaha's two sponsors pay in turn, and outlast a new name, a reload and a backup" {
  set_time_limit(180s)
  tab = open_income(sample_plan(2027))
  add_sponsor(tab, "Amani", "Furaha Lema", "1,000,000", last: "2028")
  add_sponsor(tab, "Bahati", "Furaha Lema", "1,000,000")
  tab.click("Scholars")
  expect_furahas_figures(tab)
  tab.set_printing(true)
  expect tab.is_visible("Paid by sponsors") and tab.is_visible("Held for named girls")
  tab.set_printing(false)
  pick(tab, "Download as a spreadsheet")
  lines = tab.downloads()[0].text().lines()
  expect lines.has("Paid by sponsors,,1550000,,1664000,,1676480,,1109520,,0,,0,,0,,0,")
  expect lines.has("Held for named girls,,450000,,786000,,109520,,0,,0,,0,,0,,0,")
  type_in_cell(tab, 5, 1, "Furaha Mrema")
  expect_furahas_figures(tab)
  tab.reload()
  expect_furahas_figures(tab)
  pick(tab, "Save a backup")
  away = open_tab("/", browser: "laptop")
  away.add_file("backup.json", "application/json", tab.downloads()[1].body)
  pick(away, "Open a backup…")
  away.type("Choose a file", "backup.json")
  expect_furahas_figures(away)
}

test "what Naserian's sponsor held pays while it's off, and leaves when it's deleted" {
  set_time_limit(120s)
  tab = open_income(sample_plan(2027))
  add_sponsor(tab, "Amani", "Naserian Laizer", "1,000,000")
  fill(tab, "Already held from Amani", "2,000,000")
  expect tab.value("In the bank") == "24,000,000"
  expect tab.texts(css(".in-all b")) == ["TSh 26,000,000"] and intake(tab) == "3"
  tab.click("Scholars")
  expect amounts(tab, "sponsored")
    == [1_550_000, 1_643_200, 1_676_480, 1_130_320, 1_000_000, 1_000_000, 0, 0]
  tab.click("Income")
  tab.click("Count Amani")
  tab.click("Scholars")
  expect amounts(tab, "sponsored") == [1_550_000, 450_000, 0, 0, 0, 0, 0, 0]
  expect left_in(tab, 2031) == 18_945_130 and intake(tab) == "2"
  tab.click("Income")
  tab.click("Remove Amani")
  expect tab.is_visible("Removed Amani. The TSh 2,000,000 that it held has left the plan.")
  tab.click("Scholars")
  expect left_in(tab, 2031) == 16_945_130
  tab.click("Undo")
  expect left_in(tab, 2031) == 18_945_130
}

test "Subira's sponsor pays nothing before its first year" {
  set_time_limit(120s)
  tab = open_income(sample_plan(2027))
  add_sponsor(tab, "Amani", "Subira Mbwambo", "2,000,000", first: "2029")
  expect outcomes(tab)[1] == "765,427"
  tab.click("Scholars")
  expect amounts(tab, "sponsored")[..3] == [0, 0, 1_708_928] and amounts(tab, "held")[2] == 291_072
  expect left_in(tab, 2028) == 28_286_000 and left_in(tab, 2031) == 22_269_374
}

test "what Neema leaves unused stays held, until it's given to Rehema or to the fund" {
  set_time_limit(120s)
  tab = open_income(sample_plan(2027))
  add_sponsor(tab, "Amani", "Neema Mushi", "2,500,000", last: "2029")
  pick(tab, "Move on to 2028…")
  expect tab.has_text(role(:dialog), "Amani for Neema Mushi ends, with TSh 600,000 unused.")
  tab.click("Move on")
  expect tab.value("In the bank") == "27,990,000"
  expect tab.texts("Whom Amani is for") == ["Ended: Neema Mushi"]
  tab.click("Scholars")
  expect amounts(tab, "held") == [600_000; 7] and left_in(tab, 2031) == 18_845_130
  tab.click("Income")
  choose(tab, "Whom Amani is for", "Rehema Kileo")
  expect outcomes(tab) == ["1,664,000", "1,436,000"]
  tab.click("Scholars")
  expect amounts(tab, "sponsored")[0] == 1_664_000 and left_in(tab, 2031) == 20_509_130
  tab.click("Undo")
  tab.click("Income")
  choose(tab, "Whom Amani is for", "Whole fund")
  expect tab.value("In the bank") == "28,590,000"
  tab.click("Scholars")
  expect amounts(tab, "pledged")[..2] == [16_500_000; 2] and left_in(tab, 2031) == 24_445_130
}

test "Imani's money moves on with her, and doesn't pass to another Imani" {
  set_time_limit(120s)
  tab = open_income(sample_plan(2027))
  add_sponsor(tab, "Amani", "Imani Shirima", "2,000,000")
  tab.click("Scholars")
  left = amounts(tab, "left")
  pick(tab, "Move on to 2028…")
  tab.click("Move on")
  tab.reload()
  tab.click("Income")
  expect tab.value("In the bank") == "26,385,000"
  expect tab.value("Already held from Amani") == "1,705,000"
  tab.click("Scholars")
  expect amounts(tab, "sponsored") == paid_for_imani[1..]
  expect amounts(tab, "held") == held_for_imani[1..]
  expect amounts(tab, "left") == left[1..]
  tab.click(cell(10, 1))
  tab.click("Remove Imani Shirima")
  tab.click("Add scholar")
  fill(tab, "Name", "Imani Shirima")
  tab.press("escape")
  expect tab.texts(cell(10, 1)) == ["Imani Shirima"]
    and tab.count(css("[aria-label=sponsored]")) == 0
  expect Set.of(amounts(tab, "sponsored")).keys() == [0]
  expect Set.of(amounts(tab, "held")).keys() == [1_705_000]
  tab.click("Income")
  expect outcomes(tab) == ["0", "1,705,000"]
  choose(tab, "Whom Amani is for", "Whole fund")
  expect tab.has_text(css(".toasts"), "Choose a last year first")
  expect tab.texts("Whom Amani is for") == ["Ended: Imani Shirima"]
  choose(tab, "Last year from Amani", "2028")
  choose(tab, "Whom Amani is for", "Whole fund")
  expect tab.value("In the bank") == "28,090,000"
}

test "with no sponsor, neither the grid nor the spreadsheet has the sponsors' rows" {
  tab = open_sample()
  expect has_no_sponsor_rows(tab) and left_in(tab, 2031) == 16_945_130 and intake(tab) == "2"
  pick(tab, "Download as a spreadsheet")
  text = tab.downloads()[0].text()
  expect not text.contains("Paid by sponsors") and not text.contains("Held for named girls")
}
