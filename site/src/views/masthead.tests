import test_tabs { BrowserTab, css, open_tab, role }
import ../driving { cell, costs, grades, names, open_sample, open_with, pick, totals, type_in_cell }
import ../rules/examples { imani, neema, sample_with, small_plan, sponsor }
import ../rules/plan { Plan }

with test_tabs

test "moving on a year drops the first column and the graduates" {
  tab = open_with(small_plan())
  type_in_cell(tab, 2, 2, "f6")
  pick(tab, "Move on to 2028…")
  expect tab.has_text(role(:dialog), "Neema will have finished")
  tab.click("Move on")
  expect names(tab) == ["Asha"] and grades(tab, 1) == ["Form 4", "Form 5", "Form 6"]
  expect tab.texts(css("thead .year"))[0] == "2028"
  expect totals(tab, "left") == ["1,900", "3,400", "4,840", "4,840"]
}

test "moving on tells a graduate from a girl whose support ends" {
  var plan = small_plan()
  for edit girl in plan.scholars { girl.path.course.end_in(girl.path.course.first().grade) }
  tab = open_with(plan)
  pick(tab, "Move on to 2028…")
  expect tab.has_text(
    role(:dialog),
    "Income. Neema will have finished, and will leave the grid. Support ends for Asha, who will leave the grid.",
  )
}

test "moving on names each sponsor of a girl who's leaving, and no other" {
  tab = open_with(sample_with([
    sponsor("Amani", neema, 2_500_000),
    sponsor("Bahati", imani, 2_000_000),
    sponsor("Chiku", neema, 10, held: 5),
  ]))
  pick(tab, "Move on to 2028…")
  expect tab.has_text(
    role(:dialog),
    "grid. The pledge from Amani for Neema Mushi ends, with TSh 600,000 unused. The pledge from Chiku for Neema Mushi ends, with TSh 15 unused.",
  )
  expect not tab.has_text(role(:dialog), "Bahati")
}

// Neema has left, so Zawadi is in the second row and Asha in the third.
fn sample_moved_on() -> BrowserTab {
  tab = open_sample()
  pick(tab, "Move on to 2028…")
  tab.click("Move on")
  tab.reload()
  tab
}

test "last year's class can be repeated after moving on, and the repeat cleared" {
  set_time_limit(120s)
  tab = sample_moved_on()
  for way in ["repeat", "Form 4", "button"] {
    if way == "button" { tab.click("Repeat") } else { type_in_cell(tab, 2, 4, way) }
    expect grades(tab, 2) == ["Form 4", "Form 5", "Form 6"]
    expect costs(tab, 2) == ["592,800", "2,000,960", "2,137,243"]
    expect tab.texts(cell(2, 3)) == ["Upendo Day"]
    expect tab.texts(css("[data-line='2'] .ribbon small")) == ["Nuru High"]
    expect tab.texts(css("[data-line='2'] .ribbon:has([aria-label=repeated]) b")) == ["Form 4"]
    expect totals(tab, "total")[..3] == ["10,472,800", "13,357,760", "13,993,319"]
    tab.press("delete")
    expect grades(tab, 2) == ["Form 5", "Form 6"] and costs(tab, 2)[0] == "1,924,000"
    expect tab.texts(cell(2, 3)) == ["Nuru High"]
  }
}

test "a girl who's paused after moving on can repeat her latest class, and can't skip the next" {
  tab = sample_moved_on()
  type_in_cell(tab, 3, 5, "Form 5")
  expect tab.has_text(css(".inspector"), "due to take Form 4")
  tab.press("escape")
  type_in_cell(tab, 3, 5, "repeat")
  expect grades(tab, 3) == ["Pause", "Form 3", "Form 4", "Form 5", "Form 6"]
  expect costs(tab, 3) == ["1,676,480", "1,799,784", "1,813,282", "1,946,648"]
}

test "two tabs that both agree to move on move one year" {
  (first, second) = (open_with(small_plan()), open_tab("/"))
  for tab in [first, second] { pick(tab, "Move on to 2028…") }
  for tab in [first, second] { tab.click("Move on") }
  expect second.texts(css("thead .year"))[0] == "2028"
}

test "a plan from an earlier year offers to move on" {
  tab = open_with(Plan { ..small_plan(), this_year: 2001 })
  tab.click("2001 is over. Move on?")
  tab.click("Cancel")
  expect tab.texts(css("thead .year"))[0] == "2001"
}

test "the spreadsheet runs through every graduation" {
  tab = open_with(small_plan())
  pick(tab, "Download as a spreadsheet")
  file = tab.downloads()[0]
  expect file.name == "promises-2027.csv"
  expect file.text().lines().has("Total cost,,1840,,3540,,3560,,1560,,0,")
}
