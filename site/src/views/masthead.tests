import test_tabs { BrowserTab, css, open_tab, role }
import ../driving { grades, names, open_with, totals, type_in_cell }
import ../rules/examples { small_plan }

with test_tabs

fn pick(tab: BrowserTab, item: Str) {
  tab.click("Plan")
  tab.click(role(:menuitem, item))
}

test "moving on a year drops the first column and the graduates" {
  tab = open_with(small_plan())
  type_in_cell(tab, 2, 2, "f6")
  pick(tab, "Move on to 2028…")
  expect tab.has_text(role(:dialog), "Neema will have finished")
  tab.click("Move on")
  expect names(tab) == ["Asha"] and grades(tab, 1) == ["Form 4", "Form 5", "Form 6"]
  expect tab.texts(css("thead .year"))[0] == "2028"
  expect totals(tab, "left") == ["1,900", "3,400", "4,840", "4,840"]
}

test "two tabs that both agree to move on move one year" {
  (first, second) = (open_with(small_plan()), open_tab("/"))
  for tab in [first, second] { pick(tab, "Move on to 2028…") }
  for tab in [first, second] { tab.click("Move on") }
  expect second.texts(css("thead .year"))[0] == "2028"
}
