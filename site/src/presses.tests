import test_tabs { BrowserTab, css, wait }
import ./driving { cell, grades, intake, left_in, names, open_with, type_keys }
import ./rules/sample { sample_plan }

with test_tabs

fn open_sample() -> BrowserTab {
  tab = open_with(sample_plan(2027))
  tab.resize(1280, 720)
  tab
}

// A click as a hand makes it, with time for the page to be drawn while the button is down.
fn press_on(tab: BrowserTab, target: Str) {
  tab.point_at(target, 6.0, tab.bounding_box(target).height / 2.0)
  tab.pointer_down()
  wait(100ms)
  tab.pointer_up()
  wait(100ms)
}

fn line_of(tab: BrowserTab, name: Str) -> Int {
  (names(tab).find(name) else panic("{name} isn't in the grid")) + 1
}

test "a click that ends a new name picks the cell that was pressed, though rows or columns move" {
  set_time_limit(120s)
  (is_sorted, name) = each((true, "Mariamu Juma"), (false, "Asha Juma Mwakalinga"))
  tab = open_sample()
  if is_sorted { tab.click("Scholar") }
  tab.click(cell(line_of(tab, "Asha Juma"), 1))
  type_keys(tab, name)
  press_on(tab, cell(line_of(tab, "Grace Massawe"), 5))
  type_keys(tab, "pause")
  tab.press("enter")
  expect names(tab).has(name) and grades(tab, line_of(tab, "Grace Massawe"))[1] == "Pause"
  expect left_in(tab, 2031) == 18_613_460
}

test "a click that ends an amount switches off the pledge that was pressed, though it moves" {
  tab = open_sample()
  tab.click("Income")
  tab.click(css(".pledges th button", text: "TSh a year"))
  tab.type("Amount from Friends of the fund", "9m")
  press_on(tab, "Count Kahawa Growers' Co-op")
  expect tab.value("Amount from Friends of the fund") == "9,000,000"
  expect not tab.is_checked("Count Kahawa Growers' Co-op")
  expect left_in(tab, 2031) == 7_945_130 and intake(tab) == "0"
}
