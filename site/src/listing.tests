import test_tabs { BrowserTab, css }
import ./driving { cell, costs, grades, intake, left_in, names, open_with, type_keys }
import ./rules/sample { sample_plan }

with test_tabs

const search = "Find a scholar or school"

fn open_searching(sought: Str) -> BrowserTab {
  tab = open_with(sample_plan(2027))
  tab.resize(1280, 720)
  tab.type(search, sought)
  tab
}

test "a girl who's moved out of the search gets the next entry, and nobody is renamed" {
  tab = open_searching("Upendo")
  tab.click(cell(3, 3))
  type_keys(tab, "Tumaini")
  tab.press("tab")
  type_keys(tab, "pause")
  tab.press("enter")
  expect names(tab) == ["Zawadi Mollel", "Mwajuma Said", "Halima Omari"]
  expect grades(tab, 3)[..2] == ["Pause", "Form 1"] and costs(tab, 3)[0] == "1,612,000"
  expect tab.texts(cell(3, 3)) == ["Tumaini Girls"]
  expect left_in(tab, 2031) == 16_390_432 and intake(tab) == "1"
  tab.type(search, "")
  expect names(tab) == sample_plan(2027).scholars.map(scholar => scholar.name)
}
