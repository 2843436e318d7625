import test_tabs { BrowserTab, css, wait }
import ./driving {
  cell, costs, grades, intake, left_in, names, open_on_laptop, open_with, save_elsewhere,
  search_box, totals, type_keys,
}
import ./rules/examples { hill, scholar, small_plan }
import ./rules/plan { Plan }
import ./rules/sample { sample_plan }

with test_tabs

fn open_searching(sought: Str) -> BrowserTab {
  tab = open_on_laptop()
  tab.type(search_box, sought)
  tab
}

test "searching and sorting move whole rows, and leave the totals alone" {
  tab = open_with(small_plan())
  tab.click("Grade")
  tab.click("Grade")
  expect names(tab) == ["Neema", "Asha"] and costs(tab, 1) == ["340", "2,000", "2,060"]
  tab.type(search_box, "hill")
  expect names(tab) == ["Asha"] and totals(tab, "total")[0] == "1,840"
}

test "a girl who's moved out of the search gets the next entry, and nobody is renamed" {
  tab = open_searching("Upendo")
  tab.click(cell(3, 3))
  type_keys(tab, "Tumaini")
  tab.press("tab")
  type_keys(tab, "pause")
  tab.press("enter")
  expect names(tab) == ["Zawadi Mollel", "Mwajuma Said", "Halima Omari"]
  expect grades(tab, 3)[..2] == ["Pause", "Form 1"] and costs(tab, 3)[0] == "1,612,000"
  expect tab.texts(cell(3, 3)) == ["Tumaini Girls"]
  expect left_in(tab, 2031) == 16_390_432 and intake(tab) == "1"
  tab.type(search_box, "")
  expect names(tab) == sample_plan(2027).scholars.map(scholar => scholar.name)
}

fn current(tab: BrowserTab) -> List<Text> { tab.texts(css(".current .name")) }

// Both Halima and Mwajuma are found by their names' "ma" together with their school.
test "however her row is changed, she stays until the cursor leaves it or the search changes" {
  set_time_limit(180s)
  (column, typed, ending, leaving) = each(
    (1, "Rose", "tab", "up"),
    (1, "Rose", "click", "click"),
    (3, "Tumaini", "shift+tab", "search"),
    (3, "Tumaini", "paste", "up"),
    (4, "To be placed", "enter", "search"),
    (4, "Tumaini Girls", "menu", "click"),
  )

  tab = open_searching("ma Upendo")
  expect names(tab) == ["Mwajuma Said", "Halima Omari"]
  mwajuma = tab.texts(css("[data-line='1']"))
  tab.click(cell(2, column))
  if ending is not ("paste" | "menu") { type_keys(tab, typed) }
  match ending {
    "click" => tab.click(cell(2, 6))
    "paste" => tab.paste(css("#grid"), typed)
    "menu" => {
      tab.click("Transfer")
      tab.click(css("[role=menuitem]", text: typed))
    }
    else => tab.press(ending)
  }

  her = if column == 1 { typed } else { "Halima Omari" }
  expect names(tab) == ["Mwajuma Said", her] and current(tab) == [her]
  expect tab.texts(css("[data-line='1']")) == mwajuma

  // Sorting isn't a change of the search, and she takes her place in the order.
  for _ in 0..2 { tab.click("Scholar") }
  expect names(tab) == if column == 1 { [her, "Mwajuma Said"] } else { ["Mwajuma Said", her] }
  tab.click("Scholar")
  match leaving {
    "click" => tab.click(cell(1, 5))
    "search" => tab.type(search_box, "ma Upend")
    else => tab.press_in(css("#grid"), leaving)
  }

  expect names(tab) == ["Mwajuma Said"]
}

test "she stays through an Undo too" {
  tab = open_searching("")
  tab.click(cell(7, 1))
  type_keys(tab, "Rose")
  tab.press("enter")
  tab.type(search_box, "Rose")
  tab.click(cell(1, 1))
  tab.press("ctrl+z")
  expect current(tab) == ["Grace Massawe"]
}

test "in a long sorted grid, her row is followed to where an entry moves it" {
  set_time_limit(120s)
  girls = List.filled_by(200, at => scholar(at, "Girl {at}", :form1, hill))
  tab = open_with(Plan { ..small_plan(), scholars: girls })
  tab.click("Scholar")
  tab.click(cell(1, 1))
  type_keys(tab, "Zuhura")
  tab.press(each("enter", "tab"))
  wait(1s)
  expect current(tab) == ["Zuhura"]
  expect tab.bounding_box(css(".current")).overlaps(tab.bounding_box(css(".sheet")))
}

test "if another tab has removed her unheard, Tab doesn't hand the next entry to somebody else" {
  var plan = small_plan()
  tab = open_with(plan)
  tab.click(cell(2, 3))
  type_keys(tab, "Hill")
  plan.scholars.truncate(1)
  save_elsewhere(tab, plan, is_heard: false)
  tab.press("tab")
  type_keys(tab, "pause")
  tab.press("enter")
  expect names(tab) == ["Asha"]
}
