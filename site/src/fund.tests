// Undo, saving, and two tabs at once.
import json
import test_tabs { open_tab, role }
import ./driving {
  fill, grades, names, open_income, open_with, save_elsewhere, saved_text, type_in_cell,
}
import ./rules/examples { small_plan }
import ./rules/plan { Plan, Pledge }
import ./rules/schools { new_school }

with test_tabs

test "changes can be undone and redone, and outlast a reload" {
  tab = open_with(small_plan())
  type_in_cell(tab, 1, 4, "p")
  tab.press("ctrl+z")
  expect grades(tab, 1)[0] == "Form 3" and tab.is_disabled("Undo")
  tab.click("Redo")
  tab.reload()
  expect grades(tab, 1)[0] == "Pause"
}

test "Undo keeps just the last 100 steps" {
  set_time_limit(120s)
  tab = open_income(sample_plan(2027))
  for cushion in 1..=101 { fill(tab, "Cushion", "{cushion}") }
  for _ in 0..100 { tab.click(role(:button, "Undo")) }
  expect tab.is_disabled(role(:button, "Undo")) and tab.value("Cushion") == "1"
}

test "two tabs keep each other's changes, and neither can undo the other's" {
  first = open_with(small_plan())
  second = open_tab("/")
  type_in_cell(first, 1, 1, "Aisha")
  type_in_cell(second, 2, 1, "Rose")
  expect names(first) == ["Aisha", "Rose"] and first.is_disabled("Undo")
}

test "Undo doesn't erase the work of a tab that it hasn't heard from" {
  tab = open_with(small_plan())
  type_in_cell(tab, 1, 5, "pause")
  theirs = Plan { ..small_plan(), in_bank: 2699 }
  save_elsewhere(tab, theirs, is_heard: false)
  tab.click("Undo")
  expect saved_text(tab) == json.encode(theirs)
}

test "a button does the same whether or not another tab's save has been heard" {
  set_time_limit(120s)
  (part, button) = each(
    ("Income", "Add pledge"),
    ("Income", "Remove Rotary"),
    ("Schools & costs", "Add school"),
    ("Schools & costs", "Remove Lake Day"),
    ("Scholars", "Pause"),
    ("Scholars", "Undo"),
    ("Scholars", "Redo"),
  )
  var theirs = Plan { ..small_plan(), in_bank: 2699 }
  theirs.pledges.push(Pledge { ..theirs.pledges[0], id: 2, donor: "Lions" })
  theirs.prices.schools.push(new_school(theirs.prices))
  var outcomes = List<Text?>()
  tab = open_with(small_plan())
  for is_heard in [true, false] {
    save_elsewhere(tab, small_plan())
    tab.click("Scholars")
    for column in [5, 6] { type_in_cell(tab, 1, column, "repeat") }
    tab.click("Undo")
    tab.click(part)
    save_elsewhere(tab, theirs, is_heard: is_heard)
    if tab.is_enabled(button) { tab.click(button) }
    outcomes.push(saved_text(tab))
  }

  expect outcomes[0] == outcomes[1]
}

// A test can't kill its browser, so this checks where the plan is kept.
test "a change is saved where it outlasts a crash" {
  tab = open_with(small_plan())
  type_in_cell(tab, 1, 1, "Rose")
  var changed = small_plan()
  changed.scholars[0].name = "Rose"
  expect saved_text(tab) == json.encode(changed)
}

test "a plan that an earlier version saved is opened, and isn't written over" {
  tab = open_tab("/")
  tab.store(:local, "promise-planner", json.encode(small_plan()))
  tab.reload()
  type_in_cell(tab, 1, 1, "Rose")
  tab.reload()
  expect names(tab) == ["Rose", "Neema"]
  expect tab.stored(:local, "promise-planner") == json.encode(small_plan())
}

test "a change that can't be saved still shows, and the next builds on it" {
  tab = open_with(small_plan())
  tab.set_storage_full(true)
  type_in_cell(tab, 1, 1, "Rose")
  type_in_cell(tab, 2, 1, "Eva")
  expect names(tab) == ["Rose", "Eva"] and tab.screen().contains("save")
}
