import json
import test_tabs { css, open_tab }
import ./driving { names, open_with, type_in_cell }
import ./rules/examples { small_plan }
import ./rules/plan { Plan, Pledge }
import ./rules/schools { new_school }

with test_tabs

test "Undo doesn't erase the work of a tab that it hasn't heard from" {
  tab = open_with(small_plan())
  type_in_cell(tab, 1, 5, "pause")
  theirs = json.encode(Plan { ..small_plan(), in_bank: 2699 })
  tab.store(:unsent, "promise-planner", theirs, is_heard: false)
  tab.click("Undo")
  expect tab.stored(:unsent, "promise-planner") == theirs
}

test "a button does the same whether or not another tab's save has been heard" {
  set_time_limit(120s)
  (part, button) = each(
    ("Income", "Add pledge"),
    ("Income", "Remove Rotary"),
    ("Schools & costs", "Add school"),
    ("Schools & costs", "Remove Lake Day"),
    ("Scholars", "Pause"),
    ("Scholars", "Undo"),
    ("Scholars", "Redo"),
  )
  var theirs = Plan { ..small_plan(), in_bank: 2699 }
  theirs.pledges.push(Pledge { ..theirs.pledges[0], id: 2, donor: "Lions" })
  theirs.prices.schools.push(new_school(theirs.prices))
  var outcomes = List<Text?>()
  tab = open_with(small_plan())
  for is_heard in [true, false] {
    tab.store(:unsent, "promise-planner", json.encode(small_plan()))
    tab.click("Scholars")
    for column in [5, 6] { type_in_cell(tab, 1, column, "repeat") }
    tab.click("Undo")
    tab.click(part)
    tab.store(:unsent, "promise-planner", json.encode(theirs), is_heard: is_heard)
    if tab.is_enabled(button) { tab.click(button) }
    outcomes.push(tab.stored(:unsent, "promise-planner"))
  }

  expect outcomes[0] == outcomes[1]
}

// A test can't kill its browser, so this checks where the plan is kept.
test "a change is saved where it outlasts a crash" {
  tab = open_with(small_plan())
  type_in_cell(tab, 1, 1, "Rose")
  var changed = small_plan()
  changed.scholars[0].name = "Rose"
  expect tab.stored(:unsent, "promise-planner") == json.encode(changed)
}

test "a plan that an earlier version saved is opened, and isn't written over" {
  tab = open_tab("/")
  tab.store(:local, "promise-planner", json.encode(small_plan()))
  tab.reload()
  type_in_cell(tab, 1, 1, "Rose")
  tab.reload()
  expect names(tab) == ["Rose", "Neema"]
  expect tab.stored(:local, "promise-planner") == json.encode(small_plan())
}

test "an earlier version's damaged save is reported until there's a new one" {
  tab = open_tab("/")
  tab.store(:local, "promise-planner", "damaged")
  tab.reload()
  expect tab.has_text(css(".alert"), "can't be read")
  type_in_cell(tab, 1, 1, "Rose")
  expect tab.count(css(".alert")) == 0 and tab.stored(:local, "promise-planner") == "damaged"
}

test "a save that can't be read is offered as a download, until it's discarded" {
  tab = open_tab("/")
  tab.store(:unsent, "promise-planner", "damaged")
  tab.reload()
  type_in_cell(tab, 1, 1, "Rose")
  tab.reload()
  expect names(tab)[0] == "Rose" and tab.is_visible("Download it")
  tab.click("Download it")
  expect tab.downloads().map(file => file.text()) == ["damaged"]
  tab.click("Discard it…")
  tab.click("Cancel")
  tab.click("Discard it…")
  tab.click("Discard")
  expect not tab.is_visible("Download it")
  tab.reload()
  expect names(tab)[0] == "Rose" and not tab.is_visible("Download it")
}
