import json
import test_tabs
import ./driving { open_with, type_in_cell }
import ./rules/examples { small_plan }
import ./rules/plan { Plan }

with test_tabs

test "Undo doesn't erase the work of a tab that it hasn't heard from" {
  tab = open_with(small_plan())
  type_in_cell(tab, 1, 5, "pause")
  theirs = json.encode(Plan { ..small_plan(), in_bank: 2699 })
  tab.store(:local, "promise-planner", theirs, is_heard: false)
  tab.click("Undo")
  expect tab.stored(:local, "promise-planner") == theirs
}
