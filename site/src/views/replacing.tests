import json
import test_tabs { css, open_tab, role }
import ../driving { fill, intake, names, open_with, pick, totals }
import ../rules/examples { small_plan }

with test_tabs

test "the sample makes way for a plan of one's own" {
  tab = open_tab("/")
  tab.click("Start your own plan")
  tab.click("Start")
  expect tab.is_visible("Type a name.")
  fill(tab, "Your fund's name", "Elimu")
  expect tab.is_visible("No scholars yet") and not tab.is_visible("Start your own plan")
  expect intake(tab) == "0"
  tab.click("Undo")
  expect names(tab).size == 11
}

test "a backup opens in another browser, and no other file does" {
  home = open_with(small_plan())
  pick(home, "Save a backup")
  away = open_tab("/", browser: "laptop")
  away.add_file("other.json", "application/json", "\{}".bytes)
  away.add_file("backup.json", "application/json", home.downloads()[0].body)
  pick(away, "Open a backup…")
  away.drop_files(css(".drop-zone"), ["other.json"])
  expect away.is_visible("That isn't a backup from this page. Nothing was changed.")
  away.type("Choose a file", "backup.json")
  expect away.count(role(:dialog)) == 0 and totals(away, "left") == totals(home, "left")
}

test "the intake's school doesn't pass to another, however the first one went" {
  tab = open_with(small_plan())
  tab.click("Schools & costs")
  tab.click("Add school")
  tab.type("At", "School 4")
  match each("removed", "undone", "new plan", "backup") {
    "removed" => tab.click("Remove School 4")
    "undone" => tab.click("Undo")
    "new plan" => {
      pick(tab, "Start a new plan…")
      fill(tab, "Your fund's name", "Elimu")
    }
    else => {
      var other = small_plan()
      other.prices.schools[0].id = 4
      tab.add_file("other.json", "application/json", json.encode(other).bytes)
      pick(tab, "Open a backup…")
      tab.type("Choose a file", "other.json")
    }
  }

  for _ in 0..4 { tab.click("Add school") }
  expect tab.value("At") == ""
}
