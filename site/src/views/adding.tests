import test_tabs { css }
import ../driving { cell, costs, grades, names, open_with, totals }
import ../rules/examples { scholar, small_plan }
import ../rules/plan { Plan }

with test_tabs

test "scholars are added one after another" {
  tab = open_with(Plan { ..small_plan(), scholars: [] })
  expect tab.is_visible("No scholars yet") and totals(tab, "total") == []
  tab.click("Add scholar")
  tab.click("Add")
  expect tab.is_visible("Type a name.")
  tab.type("Name", "Rose")
  tab.type("Grade in 2027", "Form 4")
  tab.type("Her school", "Lake Day")
  tab.click("Add")
  expect tab.value("Name") == "" and tab.is_focused("Name")
  tab.type("Name", "Eva")
  tab.type("Grade in 2027", "Form 6")
  tab.click("Add")
  tab.click("Done")
  expect names(tab) == ["Rose", "Eva"]
  expect costs(tab, 1) == ["340", "2,000", "2,060"] and costs(tab, 2) == ["2,060"]
}

test "a new scholar isn't hidden by a search" {
  tab = open_with(small_plan())
  tab.type("Find a scholar or school", "zzz")
  expect tab.is_visible("No scholar matches that search.")
  tab.click("Add scholar")
  tab.type("Name", "Rose")
  tab.click("Add")
  tab.click("Done")
  expect names(tab) == ["Asha", "Neema", "Rose"]
}

test "a pasted list is added whole or not at all, as one step" {
  tab = open_with(small_plan())
  tab.click("Paste a list")
  tab.type("One scholar to a line", "Rose, F6, Hill\nEva, F6, Lake")
  expect tab.is_visible("Line 2: Lake Day doesn't teach Form 6.")
    and tab.is_disabled("Add 0 scholars")
  tab.type("One scholar to a line", "Rose, F6, Hill\nEva, F6")
  tab.click("Add 2 scholars")
  expect totals(tab, "total")[0] == "5,460"
  tab.click("Undo")
  expect names(tab) == ["Asha", "Neema"]
}

test "a cell can be copied and pasted, and pasting several offers to add them" {
  tab = open_with(small_plan())
  tab.click(cell(1, 3))
  tab.press("ctrl+c")
  expect tab.copied() == "Hill Girls"
  tab.press("down")
  tab.paste(css("#grid"), "Hill Girls\r\n")
  expect costs(tab, 2) == ["1,540", "1,500", "1,560"]
  tab.paste(css("#grid"), "Rose\tForm 6\tHill Girls\r\n")
  tab.click("Add 1 scholar")
  expect grades(tab, 3) == ["Form 6"]
}

test "removing a scholar can be undone" {
  tab = open_with(small_plan())
  tab.click(cell(1, 1))
  tab.click("Remove Asha")
  expect names(tab) == ["Neema"] and totals(tab, "total")[0] == "340"
  tab.click("Undo")
  expect names(tab) == ["Asha", "Neema"]
}

test "a change is refused if the saved plan couldn't be read afterward" {
  tab = open_with(Plan { ..small_plan(), scholars: [scholar(1_000_000_000, "Asha", :form6, none)] })
  tab.click("Add scholar")
  tab.type("Name", "Rose")
  tab.click("Add")
  expect tab.is_visible("This plan has run out of ids, so nothing more can be added.")
  tab.reload()
  expect names(tab) == ["Asha"]
}
