import test_tabs { BrowserTab, css }
import ../driving {
  cell, costs, fill, grades, intake, left_in, names, open_on_laptop, open_sample, open_with,
  search_box, totals, type_in_cell,
}
import ../rules/examples { scholar, small_plan }
import ../rules/plan { Plan }

with test_tabs

test "scholars are added one after another" {
  tab = open_with(Plan { ..small_plan(), scholars: [] })
  expect tab.is_visible("No scholars yet") and totals(tab, "total") == []
  tab.click("Add scholar")
  tab.click("Add")
  expect tab.is_visible("Type a name.")
  tab.type("Name", "Rose")
  tab.type("Grade in 2027", "Form 4")
  tab.type("Her school", "Lake Day")
  tab.click("Add")
  expect tab.value("Name") == "" and tab.is_focused("Name")
  tab.type("Name", "Eva")
  tab.type("Grade in 2027", "Form 6")
  tab.click("Add")
  tab.click("Done")
  expect names(tab) == ["Rose", "Eva"]
  expect costs(tab, 1) == ["340", "2,000", "2,060"] and costs(tab, 2) == ["2,060"]
}

test "a new scholar isn't hidden by a search" {
  tab = open_with(small_plan())
  tab.type(search_box, "zzz")
  expect tab.is_visible("No scholar matches that search.")
  tab.click("Add scholar")
  tab.type("Name", "Rose")
  tab.click("Add")
  tab.click("Done")
  expect names(tab) == ["Asha", "Neema", "Rose"]
}

test "a pasted list is added whole or not at all, as one step" {
  tab = open_with(small_plan())
  tab.click("Paste a list")
  tab.type("One scholar to a line", "Rose, F6, Hill\nEva, F6, Lake")
  expect tab.is_visible("Line 2: Lake Day doesn't teach Form 6.")
    and tab.is_disabled("Add 0 scholars")
  tab.type("One scholar to a line", "Rose, F6, Hill\nEva, F6")
  tab.click("Add 2 scholars")
  expect totals(tab, "total")[0] == "5,460"
  tab.click("Undo")
  expect names(tab) == ["Asha", "Neema"]
}

fn paste_list(tab: BrowserTab, text: Str) {
  tab.click("Paste a list")
  tab.type("One scholar to a line", text)
}

test "a pasted girl is put at the school whose name has a comma, and not at the cheaper one" {
  set_time_limit(120s)
  tab = open_on_laptop()
  paste_list(tab, "Rose Mrema, Form 1, Upendo Day, boarding")
  expect tab.is_disabled("Add 0 scholars")
  expect tab.is_visible(
    "Line 1: There's no school called “Upendo Day, boarding”. Add it under Schools & costs."
  )
  tab.click("Cancel")
  tab.click("Schools & costs")
  tab.click("Add school")
  fill(tab, "Name of School 5", "Upendo Day, boarding")
  tab.type("Grades at Upendo Day, boarding", "Form 1–4")
  fill(tab, "Fees at Upendo Day, boarding", "520,000")
  fill(tab, "Boarding at Upendo Day, boarding", "900,000")
  tab.click("Scholars")
  paste_list(tab, "Rose Mrema, Form 1, Upendo Day, boarding")
  tab.click("Add 1 scholar")
  expect costs(tab, 12)[0] == "1,420,000" and left_in(tab, 2031) == 8_663_466 and intake(tab) == "0"
  tab.click("Undo")
  paste_list(tab, "Rose Mrema, Form 1, Upendo Day,,")
  tab.click("Add 1 scholar")
  expect tab.texts(cell(12, 3)) == ["Upendo Day"] and costs(tab, 12)[0] == "520,000"
  expect left_in(tab, 2031) == 12_485_284
}

test "an extra space, or another kind, doesn't let a girl in twice by any way" {
  set_time_limit(120s)
  space = each("  ", "\u{a0}")
  (grace, is_in_grid) = ("Grace{space}Massawe", "Massawe is already in the grid.")
  tab = open_sample()
  paste_list(tab, "{grace}, Form 2, Tumaini")
  expect tab.has_text(css("dialog"), is_in_grid) and tab.is_disabled("Add 0 scholars")
  tab.click("Cancel")
  tab.click("Add scholar")
  fill(tab, "Name", grace)
  expect tab.has_text(css("dialog"), is_in_grid)
  tab.click("Done")
  tab.click("Promise 2 places")
  fill(tab, "Name on line 1", grace)
  expect tab.has_text(css("dialog"), is_in_grid)
  tab.type("Name on line 1", "Rose Mrema")
  fill(tab, "Name on line 2", "Rose{space}Mrema")
  expect tab.has_text(css("dialog"), "Mrema is on lines 1 and 2.")
  tab.click("Cancel")
  type_in_cell(tab, 1, 1, grace)
  expect tab.has_text(css(".inspector"), is_in_grid)
  tab.press("escape")
  expect totals(tab, "total")[0] == "11,910,000" and tab.is_disabled("Undo")
}

test "a cell can be copied and pasted, and pasting several offers to add them" {
  tab = open_with(small_plan())
  tab.click(cell(1, 3))
  tab.press("ctrl+c")
  expect tab.copied() == "Hill Girls"
  tab.press("down")
  tab.paste(css("#grid"), "Hill Girls\r\n")
  expect costs(tab, 2) == ["1,540", "1,500", "1,560"]
  tab.paste(css("#grid"), "Rose\tForm 6\tHill Girls\r\n")
  tab.click("Add 1 scholar")
  expect grades(tab, 3) == ["Form 6"]
}

test "a change is refused if the saved plan couldn't be read afterward" {
  tab = open_with(Plan { ..small_plan(), scholars: [scholar(1_000_000_000, "Asha", :form6, none)] })
  tab.click("Add scholar")
  tab.type("Name", "Rose")
  tab.click("Add")
  expect tab.is_visible("This plan has run out of ids, so nothing more can be added.")
  tab.reload()
  expect names(tab) == ["Asha"]
}
