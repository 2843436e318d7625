import test_tabs { css, open_tab }
import ./driving {
  cell, costs, grades, names, open_sample, open_with, totals, type_in_cell, type_keys,
}
import ./rules/examples { small_plan }

with test_tabs

test "typing a pause moves the rest of her row, and the totals follow" {
  tab = open_with(small_plan())
  tab.click(cell(1, 5))
  type_keys(tab, "pause")
  tab.press("enter")
  expect grades(tab, 1) == ["Form 3", "Pause", "Form 4", "Form 5", "Form 6"]
  expect totals(tab, "total") == ["1,840", "2,000", "3,600", "1,500", "1,560", "0"]
  expect totals(tab, "left") == ["2,160", "3,160", "2,560", "4,060", "2,500", "2,500"]
  tab.press("delete")
  expect grades(tab, 1) == ["Form 3", "Form 4", "Form 5", "Form 6"]
}

test "a grade can't be skipped after a pause, but the Grade column still corrects it" {
  tab = open_sample()
  type_in_cell(tab, 5, 4, "pause")
  type_in_cell(tab, 5, 5, "Form 4")
  expect grades(tab, 5) == ["Pause", "Form 3", "Form 4", "Form 5", "Form 6"]
  expect totals(tab, "total")[1] == "11,752,000"
  expect tab.is_visible(
    "After her pause she's due to take Form 3. Her grade is corrected in the Grade column."
  )
  tab.press("escape")
  type_in_cell(tab, 5, 2, "Form 4")
  expect grades(tab, 5) == ["Pause", "Form 4", "Form 5", "Form 6"]
}

test "a repeated exam year pays for the exam again" {
  tab = open_with(small_plan())
  type_in_cell(tab, 2, 5, "r")
  expect grades(tab, 2) == ["Form 4", "Form 4", "Form 5", "Form 6"]
  expect costs(tab, 2) == ["340", "340", "2,000", "2,060"]
  expect tab.texts(css(".ribbon.repeat .cost")) == ["340"]
}

test "a repeat is refused where no class is on record" {
  tab = open_sample()
  type_in_cell(tab, 4, 4, "repeat")
  expect tab.is_visible(
    "No earlier class of hers is on record. Type her grade and then her school, beside her name."
  )
  expect tab.is_disabled("Undo")
}

test "a later transfer's school in an earlier year merges the two, and clearing it clears both" {
  tab = open_sample()
  type_in_cell(tab, 8, 5, "Tumaini")
  expect tab.texts(css("[data-line='8'] .ribbon small")) == ["Tumaini Girls"]
  tab.press("delete")
  expect costs(tab, 8)[..3] == ["520,000", "572,000", "562,432"]
}

test "a transfer can be picked from the suggestions" {
  tab = open_with(small_plan())
  tab.double_click(cell(2, 5))
  expect tab.texts(css("[role=listbox] [role=option]"))
    == ["Repeat", "Pause", "Hill Girls", "To be placed"]
  tab.click(css("[role=option]", text: "Hill Girls"))
  expect costs(tab, 2) == ["340", "1,500", "1,560"]
  expect tab.texts(css(".ribbon small")) == ["Hill Girls"] and tab.is_focused(css("#grid"))
}

test "Tab enters the suggestion that's marked, and not the letter that found it" {
  var plan = small_plan()
  plan.prices.schools[0].name = "Pugu High"
  tab = open_with(plan)
  tab.click(cell(2, 5))
  type_keys(tab, "p")
  for key in ["down", "down", "tab"] { tab.press(key) }
  expect grades(tab, 2) == ["Form 4", "Form 5", "Form 6"]
  expect costs(tab, 2) == ["340", "1,500", "1,560"]
}

test "each key that ends an entry does what a click on the marked suggestion does" {
  set_time_limit(120s)
  (key, lands_in) = each(("enter", 2028), ("tab", 2029), ("shift+tab", 2027))
  tab = open_with(small_plan())
  for place, choice in ["Repeat", "Pause", "Hill Girls"] {
    tab.double_click(cell(2, 5))
    tab.click(css("[role=option]", text: choice))
    clicked = (grades(tab, 2), costs(tab, 2))
    tab.press("ctrl+z")
    tab.press("enter")
    for _ in 0..=place { tab.press("down") }
    tab.press(key)
    expect (grades(tab, 2), costs(tab, 2)) == clicked
    expect tab.texts(css(".inspector strong")) == ["Neema in {lands_in}"]
    tab.press("ctrl+z")
  }
}

test "a whole row can be retyped from the keyboard" {
  tab = open_with(small_plan())
  tab.focus(css("#grid"))
  tab.press("down")
  tab.press("down")
  for typed in ["Rose", "f5", "hill"] {
    type_keys(tab, typed)
    tab.press("tab")
  }

  expect names(tab) == ["Asha", "Rose"] and costs(tab, 2) == ["1,500", "1,560"]
}

test "a refused entry says why, and waits to be corrected or canceled" {
  tab = open_with(small_plan())
  type_in_cell(tab, 1, 6, "lake")
  expect tab.is_visible("Lake Day doesn't teach Form 5.") and tab.value("Asha in 2029") == "lake"
  tab.press("escape")
  expect not tab.is_visible("Lake Day doesn't teach Form 5.") and tab.is_disabled("Undo")
}

test "clicking away keeps a good entry in its own cell, and drops a bad one" {
  tab = open_with(small_plan())
  tab.click(cell(2, 5))
  type_keys(tab, "p")
  tab.click(cell(1, 5))
  type_keys(tab, "f6")
  tab.click(cell(1, 1))
  expect grades(tab, 2)[1] == "Pause" and grades(tab, 1) == ["Form 3", "Form 4", "Form 5", "Form 6"]
  expect tab.is_visible("Form 6 can't come straight after Form 3. Nothing was changed.")
}

test "opening a cell and pressing Enter doesn't clear it" {
  tab = open_with(small_plan())
  type_in_cell(tab, 1, 5, "p")
  tab.press("enter")
  tab.press("enter")
  expect grades(tab, 1)[1] == "Pause"
}

test "an entry goes to the row that shows, however the rows are sorted" {
  tab = open_with(small_plan())
  tab.click("Scholar")
  tab.click("Scholar")
  type_in_cell(tab, 1, 1, "Aisha")
  expect names(tab) == ["Asha", "Aisha"] and tab.texts(css(".current .name")) == ["Aisha"]
}

test "a name can't be deleted, and Escape or a click puts the complaint away" {
  tab = open_with(small_plan())
  tab.click(cell(1, 1))
  for uses_key in [true, false] {
    tab.press("delete")
    expect tab.is_visible("Type a name.")
    if uses_key { tab.press("escape") } else { tab.click(cell(1, 1)) }
    expect not tab.is_visible("Type a name.") and names(tab) == ["Asha", "Neema"]
  }
}

test "a girl can't be renamed to another's name, but her own capitals can change" {
  tab = open_sample()
  type_in_cell(tab, 5, 1, "neema mushi")
  expect names(tab)[4] == "Furaha Lema"
  expect tab.is_visible(
    "neema mushi is already in the grid. If this is another girl, add a middle name."
  )
  tab.press("escape")
  type_in_cell(tab, 1, 1, "NEEMA MUSHI")
  expect names(tab)[0] == "NEEMA MUSHI"
}

test "a plan that already has two of a name opens, and both can be edited" {
  var plan = small_plan()
  plan.scholars[1].name = "Asha"
  tab = open_with(plan)
  type_in_cell(tab, 1, 5, "pause")
  type_in_cell(tab, 2, 1, "ASHA")
  expect names(tab) == ["Asha", "ASHA"] and grades(tab, 1)[1] == "Pause"
  type_in_cell(tab, 1, 1, "Rose")
  expect names(tab) == ["Rose", "ASHA"]
}

test "so does a plan with two names that differ only by their spaces" {
  var plan = small_plan()
  (plan.scholars[0].name, plan.scholars[1].name) = ("Asha Juma", "Asha  Juma")
  tab = open_with(plan)
  type_in_cell(tab, 2, 1, "Asha  Juma")
  expect tab.count(css(".cell-editor")) == 0 and tab.is_disabled("Undo")
  for row in [1, 2] {
    type_in_cell(tab, row, 5, "pause")
    expect grades(tab, row)[1] == "Pause"
  }

  type_in_cell(tab, 1, 1, "ASHA JUMA")
  type_in_cell(tab, 2, 1, "Asha Rose Juma")
  expect names(tab) == ["ASHA JUMA", "Asha Rose Juma"]
}

test "an entry that's half typed when another tab removes her goes to nobody else" {
  (first, second) = (open_with(small_plan()), open_tab("/"))
  first.click(cell(1, 5))
  type_keys(first, "p")
  second.click(cell(1, 1))
  second.click("Remove Asha")
  first.press("enter")
  first.click(cell(1, 5))
  expect grades(first, 1) == ["Form 4", "Form 5", "Form 6"]
    and first.count(css(".cell-editor")) == 0
}
