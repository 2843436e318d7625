import test_tabs { css, role }
import ../driving {
  cell, choose, costs, grades, names, open_on_laptop, open_sample, open_with, totals, type_in_cell,
  type_keys,
}
import ../rules/examples { furaha, sample_with, small_plan, sponsor }

with test_tabs

test "a year's cost is explained" {
  tab = open_with(small_plan())
  tab.click(cell(1, 5))
  expect tab.texts(css(".inspector strong")) == ["Asha in 2028"]
  expect tab.texts(css(".detail")) == ["Form 4 at Hill Girls: fees 1,000 + boarding 500 + CSEE 40"]
  tab.press("down")
  expect tab.texts(css(".detail")) == ["Form 5, estimated: fees 1,200 + boarding 800"]
}

test "a sponsored year says who pays, and picking it doesn't move the grid" {
  tab = open_with(sample_with([
    sponsor("Amani", furaha, 1_000_000, last: 2028),
    sponsor("Bahati", furaha, 1_000_000),
  ]))
  (width, height) = each((1280, 720), (360, 740))
  tab.resize(width, height)
  tab.click(cell(4, 4))
  expect tab.texts(css(".payers")) == []
  bar = tab.bounding_box(css(".inspector"))
  tab.press("down")
  expect tab.texts(css(".payers"))
    == ["Amani pays 1,000,000, Bahati pays 550,000, and the fund pays 0"]
  tab.click(cell(5, 7))
  expect tab.texts(css(".payers"))
    == ["Amani pays 0, Bahati pays 1,109,520, and the fund pays 690,264"]
  expect (tab.bounding_box(css(".inspector")).height - bar.height).abs() < 0.5
}

test "the buttons do what typing does" {
  tab = open_with(small_plan())
  tab.click(cell(1, 5))
  tab.click(role(:button, "Pause"))
  expect grades(tab, 1)[..3] == ["Form 3", "Pause", "Form 4"]
    and tab.is_disabled(role(:button, "Pause"))
  tab.click("Clear pause")
  tab.click("Repeat")
  tab.click("Transfer")
  tab.click(role(:menuitem, "Lake Day"))
  expect costs(tab, 1) == ["1,500", "300", "340", "2,000", "2,060"]
  tab.click("Clear repeat")
  tab.click("Clear transfer")
  expect costs(tab, 1) == ["1,500", "1,540", "1,500", "1,560"]
}

test "her last grade can be repeated, but there's nothing to repeat in her first year" {
  tab = open_with(small_plan())
  tab.click(cell(1, 4))
  expect tab.is_disabled("Repeat")
  tab.click(cell(1, 8))
  expect tab.is_disabled("Pause") and tab.is_disabled("Transfer")
  tab.click("Repeat")
  expect grades(tab, 1)[3..] == ["Form 6", "Form 6"]
}

test "a promise can end at Form 4" {
  tab = open_with(small_plan())
  tab.click(cell(1, 1))
  expect tab.texts(css(".detail")) == ["Finishes in 2030, with TSh 6,100 still to pay"]
  choose(tab, "Promised through", "Form 4")
  expect tab.texts(css(".detail")) == ["Finishes in 2028, with TSh 3,040 still to pay"]
}

test "a promise that ends at Form 3 isn't a graduation, and the page says that her support ends" {
  tab = open_sample()
  marked = css("[data-line='9'] .ribbon:has([aria-label=graduates]) b")
  tab.click(cell(9, 1))
  choose(tab, "Promised through", "Form 4")
  expect tab.texts(marked) == ["Form 4"] and not tab.is_visible("Support ends")
  choose(tab, "Promised through", "Form 3")
  expect grades(tab, 9) == ["Form 1", "Form 2", "Form 3"] and tab.texts(marked) == []
  expect tab.texts(css(".ribbon:has([aria-label='support ends']) b")) == ["Form 3"]
  expect tab.is_visible("Support ends")
  expect tab.texts(css(".detail")) == ["Her support ends in 2029, with TSh 4,869,680 still to pay"]
  tab.click(cell(9, 7))
  expect tab.texts(css(".detail")) == ["Her support has ended."]
  type_in_cell(tab, 9, 7, "pause")
  expect tab.is_visible("Her support will have ended by then.")
}

test "a promise isn't lengthened past a row's 20 years, and the page says why" {
  set_time_limit(120s)
  tab = open_on_laptop()
  tab.click(cell(10, 1))
  choose(tab, "Promised through", "Form 4")
  tab.click(cell(10, 5))
  for _ in 2028..=2041 {
    type_keys(tab, "repeat")
    tab.press("tab")
  }

  expect grades(tab, 10).size == 19
  tab.press("home")
  choose(tab, "Promised through", "Form 6")
  expect tab.is_visible("A row can have at most 20 years of school and 10 pauses.")
  expect tab.texts("Promised through") == ["Form 4"] and grades(tab, 10).size == 19
}

test "typing the grade that she's already promised through keeps her pause and her transfer" {
  tab = open_with(small_plan())
  type_in_cell(tab, 2, 5, "hill")
  type_in_cell(tab, 2, 6, "pause")
  tab.click(cell(2, 1))
  tab.focus("Promised through")
  tab.press("enter")
  type_keys(tab, "form 6")
  tab.press("enter")
  expect tab.count(css("[role=option]")) == 0
  expect grades(tab, 2) == ["Form 4", "Form 5", "Pause", "Form 6"]
  expect costs(tab, 2) == ["340", "1,500", "1,560"]
}

test "removing a scholar can be undone" {
  tab = open_with(small_plan())
  tab.click(cell(1, 1))
  tab.click("Remove Asha")
  expect names(tab) == ["Neema"] and totals(tab, "total")[0] == "340"
  tab.click("Undo")
  expect names(tab) == ["Asha", "Neema"]
}

test "a cell can be edited without a keyboard's help" {
  tab = open_with(small_plan())
  tab.click(cell(1, 2))
  tab.click("Edit cell")
  tab.click(css("[role=option]", text: "Form 6"))
  expect grades(tab, 1) == ["Form 6"]
}

// The arrow is drawn in the control's last 22 pixels, and has no box of its own.
test "on a phone, the grade under Promised through is clear of the arrow" {
  tab = open_sample()
  tab.resize(360, 740)
  tab.click(cell(2, 1))
  control = tab.bounding_box("Promised through")
  grade = tab.bounding_box(css(".actions label span", text: "Form 6"))
  expect control.x <= grade.x and grade.x + grade.width <= control.x + control.width - 22.0
}

test "a grade that's typed in Promised through is saved at Tab, and a near miss changes nothing" {
  (typed, key, last) = each(("Form 4", "tab", "Form 4"), ("Form 9", "enter", "Form 6"))
  tab = open_with(small_plan())
  tab.click(cell(1, 1))
  tab.focus("Promised through")
  type_keys(tab, typed)
  tab.press(key)
  expect grades(tab, 1).last() == last
  expect tab.is_visible(css(".toast", showing: "Nothing matched")) == (typed != last)
}
