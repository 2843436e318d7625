// What holds for the page as a whole.
import test_tabs { css, open_tab }
import ./driving {
  cell, intake, left_in, names, open_on_laptop, open_with, saved_text, says, type_in_cell,
  type_keys,
}
import ./rules/examples { imani, sample_with, small_plan, sponsor }

with test_tabs

test "a first visit shows the sample" { expect names(open_tab("/")).size == 11 }

test "a repeat changes the outlook, and the keys undo, redo and clear it" {
  tab = open_on_laptop()
  expect says(tab, "tightest-year")[..2] == ["2031", "TSh 16,945,130 left"] and intake(tab) == "2"
  tab.click(cell(5, 5))
  type_keys(tab, "repeat")
  for (key, is_repeated) in [
    ("enter", true),
    ("ctrl+z", false),
    ("ctrl+y", true),
    ("ctrl+z", false),
    ("ctrl+shift+z", true),
    ("backspace", false),
  ] {
    tab.press(key)
    expect (left_in(tab, 2031), intake(tab))
      == if is_repeated { (15_127_518, "1") } else { (16_945_130, "2") }
  }
}

// A closed <select> makes a change at each key, so it's only fit for a change that the next undoes.
test "running through a select's options by keyboard, and back, leaves the plan as it was" {
  set_time_limit(120s)
  tab = open_with(small_plan())
  type_in_cell(tab, 2, 6, "pause")
  tab.click(cell(2, 1))
  before = saved_text(tab)
  tab.click(each("Scholars", "Income", "Schools & costs"))
  focused = css("select:focus")
  for _ in 0..tab.count(css("select")) {
    tab.press("tab")
    while tab.count(focused) == 0 { tab.press("tab") }
    chosen = tab.value(focused)
    tab.press("home")
    first = tab.value(focused)
    tab.press("end")
    expect tab.value(focused) != first
    while tab.value(focused) != chosen { tab.press("up") }
    expect saved_text(tab) == before
  }
}

test "random use never breaks the page" {
  set_time_limit(120s)
  open_with(small_plan()).run_random_steps(80)
}

test "random use never breaks a page with sponsors" {
  set_time_limit(120s)
  tab = open_with(sample_with([
    sponsor("Amani", imani, 2_000_000),
    sponsor("Bahati", imani, 9, held: 5),
  ]))
  tab.click("Income")
  tab.click(css(".pledges th button", text: "Last year"))
  tab.run_random_steps(80)
}
