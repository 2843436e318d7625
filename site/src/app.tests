// What holds for the page as a whole.
import test_tabs { css, open_tab }
import ./driving { cell, names, open_with, saved_text, type_in_cell }
import ./rules/examples { imani, sample_with, small_plan, sponsor }

with test_tabs

test "a first visit shows the sample" { expect names(open_tab("/")).size == 11 }

// A closed <select> makes a change at each key, so it's only fit for a change that the next undoes.
test "running through a select's options by keyboard, and back, leaves the plan as it was" {
  set_time_limit(120s)
  tab = open_with(small_plan())
  type_in_cell(tab, 2, 6, "pause")
  tab.click(cell(2, 1))
  before = saved_text(tab)
  tab.click(each("Scholars", "Income", "Schools & costs"))
  focused = css("select:focus")
  for _ in 0..tab.count(css("select")) {
    tab.press("tab")
    while tab.count(focused) == 0 { tab.press("tab") }
    chosen = tab.value(focused)
    tab.press("home")
    first = tab.value(focused)
    tab.press("end")
    expect tab.value(focused) != first
    while tab.value(focused) != chosen { tab.press("up") }
    expect saved_text(tab) == before
  }
}

test "random use never breaks the page" {
  set_time_limit(120s)
  open_with(small_plan()).run_random_steps(80)
}

test "random use never breaks a page with sponsors" {
  set_time_limit(120s)
  tab = open_with(sample_with([
    sponsor("Amani", imani, 2_000_000),
    sponsor("Bahati", imani, 9, held: 5),
  ]))
  tab.click("Income")
  tab.click(css(".pledges th button", text: "Last year"))
  tab.run_random_steps(80)
}
