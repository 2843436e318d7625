import test_tabs
import ../driving { open_with, totals }
import ../rules/examples { small_plan }

with test_tabs

test "the total opens into fees, boarding and exams" {
  tab = open_with(small_plan())
  tab.click("Total cost")
  expect totals(tab, "fees") == ["1,300", "2,200", "2,200", "1,000", "0"]
  expect totals(tab, "boarding") == ["500", "1,300", "1,300", "500", "0"]
  expect totals(tab, "exams") == ["40", "40", "60", "60", "0"]
}
