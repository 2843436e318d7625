import csv
import test_tabs { css }
import ../driving { add_sponsor, open_on_laptop, open_with, pick, search_box, shillings, totals }
import ../rules/examples { small_plan }
import ../rules/sample { sample_plan }

with test_tabs

test "the total opens into fees, boarding and exams" {
  tab = open_with(small_plan())
  tab.click("Total cost")
  expect totals(tab, "fees") == ["1,300", "2,200", "2,200", "1,000", "0"]
  expect totals(tab, "boarding") == ["500", "1,300", "1,300", "500", "0"]
  expect totals(tab, "exams") == ["40", "40", "60", "60", "0"]
}

test "the spreadsheet has every girl in the plan's order, and the grid's totals but the proposal" {
  set_time_limit(120s)
  tab = open_on_laptop()
  tab.click("Income")
  add_sponsor(tab, "Amani", "Imani Shirima", "2,000,000", last: "2033")
  tab.click("Scholars")
  tab.click("Scholar")
  tab.type(search_box, "Nuru")
  tab.click("Total cost")
  labels = tab.texts(css("tfoot th"))
  expect labels == [
    "Fees", "Boarding", "Exams", "Total cost", "Paid by sponsors", "Pledged", "Left at year's end",
    "With 2 new", "Held for named girls",
  ]

  pick(tab, "Download as a spreadsheet")
  lines = csv.rows(tab.downloads()[0].text(), ',')[1..]
  expect lines[..11].map(line => line[0]) == sample_plan(2027).scholars.map(girl => girl.name)
  expect lines[11..].map(line => line[0]) == labels.filter(label => label != "With 2 new")
  for line in lines[11..] {
    row = (labels.find(line[0]) else panic("the grid has each row")) + 1
    expect shillings(line[1..].filter(text => not text.is_empty()))
      == shillings(tab.texts(css("tfoot tr:nth-child({row}) .amount")))
  }
}
