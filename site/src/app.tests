import test_tabs { css, open_tab }
import ./driving { costs, grades, names, open_with, totals }
import ./rules/examples { small_plan }

with test_tabs

test "a first visit shows the sample" { expect names(open_tab("/")).size == 11 }

test "the grid fills each row through graduation, and adds up each year" {
  tab = open_with(small_plan())
  expect tab.texts(css("thead .year")) == ["2027", "2028", "2029", "2030", "2031"]
  expect grades(tab, 1) == ["Form 3", "Form 4", "Form 5", "Form 6"]
  expect costs(tab, 1) == ["1,500", "1,540", "1,500", "1,560"]
  expect costs(tab, 2) == ["340", "2,000", "2,060"]
  expect tab.texts(css(".ribbon small")) == ["To be placed"]
  expect tab.count(css(".ribbon.estimated")) == 2
  expect totals(tab, "total") == ["1,840", "3,540", "3,560", "1,560", "0"]
  expect totals(tab, "pledged") == ["3,000", "3,000", "3,000", "3,000", "0"]
  expect totals(tab, "left") == ["2,160", "1,620", "1,060", "2,500", "2,500"]
  expect tab.texts(css(".sheet .tightest")) == ["2029", "1,060"]
}

test "the total opens into fees, boarding and exams" {
  tab = open_with(small_plan())
  tab.click("Total cost")
  expect totals(tab, "fees") == ["1,300", "2,200", "2,200", "1,000", "0"]
  expect totals(tab, "boarding") == ["500", "1,300", "1,300", "500", "0"]
  expect totals(tab, "exams") == ["40", "40", "60", "60", "0"]
}

test "searching and sorting move whole rows, and leave the totals alone" {
  tab = open_with(small_plan())
  tab.click("Grade")
  tab.click("Grade")
  expect names(tab) == ["Neema", "Asha"] and costs(tab, 1) == ["340", "2,000", "2,060"]
  tab.type("Find a scholar or school", "hill")
  expect names(tab) == ["Asha"] and totals(tab, "total")[0] == "1,840"
}
