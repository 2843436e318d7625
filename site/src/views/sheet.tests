import test_tabs { css }
import ../driving { cell, costs, grades, open_with, totals }
import ../rules/examples { furaha, sample_with, scholar, small_plan, sponsor }
import ../rules/plan { Plan }

with test_tabs

test "the grid fills each row through graduation, and adds up each year" {
  tab = open_with(small_plan())
  expect tab.texts(css("thead .year")) == ["2027", "2028", "2029", "2030", "2031"]
  expect grades(tab, 1) == ["Form 3", "Form 4", "Form 5", "Form 6"]
  expect costs(tab, 1) == ["1,500", "1,540", "1,500", "1,560"]
  expect costs(tab, 2) == ["340", "2,000", "2,060"]
  expect tab.texts(css(".ribbon small")) == ["To be placed"]
  expect tab.count(css(".ribbon.estimated")) == 2
  expect totals(tab, "total") == ["1,840", "3,540", "3,560", "1,560", "0"]
  expect totals(tab, "pledged") == ["3,000", "3,000", "3,000", "3,000", "0"]
  expect totals(tab, "left") == ["2,160", "1,620", "1,060", "2,500", "2,500"]
  expect tab.texts(css(".sheet .tightest")) == ["2029", "1,060"]
}

test "the five exams and her last year are marked and paid for" {
  tab = open_with(Plan { ..small_plan(), scholars: [scholar(1, "Eva", :std1, none)] })
  expect tab.texts(css(".ribbon:has(.exam) b")) == ["Std 4", "Std 7", "Form 2", "Form 4", "Form 6"]
  expect tab.texts(css(".ribbon:has(.exam) .cost")) == ["151", "157", "920", "940", "2,060"]
  expect tab.texts(css(".ribbon:has([aria-label=graduates]) b")) == ["Form 6"]
}

test "a sponsored girl is marked, and there are two more rows, on paper too" {
  tab = open_with(sample_with([sponsor("Amani", furaha, 1_600_000)]))
  tab.set_printing(each(false, true))
  expect tab.texts(css(".name:has([aria-label=sponsored])")) == ["Furaha Lema"]
  expect tab.bounding_box(css("[aria-label=sponsored]")).overlaps(tab.bounding_box(cell(5, 1)))
  expect costs(tab, 5) == ["1,550,000", "1,664,000", "1,676,480", "1,799,784"]
  expect tab.is_visible("Paid by sponsors") and tab.is_visible("Held for named girls")
  expect totals(tab, "sponsored")[..5] == ["1,550,000", "1,650,000", "1,600,000", "1,600,000", "0"]
  expect totals(tab, "held")[..2] == ["50,000", "0"]
}
