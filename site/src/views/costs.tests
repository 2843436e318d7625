import test_tabs { BrowserTab, css }
import ../driving {
  costs, fill, intake, left_in, open_on_laptop, open_with, totals, type_in_cell, type_keys,
}
import ../rules/examples { small_plan }

with test_tabs

fn open_costs() -> BrowserTab {
  tab = open_with(small_plan())
  tab.click("Schools & costs")
  tab
}

test "each price reaches the years that it's for" {
  tab = open_costs()
  fill(tab, "Fees at Hill Girls", "2k")
  fill(tab, "Boarding at Lake Day", "5")
  fill(tab, "Fees for Form 5–6", "3000")
  fill(tab, "Boarding for Form 5–6", "100")
  fill(tab, "ACSEE, Form 6", "1")
  tab.click("Scholars")
  expect costs(tab, 1) == ["2,500", "2,540", "2,500", "2,501"]
  expect costs(tab, 2) == ["345", "3,100", "3,101"]
}

test "the keys stay with a school that its new fees move down a sorted table" {
  tab = open_on_laptop()
  tab.click("Schools & costs")
  tab.click(css("th button", text: "Fees"))
  tab.type("Fees at Upendo Day", "1.2m")
  tab.press("tab")
  type_keys(tab, "100k")
  tab.press("enter")
  last_name = css("tbody tr:nth-last-child(1 of :has(input)) input:not(.shillings)")
  expect tab.value(last_name) == "Upendo Day"
  expect tab.value("Fees at Upendo Day") == "1,200,000"
  expect tab.value("Boarding at Upendo Day") == "100,000"
  tab.click("Scholars")
  expect totals(tab, "total")[0] == "14,250,000"
  expect left_in(tab, 2031) == 7_816_956 and intake(tab) == "0"
}

test "prices can rise each year" {
  tab = open_costs()
  tab.type("Yearly rise", "10%")
  tab.click("Scholars")
  expect costs(tab, 1) == ["1,500", "1,694", "1,815", "2,078"]
}

test "a new school can be transferred to" {
  tab = open_costs()
  tab.click("Add school")
  fill(tab, "Name of School 4", "hill girls")
  expect tab.is_visible("There's already a school called hill girls.")
  expect tab.value("Name of School 4") == "School 4"
  fill(tab, "Name of School 4", "Pugu High")
  tab.click("Scholars")
  type_in_cell(tab, 2, 5, "pugu")
  expect costs(tab, 2) == ["340", "900", "960"]
}

test "a scholar whose school goes, or stops teaching her grade, is still paid for" {
  tab = open_costs()
  tab.type("Grades at Hill Girls", "Form 1–4")
  tab.click("Remove Lake Day")
  expect tab.has_text(css(".toasts"), "Removed Lake Day, which leaves 1 scholar to be placed.")
  tab.click("Scholars")
  expect costs(tab, 1) == ["1,500", "1,540", "2,000", "2,060"]
  expect costs(tab, 2) == ["940", "2,000", "2,060"]
}

test "the intake isn't moved to a new school that's given a removed one's id" {
  tab = open_costs()
  tab.type("From", "Std 1")
  tab.type("At", "Lamu Primary")
  tab.click("Remove Lamu Primary")
  tab.click("Add school")
  tab.type("Grades at School 3", "Std 1–7")
  expect tab.value("At") == ""
}

test "each school says how many scholars will be there" {
  tab = open_with(small_plan())
  type_in_cell(tab, 2, 5, "hill")
  tab.click("Schools & costs")
  expect tab.texts(css(".attending")) == ["2", "1", "0"]
}
