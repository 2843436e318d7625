import json
import test_tabs { css, open_tab }
import ../driving {
  fill, names, open_sample, open_with, plan_for_day_girls, promise, save_elsewhere, saved_text,
  says, totals, type_in_cell,
}
import ../rules/examples { small_plan }
import ../rules/plan { Plan }

with test_tabs

test "the largest intake follows who they would be" {
  tab = open_with(Plan { ..small_plan(), in_bank: 3000 })
  expect says(tab, "intake")
    == ["0", "new scholars", "Even one would leave the fund TSh 3,220 short in 2033."]
  plan_for_day_girls(tab)
  expect says(tab, "intake")
    == ["3", "new scholars", "One more would leave the fund TSh 620 short in 2029."]
  expect totals(tab, "proposed") == ["3,260", "1,760", "300", "720", "720"]
  tab.type("From", "Form 5")
  expect tab.value("At") == "" and tab.value("Through") == "form6"
  expect says(tab, "intake")
    == ["0", "new scholars", "Even one would leave the fund TSh 1,000 short in 2029."]
}

test "an intake runs through Std 7, Form 4 or Form 6, even if another grade is remembered" {
  tab = open_sample()
  through = css(".fields label:nth-child(3) option")
  expect tab.texts(through) == ["Form 4", "Form 6"]
  tab.store(:local, "promise-planner-intake", `{"first":"form1","last":"form3","starts":1}`)
  tab.reload()
  expect tab.value("Through") == "form4"
  expect tab.texts(css(".promise span")) == ["Propose 2, at TSh 6,936,244 each in all"]
  tab.type("From", "Std 7")
  expect tab.texts(through) == ["Std 7", "Form 4", "Form 6"] and tab.value("Through") == "form4"
  tab.type("From", "Form 5")
  expect tab.texts(through) == ["Form 6"]
}

test "the intake card shows its estimates, and warns when a listed school charges more" {
  tab = open_sample()
  (estimates, warnings) = (css(".intake .estimate"), css(".intake .warning"))
  expect tab.texts(estimates)
    == ["Form 1–4 estimate: TSh 1,550,000 a year", "Form 5–6 estimate: TSh 1,850,000 a year"]
  expect tab.texts(warnings) == []
  tab.click("Schools & costs")
  fill(tab, "Fees for Form 1–4", "300,000")
  fill(tab, "Boarding for Form 1–4", "0")
  expect says(tab, "intake")[0] == "8"
  expect tab.texts(estimates)[0] == "Form 1–4 estimate: TSh 300,000 a year"
  expect tab.texts(warnings) == ["Tumaini Girls charges TSh 1,550,000, which is more."]
  tab.type("At", "Tumaini Girls")
  expect tab.texts(estimates) == [] and tab.texts(warnings) == []
}

test "the intake card warns that nothing is kept for repeats, just while the cushion is 0" {
  tab = open_sample()
  tab.type("At", "Tumaini Girls")
  tab.click("Income")
  fill(tab, "Cushion", "0")
  expect tab.texts(css(".intake .warning")) == ["The cushion is 0, so nothing is kept for repeats."]
  fill(tab, "Cushion", "1")
  expect tab.texts(css(".intake .warning")) == []
}

test "the page proposes at most 500, and says so" {
  tab = open_with(Plan { ..small_plan(), in_bank: 900_000_000 })
  expect says(tab, "intake")
    == ["500+", "new scholars", "That's as many as this page will propose. Check the costs."]
}

test "the slider follows the largest intake, and says what each scholar costs" {
  tab = open_with(Plan { ..small_plan(), in_bank: 9000 })
  tab.type("At", "Lake Day")
  expect tab.is_visible("From Form 5 they need another school, so the estimates apply.")
  expect tab.value("Scholars to propose") == "1"
  expect tab.texts(css(".promise span")) == ["Propose 1, at TSh 5,320 each in all"]
  plan_for_day_girls(tab)
  expect tab.value("Scholars to propose") == "8"
}

test "a proposal shrinks when a promise needs its money" {
  tab = open_with(Plan { ..small_plan(), in_bank: 3000 })
  plan_for_day_girls(tab)
  tab.type("Scholars to propose", "2")
  expect tab.is_visible("Promise 2 places")
  type_in_cell(tab, 2, 7, "repeat")
  expect tab.is_visible("Promise 1 place")
  expect totals(tab, "proposed") == ["3,860", "3,000", "2,140", "1,180", "1,180"]
}

test "a promise adds its scholars once, and can be undone" {
  tab = open_with(Plan { ..small_plan(), in_bank: 3000 })
  plan_for_day_girls(tab)
  tab.type("Scholars to propose", "1")
  tab.double_click("Promise 1 place")
  tab.double_click("Make the promise")
  expect names(tab) == ["Asha", "Neema", "New scholar 1"]
  expect totals(tab, "total") == ["2,140", "3,860", "3,860", "1,900", "0"]
  expect says(tab, "intake")[0] == "2" and tab.texts(css(".current .name")) == ["New scholar 1"]
  tab.click("Undo")
  expect names(tab) == ["Asha", "Neema"]
}

test "two tabs can't both promise the same room" {
  first = open_with(Plan { ..small_plan(), in_bank: 3000 })
  plan_for_day_girls(first)
  second = open_tab("/")
  first.type("Scholars to propose", "2")
  expect second.is_visible("Promise 3 places")
  promise(first, 2)
  promise(second, 1)
  for tab in [first, second] {
    expect names(tab) == ["Asha", "Neema", "New scholar 1", "New scholar 2", "New scholar 3"]
    expect totals(tab, "left") == ["3,260", "1,760", "300", "720", "720"]
    expect tab.count(css(".promise")) == 0
  }
}

test "a promise is refused if a tab that it hasn't heard from has used the money" {
  tab = open_with(Plan { ..small_plan(), in_bank: 3000 })
  plan_for_day_girls(tab)
  poorer = Plan { ..small_plan(), in_bank: 2699 }
  save_elsewhere(tab, poorer, is_heard: false)
  promise(tab, 3)
  expect tab.is_visible("The plan has changed, and there's no longer room for them.")
  expect names(tab) == ["Asha", "Neema"] and saved_text(tab) == json.encode(poorer)
}
