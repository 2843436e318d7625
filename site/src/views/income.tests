import test_tabs { css }
import ../driving { charted, fill, open_income, open_on_laptop }
import ../rules/examples { small_plan }

with test_tabs

test "the bank balance and the cushion can be typed in short" {
  tab = open_income(small_plan())
  fill(tab, "In the bank", "1.5k")
  expect tab.value("In the bank") == "1,500"
    and charted(tab) == ["2,660", "2,120", "1,560", "3,000"]
  fill(tab, "Cushion", "2k")
  expect tab.texts(css(".chart .short .when")) == ["2029"]
}

test "neither the fund nor a donor can have a blank name" {
  (field, name) =
    each(("Fund's name", "Sample fund"), ("Name of Friends of the fund", "Friends of the fund"))

  tab = open_on_laptop()
  tab.click("Income")
  fill(tab, field, "")
  expect tab.is_visible("Type a name.") and tab.value(field) == name and tab.is_disabled("Undo")
}

test "naming the fund makes the sample one's own" {
  tab = open_on_laptop()
  tab.click("Income")
  expect tab.is_visible("Start your own plan")
  fill(tab, "Fund's name", "Elimu Fund")
  expect tab.is_visible("Elimu Fund · school year 2027")
  expect not tab.is_visible("Start your own plan")
}

test "an amount that's left half entered is kept when the tab changes" {
  tab = open_income(small_plan())
  tab.type("In the bank", "2000")
  tab.click("Scholars")
  expect charted(tab)[0] == "3,160"
}
