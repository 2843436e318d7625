import test_tabs { css }
import ../driving {
  add_sponsor, charted, choose, fill, intake, left_in, open_income, open_on_laptop, saved_text,
  says, type_keys,
}
import ../rules/examples { small_plan }
import ../rules/plan { Pledge }
import ../rules/saved_plans { read_plan }

with test_tabs

test "the tab says which years a pledge belongs under" {
  expect open_income(small_plan())
    .has_text(css("main"), "a December gift belongs under the next year")
}

test "an amount that can't be read is turned down" {
  tab = open_income(small_plan())
  for typed in ["lots", "-5", "", "2000000000000"] {
    fill(tab, "Amount from Rotary", typed)
    expect tab.value("Amount from Rotary") == "3,000"
  }

  expect tab.has_text(css(".toasts"), "“lots” wasn't taken.") and tab.is_disabled("Undo")
}

test "a new pledge pays in its own years" {
  tab = open_income(small_plan())
  tab.click("Add pledge")
  expect tab.is_focused("Name of Donor 2")
  fill(tab, "Name of Donor 2", "Lions")
  fill(tab, "Amount from Lions", "100")
  choose(tab, "First year from Lions", "2028")
  expect tab.texts("Last year from Lions") == ["2028"]
  choose(tab, "Last year from Lions", "2029")
  expect charted(tab) == ["2,160", "1,720", "1,260", "2,700"]
  tab.click("Remove Lions")
  expect charted(tab) == ["2,160", "1,620", "1,060", "2,500"]
}

test "a last year that's before a pledge's first brings the first back with it" {
  tab = open_on_laptop()
  tab.click("Income")
  expect tab.texts("First year from Baraka Family Trust") == ["2032"]
  choose(tab, "Last year from Baraka Family Trust", "2030")
  expect tab.texts("First year from Baraka Family Trust") == ["2030"]
  tab.click("Scholars")
  expect left_in(tab, 2031) == 36_945_130 and intake(tab) == "2"
  expect says(tab, "tightest-year")[..2] == ["2027", "TSh 26,090,000 left"]
}

test "a pledge for the whole fund is removed without a message, and the shortfall shows" {
  tab = open_on_laptop()
  tab.click("Income")
  tab.click("Remove Kahawa Growers' Co-op")
  expect tab.count(css(".toast")) == 0 and intake(tab) == "0"
  expect says(tab, "tightest-year") == [
    "2031",
    "TSh 7,054,870 short",
    "The fund falls below its cushion in 2030. It needs TSh 10,054,870 more.",
  ]
}

test "typing a pledge's last year doesn't make it start sooner" {
  var plan = small_plan()
  plan.pledges[0].first = 2029
  tab = open_income(plan)
  tab.focus("Last year from Rotary")
  tab.press("enter")
  type_keys(tab, "2029")
  tab.press("enter")
  expect charted(tab) == ["-840", "-4,380", "-4,940", "-6,500"]
}

test "a pledge can be switched off and on" {
  tab = open_income(small_plan())
  tab.click("Count Rotary")
  expect charted(tab) == ["-840", "-4,380", "-7,940", "-9,500"]
  tab.click("Count Rotary")
  expect charted(tab)[0] == "2,160"
}

test "a pledge can be for one girl until she finishes, and then can't be for the whole fund" {
  set_time_limit(120s)
  tab = open_income(small_plan())
  add_sponsor(tab, "Lions", "Neema", "1000", first: "2028")
  expect charted(tab) == ["2,160", "2,620", "3,060", "4,500"]
  choose(tab, "First year from Lions", "2029")
  expect tab.texts("Last year from Lions") == ["Until she finishes"]
  choose(tab, "Whom Lions is for", "Whole fund")
  expect tab.has_text(css(".toasts"), "Choose a last year first")
  expect tab.texts("Whom Lions is for") == ["Neema"]
  choose(tab, "Last year from Lions", "2030")
  choose(tab, "Whom Lions is for", "Whole fund")
  expect charted(tab) == ["2,160", "1,620", "2,060", "4,500"]
  tab.click("Last year from Lions")
  expect tab.texts(css("[role=option]"))[0] == "2027"
}

test "opening an ended pledge's list and pressing Enter doesn't move its money" {
  var plan = small_plan()
  plan.pledges[0] = Pledge { ..plan.pledges[0], purpose: :ended("Eva"), held: 500 }
  tab = open_income(plan)
  tab.focus("Whom Rotary is for")
  for _ in 0..2 { tab.press("enter") }
  expect tab.texts("Whom Rotary is for") == ["Ended: Eva"] and tab.is_disabled("Undo")
}

test "a sponsor can be typed in from end to end with Tab" {
  tab = open_on_laptop()
  tab.click("Income")
  tab.click("Add pledge")
  tab.type("Name of Donor 5", "Amani")
  for typed in ["Imani", "2m", "", "2033"] {
    tab.press("tab")
    type_keys(tab, typed)
  }

  tab.press("enter")
  expect tab.texts("Whom Amani is for") == ["Imani Shirima"]
  expect tab.texts("First year from Amani") + tab.texts("Last year from Amani") == ["2027", "2033"]
  tab.click("Scholars")
  expect left_in(tab, 2031) == 19_627_562 and intake(tab) == "2"
}

test "passing through changes nothing, nor does a name that begins no choice, but a year does" {
  tab = open_on_laptop()
  tab.click("Income")
  tab.focus("Name of Friends of the fund")
  for _ in 0..7 { tab.press("tab") }
  expect tab.is_focused("Name of Kahawa Growers' Co-op") and tab.is_disabled("Undo")
  for (typed, key) in [("Shirima", "tab"), ("Rose", "enter")] {
    tab.focus("Whom Friends of the fund is for")
    type_keys(tab, typed)
    tab.press(key)
    expect tab.texts("Whom Friends of the fund is for") == ["Whole fund"]
      and tab.is_disabled("Undo")
    expect tab.has_text(css(".toasts"), "Nothing matched “{typed}”")
  }

  tab.focus("Last year from Friends of the fund")
  type_keys(tab, "2028")
  tab.press("tab")
  tab.click("Scholars")
  expect left_in(tab, 2031) == -1_054_870 and intake(tab) == "0"
}

test "in a long sorted table, the keys stay with a pledge that its entry moves far down" {
  set_time_limit(180s)
  var plan = small_plan()
  plan.pledges = List.filled_by(120, id => Pledge { ..plan.pledges[0], id, donor: "Donor {id}" })
  tab = open_income(plan)
  tab.click(css(".pledges th button", text: "TSh a year"))

  // A real browser draws between one field's blur and the next one's focus, and this tab doesn't.
  // So this also checks that no row depends on having the focus to be drawn.
  expect tab.count(css(".pledges [role=switch]")) == 120
  tab.type("Amount from Donor 0", "9m")
  for _ in 0..2 { tab.press("tab") }
  type_keys(tab, "2035")
  tab.press("enter")
  after = read_plan(saved_text(tab) else "") else panic("it was saved")
  expect after.pledges[0].last == 2035 and after.pledges[1..] == plan.pledges[1..]
}
