// Typing into a pledge's For, First year and Last year.
import test_tabs { BrowserTab, css, role, wait }
import ../driving { choose, open_income, saved_text, type_keys }
import ../rules/examples { hill, scholar, small_plan, sponsor }
import ../rules/plan { Pledge }

with test_tabs

const whom = "Whom Lions is for"
const first = "First year from Lions"
const last = "Last year from Lions"

// The pledges are sorted by their last years, so a change to Lions' moves it past Rotary's 2030.
fn open_pledges() -> BrowserTab {
  var plan = small_plan()
  for name in ["Rosemary", "Rose Mrema", "Rose", "Zoë"] {
    plan.scholars.push(scholar(plan.scholars.size + 1, name, :form6, hill))
  }

  plan.pledges.push(Pledge { ..sponsor("Lions", 2, 500, last: 2028, held: 70), id: 2 })
  tab = open_income(plan)
  tab.click(css(".pledges th button", text: "Last year"))
  tab
}

// What's typed in a field, and the choice that it means, if any.
const entries: List<(Text, Text, Text?)> = [
  (whom, "rose", "Rose"),
  (whom, "Rose  m", "Rose Mrema"),
  (whom, "zoe", "Zoë"),
  (whom, "Mrema", none),
  (whom, "Ashanti", none),
  (whom, "w", "Whole fund"),
  (first, "2031", "2031"),
  (first, "2026", none),
  (last, "until", "Until she finishes"),
  (last, "2033", "2033"),
  (last, "20333", none),
]

test "however an entry ends, it does what a click on its choice does, or says that it has none" {
  set_time_limit(240s)
  ending = each("enter", "tab", "shift+tab", "click")
  tab = open_pledges()
  before = saved_text(tab)
  for (field, typed, choice) in entries {
    tab.focus(field)
    type_keys(tab, typed)
    if ending == "click" { tab.click("In the bank") } else { tab.press(ending) }
    expect tab.count(css("[role=option]")) == 0
    expect tab.is_visible(css(".toast", showing: "Nothing matched “{typed}”")) == (choice is none)
    if choice is some(meant) {
      by_keys = saved_text(tab)
      tab.click(role(:button, "Undo"))
      expect saved_text(tab) == before
      choose(tab, field, meant)
      expect saved_text(tab) == by_keys
      tab.click(role(:button, "Undo"))
    }

    expect saved_text(tab) == before
  }
}

test "the focus stays with a pledge that its entry moves" {
  (key, lands_on) = each(("enter", last), ("tab", "Count Lions"), ("shift+tab", first))
  tab = open_pledges()
  tab.focus(last)
  type_keys(tab, "2033")
  tab.press(key)
  expect tab.texts(last) == ["2033"] and tab.is_focused(lands_on)
}

test "a click that ends the entry acts on what was pressed" {
  tab = open_pledges()
  tab.focus(last)
  type_keys(tab, "2033")
  tab.click("Count Rotary")
  expect tab.texts(last) == ["2033"]
  expect not tab.is_checked("Count Rotary") and tab.is_checked("Count Lions")
}

test "slow typing is one entry, which shows as it's typed and can be corrected" {
  tab = open_pledges()
  tab.focus(whom)
  for keys in ["M", "rem", "a"] {
    type_keys(tab, keys)
    wait(3s)
  }

  expect tab.texts(whom) == ["Mrema"] and tab.texts(css(":focus")) == ["Neema"]
  for _ in 0..5 { tab.press("backspace") }
  type_keys(tab, "Z")
  expect tab.texts(css(":focus")) == ["Zoë"]
  tab.press("tab")
  expect tab.texts(whom) == ["Zoë"]
}

test "after typing, the arrows or a click can pick another, and only that one is saved" {
  ending = each("enter", "tab", "click")
  tab = open_pledges()
  tab.focus(whom)
  type_keys(tab, "w")
  if ending == "click" {
    tab.click(css("[role=option]", text: "Asha"))
  } else {
    tab.press("down")
    tab.press(ending)
  }

  expect tab.texts(whom) == ["Asha"] and tab.value("Already held from Lions") == "70"
  tab.click(role(:button, "Undo"))
  expect tab.is_disabled(role(:button, "Undo"))
}

test "Escape drops what was typed, and the arrows alone save nothing at Tab" {
  tab = open_pledges()
  tab.focus(whom)
  type_keys(tab, "Asha")
  for key in ["escape", "tab", "tab", "enter", "down", "tab"] { tab.press(key) }
  expect tab.is_focused(last)
    and tab.texts(whom) == ["Neema"]
    and tab.is_disabled(role(:button, "Undo"))
}
