import json
import test_tabs { BrowserTab, css }
import ../driving { fill, open_income, save_elsewhere, saved_text }
import ../rules/examples { furaha, sample_with, sponsor }
import ../rules/plan { Plan }

with test_tabs

fn two_sponsors() -> Plan {
  sample_with([
    sponsor("Bahati", furaha, 1_000_000, last: 2028),
    sponsor("Amani", furaha, 2_000_000, held: 7),
  ])
}

test "each sponsor says what it will pay and leave unused, however the tables are sorted" {
  tab = open_income(two_sponsors())
  expect tab.texts(css(".to-pay")) == ["2,000,000", "4,690,264"]
  expect tab.texts(css(".unused")) == ["0", "3,309,743"]
  for table in ["pledges", "sponsors"] { tab.click(css(".{table} th button", text: "Donor")) }
  expect tab.texts(css(".to-pay")) == ["4,690,264", "2,000,000"]
}

test "what a sponsor already held is 0 or more, and is apart from the bank" {
  tab = open_income(two_sponsors())
  fill(tab, "Already held from Bahati", "-1")
  expect tab.value("Already held from Bahati") == "0" and tab.is_disabled("Undo")
  fill(tab, "Already held from Bahati", "1.5m")
  expect tab.value("In the bank") == "24,000,000"
  expect tab.texts(css(".in-all b")) == ["TSh 25,500,007"]
}

test "held money isn't taken for a pledge that an unheard tab has made for the whole fund" {
  tab = open_income(two_sponsors())
  var theirs = sample_with([sponsor("Bahati", furaha, 1_000_000, last: 2028)])
  theirs.pledges[4].purpose = :fund
  save_elsewhere(tab, theirs, is_heard: false)
  fill(tab, "Already held from Bahati", "5")
  expect tab.is_visible("That pledge is now for the whole fund.")
  expect saved_text(tab) == json.encode(theirs)
}

test "Income fits a phone with its sponsors, and the pledges fit at 1280" {
  tab = open_income(two_sponsors())
  tab.resize(360, 740)
  expect not tab.overflows_horizontally(css("html"))
  tab.resize(1280, 720)
  (panel, table) =
    (tab.bounding_box(css(".panel:has(.pledges)")), tab.bounding_box(css(".pledges table")))
  expect table.x + table.width <= panel.x + panel.width
}
