// Helpers for the page's tests.
import json
import test_tabs { BrowserTab, css, open_blank_tab, role }
import ./rules/plan { Plan }

pub fn open_with(plan: Plan) -> BrowserTab {
  tab = open_blank_tab()
  tab.visit("/")
  tab.store(:unsent, "promise-planner", json.encode(plan))
  tab.reload()
  tab
}

// Rows count from 1.
pub fn grades(tab: BrowserTab, row: Int) -> List<Text> {
  tab.texts(css("[data-line='{row}'] .ribbon b"))
}

pub fn costs(tab: BrowserTab, row: Int) -> List<Text> {
  tab.texts(css("[data-line='{row}'] .cost"))
}

pub fn names(tab: BrowserTab) -> List<Text> { tab.texts(css(".sheet .name")) }

pub fn totals(tab: BrowserTab, line: Str) -> List<Text> { tab.texts(css("tfoot .{line} .amount")) }

// One of the rows under the grid, from this year on.
pub fn line(tab: BrowserTab, name: Str) -> List<Int> {
  tab.click("Scholars")
  totals(tab, name).map(text => text.replace(",", "").to_int() else panic("{text} isn't an amount"))
}

pub fn left_in(tab: BrowserTab, year: Int) -> Int {
  left = line(tab, "left")
  left[tab.texts(css("thead .year")).find("{year}") else panic("{year} isn't shown")]
}

pub fn intake(tab: BrowserTab) -> Text { tab.texts(css(".intake strong"))[0] }

// Columns count from 1 too, so this year is the fourth.
pub fn cell(row: Int, column: Int) -> Text { css("[data-line='{row}'] td:nth-child({column})") }

pub fn type_keys(tab: BrowserTab, text: Str) {
  for key in text.chars { tab.press("{key}") }
}

pub fn type_in_cell(tab: BrowserTab, row: Int, column: Int, text: Str) {
  tab.click(cell(row, column))
  tab.press("enter")
  tab.type(css(".cell-editor"), text)
  tab.press("enter")
}

pub fn fill(tab: BrowserTab, field: Str, text: Str) {
  tab.type(field, text)
  tab.press("enter")
}

// Picks from a `menus.Select`, which `type` can't.
pub fn choose(tab: BrowserTab, field: Str, option: Str) {
  tab.click(field)
  tab.click(css("[role=option]", text: option))
}

// Picks from the Plan menu.
pub fn pick(tab: BrowserTab, item: Str) {
  tab.click("Plan")
  tab.click(role(:menuitem, item))
}

// Makes the promise with the list as it opens.
pub fn promise(tab: BrowserTab, count: Int) {
  tab.click("Promise {count.with_noun("place", "places")}")
  tab.click("Make the promise")
}

// It's called on the Income tab.
pub fn add_sponsor(
  tab: BrowserTab,
  donor: Str,
  girl: Str,
  amount: Str,
  first: Str = "2027",
  last: Str = "Until she finishes",
) {
  tab.click("Add pledge")
  fill(tab, css("input:focus"), donor)
  choose(tab, "Whom {donor} is for", girl)
  fill(tab, "Amount from {donor}", amount)
  choose(tab, "First year from {donor}", first)
  choose(tab, "Last year from {donor}", last)
}
