// What the page's tests share: ways to open it, to read it and to work it.
import json
import test_tabs { BrowserTab, css, open_blank_tab, role }
import ./rules/plan { Plan }
import ./rules/sample { sample_plan }

pub const search_box = "Find a scholar or school"

pub fn open_with(plan: Plan) -> BrowserTab {
  tab = open_blank_tab()
  tab.visit("/")
  save_elsewhere(tab, plan)
  tab.reload()
  tab
}

pub fn open_sample() -> BrowserTab { open_with(sample_plan(2027)) }

// Giving the window a size moves a test to Chromium, which lays the page out but is slower.
pub fn open_on_laptop(plan: Plan = sample_plan(2027)) -> BrowserTab {
  tab = open_with(plan)
  tab.resize(1280, 720)
  tab
}

pub fn open_income(plan: Plan) -> BrowserTab {
  tab = open_with(plan)
  tab.click("Income")
  tab
}

pub fn saved_text(tab: BrowserTab) -> Text? { tab.stored(:unsent, "promise-planner") }

// Saves a plan as another tab would. This one may not have heard of that by its next step.
pub fn save_elsewhere(tab: BrowserTab, plan: Plan, is_heard: Bool = true) {
  tab.store(:unsent, "promise-planner", json.encode(plan), is_heard: is_heard)
}

// Rows count from 1.
pub fn grades(tab: BrowserTab, row: Int) -> List<Text> {
  tab.texts(css("[data-line='{row}'] .ribbon b"))
}

pub fn costs(tab: BrowserTab, row: Int) -> List<Text> {
  tab.texts(css("[data-line='{row}'] .cost"))
}

pub fn names(tab: BrowserTab) -> List<Text> { tab.texts(css(".sheet .name")) }

// One of the rows under the grid, from this year on.
pub fn totals(tab: BrowserTab, row: Str) -> List<Text> { tab.texts(css("tfoot .{row} .amount")) }

pub fn shillings(texts: [Text]) -> List<Int> {
  texts.map(text => text.replace(",", "").to_int() else panic("{text} isn't an amount"))
}

// A row of totals as numbers. The grid has to be showing, so an empty answer means no such row.
pub fn amounts(tab: BrowserTab, row: Str) -> List<Int> {
  expect tab.is_visible(css("#grid"))
  shillings(totals(tab, row))
}

pub fn left_in(tab: BrowserTab, year: Int) -> Int {
  left = amounts(tab, "left")
  left[tab.texts(css("thead .year")).find("{year}") else panic("{year} isn't shown")]
}

pub fn intake(tab: BrowserTab) -> Text { tab.texts(css(".intake strong"))[0] }

// What the chart says is left at each year's end. Unlike the grid, it shows on every tab.
pub fn charted(tab: BrowserTab) -> List<Text> { tab.texts(css(".chart .brief")) }

// The headline and the reason of the card "tightest-year" or "intake".
pub fn says(tab: BrowserTab, card: Str) -> List<Text> {
  tab.texts(css(".{card} :is(.headline > *, .reason)"))
}

// Columns count from 1 too, so this year is the fourth.
pub fn cell(row: Int, column: Int) -> Text { css("[data-line='{row}'] td:nth-child({column})") }

pub fn type_keys(tab: BrowserTab, text: Str) {
  for key in text.chars { tab.press("{key}") }
}

pub fn type_in_cell(tab: BrowserTab, row: Int, column: Int, text: Str) {
  tab.click(cell(row, column))
  tab.press("enter")
  tab.type(css(".cell-editor"), text)
  tab.press("enter")
}

pub fn fill(tab: BrowserTab, field: Str, text: Str) {
  tab.type(field, text)
  tab.press("enter")
}

// Picks from a `menus.Select`, which `type` can't.
pub fn choose(tab: BrowserTab, field: Str, option: Str) {
  tab.click(field)
  tab.click(css("[role=option]", text: option))
}

// Picks from the Plan menu.
pub fn pick(tab: BrowserTab, item: Str) {
  tab.click("Plan")
  tab.click(role(:menuitem, item))
}

// Sets the small plan's intake card to girls who each cost 300, 320, 300 and 340.
pub fn plan_for_day_girls(tab: BrowserTab) {
  tab.type("Starting in", "2027")
  tab.type("Through", "Form 4")
  tab.type("At", "Lake Day")
}

// Makes the promise with the list as it opens.
pub fn promise(tab: BrowserTab, count: Int) {
  tab.click("Promise {count.with_noun("place", "places")}")
  tab.click("Make the promise")
}

// It's called on the Income tab.
pub fn add_sponsor(
  tab: BrowserTab,
  donor: Str,
  girl: Str,
  amount: Str,
  first: Str = "2027",
  last: Str = "Until she finishes",
) {
  tab.click("Add pledge")
  fill(tab, css("input:focus"), donor)
  choose(tab, "Whom {donor} is for", girl)
  fill(tab, "Amount from {donor}", amount)
  choose(tab, "First year from {donor}", first)
  choose(tab, "Last year from {donor}", last)
}
