// Helpers for the page's tests.
import json
import test_tabs { BrowserTab, css, open_blank_tab }
import ./rules/plan { Plan }

pub fn open_with(plan: Plan) -> BrowserTab {
  tab = open_blank_tab()
  tab.visit("/")
  tab.store(:local, "promise-planner", json.encode(plan))
  tab.reload()
  tab
}

// Rows count from 1, as they do in CSS.
pub fn grades(tab: BrowserTab, row: Int) -> List<Text> {
  tab.texts(css(".sheet tbody tr:nth-child({row}) .ribbon b"))
}

pub fn costs(tab: BrowserTab, row: Int) -> List<Text> {
  tab.texts(css(".sheet tbody tr:nth-child({row}) .cost"))
}

pub fn names(tab: BrowserTab) -> List<Text> { tab.texts(css(".sheet tbody th")) }

pub fn totals(tab: BrowserTab, line: Str) -> List<Text> { tab.texts(css("tfoot .{line} .amount")) }
