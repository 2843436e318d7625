import test_tabs { BrowserTab, css }
import ./driving { cell, names, open_sample, open_with, search_box, shillings, totals }
import ./rules/examples { hill, scholar, small_plan }
import ./rules/grades { Grade }
import ./rules/plan { Plan, max_amount }
import ./rules/prices { Rates, max_price, max_rise }
import ./rules/sample { sample_plan }

with test_tabs

// An A4 or a Letter page is about 960 pixels wide inside its margins. Chromium shrinks what's wider
// by up to a third, and cuts off the rest.
fn fits_on_paper(plan: Plan) -> Bool {
  tab = open_with(plan)
  tab.resize(960, 720)
  tab.set_printing(true)
  last_year = tab.bounding_box(css("thead .year:last-child"))
  last_year.x + last_year.width <= 960.0 * 1.5
}

test "the printout reaches the graduation of a Std 1 girl who starts in three years" {
  var plan = sample_plan(2027)
  plan.scholars.push(scholar(12, "Eva", :std1, none))
  plan.scholars[11].path.starts = 3
  plan.scholars[11].path.pauses = [5, 6]
  expect fits_on_paper(plan)
}

test "the printout fits however many years there are, at the largest prices" {
  set_time_limit(120s)
  var plan = Plan { ..small_plan(), in_bank: -max_amount }
  plan.prices.yearly_rise = max_rise
  plan.prices.estimates = [Rates { fees: max_price, boarding: max_price }; 3]
  (repeats, pauses) = each((0, 0), (3, 0), (7, 10))
  plan.scholars[0] = scholar(1, "Mwanaisha Abdallah Mwakalinga", :std1, none)
  plan.scholars[0].path.pauses = List.filled_by(pauses, at => at + 1)
  for _ in 0..repeats { plan.scholars[0].path.course.repeat(13) }
  expect fits_on_paper(plan)
}

// What the grid's scholars cost in one of its years, which count from 0.
fn column_total(tab: BrowserTab, year: Int) -> Int {
  shillings(tab.texts(css(".scholar td:nth-child({year + 4}) .cost"))).sum()
}

test "a printout has every scholar during a search, which is still there afterward" {
  tab = open_sample()
  tab.type(search_box, "Nuru")
  tab.set_printing(true)
  expect names(tab).size == 11 and column_total(tab, 0) == 11_910_000
  expect totals(tab, "total")[0] == "11,910,000"
  tab.set_printing(false)
  expect names(tab) == ["Neema Mushi"] and tab.value(search_box) == "Nuru"
}

// With 80 scholars, the screen draws only those that are in view.
test "on paper each year's total is the printed scholars' costs, whatever the screen shows" {
  set_time_limit(120s)
  girls = List.filled_by(each(3, 80), at => scholar(at, "Girl {at}", Grade.all[at % 4 + 9], hill))
  tab = open_with(Plan { ..small_plan(), scholars: girls })
  for heading in ["Scholar", "Grade"] {
    tab.type(search_box, "")
    tab.click(heading)
    top = names(tab)[..3]
    for sought in ["", "Girl 2", "hill", "nobody"] {
      tab.type(search_box, sought)
      shown = names(tab)
      tab.set_printing(true)
      expect names(tab).size == girls.size and names(tab)[..3] == top
      for year, total in totals(tab, "total") {
        expect column_total(tab, year).with_commas() == total
      }

      tab.set_printing(false)
      expect names(tab).first() == shown.first() and tab.value(search_box) == sought
    }
  }
}

test "an entry that's being typed doesn't cover a cost on paper" {
  tab = open_with(small_plan())
  tab.double_click(cell(1, 4))
  expect tab.is_visible(css(".cell-editor")) and tab.is_visible(css("[role=listbox]"))
  tab.set_printing(true)
  expect not tab.is_visible(css(".cell-editor")) and not tab.is_visible(css("[role=listbox]"))
}
