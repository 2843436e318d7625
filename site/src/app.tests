import test_tabs { BrowserTab, css, open_tab, wait }
import ./driving {
  cell, costs, grades, names, open_on_laptop, open_sample, open_with, saved_text, search_box,
  shillings, totals, type_in_cell,
}
import ./rules/examples { furaha, hill, imani, sample_with, scholar, small_plan, sponsor }
import ./rules/grades as levels { Grade }
import ./rules/plan { Plan, max_amount }
import ./rules/prices { Rates, max_price, max_rise }
import ./rules/sample { sample_plan }

with test_tabs

test "a first visit shows the sample" { expect names(open_tab("/")).size == 11 }

test "the grid fills each row through graduation, and adds up each year" {
  tab = open_with(small_plan())
  expect tab.texts(css("thead .year")) == ["2027", "2028", "2029", "2030", "2031"]
  expect grades(tab, 1) == ["Form 3", "Form 4", "Form 5", "Form 6"]
  expect costs(tab, 1) == ["1,500", "1,540", "1,500", "1,560"]
  expect costs(tab, 2) == ["340", "2,000", "2,060"]
  expect tab.texts(css(".ribbon small")) == ["To be placed"]
  expect tab.count(css(".ribbon.estimated")) == 2
  expect totals(tab, "total") == ["1,840", "3,540", "3,560", "1,560", "0"]
  expect totals(tab, "pledged") == ["3,000", "3,000", "3,000", "3,000", "0"]
  expect totals(tab, "left") == ["2,160", "1,620", "1,060", "2,500", "2,500"]
  expect tab.texts(css(".sheet .tightest")) == ["2029", "1,060"]
}

test "the five exams and her last year are marked and paid for" {
  tab = open_with(Plan { ..small_plan(), scholars: [scholar(1, "Eva", :std1, none)] })
  expect tab.texts(css(".ribbon:has(.exam) b")) == ["Std 4", "Std 7", "Form 2", "Form 4", "Form 6"]
  expect tab.texts(css(".ribbon:has(.exam) .cost")) == ["151", "157", "920", "940", "2,060"]
  expect tab.texts(css(".ribbon:has([aria-label=graduates]) b")) == ["Form 6"]
}

test "the total opens into fees, boarding and exams" {
  tab = open_with(small_plan())
  tab.click("Total cost")
  expect totals(tab, "fees") == ["1,300", "2,200", "2,200", "1,000", "0"]
  expect totals(tab, "boarding") == ["500", "1,300", "1,300", "500", "0"]
  expect totals(tab, "exams") == ["40", "40", "60", "60", "0"]
}

test "a sponsored girl is marked, and there are two more rows, on paper too" {
  tab = open_with(sample_with([sponsor("Amani", furaha, 1_600_000)]))
  tab.set_printing(each(false, true))
  expect tab.texts(css(".name:has([aria-label=sponsored])")) == ["Furaha Lema"]
  expect tab.bounding_box(css("[aria-label=sponsored]")).overlaps(tab.bounding_box(cell(5, 1)))
  expect costs(tab, 5) == ["1,550,000", "1,664,000", "1,676,480", "1,799,784"]
  expect tab.is_visible("Paid by sponsors") and tab.is_visible("Held for named girls")
  expect totals(tab, "sponsored")[..5] == ["1,550,000", "1,650,000", "1,600,000", "1,600,000", "0"]
  expect totals(tab, "held")[..2] == ["50,000", "0"]
}

test "searching and sorting move whole rows, and leave the totals alone" {
  tab = open_with(small_plan())
  tab.click("Grade")
  tab.click("Grade")
  expect names(tab) == ["Neema", "Asha"] and costs(tab, 1) == ["340", "2,000", "2,060"]
  tab.type(search_box, "hill")
  expect names(tab) == ["Asha"] and totals(tab, "total")[0] == "1,840"
}

fn is_in_clear_view(tab: BrowserTab) -> Bool {
  wait(1s)
  current = tab.bounding_box(css("#current-cell"))
  (sheet, heading, footer) = (
    tab.bounding_box(css(".sheet")),
    tab.bounding_box(css("thead")),
    tab.bounding_box(css("tfoot")),
  )
  is_between =
    heading.y + heading.height <= current.y + 1.0 and current.y + current.height <= footer.y + 1.0
  is_between and sheet.x <= current.x and current.x + current.width <= sheet.x + sheet.width
}

test "in a fund of 400, every scholar is counted and the cursor stays in view" {
  set_time_limit(120s)
  girls = List.filled_by(400, at => scholar(at, "Girl {at}", :form1, hill))
  tab = open_on_laptop(Plan { ..small_plan(), scholars: girls })
  expect totals(tab, "total")[..2] == ["600,000", "608,000"]
  tab.click(cell(1, 1))
  for key in ["ctrl+end", "pageup", "pageup", "up", "home", "pagedown", "down", "ctrl+home"] {
    tab.press(key)
    expect is_in_clear_view(tab)
  }
}

test "the sponsors' rows don't cover the cursor" {
  set_time_limit(120s)
  tab = open_on_laptop(sample_with([sponsor("Amani", imani, 2_000_000)]))
  if each(false, true) { tab.click("Total cost") }
  tab.click(cell(1, 1))
  for key in ["down", "down", "down", "down", "down", "down", "ctrl+end"] {
    tab.press(key)
    expect is_in_clear_view(tab)
  }
}

test "at 1280×720 a sponsor leaves the key on one line, and the Promise button in sight" {
  var plan = sample_with([sponsor("Amani", imani, 2_000_000)])
  support_ends = each(false, true)
  if support_ends { plan.scholars[1].path.course.end_in(:form5) }
  tab = open_on_laptop(plan)
  key = tab.bounding_boxes(css("ul.legend li"))
  expect key.size == if support_ends { 9 } else { 8 }
  expect key.all(item => item.y == key[0].y and item.height < 25.0)
  expect not tab.overflows_horizontally(css("ul.legend"))
  expect support_ends or not tab.overflows_horizontally(css("ul.legend li:last-child"))
  button = tab.bounding_box(css(".promise button"))
  expect button.y + button.height <= 720.0
}

test "at 1280×720 each heading of the pledges is clear of the next, and the years' are over them" {
  tab = open_on_laptop(sample_with([sponsor("Amani", imani, 2_000_000)]))
  tab.click("Income")
  headings = ["Donor", "TSh a year", "First year", "Last year", "Counted"].map(
    label => tab.bounding_box(css(".pledges th span", text: label))
  )
  for at in 1..headings.size {
    expect headings[at].x - (headings[at - 1].x + headings[at - 1].width) >= 16.0
  }

  for (at, label) in [(2, "First year"), (3, "Last year")] {
    expect 8.0 <= headings[at].x - tab.bounding_box("{label} from Amani").x <= 14.0
  }

  expect not tab.overflows_horizontally(css(".pledges"))
}

test "every tab fits a phone" {
  tab = open_tab("/")
  tab.resize(360, 740)
  for part in ["Income", "Schools & costs", "Scholars"] {
    tab.click(part)
    expect not tab.overflows_horizontally(css("html"))
  }

  for column in [1, 5] {
    tab.click(cell(4, column))
    expect not tab.overflows_horizontally(css(".actions"))
  }
}

// An A4 or a Letter page is about 960 pixels wide inside its margins. Chromium shrinks what's wider
// by up to a third, and cuts off the rest.
fn fits_on_paper(plan: Plan) -> Bool {
  tab = open_with(plan)
  tab.resize(960, 720)
  tab.set_printing(true)
  last_year = tab.bounding_box(css("thead .year:last-child"))
  last_year.x + last_year.width <= 960.0 * 1.5
}

test "the printout reaches the graduation of a Std 1 girl who starts in three years" {
  var plan = sample_plan(2027)
  plan.scholars.push(scholar(12, "Eva", :std1, none))
  plan.scholars[11].path.starts = 3
  plan.scholars[11].path.pauses = [5, 6]
  expect fits_on_paper(plan)
}

test "the printout fits however many years there are, at the largest prices" {
  set_time_limit(120s)
  var plan = Plan { ..small_plan(), in_bank: -max_amount }
  plan.prices.yearly_rise = max_rise
  plan.prices.estimates = [Rates { fees: max_price, boarding: max_price }; 3]
  (repeats, pauses) = each((0, 0), (3, 0), (7, 10))
  plan.scholars[0] = scholar(1, "Mwanaisha Abdallah Mwakalinga", :std1, none)
  plan.scholars[0].path.pauses = List.filled_by(pauses, at => at + 1)
  for _ in 0..repeats { plan.scholars[0].path.course.repeat(13) }
  expect fits_on_paper(plan)
}

// What the grid's scholars cost in one of its years, which count from 0.
fn column_total(tab: BrowserTab, year: Int) -> Int {
  shillings(tab.texts(css(".scholar td:nth-child({year + 4}) .cost"))).sum()
}

test "a printout has every scholar during a search, which is still there afterward" {
  tab = open_sample()
  tab.type(search_box, "Nuru")
  tab.set_printing(true)
  expect names(tab).size == 11 and column_total(tab, 0) == 11_910_000
  expect totals(tab, "total")[0] == "11,910,000"
  tab.set_printing(false)
  expect names(tab) == ["Neema Mushi"] and tab.value(search_box) == "Nuru"
}

// With 80 scholars, the screen draws only those that are in view.
test "on paper each year's total is the printed scholars' costs, whatever the screen shows" {
  set_time_limit(120s)
  girls = List.filled_by(each(3, 80), at => scholar(at, "Girl {at}", Grade.all[at % 4 + 9], hill))
  tab = open_with(Plan { ..small_plan(), scholars: girls })
  for heading in ["Scholar", "Grade"] {
    tab.type(search_box, "")
    tab.click(heading)
    top = names(tab)[..3]
    for sought in ["", "Girl 2", "hill", "nobody"] {
      tab.type(search_box, sought)
      shown = names(tab)
      tab.set_printing(true)
      expect names(tab).size == girls.size and names(tab)[..3] == top
      for year, total in totals(tab, "total") {
        expect column_total(tab, year).with_commas() == total
      }

      tab.set_printing(false)
      expect names(tab).first() == shown.first() and tab.value(search_box) == sought
    }
  }
}

test "an entry that's being typed doesn't cover a cost on paper" {
  tab = open_with(small_plan())
  tab.double_click(cell(1, 4))
  expect tab.is_visible(css(".cell-editor")) and tab.is_visible(css("[role=listbox]"))
  tab.set_printing(true)
  expect not tab.is_visible(css(".cell-editor")) and not tab.is_visible(css("[role=listbox]"))
}

// A closed <select> makes a change at each key, so it's only fit for a change that the next undoes.
test "running through a select's options by keyboard, and back, leaves the plan as it was" {
  set_time_limit(120s)
  tab = open_with(small_plan())
  type_in_cell(tab, 2, 6, "pause")
  tab.click(cell(2, 1))
  before = saved_text(tab)
  tab.click(each("Scholars", "Income", "Schools & costs"))
  focused = css("select:focus")
  for _ in 0..tab.count(css("select")) {
    tab.press("tab")
    while tab.count(focused) == 0 { tab.press("tab") }
    chosen = tab.value(focused)
    tab.press("home")
    first = tab.value(focused)
    tab.press("end")
    expect tab.value(focused) != first
    while tab.value(focused) != chosen { tab.press("up") }
    expect saved_text(tab) == before
  }
}

test "random use never breaks the page" {
  set_time_limit(120s)
  open_with(small_plan()).run_random_steps(80)
}

test "random use never breaks a page with sponsors" {
  set_time_limit(120s)
  tab = open_with(sample_with([
    sponsor("Amani", imani, 2_000_000),
    sponsor("Bahati", imani, 9, held: 5),
  ]))
  tab.click("Income")
  tab.click(css(".pledges th button", text: "Last year"))
  tab.run_random_steps(80)
}
