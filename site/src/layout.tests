// What stays in sight at each size of window, and how the grid shares it with the totals.
import test_tabs { BoundingBox, BrowserTab, css, open_tab, wait }
import ./driving { cell, grades, open_on_laptop, open_sample, open_with, totals, type_keys }
import ./rules/examples { hill, imani, sample_with, scholar, small_plan, sponsor }
import ./rules/plan { Plan }

with test_tabs

fn open_sponsored(width: Int, height: Int) -> BrowserTab {
  tab = open_with(sample_with([sponsor("Amani", imani, 2_000_000, last: 2033)]))
  tab.resize(width, height)
  tab
}

fn bottom(box: BoundingBox) -> F64 { box.y + box.height }

fn scroll(tab: BrowserTab, target: Str, pixels: F64) {
  tab.scroll_by(css(target), 0.0, pixels)
  wait(300ms)
}

// Which of these rows are whole, in a window that also shows the years' headings.
fn in_sight(tab: BrowserTab, rows: Str, window_height: Int) -> List<Int> {
  heading = tab.bounding_box(css("thead"))
  var end = min(bottom(tab.bounding_box(css(".sheet"))), F64(window_height))
  if rows != "tfoot tr" { end = min(end, tab.bounding_box(css("tfoot")).y) }
  var found = List<Int>()
  for at, box in tab.bounding_boxes(css(rows)) {
    if heading.y >= 0.0 and box.y >= bottom(heading) - 1.0 and bottom(box) <= end + 1.0 {
      found.push(at)
    }
  }

  found
}

fn expect_rows_and_totals(tab: BrowserTab, window_height: Int) {
  scroll(tab, "ul.legend", 2000.0)
  scroll(tab, ".sheet", 2000.0)
  var reached = Set<Int>()
  for _ in 0..3 {
    for at in in_sight(tab, "tfoot tr", window_height) { _ = reached.add(at) }
    scroll(tab, ".sheet", -70.0)
  }

  expect reached.size == tab.count(css("tfoot tr"))
  scroll(tab, ".sheet", -2000.0)
  scroll(tab, "ul.legend", 2000.0)
  expect in_sight(tab, ".scholar", window_height).size >= 3
}

test "on a short screen, one sponsor leaves three rows in sight and every total in reach" {
  set_time_limit(120s)
  (width, height) = each((1093, 513), (740, 360))
  tab = open_sponsored(width, height)
  tab.click("Total cost")
  expect tab.count(css("tfoot tr")) == 9
  expect_rows_and_totals(tab, height)
  tab.click(cell(7, 5))
  type_keys(tab, "pause")
  tab.press("enter")
  expect grades(tab, 7)[1] == "Pause"
}

// The widths are those of the page's four layouts.
test "at any size, three rows and every total can be seen, and the cursor isn't covered" {
  set_time_limit(180s)
  (width, has_sponsor) = each((1280, true), (1093, true), (1000, false), (740, true), (568, true))
  tab = if has_sponsor { open_sponsored(width, 800) } else { open_sample() }
  if width != 740 { tab.click("Total cost") }
  for height in [660, 560, 440, 320] {
    tab.resize(width, height)
    expect_rows_and_totals(tab, height)
    tab.click(cell(1, 1))
    for (key, row) in [("pagedown", 10), ("pageup", 0), ("down", 1), ("down", 2), ("down", 3)] {
      tab.press(key)
      expect in_sight(tab, ".scholar", height).has(row)
    }
  }
}

test "where there's room, the totals stay in sight as the rows scroll" {
  tab = open_sponsored(740, 360)
  tab.click("Total cost")
  tab.resize(1280, 720)
  scroll(tab, ".sheet", -2000.0)
  expect in_sight(tab, "tfoot tr", 720).size == 9 and in_sight(tab, ".scholar", 720) == [0, 1, 2]
}

test "opening Total cost shows them all, even if that leaves no room to keep the totals in sight" {
  tab = open_sponsored(1280, 660)
  expect in_sight(tab, "tfoot tr", 660).size == 6
  tab.click("Total cost")
  wait(300ms)
  expect in_sight(tab, "tfoot tr", 660).size == 9
}

fn is_in_clear_view(tab: BrowserTab) -> Bool {
  wait(1s)
  current = tab.bounding_box(css("#current-cell"))
  (sheet, heading, footer) = (
    tab.bounding_box(css(".sheet")),
    tab.bounding_box(css("thead")),
    tab.bounding_box(css("tfoot")),
  )
  is_between =
    heading.y + heading.height <= current.y + 1.0 and current.y + current.height <= footer.y + 1.0
  is_between and sheet.x <= current.x and current.x + current.width <= sheet.x + sheet.width
}

test "in a fund of 400, every scholar is counted and the cursor stays in view" {
  set_time_limit(120s)
  girls = List.filled_by(400, at => scholar(at, "Girl {at}", :form1, hill))
  tab = open_on_laptop(Plan { ..small_plan(), scholars: girls })
  expect totals(tab, "total")[..2] == ["600,000", "608,000"]
  tab.click(cell(1, 1))
  for key in ["ctrl+end", "pageup", "pageup", "up", "home", "pagedown", "down", "ctrl+home"] {
    tab.press(key)
    expect is_in_clear_view(tab)
  }
}

test "the sponsors' rows don't cover the cursor" {
  set_time_limit(120s)
  tab = open_on_laptop(sample_with([sponsor("Amani", imani, 2_000_000)]))
  if each(false, true) { tab.click("Total cost") }
  tab.click(cell(1, 1))
  for key in ["down", "down", "down", "down", "down", "down", "ctrl+end"] {
    tab.press(key)
    expect is_in_clear_view(tab)
  }
}

test "at 1280×720 a sponsor leaves the key on one line, and the Promise button in sight" {
  var plan = sample_with([sponsor("Amani", imani, 2_000_000)])
  support_ends = each(false, true)
  if support_ends { plan.scholars[1].path.course.end_in(:form5) }
  tab = open_on_laptop(plan)
  key = tab.bounding_boxes(css("ul.legend li"))
  expect key.size == if support_ends { 9 } else { 8 }
  expect key.all(item => item.y == key[0].y and item.height < 25.0)
  expect not tab.overflows_horizontally(css("ul.legend"))
  expect support_ends or not tab.overflows_horizontally(css("ul.legend li:last-child"))
  button = tab.bounding_box(css(".promise button"))
  expect button.y + button.height <= 720.0
}

test "at 1280×720 the sample's Promise button is in sight without scrolling" {
  tab = open_on_laptop()
  button = tab.bounding_box("Promise 2 places")
  expect button.y + button.height <= 720.0
}

test "at 1280×720 each heading of the pledges is clear of the next, and the years' are over them" {
  tab = open_on_laptop(sample_with([sponsor("Amani", imani, 2_000_000)]))
  tab.click("Income")
  headings = ["Donor", "TSh a year", "First year", "Last year", "Counted"].map(
    label => tab.bounding_box(css(".pledges th span", text: label))
  )
  for at in 1..headings.size {
    expect headings[at].x - (headings[at - 1].x + headings[at - 1].width) >= 16.0
  }

  for (at, label) in [(2, "First year"), (3, "Last year")] {
    expect 8.0 <= headings[at].x - tab.bounding_box("{label} from Amani").x <= 14.0
  }

  expect not tab.overflows_horizontally(css(".pledges"))
}

test "every tab fits a phone" {
  tab = open_tab("/")
  tab.resize(360, 740)
  for part in ["Income", "Schools & costs", "Scholars"] {
    tab.click(part)
    expect not tab.overflows_horizontally(css("html"))
  }

  for column in [1, 5] {
    tab.click(cell(4, column))
    expect not tab.overflows_horizontally(css(".actions"))
  }
}
