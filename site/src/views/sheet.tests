// How the grid shares a short window between the scholars and the totals.
import test_tabs { BoundingBox, BrowserTab, css, wait }
import ../driving { cell, grades, open_sample, open_with, type_keys }
import ../rules/examples { imani, sample_with, sponsor }

with test_tabs

fn open_sponsored(width: Int, height: Int) -> BrowserTab {
  tab = open_with(sample_with([sponsor("Amani", imani, 2_000_000, last: 2033)]))
  tab.resize(width, height)
  tab
}

fn bottom(box: BoundingBox) -> F64 { box.y + box.height }

fn scroll(tab: BrowserTab, target: Str, pixels: F64) {
  tab.scroll_by(css(target), 0.0, pixels)
  wait(300ms)
}

// Which of these rows are whole, in a window that also shows the years' headings.
fn in_sight(tab: BrowserTab, rows: Str, window_height: Int) -> List<Int> {
  heading = tab.bounding_box(css("thead"))
  var end = min(bottom(tab.bounding_box(css(".sheet"))), F64(window_height))
  if rows != "tfoot tr" { end = min(end, tab.bounding_box(css("tfoot")).y) }
  var found = List<Int>()
  for at, box in tab.bounding_boxes(css(rows)) {
    if heading.y >= 0.0 and box.y >= bottom(heading) - 1.0 and bottom(box) <= end + 1.0 {
      found.push(at)
    }
  }

  found
}

fn expect_rows_and_totals(tab: BrowserTab, window_height: Int) {
  scroll(tab, "ul.legend", 2000.0)
  scroll(tab, ".sheet", 2000.0)
  var reached = Set<Int>()
  for _ in 0..3 {
    for at in in_sight(tab, "tfoot tr", window_height) { _ = reached.add(at) }
    scroll(tab, ".sheet", -70.0)
  }

  expect reached.size == tab.count(css("tfoot tr"))
  scroll(tab, ".sheet", -2000.0)
  scroll(tab, "ul.legend", 2000.0)
  expect in_sight(tab, ".scholar", window_height).size >= 3
}

test "on a short screen, one sponsor leaves three rows in sight and every total in reach" {
  set_time_limit(120s)
  (width, height) = each((1093, 513), (740, 360))
  tab = open_sponsored(width, height)
  tab.click("Total cost")
  expect tab.count(css("tfoot tr")) == 9
  expect_rows_and_totals(tab, height)
  tab.click(cell(7, 5))
  type_keys(tab, "pause")
  tab.press("enter")
  expect grades(tab, 7)[1] == "Pause"
}

// The widths are those of the page's four layouts.
test "at any size, three rows and every total can be seen, and the cursor isn't covered" {
  set_time_limit(180s)
  (width, has_sponsor) = each((1280, true), (1093, true), (1000, false), (740, true), (568, true))
  tab = if has_sponsor { open_sponsored(width, 800) } else { open_sample() }
  if width != 740 { tab.click("Total cost") }
  for height in [660, 560, 440, 320] {
    tab.resize(width, height)
    expect_rows_and_totals(tab, height)
    tab.click(cell(1, 1))
    for (key, row) in [("pagedown", 10), ("pageup", 0), ("down", 1), ("down", 2), ("down", 3)] {
      tab.press(key)
      expect in_sight(tab, ".scholar", height).has(row)
    }
  }
}

test "where there's room, the totals stay in sight as the rows scroll" {
  tab = open_sponsored(740, 360)
  tab.click("Total cost")
  tab.resize(1280, 720)
  scroll(tab, ".sheet", -2000.0)
  expect in_sight(tab, "tfoot tr", 720).size == 9 and in_sight(tab, ".scholar", 720) == [0, 1, 2]
}

test "opening Total cost shows them all, even if that leaves no room to keep the totals in sight" {
  tab = open_sponsored(1280, 660)
  expect in_sight(tab, "tfoot tr", 660).size == 6
  tab.click("Total cost")
  wait(300ms)
  expect in_sight(tab, "tfoot tr", 660).size == 9
}
