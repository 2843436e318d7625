import test_tabs { css, wait }
import ../driving { charted, open_with, plan_for_day_girls, says, type_in_cell }
import ../rules/examples { small_plan }
import ../rules/plan { Plan }

with test_tabs

test "the tightest year moves as a row is reshaped" {
  tab = open_with(small_plan())
  expect says(tab, "tightest-year")
    == ["2029", "TSh 1,060 left", "Every promise is paid for, through 2030."]
  type_in_cell(tab, 1, 5, "pause")
  expect says(tab, "tightest-year")
    == ["2027", "TSh 2,160 left", "Every promise is paid for, through 2031."]
}

test "a fund that runs out says when, and takes nobody" {
  tab = open_with(Plan { ..small_plan(), in_bank: -700 })
  expect says(tab, "tightest-year")
    == ["2029", "TSh 640 short", "The fund runs out in 2028. It needs TSh 640 more."]
  expect says(tab, "intake")
    == ["0", "new scholars", "The promises already made have to be paid for first."]
  expect tab.texts(css("tfoot .short")) == ["-80", "-640"] and tab.count(css(".promise")) == 0
}

test "the cushion isn't spent" {
  tab = open_with(Plan { ..small_plan(), cushion: 1100 })
  expect says(tab, "tightest-year")[2]
    == "The fund falls below its cushion in 2029. It needs TSh 40 more."
}

test "the chart's bars are to scale" {
  tab = open_with(Plan { ..small_plan(), in_bank: 3500, cushion: 500 })
  plan_for_day_girls(tab)
  expect charted(tab) == ["4,660", "4,120", "3,560", "5,000"]
  wait(1s)
  track = tab.bounding_box(css(".chart .tightest .track"))
  for (part, from, width) in [("kept", 0.0, 800.0), ("used", 800.0, 2760.0)] {
    drawn = tab.bounding_box(css(".chart .tightest .{part}"))
    expect (drawn.x - track.x - track.width * from / 5000.0).abs() < 1.0
    expect (drawn.width - track.width * width / 5000.0).abs() < 1.0
  }
}

test "a debt is drawn to the left of zero, and the cushion to its right" {
  tab = open_with(Plan { ..small_plan(), in_bank: -700, cushion: 160 })
  expect charted(tab) == ["460", "-80", "-640", "800"]
  track = tab.bounding_box(css(".chart .tightest .track"))
  debt = tab.bounding_box(css(".chart .tightest .kept"))
  cushion = tab.bounding_box(css(".chart .tightest .cushion"))
  expect (debt.x - track.x).abs() < 1.0 and (debt.width - track.width * 640.0 / 1440.0).abs() < 1.0
  expect (cushion.x - track.x - track.width * 800.0 / 1440.0).abs() < 1.0
}
