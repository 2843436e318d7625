import ./examples { hill, scholar, small_plan }
import ./path { Start }
import ./prices { Percent, max_price }
import ./reshaping { Entry, reshaped }

test "scholars move up, and those who have finished leave" {
  plan = Plan {
    ..small_plan(),
    scholars: [scholar(1, "Asha", :form5, hill), scholar(2, "Eva", :form6, hill)],
  }

  expect graduating(plan).map(leaver => leaver.name) == ["Eva"]
  expect a_year_on(plan)
    == Plan { ..plan, this_year: 2028, in_bank: 940, scholars: [scholar(1, "Asha", :form6, hill)] }
}

test "every later year is projected just as it was" (
  entries: List<(Bool, u8, Entry)>,
  rise: Percent,
  starts: Start,
) {
  var plan = small_plan()
  plan.prices.yearly_rise = rise
  plan.scholars[1].path.starts = starts
  for (is_first, year, entry) in entries {
    edit path = plan.scholars[if is_first { 0 } else { 1 }].path
    path = reshaped(path, plan.prices, year % 6, entry) catch _ { continue }
  }

  before = project(plan, 12).years
  for passed in 1..=6 {
    plan = a_year_on(plan)
    expect project(plan, 12 - passed).years == before[passed..]
  }
}

test "a price that would pass the limit is refused" {
  var plan = small_plan()
  plan.prices.yearly_rise = 1
  plan.prices.exam_fees[0] = max_price
  expect a_year_on(plan) fails Refusal { .. }
}
