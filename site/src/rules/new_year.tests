import ./course { Class, max_classes }
import ./examples { hill, imani, sample_with, scholar, small_plan, small_prices, sponsor }
import ./path { Start }
import ./plan { max_amount }
import ./prices { Percent, max_price }
import ./reshaping { Entry, reshaped }

test "scholars move up, and those who have finished leave" {
  plan = Plan {
    ..small_plan(),
    scholars: [scholar(1, "Asha", :form5, hill), scholar(2, "Eva", :form6, hill)],
  }

  expect leaving(plan).map(leaver => leaver.name) == ["Eva"]
  var asha = scholar(1, "Asha", :form5, hill)
  asha.path.course = asha.path.course.after_first() else panic("she has Form 6 to take")
  expect asha.path.course.classes == [Class { grade: :form6, school: hill }]
  expect asha.path.course.previous == Class { grade: :form5, school: hill }
  expect a_year_on(plan) == Plan { ..plan, this_year: 2028, in_bank: 940, scholars: [asha] }
}

test "every later year is projected just as it was" (
  entries: List<(Bool, u8, Entry)>,
  rise: Percent,
  starts: Start,
) {
  var plan = small_plan()
  plan.prices.yearly_rise = rise
  plan.scholars[1].path.starts = starts
  for (is_first, year, entry) in entries {
    edit path = plan.scholars[if is_first { 0 } else { 1 }].path
    path = reshaped(path, plan.prices, year % 6, entry) catch _ { continue }
  }

  before = project(plan, 12).years
  for passed in 1..=6 {
    plan = a_year_on(plan)
    expect project(plan, 12 - passed).years == before[passed..]
  }
}

fn repeated(plan: Plan, year: Size) -> Plan? {
  var changed = plan
  edit path = changed.scholars[0].path
  path = reshaped(path, plan.prices, year, :repeat) catch _ { return none }
  changed
}

// Each step is an entry in a year's cell or, if it's none, moving on.
test "a repeat gives the same row and totals just after moving on as just before" (
  steps: List<(u8, Entry)?>,
  year: u8,
  rise: Percent,
) {
  var plan = Plan { ..small_plan(), scholars: [scholar(1, "Asha", :form2, hill)] }
  plan.prices.yearly_rise = rise
  for step in steps {
    edit path = plan.scholars[0].path
    if step is some((number, entry)) {
      path = reshaped(path, plan.prices, number % 3, entry) catch _ { continue }
    } else if path.length() > 1 {
      plan = a_year_on(plan)
    }
  }

  path = plan.scholars[0].path
  if path.length() == 1 or path.course.classes.size == max_classes { return }
  (early, late) = (repeated(plan, year % 3 + 1), repeated(a_year_on(plan), year % 3))
  expect late == if early is some(made) { some(a_year_on(made)) } else { none }
}

test "nothing typed in a year's cell skips a grade across a pause, even last year's" (
  steps: List<(u8, Entry)?>,
) {
  var path = Path { ..scholar(1, "Asha", :std5, none).path, pauses: [0, 2, 3] }
  var gone_by = List<Slot>()
  for step in steps {
    some((number, entry)) = step else {
      next = path_a_year_on(path) else return
      gone_by.push(path.slot_in(0))
      path = next
      continue
    }

    year = number % 3
    before = gone_by + path.row()
    path = reshaped(path, small_prices(), year, entry) catch _ { continue }
    if before.get(gone_by.size + year - 1) != Slot.paused { continue }
    taken = (gone_by + path.row()).filter_map(slot => slot.class()?.grade)
    expect before.filter_map(slot => slot.class()?.grade).all(grade => taken.has(grade))
  }
}

test "a price that would pass the limit is refused" {
  var plan = small_plan()
  plan.prices.yearly_rise = 1
  plan.prices.exam_fees[0] = max_price
  expect a_year_on(plan) fails Refusal { .. }
}

test "held money that would pass the limit is refused" {
  plan = sample_with([sponsor("Amani", imani, 295_001, held: max_amount)])
  expect a_year_on(plan) fails Refusal { .. }
}
