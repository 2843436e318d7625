import ./examples { lake, scholar, small_plan, small_prices }
import ./intake { Newcomer, admit }

fn day_girls() -> Path {
  Entrants { last: :form4, school: lake, starts: 0 }.path(small_prices())
}

test "a proposal is cut down to what fits" {
  plan = Plan { ..small_plan(), in_bank: 3000 }
  expect propose(plan, day_girls(), none).count == 3
  expect propose(plan, day_girls(), 2).count == 2
  expect propose(plan, day_girls(), 9).count == 3
  expect propose(plan, day_girls(), 2).used_by(1) == 1240
  expect propose(plan, day_girls(), 2).used_by(9) == 2520
}

test "the gift that's asked for one more scholar is just enough" (in_bank: u16, starts: Start) {
  path = Entrants { school: lake, starts }.path(small_prices())
  var plan = Plan { ..small_plan(), in_bank: Int(in_bank) - 2000 }
  proposal = propose(plan, path, none)
  plan.in_bank += proposal.one_more.amount - 1
  expect largest_intake(plan, path) == proposal.largest
  plan.in_bank += 1
  expect largest_intake(plan, path) == proposal.largest + 1
}

test "what a proposal says it will use is what its scholars then cost" (entrants: Entrants) {
  var plan = Plan { ..small_plan(), in_bank: 900_000 }
  plan.prices.yearly_rise = 7
  path = entrants.path(plan.prices)
  proposal = propose(plan, path, 3)
  before = project(plan, 18).years
  names = placeholder_names(plan, proposal.count)
  admit(edit plan, names.map(name => Newcomer { name, path }))
  expect project(plan, 18).years.map(year => year.left) == proposal.left_with(before)
}

test "a placeholder never has another scholar's name" {
  plan = Plan { ..small_plan(), scholars: [scholar(1, "New scholar 2", :form1, none)] }
  expect placeholder_names(plan, 2) == ["New scholar 1", "New scholar 3"]
}

test "a placeholder doesn't differ from another scholar's name only in its capitals" {
  plan = Plan { ..small_plan(), scholars: [scholar(1, "NEW SCHOLAR 1", :form1, none)] }
  expect placeholder_names(plan, 1) == ["New scholar 2"]
}
