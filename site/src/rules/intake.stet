// How many new scholars the fund can see through, on top of the promises that it has made.
import ./earmarks { have_same_terms, slot_for, sponsors_pay_alike }
import ./path { Path }
import ./plan { Plan, Scholar, cost_of }
import ./prices { Prices }
import ./projection { project }

// Without a limit, there would be no answer when school costs nothing.
pub const max_intake = 500

pub type Places = Size where it <= max_intake

// One year's end. `spare` is what's left above the cushion, which is negative if the fund is short.
// `each` is what one new scholar will have cost by then.
pub data Margin { spare: Int, each: Int } where each >= 0

pub data NoRoom {}

// What one scholar on this path will have cost once `years` years are over.
pub spec fn cost_through(prices: Prices, path: Path, years: Size) -> Int {
  claim result >= 0

  if years == 0 {
    0
  } else {
    cost_through(prices, path, years - 1) + cost_of(prices, path, years - 1)
  }
}

// Whether the fund has its cushion when `years` years are over, if `count` new scholars take this
// path.
pub spec fn carries(plan: Plan, newcomer: Path, count: Int, years: Size) -> Bool {
  years == 0
    or plan.left_after(years) - count * cost_through(plan.prices, newcomer, years) >= plan.cushion
}

// Once everyone has finished, the fund can only grow.
pub proof fn nothing_is_due_later(plan: Plan, newcomer: Path, end: Size, years: Size) {
  require end <= years
  require every year: Size { year < end or newcomer.slot_in(year) is :finished }
  require every scholar in plan.scholars {
    every year: Size { year < end or scholar.path.slot_in(year) is :finished }
  }

  claim plan.left_after(years) >= plan.left_after(end)
  claim cost_through(plan.prices, newcomer, years) == cost_through(plan.prices, newcomer, end)

  if years > end { nothing_is_due_later(plan, newcomer, end, years - 1) }
}

// Each year's money goes down by just what the added scholars have cost so far.
proof fn newcomers_add_up(
  before: Plan,
  after: Plan,
  added: [Scholar],
  newcomer: Path,
  years: Size,
) {
  require identical(after, Plan { ..before, scholars: after.scholars })
  require identical(after.scholars[..], before.scholars + added)
  require every scholar in added { identical(scholar.path, newcomer) }
  require every scholar in added {
    every pledge in before.pledges { pledge.purpose != :scholar(scholar.id) }
  }

  claim after.left_after(years)
    == before.left_after(years) - added.size * cost_through(before.prices, newcomer, years)

  prove every pledge in before.pledges {
    every year: Size {
      slot_for(after, pledge.purpose, year) == slot_for(before, pledge.purpose, year)
    }
  }

  prove have_same_terms(before, after, 0)

  if years > 0 {
    sponsors_pay_alike(before, after, 0, years - 1)
    newcomers_add_up(before, after, added, newcomer, years - 1)
  }
}

// A margin for each year until everyone has finished, both old scholars and new.
pub fn margins(plan: Plan, newcomer: Path) -> List<Margin> {
  claim result.size >= 1
  claim every year: Size { year < result.size or newcomer.slot_in(year) is :finished }
  claim every scholar in plan.scholars {
    every year: Size {
      year < result.size or scholar.path.slot_in(year) is :finished
    }
  }

  claim every year, margin in result {
    margin.spare == plan.left_after(year + 1) - plan.cushion
      and margin.each == cost_through(plan.prices, newcomer, year + 1)
  }

  years = project(plan, max(plan.years_promised(), newcomer.length())).years
  var found = List<Margin>(), each = 0
  for year, totals in years {
    invariant found.size == year and each == cost_through(plan.prices, newcomer, year)

    each += plan.prices.cost(newcomer.slot_in(year), year).total
    found.push(Margin { spare: totals.left - plan.cushion, each })
  }

  found
}

fn most_that_fit(years: [Margin]) -> Places {
  claim result == 0 or every year in years { result * year.each <= year.spare }
  claim result == max_intake or any year in years { (result + 1) * year.each > year.spare }

  var places: Places = max_intake
  for year in years {
    if year.spare < 0 { return 0 }
    if year.each > 0 { places = min(places, year.spare / year.each) }
  }

  places
}

pub fn largest_intake(plan: Plan, newcomer: Path) -> Places {
  // It's safe in every year to come, and not just in those that the page shows.
  claim result == 0 or every years: Size { carries(plan, newcomer, result, years) }

  // One more would leave some year short.
  claim result == max_intake or any years: Size { not carries(plan, newcomer, result + 1, years) }

  found = margins(plan, newcomer)
  places = most_that_fit(found)
  prove every years: Size { places == 0 or carries(plan, newcomer, places, years) } by {
    if years > found.size { nothing_is_due_later(plan, newcomer, found.size, years) }
  }

  places
}

// The money that `count` new scholars would lack at the worst year's end, and which year that is.
pub data Gap { amount: Int, year: Size }

pub fn widest_gap(years: [Margin], count: Size) -> Gap {
  require not years.is_empty()
  claim result.year < years.size
  claim result.amount == count * years[result.year].each - years[result.year].spare
  claim every year in years { count * year.each - year.spare <= result.amount }

  var widest = Gap { amount: count * years[0].each - years[0].spare, year: 0 }
  for year, margin in years {
    amount = count * margin.each - margin.spare
    if amount > widest.amount { widest = Gap { amount, year } }
  }

  widest
}

// Makes the promise to a new scholar for each name.
pub fn admit(edit plan: Plan, newcomer: Path, names: [Text]) {
  require not names.is_empty()
  claim terminates
  claim fails == (names.size > largest_intake(old plan, newcomer))
  claim succeeds
    == (names.size <= max_intake
      and every years: Size { carries(old plan, newcomer, names.size, years) })
  claim if fails { identical(plan, old plan) }
  claim identical(plan, Plan { ..old plan, scholars: plan.scholars })
  claim if succeeds { plan.scholars.size == (old plan).scholars.size + names.size }

  // Each of them is promised the whole path that was proposed, under an id that nobody else has.
  spec first = (old plan).scholars.size
  claim every at in first..plan.scholars.size {
    plan.scholars[at].name == names[at - first]
      and identical(plan.scholars[at].path, newcomer)
      and every earlier in 0..at { plan.scholars[earlier].id != plan.scholars[at].id }
  }

  // They use just the money that was set aside for them.
  claim every years: Size {
    if succeeds {
      plan.left_after(years)
        == (old plan).left_after(years) - names.size * cost_through(plan.prices, newcomer, years)
    }
  }

  // Nobody's promise is changed or dropped to make room, and every year is still paid for.
  claim (old plan).scholars.is_prefix_of(plan.scholars)
  claim if succeeds {
    every years: Size { years == 0 or plan.left_after(years) >= plan.cushion }
  }

  if names.size > largest_intake(plan, newcomer) { fail NoRoom {} }
  first_id = plan.next_scholar_id()
  added =
    List.filled_by(names.size, at => Scholar { id: first_id + at, name: names[at], path: newcomer })
  plan.scholars.extend(added)
  prove every years: Size {
    plan.left_after(years)
      == (old plan).left_after(years) - names.size * cost_through(plan.prices, newcomer, years)
  } by {
    newcomers_add_up(old plan, plan, added, newcomer, years)
  }
}
