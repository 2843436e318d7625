// How many new scholars the fund can see through, on top of the promises that it has made.
import ./earmarks { have_same_terms, slot_for, sponsors_pay_alike }
import ./path { Path }
import ./plan { Plan, Scholar, cost_of, only_grows }
import ./prices { Prices }
import ./projection { project }

// Without a limit, there would be no answer when school costs nothing.
pub const max_intake = 500

pub type PlaceCount = Size where it <= max_intake

// One year's end. `spare` is what's left above the cushion, which is negative if the fund is short.
// `each` is what one new scholar will have cost by then.
pub data Margin { spare: Int, each: Int } where each >= 0

// A girl who's about to be promised a place.
pub data Newcomer { name: Text, path: Path }

pub type NoRoom = too_many | short(Gap)

// What one scholar on this path will have cost once `years` years are over.
pub spec fn cost_through(prices: Prices, path: Path, years: Size) -> Int {
  claim result >= 0

  if years == 0 {
    0
  } else {
    cost_through(prices, path, years - 1) + cost_of(prices, path, years - 1)
  }
}

// Whether the fund has its cushion when `years` years are over, if `count` new scholars take this
// path.
pub spec fn carries(plan: Plan, path: Path, count: Int, years: Size) -> Bool {
  years == 0
    or plan.left_after(years) - count * cost_through(plan.prices, path, years) >= plan.cushion
}

// Once she has finished, she costs no more.
pub proof fn cost_stops(prices: Prices, path: Path, end: Size, years: Size) {
  require end <= years
  require every year: Size { year < end or path.slot_in(year) is :finished }
  claim cost_through(prices, path, years) == cost_through(prices, path, end)

  if years > end { cost_stops(prices, path, end, years - 1) }
}

// The fund's own money once `years` years are over, if it paid for these girls too.
pub spec fn left_beside(plan: Plan, newcomers: [Newcomer], years: Size) -> Int {
  plan.left_after(years) - newcomers.sum(girl => cost_through(plan.prices, girl.path, years))
}

pub spec fn have_room(plan: Plan, newcomers: [Newcomer]) -> Bool {
  newcomers.size <= max_intake and every years: Size {
    years == 0 or left_beside(plan, newcomers, years) >= plan.cushion
  }
}

// Each year's money goes down by just what the added scholars have cost so far.
proof fn newcomers_add_up(before: Plan, after: Plan, added: [Scholar], years: Size) {
  require identical(after, Plan { ..before, scholars: after.scholars })
  require identical(after.scholars[..], before.scholars + added)
  require every scholar in added {
    every pledge in before.pledges { pledge.purpose != :scholar(scholar.id) }
  }

  claim after.left_after(years)
    == before.left_after(years) - added.sum(girl => cost_through(before.prices, girl.path, years))

  prove every pledge in before.pledges {
    every year: Size {
      slot_for(after, pledge.purpose, year) == slot_for(before, pledge.purpose, year)
    }
  }

  prove have_same_terms(before, after, 0)

  if years > 0 {
    sponsors_pay_alike(before, after, 0, years - 1)
    newcomers_add_up(before, after, added, years - 1)
  }
}

// A margin for each year until everyone has finished, both old scholars and new.
pub fn margins(plan: Plan, path: Path) -> List<Margin> {
  claim result.size >= 1
  claim every year: Size { year < result.size or path.slot_in(year) is :finished }
  claim every scholar in plan.scholars {
    every year: Size {
      year < result.size or scholar.path.slot_in(year) is :finished
    }
  }

  claim every year, margin in result {
    margin.spare == plan.left_after(year + 1) - plan.cushion
      and margin.each == cost_through(plan.prices, path, year + 1)
  }

  years = project(plan, max(plan.years_promised(), path.length())).years
  var found = List<Margin>(), each = 0
  for year, totals in years {
    invariant found.size == year and each == cost_through(plan.prices, path, year)

    each += plan.prices.cost(path.slot_in(year), year).total
    found.push(Margin { spare: totals.left - plan.cushion, each })
  }

  found
}

fn most_that_fit(years: [Margin]) -> PlaceCount {
  claim result == 0 or every year in years { result * year.each <= year.spare }
  claim result == max_intake or any year in years { (result + 1) * year.each > year.spare }

  var places: PlaceCount = max_intake
  for year in years {
    if year.spare < 0 { return 0 }
    if year.each > 0 { places = min(places, year.spare / year.each) }
  }

  places
}

pub fn largest_intake(plan: Plan, path: Path) -> PlaceCount {
  // It's safe in every year to come, and not just in those that the page shows.
  claim result == 0 or every years: Size { carries(plan, path, result, years) }

  // One more would leave some year short.
  claim result == max_intake or any years: Size { not carries(plan, path, result + 1, years) }

  found = margins(plan, path)
  places = most_that_fit(found)
  prove every years: Size { places == 0 or carries(plan, path, places, years) } by {
    if years > found.size {
      only_grows(plan, found.size, years)
      cost_stops(plan.prices, path, found.size, years)
    }
  }

  places
}

// The money that some new scholars would lack at the worst year's end, and which year that is.
pub data Gap { amount: Int, year: Size }

// `shortfalls` has how far below its cushion each year ends. The first year wins a tie.
pub fn worst_gap(shortfalls: [Int]) -> Gap {
  require not shortfalls.is_empty()
  claim result.year < shortfalls.size and result.amount == shortfalls[result.year]
  claim every amount in shortfalls { amount <= result.amount }

  var worst = Gap { amount: shortfalls[0], year: 0 }
  for year, amount in shortfalls {
    if amount > worst.amount { worst = Gap { amount, year } }
  }

  worst
}

// The end of a sentence about who would cause it.
pub fn Gap.describe(self, plan: Plan) -> Text {
  of_what = if plan.cushion > 0 { " of its cushion" } else { "" }
  "would leave the fund TSh {@amount.with_commas()} short{of_what} in {plan.this_year + @year}"
}

// The shortfall in each of these years, if `count` new scholars were added.
pub fn shortfalls_with(years: [Margin], count: Size) -> List<Int> {
  claim result.size == years.size
  claim every at, year in years { result[at] == count * year.each - year.spare }

  years.map(year => count * year.each - year.spare)
}

// A plan's shortfall in each year up to its last graduation. No later year's is more than the last.
fn shortfalls_of(plan: Plan) -> List<Int> {
  claim result.size >= 1
  claim every year, amount in result { amount == plan.cushion - plan.left_after(year + 1) }
  claim every years: Size {
    years <= result.size or plan.left_after(years) >= plan.left_after(result.size)
  }

  totals = project(plan, plan.years_promised()).years
  prove every years: Size {
    years <= totals.size or plan.left_after(years) >= plan.left_after(totals.size)
  } by {
    if years > totals.size { only_grows(plan, totals.size, years) }
  }

  totals.map(year => plan.cushion - year.left)
}

// Makes the promise to each of them. They may go to different schools, so the room for them is
// worked out afresh.
pub fn admit(edit plan: Plan, newcomers: [Newcomer]) {
  require not newcomers.is_empty()
  claim terminates
  claim succeeds == have_room(old plan, newcomers)

  // They lack just that amount in that year, and no more in any year to come.
  claim if fails :short(gap) {
    gap.amount == plan.cushion - left_beside(old plan, newcomers, gap.year + 1)
      and every years: Size {
        years == 0 or plan.cushion - left_beside(old plan, newcomers, years) <= gap.amount
      }
  }

  claim if fails { identical(plan, old plan) }
  claim identical(plan, Plan { ..old plan, scholars: plan.scholars })
  claim if succeeds {
    plan.scholars.size == (old plan).scholars.size + newcomers.size
  }

  // Each of them is promised the whole of her own path, under an id that nobody else has.
  spec first = (old plan).scholars.size
  claim every at in first..plan.scholars.size {
    plan.scholars[at].name == newcomers[at - first].name
      and identical(plan.scholars[at].path, newcomers[at - first].path)
      and every earlier in 0..at { plan.scholars[earlier].id != plan.scholars[at].id }
  }

  // They use just the money that was set aside for them.
  claim every years: Size {
    if succeeds {
      plan.left_after(years) == left_beside(old plan, newcomers, years)
    }
  }

  // Nobody's promise is changed or dropped to make room, and every year is still paid for.
  claim (old plan).scholars.is_prefix_of(plan.scholars)
  claim if succeeds {
    every years: Size { years == 0 or plan.left_after(years) >= plan.cushion }
  }

  if newcomers.size > max_intake { fail NoRoom.too_many }
  first_id = plan.next_scholar_id()
  added = List.filled_by(newcomers.size, at => Scholar {
    id: first_id + at,
    name: newcomers[at].name,
    path: newcomers[at].path,
  })

  larger = Plan { ..plan, scholars: plan.scholars + added }
  prove every years: Size {
    larger.left_after(years) == left_beside(plan, newcomers, years)
  } by {
    newcomers_add_up(plan, larger, larger.scholars[plan.scholars.size..], years)
  }

  gap = worst_gap(shortfalls_of(larger))
  if gap.amount > 0 { fail NoRoom.short(gap) }
  plan = larger
}

// Girls who are all alike have room exactly when the largest intake says so.
pub proof fn alike_fit_as_proposed(plan: Plan, newcomers: [Newcomer], path: Path) {
  require not newcomers.is_empty()
  require every girl in newcomers { identical(girl.path, path) }
  claim have_room(plan, newcomers) == (newcomers.size <= largest_intake(plan, path))
  claim have_room(plan, newcomers)
    == (newcomers.size <= max_intake
      and every years: Size { carries(plan, path, newcomers.size, years) })
}
