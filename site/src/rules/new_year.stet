// Moves the plan on to the next school year, without changing anything that it projects.
import ./charges { Charges, charges_for, due, price_after }
import ./course { Class }
import ./earmarks {
  cost_for, have_same_terms, held_after, held_by, paid_by, slot_for, sponsored_in,
  sponsors_pay_alike,
}
import ./effects { can_repeat, is_repeated }
import ./path { Path, Slot }
import ./plan { Amount, Balance, CalendarYear, Plan, Pledge, Purpose, Scholar, cost_of }
import ./prices { Percent, Price, Prices, Rates }
import ./projection { project }
import ./refusals { Refusal }
import ./sponsors { Share, are_due, row_for }

part proofs/new_year

// Whether `next` is the same row as `path`, without its first year.
spec fn is_a_year_on(path: Path, next: Path) -> Bool {
  every later: Size { later == 0 or next.slot_in(later - 1) == path.slot_in(later) }
}

// Whether `next` remembers her latest class, which a pause leaves as it was, and the pause itself.
spec fn remembers(path: Path, next: Path) -> Bool {
  next.was_paused == (path.slot_in(0) is :paused)
    and next.course.previous
      == if path.slot_in(0) is :studying(class) { some(class) } else { path.course.previous }
}

// It's none if this is her last year.
fn path_a_year_on(path: Path) -> Path? {
  claim (result is none) == (path.slot_in(1) is :finished)
  claim if result is some(next) { is_a_year_on(path, next) and remembers(path, next) }

  var course = path.course
  if path.slot_in(0) is :studying(_) { course = try course.after_first() }
  next = Path {
    course,
    starts: max(path.starts - 1, 0),
    pauses: path.pauses.filter(year => year > 0).map(year => Size(year - 1)),
    was_paused: path.slot_in(0) is :paused,
  }

  proof row_moves_up(path, next)
  next
}

// A repeat that could be made just before moving on can be made just after, and gives her the same
// classes to take.
pub proof fn repeat_can_wait(path: Path, next: Path, early: Path, late: Path, year: Size) {
  require path_a_year_on(path) is some(moved) and identical(moved, next)
  require can_repeat(path, year + 1)
  claim can_repeat(next, year)
  claim if is_repeated(path, early, year + 1) and is_repeated(next, late, year) {
    late.course.classes == early.course.classes[path.years_in_school(1)..]
  }

  place_moves_up(path, next, year + 1)
}

fn too_large() -> never {
  fail Refusal { reason: "Next year's figures are too large for this page." }
}

spec fn has_risen(before: Charges, after: Charges, rise: Percent) -> Bool {
  after.fees == price_after(before.fees, rise, 1)
    and after.boarding == price_after(before.boarding, rise, 1)
    and after.exam == price_after(before.exam, rise, 1)
}

fn next_price(prices: Prices, price: Price) -> Price {
  claim if succeeds { result == price_after(price, prices.yearly_rise, 1) }

  Price.of(prices.risen(price, 1)) else too_large()
}

fn next_rates(prices: Prices, rates: Rates) -> Rates {
  Rates { fees: next_price(prices, rates.fees), boarding: next_price(prices, rates.boarding) }
}

fn prices_a_year_on(prices: Prices) -> Prices {
  claim if succeeds { result.yearly_rise == prices.yearly_rise }
  claim every class: Class {
    if succeeds {
      has_risen(charges_for(prices, class), charges_for(result, class), prices.yearly_rise)
    }
  }

  var next = copy prices
  for edit school in next.schools { school.rates = next_rates(prices, school.rates) }
  for edit rates in next.estimates { rates = next_rates(prices, rates) }
  for edit fee in next.exam_fees { fee = next_price(prices, fee) }
  prove every class: Class {
    has_risen(charges_for(prices, class), charges_for(next, class), prices.yearly_rise)
  } by {
    charges_rise(prices, next, class)
  }

  next
}

pub fn leaving(plan: Plan) -> List<Scholar> {
  claim result == plan.scholars.filter(scholar => scholar.path.slot_in(1) is :finished)

  plan.scholars.filter(scholar => path_a_year_on(scholar.path) is none)
}

// Whom a pledge should be for next year. It ends if its girl leaves.
spec fn purpose_due(plan: Plan, purpose: Purpose) -> Purpose {
  girl = plan.scholars.first_where(scholar => purpose == :scholar(scholar.id)) else return purpose
  if girl.path.slot_in(1) is :finished { :ended(girl.name) } else { purpose }
}

// Whether a pledge has kept its terms and carried forward what it holds.
spec fn is_carried(plan: Plan, at: Size, moved: Pledge) -> Bool {
  at < plan.pledges.size
    and identical(moved, Pledge { ..plan.pledges[at], purpose: moved.purpose, held: moved.held })
    and moved.purpose == purpose_due(plan, plan.pledges[at].purpose)
    and moved.held == held_by(plan, at, 1)
}

// `shares` are this year's.
fn pledges_a_year_on(plan: Plan, shares: [Share]) -> List<Pledge> {
  proved require are_due(shares, plan, 0)
  claim if succeeds {
    result.size == plan.pledges.size and every at, moved in result { is_carried(plan, at, moved) }
  }

  var pledges = List<Pledge>()
  for at, pledge in plan.pledges {
    invariant pledges.size == at and every done, moved in pledges { is_carried(plan, done, moved) }

    var next = Pledge { ..pledge, held: Amount.of(shares[at].held) else too_large() }
    if row_for(plan, pledge.purpose) is some(row)
        and plan.scholars[row].path.slot_in(1) is :finished {
      next.purpose = :ended(plan.scholars[row].name)
    }

    pledges.push(next)
  }

  pledges
}

pub fn a_year_on(plan: Plan) -> Plan {
  claim terminates
  claim if succeeds {
    result.this_year == plan.this_year + 1 and result.in_bank == plan.left_after(1)
  }

  claim if succeeds {
    result.cushion == plan.cushion and result.pledges.size == plan.pledges.size
  }

  claim if succeeds {
    every at, moved in result.pledges { is_carried(plan, at, moved) }
  }

  // Only those who have finished leave, and everyone else keeps the rest of her row.
  spec staying = plan.scholars.filter(scholar => scholar.path.slot_in(1) is not :finished)
  claim if succeeds {
    result.scholars.size == staying.size and every at, scholar in result.scholars {
      scholar.id == staying[at].id
        and scholar.name == staying[at].name
        and is_a_year_on(staying[at].path, scholar.path)
        and remembers(staying[at].path, scholar.path)
    }
  }

  // Every later year costs, receives and ends with just what it did.
  claim every later: Size {
    if succeeds and later > 0 {
      result.spent_in(later - 1) == plan.spent_in(later)
        and result.given_in(later - 1) == plan.given_in(later)
        and result.left_after(later - 1) == plan.left_after(later)
    }
  }

  // So does each sponsor pay and hold just what it did, and so do they all together.
  claim every later: Size {
    if succeeds and later > 0 {
      sponsored_in(result, later - 1) == sponsored_in(plan, later)
        and held_after(result, later - 1) == held_after(plan, later)
        and every at in 0..plan.pledges.size {
          paid_by(result, at, later - 1) == paid_by(plan, at, later)
            and held_by(result, at, later - 1) == held_by(plan, at, later)
        }
    }
  }

  ending = project(plan, 1)
  next = Plan {
    ..copy plan,
    this_year: CalendarYear.of(plan.this_year + 1) else too_large(),
    in_bank: Balance.of(ending.years[0].left) else too_large(),
    scholars: plan.scholars.filter_map(scholar => Scholar {
      ..scholar,
      path: try path_a_year_on(scholar.path),
    }),
    pledges: pledges_a_year_on(plan, ending.shares[0]),
    prices: prices_a_year_on(plan.prices),
  }

  prove every later: Size {
    later == 0 or next.spent_in(later - 1) == plan.spent_in(later)
  } by {
    if later > 0 {
      costs_stay(plan.scholars, next.scholars, plan.prices, next.prices, later)
    }
  }

  proof terms_stay(plan, next)
  prove every later: Size {
    later == 0
      or (sponsored_in(next, later - 1) == sponsored_in(plan, later)
        and held_after(next, later - 1) == held_after(plan, later)
        and every at in 0..plan.pledges.size {
          paid_by(next, at, later - 1) == paid_by(plan, at, later)
            and held_by(next, at, later - 1) == held_by(plan, at, later)
        })
  } by {
    if later > 0 { sponsors_pay_alike(plan, next, 1, later) }
  }

  prove every later: Size {
    later == 0 or next.left_after(later - 1) == plan.left_after(later)
  } by {
    if later > 0 { balances_stay(plan, next, later) }
  }

  next
}
