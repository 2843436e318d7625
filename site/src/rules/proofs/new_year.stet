// The lemmas that show that moving on a year changes no later year's figures.
part of new_year

proof fn place_moves_up(path: Path, next: Path, later: Size) {
  require later > 0 and next.starts == max(path.starts - 1, 0)
  require every year: Size {
    year == 0 or next.pauses.has(year - 1) == path.pauses.has(year)
  }

  claim next.years_in_school(later - 1) == path.years_in_school(later) - path.years_in_school(1)

  if later > 1 { place_moves_up(path, next, later - 1) }
}

proof fn row_moves_up(path: Path, next: Path) {
  require next.starts == max(path.starts - 1, 0)
  require every year: Size {
    year == 0 or next.pauses.has(year - 1) == path.pauses.has(year)
  }

  require next.course.classes == path.course.classes[path.years_in_school(1)..]
  claim is_a_year_on(path, next)

  prove every later: Size { later == 0 or next.slot_in(later - 1) == path.slot_in(later) } by {
    if later > 0 { place_moves_up(path, next, later) }
  }
}

spec fn rates_have_risen(before: Rates, after: Rates, rise: Percent) -> Bool {
  after.fees == price_after(before.fees, rise, 1)
    and after.boarding == price_after(before.boarding, rise, 1)
}

proof fn charges_rise(prices: Prices, next: Prices, class: Class) {
  spec rise = prices.yearly_rise

  require next.schools.size == prices.schools.size
  require every at, school in prices.schools {
    next.schools[at].id == school.id
      and next.schools[at].teaches == school.teaches
      and rates_have_risen(school.rates, next.schools[at].rates, rise)
  }

  require every at in 0..3 {
    rates_have_risen(prices.estimates[at], next.estimates[at], rise)
  }

  require every at in 0..5 {
    next.exam_fees[at] == price_after(prices.exam_fees[at], rise, 1)
  }

  claim has_risen(charges_for(prices, class), charges_for(next, class), rise)
}

// One rise, and then the rest, come to the same as all of them.
proof fn rises_follow_on(price: Int, rise: Percent, later: Size) {
  require later > 0
  claim price_after(price_after(price, rise, 1), rise, later - 1) == price_after(price, rise, later)

  if later > 1 { rises_follow_on(price, rise, later - 1) }
}

proof fn dues_stay(prices: Prices, next: Prices, slot: Slot, later: Size) {
  require later > 0 and next.yearly_rise == prices.yearly_rise
  require every class: Class {
    has_risen(charges_for(prices, class), charges_for(next, class), prices.yearly_rise)
  }

  claim due(next, slot, later - 1) == due(prices, slot, later)

  // Each of the three charges is rounded by itself.
  if slot is :studying(class) {
    charges = charges_for(prices, class)
    rises_follow_on(charges.fees, prices.yearly_rise, later)
    rises_follow_on(charges.boarding, prices.yearly_rise, later)
    rises_follow_on(charges.exam, prices.yearly_rise, later)
  }
}

proof fn costs_stay(
  scholars: [Scholar],
  moved: [Scholar],
  prices: Prices,
  next: Prices,
  later: Size,
) {
  spec staying = scholars.filter(scholar => scholar.path.slot_in(1) is not :finished)

  require later > 0 and next.yearly_rise == prices.yearly_rise
  require every class: Class {
    has_risen(charges_for(prices, class), charges_for(next, class), prices.yearly_rise)
  }

  require moved.size == staying.size
  require every at, scholar in moved { is_a_year_on(staying[at].path, scholar.path) }

  claim moved.sum(scholar => cost_of(next, scholar.path, later - 1))
    == scholars.sum(scholar => cost_of(prices, scholar.path, later))

  prove every at, scholar in moved {
    cost_of(next, scholar.path, later - 1) == cost_of(prices, staying[at].path, later)
  } by {
    dues_stay(prices, next, staying[at].path.slot_in(later), later)
  }

  prove moved.sum(scholar => cost_of(next, scholar.path, later - 1))
    == staying.sum(scholar => cost_of(prices, scholar.path, later))

  // Those who leave would have cost nothing.
  prove every scholar in scholars {
    scholar.path.slot_in(1) is not :finished or cost_of(prices, scholar.path, later) == 0
  }
}

// Whether `next` has those who haven't finished, each a year on.
spec fn have_moved_up(scholars: [Scholar], moved: [Scholar]) -> Bool {
  staying = scholars.filter(scholar => scholar.path.slot_in(1) is not :finished)
  moved.size == staying.size and every at, scholar in moved {
    scholar.id == staying[at].id and is_a_year_on(staying[at].path, scholar.path)
  }
}

// A pledge still finds its girl, though those before her may have left.
proof fn girl_is_found(scholars: [Scholar], moved: [Scholar], purpose: Purpose) {
  require have_moved_up(scholars, moved)
  claim match scholars.first_where(scholar => purpose == :scholar(scholar.id)) {
    some(girl) => girl.path.slot_in(1) is :finished
      or (moved.first_where(scholar => purpose == :scholar(scholar.id)) is some(found)
        and is_a_year_on(girl.path, found.path))
    none => moved.first_where(scholar => purpose == :scholar(scholar.id)) is none
  }
}

proof fn slot_stays(plan: Plan, next: Plan, purpose: Purpose, later: Size) {
  require later > 0 and have_moved_up(plan.scholars, next.scholars)
  claim slot_for(next, purpose_due(plan, purpose), later - 1) == slot_for(plan, purpose, later)

  girl_is_found(plan.scholars, next.scholars, purpose)
}

proof fn terms_stay(plan: Plan, next: Plan) {
  require next.this_year == plan.this_year + 1 and have_moved_up(plan.scholars, next.scholars)
  require next.prices.yearly_rise == plan.prices.yearly_rise
  require every class: Class {
    has_risen(
      charges_for(plan.prices, class),
      charges_for(next.prices, class),
      plan.prices.yearly_rise,
    )
  }

  require next.pledges.size == plan.pledges.size
  require every at, moved in next.pledges { is_carried(plan, at, moved) }
  claim have_same_terms(plan, next, 1)

  prove every at, pledge in plan.pledges {
    every later: Size {
      later == 0
        or (slot_for(next, next.pledges[at].purpose, later - 1)
            == slot_for(plan, pledge.purpose, later)
          and cost_for(next, next.pledges[at].purpose, later - 1)
            == cost_for(plan, pledge.purpose, later))
    }
  } by {
    if later > 0 {
      slot_stays(plan, next, pledge.purpose, later)
      dues_stay(plan.prices, next.prices, slot_for(plan, pledge.purpose, later), later)
    }
  }
}

proof fn balances_stay(plan: Plan, next: Plan, later: Size) {
  require later > 0 and next.in_bank == plan.left_after(1)
  require every year: Size { year == 0 or next.spent_in(year - 1) == plan.spent_in(year) }
  require every year: Size { year == 0 or next.given_in(year - 1) == plan.given_in(year) }
  require every year: Size {
    year == 0 or sponsored_in(next, year - 1) == sponsored_in(plan, year)
  }

  claim next.left_after(later - 1) == plan.left_after(later)

  if later > 1 { balances_stay(plan, next, later - 1) }
}
