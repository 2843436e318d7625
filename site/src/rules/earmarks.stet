// What each sponsor should give, pay and hold, for the claims to hold sponsors.stet to. It's
// written a second time on purpose. A pledge is known here by its place in the plan's list.
import ./charges { due }
import ./path { Slot }
import ./plan { Plan, Purpose }

// What the girl that a pledge is for is doing. With no such girl, it's as if she had finished.
pub spec fn slot_for(plan: Plan, purpose: Purpose, year: Size) -> Slot {
  girl = plan.scholars.first_where(scholar => purpose == :scholar(scholar.id)) else return :finished
  girl.path.slot_in(year)
}

pub spec fn cost_for(plan: Plan, purpose: Purpose, year: Size) -> Int {
  due(plan.prices, slot_for(plan, purpose, year), year)
}

// A sponsor gives only while she's in school.
pub spec fn gift_from(plan: Plan, at: Size, year: Size) -> Int {
  require at < plan.pledges.size
  claim result >= 0

  pledge = plan.pledges[at]
  is_in_school = slot_for(plan, pledge.purpose, year) is :studying(_)
  if is_in_school { pledge.offered_in(plan.this_year + year) } else { 0 }
}

// What's still to be paid of her year's cost, once the first `turns` pledges have had their turn.
pub spec fn unpaid(plan: Plan, purpose: Purpose, turns: Size, year: Size) -> Int {
  require turns <= plan.pledges.size
  decreases (year, 2 * turns + 1)
  claim 0 <= result <= cost_for(plan, purpose, year)

  if turns == 0 { return cost_for(plan, purpose, year) }
  is_hers = plan.pledges[turns - 1].purpose == purpose
  unpaid(plan, purpose, turns - 1, year) - if is_hers { paid_by(plan, turns - 1, year) } else { 0 }
}

// Each pays as much as it can of what the earlier ones left, from what it holds plus that year's
// gift.
pub spec fn paid_by(plan: Plan, at: Size, year: Size) -> Int {
  require at < plan.pledges.size
  decreases (year, 2 * at + 2)
  claim result >= 0

  min(
    held_by(plan, at, year) + gift_from(plan, at, year),
    unpaid(plan, plan.pledges[at].purpose, at, year),
  )
}

// What it holds once `years` years are over.
pub spec fn held_by(plan: Plan, at: Size, years: Size) -> Int {
  require at < plan.pledges.size
  decreases (years, 0)
  claim result >= 0

  if years == 0 { return plan.pledges[at].held }
  year = years - 1
  held_by(plan, at, year) + gift_from(plan, at, year) - paid_by(plan, at, year)
}

pub spec fn sponsored_in(plan: Plan, year: Size) -> Int {
  claim result >= 0

  range_list(0, plan.pledges.size).sum(at => paid_by(plan, at, year))
}

pub spec fn held_after(plan: Plan, years: Size) -> Int {
  range_list(0, plan.pledges.size).sum(at => held_by(plan, at, years))
}

// Whether a pledge gives the same, for the same cost and beside the same others, in year `later` of
// `plan` and year `now` of `next`. Who the others are doesn't matter if there's nothing to pay.
spec fn is_placed_alike(plan: Plan, next: Plan, at: Size, later: Size, now: Size) -> Bool {
  require at < plan.pledges.size and next.pledges.size == plan.pledges.size

  (before, after) = (plan.pledges[at].purpose, next.pledges[at].purpose)
  gift_from(next, at, now) == gift_from(plan, at, later)
    and cost_for(next, after, now) == cost_for(plan, before, later)
    and (cost_for(plan, before, later) == 0 or every other, pledge in plan.pledges {
      (next.pledges[other].purpose == after) == (pledge.purpose == before)
    })
}

// Whether each pledge of `next` meets what it does in `plan`, once `gone` years have passed there.
pub spec fn have_same_terms(plan: Plan, next: Plan, gone: Size) -> Bool {
  next.pledges.size == plan.pledges.size and every at, moved in next.pledges {
    moved.held == held_by(plan, at, gone) and every later: Size {
      later < gone or is_placed_alike(plan, next, at, later, later - gone)
    }
  }
}

proof fn turns_go_alike(plan: Plan, next: Plan, gone: Size, later: Size, whose: Size, turns: Size) {
  require have_same_terms(plan, next, gone) and gone <= later
  require whose < plan.pledges.size and turns <= plan.pledges.size
  require every at in 0..plan.pledges.size {
    held_by(next, at, later - gone) == held_by(plan, at, later)
  }

  decreases turns
  claim unpaid(next, next.pledges[whose].purpose, turns, later - gone)
    == unpaid(plan, plan.pledges[whose].purpose, turns, later)

  if turns > 0 {
    turns_go_alike(plan, next, gone, later, whose, turns - 1)
    turns_go_alike(plan, next, gone, later, turns - 1, turns - 1)
  }
}

// On the same terms, each sponsor pays and holds the same.
pub proof fn sponsors_pay_alike(plan: Plan, next: Plan, gone: Size, later: Size) {
  require have_same_terms(plan, next, gone) and gone <= later
  decreases later
  claim every at in 0..plan.pledges.size {
    paid_by(next, at, later - gone) == paid_by(plan, at, later)
      and held_by(next, at, later - gone) == held_by(plan, at, later)
  }

  claim sponsored_in(next, later - gone) == sponsored_in(plan, later)
  claim held_after(next, later - gone) == held_after(plan, later)

  if later > gone { sponsors_pay_alike(plan, next, gone, later - 1) }

  prove every at in 0..plan.pledges.size {
    paid_by(next, at, later - gone) == paid_by(plan, at, later)
  } by {
    turns_go_alike(plan, next, gone, later, at, at)
  }
}
