// What each sponsor should give, pay and hold, for the claims to hold sponsors.stet to. It's
// written a second time on purpose. A pledge is known here by its place in the plan's list.
import ./charges { due }
import ./path { Slot }
import ./plan { Plan, Purpose }

// What the girl that a pledge is for is doing. With no such girl, it's as if she had finished.
pub spec fn slot_for(plan: Plan, purpose: Purpose, year: Size) -> Slot {
  girl = plan.scholars.first_where(scholar => purpose == :scholar(scholar.id)) else return :finished
  girl.path.slot_in(year)
}

// A sponsor gives only while she's in school.
pub spec fn gift_from(plan: Plan, at: Size, year: Size) -> Int {
  require at < plan.pledges.size
  claim result >= 0

  pledge = plan.pledges[at]
  is_in_school = slot_for(plan, pledge.purpose, year) is :studying(_)
  if is_in_school { pledge.offered_in(plan.this_year + year) } else { 0 }
}

// What's still to be paid of her year's cost, once the first `turns` pledges have had their turn.
pub spec fn unpaid(plan: Plan, purpose: Purpose, turns: Size, year: Size) -> Int {
  require turns <= plan.pledges.size
  decreases (year, 2 * turns + 1)
  claim 0 <= result <= due(plan.prices, slot_for(plan, purpose, year), year)

  if turns == 0 { return due(plan.prices, slot_for(plan, purpose, year), year) }
  is_hers = plan.pledges[turns - 1].purpose == purpose
  unpaid(plan, purpose, turns - 1, year) - if is_hers { paid_by(plan, turns - 1, year) } else { 0 }
}

// Each pays as much as it can of what the earlier ones left, from what it holds plus that year's
// gift.
pub spec fn paid_by(plan: Plan, at: Size, year: Size) -> Int {
  require at < plan.pledges.size
  decreases (year, 2 * at + 2)
  claim result >= 0

  min(
    held_by(plan, at, year) + gift_from(plan, at, year),
    unpaid(plan, plan.pledges[at].purpose, at, year),
  )
}

// What it holds once `years` years are over.
pub spec fn held_by(plan: Plan, at: Size, years: Size) -> Int {
  require at < plan.pledges.size
  decreases (years, 0)
  claim result >= 0

  if years == 0 { return plan.pledges[at].held }
  year = years - 1
  held_by(plan, at, year) + gift_from(plan, at, year) - paid_by(plan, at, year)
}

pub spec fn sponsored_in(plan: Plan, year: Size) -> Int {
  claim result >= 0

  range_list(0, plan.pledges.size).sum(at => paid_by(plan, at, year))
}

pub spec fn held_after(plan: Plan, years: Size) -> Int {
  range_list(0, plan.pledges.size).sum(at => held_by(plan, at, years))
}
