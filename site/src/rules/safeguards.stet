// What must never happen to a donor's money, whatever the rule for who pays. `project` claims that
// its figures are the ones that these are about.
import ./earmarks { cost_for, gift_from, held_after, held_by, paid_by, unpaid }
import ./plan { Plan, Scholar, cost_of }

// Every gift that arrives in a year, for the whole fund or for a girl.
spec fn gifts_in(plan: Plan, year: Size) -> Int {
  plan.given_in(year) + range_list(0, plan.pledges.size).sum(at => gift_from(plan, at, year))
}

// Not a shilling is made or lost.
pub proof fn books_balance(plan: Plan, years: Size) {
  claim plan.in_bank
      + plan.pledges.sum(pledge => Int(pledge.held))
      + range_list(0, years).sum(year => gifts_in(plan, year))
    == range_list(0, years).sum(year => plan.spent_in(year))
      + plan.left_after(years)
      + held_after(plan, years)

  if years > 0 { books_balance(plan, years - 1) }
}

// What the first `turns` pledges pay, counting only those that are for this girl.
spec fn paid_for(plan: Plan, girl: Scholar, turns: Size, year: Size) -> Int {
  require turns <= plan.pledges.size

  range_list(0, turns).sum(at => part_for(plan, girl, at, year))
}

spec fn part_for(plan: Plan, girl: Scholar, at: Size, year: Size) -> Int {
  require at < plan.pledges.size

  if plan.pledges[at].purpose == :scholar(girl.id) { paid_by(plan, at, year) } else { 0 }
}

// A plan is refused without this, as it's read and at each change.
spec fn have_own_ids(girls: [Scholar]) -> Bool {
  every at, girl in girls {
    every earlier in 0..at { girls[earlier].id != girl.id }
  }
}

proof fn paid_and_unpaid_are_her_cost(plan: Plan, girl: Scholar, turns: Size, year: Size) {
  require turns <= plan.pledges.size
  claim paid_for(plan, girl, turns, year) + unpaid(plan, :scholar(girl.id), turns, year)
    == cost_for(plan, :scholar(girl.id), year)

  if turns > 0 { paid_and_unpaid_are_her_cost(plan, girl, turns - 1, year) }
}

proof fn counts_once(plan: Plan, girls: [Scholar], at: Size, year: Size) {
  require have_own_ids(girls) and at < plan.pledges.size

  spec is_there = any girl in girls { plan.pledges[at].purpose == :scholar(girl.id) }
  claim girls.sum(girl => part_for(plan, girl, at, year))
    == if is_there { paid_by(plan, at, year) } else { 0 }

  if girls.size > 0 { counts_once(plan, girls[..girls.size - 1], at, year) }
}

proof fn payments_add_up(plan: Plan, turns: Size, year: Size) {
  require have_own_ids(plan.scholars) and turns <= plan.pledges.size
  claim plan.scholars.sum(girl => paid_for(plan, girl, turns, year))
    == range_list(0, turns).sum(at => paid_by(plan, at, year))

  if turns > 0 {
    payments_add_up(plan, turns - 1, year)
    counts_once(plan, plan.scholars, turns - 1, year)
    prove every girl in plan.scholars {
      paid_for(plan, girl, turns, year)
        == paid_for(plan, girl, turns - 1, year) + part_for(plan, girl, turns - 1, year)
    }
  }
}

// The fund is spared only what each girl's own sponsors pay, which is never more than she costs. So
// their money never pays for another, or adds to what the cushion and an intake go by.
pub proof fn money_stays_hers(plan: Plan, year: Size) {
  require have_own_ids(plan.scholars) and year < Size.largest()

  spec all = plan.pledges.size
  claim every girl in plan.scholars {
    0 <= paid_for(plan, girl, all, year) <= cost_of(plan.prices, girl.path, year)
  }

  claim plan.left_after(year + 1)
    == plan.left_after(year)
      + plan.given_in(year)
      - plan.scholars.sum(
        girl => cost_of(plan.prices, girl.path, year) - paid_for(plan, girl, all, year)
      )

  prove every girl in plan.scholars {
    paid_for(plan, girl, all, year) <= cost_of(plan.prices, girl.path, year)
  } by {
    paid_and_unpaid_are_her_cost(plan, girl, all, year)
  }

  payments_add_up(plan, all, year)
}

// In a year when she isn't in school, and for ever once it has ended, a sponsor's money stays put.
pub proof fn money_waits(plan: Plan, at: Size, year: Size) {
  require at < plan.pledges.size and year < Size.largest()
  require every girl in plan.scholars {
    plan.pledges[at].purpose != :scholar(girl.id) or girl.path.slot_in(year) is not :studying(_)
  }

  claim paid_by(plan, at, year) == 0 and held_by(plan, at, year + 1) == held_by(plan, at, year)
}
