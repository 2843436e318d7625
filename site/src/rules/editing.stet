// Changes to one scholar, pledge or school. Each is found by its id, since another tab may have
// moved it. If that tab has removed it, nothing changes.
import ./course { SchoolId, TooLong }
import ./enrolling { replace_scholar }
import ./plan { Plan, Pledge, Scholar }
import ./prices { Prices, School }
import ./refusals { Refusal }

pub fn change_scholar(
  edit plan: Plan,
  id: Int,
  changed: fn(Scholar, Prices) -> Scholar fails Refusal | TooLong,
) {
  at = plan.scholars.find_where(scholar => scholar.id == id) else return
  scholar = changed(plan.scholars[at], plan.prices)
  replace_scholar(edit plan, at, scholar)
}

fn change_one<T: Copy + Owned>(
  edit items: [T],
  is_it: fn(T) -> Bool,
  changed: fn(T) -> T fails Refusal,
) {
  at = items.find_where(item => is_it(item)) else return
  items[at] = changed(items[at])
}

pub fn change_pledge(edit plan: Plan, id: Int, changed: fn(Pledge) -> Pledge fails Refusal) {
  change_one(edit plan.pledges, pledge => pledge.id == id, changed)
}

pub fn change_school(edit plan: Plan, id: SchoolId, changed: fn(School) -> School fails Refusal) {
  change_one(edit plan.prices.schools, school => school.id == id, changed)
}
