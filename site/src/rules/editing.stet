// Changes to one scholar, pledge or school. Each is found by its id, since another tab may have
// moved it. If that tab has removed it, nothing changes.
import ./course { SchoolId, TooLong }
import ./names { counts_nobody_twice, girl_key, girl_keys, refuse_twice }
import ./plan { Plan, Pledge, Scholar }
import ./prices { Prices, School }
import ./refusals { Refusal }

// Puts back a scholar who has been edited, unless she has been renamed to another's name.
fn replace_scholar(edit plan: Plan, at: Size, changed: Scholar) {
  require at < plan.scholars.size
  claim counts_nobody_twice(old plan, plan)

  spec girls = (old plan).scholars
  spec new_key = girl_key(changed.name)
  claim fails
    == (new_key != girl_key(girls[at].name)
      and any girl in girls { girl_key(girl.name) == new_key })
  claim identical(plan, Plan { ..old plan, scholars: plan.scholars })
  claim plan.scholars == if fails { girls[..] } else { girls[..at] + [changed] + girls[at + 1..] }

  key = girl_key(changed.name)
  is_her_own = key == girl_key(plan.scholars[at].name)
  if not is_her_own and girl_keys(plan).has(key) { refuse_twice(changed.name) }
  plan.scholars[at] = changed
}

// Every entry in the grid comes through here.
pub fn change_scholar(
  edit plan: Plan,
  id: Int,
  changed: fn(Scholar, Prices) -> Scholar fails Refusal | TooLong,
) {
  at = plan.scholars.find_where(scholar => scholar.id == id) else return
  scholar = changed(plan.scholars[at], plan.prices)
  replace_scholar(edit plan, at, scholar)
}

fn change_one<T: Copy + Owned>(
  edit items: [T],
  is_it: fn(T) -> Bool,
  changed: fn(T) -> T fails Refusal,
) {
  at = items.find_where(item => is_it(item)) else return
  items[at] = changed(items[at])
}

pub fn change_pledge(edit plan: Plan, id: Int, changed: fn(Pledge) -> Pledge fails Refusal) {
  change_one(edit plan.pledges, pledge => pledge.id == id, changed)
}

pub fn change_school(edit plan: Plan, id: SchoolId, changed: fn(School) -> School fails Refusal) {
  change_one(edit plan.prices.schools, school => school.id == id, changed)
}
