// Reads a saved plan or a backup, and checks it.
import json
import ./plan { Plan }

const max_id = 1_000_000_000

fn are_usable(ids: [Int]) -> Bool {
  Set.of(ids).size == ids.size and ids.all(id => 0 <= id <= max_id)
}

pub fn has_usable_ids(plan: Plan) -> Bool {
  ids = plan.scholars.map(scholar => scholar.id)
  present = Set.of(ids)
  are_usable(ids)
    and plan.sponsored_ids().all(id => present.has(id))
    and are_usable(plan.pledges.map(pledge => pledge.id))
    and are_usable(plan.prices.schools.map(school => school.id))
}

// The types' own rules are checked as they're read. Ids are left, which a hand may have edited.
pub fn read_plan(text: Str) -> Plan? {
  plan = try json.try_decode<Plan>(text)
  if has_usable_ids(plan) { plan } else { none }
}
