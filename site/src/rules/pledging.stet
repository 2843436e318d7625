// The changes that add, end or remove a pledge, set its years, or move what it holds.
import ./plan { Amount, Balance, CalendarYear, Plan, Pledge, Scholar, max_amount }
import ./refusals { Refusal }

// What should be on the bank's statement as this year began.
pub fn in_all(plan: Plan) -> Int { plan.in_bank + plan.pledges.sum(pledge => Int(pledge.held)) }

// It goes last in the order of paying, and gives nothing until it has an amount.
pub fn add_pledge(edit plan: Plan) {
  claim identical(plan, Plan { ..old plan, pledges: plan.pledges })
  claim plan.pledges.size == (old plan).pledges.size + 1
  claim (old plan).pledges.is_prefix_of(plan.pledges)
  claim if plan.pledges.last() is some(added) {
    added.amount == 0
      and added.held == 0
      and every other in (old plan).pledges { other.id != added.id }
  }

  (id, year) = ((plan.pledges.map(pledge => pledge.id).max() else 0) + 1, plan.this_year)
  plan.pledges.push(Pledge { id, donor: "Donor {id}", amount: 0, first: year, last: year })
}

// What it held leaves the plan with it. This returns none if another tab has removed it already.
pub fn remove_pledge(edit plan: Plan, id: Int) -> Pledge? {
  spec before = (old plan).pledges
  claim identical(plan, Plan { ..old plan, pledges: plan.pledges })
  claim match before.find_where(pledge => pledge.id == id) {
    some(at) => result == before[at] and plan.pledges == before.without(at)
    none => result is none and plan.pledges == before
  }

  plan.pledges.remove(try plan.pledges.find_where(pledge => pledge.id == id))
}

// A pledge's years stay in order, so setting one past the other takes that along.
pub fn with_first_year(pledge: Pledge, year: CalendarYear) -> Pledge {
  claim result == Pledge { ..pledge, first: year, last: result.last }
  claim result.last
    == if pledge.last is some(last) and last < year { some(year) } else { pledge.last }

  Pledge { ..pledge, first: year, last: pledge.last.map(last => max(last, year)) }
}

pub fn with_last_year(pledge: Pledge, year: CalendarYear) -> Pledge {
  claim result == Pledge { ..pledge, first: result.first, last: year }
  claim result.first == if year < pledge.first { year } else { pledge.first }

  Pledge { ..pledge, first: min(pledge.first, year), last: year }
}

// Only a sponsor may hold money or have no last year, and another tab may just have changed it.
fn as_sponsor(pledge: Pledge) -> Pledge {
  if pledge.purpose is :fund {
    fail Refusal { reason: "That pledge is now for the whole fund." }
  }

  pledge
}

pub fn without_last_year(pledge: Pledge) -> Pledge { Pledge { ..as_sponsor(pledge), last: none } }

pub fn with_held(pledge: Pledge, held: Amount) -> Pledge { Pledge { ..as_sponsor(pledge), held } }

// Her pledges end, and keep what they held as the year began.
pub fn remove_scholar(edit plan: Plan, girl: Scholar) {
  claim plan.scholars == (old plan).scholars.filter(scholar => scholar.id != girl.id)
  claim identical(plan, Plan { ..old plan, scholars: plan.scholars, pledges: plan.pledges })
  claim plan.pledges.size == (old plan).pledges.size
  claim every at, pledge in (old plan).pledges {
    is_hers = pledge.purpose == :scholar(girl.id)
    plan.pledges[at]
      == Pledge { ..pledge, purpose: if is_hers { :ended(girl.name) } else { pledge.purpose } }
  }

  plan.scholars.retain(scholar => scholar.id != girl.id)
  for edit pledge in plan.pledges {
    if pledge.purpose == :scholar(girl.id) { pledge.purpose = :ended(girl.name) }
  }
}

// Makes a pledge for this girl, or for the whole fund if that's none. What it held goes with it.
pub fn redirect(edit plan: Plan, at: Size, girl: Int?) {
  require at < plan.pledges.size

  spec before = (old plan).pledges[at]
  claim fails == match girl {
    some(id) => every scholar in plan.scholars { scholar.id != id }
    none => before.last is none or (old plan).in_bank + before.held > max_amount
  }

  claim if fails { identical(plan, old plan) }
  claim identical(plan, Plan { ..old plan, in_bank: plan.in_bank, pledges: plan.pledges })
  claim plan.pledges.size == (old plan).pledges.size
  claim every other, pledge in (old plan).pledges { other == at or plan.pledges[other] == pledge }
  claim if succeeds {
    plan.pledges[at] == match girl {
      some(id) => Pledge { ..before, purpose: :scholar(id) }
      none => Pledge { ..before, purpose: :fund, held: 0 }
    }
  }

  // Not a shilling is made or lost.
  claim plan.in_bank == (old plan).in_bank + if succeeds and girl is none { before.held } else { 0 }
  claim in_all(plan) == in_all(old plan)

  pledge = copy plan.pledges[at]
  if girl is some(id) {
    if not plan.scholars.any(scholar => scholar.id == id) {
      fail Refusal { reason: "She's no longer in the grid." }
    }

    plan.pledges[at].purpose = :scholar(id)
    return
  }

  if pledge.last is none {
    fail Refusal {
      reason: "This pledge runs until she finishes. Choose a last year first, and then make it for the whole fund.",
    }
  }

  plan.in_bank = Balance.of(plan.in_bank + pledge.held)
    else fail Refusal { reason: "That would put more in the bank than this page can hold." }

  plan.pledges[at] = Pledge { ..pledge, purpose: :fund, held: 0 }
}

// The same, for the pledge with this id, unless another tab has removed it.
pub fn make_for(edit plan: Plan, id: Int, girl: Int?) {
  redirect(edit plan, plan.pledges.find_where(pledge => pledge.id == id) else return, girl)
}
