// The changes that end a pledge, or move what it holds.
import ./plan { Balance, Plan, Pledge, Scholar, max_amount }
import ./reading { Refusal }

// What should be on the bank's statement as this year began.
pub fn in_all(plan: Plan) -> Int { plan.in_bank + plan.pledges.sum(pledge => Int(pledge.held)) }

// Her pledges end, and keep what they held as the year began.
pub fn remove_scholar(edit plan: Plan, girl: Scholar) {
  claim plan.scholars == (old plan).scholars.filter(scholar => scholar.id != girl.id)
  claim identical(plan, Plan { ..old plan, scholars: plan.scholars, pledges: plan.pledges })
  claim plan.pledges.size == (old plan).pledges.size
  claim every at, pledge in (old plan).pledges {
    is_hers = pledge.purpose == :scholar(girl.id)
    plan.pledges[at]
      == Pledge { ..pledge, purpose: if is_hers { :ended(girl.name) } else { pledge.purpose } }
  }

  plan.scholars.retain(scholar => scholar.id != girl.id)
  for edit pledge in plan.pledges {
    if pledge.purpose == :scholar(girl.id) { pledge.purpose = :ended(girl.name) }
  }
}

// Makes a pledge for this girl, or for the whole fund if that's none. What it held goes with it.
pub fn redirect(edit plan: Plan, at: Size, girl: Int?) {
  require at < plan.pledges.size

  spec before = (old plan).pledges[at]
  claim fails == match girl {
    some(id) => every scholar in plan.scholars { scholar.id != id }
    none => before.last is none or (old plan).in_bank + before.held > max_amount
  }

  claim if fails { identical(plan, old plan) }
  claim identical(plan, Plan { ..old plan, in_bank: plan.in_bank, pledges: plan.pledges })
  claim plan.pledges.size == (old plan).pledges.size
  claim every other, pledge in (old plan).pledges { other == at or plan.pledges[other] == pledge }
  claim if succeeds {
    plan.pledges[at] == match girl {
      some(id) => Pledge { ..before, purpose: :scholar(id) }
      none => Pledge { ..before, purpose: :fund, held: 0 }
    }
  }

  // Not a shilling is made or lost.
  claim plan.in_bank == (old plan).in_bank + if succeeds and girl is none { before.held } else { 0 }
  claim in_all(plan) == in_all(old plan)

  pledge = copy plan.pledges[at]
  if girl is some(id) {
    if not plan.scholars.any(scholar => scholar.id == id) {
      fail Refusal { reason: "She's no longer in the grid." }
    }

    plan.pledges[at].purpose = :scholar(id)
    return
  }

  if pledge.last is none {
    fail Refusal {
      reason: "This pledge runs until she finishes. Choose a last year first, and then make it for the whole fund.",
    }
  }

  plan.in_bank = Balance.of(plan.in_bank + pledge.held)
    else fail Refusal { reason: "That would put more in the bank than this page can hold." }

  plan.pledges[at] = Pledge { ..pledge, purpose: :fund, held: 0 }
}

// Only a sponsor may hold money or have no last year, and another tab may just have changed it.
pub fn as_sponsor(pledge: Pledge) -> Pledge {
  if pledge.purpose is :fund {
    fail Refusal { reason: "That pledge is now for the whole fund." }
  }

  pledge
}
