// What the sponsors of named girls pay each year, and what they hold at its end.
import ./earmarks { held_by, paid_by, unpaid }
import ./plan { Plan, Purpose, cost_of }
import ./projection { Projection, Row }

// One pledge's year. Both are 0 if it's for the whole fund.
pub data Share { paid: Int, held: Int }

// Whether there's a share for each pledge, and it's what earmarks.stet says for this year.
pub spec fn are_due(shares: [Share], plan: Plan, year: Size) -> Bool {
  shares.size == plan.pledges.size and every at, share in shares {
    share.paid == paid_by(plan, at, year) and share.held == held_by(plan, at, year + 1)
  }
}

// Whether these are the scholars' rows, with what each is doing and costs in this year.
spec fn are_priced(rows: [Row], plan: Plan, year: Size) -> Bool {
  rows.size == plan.scholars.size and every at, row in rows {
    path = plan.scholars[at].path
    year < row.cells.size
      and row.cells[year].slot == path.slot_in(year)
      and row.cells[year].cost.total == cost_of(plan.prices, path, year)
  }
}

// For each year, a share for each pledge.
pub fn share_out(plan: Plan, rows: [Row], years: Size) -> List<List<Share>> {
  proved require every year in 0..years { are_priced(rows, plan, year) }
  claim result.size == years
  claim every year, shares in result { are_due(shares, plan, year) }

  girls = plan.pledges.map(pledge => row_for(plan, pledge.purpose))
  var found = List<List<Share>>(), held = plan.pledges.map(pledge => Int(pledge.held))
  for year in 0..years {
    invariant found.size == year and held.size == plan.pledges.size

    shares = shares_in(plan, rows, girls, held, year)
    held = shares.map(share => share.held)
    found.push(shares)
  }

  found
}

// The place in the plan of the girl that a pledge is for.
pub fn row_for(plan: Plan, purpose: Purpose) -> Size? {
  claim result == plan.scholars.find_where(scholar => purpose == :scholar(scholar.id))

  :scholar(id) = purpose else return none
  plan.scholars.find_where(scholar => scholar.id == id)
}

// `girls` has the row that each pledge is for, and `held` what it has as the year begins.
fn shares_in(plan: Plan, rows: [Row], girls: [Size?], held: [Int], year: Size) -> List<Share> {
  proved require are_priced(rows, plan, year) and year < Size.largest()
  proved require girls.size == plan.pledges.size and held.size == plan.pledges.size
  proved require every at, pledge in plan.pledges {
    girls[at] == plan.scholars.find_where(scholar => pledge.purpose == :scholar(scholar.id))
      and held[at] == held_by(plan, at, year)
  }

  claim are_due(result, plan, year)

  var shares = List<Share>(), owed = rows.map(row => row.cells[year].cost.total)
  for at, pledge in plan.pledges {
    invariant shares.size == at and owed.size == rows.size
    invariant every done, share in shares {
      share.paid == paid_by(plan, done, year) and share.held == held_by(plan, done, year + 1)
    }

    invariant every other, girl in girls {
      if girl is some(row) {
        owed[row] == unpaid(plan, plan.pledges[other].purpose, at, year)
      }
    }

    var share = Share { paid: 0, held: held[at] }
    if girls[at] is some(girl) and rows[girl].cells[year].slot is :studying(_) {
      available = held[at] + pledge.gives_in(plan.this_year + year)
      paid = min(available, owed[girl])
      owed[girl] -= paid
      share = Share { paid, held: available - paid }
    }

    shares.push(share)
  }

  shares
}

pub data Payment { donor: Text, paid: Int }

// Who pays for one of her years. Her sponsors are in the order in which they pay.
pub data Payers { sponsors: List<Payment>, fund: Int }

pub fn payers(plan: Plan, projected: Projection, row: Row, year: Size) -> Payers {
  var sponsors = List<Payment>()
  for at, pledge in plan.pledges {
    if pledge.purpose == :scholar(row.scholar.id) {
      sponsors.push(Payment { donor: pledge.donor, paid: projected.shares[year][at].paid })
    }
  }

  Payers { fund: row.cells[year].cost.total - sponsors.sum(payment => payment.paid), sponsors }
}

// What a pledge pays over all these years, and what it holds after the last.
pub fn outcome(projected: Projection, at: Size) -> Share {
  years = projected.shares
  Share { paid: years.sum(shares => shares[at].paid), held: years[years.size - 1][at].held }
}

pub const whole_fund = "Whole fund"

// Whom a pledge is for, in the page's words.
pub fn purpose_label(plan: Plan, purpose: Purpose) -> Text {
  if purpose is :ended(name) { return "Ended: {name}" }
  if row_for(plan, purpose) is some(at) { plan.scholars[at].name } else { whole_fund }
}
