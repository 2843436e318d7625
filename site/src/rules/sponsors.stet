// What the sponsors of named girls pay each year, and what they hold at its end.
import ./earmarks { held_by, paid_by }
import ./plan { Plan, Purpose }
import ./projection { Projection, Row }

// One pledge's year. Both are 0 if it's for the whole fund.
pub data Share { paid: Int, held: Int }

// For each year, a share for each pledge. `rows` are the scholars' own, and say what they cost.
pub fn share_out(plan: Plan, rows: [Row], years: Size) -> List<List<Share>> {
  claim result.size == years
  claim every year, shares in result {
    shares.size == plan.pledges.size and every at, share in shares {
      share.paid == paid_by(plan, at, year) and share.held == held_by(plan, at, year + 1)
    }
  }

  girls = plan.pledges.map(pledge => row_for(plan, pledge.purpose))
  var found = List<List<Share>>(), held = plan.pledges.map(pledge => Int(pledge.held))
  for year in 0..years {
    shares = shares_in(plan, rows, girls, held, year)
    held = shares.map(share => share.held)
    found.push(shares)
  }

  found
}

// The place in the plan of the girl that a pledge is for.
pub fn row_for(plan: Plan, purpose: Purpose) -> Size? {
  :scholar(id) = purpose else return none
  plan.scholars.find_where(scholar => scholar.id == id)
}

// `girls` has the row that each pledge is for, and `held` what it has as the year begins.
fn shares_in(plan: Plan, rows: [Row], girls: [Size?], held: [Int], year: Size) -> List<Share> {
  var shares = List<Share>(), owed = rows.map(row => row.cells[year].cost.total)
  for at, pledge in plan.pledges {
    var share = Share { paid: 0, held: held[at] }
    if girls[at] is some(girl) and rows[girl].cells[year].slot is :studying(_) {
      available = held[at] + pledge.gives_in(plan.this_year + year)
      paid = min(available, owed[girl])
      owed[girl] -= paid
      share = Share { paid, held: available - paid }
    }

    shares.push(share)
  }

  shares
}

pub data Payment { donor: Text, paid: Int }

// Who pays for one of her years. Her sponsors are in the order in which they pay.
pub data Payers { sponsors: List<Payment>, fund: Int }

pub fn payers(plan: Plan, projected: Projection, row: Row, year: Size) -> Payers {
  var sponsors = List<Payment>()
  for at, pledge in plan.pledges {
    if pledge.purpose == :scholar(row.scholar.id) {
      sponsors.push(Payment { donor: pledge.donor, paid: projected.shares[year][at].paid })
    }
  }

  Payers { fund: row.cells[year].cost.total - sponsors.sum(payment => payment.paid), sponsors }
}

// What a pledge pays over all these years, and what it holds after the last.
pub fn outcome(projected: Projection, at: Size) -> Share {
  years = projected.shares
  Share { paid: years.sum(shares => shares[at].paid), held: years[years.size - 1][at].held }
}
