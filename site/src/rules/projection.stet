// The figures that the page shows: a row for each scholar, and the totals under each year.
import ./earmarks { held_after, sponsored_in }
import ./path { Slot }
import ./plan { Plan, Scholar, cost_of, only_grows }
import ./prices { Cost, Prices }
import ./sponsors { Share, are_due, share_out }

pub data Cell { slot: Slot, cost: Cost }

pub data Row { scholar: Scholar, cells: List<Cell> }

// `cost` is for all the scholars together, and `sponsored` is the part that their sponsors pay. At
// the year's end, `left` is the fund's own money, and `held` is the sponsors'.
pub data YearTotals { cost: Cost, sponsored: Int, pledged: Int, left: Int, held: Int }

// `shares` has a list for each year, with a share for each of the plan's pledges.
pub data Projection { rows: List<Row>, years: List<YearTotals>, shares: List<List<Share>> }

pub fn Row.total(self) -> Int { @cells.sum(cell => cell.cost.total) }

fn project_row(scholar: Scholar, prices: Prices, years: Size) -> Row {
  claim result.scholar == scholar and result.cells.size == years
  claim every year, cell in result.cells {
    cell.slot == scholar.path.slot_in(year) and cell.cost.is_due(prices, cell.slot, year)
  }

  cells = List.filled_by(years, year => {
    slot = scholar.path.slot_in(year)
    Cell { slot, cost: prices.cost(slot, year) }
  })

  Row { scholar, cells }
}

fn add_up(rows: [Row], year: Size) -> Cost {
  require every row in rows { year < row.cells.size }
  claim result.total == rows.sum(row => row.cells[year].cost.total)
  claim result.fees == rows.sum(row => row.cells[year].cost.fees)
  claim result.boarding == rows.sum(row => row.cells[year].cost.boarding)
  claim result.exam == rows.sum(row => row.cells[year].cost.exam)

  var sum = Cost()
  for row in rows { sum = sum.plus(row.cells[year].cost) }
  sum
}

pub fn project(plan: Plan, years: Size) -> Projection {
  claim result.rows.size == plan.scholars.size and result.years.size == years
  claim every at, row in result.rows {
    row.scholar == plan.scholars[at] and row.cells.size == years
  }

  claim every row in result.rows {
    every year, cell in row.cells {
      cell.slot == row.scholar.path.slot_in(year)
        and cell.cost.total == cost_of(plan.prices, row.scholar.path, year)
        and cell.cost.is_due(plan.prices, cell.slot, year)
    }
  }

  // Each year's total is the sum of the cells above it, to the shilling.
  claim every year, totals in result.years {
    totals.cost.total == result.rows.sum(row => row.cells[year].cost.total)
  }

  // So are its fees, its boarding and its exams.
  claim every year, totals in result.years {
    totals.cost.fees == result.rows.sum(row => row.cells[year].cost.fees)
      and totals.cost.boarding == result.rows.sum(row => row.cells[year].cost.boarding)
      and totals.cost.exam == result.rows.sum(row => row.cells[year].cost.exam)
  }

  claim every year, totals in result.years {
    totals.cost.total == plan.spent_in(year)
      and totals.pledged == plan.given_in(year)
      and totals.left == plan.left_after(year + 1)
      and totals.sponsored == sponsored_in(plan, year)
      and totals.held == held_after(plan, year + 1)
  }

  claim result.shares.size == years
  claim every year, shares in result.shares { are_due(shares, plan, year) }

  rows = plan.scholars.map(scholar => project_row(scholar, plan.prices, years))
  shares = share_out(plan, rows, years)
  var totals = List<YearTotals>(), left: Int = plan.in_bank
  for year in 0..years {
    invariant totals.size == year and left == plan.left_after(year)

    prove rows.sum(row => row.cells[year].cost.total) == plan.spent_in(year)

    (cost, pledged) = (add_up(rows, year), plan.pledged_in(year))
    sponsored = shares[year].sum(share => share.paid)
    held = shares[year].sum(share => share.held)
    left += pledged - (cost.total - sponsored)
    totals.push(YearTotals { cost, sponsored, pledged, left, held })
  }

  Projection { rows, years: totals, shares }
}

// The year that ends with the least money, or the first of them if several tie.
pub fn tightest(years: [YearTotals]) -> Size {
  require not years.is_empty()
  claim result < years.size
  claim every year in years { years[result].left <= year.left }
  claim every earlier in 0..result { years[earlier].left > years[result].left }

  var found: Size = 0
  for at, year in years {
    if year.left < years[found].left { found = at }
  }

  found
}

// The first of these years that ends below the cushion.
pub fn first_short(years: [YearTotals], cushion: Int) -> Size? {
  claim (result is none) == every year in years { year.left >= cushion }
  claim if result is some(at) {
    at < years.size
      and years[at].left < cushion
      and every earlier in 0..at { years[earlier].left >= cushion }
  }

  years.find_where(year => year.left < cushion)
}

// The page looks no further than the last graduation, and misses nothing by that.
pub proof fn no_later_year_is_worse(plan: Plan, shown: [YearTotals], promised: Size, years: Size) {
  // `years_promised` and `project` claim these.
  require 1 <= promised <= shown.size
  require every scholar in plan.scholars {
    every year: Size { year < promised or scholar.path.slot_in(year) is :finished }
  }

  require every year, totals in shown { totals.left == plan.left_after(year + 1) }

  claim years == 0 or shown[tightest(shown[..promised])].left <= plan.left_after(years)
  claim years == 0
    or first_short(shown, plan.cushion) is not none
    or plan.left_after(years) >= plan.cushion

  // A later year ends with at least what the last graduation's year does.
  if years > promised { only_grows(plan, promised, years) }
}
