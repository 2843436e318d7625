// Moves the plan on to the next school year, without changing anything that it projects.
import ./path { Path }
import ./plan { Balance, CalendarYear, Plan, Scholar }
import ./prices { Price, Prices, Rates }
import ./projection { project }
import ./reading { Refusal }

// It's none if this is her last year.
fn path_a_year_on(path: Path) -> Path? {
  var course = path.course
  if path.slot_in(0) is :studying(_) { course = try course.after_first() }
  Path {
    course,
    starts: max(path.starts - 1, 0),
    pauses: path.pauses.filter(year => year > 0).map(year => Size(year - 1)),
  }
}

fn too_large() -> never {
  fail Refusal { reason: "Next year's figures are too large for this page." }
}

fn next_price(prices: Prices, price: Price) -> Price {
  Price.of(prices.risen(price, 1)) else too_large()
}

fn next_rates(prices: Prices, rates: Rates) -> Rates {
  Rates { fees: next_price(prices, rates.fees), boarding: next_price(prices, rates.boarding) }
}

fn prices_a_year_on(prices: Prices) -> Prices {
  var next = copy prices
  for edit school in next.schools { school.rates = next_rates(prices, school.rates) }
  for edit rates in next.estimates { rates = next_rates(prices, rates) }
  for edit fee in next.exam_fees { fee = next_price(prices, fee) }
  next
}

pub fn graduating(plan: Plan) -> List<Scholar> {
  plan.scholars.filter(scholar => path_a_year_on(scholar.path) is none)
}

pub fn a_year_on(plan: Plan) -> Plan {
  Plan {
    ..copy plan,
    this_year: CalendarYear.of(plan.this_year + 1) else too_large(),
    in_bank: Balance.of(project(plan, 1).years[0].left) else too_large(),
    scholars: plan.scholars.filter_map(scholar => Scholar {
      ..scholar,
      path: try path_a_year_on(scholar.path),
    }),
    prices: prices_a_year_on(plan.prices),
  }
}
