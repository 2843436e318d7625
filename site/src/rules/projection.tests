import ./examples { scholar, small_plan, town }
import ./plan { Pledge }

fn costs(row: Row) -> List<Int> { row.cells.map(cell => cell.cost.total) }

test "each cell has her school's fees and boarding, and that grade's exam" {
  projected = project(small_plan(), 5)
  expect costs(projected.rows[0]) == [1500, 1540, 1500, 1560, 0]
  expect projected.years[1].cost == Cost(fees: 2200, boarding: 1300, exam: 40)
  expect projected.years.map(year => year.left) == [2160, 1620, 1060, 2500, 2500]
  expect tightest(projected.years) == 2
}

test "the years after she outgrows her school are priced at the estimates" {
  plan = Plan { ..small_plan(), scholars: [scholar(1, "Zawadi", :std7, town)] }
  expect plan.years_promised() == 7
  expect costs(project(plan, 7).rows[0]) == [107, 900, 920, 900, 940, 2000, 2060]
}

test "each price rises on last year's, rounded up to the shilling" {
  var plan = small_plan()
  plan.prices.yearly_rise = 7
  cells = project(plan, 4).rows[0].cells
  expect cells.map(cell => cell.cost.fees) == [1000, 1070, 1145, 1226]
  expect cells.map(cell => cell.cost.boarding) == [500, 535, 573, 614]
  expect cells.map(cell => cell.cost.exam) == [0, 43, 0, 75]
}

test "a pledge counts from its first year to its last, unless it's switched off" {
  var plan = small_plan()
  plan.pledges = [
    Pledge { id: 1, donor: "Ended", amount: 1, first: 2020, last: 2026 },
    Pledge { id: 2, donor: "Later", amount: 20, first: 2028, last: 2029 },
    Pledge { id: 3, donor: "Unsure", amount: 300, first: 2027, last: 2030, is_counted: false },
  ]
  expect project(plan, 4).years.map(year => year.pledged) == [0, 20, 20, 0]
}

test "a fund with no scholars still has this year" {
  plan = Plan { ..small_plan(), scholars: [] }
  expect project(plan, plan.years_promised()).years.map(year => year.left) == [4000]
}

test "a year that ends with just the cushion isn't short" {
  years = project(small_plan(), 4).years
  expect [1060, 1061, 1621].map(cushion => first_short(years, cushion)) == [none, 2, 1]
}
