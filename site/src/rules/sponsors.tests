import ./course { Course }
import ./examples { asha, furaha, imani, naserian, sample_with, sponsor, subira }
import ./intake { largest_intake }
import ./path { Path }
import ./projection { project }
import ./reshaping { reshaped }

// These run from 2027 to 2034. `added` counts the pledges that come after the sample's own.
fn paid(plan: Plan, added: Size = 0) -> List<Int> {
  project(plan, 8).shares.map(shares => shares[4 + added].paid)
}

fn held(plan: Plan) -> List<Int> { project(plan, 8).years.map(year => year.held) }

fn left_in(plan: Plan, year: Int) -> Int { project(plan, 8).years[year - 2027].left }

fn intake(plan: Plan) -> Int {
  largest_intake(plan, Path { course: Course(:form1, :form6, none), starts: 1 })
}

test "what a sponsor doesn't spend is held for her, and makes no room for an intake" {
  plan = sample_with([sponsor("Amani", imani, 2_000_000, last: 2033)])
  expect paid(plan) == [295_000, 540_800, 594_880, 584_930, 666_822, 2_250_811, 2_404_113, 0]
  expect held(plan)
    == [1_705_000, 3_164_200, 4_569_320, 5_984_390, 7_317_568, 7_066_757, 6_662_644, 6_662_644]
  expect left_in(plan, 2031) == 19_627_562 and intake(plan) == 2
  expect project(plan, 8).years.map(year => (year.cost, year.pledged))
    == project(sample_with([]), 8).years.map(year => (year.cost, year.pledged))
}

test "a sponsor gives nothing in a pause, and follows her row until she finishes" {
  var plan = sample_with([sponsor("Amani", asha, 1_600_000)])
  expect paid(plan) == [1_550_000, 0, 1_650_000, 1_600_000, 1_600_000, 0, 0, 0]
  expect held(plan) == [50_000, 50_000, 0, 0, 0, 0, 0, 0]
  plan.scholars[3].path = reshaped(plan.scholars[3].path, plan.prices, 2, :repeat)
  expect paid(plan)[5..] == [1_600_000, 0, 0] and left_in(plan, 2031) == 23_401_460
}

test "a sponsor gives nothing before she starts" {
  var plan = sample_with([sponsor("Amani", furaha, 100, held: 7)])
  plan.scholars[4].path.starts = 2
  expect paid(plan) == [0, 0, 107, 100, 100, 100, 0, 0] and held(plan)[..3] == [7, 7, 0]
}

test "her sponsors pay in the order in which they were added" {
  plan = sample_with([
    sponsor("Amani", furaha, 1_000_000, last: 2028),
    sponsor("Bahati", furaha, 1_000_000),
  ])
  expect paid(plan)[..4] == [1_000_000, 1_000_000, 0, 0]
  expect paid(plan, added: 1)[..5] == [550_000, 664_000, 1_676_480, 1_109_520, 0]
  expect held(plan)[..4] == [450_000, 786_000, 109_520, 0]
}

test "what a sponsor already holds pays for her, even once it's switched off" {
  var plan = sample_with([sponsor("Amani", naserian, 1_000_000, held: 2_000_000)])
  expect paid(plan) == [1_550_000, 1_643_200, 1_676_480, 1_130_320, 1_000_000, 1_000_000, 0, 0]
  expect intake(plan) == 3
  plan.pledges[4].is_counted = false
  expect paid(plan) == [1_550_000, 450_000, 0, 0, 0, 0, 0, 0]
  expect left_in(plan, 2031) == 18_945_130 and intake(plan) == 2
}

test "a later gift never repays the fund for an earlier year" {
  plan = sample_with([sponsor("Amani", subira, 2_000_000, first: 2029)])
  expect paid(plan)[..3] == [0, 0, 1_708_928]
  expect held(plan)[2] == 291_072 and held(plan)[7] == 765_427
  expect left_in(plan, 2028) == 28_286_000 and left_in(plan, 2031) == 22_269_374
}
