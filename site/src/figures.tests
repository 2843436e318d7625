// No claim says what a view draws, or that the page passes the rules the right values. So these
// read the figures back, and compare them with a look far past everyone's graduation.
import json
import random
import test_tabs { BrowserTab, css }
import ./driving {
  amounts, costs, intake, open_with, pick, promise, saved_text, totals, type_in_cell,
}
import ./rules/course { Course }
import ./rules/examples { hill, lake, scholar, small_plan, sponsor }
import ./rules/new_year { a_year_on }
import ./rules/path { Path, Start }
import ./rules/plan { Plan, Pledge, Scholar, max_amount }
import ./rules/prices { Percent, Rates, max_price }
import ./rules/projection { project }
import ./rules/proposal { placeholder_names }
import ./rules/typing { typed_into }

with test_tabs

const far_ahead = 25

fn left_with(plan: Plan, intake_path: Path, count: Int) -> List<Int> {
  added = List.filled_by(count, at => Scholar { id: 1000 + at, name: "", path: intake_path })
  project(Plan { ..plan, scholars: plan.scholars + added }, far_ahead).years.map(year => year.left)
}

// It adds one scholar after another, until some year would be short.
fn most_affordable(plan: Plan, intake_path: Path) -> Int {
  var count = 0
  while left_with(plan, intake_path, count + 1).all(left => left >= plan.cushion) { count += 1 }
  count
}

fn written(amounts: [Int]) -> List<Text> { amounts.map(amount => amount.with_commas()) }

fn expect_grid(tab: BrowserTab, plan: Plan) {
  far = project(plan, far_ahead)
  for at, row in far.rows {
    in_school = row.cells.filter(cell => cell.slot is :studying(_))
    expect costs(tab, at + 1) == written(in_school.map(cell => cell.cost.total))
  }

  // Nothing is due in a year that the grid leaves out.
  shown = amounts(tab, "total")
  expect shown + List.filled(far_ahead - shown.size, 0) == far.years.map(year => year.cost.total)
  expect totals(tab, "left") == written(far.years[..shown.size].map(year => year.left))
  expect totals(tab, "pledged") == written(far.years[..shown.size].map(year => year.pledged))
  named = far.years[..if plan.has_sponsors() { shown.size } else { 0 }]
  expect totals(tab, "sponsored") == written(named.map(year => year.sponsored))
  expect totals(tab, "held") == written(named.map(year => year.held))
}

fn expect_outlook(tab: BrowserTab, plan: Plan, intake_path: Path) {
  left = left_with(plan, intake_path, 0)
  least = left.min() else 0
  expect tab.texts(css(".tightest-year .headline > *")) == [
    "{plan.this_year + (left.find(least) else 0)}",
    "TSh {least.abs().with_commas()} {if least < 0 { "short" } else { "left" }}",
  ]
  expect tab.count(css(".tightest-year.short")) == if least < plan.cushion { 1 } else { 0 }

  count = most_affordable(plan, intake_path)
  expect intake(tab) == "{count}"
  expect totals(tab, "proposed") == written(
    left_with(plan, intake_path, count)[..if count == 0 { 0 } else { totals(tab, "left").size }]
  )
  if least >= plan.cushion {
    over = left_with(plan, intake_path, count + 1)
    worst = over.min() else 0
    reason = tab.texts(css(".intake .reason"))[0]
    expect reason.contains(" TSh {(plan.cushion - worst).with_commas()} short")
    expect reason.ends_with(" in {plan.this_year + (over.find(worst) else 0)}.")
  }
}

table Word | typed: Str {
  pause    | "pause"
  repeat   | "repeat"
  to_hill  | "Hill Girls"
  to_lake  | "Lake Day"
}

type Step = enter(is_first: Bool, year: Size, word: Word) | start_in(Start) | promise | move_on

// Takes each step on the page and on a plain plan, and compares them after each one.
fn follow(in_bank: Int, cushion: Int, rise: Percent, steps: [Step], sponsors: [Pledge] = []) {
  var plan = Plan { ..small_plan(), in_bank, cushion }
  plan.prices.yearly_rise = rise
  plan.pledges.push(Pledge { id: 2, donor: "Late", amount: 2500, first: 2031, last: 2033 })
  for pledge in sponsors {
    plan.pledges.push(Pledge { ..pledge, id: plan.pledges.size + 1 })
  }

  var intake_path = Path { course: Course(:form1, :form6, lake), starts: 1 }
  tab = open_with(plan)
  tab.type("At", "Lake Day")
  for step in steps {
    match step {
      :enter(is_first, year, word) => {
        at = if is_first { 0 } else { plan.scholars.size - 1 }
        if plan.scholars.is_empty() or year >= totals(tab, "total").size { continue }
        type_in_cell(tab, at + 1, 4 + year, word.typed)
        tab.press("escape")
        plan.scholars[at] = typed_into(
          plan.scholars[at],
          plan.prices,
          :year(year),
          word.typed,
        ) catch _ {
          copy plan.scholars[at]
        }
      }
      :start_in(starts) => {
        tab.type("Starting in", "{plan.this_year + starts}")
        intake_path.starts = starts
      }
      :promise => {
        count = most_affordable(plan, intake_path)
        if count == 0 { continue }
        promise(tab, count)
        for name in placeholder_names(plan, count) {
          plan.scholars.push(Scholar { id: plan.next_scholar_id(), name, path: intake_path })
        }

        // Nobody is proposed after a promise, until the question is asked again.
        tab.reload()
      }
      :move_on => {
        pick(tab, "Move on to {plan.this_year + 1}…")
        tab.click("Move on")
        plan = a_year_on(plan)
      }
    }

    expect saved_text(tab) == json.encode(plan)
    expect_grid(tab, plan)
    expect_outlook(tab, plan, intake_path)
  }
}

test "the figures follow a pause, a promise, a new year and a repeat that the fund can't afford" {
  set_time_limit(120s)
  follow(20_000, 500, 7, [
    :enter(true, 1, :pause),
    :start_in(3),
    :promise,
    :move_on,
    :enter(false, 2, :to_hill),
    :enter(false, 3, :repeat),
    :enter(true, 0, :repeat),
  ])
}

test "the figures follow sponsors through a pause, a promise and the year that one's girl leaves" {
  set_time_limit(120s)
  follow(
    9000,
    500,
    7,
    [:enter(true, 1, :pause), :move_on, :move_on, :move_on, :start_in(0), :promise],
    sponsors: [sponsor("Amani", 1, 900, held: 700), sponsor("Bahati", 2, 5000)],
  )
}

// Each session takes seconds in Chromium, so there are only a few.
test "the figures follow random steps" {
  set_time_limit(240s)
  var rng = random.new(each(0..6)), steps = List<Step>()
  for _ in 0..8 {
    steps.push(match rng.below(8) {
      0 => :start_in(rng.below(4))
      1 => :promise
      2 => :move_on
      else => :enter(rng.below(2) == 0, rng.below(4), Word.all[rng.below(4)])
    })
  }

  follow(rng.below(20_000) - 1000, rng.below(2) * 300, rng.below(12), steps)
}

// The page's numbers are JavaScript's, which the other tests' small amounts don't strain.
test "the dearest and longest promises still add up to the shilling" {
  set_time_limit(120s)
  var plan = Plan { ..small_plan(), in_bank: -max_amount, cushion: max_amount }
  plan.prices.yearly_rise = 25
  plan.prices.schools[0].teaches = :everything
  plan.prices.schools[0].rates = Rates { fees: max_price, boarding: max_price - 1 }
  plan.prices.exam_fees = [max_price - 3; 5]
  var path = Path {
    course: Course(:std1, :form6, hill),
    starts: 3,
    pauses: List.filled_by(10, at => at + 3),
  }

  for _ in 0..7 { path.course.repeat(13) }
  plan.scholars = List.filled_by(500, id => Scholar { id, name: "Girl {id}", path })
  tab = open_with(plan)
  expect totals(tab, "total")[32..] == ["189,326,617,310,000", "0"]
  expect totals(tab, "left")[32] == "-906,554,713,985,500"
  expect totals(tab, "left") == written(project(plan, 34).years.map(year => year.left))
}

test "the largest sponsors' money is still held to the shilling" {
  set_time_limit(120s)
  var plan = Plan { ..small_plan(), pledges: [] }
  plan.scholars = List.filled_by(700, id => scholar(id, "Girl {id}", :std1, none))
  plan.pledges = List.filled_by(700, id => Pledge {
    ..sponsor("Donor", id, max_amount, held: max_amount - id % 2),
    id,
  })

  plan.pledges[0].held -= 1

  // Each girl costs 8,778 in all.
  tab = open_with(plan)
  expect totals(tab, "held")[13] == (700 * (14 * max_amount - 8778) - 351).with_commas()
}
