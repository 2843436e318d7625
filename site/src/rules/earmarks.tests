// Compares the sponsors' figures with a plain model, after each of a run of drawn changes.
import ./enrolling { enroll }
import ./examples { hill, small_plan }
import ./new_year { a_year_on }
import ./plan { Pledge }
import ./pledging { in_all, redirect, remove_scholar }
import ./projection { project }
import ./reshaping { Entry, reshaped }

const years = 12

type Few = Size where it < 4
type Modest = Int where 0 <= it <= 3000

type Step =
  | sponsor(girl: Few, amount: Modest, wait: Few, more_years: Few?, held: Modest)
  | switch(pledge: Few)
  | give_to(pledge: Few, girl: Few?)
  | enter(girl: Few, year: Few, entry: Entry)
  | remove(girl: Few)
  | add(starts: Few)
  | move_on

// A step that's refused, or that names nobody, changes nothing.
fn take_step(edit plan: Plan, step: Step) {
  match step {
    :sponsor(girl, amount, wait, more_years, held) => {
      first = plan.this_year + wait - 1
      plan.pledges.push(Pledge {
        id: plan.pledges.size + 1,
        donor: "Donor",
        amount,
        first,
        last: more_years.map(more => first + more),
        purpose: :scholar(plan.scholars.get(girl)?.id else return),
        held,
      })
    }
    :switch(at) => if edit plan.pledges.get(at) is some(pledge) {
      pledge.is_counted = not pledge.is_counted
    }
    :give_to(at, girl) => if at < plan.pledges.size {
      redirect(edit plan, at, girl.map(id => Int(id))) catch _ { return }
    }
    :enter(girl, year, entry) => if girl < plan.scholars.size {
      edit path = plan.scholars[girl].path
      path = reshaped(path, plan.prices, year, entry) catch _ { return }
    }
    :remove(girl) => remove_scholar(edit plan, copy (plan.scholars.get(girl) else return))
    :add(starts) => {
      enroll(edit plan, "Girl {plan.next_scholar_id()}", :form4, hill) catch _ { return }
      plan.scholars[plan.scholars.size - 1].path.starts = starts
    }
    :move_on => plan = a_year_on(plan) catch _ { return }
  }
}

fn promised(pledge: Pledge, year: Int) -> Int {
  if not pledge.is_counted or year < pledge.first { return 0 }
  if pledge.last is some(last) and year > last { 0 } else { pledge.amount }
}

// It goes girl by girl, with a purse for each pledge.
fn expect_model(plan: Plan) {
  projected = project(plan, years)
  var purses = plan.pledges.map(pledge => Int(pledge.held))
  var left: Int = plan.in_bank, gifts = 0, costs = 0
  for year, totals in projected.years {
    var paid = List.filled(purses.size, 0)
    for pledge in plan.pledges {
      if pledge.purpose is not :fund { continue }
      left += promised(pledge, plan.this_year + year)
      gifts += promised(pledge, plan.this_year + year)
    }

    for girl in plan.scholars {
      if girl.path.slot_in(year) is not :studying(_) { continue }
      var bill = plan.prices.cost(girl.path.slot_in(year), year).total
      costs += bill
      for at, pledge in plan.pledges {
        if pledge.purpose != :scholar(girl.id) { continue }
        purses[at] += promised(pledge, plan.this_year + year)
        gifts += promised(pledge, plan.this_year + year)
        paid[at] = if purses[at] > bill { bill } else { purses[at] }
        purses[at] -= paid[at]
        bill -= paid[at]
      }

      left -= bill
    }

    expect projected.shares[year].map(share => share.paid) == paid
    expect projected.shares[year].map(share => share.held) == purses
    expect (totals.sponsored, totals.held, totals.left) == (paid.sum(), purses.sum(), left)
    expect in_all(plan) + gifts == costs + totals.left + totals.held
  }
}

test "sponsors pay as a plain model does, and moving on changes no later year" (steps: List<Step>) {
  var plan = small_plan()
  plan.prices.yearly_rise = 7
  take_step(edit plan, :sponsor(0, 900, 1, none, 800))
  for step in steps[..min(steps.size, 40)] {
    before = copy plan
    take_step(edit plan, step)
    expect_model(plan)
    expect plan.sponsored_ids().all(id => plan.scholars.any(girl => girl.id == id))
    if step is :give_to(_, _) | :remove(_) { expect in_all(plan) == in_all(before) }
    if plan.this_year > before.this_year {
      (was, now) = (project(before, years), project(plan, years - 1))
      expect now.years == was.years[1..] and now.shares == was.shares[1..]
    }
  }
}
