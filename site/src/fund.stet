// The plan that's open, which is saved in the browser, and the figures that follow from it.
import locale
import storage
import extra/undo
import widgets/toasts
import ./rules/course { TooLong, max_classes }
import ./rules/intake { PlaceCount }
import ./rules/naming { Line, Offer, promise }
import ./rules/path { max_pauses }
import ./rules/plan { CalendarYear, Plan }
import ./rules/proposal { Entrants, propose }
import ./rules/projection { first_short, project, tightest }
import ./rules/refusals { Refusal }
import ./rules/sample { sample_plan }
import ./rules/saved_plans { has_usable_ids, read_plan }

pub const plan_key = "promise-planner"

// A clock that's far out is no reason to show nothing.
fn calendar_year() -> CalendarYear {
  (locale.local_date(Clock.now())?.year else 0).clamp(2020, 2150)
}

pub var opened_in = calendar_year()

pub var history = undo.History<Plan>.new(max_steps: 100)

// Earlier versions of the page kept the plan here, where a crash could lose the latest changes.
// It's only read, and stands in until the first change.
live saved_before = storage.slot(plan_key, sample_plan(@opened_in), from_text: read_plan)

// The history is dropped when another tab saves, or Undo would erase that tab's work.
live saved = storage.slot(
  plan_key,
  @saved_before.value,
  from_text: read_plan,
  area: :unsent,
  on.outside_change: @history.clear(),
)

pub live plan = @saved.value

pub live is_unreadable =
  @saved.is_unreadable or (@saved.found is none and @saved_before.is_unreadable)

pub live has_sponsors = @plan.has_sponsors()
pub live sponsored_ids = Set.of(@plan.sponsored_ids())

pub live years_promised = @plan.years_promised()

// Who the new scholars would be is only a question that's being asked, so it's no step of Undo.
live asked = storage.slot("promise-planner-intake", Entrants {})
var wanted: PlaceCount? = none

pub live entrants = @asked.value
pub live intake_path = @entrants.path(@plan.prices)
pub live proposal = propose(@plan, @intake_path, @wanted)

pub live years_ahead = if @proposal.count > 0 { @proposal.years.size } else { @years_promised }

// There's always a year after the last graduation, in which a last grade can be repeated.
pub live projected = project(@plan, max(@years_ahead, @years_promised + 1))

pub live tightest_year = tightest(@projected.years[..@years_promised])
pub live first_short_year = first_short(@projected.years, @plan.cushion)

pub fn plan_for(others: Entrants) {
  @asked.set(others)
  @wanted = none
}

// The intake's school is kept by its id, so this is called when that id may mean another school.
pub fn unplace_intake() { plan_for(Entrants { ..@entrants, school: none }) }

pub fn want(count: PlaceCount) { @wanted = count }

// Nobody is proposed afterward, so that a second press can't make more promises.
pub fn promise_places(promised: Entrants, lines: [Line], shown: [Offer]) -> Text? {
  problem = change(it => promise(edit it, promised, lines, shown))
  if problem is none { @wanted = 0 }
  problem
}

// Makes a change as one step of Undo. If it's refused, nothing changes, and this returns why.
pub fn change(make_change: fn(edit Plan) fails Refusal | TooLong) -> ignorable Text? {
  @saved.read_again()
  var changed = copy @plan
  make_change(edit changed) catch failure {
    return match failure {
      Refusal(refusal) => refusal.reason
      TooLong(_) => "A row can have at most {max_classes} years of school and {max_pauses} pauses."
    }
  }

  // A backup that was edited by hand can leave no id for the next scholar, pledge or school.
  if not has_usable_ids(changed) {
    return "This plan has run out of ids, so nothing more can be added."
  }

  if changed != @plan {
    @history.record(copy @plan)
    @saved.set(changed)
  }

  none
}

// The same, where there's no form to show a refusal in. It returns whether the change went through.
pub fn change_or_warn(make_change: fn(edit Plan) fails Refusal | TooLong) -> ignorable Bool {
  reason = change(make_change) else return true
  toasts.show(reason, kind: :warning)
  false
}

pub fn step_back() {
  @saved.read_again()
  var earlier = copy @plan
  if @history.undo(edit earlier) { @saved.set(earlier) }
}

pub fn step_forward() {
  @saved.read_again()
  var later = copy @plan
  if @history.redo(edit later) { @saved.set(later) }
}
