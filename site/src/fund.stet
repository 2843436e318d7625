// The plan that's open, which is saved in the browser, and the figures that follow from it.
import locale
import storage
import ./rules/plan { CalendarYear }
import ./rules/projection { project, tightest }
import ./rules/sample { sample_plan }

// A clock that's far out is no reason to show nothing.
fn calendar_year() -> CalendarYear {
  (locale.local_date(Clock.now())?.year else 0).clamp(2020, 2150)
}

var opened_in = calendar_year()

live saved = storage.slot("promise-planner", sample_plan(@opened_in))

pub live plan = @saved.value
pub live years_promised = @plan.years_promised()

// There's one spare year, in which a last grade can be repeated.
pub live projected = project(@plan, @years_promised + 1)

pub live tightest_year = tightest(@projected.years[..@years_promised])
