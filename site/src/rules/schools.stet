// Changes to the list of schools.
import ./course { SchoolId, max_classes }
import ./grades { Stage }
import ./names { checked_name, school_key }
import ./path { Path }
import ./plan { Plan, Scholar }
import ./prices { Prices, School }
import ./refusals { Refusal }
import ./typing { is_reserved }

fn is_taken(prices: Prices, name: Str) -> Bool {
  prices.schools.any(school => school_key(school.name) == school_key(name))
}

// It starts at the estimates, so that a school whose prices are forgotten isn't taken to be free.
pub fn new_school(prices: Prices) -> School {
  var id = (prices.schools.map(school => school.id).max() else 0) + 1
  while is_taken(prices, "School {id}") { id += 1 }
  School {
    id,
    name: "School {id}",
    teaches: :secondary,
    rates: prices.estimates[Int(Stage.o_level)],
  }
}

// A school is chosen by typing its name in a cell, so no name may mean anything else there.
pub fn renamed(school: School, prices: Prices, typed: Str) -> School {
  name = checked_name(typed)
  is_its_own = school_key(name) == school_key(school.name)
  if not is_its_own and is_taken(prices, name) {
    fail Refusal { reason: "There's already a school called {name}." }
  }

  if is_reserved(name) {
    fail Refusal { reason: "“{name}” means something else in the grid." }
  }

  School { ..school, name }
}

// How many scholars will spend at least a year there.
pub fn scholars_at(plan: Plan, id: SchoolId) -> Size {
  plan.scholars.count(
    scholar => scholar.path.course.classes.any(class => plan.prices.school_for(class)?.id == id)
  )
}

// Whether she has left the school in her first `done` classes and in any that's on record, and
// nothing else about her changed.
spec fn has_left(before: Scholar, after: Scholar, id: SchoolId, done: Int) -> Bool {
  classes = after.path.course.classes
  (was, now) = (before.path.course.previous, after.path.course.previous)
  identical(after, Scholar { ..before, path: Path { ..before.path, course: after.path.course } })
    and now?.grade == was?.grade
    and now?.school == (if was?.school == id { none } else { was?.school })
    and classes.size == before.path.course.classes.size
    and every at, class in before.path.course.classes {
      classes[at].grade == class.grade
        and if class.school == id {
          classes[at].school is none or (at >= done and classes[at].school == id)
        } else {
          classes[at].school == class.school
        }
    }
}

fn leave(edit scholar: Scholar, id: SchoolId) {
  claim has_left(old scholar, scholar, id, max_classes)

  if scholar.path.course.previous?.school == id { scholar.path.course.unplace_previous() }
  for at in 0..scholar.path.course.classes.size {
    invariant has_left(old scholar, scholar, id, at)

    if scholar.path.course.classes[at].school == id { scholar.path.course.transfer(at, none) }
  }
}

// Its scholars are left to be placed, and won't be sent to a later school that's given its id.
pub fn remove_school(edit plan: Plan, id: SchoolId) {
  claim plan.prices.schools == (old plan).prices.schools.filter(school => school.id != id)
  claim identical(plan.prices, Prices { ..(old plan).prices, schools: plan.prices.schools })
  claim identical(plan, Plan { ..old plan, scholars: plan.scholars, prices: plan.prices })
  claim plan.scholars.size == (old plan).scholars.size
  claim every at, scholar in plan.scholars {
    has_left((old plan).scholars[at], scholar, id, max_classes)
  }

  plan.prices.schools.retain(school => school.id != id)
  for edit scholar in plan.scholars { leave(edit scholar, id) }
}
