// What each kind of entry does to a scholar's row.
import ./course { Course, SchoolId }
import ./effects {
  can_clear, can_pause, can_repeat, can_return_in, can_transfer, is_cleared, is_paused, is_repeated,
  is_resumed, is_transferred, keeps_later_grades, keeps_other_schools, keeps_promise, latest_class,
  skips_no_grade,
}
import ./grades { Grade }
import ./path { Path }
import ./prices { Prices }
import ./refusals { Refusal }

pub type Entry = pause | repeat | transfer(SchoolId?) | grade(Grade) | clear

// Returns her path once `entry` has been made in the cell for `year`.
pub fn reshaped(path: Path, prices: Prices, year: Size, entry: Entry) -> Path {
  claim terminates
  claim if succeeds { keeps_promise(path, result, year) }
  claim if succeeds and (year != path.starts or path.was_paused or entry is not :grade(_)) {
    skips_no_grade(path, result)
  }

  claim if succeeds and entry is not :grade(_) { keeps_other_schools(path, result, prices, year) }
  claim if succeeds and entry is :pause { is_paused(path, result, year) }
  claim if entry is :pause { succeeds == can_pause(path, year) }
  claim if succeeds and entry is :repeat { is_repeated(path, result, year) }
  claim if entry is :repeat { succeeds == can_repeat(path, year) }
  claim if succeeds and entry is :transfer(school) {
    is_transferred(path, result, prices, year, school)
  }

  claim if entry is :transfer(school) { succeeds == can_transfer(path, prices, year, school) }
  claim if succeeds and entry is :grade(grade) { result.slot_in(year).class()?.grade == grade }
  claim if succeeds and entry is :grade(grade) { keeps_later_grades(path, result, grade) }
  claim if entry is :grade(grade) and grade == latest_class(path, year)?.grade {
    succeeds == can_repeat(path, year) and (fails or is_repeated(path, result, year))
  }

  claim if entry is :grade(grade) and path.follows_pause(year) {
    succeeds == can_return_in(path, year, grade)
  }

  claim if succeeds and entry is :clear { is_cleared(path, result, prices, year) }
  claim if entry is :clear { succeeds == can_clear(path, year) }
  claim if entry is :clear and path.slot_in(year) is :paused {
    succeeds and is_resumed(path, result, year)
  }

  var changed = path
  match entry {
    :pause => pause(edit changed, year)
    :repeat => repeat(edit changed, year)
    :transfer(school) => transfer(edit changed, prices, year, school)
    :grade(grade) => set_grade(edit changed, year, grade)
    :clear => clear(edit changed, prices, year)
  }

  changed
}

fn refuse(reason: Str) -> never { fail Refusal { reason } }

fn check_enrolled(path: Path, year: Size) {
  if year < path.starts { refuse("She won't have started by then.") }
  if path.slot_in(year) is not :finished { return }
  if path.course.graduates() { refuse("She will have finished by then.") }
  refuse("Her support will have ended by then.")
}

// A class can also be added in the year straight after her last, as when she retakes Form 6.
fn place_for_class(path: Path, year: Size) -> Size {
  claim succeeds == (year >= path.starts and (year == 0 or path.slot_in(year - 1) is not :finished))
  claim if succeeds {
    result == path.years_in_school(year) and result <= path.course.classes.size
  }

  if year != path.length() { check_enrolled(path, year) }
  path.years_in_school(year)
}

// Changing her course from one year's class onward leaves the years before it alone.
proof fn earlier_years_stay(before: Path, after: Path, year: Size) {
  spec at = before.years_in_school(year)

  require identical(after, Path { ..before, course: after.course })
  require year == 0 or before.slot_in(year - 1) is not :finished
  require at <= before.course.classes.size and at < after.course.classes.size
  require every index in 0..at { after.course.classes[index] == before.course.classes[index] }

  claim every earlier in 0..year { after.slot_in(earlier) == before.slot_in(earlier) }
}

// She's in school in `year`, whether or not it was paused.
fn attend(edit path: Path, year: Size) {
  require year >= path.starts and path.years_in_school(year) < path.course.classes.size
  claim identical(path, Path { ..old path, pauses: path.pauses })
  claim path.slot_in(year) == :studying(path.course.classes[(old path).years_in_school(year)])
  claim every earlier in 0..year { path.slot_in(earlier) == (old path).slot_in(earlier) }
  claim every other: Size {
    other == year
      or path.slot_in(other) is :finished
      or path.pauses.has(other) == (old path).pauses.has(other)
  }

  path.drop_pause(year)
  path.forget_late_pauses()
}

fn pause(edit path: Path, year: Size) {
  claim succeeds == can_pause(old path, year)
  claim if succeeds { is_paused(old path, path, year) }
  claim if succeeds { keeps_promise(old path, path, year) }

  path.forget_late_pauses()
  check_enrolled(path, year)
  if path.slot_in(year) is :studying(_) { path.pause(year) }
}

fn repeat(edit path: Path, year: Size) {
  claim succeeds == can_repeat(old path, year)
  claim if succeeds { is_repeated(old path, path, year) }
  claim if succeeds { keeps_promise(old path, path, year) }

  path.forget_late_pauses()
  at = place_for_class(path, year)
  if path.course.class_before(at) is none {
    refuse(
      "No earlier class of hers is on record. Type her grade and then her school, beside her name."
    )
  }

  spec start = path
  if not path.course.is_repeat(at) { path.course.repeat(at) }
  proof earlier_years_stay(start, path, year)
  attend(edit path, year)
}

// A class that's still to be placed may be down for a school that only teaches her later grades.
// Her row shows a transfer where those begin, so the move stops there.
fn move(edit course: Course, prices: Prices, at: Size, school: SchoolId?) {
  years_unplaced = course.classes[at..].find_where(class => prices.school_for(class) is not none)
  if years_unplaced is some(years) and years > 0 {
    course.transfer(at, school, end: at + years)
  } else {
    course.transfer(at, school)
  }
}

// In a paused year, this chooses the school that she comes back to.
fn transfer(edit path: Path, prices: Prices, year: Size, id: SchoolId?) {
  claim succeeds == can_transfer(old path, prices, year, id)
  claim if succeeds { is_transferred(old path, path, prices, year, id) }
  claim if succeeds { keeps_promise(old path, path, year) }

  check_enrolled(path, year)
  at = path.years_in_school(year)
  grade = path.course.classes[at].grade
  if prices.school(id) is some(school) and not school.offers(grade) {
    refuse("{school.name} doesn't teach {grade.label}.")
  }

  if prices.school_for(path.course.classes[at])?.id != id { move(edit path.course, prices, at, id) }
}

// `at` is the place in her course that she comes back to.
fn check_return(course: Course, at: Size, grade: Grade) {
  due = course.classes[at].grade
  latest = course.class_before(at)?.grade
  is_allowed = if latest is some(earlier) { grade.can_follow(earlier) } else { grade == due }
  if not is_allowed {
    refuse(
      "After her pause she's due to take {due.label}. Her grade is corrected in the Grade column."
    )
  }
}

fn set_grade(edit path: Path, year: Size, grade: Grade) {
  claim if (old path).follows_pause(year) { succeeds == can_return_in(old path, year, grade) }
  claim if succeeds and (year != (old path).starts or (old path).was_paused) {
    skips_no_grade(old path, path)
  }

  claim if grade == latest_class(old path, year)?.grade {
    succeeds == can_repeat(old path, year) and (fails or is_repeated(old path, path, year))
  }

  claim if succeeds { path.slot_in(year).class()?.grade == grade }
  claim if succeeds { keeps_later_grades(old path, path, grade) }
  claim if succeeds { keeps_promise(old path, path, year) }

  path.forget_late_pauses()
  at = place_for_class(path, year)
  if grade == path.course.class_before(at)?.grade { return repeat(edit path, year) }
  if path.follows_pause(year) { check_return(path.course, at, grade) }
  spec start = path
  if at == 0 {
    path.course.start_in(grade)
  } else {
    before = path.course.classes[at - 1].grade
    if not grade.can_follow(before) {
      refuse("{grade.label} can't come straight after {before.label}.")
    }

    while path.course.is_repeat(at) {
      invariant path.course.last().grade == start.course.last().grade
      invariant at <= path.course.classes.size <= start.course.classes.size
      invariant every index, class in start.course.classes {
        dropped = start.course.classes.size - path.course.classes.size
        if index < at {
          path.course.classes[index] == class
        } else if index < at + dropped {
          class.grade == before
        } else {
          path.course.classes[index - dropped] == class
        }
      }

      path.course.drop_repeat(at)
    }

    if at == path.course.classes.size { path.course.end_in(grade) }
  }

  proof earlier_years_stay(start, path, year)
  attend(edit path, year)
}

// The entry that clearing a cell would take back. A cell with two loses its repeat first.
pub fn entry_in(path: Path, year: Size) -> Entry? {
  at = path.years_in_school(year)
  match path.slot_in(year) {
    :paused => :pause
    :studying(_) if path.course.is_repeat(at) => :repeat
    :studying(class) if path.course.is_transfer(at) => :transfer(class.school)
    else => none
  }
}

fn clear(edit path: Path, prices: Prices, year: Size) {
  claim succeeds == can_clear(old path, year)
  claim if (old path).slot_in(year) is :paused { is_resumed(old path, path, year) }
  claim keeps_promise(old path, path, year)
  claim keeps_other_schools(old path, path, prices, year)
  claim if succeeds { is_cleared(old path, path, prices, year) }

  at = path.years_in_school(year)
  match entry_in(path, year) {
    some(:pause) => path.drop_pause(year)
    some(:repeat) if path.course.classes.size == 1 => refuse(
      "This repeat is her only year left. If she has finished, pick her name and remove her."
    )
    some(:repeat) => path.course.drop_repeat(at)
    some(:transfer(_)) =>
      move(edit path.course, prices, at, copy path.course.classes[at - 1].school)
    else => return
  }

  path.forget_late_pauses()
}

// Corrects the grade of her next class, even if she's away until then. The grade of the class
// that's on record repeats that class, and a change to any other forgets it.
pub fn regraded(path: Path, grade: Grade) -> Path {
  claim terminates
  claim if succeeds { keeps_later_grades(path, result, grade) }
  claim if succeeds and path.first_year_in_school() returns year {
    result.slot_in(year).class()?.grade == grade and keeps_promise(path, result, year)
  }

  spec is_again = grade == path.course.previous?.grade
  claim if succeeds {
    result.course.previous
      == if is_again or grade == path.course.first().grade { path.course.previous } else { none }
  }

  claim if succeeds and is_again and path.first_year_in_school() returns year {
    is_repeated(path, result, year)
  }

  var changed = path
  changed.forget_late_pauses()
  if grade != path.course.first().grade {
    if grade == path.course.previous?.grade {
      changed.course.repeat(0)
    } else {
      changed.course.forget_previous()
      changed.course.start_in(grade)
    }
  }

  changed.forget_late_pauses()
  changed
}

// Changes the grade that her promise runs through.
pub fn promised_through(path: Path, grade: Grade) -> Path {
  claim terminates
  claim if succeeds { result.course.last().grade == grade }

  // Up to that grade, each of her years in school stays as it was.
  claim every year: Size {
    if succeeds and path.slot_in(year) is :studying(class) and Int(class.grade) <= Int(grade) {
      result.slot_in(year) == path.slot_in(year)
    }
  }

  if grade.is_before(path.course.first().grade) { refuse("She's already past {grade.label}.") }
  var changed = path
  changed.forget_late_pauses()
  changed.course.end_in(grade)
  changed.forget_late_pauses()
  changed
}
