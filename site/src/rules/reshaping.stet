// What each kind of entry does to a scholar's row.
import ./course { SchoolId }
import ./effects { can_pause, can_repeat, can_transfer, is_paused, is_repeated, is_transferred }
import ./grades { Grade }
import ./path { Path }
import ./prices { Prices }
import ./reading { Refusal }

pub type Entry = pause | repeat | transfer(SchoolId?) | grade(Grade) | clear

// Returns her path once `entry` has been made in the cell for `year`.
pub fn reshaped(path: Path, prices: Prices, year: Size, entry: Entry) -> Path {
  claim if succeeds and entry is :pause { is_paused(path, result, year) }
  claim if entry is :pause { succeeds == can_pause(path, year) }
  claim if succeeds and entry is :repeat { is_repeated(path, result, year) }
  claim if entry is :repeat { succeeds == can_repeat(path, year) }
  claim if succeeds and entry is :transfer(school) {
    is_transferred(path, result, prices, year, school)
  }

  claim if entry is :transfer(school) { succeeds == can_transfer(path, prices, year, school) }

  // A backup may hold a pause beyond her graduation, which a longer row would bring into view.
  var changed = path
  changed.forget_late_pauses()
  match entry {
    :pause => pause(edit changed, year)
    :repeat => repeat(edit changed, year)
    :transfer(school) => transfer(edit changed, prices, year, school)
    :grade(grade) => set_grade(edit changed, year, grade)
    :clear => clear(edit changed, year)
  }

  changed
}

fn refuse(reason: Str) -> never { fail Refusal { reason } }

fn check_enrolled(path: Path, year: Size) {
  if year < path.starts { refuse("She won't have started by then.") }
  if path.slot_in(year) is :finished { refuse("She will have finished by then.") }
}

// A class can also be added in the year straight after her last, as when she retakes Form 6.
fn place_for_class(path: Path, year: Size) -> Size {
  claim succeeds == (year >= path.starts and (year == 0 or path.slot_in(year - 1) is not :finished))
  claim if succeeds {
    result == path.years_in_school(year) and result <= path.course.classes.size
  }

  if year != path.length() { check_enrolled(path, year) }
  path.years_in_school(year)
}

fn pause(edit path: Path, year: Size) {
  check_enrolled(path, year)
  if path.slot_in(year) is :studying(_) { path.pause(year) }
}

fn repeat(edit path: Path, year: Size) {
  claim succeeds == can_repeat(old path, year)
  claim if succeeds { is_repeated(old path, path, year) }

  at = place_for_class(path, year)
  if at == 0 {
    refuse("This is her first year here. Type the grade that she's in.")
  }

  if not path.course.is_repeat(at) { path.course.repeat(at) }
  path.drop_pause(year)
  path.forget_late_pauses()
}

// In a paused year, this chooses the school that she comes back to.
fn transfer(edit path: Path, prices: Prices, year: Size, id: SchoolId?) {
  claim succeeds == can_transfer(old path, prices, year, id)
  claim if succeeds { is_transferred(old path, path, prices, year, id) }

  check_enrolled(path, year)
  at = path.years_in_school(year)
  grade = path.course.classes[at].grade
  if prices.school(id) is some(school) and not school.offers(grade) {
    refuse("{school.name} doesn't teach {grade.label}.")
  }

  if prices.school_for(path.course.classes[at])?.id != id { path.course.transfer(at, id) }
}

fn set_grade(edit path: Path, year: Size, grade: Grade) {
  at = place_for_class(path, year)
  if at == 0 {
    path.course.start_in(grade)
  } else {
    before = path.course.classes[at - 1].grade
    if grade == before { return repeat(edit path, year) }
    if not grade.can_follow(before) {
      refuse("{grade.label} can't come straight after {before.label}.")
    }

    while path.course.is_repeat(at) { path.course.drop_repeat(at) }
    if at == path.course.classes.size { path.course.end_in(grade) }
  }

  path.drop_pause(year)
  path.forget_late_pauses()
}

// The entry that clearing a cell would take back. A cell with two loses its repeat first.
pub fn entry_in(path: Path, year: Size) -> Entry? {
  at = path.years_in_school(year)
  match path.slot_in(year) {
    :paused => :pause
    :studying(_) if path.course.is_repeat(at) => :repeat
    :studying(class) if path.course.is_transfer(at) => :transfer(class.school)
    else => none
  }
}

fn clear(edit path: Path, year: Size) {
  at = path.years_in_school(year)
  match entry_in(path, year) {
    some(:pause) => path.drop_pause(year)
    some(:repeat) => path.course.drop_repeat(at)
    some(:transfer(_)) => path.course.transfer(at, copy path.course.classes[at - 1].school)
    else => return
  }

  path.forget_late_pauses()
}

// Changes the grade that her promise runs through.
pub fn promised_through(path: Path, grade: Grade) -> Path {
  if grade.is_before(path.course.first().grade) { refuse("She's already past {grade.label}.") }
  var changed = path
  changed.forget_late_pauses()
  changed.course.end_in(grade)
  changed.forget_late_pauses()
  changed
}
