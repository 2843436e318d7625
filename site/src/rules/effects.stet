// What each kind of entry has to do to a row, for the claims to hold reshaping.stet and typing.stet
// to. Each compares her path `before` an entry in the cell for `year` with her path `after` it.
import ./charges { is_open_to }
import ./course { Class, Course, SchoolId, max_classes }
import ./grades { Grade }
import ./path { Path, max_pauses }
import ./prices { Prices }

spec fn is_placed(prices: Prices, class: Class) -> Bool {
  is_open_to(prices, class.school, class.grade)
}

// Only the pauses that show in her row count toward the limit.
pub spec fn can_pause(path: Path, year: Size) -> Bool {
  match path.slot_in(year) {
    :studying(_) => path.pauses.count(paused => path.slot_in(paused) is not :finished) < max_pauses
    :paused => true
    :waiting | :finished => false
  }
}

// One year is paused, and her remaining classes wait for her.
pub spec fn is_paused(before: Path, after: Path, year: Size) -> Bool {
  delay = if before.slot_in(year) is :paused { 0 } else { 1 }
  identical(after.course, before.course)
    and after.starts == before.starts
    and every earlier in 0..year { after.slot_in(earlier) == before.slot_in(earlier) }
    // No other pause is added or dropped.
    and every other: Size {
      (after.slot_in(other) is :paused) == (other == year or before.slot_in(other) is :paused)
    }
    // For as long as she would have been at school, she's exactly one class behind.
    and every later: Size {
      if later > year and before.slot_in(later - 1) is not :finished {
        after.years_in_school(later) == before.years_in_school(later) - delay
      }
    }
    // She finishes exactly one year later.
    and every later: Size {
      later < delay
        or (after.slot_in(later) is :finished) == (before.slot_in(later - delay) is :finished)
    }
}

// The last class that she takes before `year`, whether it's in her row or on record.
pub spec fn latest_class(path: Path, year: Size) -> Class? {
  at = path.years_in_school(year)
  if at > 0 { path.course.classes.get(at - 1) } else { path.course.previous }
}

// The cell has to come after one of her classes, and no later than the year after her last.
pub spec fn can_repeat(path: Path, year: Size) -> Bool {
  (at, classes) = (path.years_in_school(year), path.course.classes)
  latest = latest_class(path, year) else return false
  year >= path.starts
    and (year == 0 or path.slot_in(year - 1) is not :finished)
    and (classes.size < max_classes or classes.get(at)?.grade == latest.grade)
}

// She takes her latest class again in this year, and all the later ones still follow. If the next
// was a repeat already, there isn't a second.
pub spec fn is_repeated(before: Path, after: Path, year: Size) -> Bool {
  (at, classes) = (before.years_in_school(year), before.course.classes)
  latest = latest_class(before, year) else return false
  was_repeat = classes.get(at)?.grade == latest.grade
  after.course.classes
      == (if was_repeat { classes[..] } else { classes[..at] + [latest] + classes[at..] })
    and after.slot_in(year) == :studying(after.course.classes[at])
    and every earlier in 0..year { after.slot_in(earlier) == before.slot_in(earlier) }
}

// After a pause she takes the grade that she's due to, or her latest one again.
pub spec fn can_return_in(path: Path, year: Size, grade: Grade) -> Bool {
  latest = latest_class(path, year) else return grade == path.course.classes[0].grade
  Int(grade) == Int(latest.grade) + 1 or (grade == latest.grade and can_repeat(path, year))
}

// She has to have a class ahead of her, and a school that's on the list has to teach it.
pub spec fn can_transfer(path: Path, prices: Prices, year: Size, school: SchoolId?) -> Bool {
  class = path.course.classes.get(path.years_in_school(year)) else return false
  year >= path.starts
    and (is_open_to(prices, school, class.grade)
      or not prices.schools.any(other => school == other.id))
}

// Whether her row shows no transfer after the class at `from`, up to the one at `index`. Outgrowing
// a school isn't one, but coming to a school after years with none is.
pub spec fn is_same_spell(course: Course, prices: Prices, from: Size, index: Int) -> Bool {
  course.stays_until(from, index)
    and (is_placed(prices, course.classes[from])
      or every between in from..=index { not is_placed(prices, course.classes[between]) })
}

// Her classes from this year until her next transfer move to `school`, and nothing else changes.
// Asking for no school does nothing if she has outgrown hers already.
pub spec fn is_transferred(
  before: Path,
  after: Path,
  prices: Prices,
  year: Size,
  school: SchoolId?,
) -> Bool {
  (at, classes) = (before.years_in_school(year), before.course.classes)
  leaving = classes.get(at) else return false
  moves = school is not none or is_placed(prices, leaving)
  after.course.classes.size == classes.size
    and every index, class in classes {
      is_moved = moves and is_same_spell(before.course, prices, at, index)
      after.course.classes[index].grade == class.grade
        and after.course.classes[index].school == if is_moved { school } else { class.school }
    }
    and every other: Size {
      after.slot_in(other).class()?.grade == before.slot_in(other).class()?.grade
    }
}

// What no entry may do: shorten her promise, change a year that she has already spent in school,
// or add or drop a pause in another year, unless she has finished by then.
pub spec fn keeps_promise(before: Path, after: Path, year: Size) -> Bool {
  Int(after.course.last().grade) >= Int(before.course.last().grade)
    and after.starts == before.starts
    and after.was_paused == before.was_paused
    and every earlier in 0..year {
      before.slot_in(earlier) is not :studying(_)
        or after.slot_in(earlier) == before.slot_in(earlier)
    }
    and every other: Size {
      other == year
        or after.slot_in(other) is :finished
        or (after.slot_in(other) is :paused) == (before.slot_in(other) is :paused)
    }
}

// The only school that she can lose is the one that this year's cell shows, if it shows any.
pub spec fn keeps_other_schools(before: Path, after: Path, prices: Prices, year: Size) -> Bool {
  here = before.course.classes.get(before.years_in_school(year))
  every class in before.course.classes {
    is_shown_here = here is some(own) and own.school == class.school and is_placed(prices, own)
    is_shown_here or not is_placed(prices, class) or after.course.classes.has(class)
  }
}

// Clearing a pause puts her back in school that year, with the same classes to take.
pub spec fn is_resumed(before: Path, after: Path, year: Size) -> Bool {
  identical(after.course, before.course)
    and after.slot_in(year).class() == before.course.classes.get(before.years_in_school(year))
}

// A row can't be empty, so a repeat that's her only class can't be cleared.
pub spec fn can_clear(path: Path, year: Size) -> Bool {
  :studying(class) = path.slot_in(year) else return true
  path.course.classes.size > 1 or path.course.previous?.grade != class.grade
}

// Clearing a cell in which she studies drops its repeat, or else undoes its transfer. Any other
// class stays as it was.
pub spec fn is_cleared(before: Path, after: Path, prices: Prices, year: Size) -> Bool {
  (at, classes) = (before.years_in_school(year), before.course.classes)
  if before.slot_in(year) is not :studying(_) { return identical(after.course, before.course) }
  if classes[at].grade == latest_class(before, year)?.grade {
    return after.course.classes == classes.without(at)
  }

  if at == 0 { return identical(after.course, before.course) }
  after.course.classes.size == classes.size and every index, class in classes {
    is_moved = is_same_spell(before.course, prices, at, index)
    after.course.classes[index].grade == class.grade
      and after.course.classes[index].school
        == if is_moved { classes[at - 1].school } else { class.school }
  }
}

// Typing a grade leaves her every class that she had in a later grade, at its school.
pub spec fn keeps_later_grades(before: Path, after: Path, grade: Grade) -> Bool {
  (was, now) = (before.course.classes, after.course.classes)
  every at, class in was {
    Int(class.grade) <= Int(grade) or now.get(at + now.size - was.size) == class
  }
}

// Every grade that she had yet to take is still ahead of her. A course has no gaps, and leads on
// from any class that's on record, so its ends tell.
pub spec fn skips_no_grade(before: Path, after: Path) -> Bool {
  after.course.previous == before.course.previous
    and (before.course.previous is not none
      or Int(after.course.first().grade) <= Int(before.course.first().grade))
    and Int(after.course.last().grade) >= Int(before.course.last().grade)
}
