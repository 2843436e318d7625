// What each kind of entry has to do to a row, for the claims to hold reshaping.stet and typing.stet
// to. Each compares her path `before` an entry in the cell for `year` with her path `after` it.
import ./path { Path, max_pauses }

// Only the pauses that show in her row count toward the limit.
pub spec fn can_pause(path: Path, year: Size) -> Bool {
  match path.slot_in(year) {
    :studying(_) => path.pauses.count(paused => path.slot_in(paused) is not :finished) < max_pauses
    :paused => true
    :waiting | :finished => false
  }
}

// One year is paused, and her remaining classes wait for her.
pub spec fn is_paused(before: Path, after: Path, year: Size) -> Bool {
  delay = if before.slot_in(year) is :paused { 0 } else { 1 }
  identical(after.course, before.course)
    and after.starts == before.starts
    and every earlier in 0..year { after.slot_in(earlier) == before.slot_in(earlier) }
    // No other pause is added or dropped.
    and every other: Size {
      (after.slot_in(other) is :paused) == (other == year or before.slot_in(other) is :paused)
    }
    // For as long as she would have been at school, she's exactly one class behind.
    and every later: Size {
      if later > year and before.slot_in(later - 1) is not :finished {
        after.years_in_school(later) == before.years_in_school(later) - delay
      }
    }
    // She finishes exactly one year later.
    and every later: Size {
      later < delay
        or (after.slot_in(later) is :finished) == (before.slot_in(later - delay) is :finished)
    }
}
