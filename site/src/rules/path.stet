// A scholar's course, laid over the years ahead. Years count from 0, which is this school year.
//
// Pauses belong to the calendar, while repeats and transfers belong to the course. So a pause only
// changes when she takes each class, and has no way to change which classes she takes.
import json { Json }
import ./course { Class, Course, TooLong }

pub const max_pauses = 10
pub const latest_start = 3

pub type Start = Size where it <= latest_start

// What she's doing in one year. `waiting` is for the years before a new scholar starts.
pub type Slot = waiting | studying(Class) | paused | finished

pub fn Slot.class(self) -> Class? {
  if self is :studying(class) { class } else { none }
}

// `was_paused` is about last year, which has left the grid.
pub data Path is Json {
  course: Course,
  starts: Start = 0,
  pauses: List<Size> = [],
  was_paused: Bool = false,
} where pauses.size <= max_pauses

fn Path.is_away(self, year: Int) -> Bool { year < @starts or @pauses.any(paused => paused == year) }

// A year from which she's never away, which shows that the loops over her years end.
spec fn Path.back_for_good(self) -> Int { @starts + (@pauses.max() else 0) + 1 }

// How many years she has spent in school before this one, which is also her place in the course.
pub fn Path.years_in_school(self, year: Size) -> Size {
  claim result == range_list(0, year).count(earlier => not @is_away(earlier))

  if year == 0 { return 0 }
  @years_in_school(year - 1) + if @is_away(year - 1) { 0 } else { 1 }
}

// Her place in the course depends only on the years that have gone by.
proof fn same_so_far(one: Path, other: Path, years: Size) {
  require one.starts == other.starts
  require every year in 0..years { one.pauses.has(year) == other.pauses.has(year) }
  claim one.years_in_school(years) == other.years_in_school(years)

  if years > 0 { same_so_far(one, other, years - 1) }
}

pub fn Path.slot_in(self, year: Size) -> Slot {
  // The costs and their claims both go by this, so it's pinned to the path's own fields.
  claim (result is :waiting) == (year < @starts)
  claim (result is :paused) == (@pauses.has(year) and year >= @starts and result is not :finished)
  claim (result is :finished) == (@years_in_school(year) >= @course.classes.size)
  claim if result is :studying(class) { class == @course.classes[@years_in_school(year)] }

  class = @course.classes.get(@years_in_school(year)) else return :finished
  if year < @starts { :waiting } else if @is_away(year) { :paused } else { :studying(class) }
}

pub fn Path.follows_pause(self, year: Size) -> Bool {
  // The rule for a grade after a pause and its claims both go by this, so it's pinned too.
  claim result
    == ((year == @starts and @was_paused)
      or (year > @starts and @pauses.has(year - 1) and @slot_in(year - 1) is not :finished))

  if year == @starts { @was_paused } else { year > 0 and @slot_in(year - 1) is :paused }
}

// Her row of the grid, from this year to her graduation.
pub fn Path.row(self) -> List<Slot> {
  // She takes every class of her course once, in order, wherever the pauses fall.
  claim result.filter_map(slot => slot.class()) == @course.classes
  claim every year, slot in result { slot == @slot_in(year) and slot is not :finished }
  claim every year: Size { year < result.size or @slot_in(year) is :finished }

  var row = List<Slot>()
  while @slot_in(row.size) is not :finished {
    invariant row.filter_map(slot => slot.class()) == @course.classes[..@years_in_school(row.size)]
    decreases (
      @course.classes.size - @years_in_school(row.size),
      @back_for_good() - min(row.size, @back_for_good()),
    )

    row.push(@slot_in(row.size))
  }

  row
}

pub fn Path.length(self) -> Size {
  claim result > @starts and @years_in_school(result) == @course.classes.size
  claim every year: Size { (year < result) == (@slot_in(year) is not :finished) }

  @row().size
}

pub fn Path.first_year_in_school(self) -> Size {
  claim @years_in_school(result) == 0 and @slot_in(result) is :studying(_)

  var year: Size = 0
  while @is_away(year) {
    decreases @back_for_good() - year

    year += 1
  }

  year
}

// She's out of school in `year`, and the rest of her course waits for her.
pub fn Path.pause(edit self, year: Size) {
  require @slot_in(year) is :studying(_)
  claim fails == (old @pauses.size == max_pauses)
  claim if fails { identical(self, old self) } else { @slot_in(year) is :paused }
  claim @course == old @course
  claim every earlier in 0..year { @slot_in(earlier) == (old self).slot_in(earlier) }

  // Nothing is skipped or repeated.
  claim @row().filter_map(slot => slot.class()) == (old @row()).filter_map(slot => slot.class())

  // In every later year, she's exactly one class behind where she would have been.
  claim every later: Size {
    if succeeds and later > year {
      @years_in_school(later) == (old self).years_in_school(later) - 1
    }
  }

  if @pauses.size == max_pauses { fail TooLong {} }
  @pauses.push(year)
}

pub fn Path.drop_pause(edit self, year: Size) {
  claim @course == old @course and @slot_in(year) is not :paused
  claim every other: Size {
    @pauses.has(other) == (other != year and (old @pauses).has(other))
  }

  claim every earlier in 0..=year {
    @years_in_school(earlier) == (old self).years_in_school(earlier)
  }

  claim every other: Size { @years_in_school(other) >= (old self).years_in_school(other) }

  @pauses.retain(paused => paused != year)
}

// A row that gets shorter can leave a pause beyond its end, where nobody could see or clear it. It
// would come back by surprise if the row grew again. A backup may hold one too, so this is called
// before a row grows, as well as after it shrinks.
pub fn Path.forget_late_pauses(edit self) {
  claim identical(self, Path { ..old self, pauses: @pauses })
  claim every year: Size {
    @pauses.has(year) == ((old @pauses).has(year) and (old self).slot_in(year) is not :finished)
  }

  claim @pauses.size == (old @pauses).count(paused => (old self).slot_in(paused) is not :finished)

  // Her row looks just as it did.
  claim every year: Size { @slot_in(year) == (old self).slot_in(year) }
  claim every year: Size {
    (year > 0 and (old self).slot_in(year - 1) is :finished)
      or @years_in_school(year) == (old self).years_in_school(year)
  }

  length = @length()
  @pauses.retain(paused => paused < length)
  prove every year in 0..=length { @years_in_school(year) == (old self).years_in_school(year) } by {
    same_so_far(self, old self, year)
  }
}
