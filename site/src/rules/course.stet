// The classes that a scholar still has to take, in order. A course has no dates: path.stet lays it
// over the calendar.
import json { Json }
import ./grades { Grade }

// This is all thirteen grades, with room to repeat seven of them.
pub const max_classes = 20

pub type SchoolId = Int

// One year of study. The school is none until one has been chosen.
pub data Class is Json { grade: Grade, school: SchoolId? = none }

// `previous` is the latest class that she took before these, if the plan has moved on past one.
pub type Course { pub readonly classes: List<Class>, pub readonly previous: Class? = none }
  claim 1 <= @classes.size <= max_classes
  // No grade is ever skipped, and she never goes back to an earlier one.
  claim every at in 1..@classes.size { @classes[at].grade.can_follow(@classes[at - 1].grade) }
  claim if @previous is some(previous) { @classes[0].grade.can_follow(previous.grade) }

pub Course is Json

pub data TooLong {}

// Each grade from `first` to `last`, once.
pub fn Course.new(first: Grade, last: Grade, school: SchoolId?) -> Course {
  require not last.is_before(first)
  claim result.classes.size == Int(last) - Int(first) + 1 and result.previous is none
  claim every at, class in result.classes {
    Int(class.grade) == Int(first) + at and class.school == school
  }

  count = Int(last) - Int(first) + 1
  Course {
    classes: List.filled_by(count, at => Class { grade: Grade.all[Int(first) + at], school }),
  }
}

pub fn Course.first(self) -> Class { @classes[0] }

pub fn Course.last(self) -> Class { @classes[@classes.size - 1] }

// If she doesn't, her support just ends.
pub fn Course.graduates(self) -> Bool { @last().grade.is_graduation() }

pub fn Course.class_before(self, at: Size) -> Class? {
  if at == 0 { @previous } else { @classes.get(at - 1) }
}

pub fn Course.after_first(self) -> Course? {
  claim if result is some(rest) { rest.classes == @classes[1..] } else { @classes.size == 1 }
  claim if result is some(rest) { rest.previous == @classes[0] }

  if @classes.size == 1 { none } else { Course { classes: @classes[1..], previous: @first() } }
}

pub fn Course.forget_previous(edit self) { @previous = none }

pub fn Course.unplace_previous(edit self) {
  claim identical(@classes, old @classes)
  claim @previous?.grade == (old @previous)?.grade and @previous?.school is none

  if edit @previous is some(class) { class.school = none }
}

pub fn Course.is_repeat(self, at: Size) -> Bool {
  at < @classes.size and @classes[at].grade == @class_before(at)?.grade
}

pub fn Course.is_transfer(self, at: Size) -> Bool {
  0 < at < @classes.size and @classes[at].school != @classes[at - 1].school
}

// Has her take the class before `at` again. All the later ones still follow.
pub fn Course.repeat(edit self, at: Size) {
  require @class_before(at) is not none
  claim fails == (old @classes.size == max_classes)
  claim if fails { identical(self, old self) }
  claim if succeeds and old @class_before(at) is some(again) {
    @classes == (old @classes)[..at] + [again] + (old @classes)[at..]
  }

  claim @previous == old @previous

  if @classes.size == max_classes { fail TooLong {} }
  again = @class_before(at) else panic("there is a class to repeat")
  @classes.insert(at, again)
}

pub fn Course.drop_repeat(edit self, at: Size) {
  require @is_repeat(at) and @classes.size > 1
  claim @classes == (old @classes).without(at) and @previous == old @previous

  _ = @classes.remove(at)
}

// Whether the class at `index` is in the same spell at one school as the class at `from`.
pub spec fn Course.stays_until(self, from: Size, index: Int) -> Bool {
  from <= index < @classes.size
    and every between in from..=index { @classes[between].school == @classes[from].school }
}

// Moves her to `school` from the class `at` until her next transfer, or the class `end` if
// that's sooner.
pub fn Course.transfer(edit self, at: Size, school: SchoolId?, end: Size = max_classes) {
  require at < @classes.size and at < end
  claim @classes.size == old @classes.size and @classes[at].school == school
  claim every index, class in old @classes { @classes[index].grade == class.grade }
  claim every index in 0..at { @classes[index] == (old @classes)[index] }
  claim every index, class in old @classes {
    is_moved = index < end and (old self).stays_until(at, index)
    @classes[index].school == if is_moved { school } else { class.school }
  }

  leaving = copy @classes[at].school
  for index in at..@classes.size {
    invariant index <= end and (index == at or (old self).stays_until(at, index - 1))

    if index == end or @classes[index].school != leaving { break }
    @classes[index].school = school
  }
}

// Corrects the grade that she starts in. The repeats and transfers that are still ahead are kept.
// Her previous class is kept only if it could lead to this grade.
pub fn Course.start_in(edit self, grade: Grade) {
  claim if succeeds { @first().grade == grade } else { identical(self, old self) }
  claim if succeeds and not (old @last()).grade.is_before(grade) { @last() == old @last() }
  claim Int(@last().grade) >= Int((old @last()).grade)
  claim every at, class in old @classes {
    Int(class.grade) <= Int(grade)
      or @classes.get(at + @classes.size - (old @classes).size) == class
  }

  claim if succeeds and old @previous is some(previous) and grade.can_follow(previous.grade) {
    @previous == previous
  }

  first = copy @first()
  if grade.is_before(first.grade) {
    added = Course(grade, Grade.all[Int(first.grade) - 1], first.school).classes
    if added.size + @classes.size > max_classes { fail TooLong {} }
    @classes = added + @classes
  } else if @classes.find_where(class => class.grade == grade) is some(at) {
    @classes.remove_range(0, at)
  } else {
    @classes = Course(grade, :form6, @last().school).classes
  }

  if @previous is some(previous) and not grade.can_follow(previous.grade) { @previous = none }
}

// Sets the grade that she's promised through.
pub fn Course.end_in(edit self, grade: Grade) {
  require not grade.is_before(@first().grade)
  claim if succeeds { @last().grade == grade } else { identical(self, old self) }
  claim @first() == old @first() and @previous == old @previous

  // It only adds classes at the end, or takes away those that are past `grade`.
  claim every at, class in old @classes {
    if Int(class.grade) <= Int(grade) { @classes.get(at) == class }
  }

  claim if (old @last()).grade.is_before(grade) { (old @classes).is_prefix_of(@classes) }

  last = copy @last()
  if last.grade.is_before(grade) {
    added = Course(Grade.all[Int(last.grade) + 1], grade, last.school).classes
    if added.size + @classes.size > max_classes { fail TooLong {} }
    @classes.append(added)
  } else {
    while grade.is_before(@last().grade) { @classes.truncate(@classes.size - 1) }
  }
}
