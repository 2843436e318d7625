// The intake that the coordinator is thinking of, and what it would do to the fund.
import json { Json }
import ./charges { is_taught_at }
import ./course { Class, Course, SchoolId }
import ./grades { Grade }
import ./intake { Gap, Margin, Places, carries, largest_intake, margins, widest_gap }
import ./path { Path, Start }
import ./plan { Plan }
import ./prices { Prices }

// Every new scholar is planned for alike. They start next year in Form 1, unless this says
// otherwise.
pub data Entrants is Json {
  first: Grade = :form1,
  last: Grade = :form6,
  school: SchoolId? = none,
  starts: Start = 1,
}

spec fn is_open_to(prices: Prices, id: SchoolId?, grade: Grade) -> Bool {
  prices.schools.first_where(school => id == school.id) is some(school)
    and is_taught_at(grade, school.teaches)
}

// A school that has been removed, or that doesn't teach their first grade, counts as no school.
pub fn Entrants.path(self, prices: Prices) -> Path {
  claim result.starts == @starts and result.pauses.is_empty()
  claim result.course.classes.size == max(Int(@last) - Int(@first), 0) + 1
  claim every at, class in result.course.classes {
    Int(class.grade) == Int(@first) + at
      and class.school == if is_open_to(prices, @school, @first) { @school } else { none }
  }

  school = prices.school_for(Class { grade: @first, school: @school })?.id
  Path { course: Course(@first, @last, school), starts: @starts }
}

// `one_more` is what the fund lacks for one scholar beyond `largest`.
pub data Proposal { count: Places, largest: Places, years: List<Margin>, one_more: Gap }

// Proposes as many as are wanted, or all that fit, whichever is fewer.
pub fn propose(plan: Plan, newcomer: Path, wanted: Places?) -> Proposal {
  claim result.largest == largest_intake(plan, newcomer)
  claim result.count == min(wanted else result.largest, result.largest)
  claim result.count == 0 or every years: Size { carries(plan, newcomer, result.count, years) }

  (largest, years) = (largest_intake(plan, newcomer), margins(plan, newcomer))
  Proposal {
    count: min(wanted else largest, largest),
    largest,
    years,
    one_more: widest_gap(years, largest + 1),
  }
}

// What the proposed scholars will have cost by the end of a year.
pub fn Proposal.used_by(self, year: Size) -> Int {
  require not @years.is_empty()

  @count * @years[min(year, @years.size - 1)].each
}

// Names for new scholars until the real ones are known, such as "New scholar 4".
pub fn placeholder_names(plan: Plan, count: Size) -> List<Text> {
  claim result.size == count

  var names = List<Text>(), number = 1
  while names.size < count {
    name = "New scholar {number}"
    if not plan.scholars.any(scholar => scholar.name == name) { names.push(name) }
    number += 1
  }

  names
}
