// The intake that the coordinator is thinking of, and what it would do to the fund.
import json { Json }
import ./charges { is_open_to }
import ./course { Class, Course, SchoolId }
import ./grades { Grade }
import ./intake {
  Gap, Margin, PlaceCount, carries, cost_stops, cost_through, largest_intake, margins, max_intake,
  shortfalls_with, worst_gap,
}
import ./names { girl_key, girl_keys }
import ./path { Path, Start }
import ./plan { Plan, only_grows }
import ./prices { Prices }
import ./projection { YearTotals, project }

// Every new scholar is planned for alike. They start next year in Form 1, unless this says
// otherwise.
pub data Entrants is Json {
  first: Grade = :form1,
  last: Grade = :form6,
  school: SchoolId? = none,
  starts: Start = 1,
}

// A school that has been removed, or that doesn't teach their first grade, counts as no school.
// An earlier version may have saved any grade as `last`, so it stands for the end of its stage. If
// they start past that, it was chosen for other girls, and they're promised the rest of school.
pub fn Entrants.path(self, prices: Prices) -> Path {
  claim result.starts == @starts and result.pauses.is_empty()
  spec chosen = if Int(@last) <= Int(Grade.std7) {
    Grade.std7
  } else if Int(@last) <= Int(Grade.form4) {
    Grade.form4
  } else {
    Grade.form6
  }

  claim result.course.last().grade == if Int(@first) <= Int(chosen) { chosen } else { :form6 }
  claim every at, class in result.course.classes {
    Int(class.grade) == Int(@first) + at
      and class.school == if is_open_to(prices, @school, @first) { @school } else { none }
  }

  // Their promise never stops partway through a stage, or sooner than the coordinator said.
  claim result.course.last().grade is :std7 | :form4 | :form6
  claim Int(result.course.last().grade) >= Int(@last)

  school = prices.school_for(Class { grade: @first, school: @school })?.id
  end = @last.end_of_stage()
  last = if end.is_before(@first) { Grade.form6 } else { end }
  Path { course: Course(@first, last, school), starts: @starts }
}

// `one_more` is what the fund lacks for one scholar beyond `largest`.
pub data Proposal { count: PlaceCount, largest: PlaceCount, years: List<Margin>, one_more: Gap }
  where not years.is_empty()

// How far below its cushion the fund would be once `years` years are over, with `count` more
// scholars.
spec fn lacking(plan: Plan, path: Path, count: Int, years: Size) -> Int {
  plan.cushion + count * cost_through(plan.prices, path, years) - plan.left_after(years)
}

// Proposes as many as are wanted, or all that fit, whichever is fewer.
pub fn propose(plan: Plan, path: Path, wanted: PlaceCount?) -> Proposal {
  claim terminates
  claim result.largest == largest_intake(plan, path)
  claim result.count == min(wanted else result.largest, result.largest)
  claim result.count == 0 or every years: Size { carries(plan, path, result.count, years) }

  // Its years run until everyone has finished, both old scholars and new.
  claim result.years == margins(plan, path)

  // What it says they'll use is what `admit` then takes from each year.
  claim every years: Size {
    years == 0 or result.used_by(years - 1) == result.count * cost_through(plan.prices, path, years)
  }

  // Each one's cost in all leaves out none of her years.
  claim every years: Size {
    if path.slot_in(years) is :finished {
      result.cost_of_each() == cost_through(plan.prices, path, years)
    }
  }

  // One more scholar would lack just that amount in that year, and no more in any year to come.
  spec gap = result.one_more
  claim gap.amount == lacking(plan, path, result.largest + 1, gap.year + 1)
  claim every years: Size {
    years == 0 or lacking(plan, path, result.largest + 1, years) <= gap.amount
  }

  claim result.largest == max_intake or gap.amount > 0

  (largest, years) = (largest_intake(plan, path), margins(plan, path))
  prove every later: Size {
    later < years.size
      or (plan.left_after(later) >= plan.left_after(years.size)
        and cost_through(plan.prices, path, later) == cost_through(plan.prices, path, years.size))
  } by {
    if later >= years.size {
      only_grows(plan, years.size, later)
      cost_stops(plan.prices, path, years.size, later)
    }
  }

  Proposal {
    count: min(wanted else largest, largest),
    largest,
    years,
    one_more: worst_gap(shortfalls_with(years, largest + 1)),
  }
}

// What one new scholar costs, from her first year to her last.
pub fn Proposal.cost_of_each(self) -> Int { @years[@years.size - 1].each }

// What the proposed scholars will have cost by the end of a year.
pub fn Proposal.used_by(self, year: Size) -> Int {
  @count * @years[min(year, @years.size - 1)].each
}

// What each of these years would end with, once the proposed scholars were paid for too.
pub fn Proposal.left_with(self, years: [YearTotals]) -> List<Int> {
  claim result.size == years.size

  List.filled_by(years.size, year => years[year].left - @used_by(year))
}

// The "With N new" row is what the fund would have left, and is never below the cushion.
pub proof fn proposed_row_is_true(plan: Plan, path: Path, wanted: PlaceCount?, years: Size) {
  spec proposal = propose(plan, path, wanted)
  claim every year, left in proposal.left_with(project(plan, years).years) {
    left == plan.left_after(year + 1) - proposal.count * cost_through(plan.prices, path, year + 1)
      and (proposal.count == 0 or left >= plan.cushion)
  }
}

// Names for new scholars until the real ones are known, such as "New scholar 4".
pub fn placeholder_names(plan: Plan, count: Size) -> List<Text> {
  claim result.size == count
  claim every name in result {
    every scholar in plan.scholars { girl_key(scholar.name) != girl_key(name) }
  }

  taken = girl_keys(plan)
  var names = List<Text>(), number = 1
  while names.size < count {
    name = "New scholar {number}"
    if not taken.has(girl_key(name)) { names.push(name) }
    number += 1
  }

  names
}
