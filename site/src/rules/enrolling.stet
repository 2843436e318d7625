// Adds the scholars who have already been promised, one at a time or from a pasted list. Unlike an
// intake, they're never refused for lack of money, since the grid has to tell the truth.
import csv
import unicode
import ./course { Class, Course, SchoolId }
import ./grades { Grade }
import ./names { checked_girl_name, counts_nobody_twice, girl_key, girl_keys, refuse_twice }
import ./path { Path }
import ./plan { Plan, Scholar }
import ./reading { grade_named, school_named }
import ./refusals { Refusal }

// Whether scholars were only added, each with an id of her own and a promise from this year through
// Form 6, a grade a year, at one school.
spec fn only_adds(before: Plan, after: Plan) -> Bool {
  identical(after, Plan { ..before, scholars: after.scholars })
    and before.scholars.is_prefix_of(after.scholars)
    and every at in before.scholars.size..after.scholars.size {
      path = after.scholars[at].path
      first = path.course.classes[0]
      path.starts == 0
        and path.pauses.is_empty()
        and path.course.last().grade == :form6
        and every year, class in path.course.classes {
          Int(class.grade) == Int(first.grade) + year and class.school == first.school
        }
        and every earlier in 0..at { after.scholars[earlier].id != after.scholars[at].id }
    }
}

pub fn enroll(edit plan: Plan, name: Str, grade: Grade, school: SchoolId?) {
  claim only_adds(old plan, plan)
  claim counts_nobody_twice(old plan, plan)
  claim plan.scholars.size == (old plan).scholars.size + if succeeds { 1 } else { 0 }
  claim if succeeds and plan.scholars.last() is some(added) {
    added.path.slot_in(0) == :studying(Class { grade, school })
  }

  var taken = girl_keys(plan)
  add(edit plan, edit taken, name, grade, school)
}

// A name that's already `taken` is refused, because counting a girl twice is an easy slip.
fn add(edit plan: Plan, edit taken: Set<Text>, typed_name: Str, grade: Grade, school: SchoolId?) {
  name = checked_girl_name(typed_name)
  if not taken.add(girl_key(name)) { refuse_twice(name) }
  if plan.prices.school(school) is some(found) and not found.offers(grade) {
    fail Refusal { reason: "{found.name} doesn't teach {grade.label}." }
  }

  id = plan.next_scholar_id()
  plan.scholars.push(Scholar { id, name, path: Path { course: Course(grade, :form6, school) } })
}

// A school's name may have commas, so all that follows the grade is put together again.
fn with_whole_school(cells: [Text]) -> List<Text> {
  last = cells.find_last_where(cell => not unicode.trim(cell).is_empty()) else 0
  if last <= 2 { cells } else { cells[..2] + [cells[2..=last].join(",")] }
}

fn cells_of(line: Str) -> List<Text> {
  has_tabs = line.has('\t')
  rows = csv.rows(line, if has_tabs { '\t' } else { ',' }) catch _ {
    fail Refusal { reason: "Its quotation marks don't match." }
  }

  cells = rows.flat_map(row => if has_tabs { row } else { with_whole_school(row) })
  cells.map(cell => Text(unicode.trim(cell)))
}

spec fn are_all_taken(plan: Plan, taken: Set<Text>) -> Bool {
  every scholar in plan.scholars { taken.has(girl_key(scholar.name)) }
}

fn add_line(edit plan: Plan, edit taken: Set<Text>, line: Str) {
  proved require are_all_taken(plan, taken)
  claim only_adds(old plan, plan)
  claim are_all_taken(plan, taken) and counts_nobody_twice(old plan, plan)

  cells = cells_of(line)
  if cells.all(cell => cell.is_empty()) { return }
  [name, grade, ..] = cells else fail Refusal { reason: "Give a name, a grade and a school." }
  is_heading = grade.equals_no_case_ascii("grade")
  if not is_heading {
    add(
      edit plan,
      edit taken,
      name,
      grade_named(grade),
      school_named(plan.prices, cells.get(2) else ""),
    )
  }
}

// Each line has a name, a grade and perhaps a school, between tabs or commas.
pub fn with_list(plan: Plan, text: Str) -> Plan {
  claim if succeeds {
    only_adds(plan, result) and counts_nobody_twice(plan, result)
  }

  var changed = plan, taken = girl_keys(plan)
  for index, line in text.lines() {
    add_line(edit changed, edit taken, line) catch refusal {
      fail Refusal { reason: "Line {index + 1}: {refusal.reason}" }
    }
  }

  changed
}
