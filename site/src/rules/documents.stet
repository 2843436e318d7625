// The plan as text: a saved copy that can be read back, and a spreadsheet for other people.
import csv
import json
import ./plan { Plan }
import ./projection { Projection, Row, YearTotals }
import ./typing { cell_text }

const max_id = 1_000_000_000

fn are_usable(ids: [Int]) -> Bool {
  Set.of(ids).size == ids.size and ids.all(id => 0 <= id <= max_id)
}

pub fn has_usable_ids(plan: Plan) -> Bool {
  ids = plan.scholars.map(scholar => scholar.id)
  present = Set.of(ids)
  are_usable(ids)
    and plan.sponsored_ids().all(id => present.has(id))
    and are_usable(plan.pledges.map(pledge => pledge.id))
    and are_usable(plan.prices.schools.map(school => school.id))
}

// The types' own rules are checked as they're read. Ids are left, which a hand may have edited.
pub fn read_plan(text: Str) -> Plan? {
  plan = try json.try_decode<Plan>(text)
  if has_usable_ids(plan) { plan } else { none }
}

fn scholar_line(plan: Plan, row: Row) -> List<Text> {
  var line: List<Text> = [row.scholar.name]
  for year, cell in row.cells {
    school = if cell.slot.class() is some(class) {
      ", {plan.prices.school_for(class)?.name else "estimated"}"
    } else {
      ""
    }

    line.extend(["{cell_text(row.scholar, plan.prices, :year(year))}{school}", "{cell.cost.total}"])
  }

  line + ["{row.total()}"]
}

fn totals_line(label: Str, years: [YearTotals], amount: fn(YearTotals) -> Int) -> List<Text> {
  var line: List<Text> = [label]
  for year in years { line.extend(["", "{amount(year)}"]) }
  line + [""]
}

// Each year has a column for what she's doing, and another for what that costs.
pub fn spreadsheet(plan: Plan, projected: Projection) -> Text {
  var heading: List<Text> = ["Scholar"]
  for year in plan.this_year..plan.this_year + projected.years.size {
    heading.extend(["{year}", "{year} TSh"])
  }

  var out = csv.Writer.for_people(',')
  out.write_row(heading + ["Still to pay"])
  for row in projected.rows { out.write_row(scholar_line(plan, row)) }
  out.write_row(totals_line("Fees", projected.years, year => year.cost.fees))
  out.write_row(totals_line("Boarding", projected.years, year => year.cost.boarding))
  out.write_row(totals_line("Exams", projected.years, year => year.cost.exam))
  out.write_row(totals_line("Total cost", projected.years, year => year.cost.total))
  if plan.has_sponsors() {
    out.write_row(totals_line("Paid by sponsors", projected.years, year => year.sponsored))
  }

  out.write_row(totals_line("Pledged", projected.years, year => year.pledged))
  out.write_row(totals_line("Left at year's end", projected.years, year => year.left))
  if plan.has_sponsors() {
    out.write_row(totals_line("Held for named girls", projected.years, year => year.held))
  }

  // Excel needs this mark to read the file as UTF-8.
  "\u{feff}{out.take_text()}"
}
