// The plan as a spreadsheet, for other people to read.
import csv
import ./plan { Plan }
import ./projection { Projection, Row, YearTotals }
import ./total_rows { TotalRow, rows_shown }
import ./typing { cell_text }

fn scholar_line(plan: Plan, row: Row) -> List<Text> {
  var line: List<Text> = [row.scholar.name]
  for year, cell in row.cells {
    school = if cell.slot.class() is some(class) {
      ", {plan.prices.school_for(class)?.name else "estimated"}"
    } else {
      ""
    }

    line.extend(["{cell_text(row.scholar, plan.prices, :year(year))}{school}", "{cell.cost.total}"])
  }

  line + ["{row.total()}"]
}

fn totals_line(row: TotalRow, years: [YearTotals]) -> List<Text> {
  var line: List<Text> = [row.label]
  for year in years { line.extend(["", "{row.amount_in(year)}"]) }
  line + [""]
}

// Each year has a column for what she's doing, and another for what that costs.
pub fn spreadsheet(plan: Plan, projected: Projection) -> Text {
  var heading: List<Text> = ["Scholar"]
  for year in plan.this_year..plan.this_year + projected.years.size {
    heading.extend(["{year}", "{year} TSh"])
  }

  var out = csv.Writer.for_people(',')
  out.write_row(heading + ["Still to pay"])
  for row in projected.rows { out.write_row(scholar_line(plan, row)) }
  for row in rows_shown(plan.has_sponsors()) { out.write_row(totals_line(row, projected.years)) }

  // Excel needs this mark to read the file as UTF-8.
  "\u{feff}{out.take_text()}"
}
