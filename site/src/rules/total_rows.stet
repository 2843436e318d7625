// The rows of totals, in their order, for the grid, its styles and the spreadsheet.
import ./projection { YearTotals }

// The rows that come and go together. In the grid, the parts of the cost fold away.
pub type Group = usual | part | sponsors

pub table TotalRow | label: Str             | group: Group {
  fees             | "Fees"                 | :part
  boarding         | "Boarding"             | :part
  exams            | "Exams"                | :part
  total            | "Total cost"           | :usual
  sponsored        | "Paid by sponsors"     | :sponsors
  pledged          | "Pledged"              | :usual
  left             | "Left at year's end"   | :usual
  held             | "Held for named girls" | :sponsors
}

pub fn TotalRow.amount_in(self, year: YearTotals) -> Int {
  match self {
    :fees => year.cost.fees
    :boarding => year.cost.boarding
    :exams => year.cost.exam
    :total => year.cost.total
    :sponsored => year.sponsored
    :pledged => year.pledged
    :left => year.left
    :held => year.held
  }
}

pub fn Group.row_count(self) -> Size { TotalRow.all.count(row => row.group == self) }

pub fn rows_shown(has_sponsors: Bool, shows_parts: Bool = true) -> List<TotalRow> {
  TotalRow.all.filter(row => match row.group {
    :usual => true
    :part => shows_parts
    :sponsors => has_sponsors
  })
}
