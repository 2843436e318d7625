// The grid of scholars and years.
import fields
import extra/data_table
import ../fund
import ../rules/grades { Grade }
import ../rules/projection { Row }
import ../rules/typing { cell_text }
import ./totals { Totals }
import ./year_cell { YearCell }

// What the grid can be searched and sorted by.
data Listing { id: Int, name: Text, grade: Grade, school: Text }
Listing is fields.Fields

const columns: List<data_table.Column> = [
  data_table.column("name", "Scholar"),
  data_table.column("grade", "Grade", searchable: false),
  data_table.column("school", "School"),
]

pub view Roster() {
  live listings = fund.plan.scholars.map(scholar => Listing {
    id: scholar.id,
    name: scholar.name,
    grade: scholar.path.course.first().grade,
    school: cell_text(scholar, fund.plan.prices, :school),
  })

  live table = data_table.table(@listings, listing => "{listing.id}", columns, is_paged: false)

  <div class="toolbar">
    <data_table.Search table={@table} label="Find a scholar or school"/>
  </div>
  <div class="sheet">
    <table aria-label="Scholars and years">
      <thead>
        <tr>
          for index, column in columns key index {
            <data_table.Header table={@table} index={index} column={column}/>
          }
          for year in 0..fund.projected.years.size {
            <th scope="col" class="year" class.tightest={year == fund.tightest_year}>
              "{fund.plan.this_year + year}"
            </th>
          }
        </tr>
      </thead>
      <tbody>
        for position in @table.positions {
          <ScholarRow row={fund.projected.rows[position]}/>
        }
      </tbody>
      <Totals/>
    </table>
  </div>
}

view ScholarRow(row: Row) {
  <tr>
    <th scope="row">{row.scholar.name}</th>
    <td>{cell_text(row.scholar, fund.plan.prices, :grade)}</td>
    <td>{cell_text(row.scholar, fund.plan.prices, :school)}</td>
    for year in 0..row.cells.size {
      <td class="year"><YearCell row={row} year={year}/></td>
    }
  </tr>
}
