// Which of the grid's rows show, and in what order.
import fields
import extra/data_table
import ./fund
import ./paper
import ./rules/grades { Grade }
import ./rules/typing { cell_text }

// What the grid can be searched and sorted by.
pub data Listing { id: Int, name: Text, grade: Grade, school: Text }
pub Listing is fields.Fields

pub const columns: List<data_table.Column> = [
  data_table.column("name", "Scholar"),
  data_table.column("grade", "Grade", searchable: false),
  data_table.column("school", "School"),
]

live listings = fund.plan.scholars.map(scholar => Listing {
  id: scholar.id,
  name: scholar.name,
  grade: scholar.path.course.first().grade,
  school: cell_text(scholar, fund.plan.prices, :school),
})

var query = data_table.Query {}

// The totals are everyone's, so paper gets every row, whatever is being searched for.
pub live table = data_table.table(
  @listings,
  listing => "{listing.id}",
  columns,
  query: if paper.is_printing { @query.unfiltered() } else { @query },
  is_paged: false,
  on.query: @query = value,
)

pub live rows = @table.positions.filter_map(position => fund.projected.rows.get(position))
