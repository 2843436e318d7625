// Which of the grid's rows show, and in what order.
import fields
import extra/data_table
import ./fund
import ./paper
import ./rules/grades { Grade }
import ./rules/typing { cell_text }

// What the grid can be searched and sorted by. `found_by` is a search that finds her in any case.
pub data Listing { id: Int, name: Text, grade: Grade, school: Text, found_by: Text }
pub Listing is fields.Fields

pub const columns: List<data_table.Column> = [
  data_table.column("name", "Scholar", also_shows: ["found_by"]),
  data_table.column("grade", "Grade", searchable: false),
  data_table.column("school", "School"),
]

var query = data_table.Query {}

// The scholar whom the present search goes on showing, however her row changes.
var kept: Int? = none

// It's apart from `listings`, so that they aren't made anew at each key of a search.
live kept_by = if @kept is none { "" } else { @query.search }

live listings = fund.plan.scholars.map(scholar => Listing {
  id: scholar.id,
  name: scholar.name,
  grade: scholar.path.course.first().grade,
  school: cell_text(scholar, fund.plan.prices, :school),
  found_by: if scholar.id == @kept { @kept_by } else { "" },
})

// The totals are everyone's, so paper gets every row, whatever is being searched for.
pub live table = data_table.table(
  @listings,
  listing => "{listing.id}",
  columns,
  query: if paper.is_printing { @query.unfiltered() } else { @query },
  is_paged: false,
  on.query: ask(value),
)

pub live rows = @table.positions.filter_map(position => fund.projected.rows.get(position))

fn ask(query: data_table.Query) {
  if query.search != @query.search { @kept = none }
  @query = query
}

// She takes the place of whoever was kept before. With no search there's no need to list them anew.
pub fn keep_in_sight(id: Int) {
  @kept = if @query.search.is_blank() { none } else { id }
}
