// Which of the grid's rows show, and in what order.
import fields
import extra/data_table
import ./fund
import ./paper
import ./rules/grades { Grade }
import ./rules/typing { cell_text }

// What the grid can be searched and sorted by.
pub data Listing { id: Int, name: Text, grade: Grade, school: Text }
pub Listing is fields.Fields

pub const columns: List<data_table.Column> = [
  data_table.column("name", "Scholar"),
  data_table.column("grade", "Grade", searchable: false),
  data_table.column("school", "School"),
]

var search = ""

// The girl at the cursor. She shows even once a change to her row has taken her out of the search,
// or the next entry would go to somebody else.
var kept_in_sight: Int? = none

live listings = fund.plan.scholars.map(scholar => Listing {
  id: scholar.id,
  name: scholar.name,
  grade: scholar.path.course.first().grade,
  school: cell_text(scholar, fund.plan.prices, :school),
})

// One table sorts the rows and another searches them, so that a row which shows without being found
// still has its place in the order.
pub live sorted = data_table.table(@listings, listing => "{listing.id}", columns, is_paged: false)

pub live searched = data_table.table(
  @listings,
  listing => "{listing.id}",
  columns,
  query: data_table.Query { search: @search },
  is_paged: false,
  on.query: search_for(value.search),
)

fn found_or_kept() -> List<Size> {
  var shows = @listings.map(listing => listing.id == @kept_in_sight)
  for at in @searched.positions { shows[at] = true }
  @sorted.positions.filter(at => shows[at])
}

// The totals are everyone's, so paper gets every row, whatever is being searched for.
live positions = if paper.is_printing or @search.is_empty() {
  @sorted.positions
} else {
  found_or_kept()
}

pub live rows = @positions.filter_map(at => fund.projected.rows.get(at))

// Another search shows only what it finds.
pub fn search_for(sought: Str) {
  if sought != @search { (@search, @kept_in_sight) = (sought, none) }
}

// She takes the place of whoever was kept before.
pub fn keep_in_sight(id: Int) { @kept_in_sight = id }
