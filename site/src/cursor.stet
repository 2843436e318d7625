// The grid's current cell, and what's being typed into it.
import extra/data_table/cells
import widgets/toasts
import ./fund
import ./listing
import ./rules/editing { change_scholar }
import ./rules/typing { Column, cell_text, typed_into }

pub const grid_id = "grid"
pub const scroller_id = "sheet"
pub const cell_id = "current-cell"

const lines_in_a_page = 10

// It holds a scholar's id, so that the cursor stays with her when the rows are sorted.
pub data CellAddress { scholar: Int, column: Column }

var chosen: CellAddress? = none
pub var draft: Text? = none
pub var problem: Text? = none

live last_column = Column.year(fund.projected.years.size - 1).position()
live line = listing.rows.find_where(row => row.scholar.id == @chosen?.scholar)

// There's no current row while a search hides her, and her column may have gone as a row shrank.
pub live row = if @line is some(at) { listing.rows.get(at) } else { none }
pub live column = Column.at(min(@chosen?.column.position() else 0, @last_column))

pub fn select(address: CellAddress) {
  (@chosen, @draft, @problem) = (address, none, none)
  listing.keep_in_sight(address.scholar)
  reveal_cell()
}

pub fn reveal_cell() {
  Window.reveal_row(scroller_id, "{@chosen?.scholar else return}")
  Window.scroll_into_view(cell_id)
}

fn select_first_if_none() {
  if @row is none and listing.rows.first() is some(first) {
    select(CellAddress { scholar: first.scholar.id, column: :name })
  }
}

pub fn select_newest() {
  listing.search_for("")
  if fund.plan.scholars.last() is some(newest) {
    select(CellAddress { scholar: newest.id, column: :name })
  }
}

pub fn move(to: cells.Move) {
  from = cells.Cell { line: @line else return select_first_if_none(), column: @column.position() }
  last = cells.Cell { line: listing.rows.size - 1, column: @last_column }
  reached = from.after(to, last, lines_in_a_page)
  select(CellAddress {
    scholar: listing.rows[reached.line].scholar.id,
    column: Column.at(reached.column),
  })
}

pub fn current_text() -> Text? { cell_text(try @row?.scholar, fund.plan.prices, @column) }

pub action copy_cell() {
  skip if running

  text = current_text() else return
  if not await Clipboard.write(text) {
    toasts.show("This browser wouldn't copy it.", kind: :warning)
  }
}

// A name is usually corrected, and anything else is replaced.
pub fn open() {
  begin(if @column is :name { current_text() else "" } else { "" })
}

pub fn begin(typed: Str) {
  if @row is not none { (@draft, @problem) = (typed, none) }
}

fn drop_draft() { (@draft, @problem) = (none, none) }

pub fn cancel() {
  drop_draft()
  Window.focus(grid_id)
}

// Every entry in the current cell is saved here. If it's refused, this returns false and `problem`
// says why.
fn save(typed: Str) -> Bool {
  (id, in_column) = (@row?.scholar.id else return false, copy @column)
  listing.keep_in_sight(id)
  @problem = fund.change(it => {
    change_scholar(edit it, id, (scholar, prices) => typed_into(scholar, prices, in_column, typed))
  })

  if @problem is none { @draft = none }
  @problem is none
}

// For an entry that comes whole, from a button, a suggestion, a paste or Delete. The grid scrolls
// to wherever the sorting then puts her row.
pub fn save_and_reveal(typed: Str) -> ignorable Bool {
  is_saved = save(typed)
  reveal_cell()
  is_saved
}

// For Enter and Tab. A blank draft changes nothing, since it's Delete that clears a cell.
pub fn save_draft() -> Bool {
  typed = copy (@draft else return true)
  if not typed.is_blank() { return save(typed) }
  drop_draft()
  true
}

// For when the focus has gone elsewhere, so a draft that's refused can't wait to be corrected.
pub fn save_or_drop_draft() {
  if save_draft() { return }
  toasts.show("{@problem else ""} Nothing was changed.", kind: :warning)
  drop_draft()
}
