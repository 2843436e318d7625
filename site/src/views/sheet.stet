// The grid of scholars and years, and its keys.
import browser
import icons { Icon }
import extra/data_table
import extra/data_table/cells
import extra/data_table/clipboard_text
import ../cursor { CellAddress }
import ../fund
import ../listing
import ../rules/projection { Row }
import ../rules/total_rows { Group }
import ../rules/typing { Column, cell_text }
import ./cell_editor { CellEditor }
import ./totals { Totals, totals_id }
import ./year_cell { YearCell }

const least_rows = 3

fn height_of(sheet: HTMLElement, part: Str) -> F64 {
  sheet.query_selector(part)?.get_bounding_client_rect().height else 0.0
}

// Whether the headings and the totals, if both stayed in sight, would leave too few rows.
fn lacks_room(sheet: HTMLElement) -> Bool {
  room = F64(sheet.client_height) - height_of(sheet, "thead") - height_of(sheet, "tfoot")
  room < F64(least_rows) * height_of(sheet, ".scholar")
}

fn press(event: KeyEvent) {
  has_modifier = event.ctrl or event.meta
  if cells.move_for(event.key, has_modifier, false) is some(move) {
    cursor.move(move)
  } else if event.key is "Enter" | "F2" {
    cursor.open()
  } else if event.key == "Escape" {
    cursor.cancel()
  } else if event.key is "Delete" | "Backspace" {
    cursor.save_and_reveal("")
  } else if event.key == "c" and has_modifier {
    cursor.copy_cell()
  } else if event.key.char_count() == 1 and not has_modifier {
    // A quick typist's second key can arrive before the editor has the focus.
    cursor.begin("{cursor.draft else ""}{event.key}")
  } else {
    return
  }

  event.prevent_default()
}

pub view Sheet(on.paste_list: Text) {
  var is_cramped = false

  fn watch_room(sheet: HTMLElement) {
    observer = ResizeObserver(_ => {
      @is_cramped = lacks_room(sheet)

      // Opening Total cost can be what sends the totals to the end, and they're wanted just then.
      if @is_cramped and sheet.query_selector("tfoot :focus") is not none {
        Window.scroll_into_view(totals_id)
      }
    })

    observer.observe(sheet)
    if sheet.query_selector("table") is some(grid) { observer.observe(grid) }
  }

  fn paste(event: TextEvent) {
    if event.in_text_field or event.text.is_blank() { return }
    event.prevent_default()
    if clipboard_text.read(event.text) is [[only]] {
      cursor.save_and_reveal(only)
    } else {
      on.paste_list(event.text)
    }
  }

  <div
    class="sheet"
    class.cramped={@is_cramped}
    id={cursor.scroller_id}
    style.--years={fund.projected.years.size}
    style.--usual-totals={Group.usual.row_count()}
    style.--part-totals={Group.part.row_count()}
    style.--sponsors-totals={Group.sponsors.row_count()}
    on.mount={watch_room(element)}
  >
    <table
      id={cursor.grid_id}
      role="grid"
      tabindex="0"
      aria-label="Scholars and years"
      aria-activedescendant={if cursor.row is none { none } else { cursor.cell_id }}
      on.keydown={if event.target_is_self { press(event) }}
      on.paste={paste(event)}
    >
      <thead>
        <tr>
          for index, column in listing.columns key index {
            <data_table.Header table={listing.sorted} index={index} column={column}/>
          }
          for year in 0..fund.projected.years.size {
            <th scope="col" class="year" class.tightest={year == fund.tightest_year}>
              "{fund.plan.this_year + year}"
            </th>
          }
        </tr>
      </thead>
      <tbody>
        for line, row in listing.rows key row.scholar.id row_height 43 {
          current = if cursor.row?.scholar.id == row.scholar.id {
            some(cursor.column)
          } else {
            none
          }
          <tr class="scholar" data-line={line + 1} class.current={current is not none}>
            <RowCells row={row} current={current}/>
          </tr>
        }
        if listing.rows.is_empty() {
          <tr><td colspan="3" class="muted">"No scholar matches that search."</td></tr>
        }
      </tbody>
      <Totals/>
    </table>
  </div>
}

// `current` is the cursor's column, if it's in this row.
view RowCells(row: Row, current: Column?) {
  for position in 0..Column.year(row.cells.size).position() {
    column = Column.at(position)
    <GridCell row={row} column={column} is_current={current == column}/>
  }
}

view GridCell(row: Row, column: Column, is_current: Bool) {
  <td
    id={if is_current { cursor.cell_id } else { none }}
    role="gridcell"
    class.name={column is :name}
    class.year={column is :year(_)}
    aria-selected={is_current}
    on.click={
      if not is_current or cursor.draft is none {
        cursor.select(CellAddress { scholar: row.scholar.id, column })
      }
    }
    on.dblclick={if cursor.draft is none { cursor.open() }}
  >
    if column is :year(year) {
      <YearCell row={row} year={year}/>
    } else {
      <span class="words">{cell_text(row.scholar, fund.plan.prices, column)}</span>
    }
    if column is :name and fund.sponsored_ids.has(row.scholar.id) {
      <Icon name={icons.hand_heart} role="img" aria-label="sponsored"/>
    }
    if is_current and cursor.draft is some(draft) {
      <CellEditor key={row.scholar.id} scholar={row.scholar} column={column} draft={draft}/>
    }
  </td>
}
