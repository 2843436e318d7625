// The field that covers a cell while it's typed into, with what could go there listed beneath it.
import widgets/combobox
import ../cursor
import ../fund
import ../rules/plan { Scholar }
import ../rules/typing { Column, cell_text, suggestions }

const editor_id = "cell-editor"

fn label_for(scholar: Scholar, column: Column) -> Text {
  match column {
    :name => "Name of {scholar.name}"
    :grade => "Grade of {scholar.name}"
    :school => "School of {scholar.name}"
    :year(year) => "{scholar.name} in {fund.plan.this_year + year}"
  }
}

pub view CellEditor(scholar: Scholar, column: Column, draft: Str) {
  live offered = suggestions(scholar, fund.plan.prices, column, draft)
  live list = combobox.choices(
    @offered,
    on.pick: if cursor.save_and_reveal(value) { Window.focus(cursor.grid_id) },
  )

  task start {
    @list.open()
    Window.place_caret(editor_id, draft)
  }

  fn press(event: KeyEvent) {
    event.stop_propagation()
    if event.key == "Escape" { return cursor.cancel() }
    if event.key == "Tab" and @list.active is some(at) { cursor.begin(@offered[at]) }
    if @list.press(event) or event.key is not ("Enter" | "Tab") { return }
    event.prevent_default()
    if not cursor.save_draft() { return }

    // Another tab may have removed her, and Tab mustn't then go to some other girl's name.
    if event.key == "Tab" and cursor.row is not none {
      cursor.move(if event.shift { :back } else { :forward })
    } else {
      cursor.reveal_cell()
    }

    Window.focus(cursor.grid_id)
  }

  <input
    id={editor_id}
    class="cell-editor"
    role="combobox"
    autofocus
    autocomplete="off"
    placeholder={cell_text(scholar, fund.plan.prices, column)}
    aria-label={label_for(scholar, column)}
    aria-invalid={cursor.problem is not none}
    aria-expanded={@list.is_showing}
    aria-controls={@list.id}
    aria-activedescendant={@list.active_id}
    value={draft}
    on.input={
      cursor.begin(value)
      @list.start_over()
    }
    on.keydown={press(event)}
    on.blur={cursor.save_or_drop_draft()}
  />
  <combobox.Listbox list={@list}>
    view row(choice) { {choice} }
  </combobox.Listbox>
}
