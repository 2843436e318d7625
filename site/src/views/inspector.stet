// The bar above the grid. It explains the current cell, and has a button for each thing that can be
// typed there.
import icons { Icon }
import widgets/menus
import widgets/toasts
import ../cursor
import ../fund
import ../rules/editing { change_scholar }
import ../rules/grades { Grade }
import ../rules/plan { Scholar }
import ../rules/pledging { remove_scholar }
import ../rules/projection { Cell, Row }
import ../rules/reshaping { Entry, entry_in, promised_through }
import ../rules/sponsors { payers }
import ../rules/typing { suggestions }
import ./choice_field { Choice, ChoiceField }

pub view Inspector() {
  <div
    class="inspector"
    class.with-payers={not fund.sponsored_ids.is_empty()}
    class.refused={cursor.problem is not none}
  >
    if cursor.problem is some(problem) {
      <p role="alert"><Icon name={icons.circle_alert}/>{problem}</p>
    } else if cursor.row is some(row) {
      if cursor.column is :year(year) {
        <AboutYear row={row} year={year}/>
      } else {
        <AboutScholar row={row}/>
      }
    } else {
      <p class="hint">
        "Pick a year in any row, and type " <kbd>"repeat"</kbd> ", " <kbd>"pause"</kbd>
        " or the name of another school. The rest of her row follows."
      </p>
    }
  </div>
}

fn describe(cell: Cell, graduates: Bool) -> Text {
  class = match cell.slot {
    :studying(class) => class
    :paused => return "Out of school, at no cost. Her remaining grades wait for her."
    :waiting => return "She hasn't started yet."
    :finished => return if graduates { "She has finished." } else { "Her support has ended." }
  }

  var parts: List<Text> = ["fees {cell.cost.fees.with_commas()}"]
  if cell.cost.boarding > 0 { parts.push("boarding {cell.cost.boarding.with_commas()}") }
  if class.grade.exam is some(exam) { parts.push("{exam.label} {cell.cost.exam.with_commas()}") }
  place = if fund.plan.prices.school_for(class) is some(school) {
    " at {school.name}"
  } else {
    ", estimated"
  }

  "{class.grade.label}{place}: {parts.join(" + ")}"
}

fn describe_payers(row: Row, year: Size) -> Text {
  found = payers(fund.plan, fund.projected, row, year)
  sponsors = found.sponsors.map(payment => "{payment.donor} pays {payment.paid.with_commas()}")
  "{sponsors.join(", ")}, and the fund pays {found.fund.with_commas()}"
}

fn clear_label(entry: Entry) -> Str {
  match entry {
    :pause => "Clear pause"
    :repeat => "Clear repeat"
    else => "Clear transfer"
  }
}

// The focus goes back to the grid, since the button that was pressed may be about to go.
fn enter(typed: Str) {
  cursor.save_and_reveal(typed)
  Window.focus(cursor.grid_id)
}

view AboutYear(row: Row, year: Size) {
  live offered = suggestions(row.scholar, fund.plan.prices, :year(year), "")
  live schools = @offered.filter(choice => choice is not ("Repeat" | "Pause"))
  live entry = entry_in(row.scholar.path, year)

  <p>
    <strong>"{row.scholar.name} in {fund.plan.this_year + year}"</strong>
    if row.cells.get(year) is some(cell) {
      <span class="detail">{describe(cell, row.scholar.path.course.graduates())}</span>
      if cell.slot is :studying(_) and fund.sponsored_ids.has(row.scholar.id) {
        <span class="detail payers">{describe_payers(row, year)}</span>
      }
    }
  </p>
  <div class="actions">
    if @entry is some(made) {
      <button class="small ghost" on.click={enter("")}>
        <Icon name={icons.x}/>{clear_label(made)}
      </button>
    }
    <button
      class="small"
      disabled={not @offered.has("Repeat") or @entry == Entry.repeat}
      on.click={enter("Repeat")}
    >
      <Icon name={icons.repeat_2}/>"Repeat"
    </button>
    <button
      class="small"
      disabled={not @offered.has("Pause") or @entry == Entry.pause}
      on.click={enter("Pause")}
    >
      <Icon name={icons.pause}/>"Pause"
    </button>
    <menus.Menu class="small" disabled={@schools.is_empty()}>
      view label() { <Icon name={icons.school}/>"Transfer" }
      for name in @schools {
        <menus.MenuItem on.click={enter(name)}>{name}</menus.MenuItem>
      }
    </menus.Menu>
  </div>
}

fn promise_through(id: Int, grade: Grade) {
  fund.change_or_warn(it => {
    change_scholar(edit it, id, (girl, _) => Scholar {
      ..girl,
      path: promised_through(girl.path, grade),
    })
  })
}

fn remove(scholar: Scholar) {
  fund.change(it => remove_scholar(edit it, scholar))
  toasts.show("Removed {scholar.name}. Undo brings her back.")
  Window.focus(cursor.grid_id)
}

view AboutScholar(row: Row) {
  live course = row.scholar.path.course
  live last_year = fund.plan.this_year + row.scholar.path.length() - 1
  live ending = if @course.graduates() { "Finishes" } else { "Her support ends" }
  live last_grades = Grade.all.filter(grade => not grade.is_before(@course.first().grade))

  <p>
    <strong>{row.scholar.name}</strong>
    <span class="detail">
      "{@ending} in {@last_year}, with TSh {row.total().with_commas()} still to pay"
    </span>
  </p>
  <div class="actions">
    <label>
      "Promised through"
      <ChoiceField
        class="small"
        choices={@last_grades.map(grade => Choice { value: grade, label: grade.label })}
        chosen={@course.last().grade}
        on.pick={promise_through(row.scholar.id, value)}
      />
    </label>
    <button class="small" on.click={cursor.open()}><Icon name={icons.pencil}/>"Edit cell"</button>
    <button
      class="small ghost"
      aria-label="Remove {row.scholar.name}"
      on.click={remove(row.scholar)}
    >
      <Icon name={icons.trash_2}/>"Remove"
    </button>
  </div>
}
