// The dialog that names the girls of an intake, and makes the promise to them.
import browser
import fields
import extra/data_table
import widgets/dialog
import widgets/toasts
import ../cursor
import ../fund
import ../rules/naming { Line, first_clash, offers }
import ../rules/proposal { placeholder_names }
import ../rules/reading { no_school }

const scroller_id = "places"

// A row of the table, which only stands for one of the lines.
data LineRow { at: Size }
LineRow is fields.Fields

const columns: List<data_table.Column> = [
  data_table.column("line", "Line", width: 48, has_data: false),
  data_table.column("name", "Name", width: 240, has_data: false),
  data_table.column("school", "School", width: 200, has_data: false),
  data_table.column("cost", "TSh in all", width: 112, numeric: true, has_data: false),
]

fn first_lines() -> List<Line> {
  school = fund.intake_path.course.first().school
  placeholder_names(fund.plan, fund.proposal.count).map(name => Line { name, school })
}

// So that typing replaces a placeholder name.
fn select_text(event: browser.Event?) {
  if event?.target?.as<HTMLInputElement>() is some(field) { field.select() }
}

pub view PromiseList(on.close) {
  // Another tab may change the card while this is open, but these are the girls that were meant.
  var entrants = fund.entrants
  var as_opened = first_lines()
  var lines = @as_opened
  var problem: Text? = none

  live shown = offers(fund.plan, @entrants, @lines)
  live rows = List.filled_by(@lines.size, at => LineRow { at })
  live table = data_table.table(@rows, row => "{row.at}", columns, is_paged: false)

  fn go_to(at: Size) {
    Window.reveal_row(scroller_id, "{at}")
    Window.focus("place-{at}")
  }

  fn accept() {
    @problem = fund.promise_places(@entrants, @lines, copy @shown)
    if @problem is none {
      added = @lines.size.with_noun("new scholar", "new scholars")
      toasts.show("Added {added} to the grid.", kind: :success)
      cursor.select_newest()
      on.close()
    } else if first_clash(fund.plan, @shown) is some(clash) {
      go_to(clash.line)
    }
  }

  task start { go_to(0) }

  <dialog.AlertDialog class="naming" aria-label="Name the girls" on.close={on.close()}>
    <form on.submit={accept()} on.input={@problem = none}>
      <h2>"Name the girls"</h2>
      if @shown.first() is some(offer) {
        course = offer.path.course
        <p class="muted">
          "{@lines.size.with_noun("place", "places")}, from {course.first().grade.label} in {offer.first_year} through {course.last().grade.label}. Grades that her school doesn't teach are estimated."
        </p>
      }
      <data_table.Table table={@table} id={scroller_id} label="Places">
        view cell(row, field) {
          at = row.at
          offer = @shown[at]
          match field {
            "line" => "{at + 1}"
            "name" => <input
              id="place-{at}"
              aria-label="Name on line {at + 1}"
              autocomplete="off"
              placeholder={offer.name}
              value={edit @lines[at].name}
              on.focus={
                if @lines[at].name == @as_opened[at].name {
                  select_text(browser.event_of(event.handle))
                }
              }
            />
            "school" => <select
              aria-label="School on line {at + 1}"
              value={offer.path.course.first().school}
              on.change={@lines[at].school = value}
              on.keydown.enter={
                if event.target_is_self {
                  event.prevent_default()
                  accept()
                }
              }
            >
              for school in fund.plan.prices.schools if school.offers(@entrants.first) {
                <option value="{school.id}">{school.name}</option>
              }
              <option value="">{no_school}</option>
            </select>
            else => <span class="in-all-years">{offer.cost.with_commas()}</span>
          }
        }
      </data_table.Table>
      if @problem is some(problem) { <p class="danger" role="alert">{problem}</p> }
      <footer>
        <button type="button" on.click={on.close()}>"Cancel"</button>
        <button class="primary">"Make the promise"</button>
      </footer>
    </form>
  </dialog.AlertDialog>
}
