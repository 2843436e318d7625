// The dialogs that add scholars to the grid.
import widgets/dialog
import widgets/toasts
import ../cursor
import ../fund
import ../rules/course { Class, SchoolId }
import ../rules/enrolling { enroll, with_list }
import ../rules/grades { Grade }
import ../rules/reading { no_school }

// It stays open after each scholar, since there's usually a class of them to type.
pub view AddScholar(on.close) {
  var name = ""
  var grade = Grade.form1
  var chosen: SchoolId? = none
  var problem: Text? = none
  var last_added: Text? = none

  live school = fund.plan.prices.school_for(Class { grade: @grade, school: @chosen })?.id

  fn add() {
    @problem = fund.change(it => enroll(edit it, @name, @grade, @school))
    if @problem is none {
      (@last_added, @name) = (Text(@name.trim()), "")
      cursor.select_newest()
    }

    Window.focus("new-name")
  }

  <dialog.Dialog aria-label="Add a scholar" on.close={on.close()}>
    <form on.submit={add()}>
      <h2>"Add a scholar"</h2>
      <label>"Name" <input id="new-name" autofocus autocomplete="off" value={edit @name}/></label>
      <label>
        "Grade in {fund.plan.this_year}"
        <select value={edit @grade}>
          for choice in Grade.all { <option value={choice.name}>{choice.label}</option> }
        </select>
      </label>
      <label>
        "Her school"
        <select value={@school} on.change={@chosen = value}>
          for choice in fund.plan.prices.schools if choice.offers(@grade) {
            <option value="{choice.id}">{choice.name}</option>
          }
          <option value="">{no_school}</option>
        </select>
      </label>
      if @problem is some(problem) {
        <p class="danger" role="alert">{problem}</p>
      } else if @last_added is some(added) {
        <p class="success" role="status">"Added {added}. Type the next name, or press Done."</p>
      }
      <footer>
        <button type="button" on.click={on.close()}>"Done"</button>
        <button class="primary">"Add"</button>
      </footer>
    </form>
  </dialog.Dialog>
}

type Preview = ready(Int) | refused(Text)

fn preview(text: Str) -> Preview {
  longer = with_list(fund.plan, text) catch refusal { return :refused(refusal.reason) }
  :ready(longer.scholars.size - fund.plan.scholars.size)
}

pub view PasteList(pasted: Str, on.close) {
  var text = Text(pasted)
  live found = preview(@text)
  live count = if @found is :ready(count) { count } else { 0 }

  fn add() {
    added = @count.with_noun("scholar", "scholars")
    if not fund.change_or_warn(it => it = with_list(it, @text)) { return }
    toasts.show("Added {added}.", kind: :success)
    cursor.select_newest()
    on.close()
  }

  <dialog.AlertDialog aria-label="Paste a list" on.close={on.close()}>
    <form on.submit={add()}>
      <h2>"Paste a list"</h2>
      <label>
        "One scholar to a line"
        <textarea
          class="pasted"
          autofocus
          placeholder="Rose Mrema, Form 2, Tumaini Girls"
          value={edit @text}
        ></textarea>
      </label>
      <p class="muted">
        "Give her name, grade and school, with commas or copied from a spreadsheet."
      </p>
      if @found is :refused(reason) { <p class="danger" role="alert">{reason}</p> }
      <footer>
        <button type="button" on.click={on.close()}>"Cancel"</button>
        <button class="primary" disabled={@count == 0}>
          "Add {@count.with_noun("scholar", "scholars")}"
        </button>
      </footer>
    </form>
  </dialog.AlertDialog>
}
