// The dialogs that put another plan in place of the open one.
import uploads
import widgets/dialog
import widgets/toasts
import ../fund
import ../rules/names { checked_name }
import ../rules/plan { CalendarYear }
import ../rules/sample { blank_plan }
import ../rules/saved_plans { read_plan }

view Warning() {
  <p class="muted">
    "This replaces {fund.plan.name}. Undo can bring that back for now, but only a backup will keep it."
  </p>
}

pub view NewPlan(on.close) {
  var name = ""
  var year: CalendarYear = fund.opened_in
  var problem: Text? = none

  fn start() {
    @problem = fund.change(it => it = blank_plan(checked_name(@name), @year))
    if @problem is none { on.close() }
  }

  <dialog.Dialog aria-label="Start a new plan" on.close={on.close()}>
    <form on.submit={start()}>
      <h2>"Start a new plan"</h2>
      <label>"Your fund's name" <input autofocus value={edit @name}/></label>
      <label>
        "First school year"
        <select value={edit @year}>
          for choice in fund.opened_in - 1..=fund.opened_in + 1 {
            <option value="{choice}">"{choice}"</option>
          }
        </select>
        <small>
          "It starts with made-up estimates and exam fees. Put in your own under Schools & costs."
        </small>
      </label>
      <Warning/>
      if @problem is some(problem) { <p class="danger" role="alert">{problem}</p> }
      <footer>
        <button type="button" on.click={on.close()}>"Cancel"</button>
        <button class="primary">"Start"</button>
      </footer>
    </form>
  </dialog.Dialog>
}

pub view OpenBackup(on.close) {
  var is_refused = false

  action open(file: File) {
    skip if running

    if read_plan(await Files.read_text(file) else "") is some(opened) {
      fund.change(it => it = opened)
      fund.unplace_intake()
      toasts.show("Opened {opened.name}.", kind: :success)
      await on.close()
    } else {
      @is_refused = true
    }
  }

  <dialog.Dialog aria-label="Open a backup" on.close={on.close()}>
    <form on.submit={on.close()}>
      <h2>"Open a backup"</h2>
      <uploads.DropZone class="empty" on.files={for file in value { open(file) }}>
        <p>"Drop a backup here, or"</p>
        <uploads.FileButton
          accept=".json"
          multiple={false}
          on.files={for file in value { open(file) }}
        >
          "Choose a file"
        </uploads.FileButton>
      </uploads.DropZone>
      <Warning/>
      if @is_refused {
        <p class="danger" role="alert">
          "That isn't a backup from this page. Nothing was changed."
        </p>
      }
      <footer><button>"Cancel"</button></footer>
    </form>
  </dialog.Dialog>
}
