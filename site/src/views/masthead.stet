// The bar along the top, with Undo and what can be done to the plan as a whole.
import browser
import icons { Icon }
import json
import locale
import widgets/dialog
import widgets/menus
import ../fund
import ../rules/exporting { spreadsheet }
import ../rules/new_year { a_year_on, leaving }
import ../rules/sample { sample_name }
import ./replacing { NewPlan, OpenBackup }

type Replacing = with_new | with_backup

pub view Masthead() {
  var replacing: Replacing? = none

  <header class="masthead">
    <span class="emblem"><Icon name={icons.graduation_cap}/></span>
    <hgroup>
      <h1>"Scholarship Promise Planner"</h1>
      <p>"{fund.plan.name} · school year {fund.plan.this_year}"</p>
    </hgroup>
    if fund.plan.name == sample_name {
      <button class="invite" on.click={@replacing = :with_new}>"Start your own plan"</button>
    } else if fund.plan.this_year < fund.opened_in {
      <button class="invite" on.click={move_on()}>"{fund.plan.this_year} is over. Move on?"</button>
    }
    <button
      class="ghost icon"
      aria-label="Undo"
      data-tip="Undo"
      disabled={not fund.history.can_undo()}
      on.click={fund.step_back()}
    >
      <Icon name={icons.undo_2}/>
    </button>
    <button
      class="ghost icon"
      aria-label="Redo"
      data-tip="Redo"
      disabled={not fund.history.can_redo()}
      on.click={fund.step_forward()}
    >
      <Icon name={icons.redo_2}/>
    </button>
    <menus.Menu class="ghost">
      view label() { "Plan" <Icon name={icons.chevron_down}/> }
      <menus.MenuItem on.click={move_on()}>"Move on to {fund.plan.this_year + 1}…"</menus.MenuItem>
      <hr/>
      <menus.MenuItem on.click={download(spreadsheet(fund.plan, fund.projected), "csv")}>
        "Download as a spreadsheet"
      </menus.MenuItem>
      <menus.MenuItem on.click={Window.print()}>"Print"</menus.MenuItem>
      <hr/>
      <menus.MenuItem on.click={download(json.encode(fund.plan), "json")}>
        "Save a backup"
      </menus.MenuItem>
      <menus.MenuItem on.click={@replacing = :with_backup}>"Open a backup…"</menus.MenuItem>
      <menus.MenuItem on.click={@replacing = :with_new}>"Start a new plan…"</menus.MenuItem>
    </menus.Menu>
  </header>
  match @replacing {
    some(:with_new) => <NewPlan on.close={@replacing = none}/>
    some(:with_backup) => <OpenBackup on.close={@replacing = none}/>
    none => {}
  }
}

fn download(text: Str, extension: Str) {
  Files.download(File([text], "promises-{fund.plan.this_year}.{extension}"))
}

fn farewell() -> Text {
  var words = ""
  for graduates in [true, false] {
    leavers = leaving(fund.plan).filter(scholar => scholar.path.course.graduates() == graduates)
    if leavers.is_empty() { continue }
    names = locale.list(leavers.map(scholar => scholar.name))
    words += if graduates {
      " {names} will have finished, and will leave the grid."
    } else {
      " Support ends for {names}, who will leave the grid."
    }
  }

  words
}

fn unused_money() -> Text {
  leavers = Map.of(leaving(fund.plan), scholar => (scholar.id, scholar.name))
  var words = ""
  for at, pledge in fund.plan.pledges {
    :scholar(id) = pledge.purpose else continue
    girl = leavers.get(id) else continue
    unused = fund.projected.shares[0][at].held
    words += " The pledge from {pledge.donor} for {girl} ends, with TSh {unused.with_commas()} unused."
  }

  words
}

action move_on() {
  skip if running

  year = copy fund.plan.this_year
  detail = "Each row moves on a year, prices rise, and what's left becomes the bank balance, which you can correct under Income.{farewell()}{unused_money()}"
  if not await dialog.confirm("Move on to {year + 1}?", detail: detail, accept: "Move on") {
    return
  }

  // Another tab may have moved on while the question was open.
  fund.change_or_warn(it => if it.this_year == year { it = a_year_on(it) })
}
