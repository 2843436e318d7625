// The bar along the top, with Undo and what can be done to the plan as a whole.
import icons { Icon }
import locale
import widgets/dialog
import widgets/menus
import ../fund
import ../rules/new_year { a_year_on, graduating }

pub view Masthead() {
  <header class="masthead">
    <span class="emblem"><Icon name={icons.graduation_cap}/></span>
    <hgroup>
      <h1>"Scholarship Promise Planner"</h1>
      <p>"{fund.plan.name} · school year {fund.plan.this_year}"</p>
    </hgroup>
    <button
      class="ghost icon"
      aria-label="Undo"
      title="Undo"
      disabled={not fund.history.can_undo()}
      on.click={fund.step_back()}
    >
      <Icon name={icons.undo_2}/>
    </button>
    <button
      class="ghost icon"
      aria-label="Redo"
      title="Redo"
      disabled={not fund.history.can_redo()}
      on.click={fund.step_forward()}
    >
      <Icon name={icons.redo_2}/>
    </button>
    <menus.Menu class="ghost">
      view label() { "Plan" <Icon name={icons.chevron_down}/> }
      <menus.MenuItem on.click={move_on()}>"Move on to {fund.plan.this_year + 1}…"</menus.MenuItem>
    </menus.Menu>
  </header>
}

action move_on() {
  skip if running

  year = copy fund.plan.this_year
  leavers = graduating(fund.plan).map(scholar => scholar.name)
  farewell = if leavers.is_empty() {
    ""
  } else {
    " {locale.list(leavers)} will have finished, and will leave the grid."
  }

  detail = "Each row moves on a year, prices rise, and what's left becomes the bank balance, which you can correct under Income.{farewell}"
  if not await dialog.confirm("Move on to {year + 1}?", detail: detail, accept: "Move on") {
    return
  }

  // Another tab may have moved on while the question was open.
  fund.change_or_warn(it => if it.this_year == year { it = a_year_on(it) })
}
