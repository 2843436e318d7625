// A planner for a scholarship fund, which promises each girl support until she finishes school.
import icons { Icon }
import ./fund
import ./views/roster { Roster }

view Page() {
  <div class="app">
    <header class="masthead">
      <span class="emblem"><Icon name={icons.graduation_cap}/></span>
      <hgroup>
        <h1>"Scholarship Promise Planner"</h1>
        <p>"{fund.plan.name} · school year {fund.plan.this_year}"</p>
      </hgroup>
    </header>
    <main class="workspace"><Roster/></main>
  </div>
}
