// Says how many new scholars the fund can take, and who they would be.
import icons { Icon }
import ../fund
import ../rules/estimates { estimates_used }
import ../rules/grades { Grade }
import ../rules/intake { max_intake }
import ../rules/path { latest_start }
import ../rules/proposal { Entrants }
import ../rules/reading { no_school }

pub view IntakeCard(on.promise) {
  live largest = fund.proposal.largest

  <section class="intake" aria-labelledby="intake-title">
    <h2 id="intake-title">"Largest safe intake"</h2>
    <p class="headline">
      <strong>"{@largest}{if @largest == max_intake { "+" } else { "" }}"</strong>
      <span>
        if @largest == 1 { "new scholar" } else { "new scholars" }
      </span>
    </p>
    <p class="reason">{explain_limit()}</p>
    <EntrantFields/>
    <Assumptions/>
    if @largest > 0 { <Promise on.press={on.promise()}/> }
  </section>
}

fn explain_limit() -> Text {
  (largest, gap) = (fund.proposal.largest, fund.proposal.one_more)
  if largest == max_intake {
    return "That's as many as this page will propose. Check the costs."
  }

  if fund.first_short_year is not none {
    return "The promises already made have to be paid for first."
  }

  who = if largest == 0 { "Even one" } else { "One more" }
  "{who} {gap.describe(fund.plan)}."
}

view EntrantFields() {
  live entrants = fund.entrants
  live course = fund.intake_path.course
  live first_outgrown = @course.classes.first_where(
    class => class.school is not none and fund.plan.prices.school_for(class) is none
  )

  <div class="fields">
    <label>
      "Starting in"
      <select
        value={@entrants.starts}
        on.change={fund.plan_for(Entrants { ..@entrants, starts: value })}
      >
        for year in 0..=latest_start {
          <option value="{year}">"{fund.plan.this_year + year}"</option>
        }
      </select>
    </label>
    <label>
      "From"
      <select
        value={@entrants.first}
        on.change={fund.plan_for(Entrants { ..@entrants, first: value })}
      >
        for grade in Grade.all { <option value={grade.name}>{grade.label}</option> }
      </select>
    </label>
    <label>
      "Through"
      <select
        value={@course.last().grade}
        on.change={fund.plan_for(Entrants { ..@entrants, last: value })}
      >
        for grade in Grade.all if grade.is_graduation() and not grade.is_before(@entrants.first) {
          <option value={grade.name}>{grade.label}</option>
        }
      </select>
    </label>
    <label class="across">
      "At"
      <select
        value={@course.first().school}
        on.change={fund.plan_for(Entrants { ..@entrants, school: value })}
      >
        for school in fund.plan.prices.schools if school.offers(@entrants.first) {
          <option value="{school.id}">{school.name}</option>
        }
        <option value="">"{no_school}, at the estimates"</option>
      </select>
    </label>
    if @first_outgrown is some(class) {
      <small class="across muted">
        "From {class.grade.label} they need another school, so the estimates apply."
      </small>
    }
  </div>
}

// What could make the intake less safe than it looks.
view Assumptions() {
  live estimates = estimates_used(fund.plan.prices, fund.intake_path.course)

  <div class="assumptions">
    for estimate in @estimates key estimate.stage {
      <p class="estimate">
        "{estimate.stage.label} estimate: TSh {estimate.price.with_commas()} a year"
      </p>
      if estimate.dearer is some(school) {
        <p class="alert warning">
          "{school.name} charges TSh {school.rates.total().with_commas()}, which is more."
        </p>
      }
    }
    if not @estimates.is_empty() {
      <p class="muted">"Fees plus boarding, at {fund.plan.this_year} prices."</p>
    }
    if fund.plan.cushion == 0 {
      <p class="alert warning">"The cushion is 0, so nothing is kept for repeats."</p>
    }
  </div>
}

view Promise(on.press) {
  live count = fund.proposal.count
  live each = fund.proposal.cost_of_each()

  <div class="promise">
    <label>
      <span>"Propose " <b>"{@count}"</b> ", at TSh {@each.with_commas()} each in all"</span>
      <input
        type="range"
        aria-label="Scholars to propose"
        min="0"
        max={fund.proposal.largest}
        value={@count}
        on.input={fund.want(value)}
      />
    </label>
    <button class="primary" disabled={@count == 0} on.click={on.press()}>
      <Icon name={icons.heart_handshake}/>
      if @count == 0 { "Make the promise" } else { "Promise {@count.with_noun("place", "places")}" }
    </button>
  </div>
}
