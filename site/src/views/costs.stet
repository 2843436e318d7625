// The Schools & costs tab.
import icons { Icon }
import extra/data_table
import widgets/toasts
import ../fund
import ../rules/editing { change_school }
import ../rules/grades { Grade, Stage }
import ../rules/prices { Rates, School, Teaches, max_price, max_rise }
import ../rules/refusals { Refusal }
import ../rules/schools { new_school, remove_school, renamed, scholars_at }
import ./shillings_field { ShillingsField }

const columns: List<data_table.Column> = [
  data_table.column("name", "School", width: 270),
  data_table.column("teaches", "Teaches"),
  data_table.column("rates.fees", "Fees"),
  data_table.column("rates.boarding", "Boarding"),
  data_table.column("scholars", "Scholars", numeric: true, has_data: false),
  data_table.actions_column("Remove"),
]

pub view Costs() {
  <Schools/>
  <Estimates/>
  <ExamsAndRises/>
}

view Schools() {
  live table =
    data_table.table(fund.plan.prices.schools, school => "{school.id}", columns, is_paged: false)

  <section class="panel">
    <header>
      <hgroup>
        <h2>"Schools"</h2>
        <p>
          "A year's charges in TSh, at {fund.plan.this_year} prices. A day school's boarding is 0."
        </p>
      </hgroup>
      <button on.click={add_school()}><Icon name={icons.plus}/>"Add school"</button>
    </header>
    <data_table.Table table={@table} label="Schools" empty="No schools yet.">
      view cell(school, field) { <SchoolField school={school} field={field}/> }
    </data_table.Table>
  </section>
}

fn add_school() {
  if not fund.change_or_warn(it => it.prices.schools.push(new_school(it.prices))) { return }
  id = fund.plan.prices.schools.last()?.id else panic("a school was just added")
  if fund.entrants.school == id { fund.unplace_intake() }
  Window.focus("school-{id}")
}

fn remove(school: School) {
  displaced = scholars_at(fund.plan, school.id)
  fund.change(it => remove_school(edit it, school.id))
  if displaced > 0 {
    toasts.show(
      "Removed {school.name}, which leaves {displaced.with_noun("scholar", "scholars")} to be placed.",
      kind: :warning,
    )
  }
}

view SchoolField(school: School, field: Str) {
  fn change(changed: fn(School) -> School fails Refusal) {
    fund.change_or_warn(it => change_school(edit it, school.id, changed))
  }

  match field {
    "name" => <input
      id="school-{school.id}"
      aria-label="Name of {school.name}"
      value={school.name}
      on.change={change(it => renamed(it, fund.plan.prices, value))}
    />
    "teaches" => <select
      aria-label="Grades at {school.name}"
      value={school.teaches}
      on.change={change(it => School { ..it, teaches: value })}
    >
      for choice in Teaches.all { <option value={choice.name}>{choice.label}</option> }
    </select>
    "rates.fees" => <ShillingsField
      label="Fees at {school.name}"
      amount={school.rates.fees}
      most={max_price}
      on.set={change(it => School { ..it, rates: Rates { ..it.rates, fees: value } })}
    />
    "rates.boarding" => <ShillingsField
      label="Boarding at {school.name}"
      amount={school.rates.boarding}
      most={max_price}
      on.set={change(it => School { ..it, rates: Rates { ..it.rates, boarding: value } })}
    />
    "scholars" => <span class="attending">"{scholars_at(fund.plan, school.id)}"</span>
    else => <button class="ghost icon" aria-label="Remove {school.name}" on.click={remove(school)}>
      <Icon name={icons.trash_2}/>
    </button>
  }
}

view Estimates() {
  <section class="panel">
    <hgroup>
      <h2>"Estimates"</h2>
      <p>
        "For a year in which she has no school yet, as after she leaves primary. Err on the high side."
      </p>
    </hgroup>
    <div class="pairs estimates">
      for stage in Stage.all {
        rates = fund.plan.prices.estimates[Int(stage)]
        <fieldset>
          <legend><i class="swatch" data-stage={stage}></i>{stage.label}</legend>
          <label>
            "Fees"
            <ShillingsField
              label="Fees for {stage.label}"
              amount={rates.fees}
              most={max_price}
              on.set={fund.change(it => it.prices.estimates[Int(stage)].fees = value)}
            />
          </label>
          <label>
            "Boarding"
            <ShillingsField
              label="Boarding for {stage.label}"
              amount={rates.boarding}
              most={max_price}
              on.set={fund.change(it => it.prices.estimates[Int(stage)].boarding = value)}
            />
          </label>
        </fieldset>
      }
    </div>
  </section>
}

view ExamsAndRises() {
  <section class="panel">
    <hgroup>
      <h2>"Exams and rising prices"</h2>
      <p>
        "Each exam is paid for whenever its grade is taken. Every price rises each year, rounded up to the shilling."
      </p>
    </hgroup>
    <div class="pairs exams">
      for grade in Grade.all {
        exam = grade.exam else continue
        <label>
          "{exam.label}, {grade.label}"
          <ShillingsField
            label="{exam.label}, {grade.label}"
            amount={fund.plan.prices.exam_fees[Int(exam)]}
            most={max_price}
            on.set={fund.change(it => it.prices.exam_fees[Int(exam)] = value)}
          />
        </label>
      }
      <label>
        "Yearly rise"
        <select
          value={fund.plan.prices.yearly_rise}
          on.change={fund.change(it => it.prices.yearly_rise = value)}
        >
          for percent in 0..=max_rise { <option value="{percent}">"{percent}%"</option> }
        </select>
      </label>
    </div>
  </section>
}
