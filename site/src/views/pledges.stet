// The table of pledges on the Income tab.
import icons { Icon }
import extra/data_table
import widgets/toasts
import ../fund
import ../rules/editing { change_pledge }
import ../rules/names { checked_name }
import ../rules/plan { CalendarYear, Pledge, Purpose, last_year, max_amount }
import ../rules/pledging {
  add_pledge, make_for, remove_pledge, with_first_year, with_last_year, without_last_year,
}
import ../rules/refusals { Refusal }
import ../rules/sponsors { purpose_label, whole_fund }
import ./choice_field { Choice, ChoiceField }
import ./shillings_field { ShillingsField }

const years_offered = 25
const until_she_finishes = "Until she finishes"

const columns: List<data_table.Column> = [
  data_table.column("donor", "Donor", width: 188),
  data_table.column("purpose", "For", sortable: false, width: 162, searchable: false),
  data_table.column("amount", "TSh a year", width: 112),
  data_table.column("first", "First year", width: 100),
  data_table.column("last", "Last year", width: 160),
  data_table.column("is_counted", "Counted", width: 84),
  data_table.actions_column("Remove", width: 48),
]

pub view Pledges() {
  live table =
    data_table.table(fund.plan.pledges, pledge => "{pledge.id}", columns, is_paged: false)

  <section class="panel">
    <header>
      <hgroup>
        <h2>"Pledges"</h2>
        <p>
          "A pledge's years are those whose bills it arrives in time to pay, so a December gift belongs under the next year."
        </p>
        <p>
          "Switch one off to see how the fund would do without it. Change whom it's for only with the donor's consent."
        </p>
      </hgroup>
      <button on.click={add()}><Icon name={icons.plus}/>"Add pledge"</button>
    </header>
    <data_table.Table table={@table} class="pledges" label="Pledges" empty="No pledges yet.">
      // An entry can move a sorted row far away. If only those in view were drawn, it would go just
      // as the focus passed to its next field.
      view body() {
        if @table.sort is none {
          <data_table.Rows table={@table}>
            view row(index, row) {
              <data_table.TableRow table={@table} index={index} row={row} cell={PledgeField}/>
            }
          </data_table.Rows>
        } else {
          for index, row in @table.page key row.id {
            <data_table.TableRow table={@table} index={index} row={row} cell={PledgeField}/>
          }
        }
      }
    </data_table.Table>
  </section>
}

fn add() {
  fund.change_or_warn(it => add_pledge(edit it))
  if fund.plan.pledges.last() is some(added) { Window.focus("donor-{added.id}") }
}

fn remove(id: Int) {
  var removed: Pledge? = none
  fund.change(it => removed = remove_pledge(edit it, id))
  if removed is some(pledge) and pledge.purpose is not :fund {
    toasts.show(
      "Removed {pledge.donor}. The TSh {pledge.held.with_commas()} that it held has left the plan."
    )
  }
}

view PledgeField(pledge: Pledge, field: Str) {
  fn change(changed: fn(Pledge) -> Pledge fails Refusal) {
    fund.change_or_warn(it => change_pledge(edit it, pledge.id, changed))
  }

  match field {
    "donor" => <input
      id="donor-{pledge.id}"
      aria-label="Name of {pledge.donor}"
      value={pledge.donor}
      on.change={change(it => Pledge { ..it, donor: checked_name(value) })}
    />
    "purpose" => <PurposeField pledge={pledge}/>
    "amount" => <ShillingsField
      label="Amount from {pledge.donor}"
      amount={pledge.amount}
      most={max_amount}
      on.set={change(it => Pledge { ..it, amount: value })}
    />
    "first" => <YearField
      label="First year from {pledge.donor}"
      year={pledge.first}
      on.set={change(it => with_first_year(it, value))}
    />
    "last" => <YearField
      label="Last year from {pledge.donor}"
      year={pledge.last}
      may_be_open={pledge.purpose is not :fund}
      on.set={change(it => with_last_year(it, value))}
      on.leave_open={change(it => without_last_year(it))}
    />
    "is_counted" => <input
      type="checkbox"
      role="switch"
      aria-label="Count {pledge.donor}"
      checked={pledge.is_counted}
      on.change={change(it => Pledge { ..it, is_counted: checked })}
    />
    else => <button
      class="ghost icon"
      aria-label="Remove {pledge.donor}"
      on.click={remove(pledge.id)}
    >
      <Icon name={icons.trash_2}/>
    </button>
  }
}

live purposes = [Choice { value: Purpose.fund, label: whole_fund }]
  + fund.plan.scholars.map(scholar => Choice {
    value: Purpose.scholar(scholar.id),
    label: scholar.name,
  })

view PurposeField(pledge: Pledge) {
  // The list opens on what's chosen, so without this a second Enter would pick the whole fund.
  live ended: List<Choice<Purpose>> = if pledge.purpose is :ended(_) {
    [Choice { value: pledge.purpose, label: purpose_label(fund.plan, pledge.purpose) }]
  } else {
    []
  }

  <ChoiceField
    aria-label="Whom {pledge.donor} is for"
    choices={@ended + @purposes}
    chosen={pledge.purpose}
    on.pick={match value {
      :fund => fund.change_or_warn(it => make_for(edit it, pledge.id, none))
      :scholar(id) => fund.change_or_warn(it => make_for(edit it, pledge.id, id))
      :ended(_) => {}
    }}
  />
}

view YearField(
  label: Str,
  year: CalendarYear?,
  may_be_open: Bool = false,
  on.set: CalendarYear,
  on.leave_open,
) {
  live shown = year else fund.plan.this_year
  live earliest = min(@shown, fund.plan.this_year)
  live latest = max(@shown, min(fund.plan.this_year + years_offered, last_year))

  fn choices() -> List<Choice<CalendarYear?>> {
    var found = List<Choice<CalendarYear?>>()
    if may_be_open {
      found.push(Choice { value: none, label: until_she_finishes })
    }

    for choice in @earliest..=@latest { found.push(Choice { value: choice, label: "{choice}" }) }
    found
  }

  <ChoiceField
    aria-label={label}
    choices={choices()}
    chosen={year}
    on.pick={if value is some(picked) { on.set(picked) } else { on.leave_open() }}
  />
}
