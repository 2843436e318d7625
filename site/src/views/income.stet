// The Income tab: what the fund has, and what it has been pledged.
import icons { Icon }
import extra/data_table
import widgets/menus
import ../fund
import ../rules/plan { CalendarYear, Pledge, last_year, max_amount }
import ../rules/reading { Refusal }
import ../rules/typing { checked_name }
import ./shillings_field { ShillingsField }

const years_offered = 25

const columns: List<data_table.Column> = [
  data_table.column("donor", "Donor", width: 270),
  data_table.column("amount", "TSh a year"),
  data_table.column("first", "First year"),
  data_table.column("last", "Last year"),
  data_table.column("is_counted", "Counted"),
  data_table.actions_column("Remove"),
]

pub view Income() {
  live table =
    data_table.table(fund.plan.pledges, pledge => "{pledge.id}", columns, is_paged: false)

  <section class="panel">
    <h2>"The fund"</h2>
    <div class="pairs">
      <label>
        "Fund's name"
        <input
          value={fund.plan.name}
          on.change={fund.change_or_warn(it => it.name = checked_name(value))}
        />
      </label>
      <label>
        "In the bank as {fund.plan.this_year} began"
        <ShillingsField
          label="In the bank"
          amount={fund.plan.in_bank}
          least={-max_amount}
          most={max_amount}
          on.set={fund.change(it => it.in_bank = value)}
        />
        <small>"Before any of this year's pledges or costs."</small>
      </label>
      <label>
        "Cushion"
        <ShillingsField
          label="Cushion"
          amount={fund.plan.cushion}
          most={max_amount}
          on.set={fund.change(it => it.cushion = value)}
        />
        <small>"Kept back for surprises. No intake may touch it."</small>
      </label>
    </div>
  </section>
  <section class="panel">
    <header>
      <hgroup>
        <h2>"Pledges"</h2>
        <p>
          "A pledge's years are those whose bills it arrives in time to pay, so a December gift belongs under the next year."
        </p>
        <p>"Switch one off to see how the fund would do without it."</p>
      </hgroup>
      <button on.click={add_pledge()}><Icon name={icons.plus}/>"Add pledge"</button>
    </header>
    <data_table.Table table={@table} label="Pledges" empty="No pledges yet.">
      view cell(pledge, field) { <PledgeField pledge={pledge} field={field}/> }
    </data_table.Table>
  </section>
}

fn add_pledge() {
  fund.change_or_warn(it => {
    (id, year) = ((it.pledges.map(pledge => pledge.id).max() else 0) + 1, it.this_year)
    it.pledges.push(Pledge { id, donor: "Donor {id}", amount: 0, first: year, last: year })
  })

  if fund.plan.pledges.last() is some(added) { Window.focus("donor-{added.id}") }
}

view PledgeField(pledge: Pledge, field: Str) {
  fn change(changed: fn(Pledge) -> Pledge fails Refusal) {
    fund.change_or_warn(it => {
      for edit other in it.pledges {
        if other.id == pledge.id { other = changed(other) }
      }
    })
  }

  match field {
    "donor" => <input
      id="donor-{pledge.id}"
      aria-label="Name of {pledge.donor}"
      value={pledge.donor}
      on.change={change(it => Pledge { ..it, donor: checked_name(value) })}
    />
    "amount" => <ShillingsField
      label="Amount from {pledge.donor}"
      amount={pledge.amount}
      most={max_amount}
      on.set={change(it => Pledge { ..it, amount: value })}
    />
    "first" => <YearField
      label="First year from {pledge.donor}"
      year={pledge.first}
      on.set={change(it => Pledge {
        ..it,
        first: value,
        last: it.last.map(last => max(last, value)),
      })}
    />
    "last" => <YearField
      label="Last year from {pledge.donor}"
      year={pledge.last else pledge.first}
      on.set={change(it => Pledge { ..it, first: min(it.first, value), last: value })}
    />
    "is_counted" => <input
      type="checkbox"
      role="switch"
      aria-label="Count {pledge.donor}"
      checked={pledge.is_counted}
      on.change={change(it => Pledge { ..it, is_counted: checked })}
    />
    else => <button
      class="ghost icon"
      aria-label="Remove {pledge.donor}"
      on.click={fund.change(it => it.pledges.retain(other => other.id != pledge.id))}
    >
      <Icon name={icons.trash_2}/>
    </button>
  }
}

// A pledge's first and last years push each other along. A <select> would do that at each year that
// the keys pass on the way, and leave the pledge longer than it was.
view YearField(label: Str, year: CalendarYear, on.set: CalendarYear) {
  live earliest = min(year, fund.plan.this_year)
  live latest = max(year, min(fund.plan.this_year + years_offered, last_year))

  <menus.Select aria-label={label}>
    view label() { "{year}" }
    for choice in @earliest..=@latest {
      <menus.Option selected={choice == year} on.click={on.set(choice)}>"{choice}"</menus.Option>
    }
  </menus.Select>
}
