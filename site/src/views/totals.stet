// The rows of money under the grid. They cover every scholar, whatever is being searched for.
import icons { Icon }
import ../fund

pub const totals_id = "totals"

pub view Totals() {
  var shows_parts = false
  live years = fund.projected.years

  <tfoot id={totals_id}>
    if @shows_parts {
      <Line name="fees" label="Fees" amounts={@years.map(year => year.cost.fees)}/>
      <Line name="boarding" label="Boarding" amounts={@years.map(year => year.cost.boarding)}/>
      <Line name="exams" label="Exams" amounts={@years.map(year => year.cost.exam)}/>
    }
    <tr class="total">
      <th scope="row">
        <button
          class="plain"
          aria-expanded={@shows_parts}
          on.click={@shows_parts = not @shows_parts}
        >
          "Total cost"
          <Icon name={if @shows_parts { icons.chevron_down } else { icons.chevron_up }}/>
        </button>
      </th>
      <td colspan="2" class="note">
        "all {fund.plan.scholars.size.with_noun("scholar", "scholars")}, in TSh"
      </td>
      for at, year in @years key at { <td class="amount">{year.cost.total.with_commas()}</td> }
    </tr>
    if fund.has_sponsors {
      <Line name="sponsored" label="Paid by sponsors" amounts={@years.map(year => year.sponsored)}/>
    }
    <Line name="pledged" label="Pledged" amounts={@years.map(year => year.pledged)}/>
    <tr class="left">
      <th scope="row">"Left at year's end"</th>
      <td colspan="2" class="note">"from {fund.plan.in_bank.with_commas()} in the bank"</td>
      for at, year in @years key at {
        <td
          class="amount"
          class.tightest={at == fund.tightest_year}
          class.short={year.left < fund.plan.cushion}
        >
          {year.left.with_commas()}
        </td>
      }
    </tr>
    if fund.proposal.count > 0 {
      <Line
        name="proposed"
        label="With {fund.proposal.count} new"
        amounts={fund.proposal.left_with(@years)}
      />
    }
    if fund.has_sponsors {
      <Line name="held" label="Held for named girls" amounts={@years.map(year => year.held)}/>
    }
  </tfoot>
}

view Line(name: HtmlName, label: Str, amounts: [Int]) {
  <tr class={name}>
    <th scope="row">{label}</th>
    <td colspan="2"></td>
    for at, amount in amounts key at { <td class="amount">{amount.with_commas()}</td> }
  </tr>
}
