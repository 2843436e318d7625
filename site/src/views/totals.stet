// The rows of money under the grid. They cover every scholar, whatever is being searched for.
import icons { Icon }
import ../fund
import ../rules/total_rows { TotalRow, rows_shown }

pub const totals_id = "totals"

live years = fund.projected.years

fn amounts_of(row: TotalRow) -> List<Int> { @years.map(year => row.amount_in(year)) }

pub view Totals() {
  var shows_parts = false

  <tfoot id={totals_id}>
    for row in rows_shown(fund.has_sponsors, shows_parts: @shows_parts) {
      match row {
        :total => <CostLine row={row} shows_parts={edit @shows_parts}/>
        :left => {
          <LeftLine row={row}/>
          if fund.proposal.count > 0 {
            <Line
              class="proposed"
              label="With {fund.proposal.count} new"
              amounts={fund.proposal.left_with(@years)}
            />
          }
        }
        else => <Line
          class={row.name}
          data-group={row.group}
          label={row.label}
          amounts={amounts_of(row)}
        />
      }
    }
  </tfoot>
}

view CostLine(row: TotalRow, edit shows_parts: Bool) {
  <tr class={row.name}>
    <th scope="row">
      <button class="plain" aria-expanded={@shows_parts} on.click={@shows_parts = not @shows_parts}>
        {row.label}
        <Icon name={if @shows_parts { icons.chevron_down } else { icons.chevron_up }}/>
      </button>
    </th>
    <td colspan="2" class="note">
      "all {fund.plan.scholars.size.with_noun("scholar", "scholars")}, in TSh"
    </td>
    for at, amount in amounts_of(row) key at { <td class="amount">{amount.with_commas()}</td> }
  </tr>
}

view LeftLine(row: TotalRow) {
  <tr class={row.name}>
    <th scope="row">{row.label}</th>
    <td colspan="2" class="note">"from {fund.plan.in_bank.with_commas()} in the bank"</td>
    for at, left in amounts_of(row) key at {
      <td
        class="amount"
        class.tightest={at == fund.tightest_year}
        class.short={left < fund.plan.cushion}
      >
        {left.with_commas()}
      </td>
    }
  </tr>
}

view Line(label: Str, amounts: [Int], ...tr) {
  <tr ...>
    <th scope="row">{label}</th>
    <td colspan="2"></td>
    for at, amount in amounts key at { <td class="amount">{amount.with_commas()}</td> }
  </tr>
}
