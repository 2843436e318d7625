// The pledges that aren't for the whole fund, with what each holds and will pay.
import fields
import extra/data_table
import ../fund
import ../rules/editing { change_pledge }
import ../rules/plan { Amount, max_amount }
import ../rules/pledging { with_held }
import ../rules/sponsors { outcome, purpose_label }
import ./shillings_field { ShillingsField }

data Sponsorship { id: Int, donor: Text, girl: Text, held: Int, to_pay: Int, unused: Int }
Sponsorship is fields.Fields

const columns: List<data_table.Column> = [
  data_table.column("donor", "Donor"),
  data_table.column("girl", "For"),
  data_table.column("held", "Already held", width: 150),
  data_table.column("to_pay", "Will pay", width: 130),
  data_table.column("unused", "Unused", width: 130),
]

fn sponsorships() -> List<Sponsorship> {
  var found = List<Sponsorship>()
  for at, pledge in fund.plan.pledges {
    if pledge.purpose is :fund { continue }
    ending = outcome(fund.projected, at)
    found.push(Sponsorship {
      id: pledge.id,
      donor: pledge.donor,
      girl: purpose_label(fund.plan, pledge.purpose),
      held: pledge.held,
      to_pay: ending.paid,
      unused: ending.held,
    })
  }

  found
}

fn set_held(id: Int, held: Amount) {
  fund.change_or_warn(it => change_pledge(edit it, id, pledge => with_held(pledge, held)))
}

pub view Sponsorships() {
  live listed = sponsorships()
  live table = data_table.table(@listed, sponsor => "{sponsor.id}", columns, is_paged: false)

  <section class="panel">
    <header>
      <hgroup>
        <h2>"Sponsors"</h2>
        <p>
          "What each already held as {fund.plan.this_year} began, what it will pay from then on, and what will be unused when she finishes."
        </p>
      </hgroup>
    </header>
    <data_table.Table table={@table} class="sponsors" label="Sponsors">
      view cell(sponsor, field) {
        match field {
          "donor" => "{sponsor.donor}"
          "girl" => "{sponsor.girl}"
          "held" => <ShillingsField
            label="Already held from {sponsor.donor}"
            amount={sponsor.held}
            most={max_amount}
            on.set={set_held(sponsor.id, value)}
          />
          "to_pay" => <span class="to-pay">{sponsor.to_pay.with_commas()}</span>
          else => <span class="unused">{sponsor.unused.with_commas()}</span>
        }
      }
    </data_table.Table>
  </section>
}
