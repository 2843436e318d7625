// The Income tab: what the fund has, and what it has been pledged.
import ../fund
import ../rules/names { checked_name }
import ../rules/plan { max_amount }
import ../rules/pledging { in_all }
import ./pledges { Pledges }
import ./shillings_field { ShillingsField }
import ./sponsorships { Sponsorships }

pub view Income() {
  <TheFund/>
  <Pledges/>
  if fund.has_sponsors { <Sponsorships/> }
}

view TheFund() {
  <section class="panel">
    <h2>"The fund"</h2>
    <div class="pairs">
      <label>
        "Fund's name"
        <input
          value={fund.plan.name}
          on.change={fund.change_or_warn(it => it.name = checked_name(value))}
        />
      </label>
      <label>
        "In the bank as {fund.plan.this_year} began"
        <ShillingsField
          label="In the bank"
          amount={fund.plan.in_bank}
          least={-max_amount}
          most={max_amount}
          on.set={fund.change(it => it.in_bank = value)}
        />
        <small>"The fund's own money, before any of this year's pledges or costs."</small>
      </label>
      <label>
        "Cushion"
        <ShillingsField
          label="Cushion"
          amount={fund.plan.cushion}
          most={max_amount}
          on.set={fund.change(it => it.cushion = value)}
        />
        <small>"Kept back for surprises. No intake may touch it."</small>
      </label>
    </div>
    <p class="in-all">
      "The bank and what sponsors already held come to "
      <b>"TSh {in_all(fund.plan).with_commas()}"</b>
      " in all, to check against your statement."
    </p>
  </section>
}
