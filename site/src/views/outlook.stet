// The tightest year, and a chart of what the fund has left at the end of each one.
import ../fund
import ../rules/chart { Bar, bars, in_brief }

pub view Outlook() {
  live left = fund.projected.years.get(fund.tightest_year)?.left else 0

  <section
    class="tightest-year"
    class.short={fund.first_short_year is not none}
    aria-labelledby="tightest-title"
  >
    <h2 id="tightest-title">"Tightest year"</h2>
    <p class="headline">
      <strong>"{fund.plan.this_year + fund.tightest_year}"</strong>
      <span>"TSh {@left.abs().with_commas()} {if @left < 0 { "short" } else { "left" }}"</span>
    </p>
    <p class="reason" role="status">{verdict(@left)}</p>
    <Chart/>
  </section>
}

fn verdict(least_left: Int) -> Text {
  plan = fund.plan
  if fund.first_short_year is some(year) {
    trouble = if plan.cushion > 0 { "falls below its cushion" } else { "runs out" }
    missing = plan.cushion - least_left
    return "The fund {trouble} in {plan.this_year + year}. It needs TSh {missing.with_commas()} more."
  }

  if plan.scholars.is_empty() { return "No promises have been made yet." }
  "Every promise is paid for, through {plan.this_year + fund.years_promised - 1}."
}

view Chart() {
  live drawn = bars(fund.projected.years[..fund.years_ahead], fund.proposal, fund.plan.cushion)

  <figure class="chart">
    <ol aria-label="Left at each year's end">
      for year, bar in @drawn.bars key year {
        <li class.tightest={year == fund.tightest_year} class.short={bar.left < fund.plan.cushion}>
          <span class="when">"{fund.plan.this_year + year}"</span>
          <span class="track">
            <i class="kept" style.left="{bar.kept.from}%" style.width="{bar.kept.width}%"></i>
            <i class="used" style.left="{bar.used.from}%" style.width="{bar.used.width}%"></i>
            <i class="cushion" style.left="{@drawn.cushion_at}%"></i>
          </span>
          <span class="brief">{in_brief(bar.left)}</span>
        </li>
      }
    </ol>
    <figcaption class="legend">
      <span><i class="swatch kept"></i>"Left at year's end"</span>
      if fund.proposal.count > 0 {
        <span><i class="swatch used"></i>"{fund.proposal.count} new would use"</span>
      }
      if fund.plan.cushion > 0 { <span><i class="cushion"></i>"Cushion"</span> }
    </figcaption>
  </figure>
}
