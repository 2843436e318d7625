// Where the bars of the chart go, in percentages of its width.
import ./projection { YearTotals }
import ./proposal { Proposal }

pub data Span { from: F64, width: F64 }

// `used` is the part of what's `left` that the proposed intake would spend, and `kept` is the rest.
pub data Bar { left: Int, kept: Span, used: Span }

pub data Chart { bars: List<Bar>, cushion_at: F64 }

data Scale { low: Int, high: Int }

fn Scale.place(self, amount: Int) -> F64 { F64(amount - @low) * 100.0 / F64(@high - @low) }

fn Scale.between(self, a: Int, b: Int) -> Span {
  Span { from: @place(min(a, b)), width: @place(max(a, b)) - @place(min(a, b)) }
}

pub fn bars(years: [YearTotals], proposal: Proposal, cushion: Int) -> Chart {
  amounts = years.map(year => year.left)
  scale = Scale {
    low: min(amounts.min() else 0, 0),
    high: max(amounts.max() else 0, max(cushion, 1)),
  }

  left_with = proposal.left_with(years)
  drawn = List.filled_by(amounts.size, year => {
    (left, kept) = (amounts[year], left_with[year])
    Bar { left, kept: scale.between(0, kept), used: scale.between(kept, left) }
  })

  Chart { bars: drawn, cushion_at: scale.place(cushion) }
}

// An amount such as "17.0m". It's rounded down, so that it never looks better than it is.
pub fn in_brief(amount: Int) -> Text {
  if amount.abs() < 1_000_000 { return amount.with_commas() }
  tenths = amount.floor_div(100_000).abs()
  "{if amount < 0 { "-" } else { "" }}{(tenths / 10).with_commas()}.{tenths % 10}m"
}

expect in_brief(17_099_999) == "17.0m"
  and in_brief(-1_210_000) == "-1.3m"
  and in_brief(-900) == "-900"
