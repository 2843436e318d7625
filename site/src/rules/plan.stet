// All that the coordinator has typed, and what it means for the fund's money in any one year.
import fields
import json { Json }
import ./charges { due }
import ./earmarks { sponsored_in }
import ./path { Path }
import ./prices { Prices }

pub const max_amount = 1_000_000_000_000
pub const last_year = 2200

pub type Amount = Int where 0 <= it <= max_amount
pub type Balance = Int where -max_amount <= it <= max_amount
pub type CalendarYear = Int where 2000 <= it <= last_year

pub data Scholar is Json { key id: Int, name: Text, path: Path }

// Whom a pledge is for. One that has ended keeps her name but not her id, which a later girl may
// get.
pub type Purpose = fund | scholar(id: Int) | ended(name: Text)

pub Purpose is Json

// A donor's gift of `amount` in each year from `first` to `last`, or until she finishes if that's
// none. One that isn't counted stays on the list, and gives nothing. `held` is what a sponsor had
// as this year began.
pub data Pledge is Json {
  key id: Int,
  donor: Text,
  amount: Amount,
  first: CalendarYear,
  last: CalendarYear?,
  is_counted: Bool = true,
  purpose: Purpose = :fund,
  held: Amount = 0,
} where first <= (last else first) and (purpose is not :fund or (last is not none and held == 0))

pub Pledge is fields.Fields

// `in_bank` is the fund's own money as `this_year` began. `cushion` is the least that it may ever
// hold. The pledges are in the order in which they were added.
pub data Plan is Json {
  name: Text,
  this_year: CalendarYear,
  in_bank: Balance = 0,
  cushion: Amount = 0,
  scholars: List<Scholar> = [],
  pledges: List<Pledge> = [],
  prices: Prices,
}

pub fn Pledge.gives_in(self, year: Int) -> Int {
  claim result >= 0 and result == @offered_in(year)

  if @is_counted and @first <= year <= (@last else year) { @amount } else { 0 }
}

pub fn Plan.pledged_in(self, year: Size) -> Int {
  claim result == @given_in(year)

  @pledges.sum(pledge => if pledge.purpose is :fund {
    pledge.gives_in(@this_year + year)
  } else {
    0
  })
}

// Those that have ended count too, since they may still hold money.
pub fn Plan.has_sponsors(self) -> Bool { @pledges.any(pledge => pledge.purpose is not :fund) }

pub fn Plan.sponsored_ids(self) -> List<Int> {
  @pledges.filter_map(pledge => if pledge.purpose is :scholar(id) { id } else { none })
}

pub fn Plan.next_scholar_id(self) -> Int {
  claim every scholar in @scholars { scholar.id < result }
  claim every pledge in @pledges {
    if pledge.purpose is :scholar(id) { id < result }
  }

  (max(@scholars.map(scholar => scholar.id).max() else 0, @sponsored_ids().max() else 0)) + 1
}

// How many years it takes to see every scholar through. This year always counts.
pub fn Plan.years_promised(self) -> Size {
  claim result >= 1
  claim every scholar in @scholars {
    every year: Size { year < result or scholar.path.slot_in(year) is :finished }
  }

  var years: Size = 1
  for scholar in @scholars { years = max(years, scholar.path.length()) }
  years
}

// The plain meaning of the fund's figures, which the claims hold the code to.
pub spec fn cost_of(prices: Prices, path: Path, year: Size) -> Int {
  due(prices, path.slot_in(year), year)
}

pub spec fn Plan.spent_in(self, year: Size) -> Int {
  @scholars.sum(scholar => cost_of(@prices, scholar.path, year))
}

// It doesn't call `gives_in`, so that a slip there can't change both sides of a proof.
pub spec fn Pledge.offered_in(self, year: Int) -> Int {
  claim result >= 0

  is_outside = year < @first or (@last is some(last) and year > last)
  if is_outside or not @is_counted { 0 } else { @amount }
}

// What's given to the whole fund.
pub spec fn Plan.given_in(self, year: Size) -> Int {
  claim result >= 0

  @pledges.sum(pledge => if pledge.purpose is :fund {
    pledge.offered_in(@this_year + year)
  } else {
    0
  })
}

// The fund's own money once `years` years are over. It pays whatever the sponsors don't. Money can
// be carried forward, but never borrowed from a later pledge.
pub spec fn Plan.left_after(self, years: Size) -> Int {
  if years == 0 { return @in_bank }
  year = years - 1
  @left_after(year) + @given_in(year) - (@spent_in(year) - sponsored_in(self, year))
}

// Once every scholar has finished, the fund can only grow.
pub proof fn only_grows(plan: Plan, end: Size, years: Size) {
  require end <= years
  require every scholar in plan.scholars {
    every year: Size { year < end or scholar.path.slot_in(year) is :finished }
  }

  claim plan.left_after(years) >= plan.left_after(end)

  if years > end { only_grows(plan, end, years - 1) }
}
