// All that the coordinator has typed, and what it means for the fund's money in any one year.
import fields
import json { Json }
import ./charges { due }
import ./path { Path }
import ./prices { Prices }

pub const max_amount = 1_000_000_000_000
pub const last_year = 2200

pub type Amount = Int where 0 <= it <= max_amount
pub type Balance = Int where -max_amount <= it <= max_amount
pub type CalendarYear = Int where 2000 <= it <= last_year

pub data Scholar is Json { key id: Int, name: Text, path: Path }

// A donor's gift of `amount` in each year from `first` to `last`. One that isn't counted stays on
// the list, and adds nothing.
pub data Pledge is Json {
  key id: Int,
  donor: Text,
  amount: Amount,
  first: CalendarYear,
  last: CalendarYear,
  is_counted: Bool = true,
} where first <= last

pub Pledge is fields.Fields

// `in_bank` is what the fund had as `this_year` began. `cushion` is the least that it may ever
// hold.
pub data Plan is Json {
  name: Text,
  this_year: CalendarYear,
  in_bank: Balance = 0,
  cushion: Amount = 0,
  scholars: List<Scholar> = [],
  pledges: List<Pledge> = [],
  prices: Prices,
}

pub fn Pledge.gives_in(self, year: Int) -> Int {
  claim result >= 0

  if @is_counted and @first <= year <= @last { @amount } else { 0 }
}

pub fn Plan.pledged_in(self, year: Size) -> Int {
  claim result == @given_in(year)

  @pledges.sum(pledge => pledge.gives_in(@this_year + year))
}

pub fn Plan.next_scholar_id(self) -> Int {
  claim every scholar in @scholars { scholar.id < result }

  (@scholars.map(scholar => scholar.id).max() else 0) + 1
}

// How many years it takes to see every scholar through. This year always counts.
pub fn Plan.years_promised(self) -> Size {
  claim result >= 1
  claim every scholar in @scholars {
    every year: Size { year < result or scholar.path.slot_in(year) is :finished }
  }

  var years: Size = 1
  for scholar in @scholars { years = max(years, scholar.path.length()) }
  years
}

// The plain meaning of the fund's figures, which the claims hold the code to.
pub spec fn cost_of(prices: Prices, path: Path, year: Size) -> Int {
  due(prices, path.slot_in(year), year)
}

pub spec fn Plan.spent_in(self, year: Size) -> Int {
  @scholars.sum(scholar => cost_of(@prices, scholar.path, year))
}

// It doesn't call `gives_in`, so that a slip there can't change both sides of a proof.
pub spec fn Plan.given_in(self, year: Size) -> Int {
  claim result >= 0

  @pledges.sum(pledge => {
    is_outside = @this_year + year < pledge.first or @this_year + year > pledge.last
    if is_outside or not pledge.is_counted { 0 } else { pledge.amount }
  })
}

// What's left once `years` years are over. Money can be carried forward, but never borrowed from a
// later pledge.
pub spec fn Plan.left_after(self, years: Size) -> Int {
  if years == 0 { return @in_bank }
  @left_after(years - 1) + @given_in(years - 1) - @spent_in(years - 1)
}

// Once every scholar has finished, the fund can only grow.
pub proof fn only_grows(plan: Plan, end: Size, years: Size) {
  require end <= years
  require every scholar in plan.scholars {
    every year: Size { year < end or scholar.path.slot_in(year) is :finished }
  }

  claim plan.left_after(years) >= plan.left_after(end)

  if years > end { only_grows(plan, end, years - 1) }
}
