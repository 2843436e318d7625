// What a year of study costs. Every amount is a whole number of Tanzanian shillings.
import fields
import json { Json }
import ./charges { charges_for, due, is_taught_at, price_after }
import ./course { Class, SchoolId }
import ./grades { Grade, Stage }
import ./path { Slot }

// These limits are far above any real school's, and keep every total well inside an Int.
pub const max_price = 100_000_000
pub const max_rise = 25

pub type Price = Int where 0 <= it <= max_price
pub type Percent = Int where 0 <= it <= max_rise

// A year's charges at this year's prices. A day school's boarding is 0.
pub data Rates is Json { fees: Price, boarding: Price }

pub fn Rates.total(self) -> Int { Int(@fees) + @boarding }

pub table Teaches | label: Str        | first: Grade | last: Grade {
  primary         | "Std 1–7"         | :std1        | :std7
  o_level         | "Form 1–4"        | :form1       | :form4
  a_level         | "Form 5–6"        | :form5       | :form6
  secondary       | "Form 1–6"        | :form1       | :form6
  everything      | "Std 1 to Form 6" | :std1        | :form6
}

pub data School is Json { key id: SchoolId, name: Text, teaches: Teaches, rates: Rates }

pub School is fields.Fields

pub fn School.offers(self, grade: Grade) -> Bool {
  claim result == is_taught_at(grade, @teaches)

  Int(@teaches.first) <= Int(grade) <= Int(@teaches.last)
}

// `estimates` has a place for each Stage, and `exam_fees` for each Exam.
pub data Prices is Json {
  schools: List<School> = [],
  estimates: [Rates; 3],
  exam_fees: [Price; 5],
  yearly_rise: Percent = 0,
}

pub type Cost {
  pub readonly fees: Int,
  pub readonly boarding: Int,
  pub readonly exam: Int,
  pub readonly total: Int,
}
  claim @total == @fees + @boarding + @exam

pub fn Cost.new(fees: Int = 0, boarding: Int = 0, exam: Int = 0) -> Cost {
  Cost { fees, boarding, exam, total: fees + boarding + exam }
}

pub fn Cost.plus(self, other: Cost) -> Cost {
  Cost(fees: @fees + other.fees, boarding: @boarding + other.boarding, exam: @exam + other.exam)
}

pub fn Prices.school(self, id: SchoolId?) -> read School? {
  @schools.first_where(school => school.id == id)
}

// Where she takes this class. It's none if she has no school, or has outgrown it.
pub fn Prices.school_for(self, class: Class) -> read School? {
  school = try @school(class.school)
  if school.offers(class.grade) { school } else { none }
}

// A class that has no school is still promised, so it's priced at its stage's estimate.
fn Prices.rates_for(self, class: Class) -> Rates {
  @school_for(class)?.rates else @estimates[Int(class.grade.stage)]
}

fn Prices.exam_fee(self, class: Class) -> Price {
  if class.grade.exam is some(exam) { @exam_fees[Int(exam)] } else { 0 }
}

pub fn Prices.risen(self, price: Price, years: Size) -> Int {
  claim result == price_after(price, @yearly_rise, years)

  var risen: Int = price
  for year in 0..years {
    invariant risen == price_after(price, @yearly_rise, year)

    risen += (risen * @yearly_rise).ceil_div(100)
  }

  risen
}

// Whether the total and each of its parts are what charges.stet says.
pub spec fn Cost.is_due(self, prices: Prices, slot: Slot, year: Size) -> Bool {
  :studying(class) = slot else return @total == 0 and @fees == 0 and @boarding == 0 and @exam == 0
  charges = charges_for(prices, class)
  @total == due(prices, slot, year)
    and @fees == price_after(charges.fees, prices.yearly_rise, year)
    and @boarding == price_after(charges.boarding, prices.yearly_rise, year)
    and @exam == price_after(charges.exam, prices.yearly_rise, year)
}

pub fn Prices.cost(self, slot: Slot, year: Size) -> Cost {
  claim result.is_due(self, slot, year)

  class = slot.class() else return Cost()
  rates = @rates_for(class)
  Cost(
    fees: @risen(rates.fees, year),
    boarding: @risen(rates.boarding, year),
    exam: @risen(@exam_fee(class), year),
  )
}
