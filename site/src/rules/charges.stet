// What a year of school should cost, for the claims to hold prices.stet to. It's written a second
// time on purpose, and uses none of that file's functions or the columns of the grades' table, so
// that a slip in those can't change both sides of a proof.
import ./course { Class, SchoolId }
import ./grades { Grade }
import ./path { Slot }
import ./prices { Percent, Prices, Rates, Teaches }

// One class's three charges, at this year's prices.
pub spec data Charges { fees: Int, boarding: Int, exam: Int }

pub spec fn is_taught_at(grade: Grade, teaches: Teaches) -> Bool {
  match grade {
    :form1 | :form2 | :form3 | :form4 => teaches is :o_level | :secondary | :everything
    :form5 | :form6 => teaches is :a_level | :secondary | :everything
    else => teaches is :primary | :everything
  }
}

// Whether this school is on the list, and teaches this grade.
pub spec fn is_open_to(prices: Prices, id: SchoolId?, grade: Grade) -> Bool {
  prices.schools.first_where(school => id == school.id) is some(school)
    and is_taught_at(grade, school.teaches)
}

// She pays her school's rates if it teaches her grade, and otherwise the estimate for that grade.
spec fn rates_due(prices: Prices, class: Class) -> Rates {
  if prices.schools.first_where(school => class.school == school.id) is some(school) {
    if is_taught_at(class.grade, school.teaches) { return school.rates }
  }

  match class.grade {
    :form1 | :form2 | :form3 | :form4 => prices.estimates[1]
    :form5 | :form6 => prices.estimates[2]
    else => prices.estimates[0]
  }
}

spec fn exam_due(prices: Prices, grade: Grade) -> Int {
  match grade {
    :std4 => prices.exam_fees[0]
    :std7 => prices.exam_fees[1]
    :form2 => prices.exam_fees[2]
    :form4 => prices.exam_fees[3]
    :form6 => prices.exam_fees[4]
    else => 0
  }
}

pub spec fn charges_for(prices: Prices, class: Class) -> Charges {
  claim result.fees >= 0 and result.boarding >= 0 and result.exam >= 0

  rates = rates_due(prices, class)
  Charges { fees: rates.fees, boarding: rates.boarding, exam: exam_due(prices, class.grade) }
}

// What a price has become after some years. Each rise is rounded up to a whole shilling.
pub spec fn price_after(price: Int, rise: Percent, years: Size) -> Int {
  claim if price >= 0 { result >= price }

  if years == 0 { return price }
  (price_after(price, rise, years - 1) * (100 + rise) + 99) / 100
}

// A year in school costs its fees, boarding and exam, and any other year costs nothing.
pub spec fn due(prices: Prices, slot: Slot, year: Size) -> Int {
  claim result >= 0

  :studying(class) = slot else return 0
  charges = charges_for(prices, class)
  price_after(charges.fees, prices.yearly_rise, year)
    + price_after(charges.boarding, prices.yearly_rise, year)
    + price_after(charges.exam, prices.yearly_rise, year)
}
