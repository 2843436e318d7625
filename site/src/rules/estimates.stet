// The estimates that a course is priced at, and whether a listed school would cost more.
import ./charges { charges_for, is_open_to, is_taught_at }
import ./course { Class, Course }
import ./grades { Grade, Stage }
import ./prices { Prices, School }

// `price` is fees plus boarding, at this year's prices.
pub data Estimate { stage: Stage, price: Int, dearer: School? }

// The dearest school that teaches this grade, or the first listed in a tie, if it's over `price`.
fn dearest_over(prices: Prices, grade: Grade, price: Int) -> School? {
  spec teaching = prices.schools.filter(school => is_taught_at(grade, school.teaches))
  claim (result is none)
    == every school in teaching { school.rates.fees + school.rates.boarding <= price }
  claim if result is some(dearest) {
    most = dearest.rates.fees + dearest.rates.boarding
    teaching.first_where(school => school.rates.fees + school.rates.boarding >= most) == dearest
      and every school in teaching { school.rates.fees + school.rates.boarding <= most }
  }

  dearest = try prices.schools
    .filter(school => school.offers(grade))
    .min_by(school => -school.rates.total())
  if dearest.rates.total() > price { dearest } else { none }
}

fn estimate_for(prices: Prices, course: Course, stage: Stage) -> Estimate? {
  claim (result is none) == every class in course.classes {
    class.grade.stage != stage or is_open_to(prices, class.school, class.grade)
  }

  // It's what each of those classes is charged, and without a warning no school would charge more.
  claim every grade: Grade {
    if result is some(found) and grade.stage == stage {
      charges = charges_for(prices, Class { grade })
      found.stage == stage
        and found.price == charges.fees + charges.boarding
        and (found.dearer is none) == every school in prices.schools {
          not is_taught_at(grade, school.teaches)
            or school.rates.fees + school.rates.boarding <= found.price
        }
    }
  }

  unplaced = try course.classes.first_where(
    class => class.grade.stage == stage and prices.school_for(class) is none
  )
  price = prices.estimates[Int(stage)].total()
  Estimate { stage, price, dearer: dearest_over(prices, unplaced.grade, price) }
}

pub fn estimates_used(prices: Prices, course: Course) -> List<Estimate> {
  claim every estimate in result { estimate == estimate_for(prices, course, estimate.stage) }
  claim every class in course.classes {
    is_open_to(prices, class.school, class.grade)
      or any estimate in result { estimate.stage == class.grade.stage }
  }

  Stage.all.filter_map(stage => estimate_for(prices, course, stage))
}
