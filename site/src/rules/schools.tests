import ./examples { hill, lake, small_plan, small_prices, town }
import ./course { Class }
import ./new_year { a_year_on }
import ./reading { school_named }
import ./reshaping { reshaped }

test "a school's name has to be its own" {
  prices = small_prices()
  expect renamed(prices.schools[0], prices, "HILL GIRLS").name == "HILL GIRLS"
  for typed in ["lake day", "", "Pause", "r", "Form 1", "to be placed"] {
    expect renamed(prices.schools[0], prices, typed) fails Refusal { .. }
  }
}

test "a new school doesn't inherit a removed one's scholars" {
  var plan = small_plan()
  expect [hill, lake, town].map(id => scholars_at(plan, id)) == [1, 1, 0]
  remove_school(edit plan, town)
  remove_school(edit plan, lake)
  added = new_school(plan.prices)
  plan.prices.schools.push(added)
  expect added.id == lake and scholars_at(plan, lake) == 0 and scholars_at(plan, hill) == 1
}

test "last year's class is repeated at no school, if its own was removed" {
  var plan = a_year_on(small_plan())
  remove_school(edit plan, town)
  remove_school(edit plan, lake)
  plan.prices.schools.push(new_school(plan.prices))
  again = plan.scholars.map(girl => reshaped(girl.path, plan.prices, 0, :repeat).course.first())
  expect again == [Class { grade: :form3, school: hill }, Class { grade: :form4, school: none }]
}

test "a school keeps the spaces inside its name, and they tell it from another" {
  var prices = small_prices()
  prices.schools[0] = renamed(prices.schools[0], prices, " Lake  Day ")
  expect prices.schools[0].name == "Lake  Day"
  expect school_named(prices, "lake  day") == hill and school_named(prices, "lake day") == lake
}
