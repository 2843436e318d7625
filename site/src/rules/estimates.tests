import ./examples { hill, lake, small_prices }
import ./prices { Rates }

fn shown(prices: Prices, course: Course) -> List<Text> {
  estimates_used(prices, course)
    .map(estimate => "{estimate.stage.name} {estimate.price} {estimate.dearer?.name else "-"}")
}

test "a course uses the estimate of each stage in which it has no school" {
  expect shown(small_prices(), Course(:std7, :form6, none))
    == ["primary 150 -", "o_level 900 Hill Girls", "a_level 2000 -"]
  expect shown(small_prices(), Course(:form1, :form6, lake)) == ["a_level 2000 -"]
  expect shown(small_prices(), Course(:form1, :form6, hill)) == []
}

test "the dearest school is named, or the first of those that tie" {
  var prices = small_prices()
  for (fees, name) in [(1500, "Hill Girls"), (1501, "Lake Day")] {
    prices.schools[1].rates = Rates { fees, boarding: 0 }
    expect shown(prices, Course(:form1, :form4, none)) == ["o_level 900 {name}"]
  }

  prices.schools = []
  expect shown(prices, Course(:form1, :form4, none)) == ["o_level 900 -"]
}
