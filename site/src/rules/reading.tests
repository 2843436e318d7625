import ./examples { hill, lake, small_prices }
import ./prices { School }

test "a grade is read however it's usually written" {
  for typed in ["Form 4", "f4", " FORM IV ", "Kidato cha 4", "F.4"] {
    expect read_grade(typed) == :form4
  }

  for typed in ["Std 6", "std. vi", "Standard 6", "Darasa la 6"] {
    expect read_grade(typed) == :std6
  }

  for typed in ["", "4", "Form 7", "Std 0", "Form", "F-1", "fiv e"] {
    expect read_grade(typed) is none
  }
}

test "every grade reads back" (grade: Grade) { expect read_grade(grade.label) == grade }

test "a school is found by any part of its name that's its own" {
  expect school_named(small_prices(), "hill") == hill
  expect school_named(small_prices(), " LAKE day ") == lake
  expect school_named(small_prices(), " ") is none
  expect school_named(small_prices(), "la") fails Refusal {
    reason: "“la” could be Lake Day or Lamu Primary.",
  }

  expect school_named(small_prices(), "Oxford") fails Refusal { .. }
}

test "every piece of a name finds its school if it starts a word, and otherwise nothing" {
  var prices = small_prices()
  name = "Mt.Zion Day-Boarding (Uru)"
  prices.schools = [School { ..prices.schools[0], name }]
  word_starts = [0, 3, 8, 12, 22]
  for from in 0..name.size {
    if name[from] is not ('a'..='z' | 'A'..='Z') { continue }
    for to in from + 1..=name.size {
      piece = name[from..to].lower_ascii()
      if word_starts.any(start => name[start..].lower_ascii().starts_with(piece.trim())) {
        expect school_named(prices, piece) == hill
      } else {
        expect school_named(prices, piece) fails Refusal { .. }
      }
    }
  }
}

test "a whole name wins over a longer one that contains it" {
  var prices = small_prices()
  prices.schools[0].name = "Lake Day and Boarding"
  expect school_named(prices, "lake day") == lake
}

test "shillings are read exactly, or not at all" {
  for typed in ["1,250,000", "TSh 1250000/=", "1.25m", "1,250K", "1 250 000"] {
    expect read_shillings(typed) == 1_250_000
  }

  expect read_shillings("-2.5k") == -2500
  for typed in [
    "", "m", "1,5m", "1.500", "12.50", "1.2345k", "1.-5k", "--4", "99999999999999999m",
  ] {
    expect read_shillings(typed) is none
  }
}

test "any amount reads back as the page writes it" (amount: i32) {
  expect read_shillings(Int(amount).with_commas()) == Int(amount)
}

test "two amounts aren't run together into one" {
  for typed in ["600000 950000", "500/=600", "1 5m", "12000 50"] {
    expect read_shillings(typed) is none
  }
}

test "an amount is read with its marks round it, and its thousands apart or not" (amount: u32) {
  digits = Int(amount).with_commas().replace(",", each(",", " ", ""))
  (before, after) = each(("", ""), ("TSh ", "/="), ("tzs", " /-"), (" ", " TShs "))
  expect read_shillings("{before}{digits}{after}") == Int(amount)
  expect read_shillings("{before}-{digits}{after}") == -Int(amount)
  expect read_shillings("- {before}{digits} k{after}") == Int(amount) * -1000
}

test "nothing but a thousands separator joins two runs of digits" (first: u16, second: u16) {
  between = each(",", " ", ", ", "/=", "/- ", "TSh", " tzs ", "k", "m ")
  is_thousands = between is "," | " " and first < 1000 and 100 <= second < 1000
  expect read_shillings("{first}{between}{second}")
    == if is_thousands { some(Int(first) * 1000 + second) } else { none }
}
