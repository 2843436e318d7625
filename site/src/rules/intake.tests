import ./course { Course }
import ./examples { hill, lake, small_plan }
import ./plan { Pledge }

// Lake Day costs 300, 320, 300 and 340 for these four years.
fn day_girl(starts: Size = 0) -> Path { Path { course: Course(:form1, :form4, lake), starts } }

test "the year that limits an intake needn't be its last" {
  expect margins(small_plan(), day_girl()).map(year => year.each) == [300, 620, 920, 1260]
  expect largest_intake(small_plan(), day_girl()) == 1
  expect worst_gap(shortfalls_with(margins(small_plan(), day_girl()), 2))
    == Gap { amount: 780, year: 2 }
}

test "of two years that are as short as each other, the first is named" {
  expect worst_gap([-5, 9, 3, 9]) == Gap { amount: 9, year: 1 }
}

test "the last shilling counts" {
  expect largest_intake(Plan { ..small_plan(), in_bank: 1780 }, day_girl()) == 2
  expect largest_intake(Plan { ..small_plan(), in_bank: 1779 }, day_girl()) == 1
  expect largest_intake(Plan { ..small_plan(), in_bank: 1780, cushion: 1 }, day_girl()) == 1
}

test "new scholars are seen through the years after the present ones finish" {
  boarder = Path { course: Course(:form3, :form4, hill), starts: 3 }
  expect margins(small_plan(), boarder).map(year => year.spare - year.each).last() == -540
  expect largest_intake(small_plan(), boarder) == 0
}

test "nobody is taken while a promise is short, even if money comes before she starts" {
  var plan = Plan { ..small_plan(), in_bank: -1161 }
  plan.pledges.push(Pledge { id: 2, donor: "Late", amount: 900_000, first: 2028, last: 2040 })
  expect largest_intake(plan, day_girl(starts: 2)) == 0
  plan.in_bank += 1
  expect largest_intake(plan, day_girl(starts: 2)) == max_intake
}

fn day_girls(names: [Text]) -> List<Newcomer> {
  names.map(name => Newcomer { name, path: day_girl() })
}

test "admitting an intake uses up its room" {
  var plan = Plan { ..small_plan(), in_bank: 1780 }
  expect admit(edit plan, day_girls(["A", "B", "C"])) fails NoRoom.short(Gap {
    amount: 920,
    year: 2,
  })

  admit(edit plan, day_girls(["A", "B"]))
  expect plan.scholars.map(scholar => scholar.id) == [1, 2, 3, 4]
  expect project(plan, 4).years.map(year => year.left) == [2340, 1160, 0, 760]
  expect largest_intake(plan, day_girl()) == 0
}

// Hill Girls costs 1,500, 1,520, 1,500 and 1,540 for the same years.
test "girls at different schools are admitted only if they fit together, to the shilling" {
  boarder = Newcomer { name: "B", path: Path { course: Course(:form1, :form4, hill) } }
  girls = day_girls(["A"]) + [boarder]
  var plan = Plan { ..small_plan(), in_bank: 5920, cushion: 101 }
  expect admit(edit plan, girls) fails NoRoom.short(Gap { amount: 1, year: 3 })
  plan.cushion = 100
  admit(edit plan, girls)
  expect project(plan, 4).years.map(year => year.left) == [5280, 2900, 540, 100]
}

test "no more than 500 are admitted at once" {
  var plan = Plan { ..small_plan(), in_bank: 900_000_000 }
  expect admit(edit plan, day_girls(List.filled(501, "A"))) fails NoRoom.too_many
}
