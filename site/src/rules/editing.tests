import ./examples { lake, small_plan }

test "a change reaches just the one with that id, and nothing if that has gone" {
  var plan = small_plan(), expected = small_plan()
  change_scholar(edit plan, 2, (girl, _) => Scholar { ..girl, name: "Rose" })
  change_pledge(edit plan, 1, pledge => Pledge { ..pledge, amount: 7 })
  change_school(edit plan, lake, school => School { ..school, name: "River Day" })
  expected.scholars[1].name = "Rose"
  expected.pledges[0].amount = 7
  expected.prices.schools[1].name = "River Day"
  expect plan == expected

  change_scholar(edit plan, 9, (girl, _) => Scholar { ..girl, name: "Eva" })
  change_pledge(edit plan, 9, pledge => Pledge { ..pledge, amount: 8 })
  change_school(edit plan, 9, school => School { ..school, name: "Pugu High" })
  expect plan == expected
}
