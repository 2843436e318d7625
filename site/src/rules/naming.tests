import ./examples { hill, lake, scholar, small_plan, sponsor, town }
import ./plan { Pledge }
import ./projection { project }

// Lake Day costs 300, 320, 300 and 340 for these years, and Hill Girls 1,200 more in each.
const day_girls = Entrants { last: :form4, school: lake, starts: 0 }

fn rich_plan() -> Plan { Plan { ..small_plan(), in_bank: 90_000 } }

fn at_lake(names: [Text]) -> List<Line> { names.map(name => Line { name, school: lake }) }

fn refusal(plan: Plan, lines: [Line], seen: Plan? = none) -> Text? {
  var changed = plan
  promise(edit changed, day_girls, lines, offers(seen else plan, day_girls, lines)) catch refused {
    expect changed == plan
    return refused.reason
  }

  none
}

test "a line shows her school and all that she'd cost, at the estimates once she outgrows it" {
  schools: List<SchoolId?> = [hill, lake, none, town, 99]
  shown = offers(small_plan(), Entrants {}, schools.map(school => Line { name: "", school }))
  expect shown.map(offer => offer.cost) == [9120, 5320, 7720, 7720, 7720]
  expect shown.map(offer => offer.school)
    == ["Hill Girls", "Lake Day", no_school, no_school, no_school]
}

test "names are trimmed, and a blank one is that line's own placeholder" {
  var plan = rich_plan()
  plan.scholars[0].name = "new scholar 2"
  shown = offers(plan, day_girls, at_lake(["\u{a0}Rose ", " ", ""]))
  expect shown.map(offer => offer.name) == ["Rose", "New scholar 3", "New scholar 4"]
}

test "a name that's in the grid or on another line is refused, whatever its capitals" {
  expect refusal(rich_plan(), at_lake(["Rose", " NEEMA"]))
    == "NEEMA is already in the grid. If this is another girl, add a middle name."
  expect refusal(rich_plan(), at_lake(["Zoë", "Rose", "ZOË "]))
    == "ZOË is on lines 1 and 3. If they're two girls, add a middle name."
  expect refusal(rich_plan(), at_lake(["new scholar 2", ""]))
    == "New scholar 2 is on lines 1 and 2. If they're two girls, add a middle name."
}

test "two who already share a name don't stop a promise to others" {
  var plan = rich_plan()
  plan.scholars[1].name = "Asha"
  expect refusal(plan, at_lake(["Rose"])) is none
}

test "a dearer school is refused if the fund would lack even a shilling" {
  lines = [Line { name: "", school: lake }, Line { name: "", school: hill }]
  expect refusal(Plan { ..small_plan(), in_bank: 5819 }, lines)
    == "These schools would leave the fund TSh 1 short in 2030. Cancel and propose fewer, or change a school."
  expect refusal(Plan { ..small_plan(), in_bank: 5820 }, lines) is none
}

test "a list is refused if the plan has changed what it would show, and not for other changes" {
  var plan = rich_plan()
  change = each(0..5)
  match change {
    0 => plan.prices.schools[1].rates.fees += 1
    1 => plan.prices.schools[1].name = "River Day"
    2 => plan.this_year += 1
    3 => plan.scholars.push(scholar(3, "New scholar 1", :form6, hill))
    else => plan.prices.schools[0].rates.fees += 1
  }

  expect refusal(plan, at_lake([""]), seen: rich_plan())
    == if change < 4 {
      "The plan has changed in another tab. Check the list, and try again."
    } else {
      none
    }
}

test "a list goes through just when it fits, and each row then costs what its line showed" (
  entrants: Entrants,
  first: u8,
  others: List<u8>,
  in_bank: u16,
) {
  var plan = Plan { ..small_plan(), in_bank, cushion: 300 }
  plan.prices.yearly_rise = 7
  plan.pledges.push(Pledge { ..sponsor("Amani", 1, 9000), id: 2 })
  picks = [first] + others[..min(others.size, 4)]
  lines = picks.map(pick => Line { name: "", school: Int(pick % 4) })
  shown = offers(plan, entrants, lines)

  var expected = copy plan
  for at, line in lines {
    var girl = scholar(3 + at, "New scholar {at + 1}", :form1, none)
    girl.path = Entrants { ..entrants, school: line.school }.path(plan.prices)
    expected.scholars.push(girl)
  }

  far = project(expected, 25)
  expect far.rows[2..].map(row => row.cells.sum(cell => cell.cost.total))
    == shown.map(offer => offer.cost)
  if far.years.all(year => year.left >= 300) {
    promise(edit plan, entrants, lines, shown)
    expect plan == expected
  } else {
    expect promise(edit plan, entrants, lines, shown) fails Refusal { .. }
  }
}
