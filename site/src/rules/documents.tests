import ./examples { small_plan }
import ./projection { project }
import ./sample { sample_plan }

test "a saved plan reads back, unless two things share an id" {
  expect read_plan(json.encode(sample_plan(2027))) == sample_plan(2027)
  var plan = small_plan()
  plan.scholars[1].id = 1
  expect read_plan(json.encode(plan)) is none
}

test "the spreadsheet has each cell and total, and can't run a name as a formula" {
  var plan = Plan { ..small_plan(), in_bank: -700 }
  plan.scholars[0].name = "=Asha"
  text = spreadsheet(plan, project(plan, 2))
  expect text.starts_with("\u{feff}")
  expect text.lines() == [
    "Scholar,2027,2027 TSh,2028,2028 TSh,Still to pay",
    `"'=Asha","Form 3, Hill Girls","1500","Form 4, Hill Girls","1540","3040"`,
    `Neema,"Form 4, Lake Day",340,"Form 5, estimated",2000,2340`,
    "Fees,,1300,,2200,",
    "Boarding,,500,,1300,",
    "Exams,,40,,40,",
    "Total cost,,1840,,3540,",
    "Pledged,,3000,,3000,",
    `"Left at year's end","","460","","-80",""`,
  ]
}

test "any plan whose ids are in order reads back" (generated: Plan) {
  var plan = generated
  for at, edit scholar in plan.scholars { scholar.id = at }
  for at, edit pledge in plan.pledges { pledge.id = at }
  for at, edit school in plan.prices.schools { school.id = at }
  expect read_plan(json.encode(plan)) == plan
}

test "a file is refused if its pledges or schools share an id, or a figure is out of range" {
  text = json.encode(sample_plan(2027))
  for (sound, broken) in [
    (`"id":2,"donor"`, `"id":1,"donor"`),
    (`"id":2,"name":"Upendo Day"`, `"id":1,"name":"Upendo Day"`),
    (`"cushion":3000000`, `"cushion":-1`),
    (`"amount":6000000`, `"amount":-6000000`),
    (`"fees":280000`, `"fees":-280000`),
    (`"fees":280000`, `"fees":280000.5`),
    (`"last":2034`, `"last":2026`),
    (`"yearly_rise":4`, `"yearly_rise":-4`),
    (`"pauses":[1]`, `"pauses":[-1]`),
    (`"starts":0`, `"starts":4`),
  ] {
    expect text.contains(sound) and read_plan(text.replace(sound, broken)) is none
  }
}
