import ./examples { imani, sample_with, small_plan, sponsor }
import ./new_year { a_year_on }
import ./projection { project }
import ./sample { sample_plan }

test "a saved plan reads back, unless two things share an id" {
  expect read_plan(json.encode(sample_plan(2027))) == sample_plan(2027)
  var plan = small_plan()
  plan.scholars[1].id = 1
  expect read_plan(json.encode(plan)) is none
}

test "any plan whose ids are in order reads back" (generated: Plan) {
  var plan = generated
  for at, edit scholar in plan.scholars { scholar.id = at }
  for at, edit pledge in plan.pledges {
    pledge.id = at
    if pledge.purpose is :scholar(id) {
      girls = plan.scholars.size
      pledge.purpose = if girls == 0 { :ended("Eva") } else { :scholar(id.floor_mod(girls)) }
    }
  }

  for at, edit school in plan.prices.schools { school.id = at }
  expect read_plan(json.encode(plan)) == plan
}

test "a file is refused if its pledges or schools share an id, or a figure is out of range" {
  text = json.encode(sample_plan(2027))
  for (sound, broken) in [
    (`"id":2,"donor"`, `"id":1,"donor"`),
    (`"id":2,"name":"Upendo Day"`, `"id":1,"name":"Upendo Day"`),
    (`"cushion":3000000`, `"cushion":-1`),
    (`"amount":6000000`, `"amount":-6000000`),
    (`"fees":280000`, `"fees":-280000`),
    (`"fees":280000`, `"fees":280000.5`),
    (`"last":2034`, `"last":2026`),
    (`"yearly_rise":4`, `"yearly_rise":-4`),
    (`"pauses":[1]`, `"pauses":[-1]`),
    (`"starts":0`, `"starts":4`),
  ] {
    expect text.contains(sound) and read_plan(text.replace(sound, broken)) is none
  }
}

test "a backup keeps last year's classes and pauses, unless one couldn't lead to this year's" {
  plan = a_year_on(a_year_on(sample_plan(2027)))
  text = json.encode(plan)
  expect read_plan(text) == plan and text.contains(`"was_paused":true`)
  expect read_plan(text.replace(`"previous":{"grade":"form5"`, `"previous":{"grade":"form1"`))
    is none
}

test "a plan from before last year was remembered opens as it was" {
  text = """
    \{"name":"Old","this_year":2027,"in_bank":5000,"cushion":0,"pledges":[],
    "scholars":[\{"id":1,"name":"Asha","path":\{"starts":0,"pauses":[1],
    "course":\{"classes":[\{"grade":"form3","school":1},\{"grade":"form4"}]}}}],
    "prices":\{"exam_fees":[1,7,20,40,60],"yearly_rise":0,
    "schools":[\{"id":1,"name":"Hill","teaches":"secondary","rates":\{"fees":900,"boarding":50}}],
    "estimates":[\{"fees":1,"boarding":0},\{"fees":700,"boarding":0},\{"fees":3,"boarding":0}]}}
    """
  plan = read_plan(text) else panic("it's a sound plan")
  expect project(plan, 4).years.map(year => year.cost.total) == [950, 0, 740, 0]
  expect plan.scholars[0].path.course.previous is none and not plan.scholars[0].path.was_paused
}

test "a file is refused if a sponsor's girl isn't in it, or the whole fund has a sponsor's terms" {
  plan = sample_with([sponsor("Amani", imani, 2_000_000, held: 5)])
  text = json.encode(plan)
  expect read_plan(text) == plan
  for (sound, broken) in [
    (`"scholar":11`, `"scholar":12`),
    (`"held":5`, `"held":-5`),
    (`"held":0`, `"held":5`),
    (`"last":2034,`, ""),
  ] {
    expect text.contains(sound) and read_plan(text.replace(sound, broken)) is none
  }
}

test "a pledge from before there were sponsors is for the whole fund" {
  text = json.encode(sample_plan(2027)).replace(`,"purpose":"fund","held":0`, "")
  expect not text.contains("purpose") and read_plan(text) == sample_plan(2027)
}
