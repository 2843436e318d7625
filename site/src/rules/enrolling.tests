import ./examples { hill, lake, scholar, small_plan }
import ./prices { School }

test "a list is read from a spreadsheet or as it's typed" {
  text = "Name\tGrade\tSchool\r\nJuma, Rose\tF1\thill\tignored\r\n\t\t\n\n Eva , Form 2 , Lake Day\nIda,std 3"
  expect with_list(small_plan(), text).scholars[2..] == [
    scholar(3, "Juma, Rose", :form1, hill),
    scholar(4, "Eva", :form2, lake),
    scholar(5, "Ida", :std3, none),
  ]
}

fn problem(text: Str) -> Text {
  _ = with_list(small_plan(), text) catch refusal { return refusal.reason }
  ""
}

test "a bad line is named" {
  expect problem("Eva,F1\n\nIda") == "Line 3: Give a name, a grade and a school."
  expect problem("Eva,F5,lake") == "Line 1: Lake Day doesn't teach Form 5."
  expect problem(",F5") == "Line 1: Type a name."
  expect problem("\"Eva,F5") == "Line 1: Its quotation marks don't match."
  expect problem("Eva,F1\nEVA,F2").starts_with("Line 2: EVA is already in the grid.")
}

test "a school that isn't listed isn't taken for one whose name hides it" {
  var plan = small_plan()
  plan.prices.schools[1].name = "Nuru Secondary"
  expect with_list(plan, "Eva, Form 1, Uru Secondary") fails Refusal {
    reason: "Line 1: There's no school called “Uru Secondary”. Add it under Schools & costs.",
  }
}

// What may follow "Upendo Day" in a school's name.
table Ending | text: Str {
  boarding   | ", boarding"
  full       | ",full"
  gap        | ", , Moshi"
  dash       | " - day"
  bracket    | " (girls)"
}

fn school_with(endings: [Ending]) -> Text {
  "Upendo Day{endings.map(ending => Text(ending.text)).join("")}"
}

fn plan_with(names: [Text]) -> Plan {
  var plan = small_plan()
  plan.prices.schools = List.filled_by(names.size, id => School {
    ..small_plan().prices.schools[0],
    id,
    name: names[id],
  })

  plan
}

// It's none if the line is refused.
fn placed_at(plan: Plan, line: Str) -> Text? {
  longer = with_list(plan, line) catch _ { return none }
  Text(plan.prices.school_for(longer.scholars[2].path.course.first())?.name else "nowhere")
}

test "a pasted girl is at the school that her line names, or the list is refused" (
  listed: List<List<Ending>>,
  unlisted: List<Ending>,
) {
  names = Set.of(listed.map(endings => school_with(endings))).keys()
  plan = plan_with(names)
  for school in names + [school_with(unlisted)] {
    for line in [
      "Rose, Form 1, {school}",
      "\"Mrema, Rose\",Form 1,{school},, ,\"\"",
      "Rose,Form 1,\"{school}\",",
      "Rose\tForm 1\t{school}\ta note",
    ] {
      if names.has(school) {
        expect placed_at(plan, line) == school
      } else if placed_at(plan, line) is some(found) {
        expect found.starts_with(school)
      }
    }
  }
}

test "marks alone name no school, whichever of them its name has" (endings: List<Ending>) {
  plan = plan_with([school_with(endings)])
  for marks in ["-", "(", ")", ", ,", "?", "–"] {
    expect placed_at(plan, "Rose\tForm 1\t{marks}") is none
  }
}

test "no text makes it panic" (text: Text) { _ = problem(text) }
