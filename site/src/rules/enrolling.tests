import ./examples { hill, lake, scholar, small_plan }

test "a list is read from a spreadsheet or as it's typed" {
  text = "Name\tGrade\tSchool\r\nJuma, Rose\tF1\thill\tignored\r\n\t\t\n\n Eva , Form 2 , Lake Day\nIda,std 3"
  expect with_list(small_plan(), text).scholars[2..] == [
    scholar(3, "Juma, Rose", :form1, hill),
    scholar(4, "Eva", :form2, lake),
    scholar(5, "Ida", :std3, none),
  ]
}

fn problem(text: Str) -> Text {
  _ = with_list(small_plan(), text) catch refusal { return refusal.reason }
  ""
}

test "a bad line is named" {
  expect problem("Eva,F1\n\nIda") == "Line 3: Give a name, a grade and a school."
  expect problem("Eva,F5,lake") == "Line 1: Lake Day doesn't teach Form 5."
  expect problem(",F5") == "Line 1: Type a name."
  expect problem("\"Eva,F5") == "Line 1: Its quotation marks don't match."
  expect problem("Eva,F1\nEVA,F2").starts_with("Line 2: EVA is already in the grid.")
}

test "a school that isn't listed isn't taken for one whose name hides it" {
  var plan = small_plan()
  plan.prices.schools[1].name = "Nuru Secondary"
  expect with_list(plan, "Eva, Form 1, Uru Secondary") fails Refusal {
    reason: "Line 1: There's no school called “Uru Secondary”. Add it under Schools & costs.",
  }
}

test "no text makes it panic" (text: Text) { _ = problem(text) }
