import ./course { Course, TooLong }
import ./examples { hill, lake, small_prices, town }

fn form2() -> Path { Path { course: Course(:form2, :form4, hill) } }

fn after(entries: [(Size, Entry)]) -> Text {
  var path = form2()
  for (year, entry) in entries { path = reshaped(path, small_prices(), year, entry) }
  path.row()
    .map(slot => match slot {
      :studying(class) => "{class.grade.name}{if class.school == hill { "" } else { "*" }}"
      else => "-"
    })
    .join(" ")
}

test "an entry reshapes the rest of the row" {
  expect after([(1, :repeat)]) == "form2 form2 form3 form4"
  expect after([(1, :pause)]) == "form2 - form3 form4"
  expect after([(1, :transfer(lake))]) == "form2 form3* form4*"
  expect after([(3, :repeat)]) == "form2 form3 form4 form4"
}

test "making an entry twice is the same as making it once" (entry: Entry, year: u8) {
  if entry is :clear { return }
  at = year % 4
  once = reshaped(form2(), small_prices(), at, entry) catch _ { return }
  expect reshaped(once, small_prices(), at, entry) == once
}

test "a typed grade repeats, moves up or lengthens the promise" {
  expect after([(0, :grade(:form1))]) == "form1 form2 form3 form4"
  expect after([(1, :grade(:form2))]) == "form2 form2 form3 form4"
  expect after([(1, :repeat), (2, :repeat), (1, :grade(:form3))]) == "form2 form3 form4"
  expect after([(3, :grade(:form5))]) == "form2 form3 form4 form5"
}

test "an entry in a paused year" {
  expect after([(1, :pause), (1, :repeat)]) == "form2 form2 form3 form4"
  expect after([(1, :pause), (1, :grade(:form3))]) == "form2 form3 form4"
  expect after([(1, :pause), (1, :transfer(lake))]) == "form2 - form3* form4*"
}

test "after a pause she takes the grade that's due, or her latest again" {
  expect after([(0, :pause), (1, :grade(:form2))]) == "- form2 form3 form4"
  expect after([(1, :pause), (2, :grade(:form2))]) == "form2 - form2 form3 form4"
  expect after([(1, :pause), (2, :repeat), (2, :grade(:form3))]) == "form2 - form3 form4"
  for grade in [Grade.form1, :form4] {
    expect after([(0, :pause), (1, :pause), (1, :grade(grade))]) fails Refusal { .. }
    expect after([(1, :pause), (2, :grade(grade))]) fails Refusal {
      reason: "After her pause she's due to take Form 3. Her grade is corrected in the Grade column.",
    }
  }
}

test "clearing takes back one entry at a time" {
  expect after([(1, :pause), (1, :clear)]) == "form2 form3 form4"
  expect after([(1, :repeat), (1, :transfer(lake)), (1, :clear)]) == "form2 form3* form4*"
  expect after([(1, :repeat), (1, :transfer(lake)), (1, :clear), (1, :clear)])
    == "form2 form3 form4"
  expect after([(0, :clear), (9, :clear)]) == "form2 form3 form4"
}

test "what can't happen is refused" {
  expect after([(1, :grade(:form4))]) fails Refusal {
    reason: "Form 4 can't come straight after Form 2.",
  }

  expect after([(1, :transfer(town))]) fails Refusal {
    reason: "Lamu Primary doesn't teach Form 3.",
  }

  expect after([(3, :pause)]) fails Refusal { reason: "She will have finished by then." }
  expect after([(4, :repeat)]) fails Refusal { reason: "She will have finished by then." }
  expect after([(0, :pause), (1, :repeat)]) fails Refusal { .. }
  expect promised_through(form2(), :form1) fails Refusal { reason: "She's already past Form 1." }
}

test "no entries panic, hide a pause or change an earlier year" (entries: List<(u8, Entry)>) {
  var path = form2()
  for (number, entry) in entries {
    year = number % 8
    changed = reshaped(path, small_prices(), year, entry) catch _ { continue }
    expect changed.pauses.all(paused => changed.slot_in(paused) is :paused)
    for earlier in 0..year {
      if path.slot_in(earlier) is :studying(_) {
        expect changed.slot_in(earlier) == path.slot_in(earlier)
      }
    }

    path = changed
  }
}

test "a pause that a backup hides beyond her graduation stays out of her row" {
  hiding = Path { ..form2(), pauses: [3] }
  for entry in [Entry.pause, :repeat, :grade(:form1)] {
    year = if entry is :grade(_) { 0 } else { 1 }
    expect reshaped(hiding, small_prices(), year, entry)
      == reshaped(form2(), small_prices(), year, entry)
  }

  expect promised_through(hiding, :form6) == promised_through(form2(), :form6)
}
