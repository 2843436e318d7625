import ./course { Class }
import ./examples { hill, lake, scholar, small_plan, small_prices, town }
import ./new_year { a_year_on }
import ./plan { Plan }
import ./refusals { Refusal }
import ./reshaping { promised_through }

fn asha() -> Scholar { scholar(1, "Asha", :form3, hill) }

fn cells(scholar: Scholar) -> Text {
  List.filled_by(8, at => cell_text(scholar, small_prices(), Column.at(at))).join("|")
}

fn after(column: Column, typed: Str) -> Text {
  cells(typed_into(asha(), small_prices(), column, typed))
}

test "each column takes its own kind of text" {
  expect after(:name, " Asha Juma ") == "Asha Juma|Form 3|Hill Girls|Form 3|Form 4|Form 5|Form 6|"
  expect after(:grade, "f5") == "Asha|Form 5|Hill Girls|Form 5|Form 6|||"
  expect after(:school, "lake") == "Asha|Form 3|Lake Day|Form 3|Form 4|Form 5|Form 6|"
  expect after(:year(1), "R") == "Asha|Form 3|Hill Girls|Form 3|Form 3|Form 4|Form 5|Form 6"
  expect after(:year(0), "paused") == "Asha|Form 3|Hill Girls|Pause|Form 3|Form 4|Form 5|Form 6"
  expect after(:name, " ") fails Refusal { reason: "Type a name." }
  expect after(:grade, "") fails Refusal { .. }
}

test "correcting the grade of a scholar who's away leaves her pause" {
  away = typed_into(asha(), small_prices(), :year(0), "p")
  expect cells(typed_into(away, small_prices(), :grade, "f5"))
    == "Asha|Form 5|Hill Girls|Pause|Form 5|Form 6||"
}

test "a girl who's put back to primary and placed there keeps her secondary school" {
  var eva = scholar(1, "Eva", :form1, hill)
  eva = typed_into(eva, small_prices(), :grade, "std 7")
  eva = typed_into(eva, small_prices(), :school, "lamu")
  expect eva.path.course.classes.map(class => class.school else 0)
    == [town, hill, hill, hill, hill, hill, hill]
}

test "typing back what a cell says changes nothing" (position: u8) {
  var changed = asha()
  for (year, typed) in [(1, "lake"), (1, "pause"), (3, "repeat")] {
    changed = typed_into(changed, small_prices(), :year(year), typed)
  }

  column = Column.at(position % 12)
  expect column.position() == position % 12
  expect typed_into(changed, small_prices(), column, cell_text(changed, small_prices(), column))
    == changed
}

test "a cell suggests only what it would take" {
  expect suggestions(asha(), small_prices(), :year(0), "")
    == ["Pause", "Hill Girls", "Lake Day", "To be placed"]
  expect suggestions(asha(), small_prices(), :year(2), "")
    == ["Repeat", "Pause", "Hill Girls", "To be placed"]
  expect suggestions(asha(), small_prices(), :year(4), "") == ["Repeat"]
  expect suggestions(asha(), small_prices(), :year(5), "") == []
  expect suggestions(asha(), small_prices(), :school, "g") == ["Hill Girls"]
}

test "the start of a word is enough, and anything more names a school" {
  for typed in ["p", "PAUSE", " Paused\u{a0}"] { expect read_word(typed) == Entry.pause }
  for typed in ["r", "Rep", "repeat "] { expect read_word(typed) == Entry.repeat }
  for typed in ["Pangani", "Repeat School", "pauses", "Fatima"] { expect not is_reserved(typed) }
  expect read_word(" to be PLACED") == Entry.transfer(none)
}

fn moved_on(girl: Scholar) -> Scholar {
  a_year_on(Plan { ..small_plan(), scholars: [girl] }).scholars[0]
}

// She took Form 3 at Lake Day last year, and has come to Hill Girls for Form 4.
fn from_lake() -> Scholar {
  moved_on(typed_into(scholar(1, "Asha", :form3, lake), small_prices(), :year(1), "hill"))
}

fn with_entries(girl: Scholar, entries: [(Column, Str)]) -> Scholar {
  var changed = girl
  for (column, typed) in entries { changed = typed_into(changed, small_prices(), column, typed) }
  changed
}

test "last year's grade repeats that class, in either column, and only once" {
  for entry in [(Column.year(0), "r"), (:year(0), "f3"), (:grade, "f3")] {
    expect cells(with_entries(from_lake(), [entry, entry]))
      == "Asha|Form 3|Lake Day|Form 3|Form 4|Form 5|Form 6|"
    for back in ["", "f4"] {
      expect with_entries(from_lake(), [entry, (:year(0), back)]) == from_lake()
    }
  }
}

test "correcting her to another grade forgets last year's class" {
  (column, typed) = (each(Column.grade, :year(0)), each("f2", "f5"))
  expect with_entries(from_lake(), [(column, typed), (:year(0), "r")]) fails Refusal { .. }
  expect with_entries(from_lake(), [(:year(0), "r"), (:grade, "f4")]).path.course.previous is none
}

test "her own grade, another school or Delete leaves last year's class on record" {
  for entry in [(Column.grade, "f4"), (:year(0), "f4"), (:school, "to be placed"), (:year(0), "")] {
    expect with_entries(from_lake(), [entry]).path.course.previous
      == Class { grade: :form3, school: lake }
  }
}

test "her latest class is remembered through years of pause" {
  back = moved_on(moved_on(with_entries(from_lake(), [(:year(0), "p"), (:year(1), "p")])))
  expect suggestions(back, small_prices(), :year(0), "r") == ["Repeat"]
  expect cells(with_entries(back, [(:year(0), "r")]))
    == "Asha|Form 3|Lake Day|Form 3|Form 4|Form 5|Form 6|"
  expect with_entries(back, [(:year(0), "f5")]) fails Refusal { .. }
  expect cells(with_entries(back, [(:grade, "f5")])) == "Asha|Form 5|Hill Girls|Form 5|Form 6|||"
}

test "a repeat that's her only year left can't be cleared" {
  var last = with_entries(from_lake(), [(:year(0), "r")])
  last.path = promised_through(last.path, :form3)
  expect with_entries(last, [(:year(0), "")]) fails Refusal {
    reason: "This repeat is her only year left. If she has finished, pick her name and remove her.",
  }
}
