// Turns what's typed into a cell of the grid into a change to that scholar.
import text_search
import unicode
import ./effects {
  can_clear, can_pause, can_repeat, can_transfer, is_cleared, is_paused, is_repeated, is_resumed,
  is_transferred, keeps_promise, skips_no_grade,
}
import ./grades { Grade }
import ./names { checked_girl_name, school_key }
import ./plan { Scholar }
import ./prices { Prices }
import ./reading { grade_named, no_school, read_grade, school_named }
import ./reshaping { Entry, regraded, reshaped }

pub type Column = name | grade | school | year(Size)

// The columns that come before the years.
const leading: List<Column> = [:name, :grade, :school]

pub fn Column.at(position: Size) -> Column {
  leading.get(position) else Column.year(position - leading.size)
}

pub fn Column.position(self) -> Size {
  match self {
    :name => 0
    :grade => 1
    :school => 2
    :year(year) => leading.size + year
  }
}

fn begins(word: Str, typed: Str) -> Bool { word.starts_with(typed.lower_ascii()) }

// Whether what's typed is all or the start of `word`, in either case.
spec fn abbreviates(typed: Str, word: Str) -> Bool {
  letters = unicode.trim(typed).lower_ascii()
  letters.size > 0 and letters.is_prefix_of(word)
}

// Any entry but a school's name. "r" is enough for a repeat, and "p" for a pause.
fn read_word(typed: Str) -> Entry? {
  claim (result == Entry.pause) == abbreviates(typed, "paused")
  claim (result == Entry.repeat) == abbreviates(typed, "repeat")
  claim (result == Entry.clear) == unicode.trim(typed).is_empty()

  text = unicode.trim(typed)
  if text.is_empty() { return :clear }
  if begins("repeat", text) { return :repeat }
  if begins("paused", text) { return :pause }
  if school_key(text) == school_key(no_school) { return Entry.transfer(none) }
  Entry.grade(try read_grade(text))
}

pub fn is_reserved(name: Str) -> Bool { read_word(name) is not none }

// The grade and the school are those of her next class, even if she's away this year.
pub fn typed_into(scholar: Scholar, prices: Prices, column: Column, typed: Str) -> Scholar {
  spec path = scholar.path
  claim terminates
  claim if succeeds { result.id == scholar.id }
  claim if succeeds {
    if column is :name { identical(result.path, path) } else { result.name == scholar.name }
  }

  claim if succeeds and column is :year(year) { keeps_promise(path, result.path, year) }

  // Only the cell that opens her row can correct her grade, unless last year was a pause.
  claim if succeeds and column is :year(year) and (year != path.starts or path.was_paused) {
    skips_no_grade(path, result.path)
  }

  claim if column is :year(year) and abbreviates(typed, "paused") {
    succeeds == can_pause(path, year) and (fails or is_paused(path, result.path, year))
  }

  claim if column is :year(year) and abbreviates(typed, "repeat") {
    succeeds == can_repeat(path, year) and (fails or is_repeated(path, result.path, year))
  }

  claim if column is :year(year)
      and not is_reserved(typed)
      and school_named(prices, typed) returns school {
    succeeds == can_transfer(path, prices, year, school)
      and (fails or is_transferred(path, result.path, prices, year, school))
  }

  claim if column is :year(year)
      and unicode.trim(typed).is_empty()
      and path.slot_in(year) is :paused {
    succeeds and is_resumed(path, result.path, year)
  }

  claim if column is :year(year) and unicode.trim(typed).is_empty() {
    succeeds == can_clear(path, year) and (fails or is_cleared(path, result.path, prices, year))
  }

  // Correcting her grade or school leaves her pauses where they are.
  claim if succeeds and column is :grade | :school {
    keeps_promise(path, result.path, path.first_year_in_school())
  }

  claim if succeeds and column is :grade {
    result.path.slot_in(path.first_year_in_school()).class()?.grade == read_grade(typed)
  }

  claim if succeeds and column is :grade {
    is_kept = read_grade(typed) == path.course.first().grade
      or read_grade(typed) == path.course.previous?.grade
    result.path.course.previous == if is_kept { path.course.previous } else { none }
  }

  claim if succeeds and column is :school and school_named(prices, typed) returns school {
    is_transferred(path, result.path, prices, path.first_year_in_school(), school)
  }

  first_year = scholar.path.first_year_in_school()
  (year, entry) = match column {
    // An older plan may have extra spaces in her name, and opening her cell isn't renaming her.
    :name if typed == scholar.name => return scholar
    :name => return Scholar { ..scholar, name: checked_girl_name(typed) }
    :grade => return Scholar { ..scholar, path: regraded(scholar.path, grade_named(typed)) }
    :school => (first_year, Entry.transfer(school_named(prices, typed)))
    :year(year) => (year, read_word(typed) else Entry.transfer(school_named(prices, typed)))
  }

  Scholar { ..scholar, path: reshaped(scholar.path, prices, year, entry) }
}

// The text that a cell is copied as, which changes nothing if it's typed back.
pub fn cell_text(scholar: Scholar, prices: Prices, column: Column) -> Text {
  first = scholar.path.course.first()
  match column {
    :name => scholar.name
    :grade => first.grade.label
    :school => prices.school_for(first)?.name else no_school
    :year(year) => match scholar.path.slot_in(year) {
      :studying(class) => class.grade.label
      :paused => "Pause"
      :waiting | :finished => ""
    }
  }
}

fn schools_teaching(prices: Prices, grade: Grade) -> List<Text> {
  prices.schools.filter(school => school.offers(grade)).map(school => school.name) + [no_school]
}

fn choices(scholar: Scholar, prices: Prices, column: Column) -> List<Text> {
  path = scholar.path
  match column {
    :name => []
    :grade => Grade.all.map(grade => grade.label)
    :school => schools_teaching(prices, path.course.first().grade)
    :year(year) => {
      at = path.years_in_school(year)
      var found = List<Text>()
      if path.course.class_before(at) is not none and path.starts <= year <= path.length() {
        found.push("Repeat")
      }

      if year >= path.starts and path.course.classes.get(at) is some(class) {
        found.push("Pause")
        found.append(schools_teaching(prices, class.grade))
      }

      found
    }
  }
}

// What could go in a cell, among the choices that have a word which starts with what's been typed.
pub fn suggestions(scholar: Scholar, prices: Prices, column: Column, typed: Str) -> List<Text> {
  start = " {unicode.trim(typed)}"
  matching =
    choices(scholar, prices, column).filter(choice => text_search.contains(" {choice}", start))
  Set.of(matching).keys()
}
