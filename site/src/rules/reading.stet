// Reads grades, schools and sums of money as a coordinator would type them.
import unicode
import ./course { SchoolId }
import ./grades { Grade }
import ./names { school_key }
import ./prices { Prices }
import ./refusals { Refusal }

pub const no_school = "To be placed"

const numerals: List<Text> = ["i", "ii", "iii", "iv", "v", "vi", "vii"]

// The longer words come first, so that "form" isn't read as "f".
const primary_words: List<Text> = ["standard", "std", "darasala", "darasa", "class"]
const secondary_words: List<Text> = ["form", "kidatocha", "kidato", "f"]

fn squeezed(text: Str) -> Text { unicode.trim(text).lower_ascii().replace(" ", "") }

fn number_after(words: [Text], text: Str) -> Int? {
  word = try words.first_where(word => text.starts_with(word))
  rest = try text.strip_prefix(word)
  if numerals.find(rest) is some(at) { at + 1 } else { rest.parse_digits(10) }
}

// Takes "Std 6", "Standard VI", "Darasa la 6", "Form 2", "F2" or "Kidato cha 2".
pub fn read_grade(typed: Str) -> Grade? {
  text = squeezed(typed).replace(".", "")
  if number_after(primary_words, text) is some(number) { return Grade.from_name("std{number}") }
  Grade.from_name("form{try number_after(secondary_words, text)}")
}

pub fn grade_named(typed: Str) -> Grade {
  read_grade(typed) else fail Refusal {
    reason: "“{typed}” isn't a grade. Type Std 1 to Std 7, or Form 1 to Form 6.",
  }
}

// A part has to begin where a word does, since Uru Secondary isn't Nuru Secondary.
fn has_part(name: [u8], part: [u8]) -> Bool {
  for at in 0..name.size {
    is_in_word = at > 0 and name[at - 1] is 'a'..='z' | '0'..='9'
    if not is_in_word and name[at..].starts_with(part) { return true }
  }

  false
}

// Takes a school's whole name, or a part that only one school has. A blank means no school.
pub fn school_named(prices: Prices, typed: Str) -> SchoolId? {
  claim if succeeds and result is some(id) {
    any school in prices.schools { school.id == id }
  }

  key = school_key(typed)
  if key.is_empty() or key == school_key(no_school) { return none }
  if prices.schools.first_where(school => school_key(school.name) == key) is some(school) {
    return school.id
  }

  // A dash may stand for "none yet", and isn't a way to name the one school that has a dash.
  has_word = key.chars.any(char => unicode.is_letter(char) or unicode.is_digit(char))
  match prices.schools.filter(school => has_word and has_part(school_key(school.name), key)) {
    [only] => only.id
    [first, second, ..] => fail Refusal {
      reason: "“{typed}” could be {first.name} or {second.name}.",
    }
    [] => fail Refusal {
      reason: "There's no school called “{typed}”. Add it under Schools & costs.",
    }
  }
}

// A comma or a space is only taken between thousands, since "1,5m" may well have meant one and a
// half million.
fn read_whole(text: Str) -> Int? {
  groups = text.split(if text.has(',') { ',' } else { ' ' }).list()
  if groups.size > 1
      and (not (1 <= groups[0].size <= 3) or groups[1..].any(group => group.size != 3)) {
    return none
  }

  groups.join("").parse_digits(10)
}

// `zeros` is how many places the suffix moves the point. A part of a shilling is refused.
fn read_scaled(text: Str, zeros: Int) -> Int? {
  (whole, fraction) = text.cut('.')
  digits = fraction else ""
  if digits.size > zeros { return none }
  "{try read_whole(whole)}{digits.pad_end(zeros, fill: '0')}".parse_digits(10)
}

fn without_marks(typed: Str) -> Text {
  var text = unicode.trim(typed).lower_ascii()
  for mark in ["tshs", "tsh", "tzs", "/=", "/-"] {
    text = Text((text.strip_prefix(mark) else text.strip_suffix(mark) else text).trim())
  }

  text
}

// Takes "1,250,000", "TSh 1250000/=", "1.25m" or "350k".
pub fn read_shillings(typed: Str) -> Int? {
  text = without_marks(typed)
  if text.strip_prefix("-") is some(owed) { return -(try read_positive(without_marks(owed))) }
  read_positive(text)
}

fn read_positive(text: Str) -> Int? {
  if text.strip_suffix("m") is some(millions) { return read_scaled(millions.trim(), 6) }
  if text.strip_suffix("k") is some(thousands) { return read_scaled(thousands.trim(), 3) }
  read_whole(text)
}
