// The thirteen grades of school in mainland Tanzania, and the national exams that end five of them.
import json { Json }

pub table Stage | label: Str {
  primary       | "Standard 1–7"
  o_level       | "Form 1–4"
  a_level       | "Form 5–6"
}

pub table Exam | label: Str {
  sfna         | "SFNA"
  psle         | "PSLE"
  ftna         | "FTNA"
  csee         | "CSEE"
  acsee        | "ACSEE"
}

pub table Grade | label: Str | stage: Stage | exam: Exam? {
  std1          | "Std 1"    | :primary     | none
  std2          | "Std 2"    | :primary     | none
  std3          | "Std 3"    | :primary     | none
  std4          | "Std 4"    | :primary     | some(:sfna)
  std5          | "Std 5"    | :primary     | none
  std6          | "Std 6"    | :primary     | none
  std7          | "Std 7"    | :primary     | some(:psle)
  form1         | "Form 1"   | :o_level     | none
  form2         | "Form 2"   | :o_level     | some(:ftna)
  form3         | "Form 3"   | :o_level     | none
  form4         | "Form 4"   | :o_level     | some(:csee)
  form5         | "Form 5"   | :a_level     | none
  form6         | "Form 6"   | :a_level     | some(:acsee)
}

pub Grade is Json

pub fn Grade.is_before(self, other: Grade) -> Bool { Int(self) < Int(other) }

// Whether a pupil can be in this grade straight after `earlier`, by repeating it or by moving up.
pub fn Grade.can_follow(self, earlier: Grade) -> Bool {
  Int(earlier) <= Int(self) <= Int(earlier) + 1
}

// The grade in which a pupil of this one next graduates.
pub fn Grade.end_of_stage(self) -> Grade {
  match @stage {
    :primary => :std7
    :o_level => :form4
    :a_level => :form6
  }
}

pub fn Grade.is_graduation(self) -> Bool {
  claim result == (self is :std7 | :form4 | :form6)

  self == @end_of_stage()
}
