// Grades, which are kept as they were typed, and read only to compare them.
import json { Json }
import unicode
import ./names

// From the best to the worst.
pub table Letter | label: Str {
  a_plus         | "A+"
  a              | "A"
  a_minus        | "A−"
  b_plus         | "B+"
  b              | "B"
  b_minus        | "B−"
  c_plus         | "C+"
  c              | "C"
  c_minus        | "C−"
  d_plus         | "D+"
  d              | "D"
  d_minus        | "D−"
}

pub Letter is Json

pub type Grade = letter(Letter) | pass | other

// Two grades are the same if their keys are, which ignores case, spaces and the kind of dash.
pub fn grade_key(typed: Str) -> Text {
  unicode.split_where(names.tidy_code(typed).replace(" ", ""), names.is_dash).join("−")
}

pub fn grade_of(typed: Str) -> Grade {
  key = grade_key(typed)
  if Letter.all.first_where(letter => letter.label == key) is some(letter) {
    return :letter(letter)
  }

  if key is "P" | "S" | "CR" { :pass } else { :other }
}

pub fn Grade.reaches(self, lowest: Letter) -> Bool {
  self is :letter(letter) and Int(letter) <= Int(lowest)
}
