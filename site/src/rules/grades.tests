const best_first: List<Text> = ["A+", "A", "A-", "B+", "B", "B-", "C+", "C", "C-", "D+", "D", "D-"]

test "a letter reaches itself and those below it, and no other" {
  expect Letter.all.size == best_first.size
  for at, typed in best_first {
    reached = Letter.all.filter(lowest => grade_of(typed).reaches(lowest))
    expect reached.map(letter => letter.label.replace("−", "-")) == best_first[at..]
  }
}

test "case, spaces and the kind of dash don't matter" {
  dash = each("-", "−", "–", "—", "‐", "‑", "－")
  space = each("", " ", "\u{a0}", "\t", "\u{200b}")
  expect grade_of("{space}{each("c", "C")}{space}{dash}{space}") == :letter(:c_minus)
}

test "a pass reaches no letter" {
  grade = grade_of(each("P", "s", "CR", " c r "))
  expect grade == :pass and not grade.reaches(:d_minus)
}

test "anything else is no grade that the policy knows" {
  grade = grade_of(each("F", "W", "3.7", "", " ", "-", "E", "NP", "P+", "A--", "-A", "AB", "Pass"))
  expect grade == :other and not grade.reaches(:d_minus)
}

test "other grades are told apart by their wording" {
  expect grade_key("w f") == grade_key("WF") and grade_key("F") != grade_key("W")
}
