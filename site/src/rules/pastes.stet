// What a paste does to the transcript: a row updates the course that has its code, or adds one.
import ./casefile { Casefile }
import ./edits
import ./grades { grade_key }
import ./names { Code, code_key }
import ./sheets { PastRow }
import ./transcript { PastCourse, Transcript }

// Two rows would update this course.
pub data RepeatedRow { code: Code }

// The student was saved with several spellings of a row's code, and the row has none of them.
pub data Ambiguous { code: Code, spellings: List<Code> }

// Takes all the rows, or none.
pub fn paste_past(edit file: Casefile, rows: [PastRow]) {
  spec before = (old file).transcript
  claim if fails { identical(file, old file) }
  claim identical(file, Casefile { ..old file, transcript: file.transcript })
  claim names.adds_no_repeat(before.codes(), file.transcript.codes())

  // Each course keeps its place, and is as it was unless a row is for it.
  claim file.transcript.courses.size >= before.courses.size
  claim every at, past in before.courses {
    file.transcript.courses[at] == past
      or any row in rows { is_for(row, past.code, before.codes()) }
  }

  // No row is passed over.
  claim if succeeds {
    every at, past in before.courses {
      every row in rows {
        if is_for(row, past.code, before.codes()) {
          is_update(past, row, file.transcript.courses[at])
        }
      }
    }
  }

  // The other rows are added at the end, and start with no verdicts.
  claim if succeeds {
    file.transcript.codes() == before.codes() + new_codes(rows, before.codes())
  }

  claim every past in file.transcript.courses {
    before.codes().has(past.code) or edits.no_verdict_draws_on(past.code, file.rulings)
  }

  // So the same rows change nothing a second time.
  claim if succeeds { has_all(file.transcript, rows) }
  claim if has_all(before, rows) { file.transcript.courses == before.courses }

  listed = file.transcript.codes()
  respelled = respell_rows(rows, listed)
  check_updated_once(respelled, listed)
  courses = all_updated(file.transcript.courses, respelled)
  added = new_courses(respelled, listed)
  transcript = Transcript.of(courses) catch _ { panic("an update keeps its course's code") }
  var pasted = Casefile { ..file, transcript }
  edits.add_past(edit pasted, added)
  file = pasted

  prove file.transcript.courses == courses + added
  prove file.transcript.codes() == listed + added.map(past => past.code)
  prove every past in before.courses {
    listed.has(past.code) and every i, row in rows {
      is_for(row, past.code, listed) == (respelled[i].code == past.code)
    }
  }

  prove if has_all(before, rows) {
    every row in respelled { listed.has(row.code) }
  }

  prove if has_all(before, rows) { added.size == 0 }

  prove every i, row in rows {
    if listed.has(respelled[i].code) {
      any past in courses {
        past.code == respelled[i].code and is_update(past, row, past)
      }
    } else {
      any past in added { past.code == row.code and is_update(past, row, past) }
    }
  }

  proof same_new_codes(rows, respelled, listed)
  prove every i, row in rows {
    is_for(row, respelled[i].code, listed + new_codes(rows, listed))
  } by {
    still_for(row, respelled[i], rows, listed)
  }
}

// Spells each row's code as the course that it's for does, if there is one. A row that could be for
// two is refused, since a wrong guess would overwrite the other's details.
fn respell_rows(rows: [PastRow], listed: [Code]) -> List<PastRow> {
  claim if succeeds {
    result.size == rows.size and every i, row in rows { is_respelled(row, result[i], listed) }
  }

  keys = listed.map(code => code_key(code))
  var respelled = List<PastRow>()
  for row in rows {
    respelled.push(PastRow { ..row, code: spelling_for(row.code, listed, keys) })
  }

  respelled
}

fn spelling_for(code: Code, listed: [Code], keys: [Text]) -> Code {
  proved require keys == listed.map(it => code_key(it))
  claim if succeeds {
    (listed.has(result) or result == code) and code_key(result) == code_key(code)
  }

  claim if succeeds and listed.has(code) { result == code }
  claim if succeeds and not listed.has(code) {
    every other in listed { code_key(other) != code_key(code) or other == result }
  }

  if listed.has(code) { return code }
  key = code_key(code)
  first = keys.find(key) else return code
  if keys[first + 1..].has(key) {
    fail Ambiguous { code, spellings: listed.filter(other => code_key(other) == key) }
  }

  listed[first]
}

fn check_updated_once(rows: [PastRow], listed: [Code]) {
  claim succeeds == every later in 0..rows.size {
    every earlier in 0..later {
      rows[earlier].code != rows[later].code or not listed.has(rows[later].code)
    }
  }

  for at, row in rows {
    if listed.has(row.code) and rows[..at].any(other => other.code == row.code) {
      fail RepeatedRow { code: row.code }
    }
  }
}

fn new_courses(rows: [PastRow], listed: [Code]) -> List<PastCourse> {
  claim if succeeds {
    result.map(past => past.code)
      == rows.filter(row => not listed.has(row.code)).map(row => row.code)
  }

  claim if succeeds {
    every row in rows {
      listed.has(row.code)
        or any past in result { past.code == row.code and is_update(past, row, past) }
    }
  }

  rows.filter(row => not listed.has(row.code)).map(row => row.new_course())
}

fn all_updated(courses: [PastCourse], rows: [PastRow]) -> List<PastCourse> {
  claim result.map(past => past.code) == courses.map(past => past.code)
  claim every at, past in courses {
    if any row in rows { row.code == past.code } {
      any row in rows { row.code == past.code and is_update(past, row, result[at]) }
    } else {
      result[at] == past
    }
  }

  courses.map(past => {
    updated(past, rows.first_where(row => row.code == past.code) else return past)
  })
}

fn updated(past: PastCourse, row: PastRow) -> PastCourse {
  grade = row.grade else past.grade
  PastCourse {
    ..past,
    title: row.title else past.title,
    earned: row.earned else past.earned,
    calendar: row.calendar else past.calendar,
    grade,
    topics: row.topics else past.topics,
    exception: past.exception_for(grade),
  }
}

// A row is for the course that's spelled as it is, or if there's none, for any spelling of it.
spec fn is_for(row: PastRow, code: Code, listed: [Code]) -> Bool {
  if listed.has(row.code) { code == row.code } else { code_key(code) == code_key(row.code) }
}

// A filled cell replaces its detail, and the rest stays, but for an exception to another grade.
spec fn is_update(before: PastCourse, row: PastRow, after: PastCourse) -> Bool {
  after.code == before.code
    and after.is_accepted == before.is_accepted
    and after.title == (row.title else before.title)
    and after.earned == (row.earned else before.earned)
    and after.calendar == (row.calendar else before.calendar)
    and after.grade == (row.grade else before.grade)
    and after.topics == (row.topics else before.topics)
    and if after.grade == before.grade or grade_key(after.grade) == grade_key(before.grade) {
      after.exception == before.exception
    } else {
      after.exception is none
    }
}

// Whether each row has a course that's already just as it says.
spec fn has_all(transcript: Transcript, rows: [PastRow]) -> Bool {
  every row in rows {
    any past in transcript.courses {
      is_for(row, past.code, transcript.codes()) and is_update(past, row, past)
    }
  }
}

spec fn is_respelled(row: PastRow, respelled: PastRow, listed: [Code]) -> Bool {
  respelled == PastRow { ..row, code: respelled.code }
    and code_key(respelled.code) == code_key(row.code)
    and (listed.has(respelled.code) or respelled.code == row.code)
    and every code in listed { is_for(row, code, listed) == (code == respelled.code) }
}

spec fn new_codes(rows: [PastRow], listed: [Code]) -> [Code] {
  rows
    .filter(row => not listed.any(code => code_key(code) == code_key(row.code)))
    .map(row => row.code)
}

proof fn same_new_codes(rows: [PastRow], respelled: [PastRow], listed: [Code]) {
  require respelled.size == rows.size
  require every i, row in rows { is_respelled(row, respelled[i], listed) }
  claim respelled.filter(row => not listed.has(row.code)).map(row => row.code)
    == new_codes(rows, listed)

  if rows.size > 0 { same_new_codes(rows[1..], respelled[1..], listed) }
}

// Adding the new courses doesn't change which course a row is for.
proof fn still_for(row: PastRow, respelled: PastRow, rows: [PastRow], listed: [Code]) {
  require is_respelled(row, respelled, listed)
  claim is_for(row, respelled.code, listed + new_codes(rows, listed))
}
