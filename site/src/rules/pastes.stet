// What a paste does to the transcript: a row updates the course that has its code, or adds one.
import ./casefile { Casefile }
import ./edits
import ./grades { grade_key }
import ./names { Code, code_key }
import ./sheets { PastRow }
import ./transcript { PastCourse, Transcript }

// Two rows would update this course.
pub data RepeatedRow { code: Code }

// The student was saved with several spellings of a row's code, and the row has none of them.
pub data Ambiguous { code: Code, spellings: List<Code> }

// Takes all the rows, or none.
pub fn paste_past(edit file: Casefile, rows: [PastRow]) {
  listed = file.transcript.codes()
  respelled = as_listed(rows, listed)
  updates = respelled.filter(row => listed.has(row.code))
  for row in updates {
    if updates.count(other => other.code == row.code) > 1 { fail RepeatedRow { code: row.code } }
  }

  added = respelled.filter(row => not listed.has(row.code)).map(row => row.new_course())
  edits.add_past(edit file, added)
  file.transcript = Transcript.of(file.transcript.courses.map(past => {
    if updates.first_where(row => row.code == past.code) is some(row) {
      updated(past, row)
    } else {
      past
    }
  })) catch _ {
    panic("an update keeps its course's code")
  }
}

// Spells each row's code as the course that it's for does, if there is one.
fn as_listed(rows: [PastRow], listed: [Code]) -> List<PastRow> {
  keyed = listed.map(code => (code, code_key(code)))
  rows.map(row => {
    key = code_key(row.code)
    spellings = keyed.filter(it => it.1 == key).map(it => it.0)
    if listed.has(row.code) or spellings.is_empty() { return row }
    if spellings.size > 1 { fail Ambiguous { code: row.code, spellings } }
    PastRow { ..row, code: spellings[0] }
  })
}

fn updated(past: PastCourse, row: PastRow) -> PastCourse {
  grade = row.grade else past.grade
  PastCourse {
    ..past,
    title: row.title else past.title,
    earned: row.earned else past.earned,
    calendar: row.calendar else past.calendar,
    grade,
    topics: row.topics else past.topics,
    exception: if grade_key(grade) == grade_key(past.grade) { past.exception } else { none },
  }
}
