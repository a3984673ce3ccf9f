import ../sample
import ./transcript { Reason, RepeatedCode }

fn paste(edit file: Casefile, text: Str) {
  paste_past(edit file, sheets.read_past_rows(text, on_transcript: file.transcript.codes()))
}

fn past(file: Casefile, code: Str) -> PastCourse {
  file.transcript.find(code) else panic("it's on the transcript")
}

test "a filled cell replaces its detail, and nothing else" {
  var file = sample.casefile()
  file.transcript.set_accepted("ART 131", false)
  art = copy past(file, "ART 131")
  (cells, wanted) = each(
    (",,,,", art),
    ("Sketching,,,,", PastCourse { ..art, title: "Sketching" }),
    (",4.5,,,", PastCourse { ..art, earned: 4.5 }),
    (",,Semester,,", PastCourse { ..art, calendar: :semester }),
    (",,,B,", PastCourse { ..art, grade: "B" }),
    (",,,,Ink; Line", PastCourse { ..art, topics: names.split_topics("Ink; Line") }),
  )
  courses = file.transcript.courses.map(it => if it == art { wanted } else { it })
  paste(edit file, "code,title,hours,calendar,grade,topics\nart–131,{cells}")
  expect file.transcript.courses == courses
}

test "an exception lasts until a paste gives a different grade, and doesn't come back" {
  var file = sample.casefile()
  file.transcript.set_exception("PHL 202", Reason.of("Petition"))
  for grade in ["", "c -"] {
    paste(edit file, "code,title,grade\nPHL 202,Ethics,{grade}")
    expect past(file, "PHL 202").exception == "Petition"
  }

  for grade in ["F", "C−"] {
    paste(edit file, "code,grade\nPHL 202,{grade}")
    expect past(file, "PHL 202").exception is none
  }
}

test "two rows for one course are refused, even if they agree" {
  var file = sample.casefile()
  expect paste(edit file, "code,grade\nPHL 202,B\nphl202,B") fails RepeatedRow { code: "PHL 202" }
  expect paste(
    edit file,
    "code,title,hours,calendar\nPHL 202,Ethics,,\nBI 1,Cells,3,quarter\nBI-1,Cells,3,quarter",
  ) fails RepeatedCode { code: "BI 1" }
  expect file == sample.casefile()
}

test "where two spellings were saved, each updates its own course, and a third is refused" {
  var file = sample.casefile()
  twin = PastCourse { ..past(file, "WR 121"), code: "WR121" }
  file.transcript = Transcript.of(copy file.transcript.courses + [twin])
  paste(edit file, "code,grade\nwr121,B")
  expect (past(file, "WR 121").grade, past(file, "WR121").grade) == ("A−", "B")
  paste(edit file, "code,grade\nWR121,C\nWR 121,D")
  expect (past(file, "WR 121").grade, past(file, "WR121").grade) == ("D", "C")
  expect paste(edit file, "code,grade\nWR-121,A") fails Ambiguous {
    code: "WR-121",
    spellings: ["WR 121", "WR121"],
  }
}
