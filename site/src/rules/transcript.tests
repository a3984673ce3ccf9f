const calculus = PastCourse { code: "MTH 251", title: "Calculus", earned: 5, calendar: :quarter }
const writing = PastCourse { code: "WR 121", title: "Writing", earned: 3 }

test "each course is converted by its own calendar" {
  expect Transcript.of([calculus, writing]).converted() == 6.33
}

test "a course can't be listed twice, even in a file" {
  expect Transcript.of([calculus, writing, calculus]) fails RepeatedCode { code: "MTH 251" }

  saved = json.encode(Transcript.of([calculus, writing]))
  expect json.try_decode<Transcript>(saved) is not none
  expect json.try_decode<Transcript>(saved.replace("WR 121", "MTH 251")) is none
}

test "only a listed course that hasn't been set aside is accepted" {
  var transcript = Transcript.of([calculus, writing])
  transcript.set_accepted("WR 121", false)
  expect ["MTH 251", "WR 121", "ART 100"].map(code => transcript.accepts(code))
    == [true, false, false]
}
