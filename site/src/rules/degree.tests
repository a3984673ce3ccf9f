// A three-hour course whose title is its code.
pub fn course(code: Str, prerequisites: List<Code> = []) -> Course {
  Course { code, title: code, hours: 3, prerequisites }
}

pub fn degree_of(courses: [Course]) -> Degree { Degree("B.A.", 6).with_courses(courses) }

test "courses are put after their prerequisites, and otherwise keep their order" {
  degree = degree_of([course("C", prerequisites: ["B"]), course("A"), course("B"), course("D")])
  expect degree.courses.map(it => it.code) == ["A", "B", "C", "D"]
  expect degree.total_hours() == 18
}

test "a repeated code or an unknown prerequisite is refused" {
  expect degree_of([course("A"), course("A")]) fails Flaw.repeated("A")
  expect degree_of([course("A", prerequisites: ["Z"])]) fails Flaw.unknown_prerequisite("A", "Z")
}

test "a loop is refused, and only the courses in it are named" {
  expect degree_of([course("A", prerequisites: ["A"])]) fails Flaw.circular(["A"])
  expect degree_of([
    course("C", prerequisites: ["A"]),
    course("A", prerequisites: ["B"]),
    course("B", prerequisites: ["A"]),
  ]) fails Flaw.circular(["A", "B"])
}

test "a file can't bring in a loop" {
  saved = json.encode(degree_of([course("A"), course("B", prerequisites: ["A"])]))
  expect json.try_decode<Degree>(saved) is not none
  expect json.try_decode<Degree>(saved.replace(`["A"]`, `["B"]`)) is none
}
