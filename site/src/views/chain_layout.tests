import ../rules/degree { course, degree_of }
import ../sample

test "a link joins the facing edges of its courses, and goes round those in between" {
  degree = degree_of([
    course("A"),
    course("B", prerequisites: ["A"]),
    course("C", prerequisites: ["B", "A"]),
  ])
  links = lay_out(degree, []).links
  expect links.map(link => (link.from.code, link.to.code, link.is_on_longest()))
    == [("A", "B", true), ("B", "C", true), ("A", "C", false)]
  expect links[0].path() == "M190 19C200 19 200 19 210 19"
  expect links[2].path() == "M190 19C200 19 200 43 210 43H290C300 43 300 19 310 19"
  expect lay_out(degree, ["B"]).links.map(link => (link.from.code, link.to.code)) == [("A", "C")]
}

test "whatever is granted, every course has a place of its own" (picks: List<u8>) {
  courses = sample.casefile().degree.courses
  granted = picks.map(pick => courses[pick % courses.size].code)
  spots = lay_out(degree_of(courses), granted).spots
  expect Set.of(spots.map(spot => (spot.term, spot.row))).size == courses.size
}
