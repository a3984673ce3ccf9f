import ./degree { Course, degree_of }
import ./ledger { local, past }
import ./rulings { Ruling }
import ./transcript { PastCourse, Transcript }

fn ledger_of(earlier: [PastCourse], courses: [Course], rulings: [Ruling] = []) -> Ledger {
  Ledger.of(Transcript.of(earlier), degree_of(courses), rulings)
}

fn order(ledger: Ledger) -> List<Text> {
  queue_for(ledger, []).map(entry => {
    "{entry.question.course else "rest of {entry.question.parts()[0]}"} saves {entry.terms_saved}"
  })
}

test "the match that saves most terms is first, and leftover hours are last" {
  courses = [
    local("ART", 3, ["art"]),
    local("M1", 3, ["one"]),
    local("M2", 3, ["two"], after: ["M1"]),
    local("M3", 3, [], after: ["M2"]),
  ]
  earlier = [
    past("W", 3, ["welding"]),
    past("A", 3, ["art"]),
    past("P", 3, ["one"]),
    past("Q", 3, ["two"]),
  ]
  expect order(ledger_of(earlier, courses))
    == ["M2 saves 2", "M1 saves 1", "ART saves 0", "rest of W saves 0"]
}

test "with two equal chains, their matches still come first, and one grant unlocks the other" {
  courses = [
    local("ART", 3, ["art"]),
    local("M1", 3, ["one"]),
    local("M2", 3, [], after: ["M1"]),
    local("C1", 3, ["code"]),
    local("C2", 3, [], after: ["C1"]),
  ]
  earlier = [past("A", 3, ["art"]), past("P", 3, ["one"]), past("Q", 3, ["code"])]
  before = ledger_of(earlier, courses)
  expect order(before) == ["M1 saves 0", "C1 saves 0", "ART saves 0"]

  grant = Ruling { question: queue_for(before, [])[0].question, verdict: :grant }
  expect order(ledger_of(earlier, courses, rulings: [grant])) == ["C1 saves 1", "ART saves 0"]
}

fn rivals_of_first(earned: CourseHours) -> List<Code> {
  ledger = ledger_of([past("P", earned, ["x", "y"])], [local("X", 3, ["x"]), local("Y", 3, ["y"])])
  entries = queue_for(ledger, [])
  rivals(ledger, entries, entries[0].question)
}

test "matches are rivals only if a part hasn't the hours for both" {
  expect rivals_of_first(5.99) == ["Y"]
  expect rivals_of_first(6).is_empty()
}
