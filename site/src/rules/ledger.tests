import ./degree { Course, degree_of }
import ./hours { CourseHours }
import ./names { topics_from }

pub fn past(code: Str, earned: CourseHours, topics: [Text]) -> PastCourse {
  PastCourse { code, title: code, earned, topics: topics_from(topics) }
}

pub fn local(code: Str, hours: CourseHours, topics: [Text], after: List<Code> = []) -> Course {
  Course { code, title: code, hours, topics: topics_from(topics), prerequisites: after }
}

fn ruling(verdict: Verdict, course: Code?, draws: [(Code, CourseHours)]) -> Ruling {
  course_hours = biology().find(course else "")?.hours else 0
  question = Question {
    course,
    course_hours,
    draws: draws.map(((from, hours)) => Draw { from, hours }),
  }

  Ruling { question, verdict }
}

fn earlier_courses() -> Transcript {
  Transcript.of([past("A", 2, ["cells"]), past("B", 3, ["genes", "ecology"])])
}

fn biology() -> Degree {
  degree_of([local("BIO 1", 4, ["cells", "genes"]), local("BIO 2", 2, ["ecology"])])
}

fn ledger_of(rulings: [Ruling]) -> Ledger { Ledger.of(earlier_courses(), biology(), rulings) }

fn objections(ledger: Ledger) -> List<Objection> { ledger.lapses.map(lapse => lapse.objection) }

fn combined() -> Ruling { ruling(:grant, "BIO 1", [("A", 2), ("B", 2)]) }

test "a course's hours can be shared out, but not beyond what it has" {
  shared = ledger_of([combined(), ruling(:grant, "BIO 2", [("B", 1)])])
  expect shared.granted() == ["BIO 1", "BIO 2"] and shared.credited() == 5

  greedy = ledger_of([combined(), ruling(:grant, "BIO 2", [("B", 1.01)])])
  expect greedy.granted() == ["BIO 1"] and objections(greedy) == [:overdrawn("B")]
}

test "naming a part twice doesn't double its hours" {
  expect objections(ledger_of([ruling(:general, none, [("A", 2), ("A", 2)])])) == [:overdrawn("A")]
}

test "a refused match spends nothing, but refused leftovers are written off" {
  ledger = ledger_of([ruling(:refuse, "BIO 2", [("B", 2)]), ruling(:refuse, none, [("A", 2)])])
  expect ledger.transcript.courses.map(it => ledger.free(it)) == [0, 3]
  expect ledger.hours_given(:refuse) == 2 and ledger.credited() == 0
}

test "general credit counts its hours, and leaves the course to be taken" {
  ledger = ledger_of([ruling(:general, "BIO 2", [("B", 2)])])
  expect ledger.credited() == 2 and ledger.granted().is_empty()
}

test "a combined match lapses when either part is set aside, and frees the other" (part: Bool) {
  code = if part { "A" } else { "B" }
  var transcript = earlier_courses()
  transcript.set_accepted(code, false)
  ledger = Ledger.of(transcript, biology(), [combined()])
  expect objections(ledger) == [:not_accepted(code)]
  expect transcript.courses.map(it => ledger.free(it)) == [2, 3]
}

test "a ruling stands only if its question showed every gap" {
  var partial = ruling(:grant, "BIO 1", [("B", 3)])
  expect objections(ledger_of([partial])) == [:unseen_gap(Topic("cells"))]
  partial.question.gaps = [Topic("Cells")]
  expect ledger_of([partial]).granted() == ["BIO 1"]
}

test "a grant has to fit a course that's still needed" {
  ecology = ruling(:grant, "BIO 2", [("B", 1)])
  expect objections(ledger_of([ecology, ecology])) == [:already_granted("BIO 2")]
  expect objections(ledger_of([ruling(:grant, "BIO 2", [("B", 3)])])) == [:too_many_hours("BIO 2")]
  expect objections(ledger_of([ruling(:grant, "ART", [("B", 3)])])) == [:not_in_degree("ART")]
}

test "only a grant lapses when its course has gained hours" {
  var given = ruling(each(Verdict.all), "BIO 2", [("B", 1)])
  given.question.course_hours = each(1.99, 2, 2.01)
  is_outgrown = given.verdict == :grant and given.question.course_hours == 1.99
  expect objections(ledger_of([given])) == if is_outgrown { [:hours_raised("BIO 2")] } else { [] }
}

test "a grade that's too low for a grant stops only a grant, and one too low for credit stops all" {
  (verdict, grade) = (each(Verdict.all), each("B", "C", "D"))
  var degree = biology()
  degree.policy = Policy { lowest_for_credit: :c, lowest_for_grant: :b }
  transcript = Transcript.of([
    PastCourse { ..past("A", 2, ["cells"]), grade: "A" },
    PastCourse { ..past("B", 3, ["genes"]), grade },
  ])

  expected: List<Objection> = match (grade, verdict) {
    ("D", _) => [:held_back(Hold { code: "B", grade, bar: :credit, lowest: :c })]
    ("C", :grant) => [:held_back(Hold { code: "B", grade, bar: :grant, lowest: :b })]
    else => []
  }

  expect objections(Ledger.of(transcript, degree, [Ruling { ..combined(), verdict }])) == expected
}
