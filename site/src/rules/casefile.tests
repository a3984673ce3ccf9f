import ../sample
import ./chains
import ./edits
import ./names
import ./requirements { outstanding }
import ./rulings { Verdict }
import ./transcript { PastCourse }

fn Casefile.answer(edit self, course: Str, verdict: Verdict) {
  entry = @queue().first_where(it => it.question.course == course) else panic("it's in the queue")
  @decide(Ruling { question: copy entry.question, verdict })
}

fn Casefile.past(self, code: Str) -> PastCourse {
  @transcript.find(code) else panic("it's in the sample")
}

fn Casefile.local(self, code: Str) -> degree.Course {
  @degree.find(code) else panic("it's in the degree")
}

test "the sample needs 120 hours and eight terms" {
  file = sample.casefile()
  expect outstanding(file.ledger()).hours() == 120
  expect chains.fewest_terms(file.degree, []) == 8
}

test "a grant that's short of hours leaves the difference to electives" {
  var file = sample.casefile()
  file.answer("MATH 241", :grant)
  file.answer("PHIL 215", :general)
  left = outstanding(file.ledger())
  expect (left.shortfall, left.elective_hours, left.hours()) == (0.67, 47.67, 113.67)
}

test "general credit beyond the electives doesn't stand in for a course" {
  var file = sample.casefile()
  file.degree.elective_hours = 1
  file.answer("PHIL 215", :general)
  expect outstanding(file.ledger()).hours() == 70
}

test "a question can't be answered twice" {
  var file = sample.casefile()
  ruling = Ruling { question: file.queue()[0].question, verdict: :general }
  file.decide(ruling)
  expect file.decide(ruling) fails OutOfDate {}
}

test "a combined grant comes back with its part, unless the other part has been spent since" {
  var file = sample.casefile()
  file.answer("PHYS 151", :grant)
  file.transcript.set_accepted("PH 214", false)
  expect file.ledger().granted().is_empty()

  var spent = copy file
  file.answer("PHYS 151", :refuse)
  file.transcript.set_accepted("PH 214", true)
  expect file.ledger().granted() == ["PHYS 151"]

  spent.answer("PHYS 151", :general)
  spent.transcript.set_accepted("PH 214", true)
  expect spent.ledger().granted().is_empty()
  expect spent.ledger().lapses.map(lapse => lapse.objection) == [:overdrawn("PH 211")]
}

test "a lapsed grant doesn't push out a later one of the same course" {
  var file = sample.casefile()
  file.answer("ENGL 101", :grant)
  file.transcript.set_accepted("WR 121", false)
  file.hand_matches.push(HandMatch { course: "ENGL 101", first: "SP 111" })
  file.answer("ENGL 101", :grant)
  file.transcript.set_accepted("WR 121", true)
  expect file.ledger().in_force.map(ruling => ruling.question.parts().join("")) == ["SP 111"]
  expect file.ledger().lapses.map(lapse => lapse.objection) == [:already_granted("ENGL 101")]
}

test "a lapsed grant doesn't come back over a later refusal of the same match" {
  var file = sample.casefile()
  original = copy file.degree
  file.answer("ENGL 101", :grant)
  file.degree = original.with_courses(original.courses.map(it => degree.Course { ..it, hours: 2 }))
  file.answer("ENGL 101", :refuse)
  file.degree = original
  expect file.rulings.map(ruling => ruling.verdict) == [:refuse]
}

test "a combined grant doesn't come back when one part takes the code of the other" {
  var file = sample.casefile()
  file.answer("PHYS 151", :grant)
  edits.remove_past(edit file, file.past("PH 214"))
  lecture = file.past("PH 211")
  topics = names.split_topics("Measurement; Lab reports") + lecture.topics
  both = PastCourse { ..lecture, code: "PH 214", earned: 6, topics }
  expect edits.put_past(edit file, both, lecture) fails edits.HasVerdicts { code: "PH 214" }
  expect file.ledger().lapses.map(lapse => lapse.objection) == [:not_accepted("PH 214")]
}

type Step = answer(u8, Verdict) | toggle(u8) | take_back(u8) | match_by_hand(u8, u8, u8)

fn Casefile.take_step(edit self, step: Step) {
  codes = @transcript.courses.map(past => past.code)
  match step {
    :answer(pick, verdict) => {
      entries = @queue()
      if entries.is_empty() { return }
      @answer_safely(entries[pick % entries.size].question, verdict)
    }
    :toggle(pick) => {
      code = codes[pick % codes.size]
      @transcript.set_accepted(code, not @transcript.accepts(code))
    }
    :take_back(pick) => if @rulings.get(pick % 8) is some(ruling) { @take_back(copy ruling) }
    :match_by_hand(course, first, second) => @hand_matches.push(HandMatch {
      course: @degree.courses[course % @degree.courses.size].code,
      first: codes[first % codes.size],
      second: codes.get(second % 20),
    })
  }
}

// A verdict on any question in the queue has to take effect, and disturb no other.
fn Casefile.answer_safely(edit self, question: rulings.Question, verdict: Verdict) {
  cannot_grant = question.course is none and verdict == :grant
  ruling = Ruling { question, verdict: if cannot_grant { :general } else { verdict } }
  before = @ledger()
  @decide(ruling)
  expect @ledger().in_force == before.in_force + [ruling]
}

test "whatever has happened, the queue can be finished, and then accounts for every hour" (
  steps: List<Step>,
  verdict: Verdict,
) {
  var file = sample.casefile()
  for step in steps { file.take_step(step) }
  while file.queue().first() is some(entry) { file.answer_safely(copy entry.question, verdict) }

  ledger = file.ledger()
  accepted = file.transcript.courses.filter(past => past.is_accepted)
  expect ledger.credited() + ledger.hours_given(:refuse) == accepted.sum(past => past.converted())

  // With every hour spent, a lapsed ruling may also have lost its hours or its course to another.
  expect ledger.lapses.all(
    lapse => lapse.objection is :not_accepted(_) | :overdrawn(_) | :already_granted(_)
  )
  expect json.decode<Casefile>(json.encode(file)) == file
}

test "correcting a past course's code doesn't give it a removed course's verdict" {
  var file = sample.casefile()
  drawing = file.queue().last() else panic("ART 131 is left over")
  file.decide(Ruling { question: copy drawing.question, verdict: :refuse })
  file.answer("COMM 110", :grant)
  edits.remove_past(edit file, file.past("ART 131"))
  speech = file.past("SP 111")
  expect edits.put_past(
    edit file,
    PastCourse { ..speech, code: "ART 131" },
    speech,
  ) fails edits.HasVerdicts { code: "ART 131" }
  expect file.ledger().granted() == ["COMM 110"] and file.ledger().hours_given(:refuse) == 0
}

test "correcting a required course's code doesn't give it a removed course's grant" {
  var file = sample.casefile()
  file.degree = file.degree.with_courses(copy file.degree.courses + [degree.course("DS 499")])
  file.answer("COMM 110", :grant)
  edits.remove_course(edit file, file.local("COMM 110"))
  thesis = file.local("DS 499")
  expect edits.put_course(
    edit file,
    degree.Course { ..thesis, code: "COMM 110" },
    thesis,
  ) fails edits.HasVerdicts { code: "COMM 110" }
  expect file.ledger().granted().is_empty()
}
