// Finds the past courses, alone or in pairs, that could stand for a local one.
import ./degree { Course }
import ./hours { CourseHours, Hours }
import ./ledger { Ledger }
import ./names { Code }
import ./rulings { Draw, Question, missing_topics }
import ./transcript { PastCourse }

// Each part of a pair pays at least this much toward it, if it can.
const least_share: Hours = 0.5

// A match that the adviser has asked for, as when two syllabuses word their topics differently.
pub data HandMatch { course: Code, first: Code, second: Code? = none }

pub fn HandMatch.parts(self) -> List<Code> {
  if @second is some(second) { [@first, second] } else { [@first] }
}

// The match to ask about next for this course. Once it's refused, the next best takes its place.
pub fn best_match(ledger: Ledger, course: Course, by_hand: [HandMatch]) -> Question? {
  if ledger.is_granted(course.code) { return none }
  for wanted in by_hand {
    if wanted.course == course.code and question_for(ledger, wanted) is some(question) {
      return question
    }
  }

  candidates(ledger, course)
    .filter(question => not has_ruled(ledger, course.code, question.parts()))
    .min_by(question => (question.gaps.size, question.draws.size, -question.hours().units))
}

// It's none if the course is granted, the match has had its verdict, or a part has nothing to give.
pub fn question_for(ledger: Ledger, wanted: HandMatch) -> Question? {
  if ledger.is_granted(wanted.course) or has_ruled(ledger, wanted.course, wanted.parts()) {
    return none
  }

  course = try ledger.degree.find(wanted.course)
  first = try ledger.transcript.find(wanted.first)
  second_code = wanted.second else return single(ledger, course, first)
  if second_code == first.code { return none }
  pair(ledger, course, first, try ledger.transcript.find(second_code))
}

fn has_ruled(ledger: Ledger, course: Str, parts: [Code]) -> Bool {
  ledger.in_force.any(ruling => ruling.question.is_match(course, parts))
}

fn candidates(ledger: Ledger, course: Course) -> List<Question> {
  related = ledger.transcript.courses.filter(past => shared_topics(past, course) > 0)
  var found = List<Question>()
  for at, first in related {
    if single(ledger, course, first) is some(alone) { found.push(alone) }
    for second in related[at + 1..] {
      if pair(ledger, course, first, second) is some(both)
          and needs_help(ledger, course, first, both)
          and needs_help(ledger, course, second, both) {
        found.push(both)
      }
    }
  }

  found.filter(
    question => has_enough_topics(question, course) and has_enough_hours(question, course)
  )
}

fn has_enough_topics(question: Question, course: Course) -> Bool {
  question.gaps.size * 2 <= course.topics.size
}

fn has_enough_hours(question: Question, course: Course) -> Bool {
  question.hours() * 4 >= course.hours * 3
}

// Whether this part would be short of topics or hours without the other one.
fn needs_help(ledger: Ledger, course: Course, part: PastCourse, both: Question) -> Bool {
  alone = single(ledger, course, part) else return true
  alone.gaps.size > both.gaps.size or not has_enough_hours(alone, course)
}

fn single(ledger: Ledger, course: Course, past: PastCourse) -> Question? {
  hours = try CourseHours.of(min(available(ledger, past), course.hours))
  ask(ledger, course, [Draw { from: past.code, hours }])
}

fn pair(ledger: Ledger, course: Course, one: PastCourse, other: PastCourse) -> Question? {
  (first_hours, second_hours) = if spending_order(ledger, course, one)
      <= spending_order(ledger, course, other) {
    share(course.hours, available(ledger, one), available(ledger, other))
  } else {
    (lead, rest) = share(course.hours, available(ledger, other), available(ledger, one))
    (rest, lead)
  }

  ask(ledger, course, [
    Draw { from: one.code, hours: try CourseHours.of(first_hours) },
    Draw { from: other.code, hours: try CourseHours.of(second_hours) },
  ])
}

// The part that other courses have less use for is spent first. So the middle one of three quarters
// of calculus is left with enough to help with a second semester.
fn spending_order(ledger: Ledger, course: Course, past: PastCourse) -> (Int, Int) {
  use_elsewhere = ledger.degree.courses.sum(other => {
    if other.code == course.code or ledger.is_granted(other.code) {
      0
    } else {
      shared_topics(past, other)
    }
  })

  (use_elsewhere, -shared_topics(past, course))
}

// Says how many of the wanted hours each of two parts gives. The lead gives as many as it can.
fn share(wanted: Hours, lead_has: Hours, other_has: Hours) -> (Hours, Hours) {
  require wanted >= 0 and lead_has >= 0 and other_has >= 0
  claim 0 <= result.0 <= lead_has and 0 <= result.1 <= other_has
  claim result.0 + result.1 == min(wanted, lead_has + other_has)

  total = min(wanted, lead_has + other_has)
  reserved = min(min(least_share, other_has), Hours.units(total.units / 2))
  from_lead = min(lead_has, total - reserved)
  (from_lead, total - from_lead)
}

fn ask(ledger: Ledger, course: Course, take draws: List<Draw>) -> Question {
  gaps = missing_topics(course, draws.map(draw => draw.from), ledger.transcript)
  Question { course: course.code, draws, gaps }
}

pub fn available(ledger: Ledger, past: PastCourse) -> Hours {
  if past.is_accepted { ledger.free(past) } else { 0 }
}

fn shared_topics(past: PastCourse, course: Course) -> Int {
  course.topics.count(topic => topic.is_among(past.topics))
}
