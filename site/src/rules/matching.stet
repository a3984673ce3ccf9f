// Finds the past courses, alone or in pairs, that could stand for a local one.
import ./degree { Course }
import ./hours { CourseHours, Hours }
import ./ledger { Ledger, are_accepted, grades_allow }
import ./names { Code }
import ./rulings { Draw, Question, QuestionKey, missing_topics }
import ./transcript { PastCourse }

// Each part of a pair pays at least this much toward it, if it can.
const least_share: Hours = 0.5

// A match that the adviser has asked for, as when two syllabuses word their topics differently.
pub data HandMatch { course: Code, first: Code, second: Code? = none }

pub fn HandMatch.parts(self) -> List<Code> {
  if @second is some(second) { [@first, second] } else { [@first] }
}

// The match to ask about next for this course. Once it's refused, the next best takes its place.
pub fn best_match(ledger: Ledger, course: Course, by_hand: [HandMatch]) -> Question? {
  claim if ledger.degree.courses.has(course) and result is some(question) {
    is_offer(ledger, course, question) and not ledger.is_granted(course.code)
  }

  // A course that has had no verdict is asked about if one past course or two could stand for it.
  // A hundredth of an hour can't be shared between two.
  claim if course.hours > 0.01
      and every ruling in ledger.in_force { ruling.question.course != course.code } {
    every one in ledger.transcript.courses {
      every other in ledger.transcript.courses {
        if could_stand_for(ledger, course, one, other) { result is not none }
      }
    }
  }

  if ledger.is_granted(course.code) { return none }
  for wanted in by_hand {
    if wanted.course == course.code and question_for(ledger, wanted) is some(question) {
      return question
    }
  }

  answered = answered_for(ledger, course.code)
  candidates(ledger, course)
    .filter(question => not answered.any(it => it == question.key()))
    .min_by(question => (question.gaps.size, question.draws.size, -question.hours().units))
}

// It's none if the course is granted, the match has had its verdict, or a part has nothing to give
// or is held back by its grade.
pub fn question_for(ledger: Ledger, wanted: HandMatch) -> Question? {
  claim if result is some(question) {
    every course in ledger.degree.courses {
      course.code != wanted.course or is_offer(ledger, course, question)
    }
  }

  if ledger.is_granted(wanted.course) { return none }
  if answered_for(ledger, wanted.course).has(QuestionKey(wanted.course, wanted.parts())) {
    return none
  }

  course = try ledger.degree.find(wanted.course)
  first = try ledger.transcript.find(wanted.first)
  second_code = wanted.second else return single(ledger, course, first)
  if second_code == first.code { return none }
  pair(ledger, course, first, try ledger.transcript.find(second_code))
}

// The matches for this course that have a verdict in force.
fn answered_for(ledger: Ledger, course: Str) -> List<QuestionKey> {
  ledger.in_force
    .filter(ruling => ruling.question.course == course)
    .map(ruling => ruling.question.key())
}

fn candidates(ledger: Ledger, course: Course) -> List<Question> {
  claim every question in result { is_offer(ledger, course, question) }
  claim if course.hours > 0.01 {
    every one in ledger.transcript.courses {
      every other in ledger.transcript.courses {
        if could_stand_for(ledger, course, one, other) { not result.is_empty() }
      }
    }
  }

  related = ledger.transcript.courses.filter(past => shared_topics(past, course) > 0)
  var found = List<Question>()
  for at, first in related {
    invariant every question in found { is_offer(ledger, course, question) }
    invariant has_close_match(found, course) or every earlier in 0..at {
      not could_stand_for(ledger, course, related[earlier], related[earlier])
        and every later in earlier + 1..related.size {
          not takes_both(ledger, course, related[earlier], related[later])
        }
    }

    if single(ledger, course, first) is some(alone) { found.push(alone) }
    spec had_match = has_close_match(found, course)
    for done, second in related[at + 1..] {
      invariant every question in found { is_offer(ledger, course, question) }
      invariant has_close_match(found, course)
        or (not had_match and every later in at + 1..at + 1 + done {
          not takes_both(ledger, course, first, related[later])
        })

      if teach_enough(course, first, second)
          and pair(ledger, course, first, second) is some(both)
          and needs_help(ledger, course, first, both)
          and needs_help(ledger, course, second, both) {
        found.push(both)
      }
    }
  }

  found.filter(
    question => has_enough_topics(question, course) and has_enough_hours(question, course)
  )
}

fn has_enough_topics(question: Question, course: Course) -> Bool {
  question.gaps.size * 2 <= course.topics.size
}

// Sharing out a pair's hours is slow, and one common topic relates every course to every other.
fn teach_enough(course: Course, one: PastCourse, other: PastCourse) -> Bool {
  claim result == (untaught(course, one, other) * 2 <= course.topics.size)

  taught = course.topics.count(topic => topic.is_among(one.topics) or topic.is_among(other.topics))
  taught * 2 >= course.topics.size
}

fn has_enough_hours(question: Question, course: Course) -> Bool {
  question.hours() * 4 >= course.hours * 3
}

// Whether this part would be short of topics or hours without the other one.
fn needs_help(ledger: Ledger, course: Course, part: PastCourse, both: Question) -> Bool {
  proved require ledger.transcript.courses.has(part)

  alone = single(ledger, course, part) else return true
  alone.gaps.size > both.gaps.size or not has_enough_hours(alone, course)
}

fn single(ledger: Ledger, course: Course, past: PastCourse) -> Question? {
  proved require ledger.transcript.courses.has(past)
  claim (result is none) == (available(ledger, past) <= 0)
  claim if result is some(question) {
    is_offer(ledger, course, question)
      and question.gaps.size == untaught(course, past, past)
      and question.hours() == min(ledger.free(past), course.hours)
  }

  hours = try CourseHours.of(min(available(ledger, past), course.hours))
  ask(ledger, course, [Draw { from: past.code, hours }])
}

fn pair(ledger: Ledger, course: Course, one: PastCourse, other: PastCourse) -> Question? {
  proved require ledger.transcript.courses.has(one) and ledger.transcript.courses.has(other)
  proved require one.code != other.code
  claim if course.hours > 0.01 and available(ledger, one) > 0 and available(ledger, other) > 0 {
    result is not none
  }

  claim if result is some(question) {
    is_offer(ledger, course, question)
      and question.gaps.size == untaught(course, one, other)
      and question.hours() == min(ledger.free(one) + ledger.free(other), course.hours)
  }

  (first_hours, second_hours) = if spending_order(ledger, course, one)
      <= spending_order(ledger, course, other) {
    share(course.hours, available(ledger, one), available(ledger, other))
  } else {
    (lead, rest) = share(course.hours, available(ledger, other), available(ledger, one))
    (rest, lead)
  }

  ask(ledger, course, [
    Draw { from: one.code, hours: try CourseHours.of(first_hours) },
    Draw { from: other.code, hours: try CourseHours.of(second_hours) },
  ])
}

// The part that other courses have less use for is spent first. So the middle one of three quarters
// of calculus is left with enough to help with a second semester.
fn spending_order(ledger: Ledger, course: Course, past: PastCourse) -> (Int, Int) {
  use_elsewhere = ledger.degree.courses.sum(other => {
    if other.code == course.code or ledger.is_granted(other.code) {
      0
    } else {
      shared_topics(past, other)
    }
  })

  (use_elsewhere, -shared_topics(past, course))
}

// Says how many of the wanted hours each of two parts gives. The lead gives as many as it can.
fn share(wanted: Hours, lead_has: Hours, other_has: Hours) -> (Hours, Hours) {
  require wanted >= 0 and lead_has >= 0 and other_has >= 0
  claim 0 <= result.0 <= lead_has and 0 <= result.1 <= other_has
  claim result.0 + result.1 == min(wanted, lead_has + other_has)

  total = min(wanted, lead_has + other_has)
  reserved = min(min(least_share, other_has), Hours.units(total.units / 2))
  from_lead = min(lead_has, total - reserved)
  (from_lead, total - from_lead)
}

fn ask(ledger: Ledger, course: Course, take draws: List<Draw>) -> Question {
  gaps = missing_topics(course, draws.map(draw => draw.from), ledger.transcript)
  Question { course: course.code, course_hours: course.hours, draws, gaps }
}

// The hours that a past course can bring to a match.
pub fn available(ledger: Ledger, past: PastCourse) -> Hours {
  if ledger.degree.policy.may_match(past) { ledger.free(past) } else { 0 }
}

fn shared_topics(past: PastCourse, course: Course) -> Int {
  course.topics.count(topic => topic.is_among(past.topics))
}

// Whether the question is about this course, shows just its gaps, and asks only for hours that
// are there to be had.
pub spec fn is_offer(ledger: Ledger, course: Course, question: Question) -> Bool {
  question.course == course.code
    and question.course_hours == course.hours
    and question.hours() <= course.hours
    and can_be_paid(ledger, question)
    and question.gaps == missing_topics(course, question.parts(), ledger.transcript)
}

pub spec fn can_be_paid(ledger: Ledger, question: Question) -> Bool {
  are_accepted(question, ledger.transcript)
    and grades_allow(question, question.course is not none, ledger.transcript, ledger.degree.policy)
    and every past in ledger.transcript.courses {
      question.hours_from(past.code) <= ledger.free(past)
    }
}

// Whether two past courses teach half of the course's topics, and have three quarters of its hours
// to spare. For one past course alone, give it twice.
spec fn could_stand_for(
  ledger: Ledger,
  course: Course,
  one: PastCourse,
  other: PastCourse,
) -> Bool {
  spare = ledger.free(one) + if other.code == one.code { 0 } else { ledger.free(other) }
  contributes(ledger, course, one)
    and contributes(ledger, course, other)
    and untaught(course, one, other) * 2 <= course.topics.size
    and spare * 4 >= course.hours * 3
}

spec fn contributes(ledger: Ledger, course: Course, past: PastCourse) -> Bool {
  ledger.degree.policy.may_match(past)
    and ledger.free(past) > 0
    and any topic in course.topics { topic.is_among(past.topics) }
}

spec fn untaught(course: Course, one: PastCourse, other: PastCourse) -> Int {
  course.topics.count(topic => not topic.is_among(one.topics) and not topic.is_among(other.topics))
}

spec fn has_close_match(found: [Question], course: Course) -> Bool {
  any question in found {
    has_enough_topics(question, course) and has_enough_hours(question, course)
  }
}

spec fn takes_both(ledger: Ledger, course: Course, one: PastCourse, other: PastCourse) -> Bool {
  course.hours > 0.01
    and could_stand_for(ledger, course, one, other)
    and not could_stand_for(ledger, course, one, one)
    and not could_stand_for(ledger, course, other, other)
}
