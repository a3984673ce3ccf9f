// What the adviser is asked, and what she answers.
import json { Json }
import ./degree { Course }
import ./hours { CourseHours, Hours }
import ./names { Code, Topic }
import ./transcript { Transcript }

// Some semester hours out of one past course.
pub data Draw { from: Code, hours: CourseHours }

pub data Question {
  // The local course that's proposed. It's none for leftover hours, which match nothing.
  course: Code?,
  // The hours that the local course had when this was asked. It's 0 if there's no such course.
  course_hours: Hours = 0,
  // The hours that it would spend, with a draw for each part of the match.
  draws: List<Draw>,
  // The course's topics that none of the parts has.
  gaps: List<Topic> = [],
} where draws.size >= 1

pub type Verdict = grant | general | refuse

// A ruling keeps its question as it was put, so it's on record which gaps and hours the adviser
// saw.
pub data Ruling { question: Question, verdict: Verdict, note: Text = "" }
  where verdict != :grant or question.course is not none, "only a course can be granted"

pub Ruling is Json

pub fn Question.parts(self) -> List<Code> {
  claim every code: Code {
    result.has(code) == any draw in @draws { draw.from == code }
  }

  @draws.map(draw => draw.from)
}

pub fn Question.hours(self) -> Hours { @draws.sum(draw => draw.hours) }

pub fn Question.hours_from(self, code: Str) -> Hours {
  claim result == @draws.filter(draw => draw.from == code).sum(draw => draw.hours)

  @draws.sum(draw => if draw.from == code { draw.hours } else { 0 })
}

// Two questions are the same if their keys are: they're about the same course, or none, and the
// same parts in any order, whatever their hours and gaps.
pub type QuestionKey { course: Code?, sorted_parts: List<Code> }

pub fn QuestionKey.new(course: Code?, parts: [Code]) -> QuestionKey {
  QuestionKey { course, sorted_parts: parts.sorted() }
}

pub fn Question.key(self) -> QuestionKey { QuestionKey(@course, @parts()) }

// A refused match leaves its hours free for another. Refusing leftover hours writes them off.
pub fn Ruling.spends(self) -> Bool { @verdict != :refuse or @question.course is none }

pub fn Ruling.spent(self) -> Hours {
  if @spends() { @question.hours() } else { 0 }
}

pub fn Ruling.spent_from(self, code: Str) -> Hours {
  // Whatever gives credit is charged in full to the courses that it draws on.
  claim @verdict == :refuse
    or result == @question.draws.filter(draw => draw.from == code).sum(draw => draw.hours)

  // A refused match costs the student nothing, and refused leftovers are written off.
  claim if @verdict == :refuse {
    result == if @question.course is none { @question.hours_from(code) } else { 0 }
  }

  if @spends() { @question.hours_from(code) } else { 0 }
}

pub fn Ruling.grants(self, code: Str) -> Bool {
  // The ledger's claims are in terms of this, so they wouldn't notice a slip here.
  claim result == (@verdict is :grant and @question.course is some(course) and course == code)

  @verdict == :grant and @question.course == code
}

pub fn missing_topics(course: Course, parts: [Code], transcript: Transcript) -> List<Topic> {
  claim every topic in course.topics { result.has(topic) or transcript.teaches(parts, topic) }
  claim every topic in result {
    course.topics.has(topic) and not transcript.teaches(parts, topic)
  }

  course.topics.filter(topic => not transcript.teaches(parts, topic))
}
