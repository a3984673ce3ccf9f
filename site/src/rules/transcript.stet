// The courses that a student took before they transferred.
import json { Json }
import ./grades { grade_key }
import ./hours { Calendar, CourseHours, Hours }
import ./names { Code, Topic }

pub type Reason = Text where not names.looks_blank(it), "can't be blank"

pub data PastCourse {
  key code: Code,
  title: Text,
  earned: CourseHours,
  calendar: Calendar = :semester,
  grade: Text = "",
  topics: List<Topic> = [],
  // The adviser can set a whole course aside, as for a low grade or an unofficial transcript.
  is_accepted: Bool = true,
  // Why the adviser has excused it from the policy's lowest grades, if she has.
  exception: Reason? = none,
}

// What the course is worth in semester hours.
pub fn PastCourse.converted(self) -> Hours {
  claim if @calendar == :semester { result == @earned }
  claim if @calendar == :quarter { result * 3 <= @earned * 2 < (result + 0.01) * 3 }

  hours.to_semester(@earned, @calendar)
}

// The exception that the course has once it's given this grade. A different grade ends it.
pub fn PastCourse.exception_for(self, grade: Str) -> Reason? {
  if grade_key(grade) == grade_key(@grade) { @exception } else { none }
}

// A course is listed only once, or else its hours could be spent once for each listing.
pub type Transcript { pub readonly courses: List<PastCourse> }
  // allow(slow-guard): A transcript has a few dozen courses.
  claim every later in 0..@courses.size {
    every earlier in 0..later { @courses[earlier].code != @courses[later].code }
  }

pub Transcript is Json

pub data RepeatedCode { code: Code }

pub fn Transcript.new() -> Transcript { Transcript { courses: [] } }

pub fn Transcript.of(courses: [PastCourse]) -> Transcript {
  claim if succeeds { result.courses == courses }

  var transcript = Transcript()
  for course in courses {
    if transcript.find(course.code) is not none { fail RepeatedCode { code: course.code } }
    transcript.courses.push(course)
  }

  transcript
}

pub fn Transcript.find(self, code: Str) -> read PastCourse? {
  @courses.first_where(course => course.code == code)
}

pub fn Transcript.codes(self) -> List<Code> { @courses.map(course => course.code) }

pub fn Transcript.accepts(self, code: Str) -> Bool {
  claim every course in @courses { course.code != code or result == course.is_accepted }
  claim if result {
    any course in @courses { course.code == code }
  }

  @courses.any(course => course.code == code and course.is_accepted)
}

// Whether any of the courses with these codes has the topic.
pub fn Transcript.teaches(self, codes: [Code], topic: Topic) -> Bool {
  claim result == any course in @courses {
    codes.has(course.code) and any taught in course.topics { taught.key == topic.key }
  }

  @courses.any(course => codes.has(course.code) and topic.is_among(course.topics))
}

pub fn Transcript.set_accepted(edit self, code: Str, is_accepted: Bool) {
  claim @courses == (old @courses).map(course => if course.code == code {
    PastCourse { ..course, is_accepted }
  } else {
    course
  })

  position = @courses.find_where(course => course.code == code) else return
  @courses[position].is_accepted = is_accepted
}

pub fn Transcript.set_exception(edit self, code: Str, reason: Reason?) {
  position = @courses.find_where(course => course.code == code) else return
  @courses[position].exception = reason
}

// The calendar that most of the courses are on, which a new one is likely to be on too.
pub fn Transcript.usual_calendar(self) -> Calendar {
  if @courses.count(course => course.calendar == :quarter) * 2 > @courses.size {
    :quarter
  } else {
    :semester
  }
}

// The worth of all the courses in semester hours, whether or not they're accepted.
pub fn Transcript.converted(self) -> Hours { @courses.sum(course => course.converted()) }
