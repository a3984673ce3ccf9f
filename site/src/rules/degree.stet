// The courses that the new degree requires, and what each of them needs first.
import json { Json }
import ./hours { CourseHours, Hours }
import ./names { Code, Topic }
import ./policy { Policy }

pub type ElectiveHours = Hours where 0 <= it <= 999, "must be from 0 to 999"

pub data Course {
  key code: Code,
  title: Text,
  hours: CourseHours,
  // The group of requirements that it belongs to, such as "Mathematics".
  area: Text = "",
  // Each of these is required, so one that the past courses lack is shown as a gap.
  topics: List<Topic> = [],
  prerequisites: List<Code> = [],
}

pub type Degree {
  pub name: Text,
  // The hours that it asks for beyond its courses, which general credit can fill.
  pub elective_hours: ElectiveHours,
  pub readonly courses: List<Course>,
  pub policy: Policy = Policy {},
}
  // allow(slow-guard): A degree has a few dozen courses.
  claim every later in 0..@courses.size {
    every earlier in 0..later { @courses[earlier].code != @courses[later].code }
  }
  // Every course comes after its prerequisites, so they all exist and there's no loop.
  // allow(slow-guard): A degree has a few dozen courses.
  claim every at in 0..@courses.size {
    every code in @courses[at].prerequisites {
      any earlier in 0..at { @courses[earlier].code == code }
    }
  }

pub Degree is Json

pub type Flaw =
  | repeated(code: Code)
  | unknown_prerequisite(code: Code, prerequisite: Code)
  | circular(codes: List<Code>)

pub fn Degree.new(name: Str, elective_hours: ElectiveHours) -> Degree {
  Degree { name, elective_hours, courses: [] }
}

// Returns this degree with these courses in place of its own. They may be in any order.
pub fn Degree.with_courses(self, courses: [Course]) -> Degree {
  claim if succeeds {
    is_permutation(result.courses, courses) and result.policy == @policy
  }

  var degree = Degree { ..self, courses: [] }
  var waiting: List<Course> = courses
  while not waiting.is_empty() {
    invariant is_permutation(degree.courses + waiting, courses)

    position = waiting.find_where(course => degree.has_all(course.prerequisites))
      else fail why_stuck(waiting, courses)
    course = waiting.remove(position)
    if degree.find(course.code) is not none { fail Flaw.repeated(course.code) }
    degree.courses.push(course)
  }

  degree
}

fn Degree.has_all(self, codes: [Code]) -> Bool {
  codes.all(code => @courses.any(course => course.code == code))
}

// Says why none of the waiting courses can be placed.
fn why_stuck(waiting: [Course], all: [Course]) -> Flaw {
  for course in waiting {
    for code in course.prerequisites {
      if not all.any(other => other.code == code) {
        return :unknown_prerequisite(course.code, code)
      }
    }
  }

  :circular(find_loop(waiting))
}

// Each of these courses needs another of them, so following those needs has to come round again.
fn find_loop(waiting: [Course]) -> List<Code> {
  var path = List<Code>(), position = 0
  loop {
    course = waiting[position]
    if path.find(course.code) is some(start) { return path[start..] }
    path.push(course.code)
    position = waiting.find_where(other => course.prerequisites.has(other.code))
      else panic("a stuck course waits for another")
  }
}

pub fn Degree.find(self, code: Str) -> read Course? {
  @courses.first_where(course => course.code == code)
}

pub fn Degree.codes(self) -> List<Code> { @courses.map(course => course.code) }

pub fn Degree.total_hours(self) -> Hours {
  claim result - @elective_hours == @courses.sum(course => course.hours)

  @courses.sum(course => course.hours) + @elective_hours
}
