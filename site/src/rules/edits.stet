// Changes to a student's past courses and to their degree. None of them has to look after the
// rulings' rules, since the ledger checks those afresh.
import ./casefile { Casefile }
import ./degree { Course, Flaw }
import ./names { Code }
import ./rulings { Ruling }
import ./transcript { PastCourse, Transcript }

// Adds a past course, or puts it in the place of the one that's `replaced`. If that corrects its
// code, the rulings follow.
pub fn put_past(edit file: Casefile, course: PastCourse, replaced: Code?) {
  claim if fails { identical(file, old file) } else { file.transcript.courses.has(course) }

  // A correction never lists a course a second time.
  claim if replaced is not none {
    file.transcript.courses.size == (old file).transcript.courses.size
  }

  claim are_kept(old file.rulings, file.rulings)

  var courses = copy file.transcript.courses
  match courses.find_where(other => other.code == replaced) {
    some(position) => courses[position] = course
    none => courses.push(course)
  }

  file.transcript = Transcript.of(courses)
  if replaced is some(old_code) { rename_past(edit file, old_code, course.code) }
}

fn rename_past(edit file: Casefile, old_code: Str, new_code: Str) {
  for edit ruling in file.rulings {
    // If one part of a pair was removed, the other can't take its code and stand for both.
    if ruling.question.parts().has(new_code) { continue }
    for edit draw in ruling.question.draws {
      if draw.from == old_code { draw.from = new_code }
    }
  }

  for edit wanted in file.hand_matches {
    if wanted.first == old_code { wanted.first = new_code }
    if wanted.second == old_code { wanted.second = new_code }
  }
}

pub fn remove_past(edit file: Casefile, code: Str) {
  claim identical(file, Casefile { ..old file, transcript: file.transcript })
  claim file.transcript.courses == (old file).transcript.courses.filter(past => past.code != code)

  file.transcript = Transcript.of(
    file.transcript.courses.filter(past => past.code != code)
  ) catch _ {
    panic("removing a course can't repeat a code")
  }
}

// As `put_past`, for a course of the degree. The courses that need it follow a new code too.
pub fn put_course(edit file: Casefile, course: Course, replaced: Code?) {
  claim if fails { identical(file, old file) }
  claim are_kept(old file.rulings, file.rulings)

  old_code = replaced else course.code
  if course.code != replaced and file.degree.find(course.code) is not none {
    fail Flaw.repeated(course.code)
  }

  var courses = copy file.degree.courses
  match courses.find_where(other => other.code == replaced) {
    some(position) => courses[position] = course
    none => courses.push(course)
  }

  for edit other in courses {
    other.prerequisites =
      other.prerequisites.map(code => if code == old_code { course.code } else { code })
  }

  file.degree = file.degree.with_courses(courses)
  for edit ruling in file.rulings {
    if ruling.question.course == old_code { ruling.question.course = course.code }
  }

  for edit wanted in file.hand_matches {
    if wanted.course == old_code { wanted.course = course.code }
  }
}

// The courses that needed this one no longer do.
pub fn remove_course(edit file: Casefile, code: Str) {
  claim identical(file, Casefile { ..old file, degree: file.degree })

  var courses = file.degree.courses.filter(course => course.code != code)
  for edit course in courses { course.prerequisites.retain(other => other != code) }

  file.degree = file.degree.with_courses(courses) catch _ {
    panic("removing a course can't make a loop")
  }
}

// Whether each ruling still has its place, its verdict and its note.
spec fn are_kept(before: [Ruling], after: [Ruling]) -> Bool {
  after.size == before.size and every at in 0..before.size {
    after[at].verdict == before[at].verdict and after[at].note == before[at].note
  }
}
