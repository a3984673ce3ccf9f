// Changes to a student's past courses and to their degree. None of them has to look after the
// rulings' rules, since the ledger checks those afresh.
import ./casefile { Casefile }
import ./degree { Course, Degree, Flaw }
import ./grades { grade_key }
import ./names { Code, adds_no_repeat, code_key }
import ./rulings { Draw, Ruling }
import ./transcript { PastCourse, Reason, RepeatedCode, Transcript }

// What a form was opened on has since been changed or removed, as by another tab.
pub data Stale {}

// A removed course's verdicts still name this code, and would pass to a course that took it over.
pub data HasVerdicts { code: Code }

// Adds all these past courses, or none.
pub fn add_past(edit file: Casefile, added: [PastCourse]) {
  claim adds_no_repeat((old file).transcript.codes(), file.transcript.codes())
  claim identical(file, Casefile { ..old file, transcript: file.transcript })
  claim if fails {
    identical(file, old file)
  } else {
    file.transcript.courses == (old file).transcript.courses + added
  }

  // A new course starts with no verdicts.
  claim if succeeds {
    every course in added { no_verdict_draws_on(course.code, file.rulings) }
  }

  check_new_past(file, added.map(course => course.code))
  proof names.adding_repeats_nothing(file.transcript.codes(), added.map(course => course.code))
  file.transcript = Transcript.of(copy file.transcript.courses + added)
}

// Fails unless past courses are free to take these codes.
fn check_new_past(file: Casefile, codes: [Code]) {
  claim if succeeds { names.are_new(codes, file.transcript.codes()) }
  claim if succeeds {
    every code in codes { no_verdict_draws_on(code, file.rulings) }
  }

  if names.first_repeat(file.transcript.codes(), codes) is some(code) { fail RepeatedCode { code } }

  named = file.rulings.flat_map(ruling => ruling.question.parts())
  if names.first_among(named, codes) is some(code) { fail HasVerdicts { code } }
}

// Another spelling of a course's own code isn't new. It's refused only if another course or its
// verdicts have that very spelling, as they may in a student who was saved with both.
fn is_new_code(code: Code, own: Code?) -> Bool { code_key(code) != own.map(it => code_key(it)) }

// Adds a past course, or puts it in the place of the one that's `replaced`, which has to be just as
// the adviser saw it. If that corrects its code, the rulings follow.
pub fn put_past(edit file: Casefile, course: PastCourse, replaced: PastCourse?) {
  claim adds_no_repeat((old file).transcript.codes(), file.transcript.codes())
  claim if fails { identical(file, old file) }

  // It's listed as it was entered, and has an exception only if it had one for the same grade.
  claim if succeeds {
    file.transcript.courses.has(PastCourse {
      ..course,
      exception: if replaced is some(seen) and grade_key(seen.grade) == grade_key(course.grade) {
        seen.exception
      } else {
        none
      },
    })
  }

  // A correction never lists a course a second time, or undoes a change that the adviser hasn't
  // seen.
  claim if succeeds and replaced is some(seen) {
    file.transcript.courses.size == (old file).transcript.courses.size
      and (old file).transcript.courses.has(seen)
  }

  claim are_kept(old file.rulings, file.rulings)

  // A new course has no verdicts, and a corrected one has just those that it had.
  claim if succeeds and replaced is none { no_verdict_draws_on(course.code, file.rulings) }
  claim if succeeds and replaced is some(seen) {
    every at in 0..file.rulings.size {
      file.rulings[at].question.draws.map(draw => draw.from == course.code)
        == (old file).rulings[at].question.draws.map(draw => draw.from == seen.code)
    }
  }

  keeps_grade = replaced.map(seen => grade_key(seen.grade)) == grade_key(course.grade)
  listed = PastCourse { ..course, exception: if keeps_grade { replaced?.exception } else { none } }
  var courses = copy file.transcript.courses
  match replaced {
    some(seen) => courses[courses.find(seen) else fail Stale {}] = listed
    none => courses.push(listed)
  }

  if is_new_code(course.code, replaced?.code) { check_new_past(file, [course.code]) }
  prove adds_no_repeat(file.transcript.codes(), courses.map(it => it.code)) by {
    if replaced is some(seen) and file.transcript.courses.find(seen) is some(at) {
      names.replacing_repeats_nothing(file.transcript.codes(), at, course.code)
    } else {
      names.adding_repeats_nothing(file.transcript.codes(), [course.code])
    }
  }

  transcript = Transcript.of(courses)
  if replaced is some(seen) and seen.code != course.code {
    if file.rulings.any(ruling => ruling.question.parts().has(course.code)) {
      fail HasVerdicts { code: course.code }
    }

    rename_past(edit file, seen.code, course.code)
  }

  file.transcript = transcript
}

fn rename_past(edit file: Casefile, old_code: Str, new_code: Str) {
  for edit ruling in file.rulings {
    ruling.question.draws = ruling.question.draws.map(draw => if draw.from == old_code {
      Draw { ..draw, from: new_code }
    } else {
      draw
    })
  }

  for edit wanted in file.hand_matches {
    if wanted.first == old_code { wanted.first = new_code }
    if wanted.second == old_code { wanted.second = new_code }
  }
}

// Excuses a past course from the lowest grades, or with no reason withdraws that. The course has to
// be just as the adviser saw it, so that she never excuses a grade that she hasn't seen.
pub fn set_exception(edit file: Casefile, seen: PastCourse, reason: Reason?) {
  claim succeeds == (old file).transcript.courses.has(seen)
  claim identical(file, Casefile { ..old file, transcript: file.transcript })
  claim file.transcript.courses == (old file).transcript.courses.map(past => if past == seen {
    PastCourse { ..past, exception: reason }
  } else {
    past
  })

  if not file.transcript.courses.has(seen) { fail Stale {} }
  file.transcript.set_exception(seen.code, reason)
}

pub fn remove_past(edit file: Casefile, seen: PastCourse) {
  claim succeeds == (old file).transcript.courses.has(seen)
  claim identical(file, Casefile { ..old file, transcript: file.transcript })
  claim if fails {
    identical(file, old file)
  } else {
    file.transcript.courses == (old file).transcript.courses.filter(past => past.code != seen.code)
  }

  if not file.transcript.courses.has(seen) { fail Stale {} }
  file.transcript = Transcript.of(
    file.transcript.courses.filter(past => past.code != seen.code)
  ) catch _ {
    panic("removing a course can't repeat a code")
  }
}

// Adds all these courses to the degree, or none.
pub fn add_courses(edit file: Casefile, added: [Course]) {
  claim file.degree.policy == (old file).degree.policy
  claim adds_no_repeat((old file).degree.codes(), file.degree.codes())
  claim identical(file, Casefile { ..old file, degree: file.degree })
  claim if fails {
    identical(file, old file)
  } else {
    file.degree.courses.size == (old file).degree.courses.size + added.size
  }

  // A new course starts with no verdicts.
  claim if succeeds {
    every course in added { no_verdict_is_for(course.code, file.rulings) }
  }

  check_new_courses(file, added.map(course => course.code))
  proof names.adding_repeats_nothing(file.degree.codes(), added.map(course => course.code))
  file.degree = relisted(file.degree, copy file.degree.courses + added)
}

// Fails unless courses of the degree are free to take these codes.
fn check_new_courses(file: Casefile, codes: [Code]) {
  claim if succeeds { names.are_new(codes, file.degree.codes()) }
  claim if succeeds {
    every code in codes { no_verdict_is_for(code, file.rulings) }
  }

  if names.first_repeat(file.degree.codes(), codes) is some(code) { fail Flaw.repeated(code) }

  named = file.rulings.filter_map(ruling => ruling.question.course)
  if names.first_among(named, codes) is some(code) { fail HasVerdicts { code } }
}

// Returns the degree with these courses, and each prerequisite spelled as its own course is.
fn relisted(degree: Degree, courses: [Course]) -> Degree {
  claim if succeeds {
    is_permutation(result.codes(), courses.map(course => course.code))
  }

  claim if succeeds and adds_no_repeat(degree.codes(), courses.map(course => course.code)) {
    adds_no_repeat(degree.codes(), result.codes())
  }

  codes = courses.map(course => course.code)
  degree.with_courses(courses.map(it => Course {
    ..it,
    prerequisites: names.all_as_listed(it.prerequisites, codes),
  }))
}

// As `put_past`, for a course of the degree. The courses that need it follow a new code too.
pub fn put_course(edit file: Casefile, course: Course, replaced: Course?) {
  claim file.degree.policy == (old file).degree.policy
  claim adds_no_repeat((old file).degree.codes(), file.degree.codes())
  claim if fails { identical(file, old file) }
  claim are_kept(old file.rulings, file.rulings)
  claim if succeeds and replaced is some(seen) {
    file.degree.courses.size == (old file).degree.courses.size
      and (old file).degree.courses.has(seen)
  }

  claim if succeeds and replaced is none { no_verdict_is_for(course.code, file.rulings) }
  claim if succeeds and replaced is some(seen) {
    every at in 0..file.rulings.size {
      (file.rulings[at].question.course == course.code)
        == ((old file).rulings[at].question.course == seen.code)
    }
  }

  var courses = copy file.degree.courses
  match replaced {
    some(seen) => courses[courses.find(seen) else fail Stale {}] = course
    none => courses.push(course)
  }

  if is_new_code(course.code, replaced?.code) { check_new_courses(file, [course.code]) }
  prove adds_no_repeat(file.degree.codes(), courses.map(it => it.code)) by {
    if replaced is some(seen) and file.degree.courses.find(seen) is some(at) {
      names.replacing_repeats_nothing(file.degree.codes(), at, course.code)
    } else {
      names.adding_repeats_nothing(file.degree.codes(), [course.code])
    }
  }

  old_code = replaced?.code else course.code
  if course.code != replaced?.code and file.degree.find(course.code) is not none {
    fail Flaw.repeated(course.code)
  }

  if course.code != old_code and file.rulings.any(ruling => ruling.question.course == course.code) {
    fail HasVerdicts { code: course.code }
  }

  spec codes = courses.map(it => it.code)
  for edit other in courses {
    other.prerequisites =
      other.prerequisites.map(code => if code == old_code { course.code } else { code })
  }

  prove courses.map(it => it.code) == codes
  file.degree = relisted(file.degree, courses)
  for edit ruling in file.rulings {
    if ruling.question.course == old_code { ruling.question.course = course.code }
  }

  for edit wanted in file.hand_matches {
    if wanted.course == old_code { wanted.course = course.code }
  }
}

// The courses that needed this one no longer do, unless it's also listed in another spelling.
pub fn remove_course(edit file: Casefile, seen: Course) {
  claim file.degree.policy == (old file).degree.policy
  claim succeeds == (old file).degree.courses.has(seen)
  claim identical(file, Casefile { ..old file, degree: file.degree })

  if not file.degree.courses.has(seen) { fail Stale {} }
  followers = file.degree.courses.filter(course => course.prerequisites.has(seen.code))
  var courses = file.degree.courses.filter(course => course.code != seen.code)
  for edit course in courses { course.prerequisites.retain(other => other != seen.code) }

  file.degree = file.degree.with_courses(courses) catch _ {
    panic("removing a course can't make a loop")
  }

  twin = names.first_repeat(file.degree.codes(), [seen.code]) else return
  for course in followers { add_prerequisite(edit file.degree, course.code, twin) }
}

// Does nothing if that would make a loop.
fn add_prerequisite(edit degree: Degree, code: Code, needed: Code) {
  var courses = copy degree.courses
  for edit course in courses {
    if course.code == code { course.prerequisites.push(needed) }
  }

  degree = relisted(degree, courses) catch _ { return }
}

pub spec fn no_verdict_draws_on(code: Code, rulings: [Ruling]) -> Bool {
  every ruling in rulings {
    every draw in ruling.question.draws { code_key(draw.from) != code_key(code) }
  }
}

spec fn no_verdict_is_for(code: Code, rulings: [Ruling]) -> Bool {
  every ruling in rulings {
    if ruling.question.course is some(named) { code_key(named) != code_key(code) }
  }
}

// Whether each ruling still has its place, its verdict and its note, and is still the record of the
// gaps and hours that the adviser saw, and the hours that she gave.
spec fn are_kept(before: [Ruling], after: [Ruling]) -> Bool {
  after.size == before.size and every at in 0..before.size {
    after[at].verdict == before[at].verdict
      and after[at].note == before[at].note
      and after[at].question.course_hours == before[at].question.course_hours
      and after[at].question.gaps == before[at].question.gaps
      and after[at].question.draws.map(draw => draw.hours)
        == before[at].question.draws.map(draw => draw.hours)
  }
}
