// The changes that the forms make to a student, their past courses and their degree. None of them
// has to look after the rulings' rules, since the ledger checks those afresh.
import ./casefile { Casefile }
import ./degree { Course, Degree, ElectiveHours, Flaw }
import ./grades { grade_key }
import ./names { Code, adds_no_repeat, code_key }
import ./policy { Policy }
import ./rulings { Draw, Ruling }
import ./transcript { PastCourse, Reason, RepeatedCode, Transcript }

// What a form was opened on, which is passed as `seen`, has since been changed or removed, as by
// another tab. A change to anything else doesn't count.
pub data Stale {}

// A removed course's verdicts still name this code, and would pass to a course that took it over.
pub data HasVerdicts { code: Code }

pub data StudentDetails { student: Text, school: Text }

pub fn set_student_details(edit file: Casefile, seen: StudentDetails, wanted: StudentDetails) {
  claim succeeds == ((old file).student == seen.student and (old file).school == seen.school)
  claim if fails {
    identical(file, old file)
  } else {
    identical(file, Casefile { ..old file, student: wanted.student, school: wanted.school })
  }

  if student_details(file) != seen { fail Stale {} }
  file.student = wanted.student
  file.school = wanted.school
}

pub fn student_details(file: Casefile) -> StudentDetails {
  StudentDetails { student: file.student, school: file.school }
}

pub data DegreeDetails { name: Text, elective_hours: ElectiveHours }

pub fn set_degree_details(edit file: Casefile, seen: DegreeDetails, wanted: DegreeDetails) {
  spec before = (old file).degree
  claim succeeds == (before.name == seen.name and before.elective_hours == seen.elective_hours)
  claim if fails { identical(file, old file) }
  claim if succeeds {
    file.degree.name == wanted.name and file.degree.elective_hours == wanted.elective_hours
  }

  claim identical(file, Casefile { ..old file, degree: file.degree })
  claim file.degree.courses == before.courses and file.degree.policy == before.policy

  if degree_details(file) != seen { fail Stale {} }
  file.degree.name = wanted.name
  file.degree.elective_hours = wanted.elective_hours
}

pub fn degree_details(file: Casefile) -> DegreeDetails {
  DegreeDetails { name: file.degree.name, elective_hours: file.degree.elective_hours }
}

pub fn set_policy(edit file: Casefile, seen: Policy, wanted: Policy) {
  spec before = (old file).degree
  claim succeeds == (before.policy == seen)
  claim if fails { identical(file, old file) } else { file.degree.policy == wanted }
  claim identical(file, Casefile { ..old file, degree: file.degree })
  claim file.degree.courses == before.courses
    and file.degree.name == before.name
    and file.degree.elective_hours == before.elective_hours

  if file.degree.policy != seen { fail Stale {} }
  file.degree.policy = wanted
}

// Adds all these past courses, or none.
pub fn add_past(edit file: Casefile, added: [PastCourse]) {
  claim adds_no_repeat((old file).transcript.codes(), file.transcript.codes())
  claim identical(file, Casefile { ..old file, transcript: file.transcript })
  claim if fails {
    identical(file, old file)
  } else {
    file.transcript.courses == (old file).transcript.courses + added
  }

  // A new course starts with no verdicts.
  claim if succeeds {
    every course in added { no_verdict_draws_on(course.code, file.rulings) }
  }

  check_new_past(file, added.map(course => course.code))
  proof names.adding_repeats_nothing(file.transcript.codes(), added.map(course => course.code))
  file.transcript = Transcript.of(copy file.transcript.courses + added)
}

// Fails unless past courses are free to take these codes.
fn check_new_past(file: Casefile, codes: [Code]) {
  claim if succeeds { names.are_new(codes, file.transcript.codes()) }
  claim if succeeds {
    every code in codes { no_verdict_draws_on(code, file.rulings) }
  }

  if names.first_repeat(file.transcript.codes(), codes) is some(code) { fail RepeatedCode { code } }
  if names.first_among(past_codes_in(file.rulings), codes) is some(code) {
    fail HasVerdicts { code }
  }
}

fn past_codes_in(rulings: [Ruling]) -> List<Code> {
  rulings.flat_map(ruling => ruling.question.parts())
}

// Adds a past course, or puts it in the place of the one that's `replaced`, which has to be just as
// the adviser saw it. If that corrects its code, the rulings follow.
pub fn put_past(edit file: Casefile, course: PastCourse, replaced: PastCourse?) {
  claim adds_no_repeat((old file).transcript.codes(), file.transcript.codes())
  claim if fails { identical(file, old file) }

  // It's listed as it was entered, and has an exception only if it had one for the same grade.
  claim if succeeds {
    file.transcript.courses.has(PastCourse {
      ..course,
      exception: if replaced is some(seen) and grade_key(seen.grade) == grade_key(course.grade) {
        seen.exception
      } else {
        none
      },
    })
  }

  // A correction never lists a course a second time, or undoes a change that the adviser hasn't
  // seen.
  claim if succeeds and replaced is some(seen) {
    file.transcript.courses.size == (old file).transcript.courses.size
      and (old file).transcript.courses.has(seen)
  }

  claim are_kept(old file.rulings, file.rulings)

  // A new course has no verdicts, and a corrected one has just those that it had.
  claim if succeeds and replaced is none { no_verdict_draws_on(course.code, file.rulings) }
  claim if succeeds and replaced is some(seen) {
    every at in 0..file.rulings.size {
      file.rulings[at].question.draws.map(draw => draw.from == course.code)
        == (old file).rulings[at].question.draws.map(draw => draw.from == seen.code)
    }
  }

  match replaced {
    some(seen) => correct_past(edit file, seen, course)
    none => add_past(edit file, [PastCourse { ..course, exception: none }])
  }
}

fn correct_past(edit file: Casefile, seen: PastCourse, course: PastCourse) {
  at = file.transcript.courses.find(seen) else fail Stale {}
  listed = file.transcript.codes()
  if clash(seen.code, course.code, listed) is some(code) { fail RepeatedCode { code } }
  if clash(seen.code, course.code, past_codes_in(file.rulings)) is some(code) {
    fail HasVerdicts { code }
  }

  var courses = copy file.transcript.courses
  courses[at] = PastCourse { ..course, exception: seen.exception_for(course.grade) }
  proof names.replacing_repeats_nothing(listed, at, course.code)
  file.transcript = Transcript.of(courses)
  rename_past(edit file, seen.code, course.code)
}

// The code among those `taken` that stops a course's `own` code from being corrected to `wanted`.
//
// A different code clashes with any spelling of itself. But a student may have been saved with two
// spellings of one code, and each of those courses can still keep its code or respell it. So
// another spelling of its own code clashes only with that very spelling.
fn clash(own: Code, wanted: Code, taken: [Code]) -> Code? {
  claim if result is none { wanted == own or not taken.has(wanted) }
  claim if result is none {
    code_key(wanted) == code_key(own) or names.are_new([wanted], taken)
  }

  if code_key(wanted) != code_key(own) { return names.first_repeat(taken, [wanted]) }
  if wanted != own and taken.has(wanted) { wanted } else { none }
}

// The verdicts and the matches by hand follow a past course's corrected code.
fn rename_past(edit file: Casefile, old_code: Str, new_code: Str) {
  for edit ruling in file.rulings {
    ruling.question.draws = ruling.question.draws.map(draw => if draw.from == old_code {
      Draw { ..draw, from: new_code }
    } else {
      draw
    })
  }

  for edit wanted in file.hand_matches {
    if wanted.first == old_code { wanted.first = new_code }
    if wanted.second == old_code { wanted.second = new_code }
  }
}

// Excuses a past course from the lowest grades, or with no reason withdraws that. The course has to
// be just as the adviser saw it, so that she never excuses a grade that she hasn't seen.
pub fn set_exception(edit file: Casefile, seen: PastCourse, reason: Reason?) {
  claim succeeds == (old file).transcript.courses.has(seen)
  claim identical(file, Casefile { ..old file, transcript: file.transcript })
  claim file.transcript.courses == (old file).transcript.courses.map(past => if past == seen {
    PastCourse { ..past, exception: reason }
  } else {
    past
  })

  if not file.transcript.courses.has(seen) { fail Stale {} }
  file.transcript.set_exception(seen.code, reason)
}

pub fn remove_past(edit file: Casefile, seen: PastCourse) {
  claim succeeds == (old file).transcript.courses.has(seen)
  claim identical(file, Casefile { ..old file, transcript: file.transcript })
  claim if fails {
    identical(file, old file)
  } else {
    file.transcript.courses == (old file).transcript.courses.filter(past => past.code != seen.code)
  }

  if not file.transcript.courses.has(seen) { fail Stale {} }
  file.transcript = Transcript.of(
    file.transcript.courses.filter(past => past.code != seen.code)
  ) catch _ {
    panic("removing a course can't repeat a code")
  }
}

// Adds all these courses to the degree, or none.
pub fn add_courses(edit file: Casefile, added: [Course]) {
  claim file.degree.policy == (old file).degree.policy
  claim adds_no_repeat((old file).degree.codes(), file.degree.codes())
  claim identical(file, Casefile { ..old file, degree: file.degree })
  claim if fails {
    identical(file, old file)
  } else {
    file.degree.courses.size == (old file).degree.courses.size + added.size
  }

  // A new course starts with no verdicts.
  claim if succeeds {
    every course in added { no_verdict_is_for(course.code, file.rulings) }
  }

  check_new_courses(file, added.map(course => course.code))
  proof names.adding_repeats_nothing(file.degree.codes(), added.map(course => course.code))
  file.degree = relisted(file.degree, copy file.degree.courses + added)
}

// Fails unless courses of the degree are free to take these codes.
fn check_new_courses(file: Casefile, codes: [Code]) {
  claim if succeeds { names.are_new(codes, file.degree.codes()) }
  claim if succeeds {
    every code in codes { no_verdict_is_for(code, file.rulings) }
  }

  if names.first_repeat(file.degree.codes(), codes) is some(code) { fail Flaw.repeated(code) }
  if names.first_among(course_codes_in(file.rulings), codes) is some(code) {
    fail HasVerdicts { code }
  }
}

fn course_codes_in(rulings: [Ruling]) -> List<Code> {
  rulings.filter_map(ruling => ruling.question.course)
}

// Returns the degree with these courses, and each prerequisite spelled as its own course is.
fn relisted(degree: Degree, courses: [Course]) -> Degree {
  claim if succeeds {
    is_permutation(result.codes(), courses.map(course => course.code))
  }

  claim if succeeds and adds_no_repeat(degree.codes(), courses.map(course => course.code)) {
    adds_no_repeat(degree.codes(), result.codes())
  }

  codes = courses.map(course => course.code)
  degree.with_courses(courses.map(it => Course {
    ..it,
    prerequisites: names.guess_spellings(it.prerequisites, codes),
  }))
}

// As `put_past`, for a course of the degree. The courses that need it follow a new code too.
pub fn put_course(edit file: Casefile, course: Course, replaced: Course?) {
  claim file.degree.policy == (old file).degree.policy
  claim adds_no_repeat((old file).degree.codes(), file.degree.codes())
  claim if fails { identical(file, old file) }
  claim are_kept(old file.rulings, file.rulings)
  claim if succeeds and replaced is some(seen) {
    file.degree.courses.size == (old file).degree.courses.size
      and (old file).degree.courses.has(seen)
  }

  claim if succeeds and replaced is none { no_verdict_is_for(course.code, file.rulings) }
  claim if succeeds and replaced is some(seen) {
    every at in 0..file.rulings.size {
      (file.rulings[at].question.course == course.code)
        == ((old file).rulings[at].question.course == seen.code)
    }
  }

  match replaced {
    some(seen) => correct_course(edit file, seen, course)
    none => add_courses(edit file, [course])
  }
}

fn correct_course(edit file: Casefile, seen: Course, course: Course) {
  at = file.degree.courses.find(seen) else fail Stale {}
  listed = file.degree.codes()
  if clash(seen.code, course.code, listed) is some(code) { fail Flaw.repeated(code) }
  if clash(seen.code, course.code, course_codes_in(file.rulings)) is some(code) {
    fail HasVerdicts { code }
  }

  var courses = copy file.degree.courses
  courses[at] = course
  proof names.replacing_repeats_nothing(listed, at, course.code)
  file.degree = relisted(file.degree, with_prerequisite_renamed(courses, seen.code, course.code))
  rename_course(edit file, seen.code, course.code)
}

fn with_prerequisite_renamed(courses: [Course], old_code: Code, new_code: Code) -> List<Course> {
  claim result.map(course => course.code) == courses.map(course => course.code)

  courses.map(course => Course {
    ..course,
    prerequisites: course.prerequisites.map(code => if code == old_code { new_code } else { code }),
  })
}

// The verdicts and the matches by hand follow a required course's corrected code.
fn rename_course(edit file: Casefile, old_code: Str, new_code: Str) {
  for edit ruling in file.rulings {
    if ruling.question.course == old_code { ruling.question.course = new_code }
  }

  for edit wanted in file.hand_matches {
    if wanted.course == old_code { wanted.course = new_code }
  }
}

// The courses that needed this one no longer do, unless it's also listed in another spelling.
pub fn remove_course(edit file: Casefile, seen: Course) {
  claim file.degree.policy == (old file).degree.policy
  claim succeeds == (old file).degree.courses.has(seen)
  claim identical(file, Casefile { ..old file, degree: file.degree })

  if not file.degree.courses.has(seen) { fail Stale {} }
  followers = file.degree.courses.filter(course => course.prerequisites.has(seen.code))
  var courses = file.degree.courses.filter(course => course.code != seen.code)
  for edit course in courses { course.prerequisites.retain(other => other != seen.code) }

  file.degree = file.degree.with_courses(courses) catch _ {
    panic("removing a course can't make a loop")
  }

  other_spelling = names.first_among(file.degree.codes(), [seen.code]) else return
  for course in followers {
    add_prerequisite(edit file.degree, course.code, other_spelling)
  }
}

// Does nothing if that would make a loop.
fn add_prerequisite(edit degree: Degree, code: Code, needed: Code) {
  var courses = copy degree.courses
  for edit course in courses {
    if course.code == code { course.prerequisites.push(needed) }
  }

  degree = relisted(degree, courses) catch _ { return }
}

pub spec fn no_verdict_draws_on(code: Code, rulings: [Ruling]) -> Bool {
  every ruling in rulings {
    every draw in ruling.question.draws { code_key(draw.from) != code_key(code) }
  }
}

spec fn no_verdict_is_for(code: Code, rulings: [Ruling]) -> Bool {
  every ruling in rulings {
    if ruling.question.course is some(named) { code_key(named) != code_key(code) }
  }
}

// Whether each ruling still has its place, its verdict and its note, and is still the record of the
// gaps and hours that the adviser saw, and the hours that she gave.
spec fn are_kept(before: [Ruling], after: [Ruling]) -> Bool {
  after.size == before.size and every at in 0..before.size {
    after[at].verdict == before[at].verdict
      and after[at].note == before[at].note
      and after[at].question.course_hours == before[at].question.course_hours
      and after[at].question.gaps == before[at].question.gaps
      and after[at].question.draws.map(draw => draw.hours)
        == before[at].question.draws.map(draw => draw.hours)
  }
}
