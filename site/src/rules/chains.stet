// How soon each course can be taken, going by its prerequisites alone.
import ./degree { Course, Degree }
import ./names { Code }

// The term in which each course is taken, counting from 1. One that's granted is in term 0.
pub type Plan = Map<Code, Int>

pub fn term_of(plan: Plan, code: Str) -> Int { plan.get(code) else 0 }

// Whether a student could follow the plan as far as this course goes. A granted course is done,
// even if its own prerequisites aren't.
spec fn is_in_order(plan: Plan, course: Course, granted: [Code]) -> Bool {
  term = term_of(plan, course.code)
  if granted.has(course.code) {
    term == 0
  } else {
    term >= 1 and every code in course.prerequisites { term_of(plan, code) < term }
  }
}

spec fn could_not_be_sooner(plan: Plan, course: Course) -> Bool {
  term = term_of(plan, course.code)
  term <= 1 or any code in course.prerequisites { term_of(plan, code) == term - 1 }
}

pub fn earliest_plan(degree: Degree, granted: [Code]) -> Plan {
  claim every course in degree.courses {
    is_in_order(result, course, granted) and could_not_be_sooner(result, course)
  }

  var plan = Plan()
  for course in degree.courses {
    ready_after = course.prerequisites.map(code => term_of(plan, code)).max() else 0
    plan[course.code] = if granted.has(course.code) { 0 } else { ready_after + 1 }
  }

  plan
}

pub fn last_term(degree: Degree, plan: Plan) -> Int {
  claim every course in degree.courses { term_of(plan, course.code) <= result }
  claim result == 0 or any course in degree.courses { term_of(plan, course.code) == result }

  degree.courses.map(course => term_of(plan, course.code)).max() else 0
}

pub fn fewest_terms(degree: Degree, granted: [Code]) -> Int {
  // A student could really finish in this many. `no_plan_is_shorter` has the other half.
  claim every course in degree.courses {
    term_of(earliest_plan(degree, granted), course.code) <= result
  }

  last_term(degree, earliest_plan(degree, granted))
}

// The student is never told of a finish that they can't reach, nor kept longer than they need be.
pub proof fn no_plan_is_shorter(degree: Degree, granted: [Code], other: Plan) {
  require every course in degree.courses { is_in_order(other, course, granted) }
  claim fewest_terms(degree, granted) <= last_term(degree, other)

  plan = earliest_plan(degree, granted)
  prove every at in 0..degree.courses.size {
    term_of(plan, degree.courses[at].code) <= term_of(other, degree.courses[at].code)
  } by {
    none_is_sooner(degree, granted, plan, granted, other, at + 1)
  }
}

// Granting more courses never makes the degree longer.
pub proof fn credit_never_lengthens(degree: Degree, fewer: [Code], more: [Code]) {
  require every course in degree.courses { more.has(course.code) or not fewer.has(course.code) }
  claim fewest_terms(degree, more) <= fewest_terms(degree, fewer)

  (plan, other) = (earliest_plan(degree, more), earliest_plan(degree, fewer))
  prove every at in 0..degree.courses.size {
    term_of(plan, degree.courses[at].code) <= term_of(other, degree.courses[at].code)
  } by {
    none_is_sooner(degree, more, plan, fewer, other, at + 1)
  }
}

// No plan has any of the first `count` courses sooner than one in which nothing waits needlessly,
// and which has all the same grants or more.
proof fn none_is_sooner(
  degree: Degree,
  granted: [Code],
  plan: Plan,
  fewer: [Code],
  other: Plan,
  count: Int,
) {
  require every course in degree.courses { granted.has(course.code) or not fewer.has(course.code) }
  require 0 <= count <= degree.courses.size
  require every course in degree.courses {
    is_in_order(plan, course, granted) and could_not_be_sooner(plan, course)
  }

  require every course in degree.courses { is_in_order(other, course, fewer) }
  claim every at in 0..count {
    term_of(plan, degree.courses[at].code) <= term_of(other, degree.courses[at].code)
  }

  if count > 0 {
    none_is_sooner(degree, granted, plan, fewer, other, count - 1)
  }
}

// For each course that's left, how many terms its longest chain takes, from the chain's first
// course to its last.
pub fn chain_lengths(degree: Degree, granted: [Code]) -> Map<Code, Int> {
  plan = earliest_plan(degree, granted)
  var terms_after = Map<Code, Int>(), lengths = Map<Code, Int>()
  for course in reverse degree.courses {
    if granted.has(course.code) { continue }
    after = terms_after.get(course.code) else 0
    lengths[course.code] = term_of(plan, course.code) + after
    for code in course.prerequisites {
      terms_after[code] = max(terms_after.get(code) else 0, after + 1)
    }
  }

  lengths
}

// One of the longest chains, from its first course to its last.
pub fn longest_chain(degree: Degree, plan: Plan) -> List<Code> {
  var chain = List<Code>()
  var choices = degree.courses.map(course => course.code)
  for term in reverse 1..=last_term(degree, plan) {
    course = degree.courses.first_where(
      it => choices.has(it.code) and term_of(plan, it.code) == term
    ) else panic("a course waits for one in the term before")
    chain.insert(0, course.code)
    choices = course.prerequisites
  }

  chain
}
