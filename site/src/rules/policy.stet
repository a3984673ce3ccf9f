// The university's limits on what may be transferred.
import ./grades { Letter, grade_of }
import ./hours { Hours }
import ./names { Code }
import ./transcript { PastCourse }

pub type Cap = Hours where 0 <= it <= 999, "must be from 0 to 999"

// A setting that's none bars nothing.
pub data Policy {
  lowest_for_credit: Letter? = none,
  lowest_for_grant: Letter? = none,
  // The most semester hours that can be credited.
  cap: Cap? = none,
}

pub fn Policy.checks_grades(self) -> Bool {
  @lowest_for_credit is not none or @lowest_for_grant is not none
}

// How many of these hours can be credited.
pub fn Policy.within_cap(self, given: Hours) -> Hours {
  if @cap is some(most) { min(given, most) } else { given }
}

pub type Bar = credit | grant

// Why a past course is held back: its grade doesn't meet the lowest one for credit, or for a grant.
pub data Hold { code: Code, grade: Text, bar: Bar, lowest: Letter }

// A course that misses both lowest grades is held back from any credit.
pub fn Policy.hold_on(self, past: PastCourse) -> Hold? {
  claim (result?.bar == :credit) == not meets_credit(self, past)
  claim (result is none) == (meets_credit(self, past) and meets_grant(self, past))
  claim if result is some(hold) { hold.code == past.code and hold.grade == past.grade }

  if past.exception is not none { return none }
  if @lowest_for_credit is some(lowest) {
    grade = grade_of(past.grade)
    if grade != :pass and not grade.reaches(lowest) {
      return Hold { code: past.code, grade: past.grade, bar: :credit, lowest }
    }
  }

  lowest = try @lowest_for_grant
  if grade_of(past.grade).reaches(lowest) { return none }
  Hold { code: past.code, grade: past.grade, bar: :grant, lowest }
}

// Whether any of the course's hours can be credited.
pub fn Policy.counts(self, past: PastCourse) -> Bool {
  claim result == (past.is_accepted and meets_credit(self, past))

  past.is_accepted and @hold_on(past)?.bar != :credit
}

// Whether the course can be part of a match.
pub fn Policy.may_match(self, past: PastCourse) -> Bool {
  claim result == (past.is_accepted and meets_credit(self, past) and meets_grant(self, past))

  past.is_accepted and @hold_on(past) is none
}

pub spec fn meets_credit(policy: Policy, past: PastCourse) -> Bool {
  if past.exception is not none { return true }
  lowest = policy.lowest_for_credit else return true
  match grade_of(past.grade) {
    :letter(letter) => Int(letter) <= Int(lowest)
    :pass => true
    :other => false
  }
}

pub spec fn meets_grant(policy: Policy, past: PastCourse) -> Bool {
  if past.exception is not none { return true }
  lowest = policy.lowest_for_grant else return true
  match grade_of(past.grade) {
    :letter(letter) => Int(letter) <= Int(lowest)
    :pass | :other => false
  }
}
