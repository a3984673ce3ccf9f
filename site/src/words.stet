// The sentences that more than one part of the page uses.
import ./rules/casefile { Casefile }
import ./rules/hours { Hours }
import ./rules/ledger { Ledger, Objection }
import ./rules/names
import ./rules/policy { Hold, Policy }
import ./rules/queue { Entry }
import ./rules/rulings { Question, Ruling, Verdict }
import ./rules/transcript { PastCourse }
import ./rules/upsets { Upset }

pub fn exception_ended(code: Str) -> Text {
  "The exception for {code} has ended, because its grade has changed."
}

pub fn terms(count: Int) -> Text { count.with_noun("term", "terms") }

// Joins codes as a sentence would, as in "A, B and C".
pub fn series(codes: [Text]) -> Text {
  if codes.size <= 2 { return codes.join(" and ") }
  "{codes[..codes.size - 1].join(", ")} and {codes[codes.size - 1]}"
}

expect [series(["A"]), series(["A", "B"]), series(["A", "B", "C"])]
  == ["A", "A and B", "A, B and C"]

pub fn route(file: Casefile) -> Text {
  if file.school.is_empty() { file.degree.name } else { "{file.school} → {file.degree.name}" }
}

pub fn policy(limits: Policy) -> Text {
  credit = limits.lowest_for_credit?.label else "none"
  grant = limits.lowest_for_grant?.label else "none"
  cap = limits.cap.map(most => hours.phrase(most)) else "none"
  "Lowest grade for credit: {credit}. Lowest grade for a grant: {grant}. Cap: {cap}."
}

pub fn parts(question: Question) -> Text { question.parts().join(" + ") }

// What granting a match would do for the length of the degree, which is now `terms_now`.
pub fn effect(entry: Entry, terms_now: Int) -> Text {
  if entry.question.course is none { return "No match" }
  if entry.terms_saved > 0 { return "Saves {terms(entry.terms_saved)}" }
  if entry.chain_length == terms_now { "On a longest chain" } else { "Meets a requirement" }
}

pub table verdict(given: Verdict) -> Str {
  :grant   => "Grant"
  :general => "General credit"
  :refuse  => "Refuse"
}

pub fn ruling(given: Ruling) -> Text {
  question = given.question
  amount = hours.phrase(question.hours())
  match (given.verdict, question.course) {
    (:grant, some(code)) => "Granted {code} from {parts(question)}"
    (:refuse, some(code)) => "Refused {parts(question)} as {code}"
    (:refuse, none) => "Refused {amount} of {parts(question)}"
    else => "Gave {amount} of general credit for {parts(question)}"
  }
}

// Warns that `giving` would put some hours over the cap, unless it wouldn't.
pub fn cap_warning(ledger: Ledger, giving: Str, amount: Hours) -> Text? {
  excess = ledger.would_exceed_cap(amount)
  if excess == 0 { return none }
  noun = if excess == 1 { "hour" } else { "hours" }
  more = if ledger.over_cap() > 0 { "more " } else { "" }
  "{giving} would put {hours.figure(excess)} {more}{noun} over the cap."
}

pub fn graded(past: PastCourse) -> Text {
  if names.looks_blank(past.grade) {
    "{past.code}, with no grade"
  } else {
    "{past.code}, graded {past.grade}"
  }
}

pub fn hold(found: Hold) -> Text {
  purpose = if found.bar == :credit { "credit" } else { "a grant" }
  lowest = "the lowest grade for {purpose} ({found.lowest.label})"
  if names.looks_blank(found.grade) {
    "{found.code} has no grade to meet {lowest}"
  } else {
    "{found.code} is graded {found.grade}, which doesn't meet {lowest}"
  }
}

pub fn held_back(found: Hold) -> Text {
  "{if found.bar == :credit { "No credit" } else { "No grant" }}, because {hold(found)}."
}

pub fn objection(reason: Objection) -> Text {
  match reason {
    :not_accepted(part) => "{part} is no longer accepted"
    :held_back(found) => hold(found)
    :overdrawn(part) => "{part} no longer has the hours"
    :not_in_degree(course) => "{course} is no longer in the degree"
    :already_granted(course) => "{course} has been granted another way"
    :too_many_hours(course) => "{course} now has fewer hours"
    :hours_raised(course) => "{course} has more hours than when it was granted"
    :unseen_gap(topic) => "“{topic.name}” is a gap that wasn't shown"
  }
}

pub fn upset(change: Upset) -> Text {
  match change {
    :lapsed(it) => "{verdict_on(it.ruling)} has lapsed, because {objection(it.objection)}."
    :still_lapsed(it) => "{verdict_on(it.ruling)} stays lapsed, because {objection(it.objection)}."
    :restored(it) => "{verdict_on(it)} holds again."
    :replaced(it) if it.note.is_empty() => "This replaces a lapsed verdict: {ruling(it)}."
    :replaced(it) => "This replaces a lapsed verdict: {ruling(it)}, with the note “{it.note}”."
  }
}

fn verdict_on(given: Ruling) -> Text { "The verdict on {parts(given.question)}" }
