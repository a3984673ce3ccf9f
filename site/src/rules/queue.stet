// Puts the open questions in the order that they should be asked.
import ./chains
import ./hours { CourseHours }
import ./ledger { Ledger, is_fair }
import ./matching { HandMatch }
import ./names { Code }
import ./rulings { Draw, Question, QuestionKey, Ruling }

pub data Entry {
  question: Question,
  // How many terms sooner the degree could end if this alone were granted.
  terms_saved: Int,
  // How many terms the longest chain through its course takes. It's 0 for leftover hours.
  chain_length: Int,
}

pub fn Entry.key(self) -> QuestionKey { @question.key() }

// When two chains are equally long, no one match saves a term, though two together would. So
// the length of its chain decides among matches that save the same.
pub fn queue_for(ledger: Ledger, by_hand: [HandMatch]) -> List<Entry> {
  claim every entry in result { entry.terms_saved == terms_saved(ledger, entry.question) }
  claim every later in 0..result.size {
    every earlier in 0..later { result[earlier].terms_saved >= result[later].terms_saved }
  }

  // Each course's best match is there, and no other match.
  claim every course in ledger.degree.courses {
    if matching.best_match(ledger, course, by_hand) is some(question) {
      any entry in result { entry.question == question }
    }
  }

  claim every entry in result {
    entry.question.course is none or any course in ledger.degree.courses {
      matching.best_match(ledger, course, by_hand) == entry.question
    }
  }

  // No hour is forgotten: a course that counts and has any left is part of some question.
  claim every past in ledger.transcript.courses {
    if ledger.degree.policy.counts(past) and ledger.free(past) > 0 {
      any entry in result { entry.question.parts().has(past.code) }
    }
  }

  claim every entry in result { is_open(ledger, entry.question) }

  lengths = chains.chain_lengths(ledger.degree, ledger.granted())
  matches = ledger.degree.courses.filter_map(course => matching.best_match(ledger, course, by_hand))
  var entries = (matches + leftovers(ledger, matches)).map(question => Entry {
    question,
    terms_saved: terms_saved(ledger, question),
    chain_length: if question.course is some(code) { lengths.get(code) else 0 } else { 0 },
  })

  entries.sort_by(entry => (-entry.terms_saved, -entry.chain_length, entry.question.gaps.size))
  entries
}

// Whether any verdict on the question could hold along with those in force.
pub spec fn is_open(ledger: Ledger, question: Question) -> Bool {
  matching.can_be_paid(ledger, question)
    and is_fair(question, ledger.transcript, ledger.degree)
    and (every course in ledger.degree.courses {
      question.course != course.code or question.course_hours == course.hours
    })
    and if question.course is some(code) { not ledger.is_granted(code) }
}

fn terms_saved(ledger: Ledger, question: Question) -> Int {
  claim result >= 0
  claim if question.course is none { result == 0 }

  code = question.course else return 0
  (granted, with_it) = (ledger.granted(), granted_with(ledger, code))
  proof chains.credit_never_lengthens(ledger.degree, granted, with_it)
  chains.fewest_terms(ledger.degree, granted) - chains.fewest_terms(ledger.degree, with_it)
}

fn granted_with(ledger: Ledger, code: Code) -> List<Code> { ledger.granted() + [code] }

// The terms that a question says it saves are those by which granting it shortens the degree.
pub proof fn saving_is_real(before: Ledger, grant: Ruling, after: Ledger) {
  require grant.verdict == :grant
  require identical(after.degree, before.degree) and after.in_force == before.in_force + [grant]
  claim terms_saved(before, grant.question)
    == chains.fewest_terms(before.degree, before.granted())
      - chains.fewest_terms(after.degree, after.granted())

  if grant.question.course is some(code) {
    chains.credit_never_lengthens(before.degree, granted_with(before, code), after.granted())
    chains.credit_never_lengthens(before.degree, after.granted(), granted_with(before, code))
  }
}

// A past course's free hours are asked about only once no match is waiting for them.
fn leftovers(ledger: Ledger, matches: [Question]) -> List<Question> {
  ledger.transcript.courses.filter_map(past => {
    if matches.any(question => question.parts().has(past.code)) { return none }
    if not ledger.degree.policy.counts(past) { return none }
    hours = try CourseHours.of(ledger.free(past))
    some(Question { course: none, draws: [Draw { from: past.code, hours }] })
  })
}

// The other courses in the queue whose matches count on hours that this question would spend.
pub fn rivals(ledger: Ledger, entries: [Entry], question: Question) -> List<Code> {
  entries.filter_map(entry => {
    other = entry.question
    competes = other.course != question.course and ledger.transcript.courses.any(past => {
      question.hours_from(past.code) + other.hours_from(past.code) > ledger.free(past)
    })

    if competes { other.course } else { none }
  })
}
