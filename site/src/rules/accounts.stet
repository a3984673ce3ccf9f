// Where the hours of each past course have gone.
import ./hours { Hours }
import ./ledger { Ledger }
import ./rulings { Ruling, Verdict }
import ./transcript { PastCourse }

pub data Account {
  granted: Hours,
  general: Hours,
  no_credit: Hours,
  undecided: Hours,
  // Hours that were given, but are over the cap, and so aren't in `granted` or `general`.
  granted_over: Hours = 0,
  general_over: Hours = 0,
}

pub fn Account.over_cap(self) -> Hours { @granted_over + @general_over }

// An account for each past course, in the order that the courses were added.
pub fn accounts_of(ledger: Ledger) -> List<Account> {
  given = ledger.transcript.courses.map(past => before_cap(ledger, past))
  granted = first_hours(given.map(account => account.granted), ledger.toward_courses())
  general = first_hours(given.map(account => account.general), ledger.general_credit())
  List.filled_by(given.size, at => Account {
    ..given[at],
    granted: granted[at],
    general: general[at],
    granted_over: given[at].granted - granted[at],
    general_over: given[at].general - general[at],
  })
}

// Keeps as much of each amount in turn as there's room for.
fn first_hours(amounts: [Hours], room: Hours) -> List<Hours> {
  var kept = List<Hours>(), left = room
  for amount in amounts {
    part = min(amount, left)
    kept.push(part)
    left -= part
  }

  kept
}

fn before_cap(ledger: Ledger, past: PastCourse) -> Account {
  // Each hour is in just one place.
  claim result.granted + result.general + result.no_credit + result.undecided == past.converted()

  // And that's the place where its verdict put it.
  claim if ledger.transcript.courses.has(past) {
    result.granted == drawn_under(:grant, ledger.in_force, past.code)
      and result.general == drawn_under(:general, ledger.in_force, past.code)
      and result.undecided == if ledger.degree.policy.counts(past) { ledger.free(past) } else { 0 }
  }

  claim if ledger.transcript.courses.has(past) {
    result.granted >= 0 and result.general >= 0 and result.no_credit >= 0 and result.undecided >= 0
  }

  if not ledger.degree.policy.counts(past) {
    return Account { granted: 0, general: 0, no_credit: past.converted(), undecided: 0 }
  }

  Account {
    granted: spent_under(:grant, ledger, past),
    general: spent_under(:general, ledger, past),
    no_credit: spent_under(:refuse, ledger, past),
    undecided: ledger.free(past),
  }
}

spec fn drawn_under(verdict: Verdict, rulings: [Ruling], code: Str) -> Hours {
  rulings
    .filter(ruling => ruling.verdict == verdict)
    .sum(ruling => ruling.question.hours_from(code))
}

fn spent_under(verdict: Verdict, ledger: Ledger, past: PastCourse) -> Hours {
  ledger.in_force.sum(ruling => if ruling.verdict == verdict {
    ruling.spent_from(past.code)
  } else {
    0
  })
}
