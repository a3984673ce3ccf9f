// Where the hours of each past course have gone.
import ./hours { Hours }
import ./ledger { Ledger, spending_adds_up }
import ./policy { meets_credit, meets_grant }
import ./rulings { Ruling, Verdict }
import ./transcript { PastCourse }

pub data Account {
  granted: Hours,
  general: Hours,
  no_credit: Hours,
  undecided: Hours,
  // Hours that were given, but are over the cap, and so aren't in `granted` or `general`.
  granted_over: Hours = 0,
  general_over: Hours = 0,
}

pub fn Account.over_cap(self) -> Hours { @granted_over + @general_over }

// An account for each past course, in the order that the courses were added.
pub fn accounts_of(ledger: Ledger) -> List<Account> {
  spec courses = ledger.transcript.courses
  claim result.size == courses.size

  // Each hour is in just one column, and that's where its verdict put it, unless it's over the cap.
  claim every at in 0..result.size { is_account_of(result[at], courses[at], ledger) }

  // The columns add up to the totals, so just the hours beyond the cap are over it.
  claim result.sum(account => account.granted) == ledger.toward_courses()
  claim result.sum(account => account.general) == ledger.general_credit()

  // Those come out of general credit before any grant, and out of later courses before earlier.
  claim (every account in result { account.granted_over == 0 })
    or (every account in result { account.general == 0 })
  claim every later in 0..result.size {
    every earlier in 0..later {
      (result[earlier].general_over == 0 or result[later].general == 0)
        and (result[earlier].granted_over == 0 or result[later].granted == 0)
    }
  }

  // Nothing is given on a grade that the policy rules out, even over the cap.
  claim every at in 0..result.size {
    (meets_credit(ledger.degree.policy, courses[at])
        or result[at].no_credit == courses[at].converted())
      and (meets_grant(ledger.degree.policy, courses[at])
        or result[at].granted + result[at].granted_over == 0)
  }

  (toward_courses, general_credit) = (ledger.toward_courses(), ledger.general_credit())
  proof column_adds_up(ledger, :grant)
  proof column_adds_up(ledger, :general)
  given = ledger.transcript.courses.map(past => before_cap(ledger, past))
  (all_granted, all_general) = (given.map(it => it.granted), given.map(it => it.general))
  prove all_granted == courses.map(past => drawn_under(:grant, ledger.in_force, past.code))
  prove all_general == courses.map(past => drawn_under(:general, ledger.in_force, past.code))
  prove all_granted.sum() == ledger.hours_given(:grant)
  prove all_general.sum() == ledger.hours_given(:general)
  prove toward_courses == all_granted.sum() or general_credit == 0
  prove toward_courses <= all_granted.sum() and general_credit <= all_general.sum()
  (granted, general) =
    (first_hours(all_granted, toward_courses), first_hours(all_general, general_credit))
  List.filled_by(given.size, at => Account {
    ..given[at],
    granted: granted[at],
    general: general[at],
    granted_over: given[at].granted - granted[at],
    general_over: given[at].general - general[at],
  })
}

spec fn is_account_of(account: Account, past: PastCourse, ledger: Ledger) -> Bool {
  account.granted + account.general + account.over_cap() + account.no_credit + account.undecided
      == past.converted()
    and account.granted + account.granted_over == drawn_under(:grant, ledger.in_force, past.code)
    and account.general + account.general_over == drawn_under(:general, ledger.in_force, past.code)
    and account.undecided == (if ledger.degree.policy.counts(past) { ledger.free(past) } else { 0 })
    and account.granted >= 0
    and account.general >= 0
    and account.no_credit >= 0
    and account.undecided >= 0
    and account.granted_over >= 0
    and account.general_over >= 0
}

// Keeps as much of each amount in turn as there's room for.
fn first_hours(amounts: [Hours], room: Hours) -> List<Hours> {
  proved require room >= 0 and every amount in amounts { amount >= 0 }
  claim result.size == amounts.size and result.sum() == min(room, amounts.sum())
  claim every at in 0..result.size { 0 <= result[at] <= amounts[at] }
  claim every later in 0..result.size {
    every earlier in 0..later { result[earlier] == amounts[earlier] or result[later] == 0 }
  }

  claim if room == 0 {
    every part in result { part == 0 }
  }

  claim if room >= amounts.sum() { result == amounts }

  var kept = List<Hours>(), left = room
  for done, amount in amounts {
    invariant kept.size == done and left >= 0 and kept.sum() + left == room

    part = min(amount, left)
    kept.push(part)
    left -= part
  }

  kept
}

fn before_cap(ledger: Ledger, past: PastCourse) -> Account {
  // Each hour is in just one place.
  claim result.granted + result.general + result.no_credit + result.undecided == past.converted()

  // And that's the place where its verdict put it.
  claim if ledger.transcript.courses.has(past) {
    result.granted == drawn_under(:grant, ledger.in_force, past.code)
      and result.general == drawn_under(:general, ledger.in_force, past.code)
      and result.undecided == if ledger.degree.policy.counts(past) { ledger.free(past) } else { 0 }
  }

  claim if ledger.transcript.courses.has(past) {
    result.granted >= 0 and result.general >= 0 and result.no_credit >= 0 and result.undecided >= 0
  }

  claim if ledger.transcript.courses.has(past) and not meets_grant(ledger.degree.policy, past) {
    result.granted == 0
  }

  proof barred_gives_nothing(ledger, past, :grant)
  proof barred_gives_nothing(ledger, past, :general)
  if not ledger.degree.policy.counts(past) {
    return Account { granted: 0, general: 0, no_credit: past.converted(), undecided: 0 }
  }

  Account {
    granted: spent_under(:grant, ledger, past),
    general: spent_under(:general, ledger, past),
    no_credit: spent_under(:refuse, ledger, past),
    undecided: ledger.free(past),
  }
}

spec fn drawn_under(verdict: Verdict, rulings: [Ruling], code: Str) -> Hours {
  rulings
    .filter(ruling => ruling.verdict == verdict)
    .sum(ruling => ruling.question.hours_from(code))
}

fn spent_under(verdict: Verdict, ledger: Ledger, past: PastCourse) -> Hours {
  claim verdict == :refuse or result == drawn_under(verdict, ledger.in_force, past.code)

  ledger.in_force.sum(ruling => if ruling.verdict == verdict {
    ruling.spent_from(past.code)
  } else {
    0
  })
}

// The hours given under a verdict come to the same total by past course as by ruling.
proof fn column_adds_up(ledger: Ledger, verdict: Verdict) {
  require verdict != :refuse
  claim ledger.transcript.courses.sum(past => drawn_under(verdict, ledger.in_force, past.code))
    == ledger.hours_given(verdict)

  under = ledger.in_force.filter(ruling => ruling.verdict == verdict)
  spending_adds_up(under, ledger.transcript)
  prove under.sum(ruling => ruling.spent()) == ledger.hours_given(verdict)
  prove every past in ledger.transcript.courses {
    under.sum(ruling => ruling.spent_from(past.code))
      == drawn_under(verdict, ledger.in_force, past.code)
  }
}

// No verdict in force draws on a course that doesn't count, and no grant on one that's held back.
proof fn barred_gives_nothing(ledger: Ledger, past: PastCourse, verdict: Verdict) {
  spec is_barred = ledger.transcript.courses.has(past)
    and (not past.is_accepted
      or not meets_credit(ledger.degree.policy, past)
      or (verdict == :grant and not meets_grant(ledger.degree.policy, past)))
  claim if is_barred { drawn_under(verdict, ledger.in_force, past.code) == 0 }

  if is_barred {
    prove every ruling in ledger.in_force {
      ruling.verdict != verdict or every draw in ruling.question.draws { draw.from != past.code }
    }
  }
}
