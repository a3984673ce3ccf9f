// Where the hours of each past course have gone.
import ./hours { Hours }
import ./ledger { Ledger }
import ./rulings { Verdict }
import ./transcript { PastCourse }

pub data Account { granted: Hours, general: Hours, no_credit: Hours, undecided: Hours }

pub fn account_for(ledger: Ledger, past: PastCourse) -> Account {
  // Each hour is in just one place.
  claim result.granted + result.general + result.no_credit + result.undecided == past.converted()

  if not past.is_accepted {
    return Account { granted: 0, general: 0, no_credit: past.converted(), undecided: 0 }
  }

  Account {
    granted: spent_under(:grant, ledger, past),
    general: spent_under(:general, ledger, past),
    no_credit: spent_under(:refuse, ledger, past),
    undecided: ledger.free(past),
  }
}

fn spent_under(verdict: Verdict, ledger: Ledger, past: PastCourse) -> Hours {
  ledger.in_force.sum(ruling => if ruling.verdict == verdict {
    ruling.spent_from(past.code)
  } else {
    0
  })
}
