// The open student's file, and all that follows from it.
import ./cabinet
import ./news
import ./notes
import ./rules/accounts { accounts_of }
import ./rules/casefile { Casefile }
import ./rules/chains
import ./rules/drafts { Handover }
import ./rules/names { Code }
import ./rules/policy { Hold }
import ./rules/queue
import ./rules/requirements
import ./rules/upsets
import ./words

pub live file = cabinet.open.file

pub live holds: List<Hold> =
  @file.transcript.courses.filter_map(past => @file.degree.policy.hold_on(past))

pub live ledger = @file.ledger()
pub live entries = queue.queue_for(@ledger, @file.hand_matches)
pub live accounts = accounts_of(@ledger)
pub live outstanding = requirements.outstanding(@ledger)
pub live terms = chains.fewest_terms(@file.degree, @ledger.granted())
pub live terms_without_credit = chains.fewest_terms(@file.degree, [])

// Why the policy holds back one of these past courses, if it does.
pub fn hold_among(codes: [Code]) -> Hold? { @holds.first_where(hold => codes.has(hold.code)) }

// Changes the file, and tells the adviser of any ruling or exception that this upsets.
pub fn change<E>(make_change: pure fn(edit Casefile) fails E) fails E {
  change_with_notes(file => {
    make_change(edit file)
    Handover {}
  })
}

// As `change`, for one that returns the verdicts that it gave or took back. Their notes move too.
pub fn change_with_notes<E>(make_change: pure fn(edit Casefile) -> Handover fails E) fails E {
  before = copy @ledger
  notes.hand_over(cabinet.change(make_change))
  var restored = List<Text>()
  for upset in upsets.between(before, @ledger) {
    if upset is :restored(_) {
      restored.push(words.upset(upset))
    } else {
      news.warn(words.upset(upset))
    }
  }

  // These share a toast, since only three that aren't warnings can show at once.
  if not restored.is_empty() { news.explain(restored.join(" ")) }
  for code in upsets.ended_exceptions(before.transcript, @ledger.transcript) {
    news.warn(words.exception_ended(code))
  }
}

pub fn undo() { notes.hand_over(cabinet.undo_change() else return) }

pub fn redo() { notes.hand_over(cabinet.redo_change() else return) }

pub fn set_accepted(code: Str, is_accepted: Bool) {
  change(it => it.transcript.set_accepted(code, is_accepted))
}
