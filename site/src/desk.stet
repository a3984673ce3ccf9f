// The student's file, which is saved in the browser, and all that follows from it.
import storage
import extra/undo
import widgets/toasts
import ./rules/casefile { Casefile }
import ./rules/chains
import ./rules/queue
import ./rules/requirements
import ./sample
import ./words

var history = undo.History<Casefile>.new(max_steps: 200)

// After another tab's change, Undo would erase it.
live store = storage.slot("casefile", sample.casefile(), on.outside_change: @history.clear())

pub live file = @store.value
pub live ledger = @file.ledger()
pub live entries = queue.queue_for(@ledger, @file.hand_matches)
pub live outstanding = requirements.outstanding(@ledger)
pub live terms = chains.fewest_terms(@file.degree, @ledger.granted())
pub live terms_without_credit = chains.fewest_terms(@file.degree, [])
pub live can_undo = @history.can_undo()
pub live can_redo = @history.can_redo()

// Makes one change that can be undone, and tells the adviser of any ruling that it upsets.
pub fn change<E>(make_change: pure fn(edit Casefile) fails E) fails E {
  before = copy @file
  lapsed_before = @ledger.lapses.map(lapse => lapse.ruling)
  @store.change(it => make_change(edit it))
  if @file != before { @history.record(before) }

  for lapse in @ledger.lapses {
    if not lapsed_before.has(lapse.ruling) {
      toasts.show(words.lapse(lapse), kind: :warning, duration: 8s)
    }
  }
}

pub fn undo_change() {
  var earlier = copy @file
  if @history.undo(edit earlier) { @store.set(earlier) }
}

pub fn redo_change() {
  var later = copy @file
  if @history.redo(edit later) { @store.set(later) }
}

pub fn set_accepted(code: Str, is_accepted: Bool) {
  change(it => it.transcript.set_accepted(code, is_accepted))
}
