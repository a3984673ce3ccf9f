// The student's file, which is saved in the browser, and all that follows from it.
import storage
import ./rules/casefile { Casefile }
import ./rules/chains
import ./rules/queue
import ./rules/requirements
import ./sample

live store = storage.slot("casefile", sample.casefile())

pub live file = @store.value
pub live ledger = @file.ledger()
pub live entries = queue.queue_for(@ledger, @file.hand_matches)
pub live outstanding = requirements.outstanding(@ledger)
pub live terms = chains.fewest_terms(@file.degree, @ledger.granted())
pub live terms_without_credit = chains.fewest_terms(@file.degree, [])

pub fn change<E>(make_change: pure fn(edit Casefile) fails E) fails E {
  @store.change(it => make_change(edit it))
}
