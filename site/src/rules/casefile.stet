// All that's kept about one student.
import json { Json }
import ./degree { Degree }
import ./ledger { Ledger }
import ./matching { HandMatch }
import ./queue
import ./rulings { Ruling }
import ./transcript { Transcript }

// Each student has their own copy of the degree, so changing it for one leaves the others alone.
pub data Casefile {
  student: Text,
  school: Text,
  transcript: Transcript,
  degree: Degree,
  rulings: List<Ruling> = [],
  hand_matches: List<HandMatch> = [],
}

pub Casefile is Json

// The question was answered or changed after it was shown, as by another tab.
pub data OutOfDate {}

pub fn Casefile.ledger(self) -> Ledger { Ledger.of(@transcript, @degree, @rulings) }

pub fn Casefile.queue(self) -> List<queue.Entry> { queue.queue_for(@ledger(), @hand_matches) }

pub fn Casefile.decide(edit self, ruling: Ruling) {
  claim if fails { identical(self, old self) } else { @rulings.last() == ruling }

  if not @queue().any(entry => entry.question == ruling.question) { fail OutOfDate {} }
  @record(ruling)
}

fn Casefile.record(edit self, ruling: Ruling) {
  ledger = @ledger()
  for lapse in ledger.lapses {
    if replaces(ruling, lapse.ruling) { @take_back(lapse.ruling) }
  }

  @rulings.push(ruling)
}

// A lapsed ruling is dropped when a new one answers its question, or takes its course or a part.
// Otherwise it could come back into force later, and push the new one out.
fn replaces(newer: Ruling, lapsed: Ruling) -> Bool {
  if newer.question.course is some(code) {
    if lapsed.question.is_match(code, newer.question.parts()) { return true }
    if newer.grants(code) and lapsed.grants(code) { return true }
  }

  shares_a_part = newer.question.parts().any(part => lapsed.question.parts().has(part))
  newer.spends() and lapsed.spends() and shares_a_part
}

pub fn Casefile.take_back(edit self, ruling: Ruling) {
  if @rulings.find_last_where(other => other == ruling) is some(position) {
    _ = @rulings.remove(position)
  }
}

// Gives general credit for all the hours that no match is waiting for.
pub fn Casefile.credit_leftovers(edit self) {
  for entry in @queue() {
    if entry.question.course is none {
      @record(Ruling { question: entry.question, verdict: :general })
    }
  }
}
