// All that's kept about one student.
import json { Json }
import ./degree { Degree }
import ./ledger { Ledger }
import ./matching { HandMatch }
import ./queue
import ./rulings { Ruling }
import ./transcript { Transcript }

// Each student has their own copy of the degree, so changing it for one leaves the others alone.
pub data Casefile {
  student: Text,
  school: Text,
  transcript: Transcript,
  degree: Degree,
  // When two of them can't both hold, the one that's first here does.
  rulings: List<Ruling> = [],
  hand_matches: List<HandMatch> = [],
}

pub Casefile is Json

// The question was answered or changed after it was shown, as by another tab.
pub data OutOfDate {}

pub fn Casefile.ledger(self) -> Ledger { Ledger.of(@transcript, @degree, @rulings) }

pub fn Casefile.queue(self) -> List<queue.Entry> { queue.queue_for(@ledger(), @hand_matches) }

pub fn Casefile.decide(edit self, ruling: Ruling) {
  claim if fails { identical(self, old self) } else { @rulings.has(ruling) }

  if not @queue().any(entry => entry.question == ruling.question) { fail OutOfDate {} }
  @record(ruling)
}

// The lapsed rulings go behind the new one. So each can come back if there's room for it, but none
// can push the new one out. One is dropped only when its own question is answered again.
fn Casefile.record(edit self, ruling: Ruling) {
  ledger = @ledger()
  waiting = ledger.lapsed().filter(lapsed => not lapsed.question.is_same(ruling.question))
  @rulings = ledger.in_force + [ruling] + waiting
}

pub fn Casefile.take_back(edit self, ruling: Ruling) {
  if @rulings.find_last_where(other => other == ruling) is some(position) {
    _ = @rulings.remove(position)
  }
}

// Gives general credit for all the hours that no match is waiting for.
pub fn Casefile.credit_leftovers(edit self) {
  for entry in @queue() {
    if entry.question.course is none {
      @record(Ruling { question: entry.question, verdict: :general })
    }
  }
}
