// All that's kept about one student.
import json { Json }
import ./degree { Degree }
import ./drafts { Drafts }
import ./ledger { Ledger, new_ruling_holds }
import ./matching { HandMatch }
import ./queue
import ./rulings { Ruling }
import ./transcript { Transcript }

// Each student has their own copy of the degree, so changing it for one leaves the others alone.
pub data Casefile {
  student: Text,
  school: Text,
  transcript: Transcript,
  degree: Degree,
  // When two of them can't both hold, the one that's first here does.
  rulings: List<Ruling> = [],
  hand_matches: List<HandMatch> = [],
}

pub Casefile is Json {
  is_saved = true
  version = 2

  // An old verdict is taken as given for the hours that its course was saved with. If it drew more
  // than those, the course has been lowered since, and had at least as many as it drew.
  fn upgrade(take old: CasefileV1) -> Casefile {
    for edit ruling in old.rulings {
      course = old.degree.find(ruling.question.course else continue) else continue
      ruling.question.course_hours = max(course.hours, ruling.question.hours())
    }

    Casefile {
      student: old.student,
      school: old.school,
      transcript: old.transcript,
      degree: old.degree,
      rulings: old.rulings,
      hand_matches: old.hand_matches,
    }
  }
}

// A student as they were saved before a question recorded its course's hours.
data CasefileV1 {
  student: Text,
  school: Text,
  transcript: Transcript,
  degree: Degree,
  rulings: List<Ruling> = [],
  hand_matches: List<HandMatch> = [],
}

pub CasefileV1 is Json

// The question was answered or changed after it was shown, as by another tab.
pub data OutOfDate {}

pub fn Casefile.ledger(self) -> Ledger { Ledger.of(@transcript, @degree, @rulings) }

pub fn Casefile.queue(self) -> List<queue.Entry> { queue.queue_for(@ledger(), @hand_matches) }

pub fn Casefile.decide(edit self, ruling: Ruling) {
  claim if fails { identical(self, old self) } else { @rulings.has(ruling) }
  claim succeeds == any entry in (old self).queue() { entry.question == ruling.question }
  claim identical(self, Casefile { ..old self, rulings: @rulings })

  // The verdict takes effect, and disturbs no other.
  claim if succeeds {
    @ledger().in_force == (old self).ledger().in_force + [ruling]
  }

  // Those in force are ahead of the rest, so one that comes back can't push any of them out.
  claim if succeeds {
    @rulings.starts_with((old self).ledger().in_force + [ruling])
  }

  // No verdict is lost, nor its note, unless it had lapsed and this answers its question again.
  claim every earlier in old @rulings {
    @rulings.has(earlier) or is_replaced(old self, earlier, ruling)
  }

  if not @queue().any(entry => entry.question == ruling.question) { fail OutOfDate {} }
  @record(ruling)
}

// The lapsed rulings go behind the new one. So each can come back if there's room for it, but none
// can push the new one out. One is dropped only when its own question is answered again.
fn Casefile.record(edit self, ruling: Ruling) {
  claim if queue.is_open((old self).ledger(), ruling.question) {
    @ledger().in_force == (old self).ledger().in_force + [ruling]
  }

  claim @rulings.has(ruling) and @rulings.starts_with((old self).ledger().in_force + [ruling])
  claim every earlier in old @rulings {
    @rulings.has(earlier) or is_replaced(old self, earlier, ruling)
  }

  ledger = @ledger()
  answered = ruling.question.key()
  waiting = ledger.lapsed().filter(lapsed => lapsed.question.key() != answered)
  proof if queue.is_open(ledger, ruling.question) {
    new_ruling_holds(ledger, @rulings, ruling, waiting)
  }

  @rulings = ledger.in_force + [ruling] + waiting
}

pub spec fn is_replaced(file: Casefile, earlier: Ruling, newer: Ruling) -> Bool {
  (any lapse in file.ledger().lapses { lapse.ruling == earlier })
    and earlier.question.course == newer.question.course
    and is_permutation(earlier.question.parts(), newer.question.parts())
}

pub fn Casefile.take_back(edit self, ruling: Ruling) {
  // That verdict goes, and no other.
  claim if (old @rulings).has(ruling) {
    is_permutation(@rulings + [ruling], old @rulings)
  } else {
    @rulings == old @rulings
  }

  claim identical(self, Casefile { ..old self, rulings: @rulings })

  if @rulings.find_last_where(other => other == ruling) is some(position) {
    _ = @rulings.remove(position)
  }
}

// Gives general credit for all the hours that no match is waiting for, each with its note. It
// returns those verdicts, since Undo has to give their notes back.
pub fn Casefile.credit_leftovers(edit self, drafts: Drafts) -> List<Ruling> {
  leftovers = @queue().map(entry => entry.question).filter(question => question.course is none)
  given = leftovers.map(question => drafts.ruling_on(question, :general))
  for ruling in given { @record(ruling) }
  given
}
