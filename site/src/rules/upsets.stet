// What a change has done to the verdicts and exceptions that were already given, which the adviser
// has to be told.
import ./ledger { Lapse, Ledger }
import ./names { Code }
import ./rulings { Ruling }
import ./transcript { Transcript }

pub type Upset =
  | lapsed(Lapse)
  // It had already lapsed, and now there's a different reason.
  | still_lapsed(Lapse)
  | restored(Ruling)
  // It had lapsed, and its question has been answered again.
  | replaced(Ruling)

pub fn between(before: Ledger, after: Ledger) -> List<Upset> {
  lapsed_before = before.lapsed()
  var upsets = List<Upset>()
  for lapse in after.lapses {
    if before.lapses.has(lapse) { continue }
    upsets.push(if lapsed_before.has(lapse.ruling) { :still_lapsed(lapse) } else { :lapsed(lapse) })
  }

  arrivals = after.in_force.filter(ruling => not before.in_force.has(ruling))
  lapsed_after = after.lapsed()
  for ruling in lapsed_before {
    if arrivals.has(ruling) {
      upsets.push(:restored(ruling))
    } else if not lapsed_after.has(ruling)
        and arrivals.any(newer => newer.question.key() == ruling.question.key()) {
      upsets.push(:replaced(ruling))
    }
  }

  upsets
}

// The courses whose exceptions have ended with a new grade, by the codes that they have now.
// They're compared by their places, which only a removal changes, and that gives no course a new
// grade.
pub fn ended_exceptions(before: Transcript, after: Transcript) -> List<Code> {
  if after.courses.size < before.courses.size { return [] }

  var ended = List<Code>()
  for at, earlier in before.courses {
    past = after.courses[at]
    if earlier.exception is not none and earlier.exception_for(past.grade) is none {
      ended.push(past.code)
    }
  }

  ended
}
