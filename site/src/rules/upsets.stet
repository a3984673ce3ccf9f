// What a change has done to the verdicts that were already given, which the adviser has to be told.
import ./ledger { Lapse, Ledger }
import ./rulings { Ruling }

pub type Upset =
  | lapsed(Lapse)
  // It had already lapsed, and now there's a different reason.
  | still_lapsed(Lapse)
  | restored(Ruling)
  // It had lapsed, and its question has been answered again.
  | replaced(Ruling)

pub fn between(before: Ledger, after: Ledger) -> List<Upset> {
  lapsed_before = before.lapsed()
  var upsets = List<Upset>()
  for lapse in after.lapses {
    if before.lapses.has(lapse) { continue }
    upsets.push(if lapsed_before.has(lapse.ruling) { :still_lapsed(lapse) } else { :lapsed(lapse) })
  }

  arrivals = after.in_force.filter(ruling => not before.in_force.has(ruling))
  lapsed_after = after.lapsed()
  for ruling in lapsed_before {
    if arrivals.has(ruling) {
      upsets.push(:restored(ruling))
    } else if not lapsed_after.has(ruling)
        and arrivals.any(newer => newer.question.is_same(ruling.question)) {
      upsets.push(:replaced(ruling))
    }
  }

  upsets
}
