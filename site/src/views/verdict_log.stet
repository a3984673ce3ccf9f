// What has been decided so far, and the ways to take it back.
import ../desk
import ../review
import ../rules/ledger { Lapse }
import ../rules/rulings { Ruling }
import ../words

pub view VerdictLog() {
  live set_aside = desk.file.transcript.courses.filter(past => not past.is_accepted)

  if desk.file.rulings.is_empty() and @set_aside.is_empty() { return }
  <section class="panel" aria-label="Decided so far">
    <header class="heading"><h2>"Decided so far"</h2></header>
    <ul class="bare log" tabindex="-1">
      for past in @set_aside {
        <li>
          <i class="dot refuse"></i>
          <p>"Set aside {past.code}" <small>"None of its hours count."</small></p>
          <button
            class="small"
            aria-label="Accept {past.code} again"
            on.click={review.accept_again(past.code)}
          >
            "Accept again"
          </button>
        </li>
      }
      for at, lapse in desk.ledger.lapses key at { <LapsedRow lapse={lapse}/> }
      for at, ruling in desk.ledger.in_force.reversed() key at { <RulingRow ruling={ruling}/> }
    </ul>
  </section>
}

view RulingRow(ruling: Ruling) {
  <li>
    <i class="dot {ruling.verdict.name}"></i>
    <p>
      {words.ruling(ruling)}
      if not ruling.note.is_empty() { <small>{ruling.note}</small> }
    </p>
    <button
      class="small ghost"
      aria-label="Reopen: {words.ruling(ruling)}"
      on.click={review.reopen(ruling)}
    >
      "Reopen"
    </button>
  </li>
}

view LapsedRow(lapse: Lapse) {
  <li class="lapsed">
    <i class="dot"></i>
    <p>
      <del>{words.ruling(lapse.ruling)}</del>
      if not lapse.ruling.note.is_empty() { <small>{lapse.ruling.note}</small> }
      <small>"Lapsed, because {words.objection(lapse.objection)}."</small>
    </p>
    <button
      class="small ghost"
      aria-label="Discard: {words.ruling(lapse.ruling)}"
      on.click={review.discard(lapse.ruling)}
    >
      "Discard"
    </button>
  </li>
}
