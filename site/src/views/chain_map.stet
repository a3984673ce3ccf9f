// The prerequisite chains, with each course in the earliest term that they allow.
import ../desk
import ../review
import ./chain_layout { Spot }

pub view ChainMap() {
  live layout = chain_layout.lay_out(desk.file.degree, desk.ledger.granted())

  // The terms that have been saved keep their columns, to show what the credit has done.
  live columns = desk.terms_without_credit + 1

  <section class="panel" aria-label="Prerequisite chains">
    <header class="heading">
      <h2>"Prerequisite chains"</h2>
      <p class="legend">
        <span class="key-longest">"Longest chain"</span>
        <span class="key-waiting">"Has a match to decide"</span>
      </p>
    </header>
    <div class="scroller" tabindex="0" role="group" aria-label="Courses by earliest term">
      <div class="map" style.min-width="{@columns * 7}rem">
        for term in 0..@columns { <Column term={term} height={@layout.height()}/> }
        <div class="drawing">
          <svg
            viewBox="0 0 {@columns * chain_layout.column_width} {@layout.height()}"
            preserveAspectRatio="none"
            aria-hidden="true"
          >
            // Each link is drawn afresh when it moves, and fades in once its courses have arrived.
            for link in @layout.links key (link.from.code, link.to.code, link.path()) {
              <path d={link.path()} class.longest={link.is_on_longest()}/>
            }
          </svg>
          for spot in @layout.spots { <CourseBox spot={spot} columns={@columns}/> }
        </div>
      </div>
    </div>
  </section>
}

view Column(term: Int, height: Int) {
  <div class="column" class.saved={term > desk.terms} style.height="{height + 32}px">
    <p class="eyebrow">
      if term == 0 {
        "Granted"
      } else if term > desk.terms {
        "Term {term} saved"
      } else {
        "Term {term}"
      }
    </p>
    if term == 0 and desk.ledger.granted().is_empty() { <small>"None yet"</small> }
  </div>
}

view CourseBox(spot: Spot, columns: Int) {
  live entry = desk.entries.first_where(it => it.question.course == spot.code)
  live place = if spot.term == 0 { "granted" } else { "term {spot.term}" }

  <div
    class="spot"
    class.granted={spot.term == 0}
    class.longest={spot.is_on_longest}
    style.width="{100.0 / F64(columns)}%"
    style.translate="{spot.term * 100}% {spot.top()}px"
  >
    <button
      class="plain course"
      aria-label="{spot.code}, {@place}"
      aria-current={review.current?.question.course == spot.code}
      title={spot.title}
      disabled={@entry is none}
      on.click={if @entry is some(waiting) { review.choose(waiting.question) }}
    >
      <b>{spot.code}</b>
      if spot.term > 0 { <small>{spot.title}</small> }
    </button>
  </div>
}
