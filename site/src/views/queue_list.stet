// The open questions, in the order that they'll be asked.
import icons { Icon }
import ../desk
import ../review
import ../rules/hours
import ../rules/queue { Entry }
import ../words
import ./hand_match_form { HandMatchForm }

pub view QueueList() {
  var is_matching = false

  <section class="panel queue" aria-label="Queue">
    <header class="heading">
      <h2>"Queue"</h2>
      <p>"{desk.entries.size} to decide"</p>
    </header>
    if desk.entries.is_empty() {
      <p class="idle">"Nothing is waiting."</p>
    } else {
      <ol class="bare">
        for entry in desk.entries key entry.key() { <li><EntryButton entry={entry}/></li> }
      </ol>
      <button class="ghost small by-hand" on.click={@is_matching = true}>
        <Icon name={icons.plus}/>
        "Match by hand"
      </button>
    }
    if @is_matching { <HandMatchForm on.close={@is_matching = false}/> }
  </section>
}

view EntryButton(entry: Entry) {
  live question = entry.question

  <button
    class="plain entry"
    aria-current={review.current?.key() == entry.key()}
    on.click={review.choose(@question)}
  >
    <b>{@question.course else words.parts(@question)}</b>
    <span class="effect" class.saves={entry.terms_saved > 0}>
      {words.effect(entry, desk.terms)}
    </span>
    <small>
      if @question.course is none {
        "{hours.phrase(@question.hours())} left over"
      } else {
        {words.parts(@question)}
      }
    </small>
    if not @question.gaps.is_empty() {
      <small class="gap-count">{@question.gaps.size.with_noun("gap", "gaps")}</small>
    }
  </button>
}
