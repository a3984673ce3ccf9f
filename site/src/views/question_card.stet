// One question, with all that the adviser should know before she answers it.
import icons { Icon }
import ../desk
import ../review
import ../rules/degree { Course }
import ../rules/hours
import ../rules/names { Topic }
import ../rules/queue { Entry }
import ../rules/rulings { Question, Verdict }
import ../words
import ./comparison { Comparison }

pub view QuestionCard(entry: Entry) {
  live question = entry.question
  live course = if @question.course is some(code) { desk.file.degree.find(code) } else { none }

  <article id="question" tabindex="-1" class="panel question" aria-label="Question">
    <header class="heading">
      <h2>
        if @course is some(local) {
          "Does " <Parts question={@question}/> " count as {local.title}?"
        } else {
          "What should the rest of " <Parts question={@question}/> " count for?"
        }
      </h2>
      <Effect entry={entry}/>
    </header>
    <Comparison question={@question} course={@course}/>
    if @course is some(local) { <Cautions entry={entry} course={local}/> }
    if words.cap_warning(desk.ledger, "Credit", @question.hours()) is some(warning) {
      <ul class="bare cautions">
        <li class="excess"><Icon name={icons.triangle_alert}/><span>{warning}</span></li>
      </ul>
    }
    <footer>
      <input
        aria-label="Note"
        placeholder="Note for the statement (optional)"
        value={review.note_on(@question)}
        on.input={review.set_note(@question, value)}
      />
      for verdict in Verdict.all if verdict != :grant or @course is not none {
        <button class.primary={verdict == :grant} on.click={review.decide(@question, verdict)}>
          {words.verdict(verdict)}
        </button>
      }
    </footer>
  </article>
}

view Parts(question: Question) {
  for at, part in question.parts() key at {
    if at > 0 { " + " }
    <span class="code">{part}</span>
  }
}

view Effect(entry: Entry) {
  <span class="badge effect" class.success={entry.terms_saved > 0}>
    {words.effect(entry, desk.terms)}
    if entry.terms_saved > 0 { ": {desk.terms} → {desk.terms - entry.terms_saved}" }
  </span>
}

view Cautions(entry: Entry, course: Course) {
  live shortfall = course.hours - entry.question.hours()
  live rivals = queue.rivals(desk.ledger, desk.entries, entry.question)
  live skipped = course.prerequisites.filter(code => not desk.ledger.is_granted(code))

  <ul class="bare cautions">
    <Coverage gaps={entry.question.gaps} course={course}/>
    if @shortfall > 0 {
      <Caution>
        "It's short by {hours.phrase(@shortfall)}. A grant leaves that to be made up in electives."
      </Caution>
    }
    if not @rivals.is_empty() {
      <Caution>
        "The same hours are proposed for {words.series(@rivals)}, and can be spent only once."
      </Caution>
    }
    if not @skipped.is_empty() {
      <Caution>"It builds on {words.series(@skipped)}, which a grant here doesn't excuse."</Caution>
    }
    if entry.terms_saved == 0 and entry.chain_length == desk.terms {
      <Caution>"Another chain is just as long, so both have to shorten to save a term."</Caution>
    }
  </ul>
}

view Coverage(gaps: List<Topic>, course: Course) {
  if not gaps.is_empty() {
    <li class="gaps">
      <Icon name={icons.triangle_alert}/>
      <span>"Required, but not covered: " <b>{names.list_topics(gaps)}</b></span>
    </li>
  } else if course.topics.is_empty() {
    <Caution>"{course.code} lists no topics, so none could be compared."</Caution>
  } else {
    <li class="covered"><Icon name={icons.circle_check}/>"Every required topic is covered."</li>
  }
}

view Caution(children: view()) {
  <li><Icon name={icons.info}/><span>children()</span></li>
}
