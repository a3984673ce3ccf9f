// The screen on which verdicts are given.
import icons { Icon }
import ../desk
import ../review
import ../rules/hours
import ../words
import ./chain_map { ChainMap }
import ./progress { Progress }
import ./question_card { QuestionCard }
import ./verdict_log { VerdictLog }

pub view Decide() {
  <main class="screen">
    <header class="heading">
      <div>
        <h1>{desk.file.student}</h1>
        <p>{words.route(desk.file)}</p>
      </div>
      <Figures/>
    </header>
    <div class="bench">
      <Queue/>
      if review.current is some(entry) {
        <QuestionCard key={entry.id()} entry={entry}/>
      } else {
        <Finished/>
      }
      <Progress/>
    </div>
    <ChainMap/>
    <VerdictLog/>
  </main>
}

view Finished() {
  live saved = desk.terms_without_credit - desk.terms

  <section class="panel ending">
    <Icon name={icons.graduation_cap}/>
    <h2>"Every question has its verdict"</h2>
    <p>
      "{desk.file.student} is credited with {hours.phrase(desk.ledger.credited())}. "
      "The longest chain that's left takes {words.terms(desk.terms)}"
      if @saved > 0 { ", which is {@saved} fewer than without that credit." } else { "." }
    </p>
    <a class="button primary" href="/?screen=statement">"See the statement"</a>
  </section>
}

view Figures() {
  <dl class="figures">
    <div class="lead">
      <dt>"Fewest terms"</dt>
      <dd>
        "{desk.terms}"
        if desk.terms < desk.terms_without_credit {
          <small>" down from {desk.terms_without_credit}"</small>
        }
      </dd>
    </div>
    <div>
      <dt>"Hours credited"</dt>
      <dd>
        {hours.figure(desk.ledger.credited())}
        <small>" of {hours.figure(desk.file.transcript.converted())}"</small>
      </dd>
    </div>
    <div>
      <dt>"Hours still to earn"</dt>
      <dd>
        {hours.figure(desk.outstanding.hours())}
        <small>" of {hours.figure(desk.file.degree.total_hours())}"</small>
      </dd>
    </div>
  </dl>
}

view Queue() {
  <section class="panel queue" aria-label="Queue">
    <header class="heading">
      <h2>"Queue"</h2>
      <p>"{desk.entries.size} to decide"</p>
    </header>
    if desk.entries.is_empty() { <p class="idle">"Nothing is waiting."</p> }
    <ol class="bare">
      for entry in desk.entries key entry.id() {
        question = entry.question
        <li>
          <button
            class="plain entry"
            aria-current={review.current?.id() == entry.id()}
            on.click={review.choose(entry)}
          >
            <b>{question.course else words.parts(question)}</b>
            <span class="effect" class.saves={entry.terms_saved > 0}>
              {words.effect(entry, desk.terms)}
            </span>
            <small>
              if question.course is none {
                "{hours.phrase(question.hours())} left over"
              } else {
                {words.parts(question)}
              }
            </small>
            if not question.gaps.is_empty() {
              <small class="gap-count">{question.gaps.size.with_noun("gap", "gaps")}</small>
            }
          </button>
        </li>
      }
    </ol>
  </section>
}
