// The screen on which verdicts are given.
import icons { Icon }
import ../desk
import ../review
import ../rules/hours
import ../sample
import ../words
import ./chain_map { ChainMap }
import ./progress { Progress }
import ./question_card { QuestionCard }
import ./queue_list { QueueList }
import ./repeat_warnings { RepeatWarnings }
import ./verdict_log { VerdictLog }

pub view Decide() {
  <main class="screen">
    <header class="heading">
      <div>
        <h1>{desk.file.student}</h1>
        <p>
          {words.route(desk.file)}
          if desk.file.student == sample.student {
            " " <span class="badge">"A made-up student to try"</span>
          }
        </p>
      </div>
      <Figures/>
    </header>
    if not desk.file.degree.policy.checks_grades() {
      <p class="unchecked">
        <Icon name={icons.info}/>
        <span>
          "Grades aren't being checked. " <a href="/?screen=degree">"Set a lowest grade"</a>
          " in the degree's transfer policy."
        </span>
      </p>
    }
    <RepeatWarnings/>
    if desk.file.degree.courses.is_empty() {
      <Missing what="The degree has no courses yet">
        <a class="button primary" href="/?screen=degree">"Add required courses"</a>
      </Missing>
    } else if desk.file.transcript.courses.is_empty() {
      <Missing what="The transcript has no courses yet">
        <a class="button primary" href="/?screen=transcript">"Add past courses"</a>
      </Missing>
      <ChainMap/>
    } else {
      <Bench/>
      <ChainMap/>
    }
    <VerdictLog/>
  </main>
}

view Bench() {
  <div class="bench">
    <QueueList/>
    if review.current is some(entry) {
      <QuestionCard key={entry.key()} entry={entry}/>
    } else {
      <Finished/>
    }
    <Progress/>
  </div>
}

view Missing(what: Str, children: view()) {
  <section class="panel ending">
    <h2>{what}</h2>
    <p>"Matches are proposed as soon as there are courses on both sides."</p>
    children()
  </section>
}

view Finished() {
  live saved = desk.terms_without_credit - desk.terms

  <section class="panel ending">
    <Icon name={icons.graduation_cap}/>
    <h2>"Every question has its verdict"</h2>
    <p>
      "{desk.file.student} is credited with {hours.phrase(desk.ledger.credited())}. "
      "The longest chain that's left takes {words.terms(desk.terms)}"
      if @saved > 0 { ", which is {@saved} fewer than without that credit." } else { "." }
    </p>
    <a class="button primary" href="/?screen=statement">"See the statement"</a>
  </section>
}

view Figures() {
  <dl class="figures">
    <div class="lead">
      <dt>"Fewest terms"</dt>
      <dd>
        "{desk.terms}"
        if desk.terms < desk.terms_without_credit {
          <small>" down from {desk.terms_without_credit}"</small>
        }
      </dd>
    </div>
    <div>
      <dt>"Hours credited"</dt>
      <dd>
        {hours.figure(desk.ledger.credited())}
        <small>" of {hours.figure(desk.file.transcript.converted())}"</small>
      </dd>
    </div>
    <div>
      <dt>"Hours still to earn"</dt>
      <dd>
        {hours.figure(desk.outstanding.hours())}
        <small>" of {hours.figure(desk.file.degree.total_hours())}"</small>
      </dd>
    </div>
    if desk.file.degree.policy.cap is some(cap) {
      <div class="cap">
        <dt>"Cap used"</dt>
        <dd>
          {hours.figure(desk.ledger.credited())}
          <small>
            " of {hours.figure(cap)}"
            if desk.ledger.over_cap() > 0 { ", and {hours.figure(desk.ledger.over_cap())} over" }
          </small>
        </dd>
      </div>
    }
  </dl>
}
