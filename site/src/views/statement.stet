// The credit statement, which is what the student takes away.
import icons { Icon }
import ../desk
import ../rules/chains
import ../rules/hours
import ../rules/requirements
import ../words
import ./repeat_warnings { RepeatWarnings }
import ./statement_tables { AccountTable, CreditTable }

pub view Statement() {
  <main class="screen statement">
    <div class="heading actions">
      if desk.entries.is_empty() {
        <p>"Every question has its verdict."</p>
      } else {
        <p>"This is a draft until the " <a href="/">"queue"</a> " is empty."</p>
      }
      <button class="primary" on.click={Window.print()}><Icon name={icons.printer}/>"Print"</button>
    </div>
    <article class="panel sheet">
      <Letterhead/>
      <RepeatWarnings/>
      <Totals/>
      <section>
        <h2>"Credit awarded"</h2>
        <CreditTable/>
      </section>
      <Refusals/>
      <TransferPolicy/>
      <section>
        <h2>"Where each past hour went"</h2>
        <AccountTable/>
        <small>"In semester hours. A quarter hour is two thirds of one, rounded down."</small>
      </section>
      <StillToTake/>
      <footer><span>"Adviser"</span><span>"Date"</span></footer>
    </article>
  </main>
}

view Letterhead() {
  <header class="heading">
    <div>
      <p class="eyebrow">"Transfer credit statement"</p>
      <h1>{desk.file.student}</h1>
      <p>{words.route(desk.file)}</p>
    </div>
    if not desk.entries.is_empty() {
      <strong class="stamp">"Draft: {desk.entries.size} to decide"</strong>
    }
  </header>
}

view Totals() {
  <dl class="totals">
    <div>
      <dt>"Hours toward courses"</dt><dd>{hours.figure(desk.ledger.toward_courses())}</dd>
    </div>
    <div>
      <dt>"Hours of general credit"</dt><dd>{hours.figure(desk.ledger.general_credit())}</dd>
    </div>
    <div><dt>"Hours still to earn"</dt><dd>{hours.figure(desk.outstanding.hours())}</dd></div>
    <div><dt>"Fewest terms"</dt><dd>"{desk.terms}"</dd></div>
  </dl>
}

view Refusals() {
  live refused = desk.ledger.in_force.filter(ruling => ruling.verdict == :refuse)
  live set_aside = desk.file.transcript.courses.filter(past => not past.is_accepted)

  if @refused.is_empty() and @set_aside.is_empty() { return }
  <section>
    <h2>"Not accepted"</h2>
    <ul class="refusals">
      for past in @set_aside { <li>"Set aside {past.code}, {past.title}"</li> }
      for at, ruling in @refused key at {
        <li>
          {words.ruling(ruling)} if not ruling.note.is_empty() { ": {ruling.note}" }
        </li>
      }
    </ul>
  </section>
}

view TransferPolicy() {
  live excused = desk.file.transcript.courses.filter(past => past.exception is not none)

  <section>
    <h2>"Transfer policy"</h2>
    <p class="policy">{words.policy(desk.file.degree.policy)}</p>
    if not desk.holds.is_empty() {
      <ul class="holds">
        for hold in desk.holds key hold.code { <li>{words.held_back(hold)}</li> }
      </ul>
    }
    if not @excused.is_empty() {
      <ul class="exceptions">
        for past in @excused {
          reason = past.exception else continue
          <li>"Exception for {words.graded(past)}: {reason}"</li>
        }
      </ul>
    }
  </section>
}

view StillToTake() {
  live plan = chains.earliest_plan(desk.file.degree, desk.ledger.granted())
  live electives = desk.outstanding.elective_hours

  <section class="remaining">
    <h2>"Still to take, by earliest term"</h2>
    <ol class="bare terms">
      for term in 1..=desk.terms {
        <li>
          <p class="eyebrow">"Term {term}"</p>
          <ul class="bare">
            for course in desk.outstanding.courses if chains.term_of(@plan, course.code) == term {
              <li><b>{course.code}</b> " {course.title}"</li>
            }
          </ul>
        </li>
      }
    </ol>
    if desk.terms == 0 {
      <p>"No required course is left."</p>
    } else {
      <p>
        "The prerequisites allow no fewer than " <b>{words.terms(desk.terms)}</b>
        ", because of {chains.longest_chain(desk.file.degree, @plan).join(" → ")}."
      </p>
    }
    if @electives > 0 { <p>"Electives have to add {hours.phrase(@electives)}."</p> }
    <LoadWarning/>
  </section>
}

// The chains take no account of how much a student can carry, which the reader should know.
view LoadWarning() {
  live full_time_terms = desk.outstanding.full_time_terms()

  if @full_time_terms > desk.terms {
    <p class="load">
      "That counts prerequisites alone. At {requirements.full_load} hours a term, "
      "earning {hours.phrase(desk.outstanding.hours())} takes at least {words.terms(@full_time_terms)}."
    </p>
  }
}
