// The past courses of a question, side by side with the local course that they might stand for.
import icons { Icon }
import ../desk
import ../review
import ../rules/degree { Course }
import ../rules/hours { Hours }
import ../rules/names { Topic }
import ../rules/rulings { Question }
import ../rules/transcript { PastCourse }
import ../words

pub view Comparison(question: Question, course: Course?) {
  <div class="comparison">
    <div class="parts">
      for at, draw in question.draws key at {
        past = desk.file.transcript.find(draw.from) else continue
        <Part number={at} past={past} drawn={draw.hours} wanted={course?.topics else []}/>
      }
    </div>
    <div class="arrow"><Icon name={icons.arrow_right}/></div>
    if course is some(local) {
      <LocalCourse question={question} course={local}/>
    } else {
      <NoMatch question={question}/>
    }
  </div>
}

view Part(number: Int, past: PastCourse, drawn: Hours, wanted: List<Topic>) {
  live free = desk.ledger.free(past)

  <section class="part part-{number}">
    <header>
      <h3><b>{past.code}</b> " {past.title}"</h3>
      <button
        class="link"
        aria-label="Set {past.code} aside"
        data-tip="Accept none of this course"
        on.click={review.set_aside(past.code)}
      >
        "Set aside"
      </button>
    </header>
    <p class="earned">
      "{hours.figure(past.earned)} {past.calendar.name} "
      if past.earned == 1 { "hour" } else { "hours" }
      if past.calendar == :quarter { ", worth {hours.figure(past.converted())} here" }
      if names.looks_blank(past.grade) { " · No grade" } else { " · Grade {past.grade}" }
    </p>
    <div class="bar" aria-hidden="true">
      <i class="spent" style.flex-grow={(past.converted() - @free).units}></i>
      <i class="drawn" style.flex-grow={drawn.units}></i>
      <i style.flex-grow={(@free - drawn).units}></i>
    </div>
    <p class="gives">"Gives {hours.phrase(drawn)} of the {hours.figure(@free)} unspent"</p>
    <ul class="bare taught" aria-label="Topics of {past.code}">
      for at, topic in past.topics key at {
        <li class.wanted={topic.is_among(wanted)}>{topic.name}</li>
      }
    </ul>
  </section>
}

view NoMatch(question: Question) {
  live leftovers = desk.entries.filter(entry => entry.question.course is none)
  live spare = @leftovers.sum(entry => entry.question.hours())

  <section class="local unmatched">
    <p class="eyebrow">"No open match"</p>
    if desk.hold_among(question.parts()) is some(hold) {
      <p class="held warning">{words.held_back(hold)}</p>
    }
    <p>
      "No match in the queue draws on these hours. General credit counts them toward electives, "
      "and refusing writes them off."
    </p>
    <div class="row">
      if @leftovers.size > 1 {
        <button class="small" on.click={review.credit_leftovers()}>
          "General credit for all {@leftovers.size} leftovers"
        </button>
        if words.cap_warning(desk.ledger, "All {@leftovers.size}", @spare) is some(warning) {
          <small class="warning">{warning}</small>
        }
      }
    </div>
  </section>
}

view LocalCourse(question: Question, course: Course) {
  live covered = course.topics.size - question.gaps.size

  <section class="local">
    <h3><b>{course.code}</b> " {course.title}"</h3>
    <p class="coverage">
      "{hours.figure(question.hours())} of {hours.phrase(course.hours)} · "
      "{@covered} of {course.topics.size.with_noun("topic", "topics")}"
    </p>
    <div class="bar" aria-hidden="true">
      for at, draw in question.draws key at {
        <i class="drawn part-{at}" style.flex-grow={draw.hours.units}></i>
      }
      <i style.flex-grow={(course.hours - question.hours()).units}></i>
    </div>
    <ul class="bare topics">
      for at, topic in course.topics key at { <TopicRow topic={topic} question={question}/> }
    </ul>
  </section>
}

view TopicRow(topic: Topic, question: Question) {
  live is_gap = topic.is_among(question.gaps)

  <li class.missing={@is_gap}>
    <Icon name={if @is_gap { icons.x } else { icons.check }}/>
    <span class="name">{topic.name}</span>
    if @is_gap { <span class="source">"Not covered"</span> }
    for at, part in question.parts() key at {
      if desk.file.transcript.teaches([copy part], topic) {
        <span class="source part-{at}">{part}</span>
      }
    }
  </li>
}
