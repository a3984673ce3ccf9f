// Which question is in front of the adviser, and what her answers do.
import ./desk
import ./news
import ./notes
import ./rules/drafts { Handover }
import ./rules/matching { HandMatch }
import ./rules/queue
import ./rules/rulings { Question, QuestionKey, Ruling, Verdict }
import ./words

var chosen: QuestionKey? = none

// The question that shows, which is all that a key may answer. None does until there's a degree.
pub live current: queue.Entry? = if desk.file.degree.courses.is_empty() {
  none
} else {
  desk.entries.first_where(entry => entry.key() == @chosen) else desk.entries.first()
}

pub fn choose(question: Question) {
  @chosen = question.key()
  Window.scroll_into_view("question")
}

pub fn move_by(steps: Int) {
  position = desk.entries.find_where(entry => entry.key() == @current?.key()) else return
  if desk.entries.get(position + steps) is some(entry) { choose(entry.question) }
}

pub fn note_on(question: Question) -> Text { notes.drafts.note_on(question) }

pub fn set_note(question: Question, note: Str) { notes.change(it => it.set(question, note)) }

// After each step here, another question or row takes the place of the one under the pointer. So
// steps are ignored for a moment, or a double click would decide something that nobody had seen.
action settle() {
  restart if running

  await sleep(400ms)
}

fn may_act() -> Bool {
  if settle.running { return false }
  settle()
  true
}

pub fn decide(question: Question, verdict: Verdict) {
  if not may_act() { return }
  ruling = notes.drafts.ruling_on(question, verdict)
  terms_before = desk.terms
  desk.change_with_notes(file => {
    file.decide(ruling)
    Handover { given: [ruling] }
  }) catch _ {
    news.warn_briefly("That question has changed. Please look at it again.")
    return
  }

  @chosen = none
  Window.focus("question")

  saving = if desk.terms < terms_before { " Down to {words.terms(desk.terms)}." } else { "" }
  news.confirm("{words.ruling(ruling)}.{saving}")
}

pub fn credit_leftovers() {
  if not may_act() { return }
  drafts = copy notes.drafts
  desk.change_with_notes(file => Handover { given: file.credit_leftovers(drafts) })
}

// Takes a ruling back, and puts its question in front of the adviser if it can be asked again.
pub fn reopen(ruling: Ruling) {
  if not may_act() { return }
  desk.change_with_notes(file => {
    file.take_back(ruling)
    Handover { taken_back: [ruling] }
  })

  reopened = ruling.question.key()
  if desk.entries.first_where(entry => entry.key() == reopened) is some(entry) {
    choose(entry.question)
  } else if ruling.question.course is not none
      and desk.hold_among(ruling.question.parts()) is some(hold) {
    news.explain("Taken back. It can't be matched again, because {words.hold(hold)}.")
  } else {
    news.explain("Taken back. Another match or verdict now has its course or its hours.")
  }
}

pub fn discard(lapsed: Ruling) {
  if may_act() { desk.change(file => file.take_back(lapsed)) }
}

pub fn set_aside(code: Str) {
  if not may_act() { return }
  desk.set_accepted(code, false)
  news.mention("Set {code} aside. None of its hours count.")
}

pub fn accept_again(code: Str) {
  if may_act() { desk.set_accepted(code, true) }
}

// Puts a match of the adviser's own in front of her. Returns false if it can't be asked.
pub fn propose(wanted: HandMatch) -> Bool {
  question = matching.question_for(desk.ledger, wanted) else return false
  desk.change(file => {
    file.hand_matches.retain(other => other.course != wanted.course)
    file.hand_matches.push(wanted)
  })

  choose(question)
  true
}
