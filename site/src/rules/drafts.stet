// One student's notes that have been typed, and not yet given with a verdict.
import ./names { Code }
import ./rulings { Question, QuestionKey, Ruling, Verdict }

// A note stays with its course and parts while the question's hours or gaps change.
pub data Draft { course: Code?, parts: List<Code>, note: Text }

pub data Drafts { all: List<Draft> = [] }

// The verdicts that a change gives, which take their notes from their questions, and those that it
// takes back, whose notes return there.
pub data Handover { given: List<Ruling> = [], taken_back: List<Ruling> = [] }

pub fn Handover.reversed(self) -> Handover { Handover { given: @taken_back, taken_back: @given } }

fn Draft.key(self) -> QuestionKey { QuestionKey(@course, @parts) }

pub fn Drafts.note_on(self, question: Question) -> Text {
  wanted = question.key()
  @all.first_where(draft => draft.key() == wanted)?.note else ""
}

// A verdict on the question, with the note that's been typed there.
pub fn Drafts.ruling_on(self, question: Question, verdict: Verdict) -> Ruling {
  Ruling { question, verdict, note: @note_on(question).trim() }
}

pub fn Drafts.set(edit self, question: Question, note: Str) {
  replaced = question.key()
  @all.retain(draft => draft.key() != replaced)
  if not note.is_empty() {
    @all.push(Draft { course: question.course, parts: question.parts(), note })
  }
}

pub fn Drafts.hand_over(edit self, handover: Handover) {
  for ruling in handover.given { @release(ruling.question, ruling.note) }
  for ruling in handover.taken_back { @restore(ruling.question, ruling.note) }
}

// Puts a verdict's note ahead of whatever has been typed on its question since.
fn Drafts.restore(edit self, question: Question, note: Str) {
  typed = @note_on(question)
  if not typed.contains(note) { @set(question, "{note} {typed}".trim()) }
}

// Takes a verdict's note off its question, and leaves whatever else was typed before a Redo.
fn Drafts.release(edit self, question: Question, note: Str) {
  typed = "{@note_on(question).trim()} "
  if typed.strip_prefix("{note} ") is some(rest) { @set(question, rest.trim()) }
}

pub fn Drafts.rename_past(edit self, old_code: Str, new_code: Str) {
  for edit draft in @all {
    for edit part in draft.parts {
      if part == old_code { part = new_code }
    }
  }
}

pub fn Drafts.rename_course(edit self, old_code: Str, new_code: Str) {
  for edit draft in @all {
    if draft.course == old_code { draft.course = new_code }
  }
}

test "a reopened verdict's note joins what's been typed, and only once" {
  question = Question { course: none, draws: [rulings.Draw { from: "P", hours: 1 }] }
  var drafts = Drafts {}
  drafts.set(question, "Ask again.")
  for _ in 0..2 { drafts.restore(question, "Syllabus seen.") }
  expect drafts.note_on(question) == "Syllabus seen. Ask again."
}

test "what's typed between an Undo and a Redo is there after the next Undo, with the note once" {
  question = Question { course: none, draws: [rulings.Draw { from: "P", hours: 1 }] }
  verdict = Handover { given: [Ruling { question, verdict: :refuse, note: "Seen" }] }
  (typed, wanted) = each(
    ("", "Seen"),
    ("Seen twice", "Seen twice"),
    ("Seen, twice", "Seen, twice"),
    ("Ask. Seen", "Ask. Seen"),
    ("Ask.", "Seen Ask."),
  )
  var drafts = Drafts {}
  drafts.set(question, typed)
  for _ in 0..2 {
    drafts.hand_over(verdict)
    drafts.hand_over(verdict.reversed())
    expect drafts.note_on(question) == wanted
  }
}
