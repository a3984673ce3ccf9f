// One student's notes that have been typed, and not yet given with a verdict.
import ./names { Code }
import ./rulings { Question }

// A note stays with its course and parts while the question's hours or gaps change.
pub data Draft { course: Code?, parts: List<Code>, note: Text }

pub data Drafts { all: List<Draft> = [] }

fn Draft.is_about(self, question: Question) -> Bool {
  @course == question.course and @parts.sorted() == question.parts().sorted()
}

pub fn Drafts.note_on(self, question: Question) -> Text {
  @all.first_where(draft => draft.is_about(question))?.note else ""
}

pub fn Drafts.set(edit self, question: Question, note: Str) {
  @all.retain(draft => not draft.is_about(question))
  if not note.is_empty() {
    @all.push(Draft { course: question.course, parts: question.parts(), note })
  }
}

// Puts a reopened verdict's note ahead of whatever has been typed on its question since.
pub fn Drafts.restore(edit self, question: Question, note: Str) {
  typed = @note_on(question)
  if not typed.contains(note) { @set(question, "{note} {typed}".trim()) }
}

pub fn Drafts.rename_past(edit self, old_code: Str, new_code: Str) {
  for edit draft in @all {
    for edit part in draft.parts {
      if part == old_code { part = new_code }
    }
  }
}

pub fn Drafts.rename_course(edit self, old_code: Str, new_code: Str) {
  for edit draft in @all {
    if draft.course == old_code { draft.course = new_code }
  }
}

test "a reopened verdict's note joins what's been typed, and only once" {
  question = Question { course: none, draws: [rulings.Draw { from: "P", hours: 1 }] }
  var drafts = Drafts {}
  drafts.set(question, "Ask again.")
  for _ in 0..2 { drafts.restore(question, "Syllabus seen.") }
  expect drafts.note_on(question) == "Syllabus seen. Ask again."
}
