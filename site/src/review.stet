// Which question is in front of the adviser, and what her verdict does.
import widgets/toasts
import ./desk
import ./rules/queue { Entry }
import ./rules/rulings { Question, Ruling, Verdict }
import ./words

// Long enough to swallow the second half of a double click.
const pause_between_verdicts = 400ms

var chosen_id: Text? = none

pub live current =
  desk.entries.first_where(entry => entry.id() == @chosen_id) else desk.entries.first()

pub fn choose(entry: Entry) {
  @chosen_id = entry.id()
  Window.scroll_into_view("question")
}

// The next question appears under the pointer at once. So verdicts are ignored for a moment, or a
// double click would answer one that nobody had seen.
pub action decide(question: Question, verdict: Verdict, note: Text) {
  skip if running

  ruling = Ruling { question, verdict, note: note.trim() }
  terms_before = desk.terms
  desk.change(file => file.decide(ruling)) catch _ {
    toasts.show("That question has changed. Please look at it again.", kind: :warning)
    return
  }

  @chosen_id = none
  if desk.terms < terms_before {
    toasts.show("{words.ruling(ruling)}. Down to {words.terms(desk.terms)}.", kind: :success)
  } else {
    toasts.show("{words.ruling(ruling)}.", duration: 3s)
  }

  await sleep(pause_between_verdicts)
}
