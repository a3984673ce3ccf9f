// The keyboard's shortcuts.
import widgets/dialog
import widgets/shortcuts { Command }
import ./cabinet
import ./desk
import ./review
import ./rules/names
import ./rules/rulings { Verdict }
import ./words

pub type Action = decide(Verdict) | move(steps: Int) | undo | redo | help

var listener = shortcuts.Listener()
var shows_help = false

fn commands(is_deciding: Bool) -> List<Command<Action>> {
  deciding: List<Command<Action>> = [
    Command { id: :decide(:grant), label: "Grant", keys: "g" },
    Command { id: :decide(:general), label: "Give general credit", keys: "c" },
    Command { id: :decide(:refuse), label: "Refuse", keys: "r" },
    Command { id: :move(1), label: "Next question", keys: "j" },
    Command { id: :move(-1), label: "Previous question", keys: "k" },
  ]
  anywhere: List<Command<Action>> = [
    Command { id: :undo, label: "Undo", keys: "mod+z" },
    Command { id: :redo, label: "Redo", keys: "mod+shift+z" },
    Command { id: :help, label: "Show these keys", keys: "?" },
  ]
  if is_deciding { deciding + anywhere } else { anywhere }
}

pub fn press(event: KeyEvent, is_deciding: Bool) {
  match @listener.press(event, commands(is_deciding)) else return {
    // A key that's held down would run through the whole queue.
    :decide(verdict) => if not event.repeat { decide_by_key(verdict) }
    :move(steps) => review.move_by(steps)
    :undo => desk.undo()
    :redo => desk.redo()
    :help => show_help()
  }
}

pub fn show_help() { @shows_help = true }

// A key works even when the question is scrolled out of sight, so any gaps are shown first.
action decide_by_key(verdict: Verdict) {
  skip if running

  question = copy (review.current else return).question
  if verdict == :grant and question.course is none { return }
  if question.course is some(code) and not question.gaps.is_empty() {
    student = cabinet.open.id
    var detail = "Required, but not covered: {names.list_topics(question.gaps)}"
    if verdict != :refuse
        and words.cap_warning(desk.ledger, "Credit", question.hours()) is some(warning) {
      detail.add(". {warning}")
    }

    has_seen_gaps = await dialog.confirm(
      "{code} from {words.parts(question)}",
      detail: detail,
      accept: words.verdict(verdict),
    )

    // Another tab may have deleted the student meanwhile.
    if not has_seen_gaps or cabinet.open.id != student { return }
  }

  review.decide(question, verdict)
}

pub view Help() {
  if @shows_help {
    <dialog.Dialog aria-label="How it works" on.close={@shows_help = false}>
      <div class="stack">
        <h2>"How it works"</h2>
        <p>
          "Each question sets past courses beside a local one. " <b>"Grant"</b>
          " counts them as that course, " <b>"general credit"</b>
          " counts their hours as electives, and " <b>"refuse"</b>
          " leaves the hours free for another match. The matches that save most terms come first."
        </p>
        <p>
          "To enter a student of your own, open the Students menu. Nothing leaves this browser."
        </p>
        <shortcuts.Sheet commands={commands(true)}/>
        <button on.click={@shows_help = false}>"Close"</button>
      </div>
    </dialog.Dialog>
  }
}
