// What a form says when the rules refuse its change.
import ../desk
import ../rules/casefile { Casefile }
import ../rules/degree { Flaw }
import ../rules/edits { HasVerdicts, Stale }
import ../rules/transcript { RepeatedCode }

// Makes the change, or else returns why it was refused.
pub fn try_change(
  make_change: pure fn(edit Casefile) fails Stale | HasVerdicts | RepeatedCode | Flaw,
) -> Text? {
  reason_for(() => desk.change(make_change))
}

pub fn reason_for(attempt: fn() fails Stale | HasVerdicts | RepeatedCode | Flaw) -> Text? {
  attempt() catch refusal {
    return match refusal {
      Stale(_) => "This was changed in another tab. Cancel, and open it again to see how."
      HasVerdicts(taken) => "{taken.code} was removed, and still has lapsed verdicts. Discard them under Decide to use its code."
      RepeatedCode(repeated) => "{repeated.code} is already on the transcript."
      Flaw(flaw) => flaw_in_words(flaw)
    }
  }

  none
}

fn flaw_in_words(found: Flaw) -> Text {
  match found {
    :repeated(code) => "{code} is already in the degree."
    :unknown_prerequisite(code, prerequisite) =>
      "{code} needs {prerequisite}, which isn't in the degree."
    :circular(codes) => "That makes a loop: {(codes + [codes[0]]).join(" needs ")}."
  }
}
