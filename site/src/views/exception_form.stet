// The dialog in which a past course is excused from the lowest grades, or that's withdrawn.
import ../rules/edits
import ../rules/names
import ../rules/transcript { PastCourse, Reason }
import ../words
import ./form_parts { FormDialog }
import ./refusals

pub view ExceptionForm(past: PastCourse, on.close) {
  var typed: Text = past.exception else ""
  var problem: Text? = none

  fn save() {
    match Reason.of(names.tidy(@typed)) {
      some(reason) => set(reason)
      none => @problem = "An exception needs a reason."
    }
  }

  fn set(reason: Reason?) {
    seen = copy past
    @problem = refusals.try_change(file => edits.set_exception(edit file, seen, reason))
    if @problem is none { on.close() }
  }

  <FormDialog
    title="Exception for {past.code}"
    problem={@problem}
    on.save={save()}
    on.close={on.close()}
  >
    view extra() {
      if past.exception is not none {
        <button type="button" class="ghost danger apart" on.click={set(none)}>"Withdraw"</button>
      }
    }
    <p class="muted">
      "This excuses {words.graded(past)}, from both lowest grades, until it's given a different grade. "
      "It overrides neither setting aside nor the cap."
    </p>
    <label>"Reason for the statement" <input value={edit @typed}/></label>
  </FormDialog>
}
