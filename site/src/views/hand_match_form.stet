// The dialog in which the adviser proposes a match that the topic lists didn't suggest.
import ../desk
import ../review
import ../rules/matching { HandMatch }
import ../rules/names { Code }
import ../words
import ./form_parts { FormDialog }

pub view HandMatchForm(on.close) {
  var course = ""
  var first = leftover_in_view() else ""
  var second = ""
  var problem: Text? = none

  fn propose() {
    wanted = HandMatch {
      course: @course,
      first: @first,
      second: if @second.is_empty() { none } else { @second },
    }

    if @course.is_empty() or @first.is_empty() {
      @problem = "Choose a past course, and the course that it might count as."
    } else if @first == @second {
      @problem = "The two past courses have to be different."
    } else if desk.hold_among(wanted.parts()) is some(hold) {
      @problem = words.held_back(hold)
    } else if review.propose(wanted) {
      on.close()
    } else {
      @problem = "That match already has its verdict, or has no hours to draw on."
    }
  }

  <FormDialog
    title="Match by hand"
    problem={@problem}
    accept="Compare them"
    on.save={propose()}
    on.close={on.close()}
  >
    <p class="muted">
      "Use this when two syllabuses word the same thing differently. "
      "You'll see the hours and any gaps before you give a verdict."
      if not desk.holds.is_empty() { " Courses that the policy holds back aren't listed." }
    </p>
    <label>"Past course" <PastSelect code={edit @first} blank="Choose one"/></label>
    <label>"Together with" <PastSelect code={edit @second} blank="No other course"/></label>
    <label>
      "Might count as"
      <select value={edit @course}>
        <option value="">"Choose one"</option>
        for local in desk.outstanding.courses {
          <option value={local.code}>"{local.code} {local.title}"</option>
        }
      </select>
    </label>
  </FormDialog>
}

fn leftover_in_view() -> Code? {
  question = (try review.current).question
  is_listed = desk.hold_among(question.parts()) is none
  if question.course is none and is_listed { question.parts().first() } else { none }
}

view PastSelect(edit code: Code, blank: Str) {
  <select value={edit @code}>
    <option value="">{blank}</option>
    for past in desk.file.transcript.courses if matching.available(desk.ledger, past) > 0 {
      <option value={past.code}>"{past.code} {past.title}"</option>
    }
  </select>
}
