// The dialog in which the degree's transfer policy is set.
import ../desk
import ../rules/edits
import ../rules/grades { Letter }
import ../rules/hours { Hours }
import ../rules/names
import ../rules/policy { Cap, Policy }
import ./form_parts { FormDialog }
import ./refusals

pub view PolicyForm(on.close) {
  var original = desk.file.degree.policy
  var lowest_for_credit = desk.file.degree.policy.lowest_for_credit
  var lowest_for_grant = desk.file.degree.policy.lowest_for_grant

  // This is text, since a number's field can drop a mistyped entry, which would then mean no cap.
  var typed_cap = desk.file.degree.policy.cap.map(cap => hours.figure(cap)) else ""
  var problem: Text? = none

  fn save() {
    cap = read_cap(@typed_cap)
    if cap is none and not names.looks_blank(@typed_cap) {
      @problem = "The cap has to be from 0 to 999 hours, such as 60 or 62.5, or be left empty."
      return
    }

    wanted = Policy {
      lowest_for_credit: @lowest_for_credit,
      lowest_for_grant: @lowest_for_grant,
      cap,
    }

    seen = copy @original
    @problem = refusals.try_change(file => edits.set_policy(edit file, seen, wanted))
    if @problem is none { on.close() }
  }

  <FormDialog title="Transfer policy" problem={@problem} on.save={save()} on.close={on.close()}>
    <div class="fields">
      <label>"Lowest grade for credit" <LetterSelect letter={edit @lowest_for_credit}/></label>
      <label>"Lowest grade for a grant" <LetterSelect letter={edit @lowest_for_grant}/></label>
      <label>"Cap in semester hours" <input inputmode="decimal" value={edit @typed_cap}/></label>
    </div>
    <p class="muted">
      "P, S and CR meet any lowest grade for credit, but none for a grant. "
      "Anything else that isn't A+ to D−, such as F, W, 3.7 or a blank, meets neither. "
      "A setting that's left empty bars nothing."
    </p>
  </FormDialog>
}

fn read_cap(typed: Str) -> Cap? { Cap.of(try Hours.read(names.tidy(typed))) }

view LetterSelect(edit letter: Letter?) {
  <select value={edit @letter}>
    <option value="">"None"</option>
    for choice in Letter.all { <option value={choice.name}>{choice.label}</option> }
  </select>
}
