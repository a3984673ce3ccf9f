// What the forms for a past course and for a required one have in common.
import ../news
import ../rules/casefile { Casefile }
import ../rules/edits { Stale }
import ../rules/hours { CourseHours }
import ../rules/names { Code }
import ./form_parts { FormDialog }
import ./refusals

// What no course can be saved without.
pub data Basics { code: Code, title: Text, hours: CourseHours }

// It has the fields for the basics, and sends `on.save` only once they're filled in. The rest of
// the form goes in `beside_hours`, and below that in `children`.
pub view CourseDialog(
  noun: Str,
  original: Basics?,
  example_code: Str,
  hours_label: Str,
  edit problem: Text?,
  beside_hours: view(),
  children: view(),
  on.save: Basics,
  on.remove,
  on.close,
) {
  var code: Text = original?.code else ""
  var title: Text = original?.title else ""
  var amount: CourseHours? = original?.hours

  fn save() {
    match basics_from(@code, @title, @amount) {
      some(basics) => on.save(basics)
      none => @problem = "A course needs a code, a title and its hours."
    }
  }

  <FormDialog
    title="{if original is none { "Add" } else { "Edit" }} a {noun}"
    problem={@problem}
    on.save={save()}
    on.close={on.close()}
  >
    view extra() {
      if original is not none {
        <button type="button" class="ghost danger apart" on.click={on.remove()}>"Remove"</button>
      }
    }
    <div class="fields">
      <label>"Code" <input placeholder={example_code} value={edit @code}/></label>
      <label class="double">"Title" <input value={edit @title}/></label>
      <label>{hours_label} <input inputmode="decimal" value={edit @amount}/></label>
      beside_hours()
    </div>
    children()
  </FormDialog>
}

fn basics_from(typed_code: Str, title: Str, amount: CourseHours?) -> Basics? {
  code = names.tidy_code(typed_code)
  if code.is_empty() or title.is_blank() { return none }
  Basics { code, title: names.tidy(title), hours: try amount }
}

// Removes a course and says so, or else returns why that was refused.
pub fn try_removal(code: Str, remove: pure fn(edit Casefile) fails Stale) -> Text? {
  problem = refusals.try_change(remove)
  if problem is none { news.mention("Removed {code}. Undo brings it back.") }
  problem
}
