// The pieces that the page's forms share.
import text_search
import widgets/combobox { MultiSelect, Option }
import widgets/dialog
import ../rules/names { Topic }

const most_suggestions = 6

// A click outside doesn't close it, since that would lose what has been typed. Escape asks first.
pub view FormDialog(
  title: Str,
  problem: Text?,
  accept: Str = "Save",
  children: view(),
  extra: view(),
  on.save,
  on.close,
) {
  // This goes by the fields' events, since no var has a half-typed topic, or hours that are no
  // number.
  var is_changed = false
  var is_asking = false

  fn close_or_ask() {
    if @is_changed { @is_asking = true } else { on.close() }
  }

  // Both dialogs keep Escape from the browser, which would send a repeated one to both at once.
  <dialog.AlertDialog
    aria-label={title}
    class="form-dialog"
    on.keydown.escape.prevent={close_or_ask()}
    on.close={close_or_ask()}
  >
    <form on.submit={on.save()} on.input={@is_changed = true} on.change={@is_changed = true}>
      <h2>{title}</h2>
      children()
      if problem is some(message) { <p class="alert danger" role="alert">{message}</p> }
      <footer>
        extra()
        <button type="button" on.click={on.close()}>"Cancel"</button>
        <button class="primary">{accept}</button>
      </footer>
    </form>
  </dialog.AlertDialog>
  if @is_asking {
    <ConfirmClosing on.stay={@is_asking = false} on.discard={on.close()}/>
  }
}

view ConfirmClosing(on.stay, on.discard) {
  <dialog.AlertDialog
    aria-label="Close without saving?"
    on.keydown.escape.prevent={on.stay()}
    on.close={on.stay()}
  >
    <div class="stack">
      <h2>"Close without saving?"</h2>
      <p>"What you've changed in this form will be lost."</p>
      <div class="row choices">
        <button on.click={on.stay()}>"Keep editing"</button>
        <button class="danger" on.click={on.discard()}>"Discard changes"</button>
      </div>
    </div>
  </dialog.AlertDialog>
}

// Topics match by their wording, so this offers the wording that's already in use.
pub view TopicsField(label: Str, edit topics: List<Topic>, known: List<Topic>) {
  var search = ""

  // A saved course may have two spellings of one topic, and each chip has to be different.
  live chosen = names.topics_from(@topics.map(topic => topic.name))

  <div class="field">
    <label for="topics">{label}</label>
    <MultiSelect
      id="topics"
      allows_custom={true}
      chosen={@chosen.map(as_option)}
      options={suggestions(@search, known, @topics).map(as_option)}
      on.search={@search = value}
      on.change={@topics = names.topics_from(value.map(option => name_of(option, @topics)))}
    />
    <small class="muted">
      "Press Enter after each, and put one that has a comma in double quotes. "
      "Topics match when they're worded the same."
    </small>
  </div>
}

// Enter picks the first of these, so that's what was typed, in its known spelling if it has one.
// The field hides a topic that's already chosen, so then there must be none to take its place.
fn suggestions(typed: Str, known: [Topic], chosen: [Topic]) -> List<Topic> {
  wanted = Topic(unquoted(typed.trim()))
  if wanted.name.is_empty() or wanted.is_among(chosen) { return [] }
  first = known.first_where(topic => topic.is_worded_as(wanted)) else wanted
  similar = known.map(topic => topic.name).filter(name => text_search.contains(name, wanted.name))
  var found = names.topics_from([copy first.name] + similar)
  found.truncate(most_suggestions)
  found
}

fn name_of(option: Option, chosen: [Topic]) -> Text {
  is_new = not chosen.any(topic => topic.name == option.value)
  if is_new { unquoted(option.value) } else { option.value }
}

// The quotes that keep a comma in a topic are no part of its name.
fn unquoted(typed: Str) -> Str {
  inside = typed.strip_prefix("\"") else return typed
  inside.strip_suffix("\"") else typed
}

fn as_option(topic: Topic) -> Option { Option { value: topic.name, label: topic.name } }
