// The dialog in which many courses are added or updated at once.
import widgets/dialog
import ../desk
import ../news
import ../rules/cells { Unreadable }
import ../rules/columns { UnknownHeadings }
import ../rules/edits
import ../rules/pastes { Ambiguous, RepeatedRow }
import ../rules/sheets
import ../rules/transcript { RepeatedCode }
import ../words
import ./form_parts { FormDialog }
import ./refusals

pub table Target | example: Str {
  transcript     | "code,title,hours,calendar,grade,topics\nBI 211,Cell Biology,5,quarter,B+,Cells; Enzymes"
  degree         | "code,title,hours,area,prerequisites,topics\nBIO 101,Biology I,4,Science,,Cells; Genes"
}

table accept(target: Target) -> Str {
  :transcript => "Add or update"
  :degree     => "Add these"
}

table accept_the_rest(target: Target) -> Str {
  :transcript => "Use the rest"
  :degree     => "Add the rest"
}

pub view PasteForm(target: Target, on.close) {
  var text = ""
  var problem: Text? = none
  var waiting: (Text, UnknownHeadings)? = none

  fn save(rows: Str, left_out: [Text]) {
    match target {
      :transcript => submit_to_transcript(rows, left_out)
      :degree => submit_to_degree(rows, left_out)
    } catch e {
      @problem = match e {
        UnknownHeadings(unknown) => {
          @waiting = (copy rows, unknown)
          none
        }
        Unreadable(unreadable) => unreadable.message
        RepeatedCode(repeated) => "{repeated.code} would be on the transcript twice."
        RepeatedRow(repeated) => "{repeated.code} is in these rows twice."
        Ambiguous(it) =>
          "{it.code} could be {it.spellings.join(" or ")}. Spell it as the one you mean."
        else => refusals.reason_for(() => fail e)
      }

      return
    }

    on.close()
  }

  // Her answer goes with this text alone, and isn't kept. It's a task so that it ends with the
  // form.
  task ask_about_headings {
    run while @waiting is not none

    (rows, unknown) = copy (@waiting else return)
    named = words.series(unknown.headings.map(heading => "“{heading}”"))
    agrees = await dialog.confirm(
      "Leave out {unknown.headings.size.with_noun("column", "columns")}?",
      detail: "Nothing under {named} would be kept. The page knows these headings: {unknown.known.join(", ")}.",
      accept: accept_the_rest(target),
      decline: "Back to the text",
      is_destructive: true,
    )
    @waiting = none
    if agrees { save(rows, unknown.headings) }
  }

  <FormDialog
    title="Paste courses"
    problem={@problem}
    accept={accept(target)}
    on.save={save(copy @text, [])}
    on.close={on.close()}
  >
    <p class="muted">
      "Copy rows from a spreadsheet or a CSV file, with headings like these. "
      "Put semicolons or line breaks between the items of a list. A comma is part of its topic"
      if target == :degree { ", but separates prerequisites." } else { "." }
    </p>
    if target == :transcript {
      <p class="muted">
        "A row whose code is already on the transcript updates that course, and an empty cell "
        "leaves its detail as it was. Any other row adds a course, and needs a title, hours and a "
        "calendar."
      </p>
    }
    <pre>{target.example}</pre>
    <textarea aria-label="Rows" autofocus={true} spellcheck="false" value={edit @text}></textarea>
  </FormDialog>
}

// Takes all the rows or none, and says what they did.
fn submit_to_transcript(text: Str, left_out: [Text]) {
  before = copy desk.file.transcript
  rows = sheets.read_past_rows(text, on_transcript: before.codes(), left_out: left_out)
  desk.change(file => pastes.paste_past(edit file, rows))

  var updated = List<Text>()
  for at, earlier in before.courses {
    past = desk.file.transcript.courses[at]
    if past != earlier { updated.push(past.code) }
  }

  added = desk.file.transcript.courses.size - before.courses.size
  news.explain(outcome(added, updated))
}

// Adds all the courses to the degree, or none.
fn submit_to_degree(text: Str, left_out: [Text]) {
  added = sheets.read_courses(text, in_degree: desk.file.degree.codes(), left_out: left_out)
  desk.change(file => edits.add_courses(edit file, added))
  news.confirm(outcome(added.size, []))
}

fn outcome(added: Int, updated: [Text]) -> Text {
  if added == 0 and updated.is_empty() { return "Nothing changed." }
  count = if added == 0 { "no courses" } else { added.with_noun("course", "courses") }
  if updated.is_empty() {
    "Added {count}."
  } else {
    "Added {count}. Updated {words.series(updated)}."
  }
}
