// The dialog in which many courses are added at once.
import widgets/dialog
import widgets/toasts
import ../desk
import ../rules/degree { Flaw }
import ../rules/edits { HasVerdicts }
import ../rules/sheets { UnknownHeadings, Unreadable }
import ../rules/transcript { RepeatedCode }
import ../words
import ./form_parts { FormDialog }

pub table Target | example: Str {
  transcript     | "code,title,hours,calendar,grade,topics\nBI 211,Cell Biology,5,quarter,B+,Cells; Enzymes"
  degree         | "code,title,hours,area,prerequisites,topics\nBIO 101,Biology I,4,Science,,Cells; Genes"
}

pub view PasteForm(target: Target, on.close) {
  var text = ""
  var problem: Text? = none
  var waiting: (Text, UnknownHeadings)? = none

  fn save(rows: Str, left_out: [Text]) {
    added = add_courses(target, rows, left_out) catch e {
      @problem = match e {
        UnknownHeadings(unknown) => {
          @waiting = (copy rows, unknown)
          none
        }
        Unreadable(unreadable) => unreadable.message
        RepeatedCode(repeated) => "{repeated.code} would be on the transcript twice."
        Flaw(flaw) => words.flaw(flaw)
        HasVerdicts(taken) => words.has_verdicts(taken.code)
      }

      return
    }

    toasts.show("Added {added.with_noun("course", "courses")}.", kind: :success)
    on.close()
  }

  // Her answer goes with this text alone, and isn't kept. It's a task so that it ends with the
  // form.
  task ask_about_headings {
    run while @waiting is not none

    (rows, unknown) = copy (@waiting else return)
    named = words.series(unknown.headings.map(heading => "“{heading}”"))
    agrees = await dialog.confirm(
      "Leave out {unknown.headings.size.with_noun("column", "columns")}?",
      detail: "Nothing under {named} would be kept. The page knows these headings: {unknown.known.join(", ")}.",
      accept: "Add the rest",
      decline: "Back to the text",
      is_destructive: true,
    )
    @waiting = none
    if agrees { save(rows, unknown.headings) }
  }

  <FormDialog
    title="Paste courses"
    problem={@problem}
    accept="Add these"
    on.save={save(copy @text, [])}
    on.close={on.close()}
  >
    <p class="muted">
      "Copy rows from a spreadsheet or a CSV file, with headings like these. "
      "Put semicolons or line breaks between the items of a list. A comma is part of its item."
    </p>
    <pre>{target.example}</pre>
    <textarea aria-label="Rows" autofocus={true} spellcheck="false" value={edit @text}></textarea>
  </FormDialog>
}

// Adds all the courses or none, and returns how many there were.
fn add_courses(target: Target, text: Str, left_out: [Text]) -> Int {
  match target {
    :transcript => {
      added = sheets.read_past_rows(text, left_out: left_out).map(row => row.new_course())
      desk.change(file => edits.add_past(edit file, added))
      added.size
    }
    :degree => {
      added = sheets.read_courses(text, left_out: left_out)
      desk.change(file => edits.add_courses(edit file, added))
      added.size
    }
  }
}
