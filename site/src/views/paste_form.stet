// The dialog in which many courses are added at once.
import widgets/toasts
import ../desk
import ../rules/degree { Flaw }
import ../rules/edits { HasVerdicts }
import ../rules/sheets { Unreadable }
import ../rules/transcript { RepeatedCode }
import ../words
import ./form_parts { FormDialog }

pub table Target | example: Str {
  transcript     | "code,title,hours,calendar,grade,topics\nBI 211,Cell Biology,5,quarter,B+,Cells; Enzymes"
  degree         | "code,title,hours,area,prerequisites,topics\nBIO 101,Biology I,4,Science,,Cells; Genes"
}

pub view PasteForm(target: Target, on.close) {
  var text = ""
  var problem: Text? = none

  fn save() {
    added = add_courses(target, copy @text) catch e {
      @problem = match e {
        Unreadable(unreadable) => unreadable.message
        RepeatedCode(repeated) => "{repeated.code} would be on the transcript twice."
        Flaw(flaw) => words.flaw(flaw)
        HasVerdicts(taken) => words.has_verdicts(taken.code)
      }

      return
    }

    toasts.show("Added {added.with_noun("course", "courses")}.", kind: :success)
    on.close()
  }

  <FormDialog
    title="Paste courses"
    problem={@problem}
    accept="Add these"
    on.save={save()}
    on.close={on.close()}
  >
    <p class="muted">
      "Copy rows from a spreadsheet or a CSV file, with headings like these. "
      "Put semicolons or line breaks between the items of a list. A comma is part of its item."
    </p>
    <pre>{target.example}</pre>
    <textarea aria-label="Rows" autofocus={true} spellcheck="false" value={edit @text}></textarea>
  </FormDialog>
}

// Adds all the courses or none, and returns how many there were.
fn add_courses(target: Target, text: Str) -> Int {
  match target {
    :transcript => {
      added = sheets.read_past_courses(text)
      desk.change(file => edits.add_past(edit file, added))
      added.size
    }
    :degree => {
      added = sheets.read_courses(text)
      desk.change(file => edits.add_courses(edit file, added))
      added.size
    }
  }
}
