// The dialogs that start a student's file, and correct whose it is.
import json
import router
import uploads
import ../cabinet
import ../desk
import ../rules/casefile { Casefile }
import ../rules/degree { Degree }
import ../rules/edits { StudentDetails }
import ../rules/names
import ../rules/transcript { Transcript }
import ./form_parts { FormDialog }
import ./refusals

pub view NewStudentForm(on.close) {
  var student = ""
  var school = ""
  var copies_degree = true
  var problem: Text? = none

  fn start() {
    if @student.is_blank() {
      @problem = "The student needs a name."
      return
    }

    cabinet.add(Casefile {
      student: names.tidy(@student),
      school: names.tidy(@school),
      transcript: Transcript(),
      degree: if @copies_degree { desk.file.degree } else { Degree("New degree", 0) },
    })

    router.push("/?screen=transcript")
    on.close()
  }

  action open_file(chosen: File) {
    skip if running

    text = await Files.read_text(chosen) else ""
    file = json.try_decode<Casefile>(text) else {
      @problem = "That isn't a file that this page saved, or it's damaged."
      return
    }

    cabinet.add(file)
    await on.close()
  }

  <FormDialog
    title="New student"
    problem={@problem}
    accept="Start"
    on.save={start()}
    on.close={on.close()}
  >
    view extra() {
      <uploads.FileButton
        class="ghost apart"
        accept=".json"
        multiple={false}
        on.files={for file in value { open_file(file) }}
      >
        "Open a saved file"
      </uploads.FileButton>
    }
    <NameFields student={edit @student} school={edit @school}/>
    <label>
      <input type="checkbox" checked={edit @copies_degree}/>
      "Start from a copy of {desk.file.degree.name}"
    </label>
  </FormDialog>
}

pub view RenameForm(on.close) {
  var original = edits.student_details(desk.file)
  var student = desk.file.student
  var school = desk.file.school
  var problem: Text? = none

  fn save() {
    if @student.is_blank() {
      @problem = "The student needs a name."
      return
    }

    wanted = StudentDetails { student: names.tidy(@student), school: names.tidy(@school) }
    seen = copy @original
    @problem = refusals.try_change(file => edits.set_student_details(edit file, seen, wanted))
    if @problem is none { on.close() }
  }

  <FormDialog title="Name and school" problem={@problem} on.save={save()} on.close={on.close()}>
    <NameFields student={edit @student} school={edit @school}/>
  </FormDialog>
}

view NameFields(edit student: Text, edit school: Text) {
  <label>"Name" <input value={edit @student}/></label>
  <label>"Transferring from" <input value={edit @school}/></label>
}
