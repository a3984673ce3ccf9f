// The dialog in which the degree's name and elective hours are set.
import ../desk
import ../rules/degree { ElectiveHours }
import ../rules/edits { DegreeDetails }
import ../rules/names
import ./form_parts { FormDialog }
import ./refusals

pub view DetailsForm(on.close) {
  var original = edits.degree_details(desk.file)
  var name = desk.file.degree.name
  var electives: ElectiveHours? = desk.file.degree.elective_hours
  var problem: Text? = none

  fn save() {
    if @name.is_blank() {
      @problem = "The degree needs a name."
      return
    }

    wanted = DegreeDetails { name: names.tidy(@name), elective_hours: @electives else 0 }
    seen = copy @original
    @problem = refusals.try_change(file => edits.set_degree_details(edit file, seen, wanted))
    if @problem is none { on.close() }
  }

  <FormDialog title="Name and electives" problem={@problem} on.save={save()} on.close={on.close()}>
    <div class="fields">
      <label class="double">"Name" <input value={edit @name}/></label>
      <label>"Elective hours" <input inputmode="decimal" value={edit @electives}/></label>
    </div>
  </FormDialog>
}
