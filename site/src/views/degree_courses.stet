// The screen that lists what the degree requires.
import fields
import icons { Icon }
import extra/data_table { column }
import ../desk
import ../rules/chains
import ../rules/degree { Course, ElectiveHours }
import ../rules/edits { Stale }
import ../rules/hours { Hours }
import ../rules/names { Code }
import ../words
import ./course_form { CourseForm }
import ./form_parts { FormDialog }
import ./paste_form { PasteForm }
import ./policy_form { PolicyForm }

data Row { code: Code, area: Text, hours: Hours, prerequisites: Text, term: Int }
Row is fields.Fields

type Open = nothing | paste | form(Course?) | details | policy

pub view DegreeCourses() {
  var open = Open.nothing
  live program = desk.file.degree

  <main class="screen">
    <header class="heading">
      <div>
        <h1>{@program.name}</h1>
        <p>
          "{@program.courses.size.with_noun("required course", "required courses")} and "
          "{hours.phrase(@program.elective_hours)} of electives make {hours.phrase(@program.total_hours())}."
        </p>
        <p class="policy">{words.policy(@program.policy)}</p>
      </div>
      <div class="row">
        <button on.click={@open = :details}>"Name and electives"</button>
        <button on.click={@open = :policy}>"Transfer policy"</button>
        <button on.click={@open = :paste}>
          <Icon name={icons.clipboard_paste}/>"Paste courses"
        </button>
        <button class="primary" on.click={@open = :form(none)}>
          <Icon name={icons.plus}/>"Add a course"
        </button>
      </div>
    </header>
    <div class="panel"><CourseTable on.edit={@open = :form(value)}/></div>
    match @open {
      :nothing => {}
      :paste => <PasteForm target={:degree} on.close={@open = :nothing}/>
      :form(original) => <CourseForm
        key={original?.code else ""}
        original={original}
        on.close={@open = :nothing}
      />
      :details => <DetailsForm on.close={@open = :nothing}/>
      :policy => <PolicyForm on.close={@open = :nothing}/>
    }
  </main>
}

view CourseTable(on.edit: Course) {
  live plan = chains.earliest_plan(desk.file.degree, desk.ledger.granted())
  live rows = desk.file.degree.courses.map(course => Row {
    code: course.code,
    area: course.area,
    hours: course.hours,
    prerequisites: course.prerequisites.join(", "),
    term: chains.term_of(@plan, course.code),
  })

  live columns = [
    column("code", "Course", cell_class: "wrap"),
    column("area", "Area", width: 170),
    column("hours", "Hours", width: 100),
    column("prerequisites", "Prerequisites", width: 220, cell_class: "wrap"),
    column("term", "Earliest term", width: 140),
    data_table.actions_column("Edit"),
  ]
  live table = data_table.table(@rows, row => row.code, @columns, is_paged: false)

  <data_table.Table
    table={@table}
    label="Required courses"
    empty="Add the courses that the degree requires."
  >
    view cell(row, field) {
      course = desk.file.degree.find(row.code) else return
      match field {
        "code" => <div class="course-cell">
          <b>{course.code}</b> " {course.title} " <small>{names.list_topics(course.topics)}</small>
        </div>
        "hours" => "{hours.figure(course.hours)}"
        "term" if row.term == 0 => <span class="badge success">"Granted"</span>
        "actions" => <button
          class="ghost icon"
          aria-label="Edit {course.code}"
          on.click={on.edit(course)}
        >
          <Icon name={icons.pencil}/>
        </button>
        else => "{@table.cell_text(row, field)}"
      }
    }
  </data_table.Table>
}

view DetailsForm(on.close) {
  var original = (desk.file.degree.name, desk.file.degree.elective_hours)
  var name = desk.file.degree.name
  var electives: ElectiveHours? = desk.file.degree.elective_hours
  var problem: Text? = none

  fn save() {
    if @name.is_blank() {
      @problem = "The degree needs a name."
      return
    }

    (new_name, new_electives) = (names.tidy(@name), @electives else 0)
    seen = copy @original
    desk.change(file => {
      if (file.degree.name, file.degree.elective_hours) != seen { fail Stale {} }
      file.degree.name = new_name
      file.degree.elective_hours = new_electives
    }) catch _ {
      @problem = words.stale
      return
    }

    on.close()
  }

  <FormDialog title="Name and electives" problem={@problem} on.save={save()} on.close={on.close()}>
    <div class="fields">
      <label class="double">"Name" <input value={edit @name}/></label>
      <label>"Elective hours" <input inputmode="decimal" value={edit @electives}/></label>
    </div>
  </FormDialog>
}
