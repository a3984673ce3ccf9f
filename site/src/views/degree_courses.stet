// The screen that lists what the degree requires.
import fields
import icons { Icon }
import extra/data_table { column }
import ../desk
import ../rules/chains
import ../rules/degree { Course }
import ../rules/hours { Hours }
import ../rules/names { Code }
import ../words
import ./course_form { CourseForm }
import ./details_form { DetailsForm }
import ./paste_form { PasteForm }
import ./policy_form { PolicyForm }

data Row { code: Code, area: Text, hours: Hours, prerequisites: Text, term: Int }
Row is fields.Fields

type Open = nothing | paste | form(Course?) | details | policy

pub view DegreeCourses() {
  var open = Open.nothing
  live program = desk.file.degree

  <main class="screen">
    <header class="heading">
      <div>
        <h1>{@program.name}</h1>
        <p>
          "{@program.courses.size.with_noun("required course", "required courses")} and "
          "{hours.phrase(@program.elective_hours)} of electives make {hours.phrase(@program.total_hours())}."
        </p>
        <p class="policy">{words.policy(@program.policy)}</p>
      </div>
      <div class="row">
        <button on.click={@open = :details}>"Name and electives"</button>
        <button on.click={@open = :policy}>"Transfer policy"</button>
        <button on.click={@open = :paste}>
          <Icon name={icons.clipboard_paste}/>"Paste courses"
        </button>
        <button class="primary" on.click={@open = :form(none)}>
          <Icon name={icons.plus}/>"Add a course"
        </button>
      </div>
    </header>
    <div class="panel"><CourseTable on.edit={@open = :form(value)}/></div>
    match @open {
      :nothing => {}
      :paste => <PasteForm target={:degree} on.close={@open = :nothing}/>
      :form(original) => <CourseForm
        key={original?.code else ""}
        original={original}
        on.close={@open = :nothing}
      />
      :details => <DetailsForm on.close={@open = :nothing}/>
      :policy => <PolicyForm on.close={@open = :nothing}/>
    }
  </main>
}

view CourseTable(on.edit: Course) {
  live plan = chains.earliest_plan(desk.file.degree, desk.ledger.granted())
  live rows = desk.file.degree.courses.map(course => Row {
    code: course.code,
    area: course.area,
    hours: course.hours,
    prerequisites: course.prerequisites.join(", "),
    term: chains.term_of(@plan, course.code),
  })

  live columns = [
    column("code", "Course", cell_class: "wrap"),
    column("area", "Area", width: 170),
    column("hours", "Hours", width: 100),
    column("prerequisites", "Prerequisites", width: 220, cell_class: "wrap"),
    column("term", "Earliest term", width: 140),
    data_table.actions_column("Edit"),
  ]
  live table = data_table.table(@rows, row => row.code, @columns, is_paged: false)

  <data_table.Table
    table={@table}
    label="Required courses"
    empty="Add the courses that the degree requires."
  >
    view cell(row, field) {
      course = desk.file.degree.find(row.code) else return
      match field {
        "code" => <div class="course-cell">
          <b>{course.code}</b> " {course.title} " <small>{names.list_topics(course.topics)}</small>
        </div>
        "hours" => "{hours.figure(course.hours)}"
        "term" if row.term == 0 => <span class="badge success">"Granted"</span>
        "actions" => <button
          class="ghost icon"
          aria-label="Edit {course.code}"
          on.click={on.edit(course)}
        >
          <Icon name={icons.pencil}/>
        </button>
        else => "{@table.cell_text(row, field)}"
      }
    }
  </data_table.Table>
}
