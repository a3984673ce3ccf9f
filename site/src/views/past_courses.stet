// The screen that lists the student's past courses, and where their hours have gone.
import fields
import icons { Icon }
import extra/data_table { column }
import ../desk
import ../rules/accounts { Account }
import ../rules/hours { Hours }
import ../rules/names { Code }
import ../rules/transcript { PastCourse }
import ../words
import ./exception_form { ExceptionForm }
import ./past_course_form { PastCourseForm }
import ./paste_form { PasteForm }

data Row { code: Code, title: Text, topics: Text, grade: Text, converted: Hours }
Row is fields.Fields

type Open = nothing | paste | form(PastCourse?) | exception(PastCourse)

pub view PastCourses() {
  var open = Open.nothing

  <main class="screen">
    <header class="heading">
      <div>
        <h1>"Transcript"</h1>
        <p>
          "{desk.file.student} has {desk.file.transcript.courses.size.with_noun("past course", "past courses")}, "
          "worth {hours.phrase(desk.file.transcript.converted())} here."
        </p>
      </div>
      <div class="row">
        <button on.click={@open = :paste}>
          <Icon name={icons.clipboard_paste}/>"Paste courses"
        </button>
        <button class="primary" on.click={@open = :form(none)}>
          <Icon name={icons.plus}/>"Add a course"
        </button>
      </div>
    </header>
    <div class="panel">
      <CourseTable on.edit={@open = :form(value)} on.excuse={@open = :exception(value)}/>
    </div>
    match @open {
      :nothing => {}
      :paste => <PasteForm target={:transcript} on.close={@open = :nothing}/>
      :form(original) => <PastCourseForm
        key={original?.code else ""}
        original={original}
        on.close={@open = :nothing}
      />
      :exception(past) => <ExceptionForm key={past.code} past={past} on.close={@open = :nothing}/>
    }
  </main>
}

view CourseTable(on.edit: PastCourse, on.excuse: PastCourse) {
  live rows = desk.file.transcript.courses.map(past => Row {
    code: past.code,
    title: past.title,
    topics: names.list_topics(past.topics),
    grade: past.grade,
    converted: past.converted(),
  })

  live shows_exceptions = desk.file.degree.policy.checks_grades()
    or desk.file.transcript.courses.any(past => past.exception is not none)
  live columns = [
    column("code", "Course", cell_class: "wrap"),
    column("grade", "Grade", width: 90),
    column("converted", "Hours", width: 110),
    column("spending", "Where they went", width: 300, cell_class: "wrap", has_data: false),
    column("accepted", "Accepted", width: 100, has_data: false),
    column("exception", "Exception", width: 100, has_data: false),
    data_table.actions_column("Edit"),
  ].filter(it => it.field != "exception" or @shows_exceptions)
  live table = data_table.table(@rows, row => row.code, @columns, is_paged: false)

  <data_table.Table
    table={@table}
    label="Past courses"
    empty="Add the courses that the student has taken."
  >
    view cell(row, field) {
      at = desk.file.transcript.courses.find_where(it => it.code == row.code) else return
      past = desk.file.transcript.courses[at]
      match field {
        "code" => <div class="course-cell">
          <b>{past.code}</b> " {past.title} " <small>{row.topics}</small>
          if desk.hold_among([copy past.code]) is some(hold) {
            <p class="held warning">
              <span class="badge warning">"Held back"</span> " {words.held_back(hold)}"
            </p>
          }
          if past.exception is some(reason) {
            <p class="excused"><span class="badge">"Exception"</span> " {reason}"</p>
          }
        </div>
        "grade" => "{past.grade}"
        "converted" => <Worth past={past}/>
        "spending" => <Spending past={past} account={desk.accounts[at]}/>
        "accepted" => <input
          type="checkbox"
          role="switch"
          aria-label="Accept {past.code}"
          checked={past.is_accepted}
          on.change={desk.set_accepted(past.code, checked)}
        />
        "exception" => <button
          class="small"
          aria-label="{if past.exception is none { "Add an" } else { "Change the" }} exception for {past.code}"
          on.click={on.excuse(past)}
        >
          if past.exception is none { "Add" } else { "Change" }
        </button>
        else => <button class="ghost icon" aria-label="Edit {past.code}" on.click={on.edit(past)}>
          <Icon name={icons.pencil}/>
        </button>
      }
    }
  </data_table.Table>
}

view Worth(past: PastCourse) {
  <div class="course-cell worth">
    {hours.figure(past.converted())}
    if past.calendar == :quarter { " " <small>"{hours.figure(past.earned)} quarter"</small> }
  </div>
}

view Spending(past: PastCourse, account: Account) {
  live uses = uses_of(past, account)

  <div class="course-cell spending">
    <div class="bar" aria-hidden="true">
      <i class="grant" style.flex-grow={account.granted.units}></i>
      <i class="general" style.flex-grow={account.general.units}></i>
      <i class="over-cap" style.flex-grow={account.over_cap().units}></i>
      <i class="refuse" style.flex-grow={account.no_credit.units}></i>
      <i style.flex-grow={account.undecided.units}></i>
    </div>
    <small>{@uses.join(", ")}</small>
  </div>
}

fn uses_of(past: PastCourse, account: Account) -> List<Text> {
  var uses = List<Text>()
  for ruling in desk.ledger.in_force {
    spent = ruling.spent_from(past.code)
    if ruling.verdict == :grant and ruling.question.course is some(code) and spent > 0 {
      uses.push("{hours.figure(spent)} to {code}")
    }
  }

  if account.granted_over > 0 {
    uses.push("of which {hours.figure(account.granted_over)} over the cap")
  }

  if account.general > 0 { uses.push("{hours.figure(account.general)} general") }
  if account.general_over > 0 {
    uses.push("{hours.figure(account.general_over)} over the cap")
  }

  if account.no_credit > 0 { uses.push("{hours.figure(account.no_credit)} no credit") }
  if account.undecided > 0 { uses.push("{hours.figure(account.undecided)} undecided") }
  uses
}
