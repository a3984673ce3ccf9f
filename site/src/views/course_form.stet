// The dialog in which a course of the degree is added or corrected.
import text_search
import widgets/combobox { MultiSelect, Option }
import ../desk
import ../notes
import ../rules/degree { Course }
import ../rules/edits
import ../rules/names { Code }
import ./course_dialog { Basics, CourseDialog, try_removal }
import ./form_parts { TopicsField }
import ./refusals

pub view CourseForm(original: Course?, on.close) {
  var area: Text = original?.area else ""
  var prerequisites: List<Code> = original?.prerequisites else []
  var topics: List<names.Topic> = original?.topics else []
  var problem: Text? = none

  fn save(basics: Basics) {
    replaced = copy original
    course = Course {
      code: basics.code,
      title: basics.title,
      hours: basics.hours,
      area: names.tidy(@area),
      topics: @topics,
      prerequisites: @prerequisites,
    }

    @problem = refusals.try_change(file => edits.put_course(edit file, course, replaced))
    if @problem is not none { return }
    if replaced is some(seen) { notes.change(it => it.rename_course(seen.code, course.code)) }
    on.close()
  }

  fn remove() {
    seen = copy (original else return)
    @problem = try_removal(seen.code, file => edits.remove_course(edit file, seen))
    if @problem is none { on.close() }
  }

  <CourseDialog
    noun="required course"
    original={original.map(it => Basics { code: it.code, title: it.title, hours: it.hours })}
    example_code="MATH 141"
    hours_label="Hours"
    problem={edit @problem}
    on.save={save(value)}
    on.remove={remove()}
    on.close={on.close()}
  >
    view beside_hours() {
      <label class="double">"Area" <input placeholder="Mathematics" value={edit @area}/></label>
    }
    <PrerequisitesField codes={edit @prerequisites} own_code={original?.code}/>
    <TopicsField
      label="Required topics"
      topics={edit @topics}
      known={desk.file.transcript.courses.flat_map(past => past.topics)}
    />
  </CourseDialog>
}

view PrerequisitesField(edit codes: List<Code>, own_code: Code?) {
  var search = ""
  live listed = desk.file.degree.codes()
  live options = desk.file.degree.courses
    .filter(course => course.code != own_code)
    .map(course => Option { value: course.code, label: "{course.code} {course.title}" })

  // Enter picks the first of these, so a whole code offers no course but its own.
  live offered = if desk.file.degree.find(names.guess_spelling(@search, @listed)) is some(typed) {
    @options.filter(option => option.value == typed.code)
  } else {
    @options.filter(option => text_search.contains(option.label, @search))
  }

  // Text that's left in the field is taken as a code, so that it's saved or refused, and not lost.
  <div class="field">
    <label for="prerequisites">"Prerequisites"</label>
    <MultiSelect
      id="prerequisites"
      allows_custom={true}
      chosen={@codes.map(code => Option { value: code, label: code })}
      options={@offered}
      on.search={@search = value}
      on.change={@codes = names.guess_spellings(value.map(option => option.value), @listed)}
    />
  </div>
}
