// The dialog in which a course of the degree is added or corrected.
import text_search
import widgets/combobox { MultiSelect, Option }
import ../desk
import ../news
import ../notes
import ../rules/degree { Course }
import ../rules/edits
import ../rules/hours { CourseHours }
import ../rules/names { Code }
import ./form_parts { FormDialog, TopicsField }
import ./refusals

pub view CourseForm(original: Course?, on.close) {
  var code: Text = original?.code else ""
  var title: Text = original?.title else ""
  var credit_hours: CourseHours? = original?.hours
  var area: Text = original?.area else ""
  var prerequisites: List<Code> = original?.prerequisites else []
  var topics: List<names.Topic> = original?.topics else []
  var problem: Text? = none

  fn save() {
    if names.tidy_code(@code).is_empty() or @title.is_blank() or @credit_hours is none {
      @problem = "A course needs a code, a title and its hours."
      return
    }

    replaced = copy original
    course = Course {
      code: names.tidy_code(@code),
      title: names.tidy(@title),
      hours: @credit_hours else return,
      area: names.tidy(@area),
      topics: @topics,
      prerequisites: @prerequisites,
    }

    @problem = refusals.try_change(file => edits.put_course(edit file, course, replaced))
    if @problem is not none { return }
    if replaced is some(seen) { notes.change(it => it.rename_course(seen.code, course.code)) }
    on.close()
  }

  fn remove(removed: Course) {
    @problem = refusals.try_change(file => edits.remove_course(edit file, removed))
    if @problem is not none { return }
    news.mention("Removed {removed.code}. Undo brings it back.")
    on.close()
  }

  <FormDialog
    title={if original is none { "Add a required course" } else { "Edit a required course" }}
    problem={@problem}
    on.save={save()}
    on.close={on.close()}
  >
    view extra() {
      if original is some(course) {
        <button type="button" class="ghost danger apart" on.click={remove(course)}>"Remove"</button>
      }
    }
    <div class="fields">
      <label>"Code" <input placeholder="MATH 141" value={edit @code}/></label>
      <label class="double">"Title" <input value={edit @title}/></label>
      <label>"Hours" <input inputmode="decimal" value={edit @credit_hours}/></label>
      <label class="double">"Area" <input placeholder="Mathematics" value={edit @area}/></label>
    </div>
    <PrerequisitesField codes={edit @prerequisites} own_code={original?.code}/>
    <TopicsField
      label="Required topics"
      topics={edit @topics}
      known={desk.file.transcript.courses.flat_map(past => past.topics)}
    />
  </FormDialog>
}

view PrerequisitesField(edit codes: List<Code>, own_code: Code?) {
  var search = ""
  live listed = desk.file.degree.codes()
  live options = desk.file.degree.courses
    .filter(course => course.code != own_code)
    .map(course => Option { value: course.code, label: "{course.code} {course.title}" })

  // Enter picks the first of these, so a whole code offers no course but its own.
  live offered = if desk.file.degree.find(names.guess_spelling(@search, @listed)) is some(typed) {
    @options.filter(option => option.value == typed.code)
  } else {
    @options.filter(option => text_search.contains(option.label, @search))
  }

  // Text that's left in the field is taken as a code, so that it's saved or refused, and not lost.
  <div class="field">
    <label for="prerequisites">"Prerequisites"</label>
    <MultiSelect
      id="prerequisites"
      allows_custom={true}
      chosen={@codes.map(code => Option { value: code, label: code })}
      options={@offered}
      on.search={@search = value}
      on.change={@codes = names.guess_spellings(value.map(option => option.value), @listed)}
    />
  </div>
}
