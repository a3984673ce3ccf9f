// The dialog in which a past course is added or corrected.
import ../desk
import ../news
import ../notes
import ../rules/edits
import ../rules/hours { Calendar, CourseHours }
import ../rules/names
import ../rules/transcript { PastCourse }
import ./form_parts { FormDialog, TopicsField }
import ./refusals

pub view PastCourseForm(original: PastCourse?, on.close) {
  var code: Text = original?.code else ""
  var title: Text = original?.title else ""
  var earned: CourseHours? = original?.earned
  var calendar = original?.calendar else desk.file.transcript.usual_calendar()
  var grade: Text = original?.grade else ""
  var topics: List<names.Topic> = original?.topics else []
  var problem: Text? = none

  fn save() {
    if names.tidy_code(@code).is_empty() or @title.is_blank() or @earned is none {
      @problem = "A course needs a code, a title and its hours."
      return
    }

    replaced = copy original
    course = PastCourse {
      code: names.tidy_code(@code),
      title: names.tidy(@title),
      earned: @earned else return,
      calendar: @calendar,
      grade: names.tidy(@grade),
      topics: @topics,
      is_accepted: original?.is_accepted else true,
    }

    @problem = refusals.try_change(file => edits.put_past(edit file, course, replaced))
    if @problem is not none { return }
    if replaced is some(seen) { notes.change(it => it.rename_past(seen.code, course.code)) }
    on.close()
  }

  fn remove(removed: PastCourse) {
    @problem = refusals.try_change(file => edits.remove_past(edit file, removed))
    if @problem is not none { return }
    news.mention("Removed {removed.code}. Undo brings it back.")
    on.close()
  }

  <FormDialog
    title={if original is none { "Add a past course" } else { "Edit a past course" }}
    problem={@problem}
    on.save={save()}
    on.close={on.close()}
  >
    view extra() {
      if original is some(past) {
        <button type="button" class="ghost danger apart" on.click={remove(past)}>"Remove"</button>
      }
    }
    <div class="fields">
      <label>"Code" <input placeholder="MTH 251" value={edit @code}/></label>
      <label class="double">"Title" <input value={edit @title}/></label>
      <label>"Hours earned" <input inputmode="decimal" value={edit @earned}/></label>
      <label>
        "Calendar"
        <select value={edit @calendar}>
          <option value="semester">"Semester"</option>
          <option value="quarter">"Quarter"</option>
        </select>
      </label>
      <label>"Grade" <input value={edit @grade}/></label>
    </div>
    <TopicsField
      label="Topics taught"
      topics={edit @topics}
      known={desk.file.degree.courses.flat_map(course => course.topics)}
    />
  </FormDialog>
}
