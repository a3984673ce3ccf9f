// The dialog in which a past course is added or corrected.
import ../desk
import ../notes
import ../rules/edits
import ../rules/names
import ../rules/transcript { PastCourse }
import ./course_dialog { Basics, CourseDialog, try_removal }
import ./form_parts { TopicsField }
import ./refusals

pub view PastCourseForm(original: PastCourse?, on.close) {
  var calendar = original?.calendar else desk.file.transcript.usual_calendar()
  var grade: Text = original?.grade else ""
  var topics: List<names.Topic> = original?.topics else []
  var problem: Text? = none

  fn save(basics: Basics) {
    replaced = copy original
    course = PastCourse {
      code: basics.code,
      title: basics.title,
      earned: basics.hours,
      calendar: @calendar,
      grade: names.tidy(@grade),
      topics: @topics,
      is_accepted: original?.is_accepted else true,
    }

    @problem = refusals.try_change(file => edits.put_past(edit file, course, replaced))
    if @problem is not none { return }
    if replaced is some(seen) { notes.change(it => it.rename_past(seen.code, course.code)) }
    on.close()
  }

  fn remove() {
    seen = copy (original else return)
    @problem = try_removal(seen.code, file => edits.remove_past(edit file, seen))
    if @problem is none { on.close() }
  }

  <CourseDialog
    noun="past course"
    original={original.map(past => Basics {
      code: past.code,
      title: past.title,
      hours: past.earned,
    })}
    example_code="MTH 251"
    hours_label="Hours earned"
    problem={edit @problem}
    on.save={save(value)}
    on.remove={remove()}
    on.close={on.close()}
  >
    view beside_hours() {
      <label>
        "Calendar"
        <select value={edit @calendar}>
          <option value="semester">"Semester"</option>
          <option value="quarter">"Quarter"</option>
        </select>
      </label>
      <label>"Grade" <input value={edit @grade}/></label>
    }
    <TopicsField
      label="Topics taught"
      topics={edit @topics}
      known={desk.file.degree.courses.flat_map(course => course.topics)}
    />
  </CourseDialog>
}
