// Reads courses that are pasted from a spreadsheet or a CSV file. cells.stet splits the text into
// cells, columns.stet puts them under their headings, and this makes a course of each row.
//
// If a paste has several faults, the first step to find one names it. The adviser is asked about
// unknown headings after those two steps, and `left_out` has the ones that she has agreed to.
import unicode
import ./cells { Unreadable }
import ./columns { Column, Row, Sheet }
import ./degree { Course }
import ./hours { Calendar, CourseHours, Hours }
import ./names { Code, Topic, code_key }
import ./transcript { PastCourse }

const past_columns: List<Column> = [:code, :title, :hours, :calendar, :grade, :topics]
const needed_to_add_past: List<Column> = [:code, :title, :hours, :calendar]
const needed_to_update: List<Column> = [:code]

const degree_columns: List<Column> = [:code, :title, :hours, :area, :prerequisites, :topics]
const needed_in_degree: List<Column> = [:code, :title, :hours]

// What a row says of a past course. A detail is none if its cell is empty or its column is missing.
pub data PastRow {
  number: Int,
  code: Code,
  title: Text? = none,
  earned: CourseHours? = none,
  calendar: Calendar? = none,
  grade: Text? = none,
  topics: List<Topic>? = none,
}

// A row may update a course that's `on_transcript`, and then needs only its code.
pub fn read_past_rows(
  text: Str,
  on_transcript: [Code] = [],
  left_out: [Text] = [],
) -> List<PastRow> {
  needed = if on_transcript.is_empty() { needed_to_add_past } else { needed_to_update }
  sheet = Sheet.of(cells.split(text), past_columns, needed)
  check_new_rows(sheet, on_transcript)
  sheet.rows_without(left_out).map(past_row_of)
}

// A sheet that has too few columns to add a course can only update them.
fn check_new_rows(sheet: Sheet, on_transcript: [Code]) {
  missing = sheet.first_missing(needed_to_add_past) else return
  keys = on_transcript.map(code => code_key(code))
  new_row = sheet.first_row_where(row => not keys.has(code_key(code_in(row)))) else return
  fail cannot_add(new_row.number, code_in(new_row), missing)
}

fn past_row_of(row: Row) -> PastRow {
  topics = names.topics_from(row.list(:topics))
  PastRow {
    number: row.number,
    code: code_in(row),
    title: if row.is_filled(:title) { row.optional(:title) } else { none },
    earned: if row.is_filled(:hours) { hours_in(row) } else { none },
    calendar: if row.is_filled(:calendar) { calendar_in(row) } else { none },
    grade: if row.is_filled(:grade) { row.optional(:grade) } else { none },
    topics: if topics.is_empty() { none } else { topics },
  }
}

pub fn PastRow.new_course(self) -> PastCourse {
  PastCourse {
    code: @code,
    title: @title else fail cannot_add(@number, @code, :title),
    earned: @earned else fail cannot_add(@number, @code, :hours),
    calendar: @calendar else fail cannot_add(@number, @code, :calendar),
    grade: @grade else "",
    topics: @topics else [],
  }
}

// It names the code, since the row may have been meant to update a course, and be mistyped.
fn cannot_add(number: Int, code: Str, missing: Column) -> Unreadable {
  cells.problem(number, "has no {missing.name}, and {code} isn't on the transcript yet")
}

// A prerequisite may be a course that's `in_degree`, or one in the paste.
pub fn read_courses(text: Str, in_degree: [Code] = [], left_out: [Text] = []) -> List<Course> {
  rows = Sheet.of(cells.split(text), degree_columns, needed_in_degree).rows_without(left_out)
  course_keys = (in_degree + rows.map(row => row.optional(:code))).map(code => code_key(code))
  rows.map(row => Course {
    code: code_in(row),
    title: row.required(:title),
    hours: hours_in(row),
    area: row.optional(:area),
    topics: names.topics_from(row.list(:topics)),
    prerequisites: prerequisites_in(row, course_keys),
  })
}

fn code_in(row: Row) -> Code {
  code = names.tidy_code(row.optional(:code))
  if code.is_empty() { fail row.problem("has no code") }
  code
}

fn hours_in(row: Row) -> CourseHours {
  amount = Hours.read(row.required(:hours)) else 0
  CourseHours.of(amount) else fail row.problem("needs hours from 0.01 to 99, such as 3 or 4.5")
}

fn calendar_in(row: Row) -> Calendar {
  Calendar.from_name(unicode.lower(row.required(:calendar)))
    else fail row.problem("needs “semester” or “quarter” as its calendar")
}

// Commas separate these too, unless the whole item is the code of a course.
fn prerequisites_in(row: Row, course_keys: [Text]) -> List<Code> {
  var codes = List<Code>()
  for item in row.list(:prerequisites) {
    is_one_code = course_keys.has(code_key(item))
    written: List<Str> = if is_one_code { [item] } else { item.split(',').list() }
    for code in written.map(names.tidy_code) {
      if not code.is_empty() and not codes.has(code) { codes.push(code) }
    }
  }

  codes
}
