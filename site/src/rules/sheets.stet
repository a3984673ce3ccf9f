// Reads courses that are pasted from a spreadsheet or a CSV file. The first row names the columns,
// which may be in any order.
import csv
import unicode
import ./degree { Course }
import ./hours { Calendar, CourseHours, Hours }
import ./names { Code }
import ./transcript { PastCourse }

pub data Unreadable { message: Text }

// The rows are numbered as a spreadsheet has them, with the headings as row 1.
type Row { number: Int, cells: Map<Text, Text> }

pub fn read_past_courses(text: Str) -> List<PastCourse> {
  read_rows(text, ["code", "title", "hours", "calendar"]).map(row => PastCourse {
    code: names.tidy_code(row.required("code")),
    title: row.required("title"),
    earned: row.hours(),
    calendar: row.calendar(),
    grade: row.optional("grade"),
    topics: names.topics_from(row.list("topics")),
  })
}

pub fn read_courses(text: Str) -> List<Course> {
  read_rows(text, ["code", "title", "hours"]).map(row => Course {
    code: names.tidy_code(row.required("code")),
    title: row.required("title"),
    hours: row.hours(),
    area: row.optional("area"),
    topics: names.topics_from(row.list("topics")),
    prerequisites: row.codes("prerequisites"),
  })
}

fn read_rows(text: Str, needed: [Str]) -> List<Row> {
  separator: csv.Separator = if text.trim().cut('\n').0.has('\t') { '\t' } else { ',' }
  lines = csv.rows(text, separator) catch e {
    fail Unreadable { message: "That can't be read: {e}." }
  }

  if lines.size < 2 {
    fail Unreadable { message: "Paste a row of headings, and then a row for each course." }
  }

  headings = lines[0].map(cell => unicode.lower(names.tidy(cell)))
  if needed.first_where(name => not headings.any(heading => heading == name)) is some(name) {
    fail Unreadable { message: "The first row has no “{name}” heading." }
  }

  var rows = List<Row>()
  for at in 1..lines.size {
    if not lines[at].all(cell => cell.is_blank()) { rows.push(row_of(at + 1, headings, lines[at])) }
  }

  rows
}

fn row_of(number: Int, headings: [Text], cells: [Text]) -> Row {
  var row = Row { number, cells: Map() }
  for at, cell in cells {
    if cell.is_blank() { continue }
    heading = headings.get(at) else fail row.problem("has more cells than there are headings")
    if row.cells.has(heading) { fail row.problem("has two cells under “{heading}”") }
    row.cells[heading] = cell
  }

  row
}

fn Row.problem(self, what: Str) -> Unreadable { Unreadable { message: "Row {@number} {what}." } }

fn Row.optional(self, heading: Str) -> Text { names.tidy(@cells.get(heading) else "") }

fn Row.required(self, heading: Str) -> Text {
  if not @cells.has(heading) { fail @problem("has no {heading}") }
  @optional(heading)
}

fn Row.hours(self) -> CourseHours {
  amount = Hours.read(@required("hours")) else 0
  CourseHours.of(amount) else fail @problem("needs hours from 0.01 to 99, such as 3 or 4.5")
}

fn Row.calendar(self) -> Calendar {
  Calendar.from_name(unicode.lower(@required("calendar")))
    else fail @problem("needs “semester” or “quarter” as its calendar")
}

// Semicolons, commas and line breaks all separate the items in a cell.
fn Row.list(self, heading: Str) -> List<Text> {
  cell = (@cells.get(heading) else "").replace(",", ";").replace("\n", ";")
  cell.split(';').list().map(item => names.tidy(item)).filter(item => not item.is_empty())
}

fn Row.codes(self, heading: Str) -> List<Code> {
  var codes = List<Code>()
  for item in @list(heading) {
    code = names.tidy_code(item)
    if not codes.has(code) { codes.push(code) }
  }

  codes
}
