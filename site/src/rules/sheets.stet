// Reads courses that are pasted from a spreadsheet or a CSV file. The first row names the columns,
// which may be in any order. A cell is passed over only if its heading is in `left_out`.
import unicode
import ./cells { Grid, Line, Unreadable, check_safe_to_leave_out, problem }
import ./degree { Course }
import ./hours { Calendar, CourseHours, Hours }
import ./names { Code, Topic, code_key }
import ./transcript { PastCourse }

// The paste has cells under these headings, and the adviser hasn't agreed to leave them all out.
pub data UnknownHeadings { headings: List<Text>, known: List<Text> }

type Column = code | title | hours | calendar | grade | area | topics | prerequisites

const past_columns: List<Column> = [:code, :title, :hours, :calendar, :grade, :topics]
const degree_columns: List<Column> = [:code, :title, :hours, :area, :prerequisites, :topics]

// The rows are numbered as a spreadsheet has them. `unknown` has the headings of any other cells.
type Row { number: Int, cells: Map<Column, Text>, unknown: List<Text> = [] }

// What a row says of a past course. A detail is none if its cell is empty or its column is missing.
pub data PastRow {
  number: Int,
  code: Code,
  title: Text? = none,
  earned: CourseHours? = none,
  calendar: Calendar? = none,
  grade: Text? = none,
  topics: List<Topic>? = none,
}

// `listed` has the codes that are on the transcript already.
pub fn read_past_rows(text: Str, listed: [Code] = [], left_out: [Text] = []) -> List<PastRow> {
  read_rows(text, past_columns, [:code, :title, :hours, :calendar], left_out, listed: listed)
    .map(row => {
      topics = names.topics_from(row.list(:topics))
      PastRow {
        number: row.number,
        code: row.code(),
        title: if row.is_filled(:title) { row.optional(:title) } else { none },
        earned: if row.is_filled(:hours) { row.hours() } else { none },
        calendar: if row.is_filled(:calendar) { row.calendar() } else { none },
        grade: if row.is_filled(:grade) { row.optional(:grade) } else { none },
        topics: if topics.is_empty() { none } else { topics },
      }
    })
}

pub fn PastRow.new_course(self) -> PastCourse {
  PastCourse {
    code: @code,
    title: @title else fail cannot_add(@number, @code, :title),
    earned: @earned else fail cannot_add(@number, @code, :hours),
    calendar: @calendar else fail cannot_add(@number, @code, :calendar),
    grade: @grade else "",
    topics: @topics else [],
  }
}

// It names the code, since the row may have been meant to update a course, and be mistyped.
fn cannot_add(number: Int, code: Str, missing: Column) -> Unreadable {
  Unreadable {
    message: "Row {number} has no {missing.name}, and {code} isn't on the transcript yet.",
  }
}

// `listed` has the codes that are in the degree already.
pub fn read_courses(text: Str, listed: [Code] = [], left_out: [Text] = []) -> List<Course> {
  rows = read_rows(text, degree_columns, [:code, :title, :hours], left_out)
  keys = (listed + rows.map(row => row.optional(:code))).map(code => code_key(code))
  rows.map(row => Course {
    code: row.code(),
    title: row.required(:title),
    hours: row.hours(),
    area: row.optional(:area),
    topics: names.topics_from(row.list(:topics)),
    prerequisites: row.prerequisites(keys),
  })
}

fn read_rows(
  text: Str,
  known: [Column],
  needed: [Column],
  left_out: [Text],
  listed: [Code] = [],
) -> List<Row> {
  // No column is left out unless the adviser agreed to that.
  claim if succeeds {
    every row in result {
      every heading in row.unknown { left_out.has(heading) }
    }
  }

  Grid { has_tabs, lines } = cells.split(text)
  if lines.size < 2 {
    fail Unreadable { message: "Paste a row of headings, and then a row for each course." }
  }

  headings = lines[0].cells.map(cell => unicode.lower(names.tidy(cell)))
  missing = needed.first_where(column => not headings.any(it => it == column.name))
  if missing is some(column) and (column == :code or listed.is_empty()) {
    fail Unreadable { message: "The first row has no “{column.name}” heading." }
  }

  rows = lines[1..].map(line => {
    Line { number, cells: written } = line

    // A spreadsheet keeps each cell in its column. With commas, one too many or too few would move
    // the rest under the wrong headings, even if the last is empty.
    if not has_tabs and written.size > headings.size {
      fail problem(
        number,
        "has more cells than there are headings. Put quotes round a cell that has a comma",
      )
    }

    row = row_of(number, known, headings, written)
    if not has_tabs and written.size < headings.size {
      fail row.problem("has fewer cells than there are headings. Keep the comma for an empty one")
    }

    row
  })

  // Only a row for a course that's already listed can do without a needed column.
  if missing is some(column) {
    keys = listed.map(code => code_key(code))
    for row in rows {
      if not keys.has(code_key(row.code())) { fail cannot_add(row.number, row.code(), column) }
    }
  }

  if rows.any(row => row.unknown.any(heading => not left_out.has(heading))) {
    var unknown = List<Text>()
    for heading in headings {
      if not unknown.has(heading) and rows.any(row => row.unknown.has(heading)) {
        unknown.push(heading)
      }
    }

    fail UnknownHeadings { headings: unknown, known: known.map(column => copy column.name) }
  }

  rows
}

fn row_of(number: Int, known: [Column], headings: [Text], cells: [Text]) -> Row {
  // No cell is dropped unnoticed: each is kept under its own heading if that's a known one, and
  // otherwise its heading is noted.
  claim if succeeds {
    every at in 0..cells.size {
      cells[at].is_blank()
        or (at < headings.size
          and not names.looks_blank(headings[at])
          and if any column in known { column.name == headings[at] } {
            any column in known {
              column.name == headings[at] and result.cells.get(column) == cells[at]
            }
          } else {
            result.unknown.has(headings[at])
          })
    }
  }

  var row = Row { number, cells: Map() }
  for at, cell in cells {
    if cell.is_blank() { continue }
    heading = headings.get(at) else fail row.problem("has more cells than there are headings")
    if names.looks_blank(heading) { fail row.problem("has a cell with no heading") }
    column = known.first_where(it => it.name == heading) else {
      check_safe_to_leave_out(cell, heading, number)
      row.unknown.push(heading)
      continue
    }

    if row.cells.has(column) { fail row.problem("has two cells under “{heading}”") }
    row.cells[column] = cell
  }

  row
}

fn Row.problem(self, what: Str) -> Unreadable { problem(@number, what) }

fn Row.optional(self, column: Column) -> Text { names.tidy(@cells.get(column) else "") }

fn Row.is_filled(self, column: Column) -> Bool { not names.looks_blank(@optional(column)) }

fn Row.required(self, column: Column) -> Text {
  if not @cells.has(column) { fail @problem("has no {column.name}") }
  @optional(column)
}

fn Row.code(self) -> Code {
  code = names.tidy_code(@optional(:code))
  if code.is_empty() { fail @problem("has no code") }
  code
}

fn Row.hours(self) -> CourseHours {
  amount = Hours.read(@required(:hours)) else 0
  CourseHours.of(amount) else fail @problem("needs hours from 0.01 to 99, such as 3 or 4.5")
}

fn Row.calendar(self) -> Calendar {
  Calendar.from_name(unicode.lower(@required(:calendar)))
    else fail @problem("needs “semester” or “quarter” as its calendar")
}

// Semicolons and line breaks separate the items in a cell. A comma is part of its item.
fn Row.list(self, column: Column) -> List<Text> {
  cell = (@cells.get(column) else "").replace("\n", ";")
  cell.split(';').list().map(item => names.tidy(item)).filter(item => not item.is_empty())
}

// Commas separate these too, unless the whole item is the code of a course, whose keys are given.
fn Row.prerequisites(self, keys: [Text]) -> List<Code> {
  var codes = List<Code>()
  for item in @list(:prerequisites) {
    written: List<Str> = if keys.has(code_key(item)) { [item] } else { item.split(',').list() }
    for code in written.map(names.tidy_code) {
      if not code.is_empty() and not codes.has(code) { codes.push(code) }
    }
  }

  codes
}
