// The second step in reading a paste, which puts each cell under its heading. The first row names
// the columns, which may be in any order.
import unicode
import ./cells { Grid, Line, Unreadable, check_safe_to_leave_out, problem }
import ./names

pub type Column = code | title | hours | calendar | grade | area | topics | prerequisites

// The paste has cells under these headings, and the adviser hasn't agreed to leave them all out.
pub data UnknownHeadings { headings: List<Text>, known: List<Text> }

// A row's filled cells. `unknown` has the headings of those that are in no known column.
pub type Row { pub readonly number: Int, cells: Map<Column, Text>, unknown: List<Text> = [] }

pub type Sheet { known: List<Column>, headings: List<Text>, rows: List<Row> }

// The `needed` columns are those that no row could do without.
pub fn Sheet.of(grid: Grid, known: [Column], needed: [Column]) -> Sheet {
  if grid.lines.size < 2 {
    fail Unreadable { message: "Paste a row of headings, and then a row for each course." }
  }

  headings = grid.lines[0].cells.map(cell => unicode.lower(names.tidy(cell)))
  var sheet = Sheet { known, headings, rows: [] }
  if sheet.first_missing(needed) is some(column) {
    fail Unreadable { message: "The first row has no “{column.name}” heading." }
  }

  sheet.rows = grid.lines[1..].map(line => row_of(line, known, headings, grid.has_tabs))
  sheet
}

pub fn Sheet.first_missing(self, wanted: [Column]) -> Column? {
  wanted.first_where(column => not @headings.any(heading => heading == column.name))
}

pub fn Sheet.first_row_where<E>(self, is_wanted: fn(Row) -> Bool fails E) -> Row? fails E {
  @rows.first_where(is_wanted)
}

// Returns the rows, if all their unknown headings are among those to be left out.
pub fn Sheet.rows_without(self, left_out: [Text]) -> List<Row> {
  // No column is left out unless the adviser agreed to that.
  claim if succeeds {
    every row in result {
      every heading in row.unknown { left_out.has(heading) }
    }
  }

  claim if succeeds { result == @rows }

  if @rows.any(row => row.unknown.any(heading => not left_out.has(heading))) {
    fail UnknownHeadings { headings: @unknown_headings(), known: @known.map(it => copy it.name) }
  }

  @rows
}

fn Sheet.unknown_headings(self) -> List<Text> {
  var unknown = List<Text>()
  for heading in @headings {
    if not unknown.has(heading) and @rows.any(row => row.unknown.has(heading)) {
      unknown.push(heading)
    }
  }

  unknown
}

fn row_of(line: Line, known: [Column], headings: [Text], has_tabs: Bool) -> Row {
  // No cell is dropped unnoticed: each is kept under its own heading if that's a known one, and
  // otherwise its heading is noted.
  claim if succeeds {
    every at, cell in line.cells {
      cell.is_blank()
        or (at < headings.size
          and not names.looks_blank(headings[at])
          and if any column in known { column.name == headings[at] } {
            any column in known {
              column.name == headings[at] and result.cells.get(column) == cell
            }
          } else {
            result.unknown.has(headings[at])
          })
    }
  }

  // A comma too many is named first, since it may be the cause of the row's other faults.
  var row = Row { number: line.number, cells: Map() }
  misfit = misfit_of(line.cells, headings.size, has_tabs)
  if misfit == :comma_too_many { fail row.problem(Misfit.comma_too_many.complaint) }

  for at, cell in line.cells {
    if at >= headings.size or cell.is_blank() { continue }
    heading = headings[at]
    if names.looks_blank(heading) { fail row.problem("has a cell with no heading") }
    column = known.first_where(it => it.name == heading) else {
      check_safe_to_leave_out(cell, heading, line.number)
      row.unknown.push(heading)
      continue
    }

    if row.cells.has(column) { fail row.problem("has two cells under “{heading}”") }
    row.cells[column] = cell
  }

  if misfit is some(other) { fail row.problem(other.complaint) }
  row
}

// How a row's cells can fail to line up with the headings.
table Misfit          | complaint: Str {
  comma_too_many      | "has more cells than there are headings. Put quotes round a cell that has a comma"
  comma_too_few       | "has fewer cells than there are headings. Keep the comma for an empty one"
  beyond_the_headings | "has more cells than there are headings"
}

// A spreadsheet keeps each cell in its column. With commas, one too many or too few would move the
// rest under the wrong headings, even if the last is empty.
fn misfit_of(written: [Text], width: Size, has_tabs: Bool) -> Misfit? {
  if written.size > width {
    if not has_tabs { return :comma_too_many }
    if not written[width..].all(cell => cell.is_blank()) { return :beyond_the_headings }
  }

  if written.size < width and not has_tabs { :comma_too_few } else { none }
}

pub fn Row.problem(self, what: Str) -> Unreadable { problem(@number, what) }

pub fn Row.optional(self, column: Column) -> Text { names.tidy(@cells.get(column) else "") }

pub fn Row.is_filled(self, column: Column) -> Bool { not names.looks_blank(@optional(column)) }

pub fn Row.required(self, column: Column) -> Text {
  if not @cells.has(column) { fail @problem("has no {column.name}") }
  @optional(column)
}

// Semicolons and line breaks separate the items in a cell. A comma is part of its item.
pub fn Row.list(self, column: Column) -> List<Text> {
  cell = (@cells.get(column) else "").replace("\n", ";")
  cell.split(';').list().map(item => names.tidy(item)).filter(item => not item.is_empty())
}
