// The first step in reading a paste, which splits its text into rows of cells. It makes every
// judgment about quote marks, and knows nothing of headings.
//
// The csv library's reader won't do, since it takes a ditto mark for the start of a quoted cell,
// and refuses a quote mark after a space. Its wording of errors is kept.
import csv
import ./names

const byte_order_mark = "\u{feff}"

pub data Unreadable { message: Text }

pub fn problem(row_number: Int, what: Str) -> Unreadable {
  Unreadable { message: "Row {row_number} {what}." }
}

// The cells of one row, without the quotes round them. It's numbered as a spreadsheet would have
// it, so blank rows count, and line breaks inside a cell don't.
pub data Line { number: Int, cells: List<Text> }

// A spreadsheet puts tabs between its cells, and a CSV file has commas. Blank rows are left out.
pub data Grid { has_tabs: Bool, lines: List<Line> }

pub fn split(pasted: Str) -> Grid {
  // A text box has already made these changes to its line breaks.
  text = pasted.replace("\r\n", "\n").replace("\r", "\n")
  has_tabs = text.trim().cut('\n').0.has('\t')
  var reader = Reader {
    text: text.trim_prefix(byte_order_mark),
    separator: if has_tabs { '\t' } else { ',' },
  }

  var lines = List<Line>(), number = 1
  while reader.at < reader.text.size {
    cells = reader.row(number)
    if not cells.all(cell => cell.is_blank()) { lines.push(Line { number, cells }) }
    number += 1
  }

  Grid { has_tabs, lines }
}

type Reader { text: Str, separator: csv.Separator, at: Int = 0 }

// Reads a row, and passes the line break that ends it.
fn Reader.row(edit self, number: Int) -> List<Text> {
  var cells = List<Text>(), first_slip: Slip? = none
  loop {
    // Nothing after a ditto mark can be trusted, since it may have been meant to open a quote.
    written = @text[@at..@end_of_cell()]
    if names.is_ditto(written) { fail problem(number, (first_slip else :ditto).complaint) }

    if written.starts_with(`"`) {
      cell = @quoted_cell()
      if first_slip is none { first_slip = slip_in(cell, cells.size, @separator) }
      cells.push(cell)
    } else {
      // A spreadsheet leaves a quote mark inside a cell as it is, but a CSV file never has one.
      if @separator == ',' and written.has('"') { fail @malformed(:bare_quote) }
      cells.push(written)
      @at += written.size
    }

    is_last = @text.get(@at) != @separator
    @at += 1
    if is_last { break }
  }

  if first_slip is some(slip) { fail problem(number, slip.complaint) }
  cells
}

// Where the next separator or line break is, or else the end of the text.
fn Reader.end_of_cell(self) -> Int {
  @at + (@text.bytes[@at..].find_where(it => it == @separator or it == '\n') else @text.size - @at)
}

// Reads from an opening quote mark to the closing one. Between them, two stand for one.
fn Reader.quoted_cell(edit self) -> Text {
  var end = @at
  while @text.get(end) == '"' {
    end += 2 + (@text.bytes[end + 1..].find('"') else fail @malformed(:unclosed_quote))
  }

  cell = @text[@at + 1..end - 1].replace(`""`, `"`)
  @at = end
  if @end_of_cell() > end { fail @malformed(:text_after_quote) }
  cell
}

fn Reader.malformed(self, kind: csv.ErrorKind) -> Unreadable {
  error = csv.ParseError { line: @text[..@at].count("\n") + 1, kind }
  Unreadable { message: "That can't be read: {error}." }
}

// Quote marks that can be read, but probably don't mean what they say.
table Slip        | complaint: Str {
  ditto           | "has a quote mark alone in a cell. Write out what it stands for"
  closed_by_ditto | "has a quote mark that takes in the next row"
}

// A quote that was left open runs on to the next quote mark, which may be a later row's ditto. With
// commas, a ditto in another column leaves too many cells or too few, which is refused anyway.
fn slip_in(quoted: Str, column: Int, separator: csv.Separator) -> Slip? {
  if names.is_ditto(quoted) { return :ditto }

  (_, some(last_line)) = quoted.cut_last('\n') else return none
  pieces = last_line.split(separator).list()
  ends_as_a_ditto_would =
    names.looks_blank(pieces[pieces.size - 1]) and (separator == '\t' or pieces.size - 1 == column)
  if quoted.has(separator) and ends_as_a_ditto_would { :closed_by_ditto } else { none }
}

// Any other two stray quote marks also make one cell of the rows between them. That shows in a cell
// that's kept, but if its column were left out, those rows would go unseen.
pub fn check_safe_to_leave_out(cell: Str, heading: Str, row_number: Int) {
  if cell.has('\n') and cell.has('\t') {
    fail problem(row_number, "has a quote mark under “{heading}” that takes in the next row")
  }
}
