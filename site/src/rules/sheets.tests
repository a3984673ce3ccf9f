import csv
import random
import ./columns { UnknownHeadings }

fn read_past_courses(text: Str) -> List<PastCourse> {
  read_past_rows(text).map(row => row.new_course())
}

fn problem_with(text: Str) -> Text {
  _ = read_past_courses(text) catch e {
    return match e {
      Unreadable(unreadable) => unreadable.message
      UnknownHeadings(unknown) => "asks about {unknown.headings.join(", ")}"
    }
  }

  "none"
}

test "cells from a spreadsheet are read by their headings, in any order" {
  courses = read_past_courses(
    "Title\tCode\tHours\tCalendar\tTopics\r\nCalculus, part 1\tmth 251\t4.5\tQuarter\tLimits; Sums; limits\r\n\t\t\t\t\r\nArt\tART 1\t3\tsemester"
  )
  expect courses.map(it => (it.code, it.title, it.converted(), names.list_topics(it.topics)))
    == [("MTH 251", "Calculus, part 1", 3, "Limits, Sums"), ("ART 1", "Art", 3, "")]
}

test "a degree's prerequisites are tidied, and listed once" {
  courses = read_courses("code,title,hours,prerequisites\nC 3,Third,3,c 1; C  2;C 1")
  expect courses[0].prerequisites == ["C 1", "C 2"]
}

test "topics are split at semicolons and line breaks, and not at commas" {
  courses = read_courses("code,title,hours,topics\nA,First,3,\"Rhythm, meter; Scales\r\nChords\"")
  expect courses[0].topics.map(topic => topic.name) == ["Rhythm, meter", "Scales", "Chords"]
}

type Item = plain | with_comma | with_quotes | with_accent

table spelling(item: Item) -> Str {
  :plain       => "SCALES"
  :with_comma  => "RHYTHM, METER"
  :with_quotes => "THE \"BLUES\""
  :with_accent => "ÉTUDES"
}

fn spelled(items: [Item]) -> List<Text> {
  Item.all.filter(item => items.has(item)).map(item => copy spelling(item))
}

test "what a spreadsheet writes is read back whole, whatever the order of its columns" (
  topics: List<Item>,
  prerequisites: List<Item>,
  amount: CourseHours,
  has_tabs: Bool,
  seed: Int,
) {
  var columns: List<(Text, Text)> = [
    ("Code", "MUS 1"),
    ("Title", "Theory; part 1, aural"),
    ("Hours", "{amount}"),
    ("Area", "Music"),
    ("Topics", spelled(topics).join("; ")),
    ("Prerequisites", spelled(prerequisites).join(";")),
  ]
  var rng = random.new(seed)
  rng.shuffle(edit columns)
  var sheet = csv.Writer.for_programs(if has_tabs { '\t' } else { ',' })
  sheet.write_row(columns.map(column => column.0))
  sheet.write_row(columns.map(column => column.1))

  expect read_courses(sheet.take_text(), in_degree: spelled(Item.all)) == [
    Course {
      code: "MUS 1",
      title: "Theory; part 1, aural",
      hours: amount,
      area: "Music",
      topics: spelled(topics).map(name => names.Topic(name)),
      prerequisites: spelled(prerequisites),
    },
  ]
}

test "with tabs, a quote mark inside a title is kept" {
  courses = read_courses("code\ttitle\thours\nED 210\tThe \"New\" Math\t3")
  expect courses[0].title == `The "New" Math`
}

test "with tabs, a cell that doesn't begin with a quote mark is read as written, unless it's one" (
  picks: List<u8>,
) {
  pieces: List<Text> = [`"`, `"`, " ", "a", ","]
  cell = "{each("a", " ")}{picks.map(pick => pieces[pick % pieces.size]).join("")}"
  text = "code\tarea\ttitle\thours\nA\t{cell}\t\"B \"\"C\"\"\"\t3\nD\t{cell}\tE\t3"
  if cell.trim() == `"` {
    expect read_courses(text) fails Unreadable { .. }
    return
  }

  expect read_courses(text).map(course => (course.area, course.title))
    == [(names.tidy(cell), `B "C"`), (names.tidy(cell), "E")]
}

test "a stray quote mark is refused with commas, or if its cell begins with one" {
  expect read_courses("code,title,hours\nED 210,The \"New\" Math,3") fails Unreadable { .. }
  expect read_courses("code\ttitle\thours\nED 210\t\"New Math\t3") fails Unreadable { .. }
}

test "a mistake is named with its row" {
  headings = "code,title,hours,calendar\nA,First,3,quarter\n"
  expect problem_with("") == "Paste a row of headings, and then a row for each course."
  expect problem_with("code,title,hours\nA,First,3") == "The first row has no “calendar” heading."
  expect problem_with(headings + "B,,3,quarter")
    == "Row 3 has no title, and B isn't on the transcript yet."
  expect problem_with(headings + "B,Second,3,year")
    == "Row 3 needs “semester” or “quarter” as its calendar."
  expect problem_with(headings + "B,Second,3,quarter,x")
    == "Row 3 has more cells than there are headings. Put quotes round a cell that has a comma."
  for amount in ["0", "-3", "100", "three", "2.666"] {
    expect problem_with(headings + "B,Second,{amount},quarter")
      == "Row 3 needs hours from 0.01 to 99, such as 3 or 4.5."
  }
}

test "a cell that's empty, or only looks it, gives no detail" {
  blank = each("", " ", "\u{a0}", "\u{200b}")
  text = "code,title,hours,calendar,grade,topics\na 1,{blank},{blank},{blank},{blank},{blank};"
  expect read_past_rows(text) == [PastRow { number: 2, code: "A 1" }]
}

test "only a row for a listed course can do without a column, and nothing is asked first" {
  expect read_past_rows("code,grade\na-1,B", on_transcript: ["A 1"])
    == [PastRow { number: 2, code: "A-1", grade: "B" }]
  expect read_past_rows(
    "code,title,credits,calendar\nA 1,First,3,quarter\nB 1,Second,3,quarter",
    on_transcript: ["A 1"],
  ) fails Unreadable { message: "Row 3 has no hours, and B 1 isn't on the transcript yet." }
  expect read_past_rows("title,grade\nFirst,B", on_transcript: ["A 1"]) fails Unreadable {
    message: "The first row has no “code” heading.",
  }
}

test "blank lines count toward a row's number, as they do in a spreadsheet" {
  expect problem_with("code,title,hours,calendar\n\nA,First,3,quarter\n\nB,,3,quarter")
    == "Row 5 has no title, and B isn't on the transcript yet."
}

test "each unknown heading that has a filled cell is named, once" {
  headings = "code,title,hours,calendar"
  expect problem_with("{headings},topic\nA,First,3,quarter,Limits") == "asks about topic"
  expect problem_with("{headings},prerequisites\nA,First,3,quarter,B") == "asks about prerequisites"
  expect problem_with(
    "{headings},Term,room,note,note\nA,A,3,quarter,,,x,y\nB,B,3,quarter,Fall, ,,z"
  ) == "asks about term, note"
  expect read_courses("{headings}\nA,First,3,quarter") fails UnknownHeadings { .. }
}

type Extra = term | room | instructor

test "a paste is read just when all its filled unknown columns were agreed to" (
  first: List<Extra>,
  second: List<Extra>,
  agreed: List<Extra>,
) {
  var text = "code,term,room,instructor,title,hours"
  for filled in [first, second] {
    cells = Extra.all.map(extra => if filled.has(extra) { "x" } else { "" })
    text.add("\nA,{cells.join(",")},First,3")
  }

  used = Extra.all.filter(extra => first.has(extra) or second.has(extra))
  courses = read_courses(
    text,
    left_out: agreed.map(it => copy it.name),
  ) catch UnknownHeadings(unknown) {
    expect used.any(extra => not agreed.has(extra))
    expect unknown.headings == used.map(extra => copy extra.name)
    return
  }

  expect used.all(extra => agreed.has(extra))
  expect courses == read_courses("code,title,hours\nA,First,3\nA,First,3")
}

test "a course between two ditto marks isn't left out along with their column" {
  text = "code\ttitle\thours\tterm\nA\tFirst\t3\tFall\nB\tSecond\t3\t\"\nC\tThird\t3\t\""
  expect read_courses(text, left_out: ["term"]) fails Unreadable {
    message: "Row 3 has a quote mark alone in a cell. Write out what it stands for.",
  }

  stray = "code\ttitle\thours\tterm\nA\tFirst\t3\tFall\nB\tSecond\t3\t\"x\nC\tThird\t3\tx\""
  expect read_courses(stray, left_out: ["term"]) fails Unreadable {
    message: "Row 3 has a quote mark under “term” that takes in the next row.",
  }

  two_lines = "code\ttitle\thours\tterm\nA\tFirst\t3\t\"Fall\n2025\""
  expect read_courses(two_lines, left_out: ["term"]).size == 1
}

test "whatever a left-out column holds, every course is read or the paste is refused" {
  is_first = each(true, false)
  var text = if is_first { "term\tcode\ttitle\thours" } else { "code\ttitle\thours\tterm" }
  for code in ["A", "B", "C"] {
    cell = each("", "x", `"`, `"x`, `x"`, `"x"`)
    text.add(if is_first { "\n{cell}\t{code}\tT\t3" } else { "\n{code}\tT\t3\t{cell}" })
  }

  courses = read_courses(text, left_out: ["term"]) catch Unreadable(_) { return }
  expect courses.map(course => course.code) == ["A", "B", "C"]
}

// What someone may write in a cell, and what they mean by it. A slip means nothing that can be
// read.
table Cell          | written: Str | meant: Str? {
  plain             | "x"          | "x"
  empty             | ""           | ""
  lines             | "\"x\ny\""   | "x y"
  ends_in_a_break   | "\"x\ny\n\"" | "x y"
  ends_in_a_comma   | `"x,"`       | "x,"
  quotation         | `"""x"""`    | `"x"`
  never_closed      | `"x`         | none
  ditto             | `"`          | none
  ditto_after_space | ` "`         | none
  ditto_then_space  | "\"\u{a0}"   | none
  ditto_in_quotes   | `""""`       | none
  curly_ditto       | "”"          | none
}

test "every row is read as it was meant, or the paste is refused at its first ditto mark" (
  seed: Int,
  has_tabs: Bool,
) {
  var rng = random.new(seed)
  var headings: List<Text> = ["code", "title", "hours", "area", "term", "topics"]
  rng.shuffle(edit headings)

  // A sheet has just a few kinds of cell, so that the same slip is often made twice.
  kinds: List<Cell> = [:plain, :ditto] + List.filled_by(2, _ => Cell.all[rng.below(Cell.all.size)])
  separator = if has_tabs { "\t" } else { "," }
  var text = headings.join(separator), wanted = List<Course>(), slips = List<(Int, Cell)>()
  for number in 2..=4 {
    var cells = List<Text>(), course = Course { code: "C {number}", title: "T", hours: 3 }
    for heading in headings {
      cell = kinds[if rng.below(2) == 0 { 0 } else { rng.below(kinds.size) }]
      cells.push(match heading {
        "code" => course.code
        "title" => course.title
        "hours" => "3"
        "topics" => ""
        else => {
          if cell.meant is none { slips.push((number, cell)) }
          if heading == "area" { course.area = cell.meant else "" }
          cell.written
        }
      })
    }

    text.add("\n{cells.join(separator)}")
    wanted.push(course)
  }

  courses = read_courses(text, left_out: ["term"]) catch Unreadable(unreadable) {
    (number, slip) = slips.first() else panic("a sound paste is refused: {text}")
    if slip != :never_closed {
      expect unreadable.message.starts_with("Row {number} has a quote mark alone")
    }

    return
  }

  expect courses.map(course => course.code) == wanted.map(course => course.code)

  // On one line, a ditto mark that closes a quote can't be told from a quoted cell.
  if slips.first() is not some((_, :never_closed)) { expect slips.is_empty() and courses == wanted }
}

test "a ditto mark is named by its row, after blank lines and cells of several lines" {
  text =
    "code,topics\r\n\r\nA,\"Limits\r\nSums\"\r\nB,{each(`"`, "\u{3003}", "\"\nSums\"", `",x"`)}\r\n"
  expect problem_with(text)
    == "Row 4 has a quote mark alone in a cell. Write out what it stands for."
}

test "a ditto mark can't close a quote that an earlier row left open" {
  text = "code,title,grade\nA,\"First,A\nB,\",F".replace(",", each(",", "\t"))
  expect problem_with(text) == "Row 2 has a quote mark that takes in the next row."

  courses = read_courses("code,title,hours,topics\nA,First,3,\"Rhythm, meter\nScales\n\"")
  expect courses[0].topics.map(topic => topic.name) == ["Rhythm, meter", "Scales"]
}

test "a missing heading is refused, whatever was agreed to" {
  for text in [
    "code,title,credits\nA,First,3",
    "code,title,hours,credits,\nA,First,3,3,x",
    "code,title,hours,\u{200b}\nA,First,3,x",
  ] {
    expect read_courses(text) fails Unreadable { .. }
    expect read_courses(text, left_out: ["credits", ""]) fails Unreadable { .. }
  }
}

test "a cell with no heading of its own is refused" {
  expect problem_with("code\ttitle\thours\tcalendar\t\nA\tFirst\t3\tquarter\tLimits")
    == "Row 2 has a cell with no heading."
  expect problem_with("code,title,hours,calendar,topics,topics\nA,First,3,quarter,Limits,Sums")
    == "Row 2 has two cells under “topics”."
}

test "an empty column does no harm, whatever its heading" {
  expect problem_with("code,title,hours,calendar,notes,\nA,First,3,quarter,,") == "none"
  expect problem_with("code\ttitle\thours\tcalendar\t\nA\tFirst\t3\tquarter\t\" \"") == "none"
}

test "a row that leaves out a comma is refused, so a prerequisite can't become an area" {
  headings = "code,title,hours,area,prerequisites\n"
  expect read_courses(headings + "DS 499,Thesis,3,DS 491") fails Unreadable {
    message: "Row 2 has fewer cells than there are headings. Keep the comma for an empty one.",
  }

  expect read_courses(headings + "DS 499,Thesis,3,,DS 491")[0].prerequisites == ["DS 491"]
}

test "with commas, a detail is under its own heading or its row is refused, whichever are empty" {
  var headings: List<Text> = ["title", "grade", "topics"], cells = List<Text>()
  for _ in 0..each(0..3) { headings = headings[1..] + headings[..1] }
  for _ in headings { cells.push(each("", " ", "x", "x, y", "x,", `"x, y"`)) }
  is_short = cells.all(cell => not cell.has(',')) and each(false, true)
  if is_short { _ = cells.remove(each(0..3)) }
  is_long = cells.any(cell => cell.has(',') and not cell.has('"'))

  text = "code,{headings.join(",")}\n,,,,,,\nA,{cells.join(",")}"
  rows = read_past_rows(text, on_transcript: ["A"]) catch Unreadable(unreadable) {
    expect is_short or is_long
    expect unreadable.message.starts_with(
      "Row 3 has {if is_long { "more" } else { "fewer" }} cells"
    )
    return
  }

  expect not is_short and not is_long and rows.size == 1
  for at, heading in headings {
    detail = match heading {
      "title" => rows[0].title
      "grade" => rows[0].grade
      else => rows[0].topics.map(topics => names.list_topics(topics))
    }

    expect (detail else "") == cells[at].replace(`"`, "").trim()
  }
}

test "with tabs, a row may end in empty cells that have no heading, but not in a filled one" {
  text = "code\ttitle\thours\tcalendar\nA\tFirst\t3\tquarter\t\t "
  expect problem_with(text) == "none"
  expect problem_with(text + "x") == "Row 2 has more cells than there are headings."
}

test "of a row's faults, a comma too many is named first, and any other wrong count last" {
  headings = "code,title,hours,calendar,,grade\n"
  expect problem_with(headings + "A,First,3,quarter,x,B,y").starts_with("Row 2 has more cells")
  for text in [
    headings + "A,First,3,quarter,x",
    (headings + "A,First,3,quarter,x,B,y").replace(",", "\t"),
  ] {
    expect problem_with(text) == "Row 2 has a cell with no heading."
  }
}

test "a comma stays in a prerequisite that's a course's code, in the degree or in the paste" {
  text = "code\ttitle\thours\tprerequisites\nD\tT\t3\ta,1; B, 2; C, 3\nB,2\tT\t3"
  expect read_courses(text, in_degree: ["A, 1", "A", "1"])[0].prerequisites
    == ["A,1", "B, 2", "C", "3"]
}

test "prerequisites are read back, whatever is written between them" (picks: List<u8>) {
  codes: List<Code> = ["A 1", "B 2", "C-3"]
  between: List<Text> = [", ", ",", "; ", "\n", " ,, "]
  var cell = "", wanted = List<Code>()
  for pick in picks {
    code = codes[pick % codes.size]
    cell.add(if cell.is_empty() { code } else { between[pick % between.size] + code })
    if not wanted.has(code) { wanted.push(code) }
  }

  expect read_courses("code,title,hours,prerequisites\nD,T,3,\"{cell}\"")[0].prerequisites == wanted
}

test "no text makes it panic" (text: Text) {
  _ = problem_with(text)
  _ = problem_with("code,title,hours,calendar,topics\n{text}")
}
