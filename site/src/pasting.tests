// Pasting courses on Transcript and on Degree. rules/sheets.tests tries many more sheets.
import test_tabs { BrowserTab, css, open_tab, wait }
import ./helpers {
  answer, cell, choose, decide, excuse, figures, has_courses, paste, paste_courses, pick, question,
  questions, row, set_policy,
}
import ./views/paste_form { Target }

with test_tabs

// Pastes the lines, expects that to change nothing, and returns the reason that's given.
fn refusal(tab: BrowserTab, lines: Str, screen: Str = "Transcript") -> Text {
  saved = tab.stored(:local, "students")
  paste(tab, lines, screen: screen)
  expect tab.stored(:local, "students") == saved
  reason = tab.texts(css(".form-dialog .alert")).join("")
  tab.click("Cancel")
  reason
}

// The dialog

test "the dialogs' own examples can be pasted, and match each other" {
  tab = open_tab("/?screen=transcript")
  paste_courses(tab, Target.transcript.example)
  expect tab.is_visible("Added 1 course.")
  tab.click("Degree")
  paste_courses(tab, Target.degree.example)
  tab.click("Decide")
  choose(tab, "BIO 101")
  expect question(tab) == "Does BI 211 count as Biology I?"
}

test "only the transcript's dialog speaks of updating" {
  screen = each("transcript", "degree")
  tab = open_tab("/?screen={screen}")
  tab.click("Paste courses")
  expect tab.has_text(css("dialog"), "updates that course") == (screen == "transcript")
  expect tab.is_visible(if screen == "transcript" { "Add or update" } else { "Add these" })
}

test "if any row is wrong, none is added, and the text stays to be corrected" {
  tab = open_tab("/?screen=transcript")
  rows = "code,title,hours,calendar\nBI 1,Biology,3,quarter\nwr 121,Writing,3,quarter\nWR121,,,"
  paste_courses(tab, rows)
  expect tab.is_visible("WR 121 is in these rows twice.") and tab.value("Rows") == rows
  tab.click("Cancel")

  tab.click("Degree")
  paste_courses(tab, "code,title,hours,prerequisites\nB 2,Biology,3,B 1")
  expect tab.is_visible("B 2 needs B 1, which isn't in the degree.")
  tab.click("Cancel")
  expect tab.is_disabled("Undo")
}

test "a paste that has two faults is always refused for the same one" {
  set_time_limit(120s)
  tab = open_tab("/")
  expect refusal(tab, `code,title,grade / SP 111,Speech, summer session, / WR 121,",A`)
    == ditto_in_row_3
  expect refusal(tab, "code,title,room / WR 121,Writing,12 / HST 101,History,14")
    == "Row 3 has no hours, and HST 101 isn't on the transcript yet."
  expect tab.count(css("dialog")) == 0
  expect refusal(tab, "code,title / CS 101,Programming", screen: "Degree")
    == "The first row has no “hours” heading."
}

// Updating the courses that are already on the transcript

test "a final grade brings a question back, and leaves the course's other details" {
  set_time_limit(120s)
  tab = open_tab("/")
  set_policy(tab, credit: "C")
  expect questions(tab).size == 10
  paste(tab, "code,grade / PHL 202,B")
  expect tab.is_visible("Added no courses. Updated PHL 202.")
  for _ in 0..2 {
    expect questions(tab).size == 11
    tab.click("Transcript")
    expect row(tab, "PHL 202")[..3]
      == ["PHL 202 Ethics, summer session Moral theories, Justice, Bioethics", "B", "3"]
    expect has_courses(tab, 12, "35.32")
    tab.reload()
  }
}

test "a paste adds and updates as one step, and a second time changes nothing" {
  set_time_limit(120s)
  tab = open_tab("/")
  lines = "code,title,hours,calendar,grade / HST 101,History,3,semester,A"
    + " / art-131,Drawing I,4.5,quarter, / WR 121,Academic Writing,4.5,quarter,A−"
  paste(tab, lines)
  expect tab.is_visible("Added 1 course. Updated ART 131.") and has_courses(tab, 13, "39.32")
  expect tab.texts(css(".course-cell b"))[9..] == ["ART 131", "SP 111", "PHL 202", "HST 101"]
  expect row(tab, "ART 131")[..3]
    == ["ART 131 Drawing I Line, Perspective, Still life", "A", "3 4.5 quarter"]
  tab.click("Undo")
  expect has_courses(tab, 12, "35.32") and tab.is_disabled("Undo")
  tab.click("Redo")
  saved = tab.stored(:local, "students")
  paste(tab, lines)
  expect tab.is_visible("Nothing changed.") and tab.stored(:local, "students") == saved
  tab.click("Undo")
  expect has_courses(tab, 12, "35.32")
}

test "a pasted grade makes a grant lapse, and another brings it back with its note" {
  set_time_limit(120s)
  tab = open_tab("/")
  set_policy(tab, grant: "B")
  tab.type("Note", "Syllabus seen.")
  answer(tab, "Grant")
  expect figures(tab)[..2] == ["6 down from 8", "4 of 35.32"]

  paste(tab, "code,grade / MTH 253,C")
  expect tab.has_text(css(".toasts"), "The verdict on MTH 252 + MTH 253 has lapsed")
  tab.click("Decide")
  expect figures(tab)[..2] == ["8", "0 of 35.32"]

  paste(tab, "code,grade / MTH 253,A")
  expect tab.is_visible("The verdict on MTH 252 + MTH 253 holds again.")
  tab.click("Decide")
  expect figures(tab)[..2] == ["6 down from 8", "4 of 35.32"]
  expect tab.has_text(css(".log"), "Syllabus seen.")
}

test "the page tells of every verdict that a paste brings back, however many" {
  set_time_limit(120s)
  tab = open_tab("/")
  set_policy(tab, credit: "C")
  for code in ["CS 101", "CS 102", "ENGL 101", "COMM 110"] { decide(tab, code, "Grant") }
  parts = ["CIS 161", "CIS 162", "WR 121", "SP 111"]
  for (grade, news) in [("I", "has lapsed"), ("A", "holds again")] {
    wait(10s)
    paste(tab, "code,grade / {parts.map(part => "{part},{grade}").join(" / ")}")
    shown = tab.screen()
    for part in parts { expect shown.contains("The verdict on {part} {news}") }
    expect tab.is_visible("Added no courses. Updated CIS 161, CIS 162, WR 121 and SP 111.")
  }
}

test "an updated course keeps its exception until its grade changes, and stays set aside" {
  set_time_limit(120s)
  tab = open_tab("/")
  set_policy(tab, credit: "C")
  excuse(tab, "PHL 202", "Petition approved")
  tab.click("Accept ART 131")
  before = questions(tab)
  paste(tab, "code,title / PHL 202,Ethics / ART 131,Life Drawing")
  expect tab.is_visible("Added no courses. Updated ART 131 and PHL 202.")
  expect cell(tab, "PHL 202", "Course").starts_with("PHL 202 Ethics Moral")
  expect cell(tab, "ART 131", "Course").starts_with("ART 131 Life Drawing Line")
  ended = "The exception for PHL 202 has ended, because its grade has changed."
  expect not tab.is_visible(ended)
  expect before.size == 10 and questions(tab) == before

  paste(tab, "code,grade / PHL 202,D")
  expect tab.is_visible(ended) and questions(tab).size == 9
}

test "pasted topics replace the whole list, and a note that was typed stays" {
  set_time_limit(120s)
  tab = open_tab("/")
  choose(tab, "CS 102")
  tab.type("Note", "Ask for the syllabus.")
  paste(tab, "code,topics / CIS 162,Classes; Inheritance; Recursion; Linked lists; Exceptions")
  expect cell(tab, "CIS 162", "Course")
    == "CIS 162 Objects and Data Classes, Inheritance, Recursion, Linked lists, Exceptions"
  expect questions(tab).size == 10 and not tab.texts(css(".entry b")).has("CS 201")
  choose(tab, "CS 102")
  expect tab.is_visible("Every required topic is covered.")
  expect tab.value("Note") == "Ask for the syllabus."
}

test "a refused paste updates nothing, and the degree's courses aren't updated" {
  set_time_limit(120s)
  tab = open_tab("/")
  paste(tab, "code,grade / PHL 202,B / HST 101,A")
  expect tab.is_visible("Row 3 has no title, and HST 101 isn't on the transcript yet.")
  tab.click("Cancel")
  paste(tab, "code,hours,grade / PHL 202,3,B / ART 131,0,A")
  expect tab.is_visible("Row 3 needs hours from 0.01 to 99, such as 3 or 4.5.")
  tab.click("Cancel")
  expect cell(tab, "PHL 202", "Grade") == "C−"

  tab.click("Degree")
  paste_courses(tab, "code,title,hours\nMATH 141,Calculus,5")
  expect tab.is_visible("MATH 141 is already in the degree.")
  expect tab.stored(:local, "students") is none
}

// Unknown headings

test "a misspelled heading is named, so its prerequisite isn't lost" {
  tab = open_tab("/?screen=degree")
  paste_courses(tab, "code,title,hours,prerequisite\nDS 499,Thesis,3,DS 491")
  expect tab.is_visible(
    "Nothing under “prerequisite” would be kept. The page knows these headings: code, title, hours, area, prerequisites, topics."
  )
  tab.click("Back to the text")
  tab.type("Rows", "code,title,hours,prerequisites\nDS 499,Thesis,3,DS 491")
  tab.click("Add these")
  tab.click("Decide")
  expect figures(tab) == ["9", "0 of 35.32", "123 of 123"]
}

const registrars_sheet =
  "code,title,hours,calendar,term,instructor\nED 210,Teaching,3,semester,Fall 2025,Staff"

fn asks_about(tab: BrowserTab, headings: Str) -> Bool {
  tab.has_text(css("body"), "Nothing under {headings} would be kept.")
}

test "unknown columns are named, and nothing is added until the adviser goes on" {
  (separator, title) = each((",", "Teaching"), ("\t", `The "New" Math`))
  tab = open_tab("/?screen=transcript")
  paste_courses(tab, registrars_sheet.replace(",", separator).replace("Teaching", title))
  expect asks_about(tab, "“term” and “instructor”") and tab.stored(:local, "students") is none
  tab.click("Use the rest")
  expect tab.is_visible("Maya Okafor has 13 past courses, worth 38.32 hours here.")
  expect tab.texts(css(".course-cell")).has("ED 210 {title}") and tab.count(css("dialog")) == 0
}

test "she's asked afresh whether she went back, or went on and was refused" {
  tab = open_tab("/?screen=transcript")
  repeated = registrars_sheet + "\nED210,Teaching,3,semester,,"
  paste_courses(tab, repeated)
  choice = each("Back to the text", "Use the rest")
  tab.click(choice)
  expect tab.value("Rows") == repeated
  expect tab.is_visible("ED 210 would be on the transcript twice.") == (choice == "Use the rest")
  tab.type("Rows", registrars_sheet)
  tab.click("Add or update")
  expect asks_about(tab, "“term” and “instructor”") and tab.stored(:local, "students") is none
}

test "a second press of Enter doesn't agree for her" {
  tab = open_tab("/?screen=transcript")
  paste_courses(tab, registrars_sheet)
  tab.press("enter")
  expect tab.value("Rows") == registrars_sheet and tab.stored(:local, "students") is none
}

test "the question goes if another tab deletes its student" {
  (first, second) = (open_tab("/?screen=transcript"), open_tab("/"))
  paste_courses(first, registrars_sheet)
  pick(second, "Delete this student…")
  second.click("Delete")
  wait(1s)
  expect first.count(css("dialog")) == 0
}

test "an update waits for the answer about unknown columns, and keeps another tab's change" {
  set_time_limit(120s)
  (first, second) = (open_tab("/"), open_tab("/"))
  paste(first, "code,grade,term / PHL 202,B,Fall")
  expect first.stored(:local, "students") is none
  paste(second, "code,title,topics / PHL 202,Ethics,Justice")
  wait(1s)
  first.click("Use the rest")
  expect row(first, "PHL 202")[..3] == ["PHL 202 Ethics Justice", "B", "3"]
}

// Quote marks and commas

const ditto_in_row_3 = "Row 3 has a quote mark alone in a cell. Write out what it stands for."

test "ditto marks can't give a failed course the next row's grade" {
  set_time_limit(120s)
  tab = open_tab("/")
  set_policy(tab, credit: "C")
  answer(tab, "Grant")
  lines = "code\ttitle\tgrade / MTH 251\tCalculus\tA / MTH 252\t\"\tF / MTH 253\t\"\tB"
  expect refusal(tab, lines) == ditto_in_row_3
  expect cell(tab, "MTH 251", "Course").starts_with("MTH 251 Differential Calculus")
  expect cell(tab, "MTH 252", "Grade") == "A−"

  paste(tab, lines.replace(`"`, "Calculus"))
  tab.click("Decide")
  expect figures(tab)[..2] == ["8", "0 of 35.32"] and tab.count(css(".log .lapsed")) == 1
}

test "ditto marks can't lose a new course, on the transcript or in the degree" {
  set_time_limit(120s)
  tab = open_tab("/")
  history = "code,title,hours,calendar,term / HST 101,History I,3,semester,Fall"
    + ` / HST 102,History II,3,semester," / HST 103,History III,4,semester,"`
  expect refusal(tab, history) == ditto_in_row_3 and has_courses(tab, 12, "35.32")

  theses = "code\ttitle\thours\tarea\tprerequisites / DS 497\tThesis I\t3\tResearch\tDS 491"
    + " / DS 498\tThesis II\t3\t\"\tDS 497 / DS 499\tThesis III\t3\t\"\tDS 497"
  expect refusal(tab, theses, screen: "Degree") == ditto_in_row_3
  tab.click("Decide")
  expect figures(tab)[2] == "120 of 120"
}

test "a quoted cell with several lines is still taken" {
  set_time_limit(120s)
  tab = open_tab("/")
  paste(
    tab,
    `code,topics / CIS 162,"Classes / Inheritance / Recursion / Linked lists / Exceptions"`,
  )
  expect questions(tab).size == 10
  choose(tab, "CS 102")
  expect tab.is_visible("Every required topic is covered.")
}

test "with tabs, quote marks inside a cell are kept, and a row may end in empty cells" {
  set_time_limit(120s)
  tab = open_tab("/")
  paste(tab, "code\ttitle\tgrade / ART 131\t \"Life\" Drawing, 12\" paper\tB\t\t")
  expect row(tab, "ART 131")[..2]
    == [`ART 131 "Life" Drawing, 12" paper Line, Perspective, Still life`, "B"]
  expect refusal(tab, "code\ttitle\tgrade / ART 131\tDrawing\tB\tx")
    == "Row 2 has more cells than there are headings."
}

const too_many_in_row_2 =
  "Row 2 has more cells than there are headings. Put quotes round a cell that has a comma."

test "a comma in a title can't overwrite a grade" {
  set_time_limit(120s)
  tab = open_tab("/")
  expect refusal(tab, "code,title,grade / SP 111,Speech, summer session,") == too_many_in_row_2
  expect cell(tab, "SP 111", "Grade") == "B"
  paste(tab, `code,title,grade / SP 111,"Speech, summer session",`)
  expect tab.is_visible("Nothing changed.")
}

test "a comma in a topic can't lose the required topics after it" {
  set_time_limit(120s)
  tab = open_tab("/")
  topics = "Line; Perspective, linear; Figure drawing; Color"
  lines = "code,title,hours,topics,area / ART 101,Drawing I,2,{topics},"
  expect refusal(tab, lines, screen: "Degree") == too_many_in_row_2
  paste(tab, lines.replace(topics, "\"{topics}\""), screen: "Degree")
  expect tab.texts(css(".course-cell")).has("ART 101 Drawing I {topics}")
  expect not questions(tab).any(entry => entry.starts_with("ART 101"))
}

test "prerequisites with a comma between them need quotes, and are then both kept" {
  set_time_limit(120s)
  tab = open_tab("/")
  start = "code,title,hours,prerequisites,area / DS 499,Thesis,3,"
  expect refusal(tab, start + "CS 101, DS 491,", screen: "Degree") == too_many_in_row_2
  expect refusal(tab, start + `"CS 101, DS 999",`, screen: "Degree")
    == "DS 499 needs DS 999, which isn't in the degree."
  paste(tab, start + `"CS 101, DS 491",`, screen: "Degree")
  expect cell(tab, "DS 499", "Prerequisites") == "CS 101, DS 491"
  tab.click("Decide")
  expect figures(tab) == ["9", "0 of 35.32", "123 of 123"]
}

test "a course whose code has a comma can still be a prerequisite" {
  set_time_limit(120s)
  tab = open_tab("/")
  paste(tab, `code,title,hours / "LAB 1,2",Laboratory,1`, screen: "Degree")
  paste(tab, `code,title,hours,prerequisites / LAB 3,Project,1,"lab 1, 2"`, screen: "Degree")
  expect cell(tab, "LAB 3", "Prerequisites") == "LAB 1,2"
}
