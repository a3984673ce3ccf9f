// A paste that has a ditto mark, or a comma too many, is refused rather than misread.
import test_tabs { BrowserTab, css, open_tab }
import ./helpers { answer, cell, choose, figures, has_courses, paste, questions, set_policy }

with test_tabs

// Pastes the lines, expects that to change nothing, and returns the reason that's given.
fn refusal(tab: BrowserTab, lines: Str, screen: Str = "Transcript") -> Text {
  saved = tab.stored(:local, "students")
  paste(tab, lines, screen: screen)
  expect tab.stored(:local, "students") == saved
  reason = tab.texts(css(".form-dialog .alert")).join("")
  tab.click("Cancel")
  reason
}

const ditto_in_row_3 = "Row 3 has a quote mark alone in a cell. Write out what it stands for."

test "ditto marks can't give a failed course the next row's grade" {
  set_time_limit(120s)
  tab = open_tab("/")
  set_policy(tab, credit: "C")
  answer(tab, "Grant")
  lines = "code\ttitle\tgrade / MTH 251\tCalculus\tA / MTH 252\t\"\tF / MTH 253\t\"\tB"
  expect refusal(tab, lines) == ditto_in_row_3
  expect cell(tab, "MTH 251", "Course").starts_with("MTH 251 Differential Calculus")
  expect cell(tab, "MTH 252", "Grade") == "A−"

  paste(tab, lines.replace(`"`, "Calculus"))
  tab.click("Decide")
  expect figures(tab)[..2] == ["8", "0 of 35.32"] and tab.count(css(".log .lapsed")) == 1
}

test "ditto marks can't lose a new course, on the transcript or in the degree" {
  set_time_limit(120s)
  tab = open_tab("/")
  history = "code,title,hours,calendar,term / HST 101,History I,3,semester,Fall"
    + ` / HST 102,History II,3,semester," / HST 103,History III,4,semester,"`
  expect refusal(tab, history) == ditto_in_row_3 and has_courses(tab, 12, "35.32")

  theses = "code\ttitle\thours\tarea\tprerequisites / DS 497\tThesis I\t3\tResearch\tDS 491"
    + " / DS 498\tThesis II\t3\t\"\tDS 497 / DS 499\tThesis III\t3\t\"\tDS 497"
  expect refusal(tab, theses, screen: "Degree") == ditto_in_row_3
  tab.click("Decide")
  expect figures(tab)[2] == "120 of 120"
}

test "a quoted cell with several lines is still taken" {
  set_time_limit(120s)
  tab = open_tab("/")
  paste(
    tab,
    `code,topics / CIS 162,"Classes / Inheritance / Recursion / Linked lists / Exceptions"`,
  )
  expect questions(tab).size == 10
  choose(tab, "CS 102")
  expect tab.is_visible("Every required topic is covered.")
}

const too_many_in_row_2 =
  "Row 2 has more cells than there are headings. Put quotes round a cell that has a comma."

test "a comma in a title can't overwrite a grade" {
  set_time_limit(120s)
  tab = open_tab("/")
  expect refusal(tab, "code,title,grade / SP 111,Speech, summer session,") == too_many_in_row_2
  expect cell(tab, "SP 111", "Grade") == "B"
  paste(tab, `code,title,grade / SP 111,"Speech, summer session",`)
  expect tab.is_visible("Nothing changed.")
}

test "a comma in a topic can't lose the required topics after it" {
  set_time_limit(120s)
  tab = open_tab("/")
  topics = "Line; Perspective, linear; Figure drawing; Color"
  lines = "code,title,hours,topics,area / ART 101,Drawing I,2,{topics},"
  expect refusal(tab, lines, screen: "Degree") == too_many_in_row_2
  paste(tab, lines.replace(topics, "\"{topics}\""), screen: "Degree")
  expect tab.texts(css(".course-cell")).has("ART 101 Drawing I {topics}")
  expect not questions(tab).any(entry => entry.starts_with("ART 101"))
}

test "prerequisites with a comma between them need quotes, and are then both kept" {
  set_time_limit(120s)
  tab = open_tab("/")
  start = "code,title,hours,prerequisites,area / DS 499,Thesis,3,"
  expect refusal(tab, start + "CS 101, DS 491,", screen: "Degree") == too_many_in_row_2
  expect refusal(tab, start + `"CS 101, DS 999",`, screen: "Degree")
    == "DS 499 needs DS 999, which isn't in the degree."
  paste(tab, start + `"CS 101, DS 491",`, screen: "Degree")
  expect cell(tab, "DS 499", "Prerequisites") == "CS 101, DS 491"
  tab.click("Decide")
  expect figures(tab) == ["9", "0 of 35.32", "123 of 123"]
}

test "a course whose code has a comma can still be a prerequisite" {
  set_time_limit(120s)
  tab = open_tab("/")
  paste(tab, `code,title,hours / "LAB 1,2",Laboratory,1`, screen: "Degree")
  paste(tab, `code,title,hours,prerequisites / LAB 3,Project,1,"lab 1, 2"`, screen: "Degree")
  expect cell(tab, "LAB 3", "Prerequisites") == "LAB 1,2"
}
