// A pasted transcript updates the courses that are already there.
import test_tabs { css, open_tab, wait }
import ./helpers {
  answer, cell, choose, decide, excuse, figures, has_courses, paste, paste_courses, questions, row,
  set_policy,
}

with test_tabs

test "a final grade brings a question back, and leaves the course's other details" {
  set_time_limit(120s)
  tab = open_tab("/")
  set_policy(tab, credit: "C")
  expect questions(tab).size == 10
  paste(tab, "code,grade / PHL 202,B")
  expect tab.is_visible("Added no courses. Updated PHL 202.")
  for _ in 0..2 {
    expect questions(tab).size == 11
    tab.click("Transcript")
    expect row(tab, "PHL 202")[..3]
      == ["PHL 202 Ethics, summer session Moral theories, Justice, Bioethics", "B", "3"]
    expect has_courses(tab, 12, "35.32")
    tab.reload()
  }
}

test "a paste adds and updates as one step, and a second time changes nothing" {
  set_time_limit(120s)
  tab = open_tab("/")
  lines = "code,title,hours,calendar,grade / HST 101,History,3,semester,A"
    + " / art-131,Drawing I,4.5,quarter, / WR 121,Academic Writing,4.5,quarter,A−"
  paste(tab, lines)
  expect tab.is_visible("Added 1 course. Updated ART 131.") and has_courses(tab, 13, "39.32")
  expect tab.texts(css(".course-cell b"))[9..] == ["ART 131", "SP 111", "PHL 202", "HST 101"]
  expect row(tab, "ART 131")[..3]
    == ["ART 131 Drawing I Line, Perspective, Still life", "A", "3 4.5 quarter"]
  tab.click("Undo")
  expect has_courses(tab, 12, "35.32") and tab.is_disabled("Undo")
  tab.click("Redo")
  saved = tab.stored(:local, "students")
  paste(tab, lines)
  expect tab.is_visible("Nothing changed.") and tab.stored(:local, "students") == saved
  tab.click("Undo")
  expect has_courses(tab, 12, "35.32")
}

test "a pasted grade makes a grant lapse, and another brings it back with its note" {
  set_time_limit(120s)
  tab = open_tab("/")
  set_policy(tab, grant: "B")
  tab.type("Note", "Syllabus seen.")
  answer(tab, "Grant")
  expect figures(tab)[..2] == ["6 down from 8", "4 of 35.32"]

  paste(tab, "code,grade / MTH 253,C")
  expect tab.has_text(css(".toasts"), "The verdict on MTH 252 + MTH 253 has lapsed")
  tab.click("Decide")
  expect figures(tab)[..2] == ["8", "0 of 35.32"]

  paste(tab, "code,grade / MTH 253,A")
  expect tab.is_visible("The verdict on MTH 252 + MTH 253 holds again.")
  tab.click("Decide")
  expect figures(tab)[..2] == ["6 down from 8", "4 of 35.32"]
  expect tab.has_text(css(".log"), "Syllabus seen.")
}

test "the page tells of every verdict that a paste brings back, however many" {
  set_time_limit(120s)
  tab = open_tab("/")
  set_policy(tab, credit: "C")
  for code in ["CS 101", "CS 102", "ENGL 101", "COMM 110"] { decide(tab, code, "Grant") }
  parts = ["CIS 161", "CIS 162", "WR 121", "SP 111"]
  for (grade, news) in [("I", "has lapsed"), ("A", "holds again")] {
    wait(10s)
    paste(tab, "code,grade / {parts.map(part => "{part},{grade}").join(" / ")}")
    shown = tab.screen()
    for part in parts { expect shown.contains("The verdict on {part} {news}") }
    expect tab.is_visible("Added no courses. Updated CIS 161, CIS 162, WR 121 and SP 111.")
  }
}

test "an updated course keeps its exception until its grade changes, and stays set aside" {
  set_time_limit(120s)
  tab = open_tab("/")
  set_policy(tab, credit: "C")
  excuse(tab, "PHL 202", "Petition approved")
  tab.click("Accept ART 131")
  before = questions(tab)
  paste(tab, "code,title / PHL 202,Ethics / ART 131,Life Drawing")
  expect tab.is_visible("Added no courses. Updated ART 131 and PHL 202.")
  expect cell(tab, "PHL 202", "Course").starts_with("PHL 202 Ethics Moral")
  expect cell(tab, "ART 131", "Course").starts_with("ART 131 Life Drawing Line")
  ended = "The exception for PHL 202 has ended, because its grade has changed."
  expect not tab.is_visible(ended)
  expect before.size == 10 and questions(tab) == before

  paste(tab, "code,grade / PHL 202,D")
  expect tab.is_visible(ended) and questions(tab).size == 9
}

test "pasted topics replace the whole list, and a note that was typed stays" {
  set_time_limit(120s)
  tab = open_tab("/")
  choose(tab, "CS 102")
  tab.type("Note", "Ask for the syllabus.")
  paste(tab, "code,topics / CIS 162,Classes; Inheritance; Recursion; Linked lists; Exceptions")
  expect cell(tab, "CIS 162", "Course")
    == "CIS 162 Objects and Data Classes, Inheritance, Recursion, Linked lists, Exceptions"
  expect questions(tab).size == 10 and not tab.texts(css(".entry b")).has("CS 201")
  choose(tab, "CS 102")
  expect tab.is_visible("Every required topic is covered.")
  expect tab.value("Note") == "Ask for the syllabus."
}

test "a refused paste updates nothing, and the degree's courses aren't updated" {
  set_time_limit(120s)
  tab = open_tab("/")
  paste(tab, "code,grade / PHL 202,B / HST 101,A")
  expect tab.is_visible("Row 3 has no title, and HST 101 isn't on the transcript yet.")
  tab.click("Cancel")
  paste(tab, "code,hours,grade / PHL 202,3,B / ART 131,0,A")
  expect tab.is_visible("Row 3 needs hours from 0.01 to 99, such as 3 or 4.5.")
  tab.click("Cancel")
  expect cell(tab, "PHL 202", "Grade") == "C−"

  tab.click("Degree")
  paste_courses(tab, "code,title,hours\nMATH 141,Calculus,5")
  expect tab.is_visible("MATH 141 is already in the degree.")
  expect tab.stored(:local, "students") is none
}

test "only the transcript's dialog speaks of updating" {
  screen = each("transcript", "degree")
  tab = open_tab("/?screen={screen}")
  tab.click("Paste courses")
  expect tab.has_text(css("dialog"), "updates that course") == (screen == "transcript")
  expect tab.is_visible(if screen == "transcript" { "Add or update" } else { "Add these" })
}

test "an update waits for the answer about unknown columns, and keeps another tab's change" {
  set_time_limit(120s)
  (first, second) = (open_tab("/"), open_tab("/"))
  paste(first, "code,grade,term / PHL 202,B,Fall")
  expect first.stored(:local, "students") is none
  paste(second, "code,title,topics / PHL 202,Ethics,Justice")
  wait(1s)
  first.click("Use the rest")
  expect row(first, "PHL 202")[..3] == ["PHL 202 Ethics Justice", "B", "3"]
}
