import test_tabs { BrowserTab, css, open_tab, wait }
import ../helpers { answer, figures, open_file, paste_courses, pick, question }

with test_tabs

fn start_student(tab: BrowserTab, name: Str) {
  pick(tab, "New student…")
  tab.type("Name", name)
  tab.click("Start")
}

test "a new student gets the degree and none of the verdicts, and Undo stays with its student" {
  tab = open_tab("/")
  answer(tab, "Grant")
  start_student(tab, "Jon Berg")
  expect tab.is_disabled("Undo")
  tab.click("Decide")
  expect figures(tab) == ["8", "0 of 0", "120 of 120"]
  tab.click("Add past courses")
  paste_courses(tab, "code,title,hours,calendar,topics\nEN 1,Essays,3,semester,Argument; Sources")
  tab.click("Decide")
  tab.reload()
  expect question(tab) == "Does EN 1 count as Composition?"

  pick(tab, "Maya Okafor")
  expect figures(tab) == ["6 down from 8", "4 of 35.32", "116 of 120"]
}

test "a student with no degree yet has every screen, and is told what's missing" {
  tab = open_tab("/")
  pick(tab, "New student…")
  tab.click("Start")
  expect tab.is_visible("The student needs a name.")
  tab.type("Name", "Jon Berg")
  tab.click(css("input[type=checkbox]"))
  tab.click("Start")
  paste_courses(tab, "code,title,hours,calendar\nEN 1,Essays,3,semester")
  tab.click("Statement")
  expect tab.texts(css(".totals dd")) == ["0", "0", "0", "0"]
  tab.click("Decide")
  tab.click("Add required courses")
  expect tab.is_visible("Add the courses that the degree requires.")
}

test "a saved file opens with its verdicts, and a tampered one can't gain hours" {
  tab = open_tab("/")
  answer(tab, "Grant")
  pick(tab, "Save to a file")
  saved = tab.downloads()[0].body

  other = open_tab("/", browser: "colleague")
  open_file(other, saved)
  expect figures(other) == ["6 down from 8", "4 of 35.32", "116 of 120"]
  open_file(other, saved.replace("3.33", "3.34").replace("0.67", "0.66"))
  expect figures(other)[1] == "0 of 35.32"
  expect other.is_visible("Lapsed, because MTH 253 no longer has the hours.")
  open_file(other, saved[..200])
  expect other.is_visible("That isn't a file that this page saved, or it's damaged.")
}

test "deleting asks first, and the sample comes back when nobody is left" {
  tab = open_tab("/")
  answer(tab, "Grant")
  pick(tab, "Change name or school…")
  tab.type("Name", "Maya O.")
  tab.click("Save")
  pick(tab, "Delete this student…")
  tab.click("Cancel")
  expect tab.texts(css("h1")) == ["Maya O."]
  pick(tab, "Delete this student…")
  tab.click("Delete")
  expect tab.texts(css("h1")) == ["Maya Okafor"] and figures(tab)[0] == "8"
}

test "two tabs can work on two students, and a form closes if its student is deleted" {
  (first, second) = (open_tab("/"), open_tab("/"))
  start_student(second, "Jon Berg")
  answer(first, "Grant")
  expect first.texts(css("h1")) == ["Maya Okafor"] and figures(first)[0] == "6 down from 8"

  second.click("Add a course")
  expect second.is_visible("Add a past course")
  pick(first, "Jon Berg")
  pick(first, "Delete this student…")
  first.click("Delete")
  wait(1s)
  expect not second.is_visible("Add a past course")
}
