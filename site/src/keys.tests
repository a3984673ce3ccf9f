import json
import test_tabs { css, open_tab, wait }
import ./helpers { choose, figures, paste_courses, pick, question }
import ./rules/degree { Degree }
import ./rules/transcript { Transcript }
import ./sample

with test_tabs

test "a key shows a match's gaps before its verdict" {
  tab = open_tab("/")
  tab.press("g")
  expect tab.has_text(css("dialog"), "Required, but not covered: Polar coordinates")
  tab.click("Cancel")
  expect figures(tab)[0] == "8"
  tab.press("g")
  tab.click(css("dialog button", text: "Grant"))
  expect figures(tab)[0] == "6 down from 8"
  tab.press("ctrl+z")
  expect figures(tab)[0] == "8"
}

test "keys move through the queue, and a note waits with its own question" {
  tab = open_tab("/")
  tab.press("k")
  tab.press("j")
  expect question(tab) == "Does MTH 251 + MTH 252 count as Calculus I?"
  tab.type("Note", "Too old")
  tab.press_in("Note", "r")
  choose(tab, "CS 101")
  expect tab.value("Note") == ""
  choose(tab, "MATH 141")
  tab.type("Note", "Too old")
  choose(tab, "CS 101")
  choose(tab, "MATH 141")
  tab.press("r")
  expect tab.texts(css(".log p")) == ["Refused MTH 251 + MTH 252 as MATH 141 Too old"]
  expect tab.is_focused(css("#question"))
}

test "a key that's held down gives one verdict" {
  tab = open_tab("/")
  choose(tab, "ENGL 101")
  tab.key_down("r")
  wait(1s)
  tab.key_repeat("r")
  wait(1s)
  tab.key_up("r")
  expect tab.count(css(".log li")) == 1 and tab.count(css("dialog")) == 0
}

test "no key grants leftover hours, or gives a verdict from another screen" {
  tab = open_tab("/")
  choose(tab, "ART 131")
  tab.press("g")
  wait(1s)
  tab.click("Statement")
  tab.press("c")
  expect tab.is_disabled("Undo")
  tab.press("?")
  expect tab.is_visible("Next question")
}

test "typing to find an item in a menu gives no verdict" {
  tab = open_tab("/")
  choose(tab, "CS 101")
  tab.click("Students")
  tab.press("c")
  tab.press("g")
  expect tab.is_disabled("Undo")
}

test "a verdict is turned away if another tab adds a gap while its own are being confirmed" {
  (first, second) = (open_tab("/"), open_tab("/?screen=degree"))
  first.press("g")
  second.click("Edit MATH 142")
  second.type("Required topics", "Arc length")
  second.click("Save")
  wait(1s)
  first.click(css("dialog button", text: "Grant"))
  expect first.is_visible("That question has changed. Please look at it again.")
  expect figures(first)[1] == "0 of 35.32"
  expect first.texts(css(".gaps b")) == ["Polar coordinates, Arc length"]
}

test "a key writes off no hours while the degree is empty, and so no question shows" {
  tab = open_tab("/")
  pick(tab, "New student…")
  tab.type("Name", "Jon Berg")
  tab.click(css("input[type=checkbox]"))
  tab.click("Start")
  paste_courses(tab, "code,title,hours,calendar\nEN 1,Essays,3,semester")
  tab.click("Decide")
  expect tab.is_visible("The degree has no courses yet")
  tab.press("r")
  expect tab.texts(css(".log p")).is_empty()
}

test "a verdict that's being confirmed doesn't pass to another student" {
  (first, second) = (open_tab("/"), open_tab("/"))
  first.press("g")
  pick(second, "Delete this student…")
  second.click("Delete")
  wait(1s)
  first.click(css("dialog button", text: "Grant"))
  expect figures(first)[1] == "0 of 35.32"
}

test "whatever a student's file lacks, a key gives a verdict just when its button shows" {
  var file = sample.casefile()
  if each(true, false) { file.transcript = Transcript() }
  if each(true, false) { file.degree = Degree("New degree", 30) }
  (key, button) = each(("g", "Grant"), ("c", "General credit"), ("r", "Refuse"))
  tab = open_tab("/")
  tab.store(
    :local,
    "students",
    "\{\"folders\":[\{\"id\":1,\"file\":{json.encode(file)}}],\"next_id\":2,\"last_opened\":1}",
  )
  tab.reload()
  is_asked = tab.is_visible(button)
  expect is_asked == not (file.transcript.courses.is_empty() or file.degree.courses.is_empty())

  tab.press(key)
  if tab.count(css("dialog")) > 0 { tab.click(css("dialog button", text: button)) }
  expect tab.count(css(".log li")) == if is_asked { 1 } else { 0 }
}
