import test_tabs { BrowserTab, css, open_tab, wait }
import ../helpers { answer, choose, decide, figures, question }

with test_tabs

fn log(tab: BrowserTab) -> List<Text> { tab.texts(css(".log p")) }

test "reopening a verdict gives back its hours and asks its question again" {
  tab = open_tab("/")
  choose(tab, "ENGL 101")
  tab.type("Note", " Portfolio seen ")
  answer(tab, "Grant")
  decide(tab, "COMM 110", "Refuse")
  expect log(tab) == ["Refused SP 111 as COMM 110", "Granted ENGL 101 from WR 121 Portfolio seen"]

  tab.click("Reopen: Granted ENGL 101 from WR 121")
  expect figures(tab) == ["8", "0 of 35.32", "120 of 120"]
  expect question(tab) == "Does WR 121 count as Composition?"
}

test "reopening a match whose hours have gone elsewhere says so" {
  tab = open_tab("/")
  decide(tab, "COMM 110", "Refuse")
  decide(tab, "SP 111", "General credit")
  tab.click("Reopen: Refused SP 111 as COMM 110")
  expect tab.is_visible("Taken back. Another match or verdict now has its course or its hours.")
  expect log(tab) == ["Gave 3 hours of general credit for SP 111"]
}

test "a combined match lapses while a part is set aside, and holds again once it's accepted" {
  tab = open_tab("/")
  answer(tab, "Grant")
  choose(tab, "MATH 141")
  answer(tab, "Set MTH 252 aside")
  expect tab.is_visible(
    "The verdict on MTH 252 + MTH 253 has lapsed, because MTH 252 is no longer accepted."
  )
  expect figures(tab) == ["8", "0 of 35.32", "120 of 120"]
  expect tab.texts(css(".lapsed del")) == ["Granted MATH 142 from MTH 252 + MTH 253"]

  answer(tab, "Accept MTH 252 again")
  expect figures(tab) == ["6 down from 8", "4 of 35.32", "116 of 120"]
  expect log(tab) == ["Granted MATH 142 from MTH 252 + MTH 253"]
}

test "a lapsed grant comes back with its note, if a later one left it the hours" {
  tab = open_tab("/")
  choose(tab, "MATH 141")
  tab.type("Note", "Syllabus seen")
  answer(tab, "Grant")
  tab.click("Transcript")
  tab.click("Accept MTH 251")
  tab.click("Decide")
  decide(tab, "MATH 142", "Grant")
  expect log(tab)[1]
    == "Granted MATH 141 from MTH 251 + MTH 252 Syllabus seen Lapsed, because MTH 251 is no longer accepted."

  answer(tab, "Accept MTH 251 again")
  expect tab.is_visible("The verdict on MTH 251 + MTH 252 holds again.")
  expect log(tab) == [
    "Granted MATH 141 from MTH 251 + MTH 252 Syllabus seen",
    "Granted MATH 142 from MTH 252 + MTH 253",
  ]
  expect figures(tab) == ["6 down from 8", "8 of 35.32", "112 of 120"]
}

test "a lapsed grant whose hours have gone says so, and waits until they're free" {
  tab = open_tab("/")
  decide(tab, "PHYS 151", "Grant")
  tab.click("Transcript")
  tab.click("Accept PH 214")
  tab.click("Decide")
  decide(tab, "PHYS 151", "General credit")
  answer(tab, "Accept PH 214 again")
  expect tab.is_visible(
    "The verdict on PH 211 + PH 214 stays lapsed, because PH 211 no longer has the hours."
  )
  expect figures(tab)[1] == "3 of 35.32"

  answer(tab, "Reopen: Gave 3 hours of general credit for PH 211")
  expect tab.is_visible("The verdict on PH 211 + PH 214 holds again.")
  expect log(tab) == ["Granted PHYS 151 from PH 211 + PH 214"]
}

test "answering a lapsed verdict's question again says what it replaces" {
  tab = open_tab("/")
  choose(tab, "ENGL 101")
  tab.type("Note", "Portfolio seen")
  answer(tab, "Grant")
  tab.click("Degree")
  tab.click("Edit ENGL 101")
  tab.type("Hours", "2")
  tab.click("Save")
  expect tab.is_visible("The verdict on WR 121 has lapsed, because ENGL 101 now has fewer hours.")
  tab.click("Decide")
  decide(tab, "ENGL 101", "Refuse")
  expect tab.is_visible(
    "This replaces a lapsed verdict: Granted ENGL 101 from WR 121, with the note “Portfolio seen”."
  )
  expect log(tab) == ["Refused WR 121 as ENGL 101"]
}

test "a double click on Reopen takes back only one verdict" {
  tab = open_tab("/")
  decide(tab, "ENGL 101", "Grant")
  decide(tab, "COMM 110", "Grant")
  tab.click("Reopen: Granted COMM 110 from SP 111")
  wait(150ms)
  tab.click("Reopen: Granted ENGL 101 from WR 121")
  expect log(tab) == ["Granted ENGL 101 from WR 121"]
}

test "a lapsed verdict that's discarded doesn't come back" {
  tab = open_tab("/")
  answer(tab, "Grant")
  choose(tab, "MATH 141")
  answer(tab, "Set MTH 252 aside")
  answer(tab, "Discard: Granted MATH 142 from MTH 252 + MTH 253")
  answer(tab, "Accept MTH 252 again")
  expect figures(tab)[0] == "8" and log(tab).is_empty()
}

test "leftovers can all be credited at once, and the matches are left waiting" {
  tab = open_tab("/")
  decide(tab, "COMM 110", "Refuse")
  choose(tab, "ART 131")
  answer(tab, "General credit for all 2 leftovers")
  expect figures(tab)[1] == "5 of 35.32" and tab.is_visible("9 to decide")
}

test "Undo and Redo step through verdicts" {
  tab = open_tab("/")
  expect tab.is_disabled("Undo")
  answer(tab, "Grant")
  tab.click("Undo")
  expect figures(tab)[0] == "8"
  tab.click("Redo")
  expect figures(tab)[0] == "6 down from 8" and tab.is_disabled("Redo")
}

test "two tabs can't spend the same hours, or undo each other's verdicts" {
  (first, second) = (open_tab("/"), open_tab("/"))
  decide(second, "ENGL 101", "Grant")
  choose(first, "CS 102")
  choose(second, "CS 201")
  first.click("Grant")
  wait(1s)
  expect not second.texts(css(".entry b")).has("CS 201") and second.is_disabled("Undo")
  expect figures(second)[1] == "6 of 35.32" and log(first) == log(second)
}
