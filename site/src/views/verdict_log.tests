import test_tabs { open_tab, wait }
import ../helpers { answer, choose, decide, figures, log, question }

with test_tabs

test "reopening a verdict gives back its hours and asks its question again" {
  tab = open_tab("/")
  choose(tab, "ENGL 101")
  tab.type("Note", " Portfolio seen ")
  answer(tab, "Grant")
  decide(tab, "COMM 110", "Refuse")
  expect log(tab) == ["Refused SP 111 as COMM 110", "Granted ENGL 101 from WR 121 Portfolio seen"]

  tab.click("Reopen: Granted ENGL 101 from WR 121")
  expect figures(tab) == ["8", "0 of 35.32", "120 of 120"]
  expect question(tab) == "Does WR 121 count as Composition?"
}

test "reopening a match whose hours have gone elsewhere says so" {
  tab = open_tab("/")
  decide(tab, "COMM 110", "Refuse")
  decide(tab, "SP 111", "General credit")
  tab.click("Reopen: Refused SP 111 as COMM 110")
  expect tab.is_visible("Taken back. Another match or verdict now has its course or its hours.")
  expect log(tab) == ["Gave 3 hours of general credit for SP 111"]
}

test "a double click on Reopen takes back only one verdict" {
  tab = open_tab("/")
  decide(tab, "ENGL 101", "Grant")
  decide(tab, "COMM 110", "Grant")
  tab.click("Reopen: Granted COMM 110 from SP 111")
  wait(150ms)
  tab.click("Reopen: Granted ENGL 101 from WR 121")
  expect log(tab) == ["Granted ENGL 101 from WR 121"]
}

test "leftovers can all be credited at once, and the matches are left waiting" {
  tab = open_tab("/")
  decide(tab, "COMM 110", "Refuse")
  choose(tab, "ART 131")
  answer(tab, "General credit for all 2 leftovers")
  expect figures(tab)[1] == "5 of 35.32" and tab.is_visible("9 to decide")
}

test "Undo and Redo step through verdicts" {
  tab = open_tab("/")
  expect tab.is_disabled("Undo")
  answer(tab, "Grant")
  tab.click("Undo")
  expect figures(tab)[0] == "8"
  tab.click("Redo")
  expect figures(tab)[0] == "6 down from 8" and tab.is_disabled("Redo")
}
