import test_tabs { BrowserTab, css, open_tab, wait }
import ./helpers { answer, choose, decide, pick }

with test_tabs

test "a verdict that's reopened has its note again" {
  tab = open_tab("/")
  tab.type("Note", "Syllabus seen")
  answer(tab, "Grant")
  answer(tab, "Reopen: Granted MATH 142 from MTH 252 + MTH 253")
  expect tab.value("Note") == "Syllabus seen"
}

test "crediting all the leftovers keeps the note on each" {
  tab = open_tab("/")
  decide(tab, "COMM 110", "Refuse")
  choose(tab, "SP 111")
  tab.type("Note", "Summer session")
  choose(tab, "ART 131")
  tab.type("Note", "Portfolio seen")
  answer(tab, "General credit for all 2 leftovers")
  expect tab.texts(css(".log small")) == ["Summer session", "Portfolio seen"]
}

test "a note that has no verdict yet is kept after a reload" {
  tab = open_tab("/")
  tab.type("Note", "Asked for the syllabus")
  tab.reload()
  expect tab.value("Note") == "Asked for the syllabus"
}
