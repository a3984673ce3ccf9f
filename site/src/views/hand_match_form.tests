import test_tabs { css, open_tab }
import ../helpers { answer, choose, decide, figures, log, propose, question, questions }

with test_tabs

test "a match by hand goes through the same comparison, and gives only the hours that there are" {
  tab = open_tab("/")
  choose(tab, "ART 131")
  tab.click("Match by hand")
  tab.type("Might count as", "ENGL 302 Technical Writing")
  tab.click("Compare them")
  expect question(tab) == "Does ART 131 count as Technical Writing?"
  expect tab.texts(css(".gaps b")) == ["Reports, Documentation, Revision"]
  answer(tab, "Grant")
  expect figures(tab) == ["8", "2 of 35.32", "118 of 120"]
}

test "a later match by hand takes the place of an earlier one" {
  tab = open_tab("/")
  tab.click("Match by hand")
  propose(tab, "ART 131 Drawing", "No other course", "CS 240 Databases")
  tab.click("Match by hand")
  propose(tab, "PH 214 Physics Laboratory", "ART 131 Drawing", "CS 240 Databases")
  expect question(tab) == "Does PH 214 + ART 131 count as Databases?"
}

test "a match by hand needs two different parts, and can't repeat a verdict" {
  tab = open_tab("/")
  decide(tab, "ENGL 101", "Refuse")
  tab.click("Match by hand")
  tab.click("Compare them")
  expect tab.is_visible("Choose a past course, and the course that it might count as.")
  propose(tab, "ART 131 Drawing", "ART 131 Drawing", "ENGL 101 Composition")
  expect tab.is_visible("The two past courses have to be different.")
  propose(tab, "WR 121 Academic Writing", "No other course", "ENGL 101 Composition")
  expect tab.is_visible("That match already has its verdict, or has no hours to draw on.")
}

test "a pair is the same question in either order, with the same note and one verdict" {
  set_time_limit(120s)
  (first, second) = ("MTH 252 Integral Calculus", "MTH 253 Sequences and Series")
  tab = open_tab("/")
  tab.type("Note", "Syllabus seen")
  tab.click("Match by hand")
  propose(tab, second, first, "MATH 142 Calculus II")
  expect question(tab) == "Does MTH 253 + MTH 252 count as Calculus II?"
  expect tab.is_visible("11 to decide")
  answer(tab, "Refuse")
  expect log(tab) == ["Refused MTH 253 + MTH 252 as MATH 142 Syllabus seen"]

  tab.click("Match by hand")
  propose(tab, first, second, "MATH 142 Calculus II")
  expect tab.is_visible("That match already has its verdict, or has no hours to draw on.")
  tab.click("Cancel")
  expect questions(tab).has("MATH 142 Saves 2 terms MTH 253 3 gaps")
}
