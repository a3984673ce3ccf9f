import test_tabs { BrowserTab, css, open_tab }
import ../helpers { answer, question }

with test_tabs

fn longest(tab: BrowserTab) -> Text { tab.texts(css(".spot.longest b")).join(", ") }

test "a grant pulls the courses behind it forward, and marks the terms that it saved" {
  tab = open_tab("/")
  expect longest(tab) == "MATH 141, MATH 142, MATH 241, STAT 310, STAT 320, CS 420, DS 490, DS 491"
  expect tab.is_visible("MATH 241, term 3") and tab.is_visible("DS 491, term 8")
  expect tab.count(css(".map path")) == 19

  answer(tab, "Grant")
  expect tab.is_visible("MATH 142, granted") and tab.is_visible("MATH 141, term 1")
  expect tab.is_visible("MATH 241, term 1") and tab.is_visible("DS 491, term 6")
  expect tab.texts(css(".saved")) == ["Term 7 saved", "Term 8 saved"]
  expect tab.count(css(".map path")) == 16
}

test "each course is drawn under its term's heading" {
  tab = open_tab("/")
  column = tab.bounding_box(css(".column", text: "Term 3"))
  course = tab.bounding_box("MATH 241, term 3")
  expect column.x < course.x and course.x + course.width < column.x + column.width
}

test "a course on the map opens its match" {
  tab = open_tab("/")
  tab.click("PHYS 151, term 2")
  expect question(tab) == "Does PH 211 + PH 214 count as Mechanics?"
  expect tab.is_disabled("PHYS 152, term 3")
}
