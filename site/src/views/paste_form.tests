import test_tabs { open_tab }
import ../helpers { choose, figures, paste_courses, question }

with test_tabs

test "the dialogs' own examples can be pasted, and match each other" {
  tab = open_tab("/?screen=transcript")
  paste_courses(tab, Target.transcript.example)
  expect tab.is_visible("Added 1 course.")
  tab.click("Degree")
  paste_courses(tab, Target.degree.example)
  tab.click("Decide")
  choose(tab, "BIO 101")
  expect question(tab) == "Does BI 211 count as Biology I?"
}

test "if any row is wrong, none is added, and the text stays to be corrected" {
  tab = open_tab("/?screen=transcript")
  rows = "code,title,hours,calendar\nBI 1,Biology,3,quarter\nwr 121,Writing,3,quarter"
  paste_courses(tab, rows)
  expect tab.is_visible("WR 121 would be on the transcript twice.") and tab.value("Rows") == rows
  tab.click("Cancel")

  tab.click("Degree")
  paste_courses(tab, "code,title,hours,prerequisites\nB 2,Biology,3,B 1")
  expect tab.is_visible("B 2 needs B 1, which isn't in the degree.")
  tab.click("Cancel")
  expect tab.is_disabled("Undo")
}

test "a misspelled heading is refused, so its prerequisite isn't lost" {
  tab = open_tab("/?screen=degree")
  paste_courses(tab, "code,title,hours,prerequisite\nDS 499,Thesis,3,DS 491")
  expect tab.is_visible(
    "Row 2 has a cell under “prerequisite”, which isn't one of these: code, title, hours, area, prerequisites, topics."
  )
  tab.type("Rows", "code,title,hours,prerequisites\nDS 499,Thesis,3,DS 491")
  tab.click("Add these")
  tab.click("Decide")
  expect figures(tab) == ["9", "0 of 35.32", "123 of 123"]
}
