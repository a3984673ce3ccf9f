import test_tabs { open_tab }
import ../helpers { enter, figures, paste_courses, row }

with test_tabs

test "a course added to the end of the longest chain adds a term" {
  tab = open_tab("/?screen=degree")
  tab.click("Add a course")
  tab.type("Code", "ds 499")
  tab.type("Title", "Thesis")
  tab.type("Hours", "2.5")
  enter(tab, "Prerequisites", "capstone II")
  tab.click("Save")
  expect tab.is_visible("22 required courses and 50 hours of electives make 122.5 hours.")
  tab.click("Decide")
  expect figures(tab)[0] == "9" and tab.is_visible("Other courses")
}

test "a loop of prerequisites is refused, and spelled out" {
  tab = open_tab("/?screen=degree")
  tab.click("Edit MATH 141")
  enter(tab, "Prerequisites", "MATH 241")
  tab.click("Save")
  expect tab.is_visible("That makes a loop: MATH 141 needs MATH 241 needs MATH 142 needs MATH 141.")
}

test "removing a course frees those that needed it, and electives can be changed" {
  tab = open_tab("/?screen=degree")
  tab.click("Edit DS 490")
  tab.click("Remove")
  tab.click("Name and electives")
  tab.type("Elective hours", "10")
  tab.click("Save")
  tab.click("Decide")
  expect figures(tab) == ["6", "0 of 35.32", "77 of 77"]
}

test "a prerequisite that's typed and not entered is still saved" {
  tab = open_tab("/?screen=degree")
  tab.click("Edit ENGL 302")
  tab.type("Prerequisites", "DS 491")
  tab.press_in("Title", "enter")
  expect row(tab, "ENGL 302")[3..5] == ["ENGL 101, DS 491", "9"]
}

test "Enter picks the prerequisite whose code was typed, and not a longer one" {
  tab = open_tab("/?screen=degree")
  paste_courses(tab, "code,title,hours\nCH 101L,Laboratory,1\nCH 101,Chemistry,3")
  tab.click("Edit DS 491")
  enter(tab, "Prerequisites", "CH 101")
  tab.click("Save")
  expect row(tab, "DS 491")[3..5] == ["DS 490, CH 101", "8"]
}

test "a prerequisite that names no course is refused" {
  tab = open_tab("/?screen=degree")
  tab.click("Edit ENGL 302")
  tab.type("Prerequisites", "DS 499")
  tab.press_in("Title", "enter")
  expect tab.is_visible("ENGL 302 needs DS 499, which isn't in the degree.")
}

test "a prerequisite can be picked from the list with the pointer" {
  tab = open_tab("/?screen=degree")
  tab.click("Edit ENGL 302")
  tab.type("Prerequisites", "capstone")
  tab.click("DS 491 Capstone II")
  tab.press_in("Title", "enter")
  expect row(tab, "ENGL 302")[3..5] == ["ENGL 101, DS 491", "9"]
}
