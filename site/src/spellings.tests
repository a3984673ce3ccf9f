// Codes that differ only in spaces, hyphens or dashes are the same code.
import test_tabs { BrowserTab, css, open_tab }
import ./helpers { add_course, correct, decide, figures, paste_courses }

with test_tabs

fn prerequisites_of(tab: BrowserTab, code: Str) -> List<Text> {
  tab.texts(css("tr:has([aria-label='Edit {code}']) td:nth-child(4)"))
}

test "a past course isn't typed, pasted or corrected into a second spelling" {
  (tab, code) = (open_tab("/?screen=transcript"), each("WR121", "wr-121"))
  add_course(tab, code, "Writing", "Hours earned", "4")
  expect tab.is_visible("WR 121 is already on the transcript.")
  tab.click("Cancel")
  paste_courses(tab, "code,title,hours,calendar\n{code},Writing,4,quarter")
  expect tab.is_visible("WR 121 would be on the transcript twice.")
  tab.click("Cancel")
  correct(tab, "ART 131", "Code", code)
  expect tab.is_visible("WR 121 is already on the transcript.")
  tab.click("Cancel")
  expect tab.is_visible("Maya Okafor has 12 past courses, worth 35.32 hours here.")
}

test "one paste can't have two spellings of a course" {
  tab = open_tab("/?screen=transcript")
  paste_courses(tab, "code,title,hours,calendar\nBI 211,Cells,4,quarter\nBI211,Cells,4,quarter")
  expect tab.is_visible("BI 211 would be on the transcript twice.")
  tab.click("Cancel")
  expect tab.is_disabled("Undo")
}

test "a code can be corrected to another spelling of itself, and keeps its verdict" {
  tab = open_tab("/")
  decide(tab, "ENGL 101", "Grant")
  tab.click("Transcript")
  correct(tab, "WR 121", "Code", "WR-121")
  tab.click("Degree")
  correct(tab, "ENGL 101", "Code", "engl101")
  expect prerequisites_of(tab, "ENGL 302") == ["ENGL101"]
  tab.click("Decide")
  expect figures(tab)[1] == "3 of 35.32"
  expect tab.texts(css(".log p")) == ["Granted ENGL101 from WR-121"]
}

test "the degree refuses a second spelling, and a pasted prerequisite finds its course" {
  tab = open_tab("/?screen=degree")
  add_course(tab, "MATH141", "Calculus", "Hours", "4")
  expect tab.is_visible("MATH 141 is already in the degree.")
  tab.click("Cancel")
  paste_courses(tab, "code,title,hours\nMATH141,Calculus,4")
  expect tab.is_visible("MATH 141 is already in the degree.")
  tab.click("Cancel")

  needed = each("ds491", "DS–491; DS 491")
  paste_courses(tab, "code,title,hours,prerequisites\nDS 499,Thesis,3,{needed}")
  expect prerequisites_of(tab, "DS 499") == ["DS 491"]
  tab.click("Decide")
  expect figures(tab) == ["9", "0 of 35.32", "123 of 123"]
}

test "a typed prerequisite finds its course, and is listed once" {
  tab = open_tab("/?screen=degree")
  paste_courses(tab, "code,title,hours\nDS491L,Laboratory,1")
  tab.click("Edit ENGL 302")
  ending = each("enter", "tab")
  for typed in ["ds491", "engl-101"] {
    tab.type("Prerequisites", typed)
    tab.press(ending)
  }

  tab.press_in("Title", "enter")
  expect prerequisites_of(tab, "ENGL 302") == ["ENGL 101, DS 491"]
}
