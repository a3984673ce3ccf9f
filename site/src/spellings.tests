// Codes that differ only in spaces, hyphens or dashes are the same code.
import test_tabs { BrowserTab, css, open_tab }
import ./helpers {
  Source, add_course, cell, correct, decide, figures, open_saved, paste_courses, remove,
  student_with_two_spellings,
}

with test_tabs

test "a past course isn't typed, pasted or corrected into a second spelling" {
  set_time_limit(120s)
  (tab, code) = (open_tab("/?screen=transcript"), each("WR121", "wr-121"))
  add_course(tab, code, "Writing", "Hours earned", "4")
  expect tab.is_visible("WR 121 is already on the transcript.")
  tab.click("Cancel")
  paste_courses(tab, "code,title,hours,calendar\n{code},Writing,4.5,quarter")
  expect tab.is_visible("Added no courses. Updated WR 121.")
  correct(tab, "ART 131", "Code", code)
  expect tab.is_visible("WR 121 is already on the transcript.")
  tab.click("Cancel")
  expect tab.is_visible("Maya Okafor has 12 past courses, worth 35.32 hours here.")
}

test "one paste can't have two spellings of a course" {
  tab = open_tab("/?screen=transcript")
  paste_courses(tab, "code,title,hours,calendar\nBI 211,Cells,4,quarter\nBI211,Cells,4,quarter")
  expect tab.is_visible("BI 211 would be on the transcript twice.")
  tab.click("Cancel")
  expect tab.is_disabled("Undo")
}

test "a code can be corrected to another spelling of itself, and keeps its verdict" {
  tab = open_tab("/")
  decide(tab, "ENGL 101", "Grant")
  tab.click("Transcript")
  correct(tab, "WR 121", "Code", "WR-121")
  tab.click("Degree")
  correct(tab, "ENGL 101", "Code", "engl101")
  expect cell(tab, "ENGL 302", "Prerequisites") == "ENGL101"
  tab.click("Decide")
  expect figures(tab)[1] == "3 of 35.32"
  expect tab.texts(css(".log p")) == ["Granted ENGL101 from WR-121"]
}

test "the degree refuses a second spelling, and a pasted prerequisite finds its course" {
  set_time_limit(120s)
  tab = open_tab("/?screen=degree")
  add_course(tab, "MATH141", "Calculus", "Hours", "4")
  expect tab.is_visible("MATH 141 is already in the degree.")
  tab.click("Cancel")
  paste_courses(tab, "code,title,hours\nMATH141,Calculus,4")
  expect tab.is_visible("MATH 141 is already in the degree.")
  tab.click("Cancel")

  needed = each("ds491", "DS–491; DS 491")
  paste_courses(tab, "code,title,hours,prerequisites\nDS 499,Thesis,3,{needed}")
  expect cell(tab, "DS 499", "Prerequisites") == "DS 491"
  tab.click("Decide")
  expect figures(tab) == ["9", "0 of 35.32", "123 of 123"]
}

test "a typed prerequisite finds its course, and is listed once" {
  tab = open_tab("/?screen=degree")
  paste_courses(tab, "code,title,hours\nDS491L,Laboratory,1")
  tab.click("Edit ENGL 302")
  ending = each("enter", "tab")
  for typed in ["ds491", "engl-101"] {
    tab.type("Prerequisites", typed)
    tab.press(ending)
  }

  tab.press_in("Title", "enter")
  expect cell(tab, "ENGL 302", "Prerequisites") == "ENGL 101, DS 491"
}

// The codes that are warned of, which Decide and the statement have to agree on. It ends on Decide.
fn warnings(tab: BrowserTab) -> List<Text> {
  tab.click("Statement")
  shown = tab.texts(css(".sheet .repeat"))
  tab.click("Decide")
  expect tab.texts(css(".repeat")) == shown
  shown.map(text => copy text.cut_text(" may be one course").0)
}

test "a student saved with both spellings opens as before, with a warning until one goes" {
  tab = open_saved(student_with_two_spellings, each(Source.all))
  expect warnings(tab) == ["WR 121 and WR121 on the transcript"]
  expect figures(tab) == ["8", "5.66 of 37.98", "114.34 of 120"]
  tab.click("Transcript")
  remove(tab, "WR121")
  expect warnings(tab).is_empty() and figures(tab)[1] == "3 of 35.32"
  expect tab.is_visible("Reopen: Granted ENGL 101 from WR 121")
}

test "that student can still be edited, but can't gain a third spelling" {
  tab = open_saved(student_with_two_spellings, :browser)
  tab.click("Transcript")
  correct(tab, "WR 121", "Grade", "B")
  correct(tab, "WR121", "Code", "WR-121")
  paste_courses(tab, "code,title,hours,calendar\nBI 211,Cells,1,semester")
  paste_courses(tab, "code,grade\nW R121,C")
  expect tab.is_visible("W R121 could be WR 121 or WR-121. Spell it as the one you mean.")
  tab.click("Cancel")
  add_course(tab, "W R121", "Writing", "Hours earned", "4")
  expect tab.is_visible("WR 121 is already on the transcript.")
  tab.click("Cancel")
  expect warnings(tab) == ["WR 121 and WR-121 on the transcript"]

  tab.click("Transcript")
  correct(tab, "WR-121", "Code", "WR 122")
  expect warnings(tab).is_empty() and figures(tab)[1] == "5.66 of 38.98"
}

test "two spellings in a saved degree are warned of too" {
  tab = open_saved(student_with_two_spellings.replace("PHIL 215", "MATH141"), :browser)
  expect warnings(tab)[1..] == ["MATH 141 and MATH141 in the degree"]
  tab.click("Degree")
  correct(tab, "MATH 141", "Title", "Calculus")
  correct(tab, "MATH141", "Code", "PHIL 215")
  expect cell(tab, "MATH 142", "Prerequisites") == "MATH 141"
  expect warnings(tab) == ["WR 121 and WR121 on the transcript"]
}

test "removing one of two spellings from the degree doesn't break its chain" {
  tab = open_saved(student_with_two_spellings.replace("PHIL 215", "MATH141"), :browser)
  tab.click("Degree")
  remove(tab, "MATH 141")
  expect cell(tab, "MATH 142", "Prerequisites") == "MATH141"
  tab.click("Decide")
  expect figures(tab)[0] == "8"
}

test "the warning is printed with the statement" {
  tab = open_saved(student_with_two_spellings, :browser)
  tab.click("Statement")
  tab.set_printing(true)
  expect tab.is_visible(css(".repeat")) and not tab.is_visible("Print")
}

test "a course isn't added again because its code has a narrow space" {
  tab = open_tab("/?screen=transcript")
  paste_courses(tab, "code,title,hours,calendar\nWR\u{202f}121,Academic Writing,4.5,quarter")
  expect tab.is_visible("Nothing changed.") and tab.is_disabled("Undo")
}
