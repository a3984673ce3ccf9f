// A course's code: its spellings, correcting it, and using a removed course's.
import test_tabs { BrowserTab, css, open_tab }
import ./helpers {
  Source, add_course, answer, cell, correct, correct_on, decide, figures, log, open_saved,
  paste_courses, propose, questions, remove, row, student_with_two_spellings,
}

with test_tabs

// Spellings

test "a past course isn't typed, pasted or corrected into a second spelling" {
  set_time_limit(120s)
  (tab, code) = (open_tab("/?screen=transcript"), each("WR121", "wr-121"))
  add_course(tab, code, "Writing", "Hours earned", "4")
  expect tab.is_visible("WR 121 is already on the transcript.")
  tab.click("Cancel")
  paste_courses(tab, "code,title,hours,calendar\n{code},Writing,4.5,quarter")
  expect tab.is_visible("Added no courses. Updated WR 121.")
  correct(tab, "ART 131", "Code", code)
  expect tab.is_visible("WR 121 is already on the transcript.")
  tab.click("Cancel")
  expect tab.is_visible("Maya Okafor has 12 past courses, worth 35.32 hours here.")
}

test "one paste can't have two spellings of a course" {
  tab = open_tab("/?screen=transcript")
  paste_courses(tab, "code,title,hours,calendar\nBI 211,Cells,4,quarter\nBI211,Cells,4,quarter")
  expect tab.is_visible("BI 211 would be on the transcript twice.")
  tab.click("Cancel")
  expect tab.is_disabled("Undo")
}

test "a code can be corrected to another spelling of itself, and keeps its verdict" {
  tab = open_tab("/")
  decide(tab, "ENGL 101", "Grant")
  tab.click("Transcript")
  correct(tab, "WR 121", "Code", "WR-121")
  tab.click("Degree")
  correct(tab, "ENGL 101", "Code", "engl101")
  expect cell(tab, "ENGL 302", "Prerequisites") == "ENGL101"
  tab.click("Decide")
  expect figures(tab)[1] == "3 of 35.32"
  expect tab.texts(css(".log p")) == ["Granted ENGL101 from WR-121"]
}

test "the degree refuses a second spelling, and a pasted prerequisite finds its course" {
  set_time_limit(120s)
  tab = open_tab("/?screen=degree")
  add_course(tab, "MATH141", "Calculus", "Hours", "4")
  expect tab.is_visible("MATH 141 is already in the degree.")
  tab.click("Cancel")
  paste_courses(tab, "code,title,hours\nMATH141,Calculus,4")
  expect tab.is_visible("MATH 141 is already in the degree.")
  tab.click("Cancel")

  needed = each("ds491", "DS–491; DS 491")
  paste_courses(tab, "code,title,hours,prerequisites\nDS 499,Thesis,3,{needed}")
  expect cell(tab, "DS 499", "Prerequisites") == "DS 491"
  tab.click("Decide")
  expect figures(tab) == ["9", "0 of 35.32", "123 of 123"]
}

test "a typed prerequisite finds its course, and is listed once" {
  tab = open_tab("/?screen=degree")
  paste_courses(tab, "code,title,hours\nDS491L,Laboratory,1")
  tab.click("Edit ENGL 302")
  ending = each("enter", "tab")
  for typed in ["ds491", "engl-101"] {
    tab.type("Prerequisites", typed)
    tab.press(ending)
  }

  tab.press_in("Title", "enter")
  expect cell(tab, "ENGL 302", "Prerequisites") == "ENGL 101, DS 491"
}

test "a course isn't added again because its code has a narrow space" {
  tab = open_tab("/?screen=transcript")
  paste_courses(tab, "code,title,hours,calendar\nWR\u{202f}121,Academic Writing,4.5,quarter")
  expect tab.is_visible("Nothing changed.") and tab.is_disabled("Undo")
}

// Corrected codes

test "a verdict follows a corrected code, and lapses if the hours are corrected downward" {
  tab = open_tab("/")
  answer(tab, "Grant")
  tab.click("Transcript")
  tab.click("Edit MTH 253")
  tab.type("Code", "MTH 253Z")
  tab.click("Save")
  expect tab.texts(css(".spending"))[2] == "3.33 to MATH 142"

  tab.click("Edit MTH 253Z")
  tab.type("Hours earned", "4")
  tab.click("Save")
  expect tab.is_visible(
    "The verdict on MTH 252 + MTH 253Z has lapsed, because MTH 253Z no longer has the hours."
  )
  expect tab.texts(css(".spending"))[1..3] == ["3.33 undecided", "2.66 undecided"]
}

test "a new code is followed by the verdict and by the courses that need it" {
  tab = open_tab("/")
  answer(tab, "Grant")
  tab.click("Degree")
  tab.click("Edit MATH 142")
  tab.type("Code", "MATH 141")
  tab.click("Save")
  expect tab.is_visible("MATH 141 is already in the degree.")
  tab.type("Code", "MATH 152")
  tab.click("Save")
  expect row(tab, "MATH 152")[1..5] == ["Mathematics", "4", "MATH 141", "Granted"]
  expect row(tab, "MATH 220")[1..5] == ["Mathematics", "3", "MATH 152", "1"]
}

test "a match by hand and its note follow both their corrected codes" {
  set_time_limit(120s)
  tab = open_tab("/")
  tab.click("Match by hand")
  propose(tab, "ART 131 Drawing", "No other course", "ENGL 302 Technical Writing")
  tab.type("Note", "Ask the chair")
  correct_on(tab, "Transcript", "ART 131", "Code", "ART 132")
  correct_on(tab, "Degree", "ENGL 302", "Code", "ENGL 303")
  expect questions(tab).has("ENGL 303 Meets a requirement ART 132 3 gaps")
  decide(tab, "ENGL 303", "Grant")
  expect log(tab) == ["Granted ENGL 303 from ART 132 Ask the chair"]
  expect figures(tab)[1..] == ["2 of 35.32", "118 of 120"]
}

// Removed courses' codes

fn says_to_discard(tab: BrowserTab, code: Str) -> Bool {
  tab.is_visible(
    "{code} was removed, and still has lapsed verdicts. Discard them under Decide to use its code."
  )
}

test "a past course can't be added under a removed one's code until its verdict is discarded" {
  set_time_limit(120s)
  tab = open_tab("/")
  decide(tab, "ART 131", "General credit")
  tab.click("Transcript")
  remove(tab, "ART 131")
  for code in ["ART 131", "ART131"] {
    add_course(tab, code, "Welding", "Hours earned", "3")
    expect says_to_discard(tab, "ART 131")
    tab.click("Cancel")
    paste_courses(tab, "code,title,hours,calendar\nBI 1,Cells,3,quarter\n{code},Welding,3,quarter")
    expect says_to_discard(tab, "ART 131")
    tab.click("Cancel")
  }

  tab.click("Decide")
  expect figures(tab)[1] == "0 of 33.32"
  answer(tab, "Discard: Gave 2 hours of general credit for ART 131")
  tab.click("Transcript")
  add_course(tab, "ART 131", "Welding", "Hours earned", "3")
  tab.click("Decide")
  expect figures(tab)[1] == "0 of 35.32"
  expect tab.texts(css(".entry")).last() == "ART 131 No match 2 hours left over"
}

test "a required course can't be added under a granted one's code, and Undo brings both back" {
  set_time_limit(120s)
  tab = open_tab("/")
  decide(tab, "COMM 110", "Grant")
  tab.click("Degree")
  remove(tab, "COMM 110")
  for code in ["COMM 110", "comm-110"] {
    add_course(tab, code, "Thesis", "Hours", "3")
    expect says_to_discard(tab, "COMM 110")
    tab.click("Cancel")
    paste_courses(tab, "code,title,hours\nBIO 1,Cells,3\n{code},Thesis,3")
    expect says_to_discard(tab, "COMM 110")
    tab.click("Cancel")
  }

  tab.click("Decide")
  expect figures(tab) == ["8", "0 of 35.32", "117 of 117"]
  tab.click("Undo")
  expect figures(tab) == ["8", "3 of 35.32", "117 of 120"]
}

test "a course can take a removed one's code once its verdicts are discarded" {
  tab = open_tab("/")
  decide(tab, "ART 131", "Refuse")
  tab.click("Transcript")
  tab.click("Edit ART 131")
  tab.click("Remove")
  tab.click("Edit SP 111")
  tab.type("Code", "ART 131")
  tab.click("Save")
  expect tab.is_visible(
    "ART 131 was removed, and still has lapsed verdicts. Discard them under Decide to use its code."
  )
  tab.click("Cancel")

  tab.click("Decide")
  answer(tab, "Discard: Refused 2 hours of ART 131")
  tab.click("Transcript")
  tab.click("Edit SP 111")
  tab.type("Code", "ART 131")
  tab.click("Save")
  expect tab.is_visible("Edit ART 131") and tab.texts(css(".spending"))[9] == "3 undecided"
}

// Students who were saved with two spellings of a code

// The codes that are warned of, which Decide and the statement have to agree on. It ends on Decide.
fn warnings(tab: BrowserTab) -> List<Text> {
  tab.click("Statement")
  shown = tab.texts(css(".sheet .repeat"))
  tab.click("Decide")
  expect tab.texts(css(".repeat")) == shown
  shown.map(text => copy text.cut_text(" may be one course").0)
}

test "a student saved with both spellings opens as before, with a warning until one goes" {
  tab = open_saved(student_with_two_spellings, each(Source.all))
  expect warnings(tab) == ["WR 121 and WR121 on the transcript"]
  expect figures(tab) == ["8", "5.66 of 37.98", "114.34 of 120"]
  tab.click("Transcript")
  remove(tab, "WR121")
  expect warnings(tab).is_empty() and figures(tab)[1] == "3 of 35.32"
  expect tab.is_visible("Reopen: Granted ENGL 101 from WR 121")
}

test "that student can still be edited, but can't gain a third spelling" {
  tab = open_saved(student_with_two_spellings, :browser)
  tab.click("Transcript")
  correct(tab, "WR 121", "Grade", "B")
  correct(tab, "WR121", "Code", "WR-121")
  paste_courses(tab, "code,title,hours,calendar\nBI 211,Cells,1,semester")
  paste_courses(tab, "code,grade\nW R121,C")
  expect tab.is_visible("W R121 could be WR 121 or WR-121. Spell it as the one you mean.")
  tab.click("Cancel")
  add_course(tab, "W R121", "Writing", "Hours earned", "4")
  expect tab.is_visible("WR 121 is already on the transcript.")
  tab.click("Cancel")
  expect warnings(tab) == ["WR 121 and WR-121 on the transcript"]

  tab.click("Transcript")
  correct(tab, "WR-121", "Code", "WR 122")
  expect warnings(tab).is_empty() and figures(tab)[1] == "5.66 of 38.98"
}

test "neither spelling can take the other's code, or its verdicts once it's removed" {
  set_time_limit(120s)
  tab = open_saved(student_with_two_spellings, :file)
  tab.click("Transcript")
  correct(tab, "WR121", "Code", "WR 121")
  expect tab.is_visible("WR 121 is already on the transcript.")
  tab.click("Cancel")
  remove(tab, "WR121")
  correct(tab, "WR 121", "Code", "WR121")
  expect says_to_discard(tab, "WR121")
  tab.click("Cancel")

  correct_on(tab, "Transcript", "WR 121", "Code", "WR-121")
  expect tab.texts(css(".log li:not(.lapsed) p")) == ["Granted ENGL 101 from WR-121"]
  expect tab.texts(css(".lapsed del")) == ["Gave 2.66 hours of general credit for WR121"]
  expect figures(tab)[1] == "3 of 35.32"
}

test "two spellings in a saved degree are warned of too" {
  tab = open_saved(student_with_two_spellings.replace("PHIL 215", "MATH141"), :browser)
  expect warnings(tab)[1..] == ["MATH 141 and MATH141 in the degree"]
  tab.click("Degree")
  correct(tab, "MATH 141", "Title", "Calculus")
  correct(tab, "MATH141", "Code", "PHIL 215")
  expect cell(tab, "MATH 142", "Prerequisites") == "MATH 141"
  expect warnings(tab) == ["WR 121 and WR121 on the transcript"]
}

test "removing one of two spellings from the degree doesn't break its chain" {
  tab = open_saved(student_with_two_spellings.replace("PHIL 215", "MATH141"), :browser)
  tab.click("Degree")
  remove(tab, "MATH 141")
  expect cell(tab, "MATH 142", "Prerequisites") == "MATH141"
  tab.click("Decide")
  expect figures(tab)[0] == "8"
}

test "the warning is printed with the statement" {
  tab = open_saved(student_with_two_spellings, :browser)
  tab.click("Statement")
  tab.set_printing(true)
  expect tab.is_visible(css(".repeat")) and not tab.is_visible("Print")
}
