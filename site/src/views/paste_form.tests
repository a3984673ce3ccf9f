import test_tabs { BrowserTab, css, open_tab, wait }
import ../helpers { choose, figures, paste_courses, pick, question }

with test_tabs

test "the dialogs' own examples can be pasted, and match each other" {
  tab = open_tab("/?screen=transcript")
  paste_courses(tab, Target.transcript.example)
  expect tab.is_visible("Added 1 course.")
  tab.click("Degree")
  paste_courses(tab, Target.degree.example)
  tab.click("Decide")
  choose(tab, "BIO 101")
  expect question(tab) == "Does BI 211 count as Biology I?"
}

test "if any row is wrong, none is added, and the text stays to be corrected" {
  tab = open_tab("/?screen=transcript")
  rows = "code,title,hours,calendar\nBI 1,Biology,3,quarter\nwr 121,Writing,3,quarter\nWR121,,,"
  paste_courses(tab, rows)
  expect tab.is_visible("WR 121 is in these rows twice.") and tab.value("Rows") == rows
  tab.click("Cancel")

  tab.click("Degree")
  paste_courses(tab, "code,title,hours,prerequisites\nB 2,Biology,3,B 1")
  expect tab.is_visible("B 2 needs B 1, which isn't in the degree.")
  tab.click("Cancel")
  expect tab.is_disabled("Undo")
}

test "a misspelled heading is named, so its prerequisite isn't lost" {
  tab = open_tab("/?screen=degree")
  paste_courses(tab, "code,title,hours,prerequisite\nDS 499,Thesis,3,DS 491")
  expect tab.is_visible(
    "Nothing under “prerequisite” would be kept. The page knows these headings: code, title, hours, area, prerequisites, topics."
  )
  tab.click("Back to the text")
  tab.type("Rows", "code,title,hours,prerequisites\nDS 499,Thesis,3,DS 491")
  tab.click("Add these")
  tab.click("Decide")
  expect figures(tab) == ["9", "0 of 35.32", "123 of 123"]
}

test "topics that share only the words round a comma don't match" {
  tab = open_tab("/?screen=degree")
  paste_courses(
    tab,
    "code\ttitle\thours\ttopics\nMUS 101\tTheory\t3\tRhythm, harmony; Scales, meter",
  )
  tab.click("Transcript")
  paste_courses(tab, "code\ttitle\thours\tcalendar\ttopics\nMU 1\tBeat\t3\tsemester\tRhythm, meter")
  tab.click("Decide")
  expect not tab.texts(css(".entry b")).has("MUS 101")

  choose(tab, "MU 1")
  tab.click("Match by hand")
  tab.type("Might count as", "MUS 101 Theory")
  tab.click("Compare them")
  expect tab.texts(css(".coverage")) == ["3 of 3 hours · 0 of 2 topics"]
  expect tab.texts(css(".gaps b")) == ["Rhythm, harmony; Scales, meter"]
}

test "a topic with a comma can be typed in quotes, and then matches a pasted one" {
  tab = open_tab("/?screen=degree")
  paste_courses(tab, "code\ttitle\thours\ttopics\nMUS 101\tTheory\t2\tRhythm, meter")
  tab.click("Transcript")
  tab.click("Edit ART 131")
  tab.type("Topics taught", `"Rhythm, meter"`)
  if each(true, false) { tab.press("enter") }
  tab.click("Save")
  expect tab.is_visible("Line; Perspective; Still life; Rhythm, meter")
  tab.click("Decide")
  choose(tab, "MUS 101")
  expect tab.texts(css(".coverage")) == ["2 of 2 hours · 1 of 1 topic"]
}

test "a course isn't added again because its code has a narrow space" {
  tab = open_tab("/?screen=transcript")
  paste_courses(tab, "code,title,hours,calendar\nWR\u{202f}121,Academic Writing,4.5,quarter")
  expect tab.is_visible("Nothing changed.") and tab.is_disabled("Undo")
}

test "a topic with a thin space or a soft hyphen isn't a gap" {
  tab = open_tab("/?screen=degree")
  paste_courses(
    tab,
    "code,title,hours,topics\nART 100,Drawing I,2,Line; Still\u{2009}life; Per\u{ad}spective",
  )
  tab.click("Decide")
  expect tab.texts(css(".entry")).has("ART 100 Meets a requirement ART 131")
}

const registrars_sheet =
  "code,title,hours,calendar,term,instructor\nED 210,Teaching,3,semester,Fall 2025,Staff"

fn asks_about(tab: BrowserTab, headings: Str) -> Bool {
  tab.has_text(css("body"), "Nothing under {headings} would be kept.")
}

test "unknown columns are named, and nothing is added until the adviser goes on" {
  (separator, title) = each((",", "Teaching"), ("\t", `The "New" Math`))
  tab = open_tab("/?screen=transcript")
  paste_courses(tab, registrars_sheet.replace(",", separator).replace("Teaching", title))
  expect asks_about(tab, "“term” and “instructor”") and tab.stored(:local, "students") is none
  tab.click("Use the rest")
  expect tab.is_visible("Maya Okafor has 13 past courses, worth 38.32 hours here.")
  expect tab.texts(css(".course-cell")).has("ED 210 {title}") and tab.count(css("dialog")) == 0
}

test "she's asked afresh whether she went back, or went on and was refused" {
  tab = open_tab("/?screen=transcript")
  repeated = registrars_sheet + "\nED210,Teaching,3,semester,,"
  paste_courses(tab, repeated)
  choice = each("Back to the text", "Use the rest")
  tab.click(choice)
  expect tab.value("Rows") == repeated
  expect tab.is_visible("ED 210 would be on the transcript twice.") == (choice == "Use the rest")
  tab.type("Rows", registrars_sheet)
  tab.click("Add or update")
  expect asks_about(tab, "“term” and “instructor”") and tab.stored(:local, "students") is none
}

test "a second press of Enter doesn't agree for her" {
  tab = open_tab("/?screen=transcript")
  paste_courses(tab, registrars_sheet)
  tab.press("enter")
  expect tab.value("Rows") == registrars_sheet and tab.stored(:local, "students") is none
}

test "the question goes if another tab deletes its student" {
  (first, second) = (open_tab("/?screen=transcript"), open_tab("/"))
  paste_courses(first, registrars_sheet)
  pick(second, "Delete this student…")
  second.click("Delete")
  wait(1s)
  expect first.count(css("dialog")) == 0
}
