// How topics are typed, and which of their spellings match.
import test_tabs { css, open_tab }
import ./helpers {
  Source, answer, cell, choose, decide, figures, open_saved, paste, paste_courses, pick, rows,
}

with test_tabs

test "a curly apostrophe makes no gap, and a missing one does" {
  set_time_limit(120s)
  tab = open_tab("/")
  lines = "code,topics / PH 211,Kinematics; Newton’s laws; Energy; Momentum"
  paste(tab, lines)
  expect cell(tab, "PH 211", "Course").ends_with("Kinematics, Newton’s laws, Energy, Momentum")
  tab.click("Decide")
  choose(tab, "PHYS 151")
  expect tab.is_visible("Every required topic is covered.")
  expect tab.texts(css(".local .name")).has("Newton's laws")
  answer(tab, "Grant")
  expect figures(tab)[1] == "4 of 35.32"
  tab.click("Statement")
  expect rows(tab, ".credits") == ["PHYS 151 Mechanics PH 211 (3) PH 214 (1) 4.00"]

  paste(tab, lines.replace("’", ""))
  tab.click("Decide")
  expect figures(tab)[1] == "0 of 35.32"
  expect tab.has_text(css(".lapsed"), "“Newton's laws” is a gap that wasn't shown")
}

test "a grant that was saved with that false gap is still in force" {
  set_time_limit(120s)
  first = open_tab("/", browser: "first")
  paste(first, "code,topics / PH 211,Kinematics; Newtons laws; Newtons Laws 2; Energy; Momentum")
  first.click("Decide")
  decide(first, "PHYS 151", "Grant")
  pick(first, "Save to a file")

  // The course may also have had both spellings, which were two topics then.
  student = first.downloads()[0].body
    .utf8_lossy()
    .replace("Newtons laws", "Newton’s laws")
    .replace("Newtons Laws 2", "Newton‘s laws")
  tab = open_saved(student, each(Source.all))
  expect figures(tab)[1] == "4 of 35.32" and tab.count(css(".lapsed")) == 0
  tab.click("Statement")
  expect rows(tab, ".credits") == ["PHYS 151 Mechanics PH 211 (3) PH 214 (1) 4.00"]
}

test "a student who was saved with two spellings of a topic keeps their verdicts" {
  tab = open_tab("/")
  answer(tab, "Grant")
  saved = tab.stored(:local, "students") else ""
  both = "\"Polar\u{2009}coordinates\",\"Polar coordinates\""
  expect saved.contains(`"Polar coordinates"`)
  tab.store(:local, "students", saved.replace(`"Polar coordinates"`, both))
  tab.visit("/?screen=degree")
  tab.click("Edit MATH 142")
  tab.click("Save")
  tab.click("Decide")
  expect figures(tab) == ["6 down from 8", "4 of 35.32", "116 of 120"]
}

test "a topic with a thin space or a soft hyphen isn't a gap" {
  tab = open_tab("/?screen=degree")
  paste_courses(
    tab,
    "code,title,hours,topics\nART 100,Drawing I,2,Line; Still\u{2009}life; Per\u{ad}spective",
  )
  tab.click("Decide")
  expect tab.texts(css(".entry")).has("ART 100 Meets a requirement ART 131")
}

test "topics that share only the words round a comma don't match" {
  tab = open_tab("/?screen=degree")
  paste_courses(
    tab,
    "code\ttitle\thours\ttopics\nMUS 101\tTheory\t3\tRhythm, harmony; Scales, meter",
  )
  tab.click("Transcript")
  paste_courses(tab, "code\ttitle\thours\tcalendar\ttopics\nMU 1\tBeat\t3\tsemester\tRhythm, meter")
  tab.click("Decide")
  expect not tab.texts(css(".entry b")).has("MUS 101")

  choose(tab, "MU 1")
  tab.click("Match by hand")
  tab.type("Might count as", "MUS 101 Theory")
  tab.click("Compare them")
  expect tab.texts(css(".coverage")) == ["3 of 3 hours · 0 of 2 topics"]
  expect tab.texts(css(".gaps b")) == ["Rhythm, harmony; Scales, meter"]
}

test "a topic with a comma can be typed in quotes, and then matches a pasted one" {
  tab = open_tab("/?screen=degree")
  paste_courses(tab, "code\ttitle\thours\ttopics\nMUS 101\tTheory\t2\tRhythm, meter")
  tab.click("Transcript")
  tab.click("Edit ART 131")
  tab.type("Topics taught", `"Rhythm, meter"`)
  if each(true, false) { tab.press("enter") }
  tab.click("Save")
  expect tab.is_visible("Line; Perspective; Still life; Rhythm, meter")
  tab.click("Decide")
  choose(tab, "MUS 101")
  expect tab.texts(css(".coverage")) == ["2 of 2 hours · 1 of 1 topic"]
}

test "a topic that's typed in a form keeps its own apostrophe" {
  set_time_limit(120s)
  tab = open_tab("/?screen=transcript")
  tab.click("Edit ART 131")
  tab.type("Topics taught", "Newton’s laws")
  tab.press("enter")
  tab.click("Save")
  expect cell(tab, "ART 131", "Course").ends_with("Still life, Newton’s laws")
}

test "Enter keeps a topic as it was typed, and not a suggestion that contains it" {
  tab = open_tab("/?screen=transcript")
  tab.click("Edit ART 131")
  tab.type("Topics taught", "Integrals")
  expect tab.is_visible("Line integrals")
  tab.press("enter")
  tab.click("Save")
  expect tab.is_visible("Line, Perspective, Still life, Integrals")
}

test "entering a topic again doesn't add one that was never taught" {
  tab = open_tab("/?screen=transcript")
  tab.click("Edit ART 131")
  tab.type("Topics taught", "Line")
  tab.press("enter")
  tab.click("Save")
  expect tab.texts(css(".course-cell small")).filter(text => text.starts_with("Line"))
    == ["Line, Perspective, Still life"]
}
