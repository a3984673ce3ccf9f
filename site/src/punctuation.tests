// Topics match whether their apostrophes, quote marks and dashes are curly or straight.
import test_tabs { css, open_tab }
import ./helpers { Source, answer, cell, choose, decide, figures, open_saved, paste, rows }

with test_tabs

test "a curly apostrophe makes no gap, and a missing one does" {
  set_time_limit(120s)
  tab = open_tab("/")
  lines = "code,topics / PH 211,Kinematics; Newton’s laws; Energy; Momentum"
  paste(tab, lines)
  expect cell(tab, "PH 211", "Course").ends_with("Kinematics, Newton’s laws, Energy, Momentum")
  tab.click("Decide")
  choose(tab, "PHYS 151")
  expect tab.is_visible("Every required topic is covered.")
  expect tab.texts(css(".local .name")).has("Newton's laws")
  answer(tab, "Grant")
  expect figures(tab)[1] == "4 of 35.32"
  tab.click("Statement")
  expect rows(tab, ".credits") == ["PHYS 151 Mechanics PH 211 (3) PH 214 (1) 4.00"]

  paste(tab, lines.replace("’", ""))
  tab.click("Decide")
  expect figures(tab)[1] == "0 of 35.32"
  expect tab.has_text(css(".lapsed"), "“Newton's laws” is a gap that wasn't shown")
}

test "a grant that was saved with that false gap is still in force" {
  set_time_limit(120s)
  first = open_tab("/", browser: "first")
  paste(first, "code,topics / PH 211,Kinematics; Newtons laws; Newtons Laws 2; Energy; Momentum")
  first.click("Decide")
  decide(first, "PHYS 151", "Grant")
  helpers.pick(first, "Save to a file")

  // The course may also have had both spellings, which were two topics then.
  student = first.downloads()[0].body
    .utf8_lossy()
    .replace("Newtons laws", "Newton’s laws")
    .replace("Newtons Laws 2", "Newton‘s laws")
  tab = open_saved(student, each(Source.all))
  expect figures(tab)[1] == "4 of 35.32" and tab.count(css(".lapsed")) == 0
  tab.click("Statement")
  expect rows(tab, ".credits") == ["PHYS 151 Mechanics PH 211 (3) PH 214 (1) 4.00"]
}

test "a topic that's typed in a form keeps its own apostrophe" {
  set_time_limit(120s)
  tab = open_tab("/?screen=transcript")
  tab.click("Edit ART 131")
  tab.type("Topics taught", "Newton’s laws")
  tab.press("enter")
  tab.click("Save")
  expect cell(tab, "ART 131", "Course").ends_with("Still life, Newton’s laws")
}
