// The steps and figures of README.md's first review, which have to change together.
import test_tabs { BrowserTab, css, open_tab }
import ./helpers { answer, choose, decide, figures, question, rows }

with test_tabs

// The fewest terms, the hours credited and the hours still to earn, without the small print.
fn standing(tab: BrowserTab) -> List<Text> { figures(tab).map(figure => copy figure.cut(' ').0) }

test "the README takes the sample student from a first verdict to the statement" {
  set_time_limit(120s)
  tab = open_tab("/")
  expect tab.is_visible("11 to decide") and standing(tab) == ["8", "0", "120"]
  expect question(tab) == "Does MTH 252 + MTH 253 count as Calculus II?"
  expect tab.is_visible("Saves 2 terms: 8 → 6")
  expect tab.texts(css(".gaps b")) == ["Polar coordinates"]
  tab.type("Note", "Syllabus seen")
  answer(tab, "Grant")
  expect standing(tab) == ["6", "4", "116"]

  for code in ["MATH 141", "CS 101", "CS 102", "PHYS 151", "ENGL 101"] {
    decide(tab, code, "Grant")
  }

  expect standing(tab) == ["6", "22", "98"]

  choose(tab, "MATH 241")
  expect tab.has_text(css(".cautions"), "It's short by 0.67 hours.")
  answer(tab, "Grant")
  expect standing(tab) == ["5", "25.33", "94.67"]

  choose(tab, "PHIL 215")
  expect tab.texts(css(".coverage")) == ["3 of 3 hours · 2 of 4 topics"]
  answer(tab, "General credit")
  expect standing(tab) == ["5", "28.33", "91.67"]

  decide(tab, "COMM 110", "Refuse")
  expect standing(tab) == ["5", "28.33", "91.67"]
  expect tab.texts(css(".entry b")) == ["MTH 252", "ART 131", "SP 111"]

  answer(tab, "General credit for all 3 leftovers")
  expect standing(tab) == ["5", "35.32", "84.68"]

  tab.click("See the statement")
  expect tab.texts(css(".totals dd")) == ["25.33", "9.99", "84.68", "5"]
  expect rows(tab, ".credits").has(
    "MATH 142 Calculus II MTH 252 (0.67) MTH 253 (3.33) 4.00 Not covered: Polar coordinates. Syllabus seen"
  )
  expect tab.has_text(css(".remaining"), "earning 84.68 hours takes at least 6 terms.")
  expect tab.is_visible("Print")
}
