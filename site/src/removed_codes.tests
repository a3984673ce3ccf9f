// A course that's added starts with no verdicts, whatever had its code before.
import test_tabs { BrowserTab, css, open_tab }
import ./helpers { add_course, answer, decide, figures, paste_courses, remove }

with test_tabs

fn says_to_discard(tab: BrowserTab, code: Str) -> Bool {
  tab.is_visible(
    "{code} was removed, and still has lapsed verdicts. Discard them under Decide to use its code."
  )
}

test "a past course can't be added under a removed one's code until its verdict is discarded" {
  set_time_limit(120s)
  tab = open_tab("/")
  decide(tab, "ART 131", "General credit")
  tab.click("Transcript")
  remove(tab, "ART 131")
  for code in ["ART 131", "ART131"] {
    add_course(tab, code, "Welding", "Hours earned", "3")
    expect says_to_discard(tab, "ART 131")
    tab.click("Cancel")
    paste_courses(tab, "code,title,hours,calendar\nBI 1,Cells,3,quarter\n{code},Welding,3,quarter")
    expect says_to_discard(tab, "ART 131")
    tab.click("Cancel")
  }

  tab.click("Decide")
  expect figures(tab)[1] == "0 of 33.32"
  answer(tab, "Discard: Gave 2 hours of general credit for ART 131")
  tab.click("Transcript")
  add_course(tab, "ART 131", "Welding", "Hours earned", "3")
  tab.click("Decide")
  expect figures(tab)[1] == "0 of 35.32"
  expect tab.texts(css(".entry")).last() == "ART 131 No match 2 hours left over"
}

test "a required course can't be added under a granted one's code, and Undo brings both back" {
  set_time_limit(120s)
  tab = open_tab("/")
  decide(tab, "COMM 110", "Grant")
  tab.click("Degree")
  remove(tab, "COMM 110")
  for code in ["COMM 110", "comm-110"] {
    add_course(tab, code, "Thesis", "Hours", "3")
    expect says_to_discard(tab, "COMM 110")
    tab.click("Cancel")
    paste_courses(tab, "code,title,hours\nBIO 1,Cells,3\n{code},Thesis,3")
    expect says_to_discard(tab, "COMM 110")
    tab.click("Cancel")
  }

  tab.click("Decide")
  expect figures(tab) == ["8", "0 of 35.32", "117 of 117"]
  tab.click("Undo")
  expect figures(tab) == ["8", "3 of 35.32", "117 of 120"]
}
