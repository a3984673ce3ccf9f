// A grant holds only while its course has no more hours than the adviser saw.
import test_tabs { css, open_tab, wait }
import ./helpers {
  Source, choose, correct, correct_on, decide, figures, lasting_figures, open_file, open_saved,
  pick, student_with_two_spellings,
}

with test_tabs

test "a grant lapses while its course has more hours, and can be given again for those" {
  set_time_limit(120s)
  tab = open_tab("/")
  decide(tab, "MATH 142", "Grant")
  expect lasting_figures(tab) == ["6 down from 8", "4 of 35.32", "116 of 120"]
  correct_on(tab, "Degree", "MATH 142", "Hours", "5")
  expect lasting_figures(tab) == ["8", "0 of 35.32", "121 of 121"]
  expect tab.is_visible("Lapsed, because MATH 142 has more hours than when it was granted.")
  correct_on(tab, "Degree", "MATH 142", "Hours", "4")
  expect lasting_figures(tab) == ["6 down from 8", "4 of 35.32", "116 of 120"]

  correct_on(tab, "Degree", "MATH 142", "Hours", "5")
  decide(tab, "MATH 142", "Grant")
  expect lasting_figures(tab) == ["6 down from 8", "5 of 35.32", "116 of 121"]
  expect tab.texts(css(".log p")) == ["Granted MATH 142 from MTH 252 + MTH 253"]
}

test "a grant that was short of hours holds, and raised hours leave the other verdicts alone" {
  set_time_limit(120s)
  tab = open_tab("/")
  decide(tab, "MATH 241", "Grant")
  tab.click("Degree")
  correct(tab, "MATH 241", "Title", "Multivariable Calculus")
  tab.click("Decide")
  decide(tab, "MATH 142", "General credit")
  decide(tab, "COMM 110", "Refuse")
  for code in ["MATH 142", "COMM 110"] { correct_on(tab, "Degree", code, "Hours", "12") }
  expect figures(tab)[1] == "7.33 of 35.32" and tab.count(css(".lapsed")) == 0
}

test "a grant is turned away if another tab raises the hours while it's being confirmed" {
  (first, second) = (open_tab("/"), open_tab("/"))
  choose(first, "MATH 241")
  first.press("g")
  correct_on(second, "Degree", "MATH 241", "Hours", "4.25")
  wait(1s)
  first.click(css("dialog button", text: "Grant"))
  expect first.is_visible("That question has changed. Please look at it again.")
  expect figures(first)[1] == "0 of 35.32"
}

test "an old grant is for the hours that its course was saved with, wherever it's saved next" {
  set_time_limit(120s)
  tab = open_saved(student_with_two_spellings, each(Source.all))
  correct_on(tab, "Degree", "ENGL 101", "Hours", "3.01")
  expect lasting_figures(tab)[1] == "2.66 of 37.98"
  pick(tab, "Save to a file")

  other = open_tab("/", browser: "colleague")
  open_file(other, tab.downloads()[0].body)
  expect figures(other)[1] == "2.66 of 37.98"
  correct_on(other, "Degree", "ENGL 101", "Hours", "3")
  expect figures(other)[1] == "5.66 of 37.98"
}

test "an old grant that was short of hours holds, and one that had too many can come back" {
  set_time_limit(120s)
  (saved_hours, credited) = each(("4", "5.66 of 37.98"), ("2", "2.66 of 37.98"))
  course = `"Composition","hours":`
  tab = open_saved(
    student_with_two_spellings.replace("{course}3", "{course}{saved_hours}"),
    :browser,
  )
  expect figures(tab)[1] == credited
  correct_on(tab, "Degree", "ENGL 101", "Hours", "3")
  expect figures(tab)[1] == "5.66 of 37.98"
}
