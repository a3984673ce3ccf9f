// A verdict lapses while a change to its courses makes it break a rule, and can come back.
import test_tabs { css, open_tab }
import ./helpers {
  Source, answer, choose, correct, correct_on, decide, enter, figures, lasting_figures, log,
  open_file, open_saved, pick, student_with_two_spellings,
}

with test_tabs

// Parts that are set aside

test "a combined match lapses while a part is set aside, and holds again once it's accepted" {
  tab = open_tab("/")
  answer(tab, "Grant")
  choose(tab, "MATH 141")
  answer(tab, "Set MTH 252 aside")
  expect tab.is_visible(
    "The verdict on MTH 252 + MTH 253 has lapsed, because MTH 252 is no longer accepted."
  )
  expect figures(tab) == ["8", "0 of 35.32", "120 of 120"]
  expect tab.texts(css(".lapsed del")) == ["Granted MATH 142 from MTH 252 + MTH 253"]

  answer(tab, "Accept MTH 252 again")
  expect figures(tab) == ["6 down from 8", "4 of 35.32", "116 of 120"]
  expect log(tab) == ["Granted MATH 142 from MTH 252 + MTH 253"]
}

test "a lapsed grant comes back with its note, if a later one left it the hours" {
  tab = open_tab("/")
  choose(tab, "MATH 141")
  tab.type("Note", "Syllabus seen")
  answer(tab, "Grant")
  tab.click("Transcript")
  tab.click("Accept MTH 251")
  tab.click("Decide")
  decide(tab, "MATH 142", "Grant")
  expect log(tab)[1]
    == "Granted MATH 141 from MTH 251 + MTH 252 Syllabus seen Lapsed, because MTH 251 is no longer accepted."

  answer(tab, "Accept MTH 251 again")
  expect tab.is_visible("The verdict on MTH 251 + MTH 252 holds again.")
  expect log(tab) == [
    "Granted MATH 141 from MTH 251 + MTH 252 Syllabus seen",
    "Granted MATH 142 from MTH 252 + MTH 253",
  ]
  expect figures(tab) == ["6 down from 8", "8 of 35.32", "112 of 120"]
}

test "a lapsed grant whose hours have gone says so, and waits until they're free" {
  tab = open_tab("/")
  decide(tab, "PHYS 151", "Grant")
  tab.click("Transcript")
  tab.click("Accept PH 214")
  tab.click("Decide")
  decide(tab, "PHYS 151", "General credit")
  answer(tab, "Accept PH 214 again")
  expect tab.is_visible(
    "The verdict on PH 211 + PH 214 stays lapsed, because PH 211 no longer has the hours."
  )
  expect figures(tab)[1] == "3 of 35.32"

  answer(tab, "Reopen: Gave 3 hours of general credit for PH 211")
  expect tab.is_visible("The verdict on PH 211 + PH 214 holds again.")
  expect log(tab) == ["Granted PHYS 151 from PH 211 + PH 214"]
}

test "a lapsed verdict that's discarded doesn't come back" {
  tab = open_tab("/")
  answer(tab, "Grant")
  choose(tab, "MATH 141")
  answer(tab, "Set MTH 252 aside")
  answer(tab, "Discard: Granted MATH 142 from MTH 252 + MTH 253")
  answer(tab, "Accept MTH 252 again")
  expect figures(tab)[0] == "8" and log(tab).is_empty()
}

// Courses that are removed or corrected

test "removing a part ends its combined match, and Undo brings both back" {
  tab = open_tab("/")
  answer(tab, "Grant")
  tab.click("Transcript")
  tab.click("Edit MTH 252")
  tab.click("Remove")
  tab.click("Decide")
  expect figures(tab) == ["8", "0 of 31.99", "120 of 120"]
  tab.click("Undo")
  expect figures(tab) == ["6 down from 8", "4 of 35.32", "116 of 120"]
}

test "removing a granted course gives its hours back, and says why" {
  tab = open_tab("/")
  decide(tab, "COMM 110", "Grant")
  tab.click("Degree")
  tab.click("Edit COMM 110")
  tab.click("Remove")
  expect tab.is_visible(
    "The verdict on SP 111 has lapsed, because COMM 110 is no longer in the degree."
  )
  tab.click("Decide")
  expect figures(tab) == ["8", "0 of 35.32", "117 of 117"]
  expect tab.texts(css(".entry")).last() == "SP 111 No match 3 hours left over"
}

test "a topic that's required after a grant ends it, and the match is asked again with that gap" {
  tab = open_tab("/")
  decide(tab, "CS 101", "Grant")
  tab.click("Degree")
  tab.click("Edit CS 101")
  enter(tab, "Required topics", "Debugging")
  tab.click("Save")
  expect tab.is_visible(
    "The verdict on CIS 161 has lapsed, because “Debugging” is a gap that wasn't shown."
  )
  tab.click("Decide")
  expect figures(tab)[1] == "0 of 35.32"
  choose(tab, "CS 101")
  expect tab.texts(css(".gaps b")) == ["Debugging"]
  answer(tab, "Grant")
  expect tab.texts(css(".log p")) == ["Granted CS 101 from CIS 161"]
}

test "answering a lapsed verdict's question again says what it replaces" {
  tab = open_tab("/")
  choose(tab, "ENGL 101")
  tab.type("Note", "Portfolio seen")
  answer(tab, "Grant")
  tab.click("Degree")
  tab.click("Edit ENGL 101")
  tab.type("Hours", "2")
  tab.click("Save")
  expect tab.is_visible("The verdict on WR 121 has lapsed, because ENGL 101 now has fewer hours.")
  tab.click("Decide")
  decide(tab, "ENGL 101", "Refuse")
  expect tab.is_visible(
    "This replaces a lapsed verdict: Granted ENGL 101 from WR 121, with the note “Portfolio seen”."
  )
  expect log(tab) == ["Refused WR 121 as ENGL 101"]
}

// Hours that are raised after a grant

test "a grant lapses while its course has more hours, and can be given again for those" {
  set_time_limit(120s)
  tab = open_tab("/")
  decide(tab, "MATH 142", "Grant")
  expect lasting_figures(tab) == ["6 down from 8", "4 of 35.32", "116 of 120"]
  correct_on(tab, "Degree", "MATH 142", "Hours", "5")
  expect lasting_figures(tab) == ["8", "0 of 35.32", "121 of 121"]
  expect tab.is_visible("Lapsed, because MATH 142 has more hours than when it was granted.")
  correct_on(tab, "Degree", "MATH 142", "Hours", "4")
  expect lasting_figures(tab) == ["6 down from 8", "4 of 35.32", "116 of 120"]

  correct_on(tab, "Degree", "MATH 142", "Hours", "5")
  decide(tab, "MATH 142", "Grant")
  expect lasting_figures(tab) == ["6 down from 8", "5 of 35.32", "116 of 121"]
  expect tab.texts(css(".log p")) == ["Granted MATH 142 from MTH 252 + MTH 253"]
}

test "a grant that was short of hours holds, and raised hours leave the other verdicts alone" {
  set_time_limit(120s)
  tab = open_tab("/")
  decide(tab, "MATH 241", "Grant")
  tab.click("Degree")
  correct(tab, "MATH 241", "Title", "Multivariable Calculus")
  tab.click("Decide")
  decide(tab, "MATH 142", "General credit")
  decide(tab, "COMM 110", "Refuse")
  for code in ["MATH 142", "COMM 110"] { correct_on(tab, "Degree", code, "Hours", "12") }
  expect figures(tab)[1] == "7.33 of 35.32" and tab.count(css(".lapsed")) == 0
}

test "an old grant is for the hours that its course was saved with, wherever it's saved next" {
  set_time_limit(120s)
  tab = open_saved(student_with_two_spellings, each(Source.all))
  correct_on(tab, "Degree", "ENGL 101", "Hours", "3.01")
  expect lasting_figures(tab)[1] == "2.66 of 37.98"
  pick(tab, "Save to a file")

  other = open_tab("/", browser: "colleague")
  open_file(other, tab.downloads()[0].body)
  expect figures(other)[1] == "2.66 of 37.98"
  correct_on(other, "Degree", "ENGL 101", "Hours", "3")
  expect figures(other)[1] == "5.66 of 37.98"
}

test "an old grant that was short of hours holds, and one that had too many can come back" {
  set_time_limit(120s)
  (saved_hours, credited) = each(("4", "5.66 of 37.98"), ("2", "2.66 of 37.98"))
  course = `"Composition","hours":`
  tab = open_saved(
    student_with_two_spellings.replace("{course}3", "{course}{saved_hours}"),
    :browser,
  )
  expect figures(tab)[1] == credited
  correct_on(tab, "Degree", "ENGL 101", "Hours", "3")
  expect figures(tab)[1] == "5.66 of 37.98"
}
