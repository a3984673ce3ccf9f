// An exception excuses one past course from both lowest grades.
import test_tabs { BrowserTab, css, open_tab }
import ./helpers {
  correct_on, decide, exceptions_on_statement, excuse, figures, lasting_figures, open_file, paste,
  pick, remove, set_policy,
}

with test_tabs

const reason_field = "Reason for the statement"

// The fewest terms and the hours credited.
fn standing(tab: BrowserTab) -> List<Text> {
  tab.click("Decide")
  lasting_figures(tab)[..2].map(figure => copy figure.cut(' ').0)
}

test "an exception brings a grant back, follows a corrected code, and ends with its grade" {
  set_time_limit(120s)
  tab = open_tab("/")
  decide(tab, "MATH 142", "Grant")
  decide(tab, "COMM 110", "General credit")
  expect standing(tab) == ["6", "7"]
  set_policy(tab, grant: "A−")
  expect standing(tab) == ["8", "3"]
  expect tab.texts(css(".lapsed small")) == [
    "Lapsed, because MTH 253 is graded B+, which doesn't meet the lowest grade for a grant (A−).",
  ]

  excuse(tab, "MTH 253", "")
  expect tab.is_visible("An exception needs a reason.")
  tab.type(reason_field, "Petition approved")
  tab.click("Save")
  expect tab.texts(css(".excused")) == ["Exception Petition approved"]
  expect standing(tab) == ["6", "7"]
  expect exceptions_on_statement(tab) == ["Exception for MTH 253, graded B+: Petition approved"]
  expect not tab.has_text(css(".holds"), "MTH 253")

  correct_on(tab, "Transcript", "MTH 253", "Code", "MTH 253H")
  correct_on(tab, "Transcript", "MTH 253H", "Grade", "b +")
  expect standing(tab) == ["6", "7"]
  correct_on(tab, "Transcript", "MTH 253H", "Grade", "B")
  expect tab.is_visible("The exception for MTH 253H has ended, because its grade has changed.")
  expect standing(tab) == ["8", "3"] and exceptions_on_statement(tab).is_empty()
  set_policy(tab, grant: "B")
  expect standing(tab) == ["6", "7"]
}

fn times_told(tab: BrowserTab, news: Str) -> Int {
  tab.texts(css(".toast")).count(text => text.starts_with(news))
}

test "the page says once that an exception has ended, under the course's new code" {
  set_time_limit(120s)
  tab = open_tab("/")
  set_policy(tab, credit: "B")
  for code in ["PHL 202", "SP 111"] { excuse(tab, code, "Petition approved") }
  tab.click("Decide")
  decide(tab, "PHIL 215", "Grant")
  tab.click("Transcript")
  tab.click("Edit PHL 202")
  tab.type("Code", "PHL 203")
  tab.type("Grade", "C")
  tab.click("Save")
  expect times_told(tab, "The exception for PHL 203 has ended") == 1
  expect times_told(tab, "The verdict on PHL 203 has lapsed") == 1
  tab.click("Undo")
  tab.click("Decide")
  expect figures(tab)[1] == "3 of 35.32"

  paste(tab, "code,grade / PHL 202,C / SP 111,B+")
  for code in ["PHL 202", "SP 111"] {
    expect times_told(tab, "The exception for {code} has ended") == 1
  }

  tab.click("Decide")
  expect figures(tab)[1] == "0 of 35.32"
}

test "it doesn't say so of one that's withdrawn, or when a course is removed" {
  set_time_limit(120s)
  tab = open_tab("/")
  set_policy(tab, credit: "B")
  for code in ["ART 131", "SP 111", "PHL 202"] { excuse(tab, code, "Petition approved") }
  remove(tab, "ART 131")
  tab.click("Change the exception for SP 111")
  tab.click("Withdraw")
  expect times_told(tab, "Removed ART 131") == 1 and times_told(tab, "The exception") == 0
}

test "an exception lifts both lowest grades, overrides no setting aside or cap, and can be withdrawn" {
  set_time_limit(120s)
  tab = open_tab("/")
  set_policy(tab, credit: "C", grant: "B")
  excuse(tab, "PHL 202", "Petition approved")
  tab.click("Decide")
  decide(tab, "PHIL 215", "Grant")
  tab.click("Transcript")
  tab.click("Accept PHL 202")
  expect standing(tab)[1] == "0"
  tab.click("Accept PHL 202 again")
  expect figures(tab)[1] == "3 of 35.32"
  set_policy(tab, credit: "C", grant: "B", cap: "2")
  expect figures(tab)[1] == "2 of 35.32"

  tab.click("Transcript")
  tab.click("Change the exception for PHL 202")
  expect tab.value(reason_field) == "Petition approved"
  tab.click("Withdraw")
  expect standing(tab)[1] == "0" and exceptions_on_statement(tab).is_empty()
}

test "a saved file has its exceptions, and one whose reason looks blank is turned away" {
  set_time_limit(120s)
  tab = open_tab("/")
  set_policy(tab, credit: "C")
  excuse(tab, "PHL 202", " \u{200b} ")
  expect tab.is_visible("An exception needs a reason.")
  tab.type(reason_field, "Petition approved")
  tab.click("Save")
  pick(tab, "Save to a file")
  saved = tab.downloads()[0].body

  other = open_tab("/", browser: "colleague")
  open_file(other, saved)
  expect other.is_visible("11 to decide")
  expect exceptions_on_statement(other) == ["Exception for PHL 202, graded C−: Petition approved"]
  open_file(other, saved.replace("Petition approved", " "))
  expect other.is_visible("That isn't a file that this page saved, or it's damaged.")
}
