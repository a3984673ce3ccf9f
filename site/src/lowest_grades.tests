// What the policy's two lowest grades hold back, and what the page says about it.
import test_tabs { BrowserTab, css, open_tab }
import ./helpers {
  Source, answer, choose, correct, decide, figures, lasting_figures, open_saved, paste_courses,
  rows, set_policy,
}

with test_tabs

// A file that the page saved before there was a policy. It's the sample, with HST 101, graded F,
// added and given general credit.
const student_with_an_f: Str = embed "version_2_student.json"

// The queue's matches and its leftovers, which a reload mustn't change.
fn queue(tab: BrowserTab) -> (List<Text>, List<Text>) {
  shown = tab.texts(css(".entry"))
  tab.reload()
  expect tab.texts(css(".entry")) == shown
  (courses, details) = (tab.texts(css(".entry b")), tab.texts(css(".entry small:not(.gap-count)")))
  var matches = List<Text>(), leftovers = List<Text>()
  for at, detail in details {
    if detail.ends_with("left over") {
      leftovers.push(courses[at])
    } else {
      matches.push("{courses[at]} from {detail}")
    }
  }

  (matches, leftovers)
}

// The past courses that can be matched by hand.
fn offered(tab: BrowserTab) -> List<Text> {
  tab.click("Match by hand")
  tab.texts(css("dialog label:first-of-type option"))[1..]
    .map(it => it.words().list()[..2].join(" "))
}

test "a course below the lowest grade for credit is asked nothing, and gets no credit" {
  set_time_limit(120s)
  tab = open_tab("/")
  expect tab.has_text(css("main"), "Grades aren't being checked") and tab.is_visible("11 to decide")
  set_policy(tab, credit: "C")
  expect not tab.has_text(css("main"), "Grades aren't being checked")
    and tab.is_visible("10 to decide")
  (matches, leftovers) = queue(tab)
  expect leftovers == ["ART 131"]
    and not matches.any(it => it.contains("PHIL") or it.contains("PHL"))

  reason =
    "No credit, because PHL 202 is graded C−, which doesn't meet the lowest grade for credit (C)."
  tab.click("Statement")
  tab.set_printing(true)
  expect tab.is_visible("Lowest grade for credit: C. Lowest grade for a grant: none. Cap: none.")
  expect rows(tab, ".accounts")[11]
    == "PHL 202 Ethics, summer session C− 3 semester 3.00 – – 3.00 –"
  expect tab.texts(css(".holds li")) == [reason]
  tab.set_printing(false)
  tab.click("Transcript")
  expect tab.texts(css(".held")) == ["Held back {reason}"] and tab.is_checked("Accept PHL 202")

  set_policy(tab, credit: "C−")
  expect tab.is_visible("11 to decide")
  tab.click("Transcript")
  correct(tab, "PHL 202", "Grade", "c -")
  tab.visit("/")
  expect tab.is_visible("11 to decide")
}

test "Decide says that grades aren't checked until one of the lowest grades is set" {
  set_time_limit(120s)
  tab = open_tab("/")
  set_policy(tab, cap: "60")
  expect tab.is_visible(css(".unchecked"))
  set_policy(tab, grant: "D")
  expect not tab.is_visible(css(".unchecked"))
}

test "a course below the lowest grade for a grant is a leftover, and can't be matched by hand" {
  set_time_limit(120s)
  tab = open_tab("/")
  set_policy(tab, credit: "C−", grant: "A−")
  expect queue(tab)
    == (
      ["MATH 141 from MTH 251 + MTH 252", "CS 101 from CIS 161", "ENGL 101 from WR 121"],
      ["MTH 253", "MTH 254", "CIS 162", "PH 211", "PH 214", "ART 131", "SP 111", "PHL 202"],
    )
  choose(tab, "ART 131")
  expect tab.count(css(".held")) == 0
  choose(tab, "MTH 253")
  expect tab.texts(css(".held")) == [
    "No grant, because MTH 253 is graded B+, which doesn't meet the lowest grade for a grant (A−).",
  ]
  expect offered(tab) == ["MTH 251", "MTH 252", "CIS 161", "PH 214", "WR 121", "ART 131"]
  tab.type("Might count as", "MATH 142 Calculus II")
  tab.click("Compare them")
  expect tab.is_visible("Choose a past course, and the course that it might count as.")
}

test "F, W, a number and a blank get no credit, and a pass gets only general credit" {
  set_time_limit(120s)
  tab = open_tab("/")
  set_policy(tab, credit: "D", grant: "C−")
  tab.click("Transcript")
  paste_courses(tab, """
    code,title,hours,calendar,grade
    HST 101,History,3,semester,F
    GEO 105,Geography,3,semester,W
    MUS 110,Music,3,semester,P
    SOC 204,Sociology,3,semester,3.7
    PSY 201,Psychology,3,semester,
    """)
  tab.click("Decide")
  expect queue(tab).1 == ["ART 131", "MUS 110"]
  expect offered(tab).last() == "PHL 202"
  tab.click("Cancel")
  choose(tab, "MUS 110")
  answer(tab, "General credit for all 2 leftovers")
  expect lasting_figures(tab)[1] == "5 of 50.32"
  tab.click("Statement")
  expect rows(tab, ".accounts")[12..] == [
    "HST 101 History F 3 semester 3.00 – – 3.00 –",
    "GEO 105 Geography W 3 semester 3.00 – – 3.00 –",
    "MUS 110 Music P 3 semester 3.00 – 3.00 – –",
    "SOC 204 Sociology 3.7 3 semester 3.00 – – 3.00 –",
    "PSY 201 Psychology None 3 semester 3.00 – – 3.00 –",
  ]
  expect tab.texts(css(".holds li"))[2..] == [
    "No grant, because MUS 110 is graded P, which doesn't meet the lowest grade for a grant (C−).",
    "No credit, because SOC 204 is graded 3.7, which doesn't meet the lowest grade for credit (D).",
    "No credit, because PSY 201 has no grade to meet the lowest grade for credit (D).",
  ]
}

test "a student who was saved before the policy has none, until one makes their verdict lapse" {
  set_time_limit(120s)
  tab = open_saved(student_with_an_f, each(Source.all))
  expect lasting_figures(tab)[1] == "3 of 38.32" and tab.is_visible(css(".unchecked"))
  set_policy(tab, credit: "D−")
  reason = "because HST 101 is graded F, which doesn't meet the lowest grade for credit (D−)."
  expect tab.is_visible("The verdict on HST 101 has lapsed, {reason}")
  expect lasting_figures(tab)[1] == "0 of 38.32" and tab.is_visible("Lapsed, {reason}")
}

test "a question says so if its course has no grade" {
  set_time_limit(120s)
  tab = open_tab("/?screen=transcript")
  correct(tab, "SP 111", "Grade", "")
  tab.click("Decide")
  choose(tab, "COMM 110")
  expect tab.texts(css(".earned")) == ["3 semester hours · No grade"]
}

test "general credit on a match stands, and reopening it says why the match is gone" {
  set_time_limit(120s)
  tab = open_tab("/")
  decide(tab, "COMM 110", "General credit")
  set_policy(tab, grant: "A")
  expect figures(tab)[1] == "3 of 35.32"
  tab.click("Reopen: Gave 3 hours of general credit for SP 111")
  expect tab.has_text(css(".toasts"), "It can't be matched again, because SP 111 is graded B")
}
