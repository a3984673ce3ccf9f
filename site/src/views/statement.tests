import test_tabs { BrowserTab, css, open_tab }
import ../helpers {
  answer, choose, decide, excuse, figures, open_saved, rows, set_policy, student_with_two_spellings,
}

with test_tabs

test "before any verdict, the statement is a draft that awards nothing" {
  tab = open_tab("/?screen=statement")
  expect tab.texts(css(".stamp")) == ["Draft: 11 to decide"]
  expect tab.texts(css(".totals dd")) == ["0", "0", "120", "8"]
  expect tab.is_visible("No credit has been awarded.") and not tab.is_visible(css(".load"))
}

test "a whole review ends in a statement that accounts for every hour" {
  tab = open_tab("/")
  for code in ["MATH 142", "MATH 141", "MATH 241", "CS 101", "CS 102", "PHYS 151"] {
    decide(tab, code, "Grant")
  }

  decide(tab, "ENGL 101", "General credit")
  choose(tab, "COMM 110")
  tab.type("Note", "No recorded speeches")
  answer(tab, "Refuse")
  decide(tab, "SP 111", "Refuse")
  choose(tab, "PHIL 215")
  answer(tab, "Set PHL 202 aside")
  answer(tab, "General credit for all 2 leftovers")
  expect figures(tab) == ["5 down from 8", "29.32 of 35.32", "90.68 of 120"]

  tab.click("See the statement")
  expect not tab.is_visible(css(".stamp"))
  expect tab.texts(css(".totals dd")) == ["22.33", "6.99", "90.68", "5"]
  expect rows(tab, ".credits") == [
    "CS 101 Programming I CIS 161 (4) 4.00",
    "CS 102 Programming II CIS 162 (3) 3.00 Not covered: Exceptions.",
    "MATH 141 Calculus I MTH 251 (3.33) MTH 252 (0.67) 4.00",
    "MATH 142 Calculus II MTH 252 (0.67) MTH 253 (3.33) 4.00 Not covered: Polar coordinates.",
    "MATH 241 Calculus III MTH 254 (3.33) 3.33 Not covered: Line integrals, Green's theorem. Short by 0.67 hours.",
    "PHYS 151 Mechanics PH 211 (3) PH 214 (1) 4.00",
    "General credit MTH 252 (1.99) 1.99",
    "General credit ART 131 (2) 2.00",
    "General credit WR 121 (3) 3.00 Not counted as ENGL 101.",
  ]
  accounts = rows(tab, ".accounts")
  expect accounts[1] == "MTH 252 Integral Calculus A− 5 quarter 3.33 1.34 1.99 – –"
  expect accounts[10..] == [
    "SP 111 Speech, summer session B 3 semester 3.00 – – 3.00 –",
    "PHL 202 Ethics, summer session C− 3 semester 3.00 – – 3.00 –",
  ]
  expect tab.texts(css(".refusals li")) == [
    "Set aside PHL 202, Ethics, summer session",
    "Refused SP 111 as COMM 110: No recorded speeches",
    "Refused 3 hours of SP 111",
  ]
  expect tab.texts(css(".terms > li"))[2..]
    == ["Term 3 CS 420 Machine Learning", "Term 4 DS 490 Capstone I", "Term 5 DS 491 Capstone II"]
  expect tab.texts(css(".remaining > p")) == [
    "The prerequisites allow no fewer than 5 terms, because of MATH 220 → STAT 320 → CS 420 → DS 490 → DS 491.",
    "Electives have to add 43.68 hours.",
    "That counts prerequisites alone. At 15 hours a term, earning 90.68 hours takes at least 7 terms.",
  ]
}

test "each figure on the statement is under its own heading" {
  tab = open_tab("/")
  decide(tab, "MATH 142", "Grant")
  decide(tab, "ENGL 101", "General credit")
  decide(tab, "ART 131", "Refuse")
  tab.click("Statement")
  expect tab.texts(css(".totals > div")) == [
    "Hours toward courses 4",
    "Hours of general credit 3",
    "Hours still to earn 113",
    "Fewest terms 6",
  ]
  expect tab.texts(css(".accounts thead th"))
    == ["Past course", "Grade", "Earned", "Worth", "Courses", "General", "No credit", "Undecided"]
  accounts = rows(tab, ".accounts")
  expect accounts[1] == "MTH 252 Integral Calculus A− 5 quarter 3.33 0.67 – – 2.66"
  expect accounts[8..10] == [
    "WR 121 Academic Writing A− 4.5 quarter 3.00 – 3.00 – –",
    "ART 131 Drawing A 3 quarter 2.00 – – 2.00 –",
  ]
}

const link = "https://registrar.example.edu/transfer/syllabi/2026/cascade_community_college/MTH253_sequences_and_series_fall_2025_final.pdf"

// Letter paper is 720 pixels wide between its margins. Chromium shrinks a page that's any wider.
table Medium | width: Int {
  phone      | 390
  tablet     | 816
  laptop     | 1280
  paper      | 720
}

fn show_on(tab: BrowserTab, medium: Medium) {
  tab.resize(medium.width, 1000)
  tab.set_printing(medium == :paper)
}

test "a long link is wrapped, and cuts nothing out of another remark" {
  set_time_limit(120s)
  condition =
    "Approved by the chair of Computing on January 8, but only if she passes the placement test."
  tab = open_tab("/")
  for (code, note) in [("MATH 142", link), ("CS 201", condition)] {
    choose(tab, code)
    tab.type("Note", note)
    answer(tab, "Grant")
  }

  tab.click("Statement")
  for medium in Medium.all {
    show_on(tab, medium)
    expect tab.has_text(css(".credits"), link) and tab.has_text(css(".credits"), condition)
    expect not tab.overflows_horizontally(css("html, .sheet, .credits, .credits td"))
  }
}

// The statement of a student who has something in every part of it.
fn fullest_statement() -> BrowserTab {
  tab = open_saved(student_with_two_spellings, :browser)
  set_policy(tab, credit: "C", grant: "B+", cap: "5")
  for (code, verdict) in [
    ("MATH 142", "Grant"), ("CS 101", "General credit"), ("CS 102", "Refuse"),
  ] {
    choose(tab, code)
    tab.type("Note", "Typed")
    answer(tab, verdict)
  }

  choose(tab, "ART 131")
  answer(tab, "Set ART 131 aside")
  excuse(tab, "SP 111", "Typed")
  tab.click("Statement")
  tab
}

test "whatever was typed, wherever, is on the statement whole and within the page" {
  set_time_limit(120s)
  tab = fullest_statement()
  tab.resize(Medium.phone.width, 1000)
  usual_width = tab.bounding_box(css(".accounts table")).width

  // These are in its names, codes, titles, topics, grades, notes and reasons.
  long = "W".repeat(150)
  var saved = tab.stored(:local, "students") else ""
  for word in [
    "Maya", "Cascade", "Science", "MTH", "MATH", "ART", "WR", "CS", "Calculus", "Drawing", "Polar",
    "C−", "Typed",
  ] {
    expect tab.has_text(css(".sheet"), word)
    saved = saved.replace(word, word + long)
  }

  wanted = tab.texts(css(".sheet"))
  tab.store(:local, "students", saved)
  tab.reload()
  expect tab.texts(css(".sheet")).map(text => text.replace(long, "")) == wanted

  // In a narrow window the table of hours scrolls to its figures, but nothing typed may widen it.
  expect tab.bounding_box(css(".accounts table")).width == usual_width
  for medium in Medium.all {
    show_on(tab, medium)
    expect not tab.overflows_horizontally(css("html, .sheet, .credits, .sheet :is(h1, p, li, td)"))
    expect medium is :phone | :tablet or not tab.overflows_horizontally(css(".accounts"))
  }
}
