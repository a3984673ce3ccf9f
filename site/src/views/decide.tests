import test_tabs { BrowserTab, css, open_tab, wait }
import ../helpers { answer, choose, decide, figures, question }

with test_tabs

test "the queue starts with the matches that save most terms" {
  tab = open_tab("/")
  expect figures(tab) == ["8", "0 of 35.32", "120 of 120"]
  expect tab.texts(css(".entry b"))[..4] == ["MATH 142", "MATH 141", "MATH 241", "CS 101"]
  expect tab.texts(css(".entry .effect"))[..4]
    == ["Saves 2 terms", "Saves 1 term", "Saves 1 term", "Meets a requirement"]
  expect tab.texts(css(".entry")).last() == "ART 131 No match 2 hours left over"
}

test "a combined match shows each part's hours and topics, and its gap, before the verdict" {
  tab = open_tab("/")
  expect question(tab) == "Does MTH 252 + MTH 253 count as Calculus II?"
  expect tab.texts(css(".question .effect")) == ["Saves 2 terms: 8 → 6"]
  expect tab.texts(css(".earned"))[0] == "5 quarter hours, worth 3.33 here · Grade A−"
  expect tab.texts(css(".gives"))
    == ["Gives 0.67 hours of the 3.33 unspent", "Gives 3.33 hours of the 3.33 unspent"]
  expect tab.texts(css(".part-0 .wanted")) == ["Integration by parts", "Volumes"]
  expect tab.texts(css(".coverage")) == ["4 of 4 hours · 5 of 6 topics"]
  expect tab.texts(css(".source"))
    == ["MTH 252", "MTH 252", "MTH 253", "MTH 253", "MTH 253", "Not covered"]
  expect tab.texts(css(".cautions li")) == [
    "Required, but not covered: Polar coordinates",
    "It builds on MATH 141, which a grant here doesn't excuse.",
  ]
}

test "a grant shortens the degree, spends its hours, and is kept after a reload" {
  tab = open_tab("/")
  answer(tab, "Grant")
  expect tab.is_visible("Granted MATH 142 from MTH 252 + MTH 253. Down to 6 terms.")
  tab.reload()
  expect figures(tab) == ["6 down from 8", "4 of 35.32", "116 of 120"]
  choose(tab, "MATH 141")
  expect tab.texts(css(".gives"))[1] == "Gives 0.67 hours of the 2.66 unspent"
}

test "general credit counts hours but saves no term, and a refusal counts nothing" {
  tab = open_tab("/")
  answer(tab, "General credit")
  expect figures(tab) == ["8", "4 of 35.32", "116 of 120"]
  decide(tab, "COMM 110", "Refuse")
  expect figures(tab) == ["8", "4 of 35.32", "116 of 120"]
  choose(tab, "SP 111")
  expect question(tab) == "What should the rest of SP 111 count for?"
  expect not tab.is_visible("Grant")
}

test "hours that two matches want are flagged, and go to only one" {
  tab = open_tab("/")
  choose(tab, "CS 102")
  expect tab.is_visible("The same hours are proposed for CS 201, and can be spent only once.")
  expect tab.texts(css(".entry b")).has("CS 201")
  answer(tab, "Grant")
  expect not tab.texts(css(".entry b")).has("CS 201")
}

test "a match that's short of hours says so, and credits only what was earned" {
  tab = open_tab("/")
  choose(tab, "MATH 241")
  expect tab.is_visible("It's short by 0.67 hours. A grant leaves that to be made up in electives.")
  answer(tab, "Grant")
  expect figures(tab) == ["7 down from 8", "3.33 of 35.32", "116.67 of 120"]
}

test "a match that ties with another chain says why it saves nothing yet" {
  tab = open_tab("/")
  answer(tab, "Grant")
  expect tab.texts(css(".question .effect")) == ["On a longest chain"]
  expect tab.texts(css(".cautions li")) == [
    "Every required topic is covered.",
    "Another chain is just as long, so both have to shorten to save a term.",
  ]
  answer(tab, "Grant")
  expect tab.texts(css(".question .effect")) == ["Saves 1 term: 6 → 5"]
}

test "a double click gives one verdict, and a note doesn't follow to the next question" {
  tab = open_tab("/")
  tab.type("Note", "Seen the syllabus")
  tab.click("Grant")
  wait(150ms)
  tab.click("Grant")
  expect figures(tab)[1] == "4 of 35.32" and tab.value("Note") == ""
}

// The width of a piece of a bar, as a percentage of the whole bar.
fn share(tab: BrowserTab, bar: Str, piece: Str) -> F64 {
  (100.0 * tab.bounding_box(css("{bar} {piece}")).width / tab.bounding_box(css(bar)).width).round()
}

test "the bars are drawn to the hours that they stand for" {
  tab = open_tab("/")
  answer(tab, "Grant")
  decide(tab, "COMM 110", "General credit")
  choose(tab, "MATH 141")
  wait(1s)
  expect share(tab, ".part.part-1 .bar", ".spent") == 20.0
  expect share(tab, ".part.part-1 .bar", ".drawn") == 20.0
  expect share(tab, ".local .bar", ".part-0") == 83.0
  expect tab.count(css(".pips .met")) == 1 and tab.count(css(".pips i")) == 21
  expect tab.attribute(css(".track i"), "style") == "width: 6%;"

  tab.click("Transcript")
  expect share(tab, "tr:has([aria-label='Edit MTH 252']) .bar", ".grant") == 20.0
  expect share(tab, "tr:has([aria-label='Edit SP 111']) .bar", ".general") == 100.0
}

test "on a phone, a code in the question's heading stays on one line" {
  set_time_limit(120s)
  tab = open_tab("/")
  for width in 280..=420 by 20 {
    tab.resize(width, 800)
    heights =
      ["MTH 252", "MTH 253"].map(code => tab.bounding_box(css("h2 .code", text: code)).height)
    expect heights.all(height => height < 40.0)
  }
}
