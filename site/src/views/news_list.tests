// Where the toasts go, and which of them show.
import test_tabs { BoundingBox, BrowserTab, css, open_tab, wait }
import ../helpers { answer, choose, decide, paste, pick, question, set_policy }

with test_tabs

fn overlap(a: BoundingBox, b: BoundingBox) -> Bool {
  a.x < b.x + b.width and b.x < a.x + a.width and a.y < b.y + b.height and b.y < a.y + a.height
}

test "a verdict's toast keeps clear of the map, the next verdict's buttons and the header's" {
  set_time_limit(120s)
  (width, height) = each((1920, 1080), (1440, 900), (1220, 720), (820, 1180))
  tab = open_tab("/")
  tab.resize(width, height)
  answer(tab, "Grant")
  expect tab.has_text(css(".toasts"), "Granted MATH 142")
  for other in [css(".map"), css(".question > footer"), css(".shell nav"), css(".tools")] {
    expect not overlap(tab.bounding_box(css(".toasts")), tab.bounding_box(other))
  }
}

test "quick verdicts leave the figures, the question's heading, the map and the buttons clear" {
  set_time_limit(120s)
  (width, height) = each((1280, 800), (1920, 1080), (1220, 800), (1160, 800), (820, 1180))
  tab = open_tab("/")
  tab.resize(width, height)
  set_policy(tab, cap: "10")
  for code in ["MATH 142", "CS 101", "ENGL 101"] {
    decide(tab, code, "Grant")
    expect tab.texts(css(".toast")).map(text => text.starts_with("Granted {code}")) == [true]
    for other in [
      css(".figures"), css(".question > header"), css(".question > footer"), css(".queue"),
      css(".map"), css(".shell nav"), css(".tools"),
    ] {
      expect not overlap(tab.bounding_box(css(".toasts")), tab.bounding_box(other))
    }
  }

  // No earlier toast comes back as the later ones go.
  for _ in 0..12 {
    expect tab.texts(css(".toast")).all(text => text.starts_with("Granted ENGL 101"))
    wait(500ms)
  }
}

test "a verdict's toast hides no other news, which keeps clear of the figures too" {
  set_time_limit(120s)
  tab = open_tab("/")
  tab.resize(1280, 800)
  set_policy(tab, cap: "10")
  answer(tab, "Grant")
  tab.click("MATH 141, term 1")
  answer(tab, "Set MTH 252 aside")
  answer(tab, "Grant")
  shown = tab.texts(css(".toast"))
  expect shown.size == 3
    and shown[1].starts_with("Set MTH 252 aside")
    and shown[2].contains("lapsed")
  expect not overlap(tab.bounding_box(css(".toasts")), tab.bounding_box(css(".figures")))
}

// The parts of Decide that no toast may cover.
const kept_clear = ".figures, .question h2, .question > footer button, .entry"

fn lapse_by_paste(tab: BrowserTab, codes: [Text], lines: Str) {
  for code in codes { decide(tab, code, "Grant") }
  paste(tab, lines)
  tab.click("Decide")
}

test "three lapses are all told, clear of the figures, the question, the queue and the map" {
  set_time_limit(120s)
  tab = open_tab("/")
  tab.resize(1280, 800)
  set_policy(tab, credit: "C")
  lapse_by_paste(
    tab,
    ["ENGL 101", "CS 101", "COMM 110"],
    "code,grade / WR 121,F / CIS 161,W / SP 111,D",
  )
  for part in ["WR 121", "CIS 161", "SP 111"] {
    expect tab.has_text(css(".toasts"), "The verdict on {part} has lapsed")
  }

  list = tab.bounding_box(css(".toasts"))
  for toast in tab.bounding_boxes(css(".toast")) {
    expect toast.y + toast.height <= min(list.y + list.height, 800.0)
    expect not tab.bounding_boxes(css("{kept_clear}, .map")).any(other => overlap(toast, other))
  }
}

test "however much news there is, in any window, it keeps clear of what's being decided" {
  set_time_limit(120s)
  tab = open_tab("/")
  set_policy(tab, credit: "C", cap: each("", "10"))
  lapse_by_paste(
    tab,
    ["ENGL 101", "CS 101", "CS 102", "COMM 110", "PHYS 151", "MATH 241"],
    "code,grade / WR 121,F / CIS 161,F / CIS 162,F / SP 111,F / PH 211,F / MTH 254,F",
  )
  for (width, height) in [
    (1920, 1080), (1280, 800), (1220, 600), (1160, 800), (900, 800), (820, 1180), (390, 800),
  ] {
    tab.resize(width, height)
    expect tab.count(css(".toast[data-kind=warning]")) == 6
    list = tab.bounding_box(css(".toasts"))
    expect list.x >= 0.0
      and list.x + list.width <= F64(width)
      and list.y + list.height <= F64(height)
    expect not tab.bounding_boxes(css(kept_clear)).any(other => overlap(list, other))
  }

  // Toasts that don't fit in their list mustn't spill out of it.
  tab.resize(1000, 800)
  choose(tab, "MATH 141")
  expect question(tab).ends_with("Calculus I?")
}

test "on Decide, a verdict's toast hides that of a paste on Degree, but not one on Transcript" {
  set_time_limit(120s)
  (screen, lines, shown) = each(
    ("Degree", "code,title,hours / Z 1,Zoology,3", 1),
    ("Transcript", "code,title,hours,calendar / Z 1,Zoology,3,quarter", 2),
  )
  tab = open_tab("/")
  paste(tab, lines, screen: screen)
  tab.click("Decide")
  expect tab.is_visible("Added 1 course.")
  answer(tab, "Grant")
  expect tab.texts(css(".toast")).size == shown
}

test "while the degree is empty, Decide has its toasts where the other screens do" {
  set_time_limit(120s)
  tab = open_tab("/")
  tab.resize(1280, 800)
  pick(tab, "New student…")
  tab.type("Name", "Jon Berg")
  tab.click(css("input[type=checkbox]"))
  tab.click("Start")
  paste(tab, "code,title,hours,calendar / EN 1,Essays,3,semester")
  wait(1s)
  elsewhere = tab.bounding_box(css(".toasts"))
  tab.click("Decide")
  expect tab.is_visible("Added 1 course.") and tab.bounding_box(css(".toasts")) == elsewhere
}
