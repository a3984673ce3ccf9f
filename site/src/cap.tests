// The hours credited stop at the policy's cap, and the page shows which are over it.
import test_tabs { BrowserTab, css, open_tab }
import ./helpers { answer, choose, decide, figures, lasting_figures, rows, set_policy }

with test_tabs

const four_verdicts: List<(Text, Text)> = [
  ("ART 131", "General credit"),
  ("COMM 110", "General credit"),
  ("MATH 142", "Grant"),
  ("CS 101", "Grant"),
]

fn give(tab: BrowserTab, verdicts: [(Text, Text)]) {
  for (code, verdict) in verdicts { decide(tab, code, verdict) }
}

fn warning(tab: BrowserTab, code: Str) -> List<Text> {
  choose(tab, code)
  tab.texts(css(".excess"))
}

test "a question says how many more hours it would put over the cap" {
  set_time_limit(120s)
  tab = open_tab("/")
  set_policy(tab, cap: "10")
  give(tab, four_verdicts[..3])
  expect lasting_figures(tab) == ["6 down from 8", "9 of 35.32", "111 of 120", "9 of 10"]
  expect warning(tab, "CS 101") == ["Credit would put 3 hours over the cap."]
  answer(tab, "Grant")
  expect figures(tab)[3] == "10 of 10, and 3 over"
  expect warning(tab, "ENGL 101") == ["Credit would put 3 more hours over the cap."]

  set_policy(tab, cap: "16")
  expect warning(tab, "ENGL 101").is_empty()
  expect warning(tab, "PHYS 151") == ["Credit would put 1 hour over the cap."]
}

test "so do a leftover, the button for all of them, and the question that a key asks" {
  set_time_limit(120s)
  tab = open_tab("/")
  set_policy(tab, cap: "1.5")
  decide(tab, "COMM 110", "Refuse")
  expect warning(tab, "ART 131") == ["Credit would put 0.5 hours over the cap."]
  expect tab.is_visible("All 2 would put 3.5 hours over the cap.")
  choose(tab, "MATH 142")
  tab.press("g")
  expect tab.has_text(css("dialog"), "Polar coordinates. Credit would put 2.5 hours over the cap.")
}

type Order = as_listed | reversed | cap_afterward

test "the excess is the general credit of the course that was added last, in whatever order" {
  set_time_limit(120s)
  (tab, order) = (open_tab("/"), each(Order.all))
  if order != :cap_afterward { set_policy(tab, cap: "10") }
  give(tab, if order == :reversed { four_verdicts.reversed() } else { four_verdicts })
  if order == :cap_afterward { set_policy(tab, cap: "10") }
  expect lasting_figures(tab)[..3] == ["6 down from 8", "10 of 35.32", "110 of 120"]

  tab.click("Statement")
  expect tab.texts(css(".totals dd")) == ["8", "2", "110", "6"]
  expect tab.texts(css(".accounts thead th"))[3..]
    == ["Worth", "Courses", "General", "Over cap", "No credit", "Undecided"]
  accounts = rows(tab, ".accounts")
  expect [1, 2, 4, 9, 10].map(at => accounts[at]) == [
    "MTH 252 Integral Calculus A− 5 quarter 3.33 0.67 – – – 2.66",
    "MTH 253 Sequences and Series B+ 5 quarter 3.33 3.33 – – – –",
    "CIS 161 Intro to Programming A 6 quarter 4.00 4.00 – – – –",
    "ART 131 Drawing A 3 quarter 2.00 – 2.00 – – –",
    "SP 111 Speech, summer session B 3 semester 3.00 – – 3.00 – –",
  ]
}

test "after general credit, the excess comes out of grants, whose courses are still met" {
  set_time_limit(120s)
  tab = open_tab("/")
  set_policy(tab, cap: "10")
  give(tab, four_verdicts + [("ENGL 101", "Grant")])
  expect lasting_figures(tab)[2] == "110 of 120" and tab.is_visible("ENGL 101, granted")
  expect tab.texts(css(".progress li")).last()
    == "Electives 0 of 51 hours Includes 1 that grants put over the cap"
  tab.click("Transcript")
  expect tab.texts(css(".spending"))[8..11]
    == ["3 to ENGL 101, of which 1 over the cap", "2 over the cap", "3 over the cap"]

  tab.click("Statement")
  expect tab.texts(css(".totals dd")) == ["10", "0", "110", "6"]
  expect rows(tab, ".credits") == [
    "CS 101 Programming I CIS 161 (4) 4.00",
    "ENGL 101 Composition WR 121 (3) 3.00",
    "MATH 142 Calculus II MTH 252 (0.67) MTH 253 (3.33) 4.00 Not covered: Polar coordinates.",
    "Over the cap WR 121 (1) -1.00 Taken from grants. Their courses are still met.",
    "General credit ART 131 (2) 2.00",
    "General credit SP 111 (3) 3.00 Not counted as COMM 110.",
    "Over the cap ART 131 (2) SP 111 (3) -5.00 Taken from general credit.",
  ]
  expect rows(tab, ".accounts")[8..11] == [
    "WR 121 Academic Writing A− 4.5 quarter 3.00 2.00 – 1.00 – –",
    "ART 131 Drawing A 3 quarter 2.00 – – 2.00 – –",
    "SP 111 Speech, summer session B 3 semester 3.00 – – 3.00 – –",
  ]
  expect tab.is_visible("Electives have to add 51 hours.")

  set_policy(tab, cap: "0")
  expect lasting_figures(tab)
    == ["6 down from 8", "0 of 35.32", "120 of 120", "0 of 0, and 16 over"]
  expect tab.count(css(".log li")) == 5 and tab.count(css(".lapsed")) == 0
  set_policy(tab)
  expect lasting_figures(tab) == ["6 down from 8", "16 of 35.32", "104 of 120"]
}
