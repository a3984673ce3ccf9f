import test_tabs { BrowserTab, css, open_tab }
import ../helpers {
  add_course, correct, open_file, paste_courses, pick, policy_shown, remove, set_policy,
}

with test_tabs

const no_policy = "Lowest grade for credit: none. Lowest grade for a grant: none. Cap: none."
const usual = "Lowest grade for credit: C. Lowest grade for a grant: B. Cap: 60 hours."

fn open_with_policy() -> BrowserTab {
  tab = open_tab("/")
  set_policy(tab, credit: "C", grant: "B", cap: "60")
  tab
}

test "a cap that's out of range or no number is refused, and the policy stays as it was" {
  set_time_limit(120s)
  tab = open_with_policy()
  tab.click("Degree")
  tab.click("Transfer policy")
  tab.type("Lowest grade for credit", "D")
  for cap in ["−1", "-1", "1000", "999.01", "ten", "1.234"] {
    tab.type("Cap in semester hours", cap)
    tab.click("Save")
    expect tab.has_text(css("dialog .alert"), "The cap has to be from 0 to 999 hours")
  }

  tab.reload()
  expect policy_shown(tab) == usual
}

test "a cap can be anything from 0 to 999" {
  set_time_limit(120s)
  tab = open_tab("/")
  for cap in ["0", "999", " 62.5 "] {
    set_policy(tab, cap: cap)
    expect policy_shown(tab).ends_with("Cap: {cap.trim()} hours.")
  }
}

test "the three settings are one step for Undo, and the form opens on them" {
  set_time_limit(120s)
  tab = open_with_policy()
  tab.click("Undo")
  expect policy_shown(tab) == no_policy and tab.is_disabled("Undo")
  tab.click("Redo")
  tab.reload()
  expect policy_shown(tab) == usual
  tab.click("Transfer policy")
  tab.click("Save")
  expect policy_shown(tab) == usual and tab.is_disabled("Undo")
}

test "a copy of the degree has a policy of its own, and so has a saved file" {
  set_time_limit(120s)
  tab = open_with_policy()
  pick(tab, "New student…")
  tab.type("Name", "Jon Berg")
  tab.click("Start")
  expect policy_shown(tab) == usual
  set_policy(tab)
  expect policy_shown(tab) == no_policy
  pick(tab, "Maya Okafor")
  expect policy_shown(tab) == usual

  pick(tab, "Save to a file")
  other = open_tab("/", browser: "colleague")
  open_file(other, tab.downloads()[0].body)
  expect policy_shown(other) == usual
}

test "the policy outlasts any other change to the degree" {
  set_time_limit(120s)
  tab = open_with_policy()
  tab.click("Degree")
  add_course(tab, "DS 499", "Thesis", "Hours", "3")
  paste_courses(tab, "code,title,hours\nDS 498,Seminar,1")
  correct(tab, "DS 499", "Hours", "4")
  remove(tab, "DS 498")
  tab.click("Name and electives")
  tab.type("Elective hours", "40")
  tab.click("Save")
  expect tab.is_visible("22 required courses and 40 hours of electives make 114 hours.")
  expect policy_shown(tab) == usual
}
