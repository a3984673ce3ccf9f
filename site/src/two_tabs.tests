// One tab changes what another is showing, or has open in a form.
import test_tabs { BrowserTab, css, open_tab, wait }
import ./helpers {
  Form, choose, correct_on, decide, enter, exceptions_on_statement, figures, log, open_form,
  policy_shown, set_policy,
}

with test_tabs

fn save(tab: BrowserTab, field: Str, text: Str) {
  enter(tab, field, text)
  wait(1s)
}

test "a form that's left open doesn't list a past course again under its old code" {
  (first, second) = (open_tab("/?screen=transcript"), open_tab("/?screen=transcript"))
  first.click("Edit ART 131")
  second.click("Edit ART 131")
  save(second, "Code", "ART 132")
  save(first, "Grade", "B")
  expect second.texts(css(".heading p"))
    == ["Maya Okafor has 12 past courses, worth 35.32 hours here."]
}

// Each form that starts from saved text, and two of its fields.
const edited: List<(Form, Text, Text)> = [
  (:past, "Title", "Hours earned"),
  (:course, "Title", "Hours"),
  (:details, "Name", "Elective hours"),
  (:student, "Name", "Transferring from"),
]

test "no form undoes another tab's change, and one that's refused keeps what was typed" {
  set_time_limit(120s)
  (form, one, other) = each(edited)
  (first, second) = (open_tab("/?screen={form.screen}"), open_tab("/?screen={form.screen}"))
  open_form(first, form)
  open_form(second, form)
  save(second, other, "7")
  theirs = second.stored(:local, "students")

  save(first, one, "Corrected")
  if first.is_visible("Remove") { first.click("Remove") }
  expect first.stored(:local, "students") == theirs
  expect first.has_text(css("dialog"), "in another tab") and first.value(one) == "Corrected"

  first.click("Cancel")
  open_form(first, form)
  save(first, one, "Corrected")
  open_form(second, form)
  expect second.value(one) == "Corrected" and second.value(other).to_float() == 7.0
}

test "a form still saves after another tab's change to something else" {
  set_time_limit(120s)
  (form, one, _) = each(edited)
  (first, second) = (open_tab("/?screen={form.screen}"), open_tab("/"))
  open_form(first, form)
  second.click("Grant")
  wait(1s)
  save(first, one, "Corrected")
  expect first.count(css("dialog")) == 0 and first.has_text(css("main"), "Corrected")
  expect second.texts(css(".log p")) == ["Granted MATH 142 from MTH 252 + MTH 253"]
}

test "a form that's left open doesn't excuse a grade that another tab has changed" {
  set_time_limit(120s)
  (first, second) = (open_tab("/"), open_tab("/"))
  set_policy(first, credit: "C")
  first.click("Transcript")
  first.click("Add an exception for PHL 202")
  correct_on(second, "Transcript", "PHL 202", "Grade", "F")
  wait(1s)
  first.type("Reason for the statement", "A near miss")
  first.click("Save")
  expect first.has_text(css("dialog"), "in another tab")
    and exceptions_on_statement(second).is_empty()
}

test "a form that's left open doesn't undo another tab's policy" {
  set_time_limit(120s)
  (first, second) = (open_tab("/?screen=degree"), open_tab("/"))
  first.click("Transfer policy")
  set_policy(second, credit: "C", grant: "B", cap: "60")
  wait(1s)
  first.type("Cap in semester hours", "30")
  first.click("Save")
  expect first.has_text(css("dialog"), "in another tab")
  expect policy_shown(second)
    == "Lowest grade for credit: C. Lowest grade for a grant: B. Cap: 60 hours."
}

test "a policy is still saved after another tab changes the degree's electives" {
  set_time_limit(120s)
  (first, second) = (open_tab("/?screen=degree"), open_tab("/?screen=degree"))
  open_form(first, :policy)
  first.type("Cap in semester hours", "60")
  open_form(second, :details)
  save(second, "Elective hours", "45")
  first.click("Save")
  wait(1s)
  for tab in [first, second] {
    expect tab.is_visible("21 required courses and 45 hours of electives make 115 hours.")
    expect policy_shown(tab).ends_with("Cap: 60 hours.")
  }
}

test "a match by hand is refused if another tab has since held its course back" {
  set_time_limit(120s)
  (first, second) = (open_tab("/"), open_tab("/"))
  first.click("Match by hand")
  first.type("Past course", "SP 111 Speech, summer session")
  first.type("Might count as", "ENGL 302 Technical Writing")
  set_policy(second, grant: "A")
  wait(1s)
  first.click("Compare them")
  expect first.has_text(css("dialog .alert"), "No grant, because SP 111 is graded B")
}

test "a grant is turned away if another tab raises the hours while it's being confirmed" {
  (first, second) = (open_tab("/"), open_tab("/"))
  choose(first, "MATH 241")
  first.press("g")
  correct_on(second, "Degree", "MATH 241", "Hours", "4.25")
  wait(1s)
  first.click(css("dialog button", text: "Grant"))
  expect first.is_visible("That question has changed. Please look at it again.")
  expect figures(first)[1] == "0 of 35.32"
}

test "two tabs can't spend the same hours, or undo each other's verdicts" {
  (first, second) = (open_tab("/"), open_tab("/"))
  decide(second, "ENGL 101", "Grant")
  choose(first, "CS 102")
  choose(second, "CS 201")
  first.click("Grant")
  wait(1s)
  expect not second.texts(css(".entry b")).has("CS 201") and second.is_disabled("Undo")
  expect figures(second)[1] == "6 of 35.32" and log(first) == log(second)
}
