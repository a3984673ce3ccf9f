// A form is left open in one tab while another changes what it shows.
import test_tabs { BrowserTab, css, open_tab, wait }
import ./helpers { Form, open_form }

with test_tabs

fn save(tab: BrowserTab, field: Str, text: Str) {
  tab.type(field, text)
  tab.press("enter")
  wait(1s)
}

test "a form that's left open doesn't list a past course again under its old code" {
  (first, second) = (open_tab("/?screen=transcript"), open_tab("/?screen=transcript"))
  first.click("Edit ART 131")
  second.click("Edit ART 131")
  save(second, "Code", "ART 132")
  save(first, "Grade", "B")
  expect second.texts(css(".heading p"))
    == ["Maya Okafor has 12 past courses, worth 35.32 hours here."]
}

// Each form that starts from saved text, and two of its fields.
const edited: List<(Form, Text, Text)> = [
  (:past, "Title", "Hours earned"),
  (:course, "Title", "Hours"),
  (:details, "Name", "Elective hours"),
  (:student, "Name", "Transferring from"),
]

test "no form undoes another tab's change, and one that's refused keeps what was typed" {
  set_time_limit(120s)
  (form, one, other) = each(edited)
  (first, second) = (open_tab("/?screen={form.screen}"), open_tab("/?screen={form.screen}"))
  open_form(first, form)
  open_form(second, form)
  save(second, other, "7")
  theirs = second.stored(:local, "students")

  save(first, one, "Corrected")
  if first.is_visible("Remove") { first.click("Remove") }
  expect first.stored(:local, "students") == theirs
  expect first.has_text(css("dialog"), "in another tab") and first.value(one) == "Corrected"

  first.click("Cancel")
  open_form(first, form)
  save(first, one, "Corrected")
  open_form(second, form)
  expect second.value(one) == "Corrected" and second.value(other).to_float() == 7.0
}

test "a form still saves after another tab's change to something else" {
  set_time_limit(120s)
  (form, one, _) = each(edited)
  (first, second) = (open_tab("/?screen={form.screen}"), open_tab("/"))
  open_form(first, form)
  second.click("Grant")
  wait(1s)
  save(first, one, "Corrected")
  expect first.count(css("dialog")) == 0 and first.has_text(css("main"), "Corrected")
  expect second.texts(css(".log p")) == ["Granted MATH 142 from MTH 252 + MTH 253"]
}
