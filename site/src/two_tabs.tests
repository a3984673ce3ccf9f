// A form is left open in one tab while another changes what it shows.
import test_tabs { BrowserTab, css, open_tab, wait }

with test_tabs

fn save(tab: BrowserTab, field: Str, text: Str) {
  tab.type(field, text)
  tab.press("enter")
  wait(1s)
}

test "a form that's left open doesn't list a past course again under its old code" {
  (first, second) = (open_tab("/?screen=transcript"), open_tab("/?screen=transcript"))
  first.click("Edit ART 131")
  second.click("Edit ART 131")
  save(second, "Code", "ART 132")
  save(first, "Grade", "B")
  expect second.texts(css(".heading p"))
    == ["Maya Okafor has 12 past courses, worth 35.32 hours here."]
}

// Each form that starts from something saved, and two of its fields.
table Form | screen: Str  | opener: Str              | one: Str | other: Str {
  past     | "transcript" | "Edit ART 131"           | "Title"  | "Hours earned"
  course   | "degree"     | "Edit CS 240"            | "Title"  | "Hours"
  details  | "degree"     | "Name and electives"     | "Name"   | "Elective hours"
  student  | "decide"     | "Change name or school…" | "Name"   | "Transferring from"
}

fn open_form(tab: BrowserTab, form: Form) {
  if form == :student { tab.click("Students") }
  tab.click(form.opener)
}

test "no form undoes another tab's change, and one that's refused keeps what was typed" {
  set_time_limit(120s)
  form = each(Form.all)
  (first, second) = (open_tab("/?screen={form.screen}"), open_tab("/?screen={form.screen}"))
  open_form(first, form)
  open_form(second, form)
  save(second, form.other, "7")
  theirs = second.stored(:local, "students")

  save(first, form.one, "Corrected")
  if first.is_visible("Remove") { first.click("Remove") }
  expect first.stored(:local, "students") == theirs
  expect first.has_text(css("dialog"), "in another tab") and first.value(form.one) == "Corrected"

  first.click("Cancel")
  open_form(first, form)
  save(first, form.one, "Corrected")
  open_form(second, form)
  expect second.value(form.one) == "Corrected" and second.value(form.other).to_float() == 7.0
}

test "a form still saves after another tab's change to something else" {
  set_time_limit(120s)
  form = each(Form.all)
  (first, second) = (open_tab("/?screen={form.screen}"), open_tab("/"))
  open_form(first, form)
  second.click("Grant")
  wait(1s)
  save(first, form.one, "Corrected")
  expect first.count(css("dialog")) == 0 and first.has_text(css("main"), "Corrected")
  expect second.texts(css(".log p")) == ["Granted MATH 142 from MTH 252 + MTH 253"]
}
