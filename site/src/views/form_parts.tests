import test_tabs { BrowserTab, css, open_tab }
import ../helpers { Form, open_form, paste_courses }

with test_tabs

// Each list in a form. The course "Z" has just "N 1" in it.
table ListField | screen: Str  | label: Str        | cell: Literal {
  prerequisites | "Degree"     | "Prerequisites"   | "td:nth-child(4)"
  required      | "Degree"     | "Required topics" | "td:first-child small"
  taught        | "Transcript" | "Topics taught"   | "td:first-child small"
}

type Ending = enter | tab_away | nothing

fn listed(tab: BrowserTab, field: ListField) -> List<Text> {
  tab.texts(css("tr:has([aria-label='Edit Z']) {field.cell}"))
}

// Each name that's typed is the start of a longer one, which comes first.
fn open_lookalikes() -> BrowserTab {
  tab = open_tab("/?screen=transcript")
  paste_courses(
    tab,
    "code,title,hours,calendar,topics\nY,Y,3,quarter,N 1L; N 2L; N 2\nZ,Z,3,quarter,N 1",
  )
  tab.click("Degree")
  paste_courses(tab, """
    code,title,hours,prerequisites,topics
    N 1L,Lab,1,,N 1L; N 2L; N 2
    N 2L,Lab,1,,
    N 1,One,3,,
    N 2,Two,3,,
    Z,Z,3,N 1,N 1
    """)
  tab
}

test "a list gains just what's typed into it, however the typing ends" {
  set_time_limit(120s)
  (tab, field) = (open_lookalikes(), each(ListField.all))
  tab.click(field.screen)
  for (typed, expected) in [("N 2", "N 1, N 2"), ("n  1", "N 1")] {
    for ending in Ending.all {
      tab.click("Edit Z")
      tab.type(field.label, typed)
      match ending {
        :enter => tab.press("enter")
        :tab_away => tab.press("tab")
        :nothing => {}
      }

      tab.press_in("Title", "enter")
      expect (ending, listed(tab, field)) == (ending, [expected])
      if expected != "N 1" { tab.click("Undo") }
    }
  }
}

// A field of each form, and something to enter in it.
table entry_for(form: Form) -> (Str, Str) {
  :new_past or :past       => ("Title", "Welding")
  :course                  => ("Hours", "4.25")
  :paste                   => ("Rows", "code")
  :details                 => ("Name", "B.A.")
  :policy                  => ("Cap in semester hours", "ten")
  :by_hand                 => ("Past course", "ART 131 Drawing")
  :new_student or :student => ("Name", "Jon")
}

const asking = "Close without saving?"

test "Escape closes an untouched form, and asks about a changed one" {
  set_time_limit(120s)
  form = each(Form.all)
  (field, entry) = entry_for(form)
  tab = open_tab("/?screen={form.screen}")
  open_form(tab, form)
  tab.press("escape")
  expect tab.count(css("dialog")) == 0

  open_form(tab, form)
  tab.type(field, entry)
  entered = tab.value(field)
  tab.press("escape")
  expect tab.is_visible(asking)
  tab.click("Keep editing")
  expect tab.value(field) == entered
  tab.press("escape")
  tab.click("Discard changes")
  expect tab.count(css("dialog")) == 0 and tab.stored(:local, "students") is none
}

test "Cancel, Back and a reload don't ask" {
  set_time_limit(120s)
  tab = open_tab("/")
  tab.click("Transcript")
  tab.click("Add a course")
  tab.type("Title", "Welding")
  match each(0..3) {
    0 => tab.click("Cancel")
    1 => tab.back()
    else => tab.reload()
  }

  expect tab.count(css("dialog")) == 0
}

type ListChange = half_type | remove_chip | pick

test "Escape asks after any change to a list" {
  set_time_limit(120s)
  tab = open_tab("/?screen=degree")
  tab.click("Edit CS 240")
  match each(ListChange.all) {
    :half_type => {
      tab.type("Required topics", "Index")
      tab.press("escape")  // This closes just the suggestions.
      expect not tab.is_visible(asking)
    }
    :remove_chip => tab.click("Remove: SQL")
    :pick => {
      tab.press_in("Prerequisites", "down")
      tab.click("MATH 141 Calculus I")
      tab.focus("Title")
    }
  }

  tab.press("escape")
  expect tab.is_visible(asking)
}

test "moving through a form's fields isn't a change" {
  tab = open_tab("/?screen=degree")
  tab.click("Edit CS 240")
  for field in ["Hours", "Prerequisites", "Required topics", "Title"] { tab.focus(field) }
  tab.press("escape")
  expect tab.count(css("dialog")) == 0
}

// Measuring the field makes this run in Chromium, which treats a repeated Escape differently.
test "however often Escape is pressed, what was typed stays" {
  tab = open_tab("/?screen=transcript")
  tab.click("Add a course")
  tab.type("Title", "Welding")
  for count in 1..=6 {
    tab.press("escape")
    expect tab.is_visible(asking) == (count % 2 == 1)
  }

  expect tab.bounding_box(css("dialog .double input")).width > 0.0
    and tab.value("Title") == "Welding"
}

test "the buttons under Escape's question are on the right" {
  tab = open_tab("/?screen=transcript")
  tab.click("Add a course")
  tab.type("Title", "Welding")
  tab.press("escape")
  (last, text) = (tab.bounding_box("Discard changes"), tab.bounding_box(css("h2", text: asking)))
  expect (last.x + last.width).round() == (text.x + text.width).round()
}
