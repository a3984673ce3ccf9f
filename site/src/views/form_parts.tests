import test_tabs { BrowserTab, css, open_tab }
import ../helpers { paste_courses }

with test_tabs

// Each list in a form. The course "Z" has just "N 1" in it.
table ListField | screen: Str  | label: Str        | cell: Literal {
  prerequisites | "Degree"     | "Prerequisites"   | "td:nth-child(4)"
  required      | "Degree"     | "Required topics" | "td:first-child small"
  taught        | "Transcript" | "Topics taught"   | "td:first-child small"
}

type Ending = enter | tab_away | nothing

fn listed(tab: BrowserTab, field: ListField) -> List<Text> {
  tab.texts(css("tr:has([aria-label='Edit Z']) {field.cell}"))
}

// Each name that's typed is the start of a longer one, which comes first.
fn open_lookalikes() -> BrowserTab {
  tab = open_tab("/?screen=transcript")
  paste_courses(
    tab,
    "code,title,hours,calendar,topics\nY,Y,3,quarter,N 1L; N 2L; N 2\nZ,Z,3,quarter,N 1",
  )
  tab.click("Degree")
  paste_courses(tab, """
    code,title,hours,prerequisites,topics
    N 1L,Lab,1,,N 1L; N 2L; N 2
    N 2L,Lab,1,,
    N 1,One,3,,
    N 2,Two,3,,
    Z,Z,3,N 1,N 1
    """)
  tab
}

test "a list gains just what's typed into it, however the typing ends" {
  set_time_limit(120s)
  (tab, field) = (open_lookalikes(), each(ListField.all))
  tab.click(field.screen)
  for (typed, expected) in [("N 2", "N 1, N 2"), ("n  1", "N 1")] {
    for ending in Ending.all {
      tab.click("Edit Z")
      tab.type(field.label, typed)
      match ending {
        :enter => tab.press("enter")
        :tab_away => tab.press("tab")
        :nothing => {}
      }

      tab.press_in("Title", "enter")
      expect (ending, listed(tab, field)) == (ending, [expected])
      if expected != "N 1" { tab.click("Undo") }
    }
  }
}
