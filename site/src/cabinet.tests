import test_tabs { BrowserTab, css, open_tab, role }
import ./helpers { answer, pick }

with test_tabs

// Returns what's saved for a student of the adviser's own, who has one verdict.
fn save_a_student(tab: BrowserTab) -> Text {
  answer(tab, "Grant")
  pick(tab, "Change name or school…")
  tab.type("Name", "Jon Berg")
  tab.click("Save")
  tab.stored(:local, "students") else panic("it has been saved")
}

test "the adviser is told if her students can't be read" {
  tab = open_tab("/")
  tab.store(:local, "students", save_a_student(tab).replace(`"grant"`, `"granted"`))
  tab.reload()
  expect tab.has_text(css("body"), "The students that were saved in this browser can't be read")
}
