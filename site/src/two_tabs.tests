// A form is left open in one tab while another changes what it shows.
import test_tabs { BrowserTab, css, open_tab, wait }

with test_tabs

fn save(tab: BrowserTab, field: Str, text: Str) {
  tab.type(field, text)
  tab.press("enter")
  wait(1s)
}

test "a form that's left open doesn't list a past course again under its old code" {
  (first, second) = (open_tab("/?screen=transcript"), open_tab("/?screen=transcript"))
  first.click("Edit ART 131")
  second.click("Edit ART 131")
  save(second, "Code", "ART 132")
  save(first, "Grade", "B")
  expect second.texts(css(".heading p"))
    == ["Maya Okafor has 12 past courses, worth 35.32 hours here."]
}
