import test_tabs { css, open_tab }
import ../helpers { decide }

with test_tabs

test "requirements follow each verdict" {
  tab = open_tab("/")
  decide(tab, "MATH 241", "Grant")
  decide(tab, "PHIL 215", "General credit")
  decide(tab, "ENGL 101", "Grant")
  expect tab.texts(css(".progress li span"))
    == ["1 of 6", "0 of 9", "0 of 2", "1 of 4", "3 of 50.67 hours"]
  expect tab.texts(css(".progress small"))
    == ["MATH 241", "ENGL 101", "Includes 0.67 that grants fell short by"]
}
