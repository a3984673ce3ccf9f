import test_tabs { css, open_tab }
import ../helpers { answer, choose, decide, fill_in, question }

with test_tabs

test "each past course shows what it's worth and where its hours went" {
  tab = open_tab("/")
  answer(tab, "Grant")
  decide(tab, "MATH 141", "General credit")
  tab.click("Transcript")
  tab.click("Accept MTH 254")
  expect tab.texts(css(".worth"))[0] == "3.33 5 quarter"
  expect tab.texts(css(".spending"))[..4] == [
    "3.33 general",
    "0.67 to MATH 142, 0.67 general, 1.99 undecided",
    "3.33 to MATH 142",
    "3.33 no credit",
  ]
}

test "a new course is matched at once, even if its last topic wasn't entered" {
  tab = open_tab("/?screen=transcript")
  tab.click("Add a course")
  fill_in(tab, " mth  261", "Matrix Methods", "Hours earned", "4.5")
  tab.type("Topics taught", "matrices")
  tab.press("enter")
  tab.type("Topics taught", "Eigenvalues")
  tab.click("Save")
  expect tab.is_visible("Maya Okafor has 13 past courses, worth 38.32 hours here.")
  tab.click("Decide")
  choose(tab, "MATH 220")
  expect question(tab) == "Does MTH 254 + MTH 261 count as Linear Algebra?"
  expect tab.texts(css(".gaps b")) == ["Least squares"]
}

test "a course needs its details and a code of its own, and Cancel changes nothing" {
  tab = open_tab("/?screen=transcript")
  tab.click("Add a course")
  tab.click("Save")
  expect tab.is_visible("A course needs a code, a title and its hours.")
  fill_in(tab, "MTH 1", "Nothing", "Hours earned", "0")
  tab.click("Save")
  fill_in(tab, "mth 251", "Calculus again", "Hours earned", "5")
  tab.click("Save")
  expect tab.is_visible("MTH 251 is already on the transcript.")
  tab.click("Cancel")
  expect tab.is_disabled("Undo")
}

test "correcting a course that's set aside leaves it set aside" {
  tab = open_tab("/?screen=transcript")
  expect tab.is_checked("Accept PHL 202")
  tab.click("Accept PHL 202")
  tab.click("Edit PHL 202")
  tab.type("Grade", "D")
  tab.click("Save")
  expect not tab.is_checked("Accept PHL 202")
}
