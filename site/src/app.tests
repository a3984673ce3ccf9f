import test_tabs { css, open_tab }
import ./helpers { answer, figures, set_policy }

with test_tabs

test "every screen fits a phone" {
  set_time_limit(120s)
  tab = open_tab("/")
  tab.resize(360, 740)
  if each(false, true) { set_policy(tab, credit: "C", grant: "B", cap: "2.5") }
  answer(tab, "Grant")
  for screen in Screen.all {
    tab.click(screen.label)
    expect not tab.overflows_horizontally(css("html"))
  }
}

test "on paper, the statement has no buttons, and its tables fit" {
  set_time_limit(120s)
  tab = open_tab("/")
  if each(false, true) { set_policy(tab, credit: "C", grant: "B", cap: "2.5") }
  answer(tab, "Grant")
  tab.click("Statement")
  expect tab.is_visible("Print") and tab.is_visible("Undo")
  expect not tab.overflows_horizontally(css(".accounts"))
  tab.resize(720, 1000)
  tab.set_printing(true)
  expect not tab.is_visible("Print") and not tab.is_visible("Undo")
  expect not tab.overflows_horizontally(css(".credits"))
  expect not tab.overflows_horizontally(css(".accounts"))
}

test "damaged storage gives the sample, and an unknown screen doesn't blank the page" {
  tab = open_tab("/")
  tab.store(:local, "students", `{"folders":[],"next_id":1,"last_opened":1}`)
  tab.visit("/?screen=nonsense")
  expect figures(tab)[0] == "8"
}

test "random clicks and typing never break the page" {
  set_time_limit(120s)
  tab = open_tab("/?screen={each("decide", "transcript", "degree")}")
  tab.run_random_steps(60)
}
