import test_tabs { BrowserTab, css, open_tab }
import ./helpers { answer, pick }

with test_tabs

// Returns what's saved for a student of the adviser's own, who has one verdict.
fn save_a_student(tab: BrowserTab) -> Text {
  answer(tab, "Grant")
  pick(tab, "Change name or school…")
  tab.type("Name", "Jon Berg")
  tab.click("Save")
  tab.stored(:local, "students") else panic("it has been saved")
}

test "the adviser is told if her students can't be read" {
  tab = open_tab("/")
  tab.store(:local, "students", save_a_student(tab).replace(`"grant"`, `"granted"`))
  tab.reload()
  expect tab.has_text(css("body"), "The students that were saved in this browser can't be read")
}

type Damage = nothing | cut_short | mangled

test "however they're damaged, the students show, or she's told and can keep all that was saved" {
  set_time_limit(120s)
  (damage, eighths, is_reloaded) = (each(Damage.all), each(0..=8), each(true, false))
  tab = open_tab("/")
  saved = save_a_student(tab)
  start = saved.first_bytes(saved.size * eighths / 8)
  damaged = match damage {
    :nothing => saved
    :cut_short => "{start}\""
    :mangled => "{start}\"{saved.strip_prefix(start) else ""}"
  }

  tab.store(:local, "students", damaged)
  if is_reloaded { tab.reload() }

  // A change saves over the damaged text, which mustn't end her chance to keep it.
  answer(tab, "Refuse")
  is_lost = damage != :nothing and is_reloaded
  expect tab.texts(css("h1")) == if is_lost { ["Maya Okafor"] } else { ["Jon Berg"] }
  expect tab.is_visible("Save what was there") == (damage != :nothing)
  if damage != :nothing {
    tab.click("Save what was there")
    expect tab.downloads().map(file => file.text()) == [damaged]
  }
}
