import random
import test_tabs { BrowserTab, css, in_row, open_tab, wait }
import ./helpers { answer, choose, correct_on, decide, figures, pick, rows }

with test_tabs

test "a verdict that's reopened has its note again" {
  tab = open_tab("/")
  tab.type("Note", "Syllabus seen")
  answer(tab, "Grant")
  answer(tab, "Reopen: Granted MATH 142 from MTH 252 + MTH 253")
  expect tab.value("Note") == "Syllabus seen"
}

test "a verdict that's undone has its note again, and Redo gives it with its note" {
  set_time_limit(120s)
  tab = open_tab("/")
  tab.type("Note", "Syllabus seen")
  answer(tab, "Refuse")
  tab.click("Undo")
  expect tab.value("Note") == "Syllabus seen"
  tab.click("Redo")
  expect tab.texts(css(".log p")) == ["Refused MTH 252 + MTH 253 as MATH 142 Syllabus seen"]
  tab.click("Undo")
  tab.reload()
  answer(tab, "Grant")
  tab.click("Statement")
  expect rows(tab, ".credits") == [
    "MATH 142 Calculus II MTH 252 (0.67) MTH 253 (3.33) 4.00 Not covered: Polar coordinates. Syllabus seen",
  ]
}

test "crediting all the leftovers keeps the note on each" {
  tab = open_tab("/")
  decide(tab, "COMM 110", "Refuse")
  choose(tab, "SP 111")
  tab.type("Note", "Summer session")
  choose(tab, "ART 131")
  tab.type("Note", "Portfolio seen")
  answer(tab, "General credit for all 2 leftovers")
  expect tab.texts(css(".log small")) == ["Summer session", "Portfolio seen"]
}

test "undoing the credit for all the leftovers gives each its note back, once and trimmed" {
  set_time_limit(120s)
  tab = open_tab("/")
  decide(tab, "COMM 110", "Refuse")
  for (code, note) in [("SP 111", "  Speech seen "), ("ART 131", "Portfolio seen")] {
    choose(tab, code)
    tab.type("Note", note)
  }

  answer(tab, "General credit for all 2 leftovers")
  expect figures(tab)[1] == "5 of 35.32"
  tab.click("Undo")
  choose(tab, "SP 111")
  expect tab.value("Note") == "Speech seen"
  answer(tab, "General credit")
  decide(tab, "ART 131", "Refuse")
  expect tab.texts(css(".log small")) == ["Portfolio seen", "Speech seen"]
  expect figures(tab)[1] == "3 of 35.32"
}

test "a note that has no verdict yet is kept after a reload" {
  tab = open_tab("/")
  tab.type("Note", "Asked for the syllabus")
  tab.reload()
  expect tab.value("Note") == "Asked for the syllabus"
}

type Detour = reload | new_tab | other_student | reopen | set_aside | past_codes | local_code

// Chooses a question whose code may have been corrected.
fn turn_to(tab: BrowserTab, code: Str) {
  choose(tab, tab.texts(css(".entry b")).first_where(it => it.starts_with(code)) else code)
}

test "whatever the adviser does meanwhile, each note ends up with its own verdict" {
  set_time_limit(120s)
  var tab = open_tab("/")
  for code in ["PHYS 151", "ART 131"] {
    choose(tab, code)
    tab.type("Note", "On {code}")
  }

  match each(Detour.all) {
    :reload => tab.reload()
    :new_tab => {
      tab.close()
      tab = open_tab("/")
    }
    :other_student => {
      pick(tab, "Save to a file")
      pick(tab, "New student…")
      tab.add_file("twin.json", "application/json", tab.downloads()[0].body.replace("Maya", "Ada"))
      tab.type(css("input[type=file]"), "twin.json")
      wait(1s)
      choose(tab, "ART 131")
      expect tab.value("Note") == ""
      pick(tab, "Delete this student…")
      answer(tab, "Delete")
    }
    :reopen => {
      decide(tab, "PHYS 151", "Refuse")
      decide(tab, "ART 131", "Refuse")
      answer(tab, "Reopen: Refused PH 211 + PH 214 as PHYS 151")
      answer(tab, "Reopen: Refused 2 hours of ART 131")
    }
    :set_aside => {
      answer(tab, "Set ART 131 aside")
      answer(tab, "Accept ART 131 again")
    }
    :past_codes => for code in ["PH 211", "ART 131"] {
      correct_on(tab, "Transcript", code, "Code", "{code}X")
    }
    :local_code => correct_on(tab, "Degree", "PHYS 151", "Code", "PHYS 151X")
  }

  turn_to(tab, "PHYS 151")
  answer(tab, "Grant")
  decide(tab, "COMM 110", "Refuse")
  turn_to(tab, "ART 131")
  answer(tab, "General credit for all 2 leftovers")
  noted = tab.texts(css(".log p:has(small)")).map(text => text.replace("X", ""))
  expect noted == [
    "Gave 2 hours of general credit for ART 131 On ART 131",
    "Granted PHYS 151 from PH 211 + PH 214 On PHYS 151",
  ]
}

type Step = give | credit_all | reopen | undo | redo | undo_by_key | redo_by_key | reload

// Undoing is the likeliest, and a reload the least, since that ends Undo.
const steps: List<Step> =
  Step.all + [:give, :give, :give, :reopen, :undo, :undo, :undo, :redo, :redo]

fn is_asked(tab: BrowserTab, code: Str) -> Bool { tab.texts(css(".entry b")).any(it => it == code) }

fn click_if_enabled(tab: BrowserTab, button: Str) {
  if tab.is_enabled(button) { tab.click(button) }
}

test "through any verdicts, reopenings, Undos and Redos, each note is in just one place, once" {
  set_time_limit(120s)
  var rng = random.new(each(0..6))
  tab = open_tab("/")
  decide(tab, "COMM 110", "Refuse")
  tab.reload()
  codes: List<Text> = ["PHYS 151", "ART 131", "SP 111"]
  for code in codes {
    choose(tab, code)
    tab.type("Note", "On {code}")
  }

  for _ in 0..30 {
    code = codes[rng.below(codes.size)]
    match steps[rng.below(steps.size)] {
      :give => if is_asked(tab, code) {
        decide(tab, code, if code == "PHYS 151" { "Grant" } else { "Refuse" })
      }
      :credit_all => if is_asked(tab, "ART 131") and is_asked(tab, "SP 111") {
        decide(tab, "ART 131", "General credit for all 2 leftovers")
      }
      :reopen => if not is_asked(tab, code) { answer(tab, in_row("On {code}", css("button"))) }
      :undo => click_if_enabled(tab, "Undo")
      :redo => click_if_enabled(tab, "Redo")
      :undo_by_key => tab.press_in("Help", "ctrl+z")
      :redo_by_key => tab.press_in("Help", "ctrl+shift+z")
      :reload => tab.reload()
    }

    (waiting, given) = (tab.stored(:local, "notes") else "", tab.texts(css(".log small")))
    for other in codes {
      note = "On {other}"
      if is_asked(tab, other) {
        choose(tab, other)
        expect tab.value("Note") == note
      } else {
        expect given.count(it => it == note) == 1 and not waiting.contains(note)
      }
    }
  }
}

test "Undo and Redo move a note only with its verdict, and not with a corrected code" {
  set_time_limit(120s)
  tab = open_tab("/")
  tab.type("Note", "Syllabus seen")
  answer(tab, "Refuse")
  correct_on(tab, "Transcript", "MTH 253", "Code", "MTH 253X")
  for button in ["Undo", "Redo", "Undo"] {
    tab.click(button)
    expect not (tab.stored(:local, "notes") else "").contains("Syllabus")
  }

  tab.click("Undo")
  expect tab.value("Note") == "Syllabus seen"
}

test "a verdict that replaced a lapsed one is undone with its own note alone" {
  tab = open_tab("/")
  tab.type("Note", "First")
  answer(tab, "Grant")
  saved = tab.stored(:local, "students") else ""
  tab.store(:local, "students", saved.replace("Taylor series\",\"Conic", "Conic"))
  tab.reload()
  choose(tab, "MATH 142")
  tab.type("Note", "Second")
  answer(tab, "Grant")
  for _ in 0..2 {
    expect tab.texts(css(".log small")) == ["Second"]
    tab.click("Undo")
    choose(tab, "MATH 142")
    expect tab.value("Note") == "Second" and tab.texts(css(".lapsed small"))[0] == "First"
    tab.click("Redo")
  }
}

test "a note is kept only until it has its verdict, or its student is deleted" {
  tab = open_tab("/")
  tab.type("Note", "Private")
  decide(tab, "COMM 110", "Refuse")
  choose(tab, "ART 131")
  tab.type("Note", "Portfolio")
  answer(tab, "General credit for all 2 leftovers")
  kept = tab.stored(:local, "notes") else ""
  expect kept.contains("Private") and not kept.contains("Portfolio")

  pick(tab, "Delete this student…")
  answer(tab, "Delete")
  expect not (tab.stored(:local, "notes") else "").contains("Private")
}

test "two tabs keep each other's notes, and typing one doesn't end the other's Undo" {
  (first, second) = (open_tab("/"), open_tab("/"))
  decide(first, "ENGL 101", "Grant")
  choose(first, "CS 101")
  first.type("Note", "From the first")
  second.type("Note", "From the second")
  wait(1s)
  expect first.value("Note") == "From the first" and first.is_enabled("Undo")
  choose(first, "MATH 142")
  expect first.value("Note") == "From the second"
}
