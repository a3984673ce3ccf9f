import ./sheets

// Every space that Unicode has, apart from those that end a line.
const spaces = " \t\u{a0}\u{1680}\u{2000}\u{2001}\u{2002}\u{2003}\u{2004}\u{2005}\u{2006}\u{2007}\u{2008}\u{2009}\u{200a}\u{202f}\u{205f}\u{3000}"

const dashes = "-\u{2010}\u{2011}\u{2012}\u{2013}\u{2014}\u{2015}\u{2212}\u{fe63}\u{ff0d}"

// A soft hyphen, and the joiners, direction marks and selectors, none of which is drawn.
const unseen =
  "\u{ad}\u{34f}\u{200b}\u{200c}\u{200d}\u{200e}\u{200f}\u{202c}\u{2060}\u{fe0f}\u{feff}"

fn one_of(choices: Str, pick: u8) -> Char {
  var chars = List<Char>()
  for c in choices.chars { chars.push(c) }
  chars[Int(pick) % chars.size]
}

// How one letter or space is written.
data Quirk { pick: u8, hides: u8?, is_other_form: Bool }

// Writes a text in capitals another way, which a person would read as the same.
fn respell(plain: Str, quirks: [Quirk]) -> Text {
  var written = "", at = 0
  for c in " {plain} ".chars {
    quirk = quirks.get(at) else Quirk { pick: 0, hides: none, is_other_form: false }
    at += 1
    if c == ' ' {
      written.add("{one_of(spaces, quirk.pick)}".repeat(if quirk.is_other_form { 2 } else { 1 }))
    } else {
      letter = if quirk.pick % 2 == 0 { "{c}" } else { unicode.lower("{c}") }
      written.add(if quirk.is_other_form { unicode.nfd(letter) } else { letter })
    }

    if quirk.hides is some(pick) { written.push_char(one_of(unseen, pick)) }
  }

  written
}

test "however a code is written, it's the same code" (quirks: List<Quirk>) {
  expect tidy_code(respell("ÉC 2", quirks)) == "ÉC 2"
}

test "spaces, hyphens and dashes make no difference to a code, and all else does" (
  quirks: List<Quirk>,
  gaps: (u8, u8),
) {
  fillers = "{spaces}{dashes}"
  key = code_key(respell("É{one_of(fillers, gaps.0)}C2{one_of(fillers, gaps.1)}1", quirks))
  expect key == code_key("ÉC 21")
  for other in ["EC 21", "ÉC 2", "ÉC 21L", "ÉC 2.1", "ÉC 12"] { expect key != code_key(other) }
}

test "however a topic is written, it's the same topic and no other" (quirks: List<Quirk>) {
  topic = Topic(respell("É T", quirks))
  expect topic.is_among([Topic("É T")])
  expect not topic.is_among([Topic("E T"), Topic("ÉT"), Topic("É"), Topic("É T S")])
}

const single_quotes = "'‘’\u{201a}\u{201b}\u{2bc}\u{2032}\u{ff07}"
const double_quotes = "\"“”„\u{201f}\u{2033}\u{ff02}"

test "two topics match just when their marks are of one kind, and each keeps its own" {
  kinds: List<Str> = [single_quotes, double_quotes, dashes, " ", ".", "s"]
  (one, other) = (each(0..kinds.size), each(0..kinds.size))
  for mark in kinds[one].chars {
    topic = Topic("a{mark}b{mark}c")
    expect topic.name == "a{mark}b{mark}c" and not topic.is_among([Topic("abc")])
    for other_mark in kinds[other].chars {
      expect topic.is_among([Topic("A{other_mark}B{other_mark}C")]) == (one == other)
    }
  }
}

test "what looks blank is no topic, and no code" (quirks: List<Quirk>) {
  blank = respell("", quirks)
  expect topics_from([copy blank]).is_empty()
  expect sheets.read_courses("code,title,hours\n{blank},Art,3") fails _
  expect sheets.read_past_rows("code,title,hours,calendar\n{blank},Art,3,quarter") fails _
}

test "a code or a topic that's saved and entered again is unchanged" (typed: Text) {
  expect tidy_code(tidy_code(typed)) == tidy_code(typed)
  expect Topic(Topic(typed).name) == Topic(typed)
}
