// Course codes and topics, which people type, and so spell in more than one way.
import unicode

// A code is what a course is known by, such as "MATH 141".
pub type Code = Text

// Codes that read the same have to be equal, or one course could be listed under each. It's empty
// if there's nothing to read.
pub fn tidy_code(typed: Str) -> Code { unicode.nfc(unicode.upper(legible(typed))) }

// Two codes are the same if their keys are, which ignores spaces, hyphens and dashes. Verdicts and
// prerequisites still name a course just as it's listed, since a student who was saved with two
// spellings of one code has to keep them apart.
pub fn code_key(code: Str) -> Text {
  unicode.nfc(unicode.split_where(tidy_code(code), c => c == ' ' or is_dash(c)).join(""))
}

// Unicode's other dashes are the swung dash and the minus signs.
pub fn is_dash(c: Char) -> Bool {
  unicode.category(c) == :dash_punctuation or c is '⁓' | '⁻' | '₋' | '−'
}

// The first code that adding these would repeat, as it's spelled the first time.
pub fn first_repeat(listed: [Code], added: [Code]) -> Code? {
  claim (result is none) == are_new(added, listed)

  codes = listed + added
  keys = codes.map(code => code_key(code))
  for code in added {
    key = code_key(code)
    if keys.count(other => other == key) > 1 { return first_among(codes, [code]) }
  }

  none
}

// The first of these codes that's also among the others, in any spelling.
pub fn first_among(codes: [Code], others: [Code]) -> Code? {
  claim (result is none) == every code in codes {
    every other in others { code_key(code) != code_key(other) }
  }

  keys = others.map(other => code_key(other))
  codes.first_where(code => keys.has(code_key(code)))
}

// The spellings of each code that's listed more than once.
pub fn repeats(listed: [Code]) -> List<List<Code>> {
  var spellings = Map<Text, List<Code>>()
  for code in listed { spellings.get_or_insert(code_key(code), []).push(code) }
  spellings.values().filter(codes => codes.size > 1)
}

// Spells a code as it's listed, if it is. Where two spellings are listed, each stands for itself,
// and a third is taken for the first of them.
pub fn guess_spelling(typed: Code, listed: [Code]) -> Code {
  if listed.has(typed) { return typed }
  (code, key) = (tidy_code(typed), code_key(typed))
  if listed.has(code) {
    code
  } else {
    listed.first_where(other => code_key(other) == key) else code
  }
}

// Spells each code as it's listed, and leaves out blanks and repeats.
pub fn guess_spellings(codes: [Code], listed: [Code]) -> List<Code> {
  var found = List<Code>()
  for typed in codes {
    code = guess_spelling(typed, listed)
    if not code.is_empty() and not found.has(code) { found.push(code) }
  }

  found
}

// Removes the spaces round a text, and leaves just one between its words.
pub fn tidy(typed: Str) -> Text { unicode.words(typed).join(" ") }

// Tidies a text, and leaves out what isn't drawn, such as the soft hyphens that come from a PDF.
fn legible(typed: Str) -> Text {
  tidy(unicode.split_where(typed, unicode.is_default_ignorable).join(""))
}

pub fn looks_blank(typed: Str) -> Bool { legible(typed).is_empty() }

// Each has the straight mark, the curly ones, a prime and a wide one.
const quote_marks = "\"“”„\u{201f}\u{2033}\u{ff02}"
const apostrophes = "'‘’\u{201a}\u{201b}\u{2bc}\u{2032}\u{ff07}"

// Whether it's a lone quote mark or Unicode's ditto mark, which mean "the same as above".
pub fn is_ditto(typed: Str) -> Bool {
  mark = legible(typed)
  mark.char_count() == 1 and (quote_marks.contains(mark) or mark == "\u{3003}")
}

// Two topics are the same if their keys are, which ignores case, spacing, what isn't drawn, and the
// shape of apostrophes, quote marks and dashes.
pub type Topic { pub readonly name: Text, pub readonly key: Text }

pub fn Topic.new(typed: Str) -> Topic {
  name = tidy(typed)
  Topic { name, key: straighten(wording(name)) }
}

fn wording(name: Str) -> Text { unicode.name_key(legible(name)) }

// Undoes what a word processor does to apostrophes, quote marks and hyphens.
fn straighten(typed: Str) -> Text {
  var plain = ""
  for c in typed.chars {
    plain.push_char(match c {
      ' '..='~' => c
      _ if apostrophes.contains("{c}") => '\''
      _ if quote_marks.contains("{c}") => '"'
      _ if is_dash(c) => '-'
      else => c
    })
  }

  plain
}

// Whether they're the same topic, and have the very same punctuation too.
pub fn Topic.is_worded_as(self, other: Topic) -> Bool {
  @key == other.key and wording(@name) == wording(other.name)
}

// A topic is saved as its name alone, so a file can't give it the key of another.
pub Topic is Shown {
  fn text(self) -> Text { @name }
}

pub Topic is FromText {
  fn read(text: Str) -> Topic? { Topic(text) }
}

pub fn Topic.is_among(self, topics: [Topic]) -> Bool { topics.any(other => other.key == @key) }

// Makes topics of the names, and leaves out blanks and repeats.
pub fn topics_from(names: [Text]) -> List<Topic> {
  var topics = List<Topic>()
  for name in names {
    topic = Topic(name)
    if not topic.key.is_empty() and not topic.is_among(topics) { topics.push(topic) }
  }

  topics
}

pub fn split_topics(text: Str) -> List<Topic> {
  topics_from(text.split(';').list().map(name => copy name))
}

// Semicolons take over if a topic has a comma of its own, so that it doesn't read as two.
pub fn list_topics(topics: [Topic]) -> Text {
  separator = if topics.any(topic => topic.name.has(',')) { "; " } else { ", " }
  topics.map(topic => topic.name).join(separator)
}

// Whether no course is listed twice, however it's spelled, beyond any repeats that it had before.
pub spec fn adds_no_repeat(before: [Code], after: [Code]) -> Bool {
  every code in after {
    times_listed(code, after) <= max(1, times_listed(code, before))
  }
}

pub spec fn are_new(added: [Code], listed: [Code]) -> Bool {
  every code in added { times_listed(code, listed + added) <= 1 }
}

spec fn times_listed(code: Code, codes: [Code]) -> Int {
  codes.count(other => code_key(other) == code_key(code))
}

pub proof fn adding_repeats_nothing(listed: [Code], added: [Code]) {
  require are_new(added, listed)
  claim adds_no_repeat(listed, listed + added)

  prove every code in listed {
    times_listed(code, added) == 0 or times_listed(code, listed + added) <= 1
  }
}

pub proof fn replacing_repeats_nothing(listed: [Code], at: Int, code: Code) {
  require 0 <= at < listed.size
  require code_key(code) == code_key(listed[at]) or are_new([code], listed)
  claim adds_no_repeat(listed, listed.with_item_at(at, code))
}

expect tidy_code("  math   141 ") == "MATH 141"
expect repeats(["A 1", "B 1", "A1", "C 1", "B-1", "A-1"]) == [["A 1", "A1", "A-1"], ["B 1", "B-1"]]
expect Topic("chain  RULE").is_among([Topic("Limits"), Topic(" Chain\u{a0}rule")])
expect not Topic("Chain").is_among([Topic("Chain rule")])
expect list_topics(topics_from(["Limits", " ", "limits", "Series"])) == "Limits, Series"
expect list_topics(split_topics("Limits; Sums, finite;")) == "Limits; Sums, finite"
