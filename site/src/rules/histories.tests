// Makes up small students, changes them in every way that the page can, and compares all their
// figures with the model's after each step. With so few codes and topics, steps often collide.
import json
import random
import ./accounts
import ./casefile { Casefile }
import ./chains
import ./degree { Course, Degree }
import ./drafts { Drafts }
import ./edits
import ./grades { Letter }
import ./hours { Calendar, CourseHours, Hours }
import ./matching { HandMatch }
import ./model {
  Asked, Given, Local, Match, Model, Past, Pasted, are_same, as_listed, granted_by, terms_to_finish,
}
import ./names { topics_from }
import ./pastes
import ./policy { Cap, Policy }
import ./requirements
import ./rulings { Question, Ruling, Verdict }
import ./sheets { PastRow }
import ./transcript { PastCourse, Reason, Transcript }
import ./upsets

const past_codes: List<Text> = ["P 1", "Q 1", "R 1", "S 1", "T 1"]
const local_codes: List<Text> = ["A 1", "B 1", "C 1", "D 1", "E 1"]
const spacings: List<Text> = [" ", "-", ""]
const subjects: List<Text> = ["w", "x's", "y-z", `"z"`]
const amounts: List<Int> = [50, 100, 200, 299, 300, 400, 450, 600]
const typed_grades: List<Text> = ["A", "a", "A+", "B", "b -", "B−", "C", "D-", "P", "cr", "F", ""]

// Most histories should still have matches, so a setting is often empty.
const lowest_grades: List<Letter?> = [none, none, none, :b, :b_minus, :d_minus]
const caps: List<Cap?> = [none, none, 0, 1, 2.99, 5, 8]

type Step =
  | answer
  | credit_leftovers
  | take_back
  | match_by_hand
  | change_past
  | change_local
  | set_policy

// Answers are the likeliest, so that the other steps have verdicts to upset.
const steps: List<Step> =
  Step.all + [:answer, :answer, :take_back, :change_past, :change_past, :change_local]

// Below this many, every change adds a course, or a history would dwindle to nothing.
const fewest_courses = 3

type Change =
  | add
  | paste
  | remove
  | code
  | hours
  | topics
  | prerequisites
  | calendar
  | acceptance
  | grade
  | exception

type History { file: Casefile, model: Model, rng: random.Rng }

test "any student, changed in any way, has the model's verdicts, queue and figures" (seed: Int) {
  set_time_limit(120s)
  var history = History(seed)
  for _ in 0..100 {
    history.take(history.pick(steps))
    history.compare()
  }

  // Each answer spends hours or rules out a match, so the queue comes to an end.
  while not history.file.queue().is_empty() { history.answer() }
  history.compare()
  expect history.model.pasts.all(past => history.model.free(past.code) == 0)
  expect json.decode<Casefile>(json.encode(history.file)) == history.file
}

fn History.new(seed: Int) -> History {
  var history = History {
    file: Casefile { student: "", school: "", transcript: Transcript(), degree: Degree("", 2) },
    model: Model { electives: 200 },
    rng: random.new(seed),
  }

  for _ in 0..5 {
    history.change_past(:add)
    history.change_local(:add)
  }

  if history.pick([true, false, false]) { history.list_twice() }
  history
}

// No edit lists a course under two spellings, but a student may have been saved with them.
fn History.list_twice(edit self) {
  (past, local) = (copy @model.pasts[0], copy @model.locals[0])
  (past_code, local_code) = ("-{past.code}", "-{local.code}")
  @model.pasts.push(Past { ..past, code: past_code })
  @model.locals.push(Local { ..local, code: local_code })
  past_twin = PastCourse { ..@past_course(past.code), code: past_code }
  local_twin = Course { ..@local_course(local.code), code: local_code }
  @file.transcript = Transcript.of(copy @file.transcript.courses + [past_twin])
  @file.degree = @file.degree.with_courses(copy @file.degree.courses + [local_twin])
}

fn History.respell(edit self, code: Str) -> Text { code.replace(" ", @pick(spacings)) }

fn History.pick<T: Copy + Owned>(edit self, choices: [T]) -> T { choices[@rng.below(choices.size)] }

fn History.some_of(edit self, choices: [Text]) -> List<Text> {
  var chosen = List<Text>()
  for choice in choices {
    if @rng.below(2) == 0 { chosen.push(choice) }
  }

  chosen
}

fn History.take(edit self, step: Step) {
  match step {
    :answer => @answer()
    :credit_leftovers => {
      wanted = @file.queue()
        .filter(entry => entry.question.course is none)
        .map(entry => Given { asked: asked_of(entry.question), verdict: :general, note: "" })
      for given in wanted { @model.give(given) }
      expect @file.credit_leftovers(Drafts {}).map(given_of) == wanted
    }
    :take_back => if not @file.rulings.is_empty() {
      ruling = @pick(copy @file.rulings)
      @file.take_back(ruling)
      position =
        @model.verdicts.find_last_where(it => it == given_of(ruling)) else panic("it's lost")
      _ = @model.verdicts.remove(position)
    }
    :match_by_hand => {
      course = as_listed(@pick(local_codes), @file.degree.codes())
      first = as_listed(@pick(past_codes), @file.transcript.codes())
      other = as_listed(@pick(past_codes), @file.transcript.codes())
      second: Text? = if first == other { none } else { other }
      @file.hand_matches.push(HandMatch { course, first, second })
      @model.by_hand.push((course, if first == other { [first] } else { [first, other] }))
    }
    :set_policy => @set_policy()
    :change_past | :change_local => {
      (change, before) = (@pick(Change.all), @file.ledger())
      if step == :change_past { @change_past(change) } else { @change_local(change) }

      // A new course brings no verdict into force, whatever the model says. An updated one may.
      are_unchanged = @file.transcript.courses.starts_with(before.transcript.courses)
      if change == :add or (change == :paste and are_unchanged) {
        expect @file.ledger().in_force == before.in_force
      }
    }
  }
}

fn History.set_policy(edit self) {
  (lowest_for_credit, lowest_for_grant) = (@pick(lowest_grades), @pick(lowest_grades))
  cap = @pick(caps)
  @file.degree.policy = Policy { lowest_for_credit, lowest_for_grant, cap }
  @model.cap = cap.map(most => most.units)
  @model.lowest_for_credit = lowest_for_credit.map(letter => copy letter.label)
  @model.lowest_for_grant = lowest_for_grant.map(letter => copy letter.label)
}

// A verdict has to take effect, disturb no other, and save the terms that its question promised.
fn History.answer(edit self) {
  entries = @file.queue()
  if entries.is_empty() { return }
  entry = @pick(entries)
  var verdict: Verdict = @pick([:grant, :grant, :general, :refuse])
  if verdict == :grant and entry.question.course is none { verdict = :general }
  ruling = Ruling { question: entry.question, verdict, note: "note {@rng.below(100)}" }

  ((holding_before, lapsed_before), terms_before) = (@model.sort_out(), @terms())
  (before, over_before) = (@file.ledger(), @model.over_cap().values().sum())
  @file.decide(ruling)
  @model.give(given_of(ruling))
  expect @file.ledger().in_force.map(given_of) == holding_before + [given_of(ruling)]
  expect terms_before - @terms() == if verdict == :grant { entry.terms_saved } else { 0 }
  expect @model.over_cap().values().sum() - over_before
    == if verdict == :refuse { 0 } else { before.would_exceed_cap(entry.question.hours()).units }

  // The adviser is told of each lapsed verdict that it replaces.
  replaced = upsets.between(before, @file.ledger())
    .filter_map(upset => if upset is :replaced(it) { given_of(it) } else { none })
  expect replaced == lapsed_before.filter(given => not @model.sort_out().1.has(given))
}

fn History.terms(self) -> Int { chains.fewest_terms(@file.degree, @file.ledger().granted()) }

// What the verdicts come to, which no correction of a code may change, whatever the model says.
fn History.standing(self) -> (List<(Verdict, Text, Hours)>, Int) {
  in_force = @file.ledger().in_force
  (in_force.map(ruling => (ruling.verdict, ruling.note, ruling.question.hours())), @terms())
}

fn History.past_course(self, code: Str) -> PastCourse {
  @file.transcript.find(code) else panic("it's lost")
}

fn History.local_course(self, code: Str) -> Course {
  @file.degree.find(code) else panic("it's lost")
}

fn History.fresh_past(edit self) -> Past {
  code = @pick(past_codes)
  Past {
    code: @respell(code),
    earned: @pick(amounts),
    is_quarter: @pick([true, false]),
    grade: @pick(typed_grades),
    topics: @some_of(subjects),
    is_accepted: true,
  }
}

fn History.change_past(edit self, change: Change) {
  fresh = @fresh_past()
  if change == :add or @model.pasts.size < fewest_courses { return @put_past(fresh, none) }

  past = @pick(copy @model.pasts)
  match change {
    :paste => {
      var rows = List<Pasted>()
      for _ in 0..@pick([1, 2, 2, 3]) { rows.push(@fresh_row()) }
      @paste_pasts(rows)
    }
    :remove => {
      edits.remove_past(edit @file, @past_course(past.code))
      @model.pasts.retain(it => it.code != past.code)
    }
    :code => {
      before = @standing()
      @put_past(Past { ..past, code: fresh.code }, past.code)
      expect @standing() == before
    }
    :hours => @put_past(Past { ..past, earned: fresh.earned }, past.code)
    :topics => @put_past(Past { ..past, topics: fresh.topics }, past.code)
    :grade => @put_past(Past { ..past, grade: fresh.grade }, past.code)
    :exception => {
      reason = if past.is_excused { none } else { Reason.of("Petition") }
      edits.set_exception(edit @file, @past_course(past.code), reason)
      for edit other in @model.pasts {
        if other.code == past.code { other.is_excused = not past.is_excused }
      }
    }
    :calendar => @put_past(Past { ..past, is_quarter: not past.is_quarter }, past.code)
    else => {
      @file.transcript.set_accepted(past.code, not past.is_accepted)
      _ = @model.put_past(Past { ..past, is_accepted: not past.is_accepted }, past.code)
    }
  }
}

fn History.put_past(edit self, past: Past, replaced: Text?) {
  var is_done = true
  seen = replaced.map(code => @past_course(code))
  edits.put_past(edit @file, past_course_of(past), seen) catch _ { is_done = false }
  expect is_done == @model.put_past(past, replaced)
}

fn History.fresh_row(edit self) -> Pasted {
  past = @fresh_past()
  Pasted {
    code: past.code,
    earned: @maybe(past.earned),
    is_quarter: @maybe(past.is_quarter),
    grade: if past.grade.is_empty() { none } else { @maybe(past.grade) },
    topics: if past.topics.is_empty() { none } else { @maybe(past.topics) },
  }
}

fn History.maybe<T: Copy + Owned>(edit self, value: T) -> T? {
  if @rng.below(4) == 0 { none } else { value }
}

// A refused paste changes nothing, and nor does one that's repeated.
fn History.paste_pasts(edit self, pasted: [Pasted]) {
  (rows, before) = (pasted.map(row_of), copy @file)
  wanted = @model.after_paste(pasted)
  pastes.paste_past(edit @file, rows) catch _ {
    expect wanted is none and @file == before
    return
  }

  @model = wanted else panic("the model refuses this paste")
  once = copy @file
  pastes.paste_past(edit @file, rows)
  expect @file == once
}

fn History.fresh_local(edit self) -> Local {
  listed = @model.locals.map(local => local.code)
  var needs = @some_of(listed)
  for edit needed in needs {
    // The rules leave open which of two saved spellings a third one means.
    if listed.count(other => are_same(other, needed)) == 1 { needed = @respell(needed) }
  }

  code = @pick(local_codes)
  Local { code: @respell(code), hours: @pick(amounts), topics: @some_of(subjects), needs }
}

fn History.change_local(edit self, change: Change) {
  fresh = @fresh_local()
  if change == :add or @model.locals.size < fewest_courses { return @put_local(fresh, none) }

  local = @pick(copy @model.locals)
  match change {
    :paste => {
      other = @fresh_local()
      @paste_locals([fresh, other])
    }
    :remove => {
      edits.remove_course(edit @file, @local_course(local.code))
      @model.remove_local(local.code)
    }
    :code => {
      before = @standing()
      @put_local(Local { ..local, code: fresh.code }, local.code)
      expect @standing() == before
    }
    :hours => @put_local(Local { ..local, hours: fresh.hours }, local.code)
    :topics => @put_local(Local { ..local, topics: fresh.topics }, local.code)
    :prerequisites => @put_local(Local { ..local, needs: fresh.needs }, local.code)
    else => @put_local(fresh, local.code)
  }
}

fn History.put_local(edit self, local: Local, replaced: Text?) {
  var is_done = true
  seen = replaced.map(code => @local_course(code))
  edits.put_course(edit @file, course_of(local), seen) catch _ { is_done = false }
  expect is_done == @model.put_local(local, replaced)
}

fn History.paste_locals(edit self, locals: [Local]) {
  var model = copy @model, is_allowed = true, is_done = true
  for local in locals { is_allowed = is_allowed and model.put_local(local, none) }
  edits.add_courses(edit @file, locals.map(course_of)) catch _ { is_done = false }
  expect is_done == is_allowed
  if is_allowed { @model = model }
}

fn History.compare(self) {
  ledger = @file.ledger()
  (holding, lapsed) = @model.sort_out()
  expect ledger.in_force.map(given_of) == holding
  expect ledger.lapses.map(lapse => given_of(lapse.ruling)) == lapsed
  expect holding.all(given => Set.of(given.asked.parts()).size == given.asked.draws.size)

  expect ledger.transcript.codes() == @model.pasts.map(past => past.code)
  (found, over) = (accounts.accounts_of(ledger), @model.over_cap())
  for at, past in @model.pasts {
    listed = @past_course(past.code)
    expect (listed.exception is not none) == past.is_excused
    expect PastCourse { ..listed, title: "", exception: none } == past_course_of(past)
    account = found[at]
    spent = Verdict.all.map(
      verdict => holding.filter(it => it.verdict == verdict).sum(it => it.takes(past.code))
    )
    expect account.granted_over.units == over.get((:grant, past.code))
    expect account.general_over.units == over.get((:general, past.code))
    expect (account.granted + account.granted_over).units == spent[0]
    expect (account.general + account.general_over).units == spent[1]
    expect account.no_credit.units == if @model.counts(past.code) { spent[2] } else { past.worth() }
    expect account.undecided.units == @model.free(past.code)
  }

  granted = granted_by(holding)
  credited = @model.given() - over.values().sum()
  whole_degree = @model.locals.sum(local => local.hours) + @model.electives
  still_to_take = @model.locals.filter(it => not granted.has(it.code)).sum(local => local.hours)
  expect ledger.credited().units == credited
  expect ledger.toward_courses() == found.sum(account => account.granted)
  expect ledger.general_credit() == found.sum(account => account.general)
  expect requirements.outstanding(ledger).hours().units
    == max(still_to_take, whole_degree - credited)
  expect @terms() == terms_to_finish(@model.locals, granted)
  @compare_queue(granted)
}

fn History.compare_queue(self, granted: [Text]) {
  entries = @file.queue()
  expect entries.map(entry => -entry.terms_saved).sorted() == entries.map(it => -it.terms_saved)

  var matched = List<Text>()
  for local in @model.locals {
    found = entries.filter(entry => entry.question.course == local.code)
    best = @model.best_matches(local)
    expect found.size == min(best.size, 1)
    entry = found.first() else continue
    asked = asked_of(entry.question)
    expect asked.course_hours == local.hours
    expect best.has(Match { parts: asked.parts(), hours: asked.hours(), gaps: asked.gaps })
    expect terms_to_finish(@model.locals, granted + [local.code]) == @terms() - entry.terms_saved
    matched += asked.parts()
  }

  leftovers = @model.pasts
    .filter(past => @model.free(past.code) > 0 and not matched.has(past.code))
    .map(past => (past.code, @model.free(past.code)))
  last = entries[entries.size - leftovers.size..].map(entry => asked_of(entry.question))
  expect entries.count(entry => entry.question.course is none) == leftovers.size
  expect last.flat_map(asked => asked.draws).sorted() == leftovers.sorted()
}

// Past courses have their topics in capitals and with curly marks, which has to make no difference.
fn as_taught(topic: Text) -> Text {
  topic.upper_ascii().replace("'", "’").replace("-", "–").replace(`"Z"`, "“Z”")
}

fn past_course_of(past: Past) -> PastCourse {
  PastCourse {
    code: past.code,
    title: "",
    earned: course_hours(past.earned),
    calendar: if past.is_quarter { :quarter } else { :semester },
    grade: past.grade,
    topics: topics_from(past.topics.map(as_taught)),
    is_accepted: past.is_accepted,
  }
}

fn row_of(row: Pasted) -> PastRow {
  PastRow {
    number: 2,
    code: row.code,
    title: "Pasted",
    earned: row.earned.map(course_hours),
    calendar: row.is_quarter.map(it => if it { Calendar.quarter } else { :semester }),
    grade: row.grade,
    topics: row.topics.map(topics => topics_from(topics.map(as_taught))),
  }
}

fn course_of(local: Local) -> Course {
  Course {
    code: local.code,
    title: "",
    hours: course_hours(local.hours),
    topics: topics_from(local.topics),
    prerequisites: local.needs,
  }
}

fn course_hours(hundredths: Int) -> CourseHours {
  CourseHours.of(Hours.units(hundredths)) else panic("the amounts are all in range")
}

fn asked_of(question: Question) -> Asked {
  Asked {
    course: question.course,
    course_hours: question.course_hours.units,
    draws: question.draws.map(draw => (draw.from, draw.hours.units)),
    gaps: question.gaps.map(topic => topic.name),
  }
}

fn given_of(ruling: Ruling) -> Given {
  Given { asked: asked_of(ruling.question), verdict: ruling.verdict, note: ruling.note }
}
