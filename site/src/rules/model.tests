// A slow, plain model of README.md's rules, for histories.tests to compare the real ones with. It
// counts in hundredths of an hour, and must call none of the code that it checks.
import ./rulings { Verdict }

pub data Past {
  code: Text,
  earned: Int,
  is_quarter: Bool,
  grade: Text,
  topics: List<Text>,
  is_accepted: Bool,
  is_excused: Bool = false,
}

// A pasted row, in which an empty cell is none.
pub data Pasted { code: Text, earned: Int?, is_quarter: Bool?, grade: Text?, topics: List<Text>? }

pub data Local { code: Text, hours: Int, topics: List<Text>, needs: List<Text> }
pub data Asked { course: Text?, course_hours: Int, draws: List<(Text, Int)>, gaps: List<Text> }
pub data Given { asked: Asked, verdict: Verdict, note: Text }

// A match, without how its hours are shared between its parts, which the rules leave open.
pub data Match { parts: List<Text>, hours: Int, gaps: List<Text> }

pub data Model {
  pasts: List<Past> = [],
  locals: List<Local> = [],
  electives: Int,
  verdicts: List<Given> = [],
  by_hand: List<(Text, List<Text>)> = [],
  lowest_for_credit: Text? = none,
  lowest_for_grant: Text? = none,
  cap: Int? = none,
}

const worst_first: List<Text> = ["D-", "D", "D+", "C-", "C", "C+", "B-", "B", "B+", "A-", "A", "A+"]

fn plain(grade: Str) -> Text { grade.upper_ascii().replace(" ", "").replace("−", "-") }

fn Past.meets(self, lowest: Text?, passes: [Text]) -> Bool {
  from = worst_first.find(plain(lowest else return true)) else panic("it's a letter")
  @is_excused or (worst_first[from..] + passes).has(plain(@grade))
}

pub fn Model.counts(self, code: Str) -> Bool {
  @pasts.any(it => {
    it.code == code and it.is_accepted and it.meets(@lowest_for_credit, ["P", "S", "CR"])
  })
}

fn Model.is_grantable(self, code: Str) -> Bool {
  @pasts.any(it => it.code == code and it.meets(@lowest_for_grant, []))
}

pub fn Past.worth(self) -> Int {
  if @is_quarter { @earned * 2 / 3 } else { @earned }
}

pub fn Asked.parts(self) -> List<Text> { @draws.map(draw => draw.0).sorted() }

pub fn Asked.hours(self) -> Int { @draws.sum(draw => draw.1) }

pub fn Given.takes(self, code: Str) -> Int {
  if @verdict == :refuse and @asked.course is not none { return 0 }
  @asked.draws.filter(draw => draw.0 == code).sum(draw => draw.1)
}

pub fn granted_by(verdicts: [Given]) -> List<Text> {
  verdicts.filter(given => given.verdict == :grant).filter_map(given => given.asked.course)
}

fn Model.gaps(self, local: Local, parts: [Text]) -> List<Text> {
  taught = @pasts.filter(past => parts.has(past.code)).flat_map(past => past.topics)
  local.topics.filter(topic => not taught.has(topic))
}

// Whether these verdicts could all hold together.
fn Model.allows(self, verdicts: [Given]) -> Bool {
  granted = granted_by(verdicts)
  granted.size == Set.of(granted).size
    and @pasts.all(past => verdicts.sum(given => given.takes(past.code)) <= past.worth())
    and verdicts.all(given => @is_sound(given.asked) and not @is_outgrown(given))
    and verdicts.all(
      it => it.verdict != :grant or it.asked.parts().all(part => @is_grantable(part))
    )
}

fn Model.is_outgrown(self, given: Given) -> Bool {
  given.verdict == :grant
    and @locals.any(it => it.code == given.asked.course and it.hours > given.asked.course_hours)
}

fn Model.is_sound(self, asked: Asked) -> Bool {
  if not asked.parts().all(part => @counts(part)) { return false }
  code = asked.course else return true
  local = @locals.first_where(it => it.code == code) else return false
  asked.hours() <= local.hours and @gaps(local, asked.parts()).all(gap => asked.gaps.has(gap))
}

// The verdicts that hold, and those that have lapsed.
pub fn Model.sort_out(self) -> (List<Given>, List<Given>) {
  var holding = List<Given>(), lapsed = List<Given>()
  for given in @verdicts {
    if @allows(holding + [given]) { holding.push(given) } else { lapsed.push(given) }
  }

  (holding, lapsed)
}

pub fn Model.give(edit self, given: Given) {
  (holding, lapsed) = @sort_out()
  @verdicts = holding + [given] + lapsed.filter(other => {
    (other.asked.course, other.asked.parts()) != (given.asked.course, given.asked.parts())
  })
}

pub fn Model.free(self, code: Str) -> Int {
  past = @pasts.first_where(it => it.code == code and @counts(code)) else return 0
  past.worth() - @sort_out().0.sum(given => given.takes(code))
}

pub fn Model.given(self) -> Int {
  @sort_out().0.filter(it => it.verdict != :refuse).sum(it => it.asked.hours())
}

// The hours over the cap, by the verdict and the past course that they come out of.
pub fn Model.over_cap(self) -> Map<(Verdict, Text), Int> {
  holding = @sort_out().0
  var excess = if @cap is some(most) { max(0, @given() - most) } else { 0 }
  var over = Map<(Verdict, Text), Int>()
  for verdict in [Verdict.general, :grant] {
    for past in @pasts.reversed() {
      taken =
        min(excess, holding.filter(it => it.verdict == verdict).sum(it => it.takes(past.code)))
      over[(verdict, past.code)] = taken
      excess -= taken
    }
  }

  over
}

// It's none if the match has had its verdict, or a part has nothing to give or too low a grade.
fn Model.match_of(self, local: Local, parts: [Text]) -> Match? {
  if not parts.all(part => @is_grantable(part)) { return none }
  sorted = parts.sorted()
  has_verdict =
    @sort_out().0.any(given => given.asked.course == local.code and given.asked.parts() == sorted)
  if has_verdict or Set.of(parts).size < parts.size or parts.any(part => @free(part) == 0) {
    return none
  }

  hours = min(local.hours, parts.sum(part => @free(part)))
  Match { parts: sorted, hours, gaps: @gaps(local, parts) }
}

fn Model.needs_help(self, local: Local, part: Text, both: Match) -> Bool {
  @gaps(local, [part]).size > both.gaps.size or @free(part) * 4 < local.hours * 3
}

// The matches that would do as the question for this course. There are several only in a tie.
pub fn Model.best_matches(self, local: Local) -> List<Match> {
  if granted_by(@sort_out().0).has(local.code) { return [] }
  for (course, parts) in @by_hand {
    if course == local.code and @match_of(local, parts) is some(wanted) { return [wanted] }
  }

  related = @pasts.filter(past => past.topics.any(topic => local.topics.has(topic)))
  var found = related.filter_map(past => @match_of(local, [past.code]))
  for one in related {
    for other in related {
      both = @match_of(local, [one.code, other.code]) else continue
      if both.parts.all(part => @needs_help(local, part, both)) { found.push(both) }
    }
  }

  found.retain(it => it.gaps.size * 2 <= local.topics.size and it.hours * 4 >= local.hours * 3)
  found.filter(it => found.all(other => rank(it) <= rank(other)))
}

fn rank(found: Match) -> (Int, Int, Int) { (found.gaps.size, found.parts.size, -found.hours) }

// The terms that a student needs who takes all they can each term. It's none if they get stuck.
pub fn terms_to_finish(locals: [Local], granted: [Text]) -> Int? {
  var done: List<Text> = granted, terms = 0
  while locals.any(local => not done.has(local.code)) {
    ready = locals.filter(it => not done.has(it.code) and it.needs.all(code => done.has(code)))
    if ready.is_empty() { return none }
    done += ready.map(local => local.code)
    terms += 1
  }

  terms
}

// Returns false if the change is refused.
pub fn Model.put_past(edit self, past: Past, replaced: Text?) -> Bool {
  if @pasts.any(it => is_repeat(past.code, replaced, it.code)) { return false }
  named = @verdicts.flat_map(given => given.asked.parts())
  if named.any(code => is_repeat(past.code, replaced, code)) { return false }
  is_excused =
    @pasts.any(it => it.code == replaced and it.is_excused and plain(it.grade) == plain(past.grade))
  listed = Past { ..past, is_excused }
  old_code = replaced else {
    @pasts.push(listed)
    return true
  }

  @pasts = @pasts.map(it => if it.code == old_code { listed } else { it })
  for edit given in @verdicts {
    for edit draw in given.asked.draws { draw.0 = renamed(draw.0, old_code, past.code) }
  }

  for edit wanted in @by_hand {
    wanted.1 = wanted.1.map(it => renamed(it, old_code, past.code))
  }

  true
}

// A paste does what typing in each of its rows would. It's none if the paste is refused.
pub fn Model.after_paste(self, rows: [Pasted]) -> Model? {
  var model = copy self, done = List<Text>()
  for row in rows {
    var found = model.pasts.filter(it => it.code == row.code)
    if found.is_empty() {
      found = model.pasts.filter(it => are_same(it.code, row.code))
    }

    var past = copy found.first() else Past {
      code: row.code,
      earned: try row.earned,
      is_quarter: try row.is_quarter,
      grade: "",
      topics: [],
      is_accepted: true,
    }

    if row.earned is some(earned) { past.earned = earned }
    if row.is_quarter is some(is_quarter) { past.is_quarter = is_quarter }
    if row.grade is some(grade) { past.grade = grade }
    if row.topics is some(topics) { past.topics = topics }
    if found.size > 1 or done.has(past.code) { return none }
    if not model.put_past(past, found.first()?.code) { return none }
    done.push(past.code)
  }

  model
}

// Returns false if the change is refused.
pub fn Model.put_local(edit self, local: Local, replaced: Text?) -> Bool {
  if @locals.any(it => is_repeat(local.code, replaced, it.code)) { return false }
  named = @verdicts.filter_map(given => given.asked.course)
  if named.any(code => is_repeat(local.code, replaced, code)) { return false }

  old_code = replaced else local.code
  var locals = @locals.filter(it => it.code != replaced) + [local]
  codes = locals.map(it => it.code)
  for edit other in locals {
    other.needs = other.needs.map(code => as_listed(renamed(code, old_code, local.code), codes))
  }

  if terms_to_finish(locals, []) is none { return false }

  @locals = locals
  for edit given in @verdicts {
    given.asked.course = given.asked.course.map(code => renamed(code, old_code, local.code))
  }

  for edit wanted in @by_hand { wanted.0 = renamed(wanted.0, old_code, local.code) }
  true
}

pub fn Model.remove_local(edit self, code: Str) {
  @locals.retain(local => local.code != code)
  followers = @locals.map(local => local.needs.has(code))
  for edit local in @locals { local.needs.retain(other => other != code) }
  twin = copy (@locals.first_where(local => are_same(local.code, code)) else return).code
  for at, did_follow in followers {
    if not did_follow { continue }
    @locals[at].needs.push(twin)
    if terms_to_finish(@locals, []) is none { _ = @locals[at].needs.pop() }
  }
}

pub fn are_same(one: Str, other: Str) -> Bool {
  one.replace(" ", "").replace("-", "") == other.replace(" ", "").replace("-", "")
}

// A course may keep or respell its own code, even if it was saved beside another spelling of that.
fn is_repeat(code: Str, replaced: Text?, listed: Str) -> Bool {
  if listed == replaced { return false }
  if replaced is some(own) and are_same(own, code) {
    listed == code
  } else {
    are_same(listed, code)
  }
}

pub fn as_listed(code: Text, codes: [Text]) -> Text {
  if codes.has(code) { code } else { codes.first_where(it => are_same(it, code)) else code }
}

fn renamed(code: Str, old_code: Str, new_code: Str) -> Text {
  if code == old_code { new_code } else { code }
}
