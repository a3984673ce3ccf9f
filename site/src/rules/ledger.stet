// The rulings that are in force, and the rules that they have to keep.
//
// A ledger is never saved. It's made afresh from the rulings whenever anything changes, so one
// that no longer keeps the rules lapses at once, and holds again if the change is put right.
import ./degree { Degree }
import ./hours { Hours }
import ./names { Code, Topic }
import ./policy { Hold, Policy, meets_credit, meets_grant }
import ./rulings { Draw, Question, Ruling, Verdict, missing_topics }
import ./transcript { PastCourse, Transcript }

pub type Objection =
  | not_accepted(part: Code)
  | held_back(Hold)
  | overdrawn(part: Code)
  | not_in_degree(course: Code)
  | already_granted(course: Code)
  | too_many_hours(course: Code)
  | hours_raised(course: Code)
  | unseen_gap(topic: Topic)

pub data Lapse { ruling: Ruling, objection: Objection }

pub type Ledger {
  pub readonly transcript: Transcript,
  pub readonly degree: Degree,
  pub readonly in_force: List<Ruling>,
  pub readonly lapses: List<Lapse>,
}
  // No past hour is spent twice.
  claim every past in @transcript.courses {
    @in_force.sum(ruling => ruling.spent_from(past.code)) <= past.converted()
  }
  // A match holds only while all its parts are accepted.
  claim every ruling in @in_force { are_accepted(ruling.question, @transcript) }
  // No verdict is in force on a grade that the policy rules out.
  claim every ruling in @in_force {
    grades_allow(ruling.question, ruling.verdict == :grant, @transcript, @degree.policy)
  }
  // Every required topic that the parts lack was in the question that the adviser answered.
  claim every ruling in @in_force { is_fair(ruling.question, @transcript, @degree) }
  // No course is granted that has more hours than the adviser saw.
  claim every ruling in @in_force { grants_no_more_than_seen(ruling, @degree) }
  // No course is granted twice.
  claim every course in @degree.courses {
    @in_force.count(ruling => ruling.grants(course.code)) <= 1
  }
  // A ruling stays lapsed only for as long as it would break one of those rules.
  claim every lapse in @lapses {
    not could_join(lapse.ruling, @in_force, @transcript, @degree)
  }

// Whether a ruling could hold along with these others.
pub spec fn could_join(
  ruling: Ruling,
  others: [Ruling],
  transcript: Transcript,
  degree: Degree,
) -> Bool {
  are_accepted(ruling.question, transcript)
    and grades_allow(ruling.question, ruling.verdict == :grant, transcript, degree.policy)
    and is_fair(ruling.question, transcript, degree)
    and grants_no_more_than_seen(ruling, degree)
    and (every past in transcript.courses {
      ruling.spent_from(past.code) + others.sum(other => other.spent_from(past.code))
        <= past.converted()
    })
    and not (any course in degree.courses {
      ruling.grants(course.code) and any other in others { other.grants(course.code) }
    })
}

// The rulings that hold: each that could join the ones that hold ahead of it.
pub spec fn holding(rulings: [Ruling], transcript: Transcript, degree: Degree) -> [Ruling] {
  last = rulings.last() else return []
  ahead = holding(rulings[..rulings.size - 1], transcript, degree)
  if could_join(last, ahead, transcript, degree) { ahead + [last] } else { ahead }
}

pub spec fn are_accepted(question: Question, transcript: Transcript) -> Bool {
  every draw in question.draws { transcript.accepts(draw.from) }
}

// Each part meets the lowest grade for credit, and for a grant it meets both.
pub spec fn grades_allow(
  question: Question,
  is_grant: Bool,
  transcript: Transcript,
  policy: Policy,
) -> Bool {
  every past in transcript.courses {
    if any draw in question.draws { draw.from == past.code } {
      meets_credit(policy, past) and if is_grant { meets_grant(policy, past) }
    }
  }
}

// A match is for a course of the degree, gives no more than that course's hours, and hides no gap.
pub spec fn is_fair(question: Question, transcript: Transcript, degree: Degree) -> Bool {
  code = question.course else return true
  any course in degree.courses {
    course.code == code and question.hours() <= course.hours and every topic in course.topics {
      transcript.teaches(question.parts(), topic) or topic.is_among(question.gaps)
    }
  }
}

spec fn grants_no_more_than_seen(ruling: Ruling, degree: Degree) -> Bool {
  every course in degree.courses {
    if ruling.grants(course.code) { course.hours <= ruling.question.course_hours }
  }
}

// Takes the rulings in order, so an earlier one has the first call on a course or an hour.
pub fn Ledger.of(transcript: Transcript, degree: Degree, rulings: [Ruling]) -> Ledger {
  claim identical(result.transcript, transcript) and identical(result.degree, degree)
  claim is_permutation(result.in_force + result.lapses.map(lapse => lapse.ruling), rulings)
  claim result.in_force == holding(rulings, transcript, degree)

  var ledger = Ledger { transcript, degree, in_force: [], lapses: [] }
  for at, ruling in rulings {
    invariant ledger.in_force == holding(rulings[..at], transcript, degree)

    ledger.enter(ruling)
  }

  ledger
}

fn Ledger.enter(edit self, ruling: Ruling) {
  claim if (old self).objection_to(ruling) is none { @in_force == old @in_force + [ruling] }

  match @objection_to(ruling) {
    some(objection) => @lapses.push(Lapse { ruling, objection })
    none => @in_force.push(ruling)
  }
}

fn Ledger.objection_to(self, ruling: Ruling) -> Objection? {
  // A ruling lapses only if it would break a rule.
  claim (result is none) == could_join(ruling, @in_force, @transcript, @degree)

  question = ruling.question
  for draw in question.draws {
    if not @transcript.accepts(draw.from) { return :not_accepted(draw.from) }
  }

  prove are_accepted(question, @transcript)
  if @hold_against(ruling) is some(hold) { return :held_back(hold) }
  for past in @transcript.courses {
    if ruling.spent_from(past.code) > @free(past) { return :overdrawn(past.code) }
  }

  code = try question.course
  course = @degree.find(code) else return :not_in_degree(code)
  if ruling.grants(code) and @is_granted(code) { return :already_granted(code) }
  if question.hours() > course.hours { return :too_many_hours(code) }
  if ruling.grants(code) and course.hours > question.course_hours { return :hours_raised(code) }
  for topic in missing_topics(course, question.parts(), @transcript) {
    if not topic.is_among(question.gaps) { return :unseen_gap(topic) }
  }

  prove is_fair(question, @transcript, @degree)
  none
}

fn Ledger.hold_against(self, ruling: Ruling) -> Hold? {
  claim (result is none)
    == grades_allow(ruling.question, ruling.verdict == :grant, @transcript, @degree.policy)

  for past in @transcript.courses {
    if not ruling.question.draws.any(draw => draw.from == past.code) { continue }
    hold = @degree.policy.hold_on(past) else continue
    if hold.bar == :credit or ruling.verdict == :grant { return hold }
  }

  none
}

pub fn Ledger.lapsed(self) -> List<Ruling> { @lapses.map(lapse => lapse.ruling) }

// The semester hours of a past course that no ruling has spent.
pub fn Ledger.free(self, past: PastCourse) -> Hours {
  claim result + @in_force.sum(ruling => ruling.spent_from(past.code)) == past.converted()

  past.converted() - @in_force.sum(ruling => ruling.spent_from(past.code))
}

pub fn Ledger.is_granted(self, code: Str) -> Bool {
  claim result
    == any ruling in @in_force { ruling.verdict == :grant and ruling.question.course == code }

  @in_force.any(ruling => ruling.grants(code))
}

pub fn Ledger.granted(self) -> List<Code> {
  claim every course in @degree.courses { result.has(course.code) == @is_granted(course.code) }

  @degree.courses.filter(course => @is_granted(course.code)).map(course => course.code)
}

// The hours that have been spent under one kind of verdict.
pub fn Ledger.hours_given(self, verdict: Verdict) -> Hours {
  claim verdict == :refuse
    or result == @in_force
      .filter(ruling => ruling.verdict == verdict)
      .sum(ruling => ruling.question.draws.sum(draw => draw.hours))

  @in_force.sum(ruling => if ruling.verdict == verdict { ruling.spent() } else { 0 })
}

pub fn Ledger.credited(self) -> Hours {
  // It's the lesser of the cap and what the verdicts gave.
  claim result == if @degree.policy.cap is some(cap) { min(@given(), cap) } else { @given() }

  @degree.policy.within_cap(@given())
}

// The hours over the cap come out of general credit first, so grants have the first call on it.
pub fn Ledger.toward_courses(self) -> Hours { @degree.policy.within_cap(@hours_given(:grant)) }

pub fn Ledger.general_credit(self) -> Hours { @credited() - @toward_courses() }

pub fn Ledger.over_cap(self) -> Hours { @given() - @credited() }

// How many more hours would be over the cap if these were given too.
pub fn Ledger.would_exceed_cap(self, more: Hours) -> Hours {
  more - (@degree.policy.within_cap(@given() + more) - @credited())
}

// The hours that the verdicts gave, whether or not they're within the cap.
pub fn Ledger.given(self) -> Hours {
  // The student is never given more than they earned in the courses that are accepted.
  claim result
    <= @transcript.courses.sum(past => if past.is_accepted { past.converted() } else { 0 })
  claim result <= @transcript.courses.sum(past => past.earned)

  // Nor with less than the verdicts gave.
  claim result
    == @in_force.sum(ruling => if ruling.verdict == :refuse { 0 } else { ruling.question.hours() })

  proof spending_adds_up(@in_force, @transcript)
  prove every past in @transcript.courses {
    past.is_accepted or (every ruling in @in_force { ruling.spent_from(past.code) == 0 })
  }

  prove every past in @transcript.courses {
    past.is_accepted or @in_force.sum(ruling => ruling.spent_from(past.code)) == 0
  }

  prove @hours_given(:grant) + @hours_given(:general) <= @in_force.sum(ruling => ruling.spent())
  @hours_given(:grant) + @hours_given(:general)
}

// What a question says that it would put over the cap is just what credit on it does.
pub proof fn excess_is_real(before: Ledger, credit: Ruling, after: Ledger) {
  require credit.verdict != :refuse
  require identical(after.degree, before.degree) and after.in_force == before.in_force + [credit]
  claim before.would_exceed_cap(credit.question.hours()) == after.over_cap() - before.over_cap()
}

// If a new ruling goes after those in force and before any that have lapsed, it holds along with
// the first, and the others stay lapsed.
pub proof fn new_ruling_holds(before: Ledger, given: [Ruling], ruling: Ruling, waiting: [Ruling]) {
  require before.in_force == holding(given, before.transcript, before.degree)
  require could_join(ruling, before.in_force, before.transcript, before.degree)
  require every other in waiting {
    any lapse in before.lapses { lapse.ruling == other }
  }

  claim holding(before.in_force + [ruling] + waiting, before.transcript, before.degree)
    == before.in_force + [ruling]

  if waiting.size > 0 {
    new_ruling_holds(before, given, ruling, waiting[..waiting.size - 1])
  } else {
    holding_is_settled(given, before.transcript, before.degree)
  }
}

proof fn holding_is_settled(rulings: [Ruling], transcript: Transcript, degree: Degree) {
  claim holding(holding(rulings, transcript, degree), transcript, degree)
    == holding(rulings, transcript, degree)

  if rulings.size > 0 {
    holding_is_settled(rulings[..rulings.size - 1], transcript, degree)
  }
}

// The hours spent come to the same total by ruling as by past course.
pub proof fn spending_adds_up(rulings: [Ruling], transcript: Transcript) {
  require every ruling in rulings { are_accepted(ruling.question, transcript) }
  claim rulings.sum(ruling => ruling.spent())
    == transcript.courses.sum(past => rulings.sum(ruling => ruling.spent_from(past.code)))

  if rulings.size > 0 {
    spending_adds_up(rulings[1..], transcript)
    draws_add_up(rulings[0].question.draws, transcript)

    // Without these two steps, the proof takes a long search.
    prove rulings[0].spent() == transcript.courses.sum(past => rulings[0].spent_from(past.code))
    prove every past in transcript.courses {
      rulings.sum(ruling => ruling.spent_from(past.code))
        == rulings[0].spent_from(past.code)
          + rulings[1..].sum(ruling => ruling.spent_from(past.code))
    }
  }
}

proof fn draws_add_up(draws: [Draw], transcript: Transcript) {
  require every draw in draws { transcript.accepts(draw.from) }
  claim draws.sum(draw => draw.hours) == transcript.courses.sum(past => {
    draws.sum(draw => if draw.from == past.code { draw.hours } else { 0 })
  })

  if draws.size > 0 { draws_add_up(draws[1..], transcript) }
}
