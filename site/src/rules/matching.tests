import ./degree { degree_of }
import ./ledger { local, past }
import ./names { list_topics }
import ./rulings { Ruling }
import ./transcript { Transcript }

const four_topics: List<Text> = ["a", "b", "c", "d"]

fn describe(found: Question?) -> Text {
  question = found else return "no match"
  draws = question.draws.map(draw => "{draw.hours} of {draw.from}").join(" + ")
  if question.gaps.is_empty() { draws } else { "{draws}, lacking {list_topics(question.gaps)}" }
}

// The best match for a four-hour course with four topics.
fn best_of(earlier: [PastCourse], rulings: [Ruling] = [], by_hand: [HandMatch] = []) -> Question? {
  course = local("X", 4, four_topics)
  best_match(Ledger.of(Transcript.of(earlier), degree_of([course]), rulings), course, by_hand)
}

test "a match needs half the topics and three quarters of the hours" {
  expect describe(best_of([past("P", 3, ["A", "b"])])) == "3.00 of P, lacking c, d"
  expect describe(best_of([past("P", 4, ["a"])])) == "no match"
  expect describe(best_of([past("P", 2.99, four_topics)])) == "no match"
}

test "a long course gives only the hours that are needed" {
  expect describe(best_of([past("P", 6, four_topics)])) == "4.00 of P"
}

test "two short courses together cover a long one" {
  expect describe(best_of([past("P", 2, ["a", "b"]), past("Q", 2, ["c", "d"])]))
    == "2.00 of P + 2.00 of Q"
  expect describe(best_of([past("P", 2, four_topics), past("Q", 2, four_topics)]))
    == "2.00 of P + 2.00 of Q"
}

test "a second course is brought in only if it's needed, and then it pays a share" {
  expect describe(best_of([past("P", 3, four_topics), past("Q", 3, ["a"])])) == "3.00 of P"
  expect describe(best_of([past("P", 3, ["d"]), past("Q", 4, ["a", "b", "c"])]))
    == "0.50 of P + 3.50 of Q"
}

test "a course that's set aside is no part of any match" {
  set_aside = PastCourse { ..past("Q", 2, ["c", "d"]), is_accepted: false }
  expect describe(best_of([past("P", 2, ["a", "b"]), set_aside])) == "no match"
}

test "a refused match gives way to the next best, and a granted course is left alone" {
  earlier = [past("P", 3, ["a", "b", "c"]), past("Q", 1, ["d"])]
  question = best_of(earlier) else panic("there's a pair")
  expect describe(best_of(earlier, rulings: [Ruling { question, verdict: :refuse }]))
    == "3.00 of P, lacking d"
  expect best_of(earlier, rulings: [Ruling { question, verdict: :grant }]) is none
}

test "three quarters of calculus cover two semesters" {
  transcript = Transcript.of([
    past("Q1", 3, ["limits"]),
    past("Q2", 3, ["integrals", "areas", "parts"]),
    past("Q3", 3, ["series"]),
  ])
  first = local("S1", 4, ["limits", "integrals", "areas"])
  second = local("S2", 4, ["parts", "series"])
  degree = degree_of([first, second])
  question = best_match(Ledger.of(transcript, degree, []), first, []) else panic("there's a pair")
  expect describe(question) == "3.00 of Q1 + 1.00 of Q2"

  after = Ledger.of(transcript, degree, [Ruling { question, verdict: :grant }])
  expect describe(best_match(after, second, [])) == "2.00 of Q2 + 2.00 of Q3"
}

test "a match by hand comes first however poor it is, and shows all its gaps" {
  earlier = [past("P", 4, four_topics), past("Q", 1, ["z"])]
  expect describe(best_of(earlier, by_hand: [HandMatch { course: "X", first: "Q" }]))
    == "1.00 of Q, lacking a, b, c, d"
  expect describe(best_of(earlier, by_hand: [HandMatch { course: "X", first: "Q", second: "Q" }]))
    == "4.00 of P"
}
