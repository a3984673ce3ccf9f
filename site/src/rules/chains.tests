import ./degree { course, degree_of }

// A, B, C and D are a chain, and D also needs X. Y stands alone.
fn example() -> Degree {
  degree_of([
    course("A"),
    course("B", prerequisites: ["A"]),
    course("C", prerequisites: ["B"]),
    course("X"),
    course("D", prerequisites: ["X", "C"]),
    course("Y"),
  ])
}

test "the longest chain sets the number of terms" {
  expect fewest_terms(example(), []) == 4
  expect fewest_terms(example(), ["X", "Y"]) == 4
  expect fewest_terms(example(), ["A"]) == 3
  expect fewest_terms(example(), ["A", "B", "C"]) == 2
  expect fewest_terms(example(), ["A", "B", "C", "D", "X", "Y"]) == 0
  expect fewest_terms(degree_of([]), []) == 0
}

test "granting the middle of a chain cuts it, and its start is still to be taken" {
  plan = earliest_plan(example(), ["B"])
  expect ["A", "B", "C", "D"].map(code => term_of(plan, code)) == [1, 0, 1, 2]
}

test "each course knows its longest chain" {
  lengths = chain_lengths(example(), ["A"])
  expect ["A", "B", "D", "X", "Y"].map(code => lengths.get(code)) == [none, 3, 3, 2, 1]
  expect longest_chain(example(), earliest_plan(example(), ["A"])) == ["B", "C", "D"]
}

type Slot = Int where 0 <= it < 7

test "it agrees with a student who takes all they can each term" (
  links: List<(Slot, Slot)>,
  done: List<Slot>,
) {
  courses = List.filled_by(
    7,
    slot => course(
      "{slot}",
      prerequisites: links.filter(((from, to)) => to == slot and from > to).map(link => "{link.0}"),
    ),
  )
  granted = done.map(slot => "{slot}")

  var taken = copy granted, terms = 0
  while courses.any(it => not taken.has(it.code)) {
    ready = courses.filter(it => it.prerequisites.all(code => taken.has(code)))
    taken += ready.map(it => it.code)
    terms += 1
  }

  degree = degree_of(courses)
  expect fewest_terms(degree, granted) == terms
  expect longest_chain(degree, earliest_plan(degree, granted)).size == terms
  expect (chain_lengths(degree, granted).values().max() else 0) == terms
}
