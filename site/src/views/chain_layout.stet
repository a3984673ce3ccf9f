// Where each course and each prerequisite goes on the map. There's a column for each term, after
// one for the courses that are granted.
import ../rules/chains
import ../rules/degree { Course, Degree }
import ../rules/names { Code }

// Widths are in hundredths of a column, since columns stretch. Heights are in pixels.
pub const column_width = 100
const margin = 10
const row_height = 48
const box_height = 38
const granted_row_height = 28

pub data Spot { key code: Code, title: Text, term: Int, row: Int, is_on_longest: Bool }

// A link is blocked if it skips a term in which another course stands in its row.
pub data Link { from: Spot, to: Spot, is_blocked: Bool }

pub data Layout { spots: List<Spot>, links: List<Link> }

pub fn lay_out(degree: Degree, granted: [Code]) -> Layout {
  plan = chains.earliest_plan(degree, granted)
  lengths = chains.chain_lengths(degree, granted)
  last_term = chains.last_term(degree, plan)
  var placed = Map<Code, Spot>()
  for term in 0..=last_term {
    column = degree.courses
      .filter(course => chains.term_of(plan, course.code) == term)
      .sorted_by(course => (wanted_row(course, term, placed), -(lengths.get(course.code) else 0)))
    var next_row = 0
    for course in column {
      row = max(next_row, wanted_row(course, term, placed))
      is_on_longest = lengths.get(course.code) == last_term
      placed[course.code] = Spot {
        code: course.code,
        title: course.title,
        term,
        row,
        is_on_longest,
      }

      next_row = row + 1
    }
  }

  // The spots keep the degree's order, so that one which changes its term glides there.
  spots = degree.courses.filter_map(course => placed.get(course.code))
  Layout { spots, links: degree.courses.flat_map(course => links_to(course, placed)) }
}

// A course lines up with a prerequisite in the term before, if it can.
fn wanted_row(course: Course, term: Int, placed: Map<Code, Spot>) -> Int {
  links = course.prerequisites.filter_map(code => placed.get(code))
  links.filter(spot => spot.term > 0 and spot.term == term - 1).map(spot => spot.row).min() else 0
}

// Only a prerequisite that's still to be taken holds anything up, so only those are drawn.
fn links_to(course: Course, placed: Map<Code, Spot>) -> List<Link> {
  to = placed.get(course.code) else return []
  course.prerequisites
    .filter_map(code => placed.get(code))
    .filter(from => from.term > 0 and to.term > 0)
    .map(from => Link {
      from,
      to,
      is_blocked: placed.any((_, spot) => spot.row == from.row and from.term < spot.term < to.term),
    })
}

pub fn Spot.top(self) -> Int {
  @row * (if @term == 0 { granted_row_height } else { row_height })
}

pub fn Layout.height(self) -> Int { (@spots.map(spot => spot.top()).max() else 0) + row_height }

pub fn Link.is_on_longest(self) -> Bool {
  @from.is_on_longest and @to.is_on_longest and @to.term == @from.term + 1
}

// A blocked link runs along the gap under its row, so that it passes behind no course.
pub fn Link.path(self) -> Text {
  (start_x, start_y) = ((@from.term + 1) * column_width - margin, @from.top() + box_height / 2)
  (end_x, end_y) = (@to.term * column_width + margin, @to.top() + box_height / 2)
  if @to.term == @from.term + 1 { return "M{start_x} {start_y}{bend(start_x, start_y, end_y)}" }

  level = if @is_blocked { @from.top() + (box_height + row_height) / 2 } else { start_y }
  turn_x = end_x - 2 * margin
  "M{start_x} {start_y}{bend(start_x, start_y, level)}H{turn_x}{bend(turn_x, level, end_y)}"
}

// A curve across the space between two columns.
fn bend(x: Int, from_y: Int, to_y: Int) -> Text {
  "C{x + margin} {from_y} {x + margin} {to_y} {x + 2 * margin} {to_y}"
}
