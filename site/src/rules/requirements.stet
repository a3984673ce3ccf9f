// What the degree still asks of the student, after the rulings that are in force.
import ./degree { Course }
import ./hours { Hours }
import ./ledger { Ledger }

// The hours that a full-time student usually takes in a term.
pub const full_load = 15

pub data Area { key name: Text, courses: List<Course> }

pub data Outstanding {
  courses: List<Course>,
  // The hours by which granted courses fell short or were over the cap. They have to be made up
  // with electives.
  shortfall: Hours,
  // The elective hours that general credit hasn't filled, including that shortfall.
  elective_hours: Hours,
}

pub fn Outstanding.hours(self) -> Hours { @courses.sum(course => course.hours) + @elective_hours }

pub fn Outstanding.full_time_terms(self) -> Int { @hours().to_int(:up).ceil_div(full_load) }

pub fn outstanding(ledger: Ledger) -> Outstanding {
  claim every course in ledger.degree.courses {
    result.courses.has(course) != ledger.is_granted(course.code)
  }

  // General credit never stands in for a required course.
  claim result.hours() >= ledger.degree.courses.sum(course => if ledger.is_granted(course.code) {
    0
  } else {
    course.hours
  })

  // Nobody graduates short: the hours credited and the hours left are enough for the degree.
  claim ledger.credited() + result.hours() >= ledger.degree.total_hours()

  // And nobody takes electives that they don't need.
  claim result.elective_hours == 0
    or ledger.credited() + result.hours() == ledger.degree.total_hours()

  courses = ledger.degree.courses.filter(course => not ledger.is_granted(course.code))
  hours_excused =
    ledger.degree.courses.sum(course => course.hours) - courses.sum(course => course.hours)
  shortfall = hours_excused - ledger.toward_courses()
  elective_hours = max(0, ledger.degree.elective_hours + shortfall - ledger.general_credit())
  Outstanding { courses, shortfall, elective_hours }
}

// Groups courses by their area, in the order that the areas first appear.
pub fn areas_of(courses: [Course]) -> List<Area> {
  var areas = Map<Text, List<Course>>()
  for course in courses {
    areas.get_or_insert(if course.area.is_empty() { "Other courses" } else { course.area }, [])
      .push(course)
  }

  areas.map((name, members) => Area { name, courses: members })
}
