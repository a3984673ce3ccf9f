// A made-up student and degree, so that the first visit has something to decide.
import ./rules/casefile { Casefile }
import ./rules/degree { Course, Degree }
import ./rules/hours { Calendar, CourseHours }
import ./rules/names { Code }
import ./rules/transcript { PastCourse, Transcript }

pub const student = "Maya Okafor"

pub fn casefile() -> Casefile {
  courses = mathematics() + computing() + breadth()
  {
    Casefile {
      student,
      school: "Cascade Community College",
      transcript: Transcript.of(past_courses()),
      degree: Degree("B.S. in Data Science", 50).with_courses(courses),
    }
  } catch _ {
    panic("the sample has no repeated codes and no loops")
  }
}

fn past_courses() -> List<PastCourse> {
  [
    past(
      "MTH 251",
      "Differential Calculus",
      5,
      "A",
      "Limits; Derivatives; Chain rule; Optimization",
    ),
    past(
      "MTH 252",
      "Integral Calculus",
      5,
      "A−",
      "Definite integrals; Fundamental theorem; Integration by parts; Volumes",
    ),
    past(
      "MTH 253",
      "Sequences and Series",
      5,
      "B+",
      "Sequences; Convergence tests; Taylor series; Conic sections",
    ),
    past(
      "MTH 254",
      "Vector Calculus",
      5,
      "B",
      "Vectors; Partial derivatives; Gradients; Multiple integrals",
    ),
    past(
      "CIS 161",
      "Intro to Programming",
      6,
      "A",
      "Variables; Loops; Functions; Lists; Files; Testing",
    ),
    past(
      "CIS 162",
      "Objects and Data",
      4.5,
      "B+",
      "Classes; Inheritance; Recursion; Linked lists; Stacks and queues; Sorting",
    ),
    past("PH 211", "General Physics", 4.5, "B", "Kinematics; Newton's laws; Energy; Momentum"),
    past("PH 214", "Physics Laboratory", 1.5, "A", "Measurement; Lab reports"),
    past("WR 121", "Academic Writing", 4.5, "A−", "Argument; Revision; Sources; Citation"),
    past("ART 131", "Drawing", 3, "A", "Line; Perspective; Still life"),
    past(
      "SP 111",
      "Speech, summer session",
      3,
      "B",
      "Informative speaking; Persuasion; Delivery",
      calendar: :semester,
    ),
    past(
      "PHL 202",
      "Ethics, summer session",
      3,
      "C−",
      "Moral theories; Justice; Bioethics",
      calendar: :semester,
    ),
  ]
}

fn mathematics() -> List<Course> {
  in_area("Mathematics", [
    course(
      "MATH 141",
      "Calculus I",
      4,
      [],
      "Limits; Derivatives; Chain rule; Optimization; Definite integrals; Fundamental theorem",
    ),
    course(
      "MATH 142",
      "Calculus II",
      4,
      ["MATH 141"],
      "Integration by parts; Volumes; Sequences; Convergence tests; Taylor series; Polar coordinates",
    ),
    course(
      "MATH 241",
      "Calculus III",
      4,
      ["MATH 142"],
      "Vectors; Partial derivatives; Gradients; Multiple integrals; Line integrals; Green's theorem",
    ),
    course(
      "MATH 220",
      "Linear Algebra",
      3,
      ["MATH 142"],
      "Vectors; Matrices; Eigenvalues; Least squares",
    ),
    course(
      "STAT 310",
      "Probability",
      3,
      ["MATH 241"],
      "Random variables; Distributions; Central limit theorem",
    ),
    course(
      "STAT 320",
      "Regression",
      3,
      ["STAT 310", "MATH 220"],
      "Estimation; Hypothesis tests; Linear models",
    ),
  ])
}

fn computing() -> List<Course> {
  in_area("Computing", [
    course("CS 101", "Programming I", 4, [], "Variables; Loops; Functions; Lists; Testing"),
    course(
      "CS 102",
      "Programming II",
      3,
      ["CS 101"],
      "Classes; Inheritance; Recursion; Linked lists; Exceptions",
    ),
    course(
      "CS 201",
      "Data Structures",
      3,
      ["CS 102"],
      "Linked lists; Stacks and queues; Sorting; Trees; Hash tables; Graphs",
    ),
    course("CS 240", "Databases", 3, ["CS 102"], "SQL; Schema design; Transactions"),
    course("CS 310", "Algorithms", 3, ["CS 201"], "Complexity; Graphs; Dynamic programming"),
    course("CS 340", "Data Systems", 3, ["CS 240"], "Pipelines; Warehouses; Streaming"),
    course(
      "CS 420",
      "Machine Learning",
      4,
      ["STAT 320", "CS 201"],
      "Classification; Clustering; Neural networks",
    ),
    course("DS 490", "Capstone I", 3, ["CS 420", "CS 340"], "Proposal; Data collection"),
    course("DS 491", "Capstone II", 3, ["DS 490"], "Analysis; Presentation"),
  ])
}

fn breadth() -> List<Course> {
  in_area("Science", [
    course(
      "PHYS 151",
      "Mechanics",
      4,
      ["MATH 141"],
      "Kinematics; Newton's laws; Energy; Momentum; Measurement; Lab reports",
    ),
    course("PHYS 152", "Electricity", 4, ["PHYS 151"], "Fields; Circuits; Magnetism; Lab reports"),
  ])
    + in_area("Writing and society", [
      course("ENGL 101", "Composition", 3, [], "Argument; Revision; Sources; Citation"),
      course("ENGL 302", "Technical Writing", 3, ["ENGL 101"], "Reports; Documentation; Revision"),
      course("COMM 110", "Public Speaking", 3, [], "Informative speaking; Persuasion; Delivery"),
      course(
        "PHIL 215",
        "Data Ethics",
        3,
        [],
        "Moral theories; Justice; Privacy; Algorithmic bias",
      ),
    ])
}

fn past(
  code: Str,
  title: Str,
  earned: CourseHours,
  grade: Str,
  topics: Str,
  calendar: Calendar = :quarter,
) -> PastCourse {
  PastCourse { code, title, earned, calendar, grade, topics: names.split_topics(topics) }
}

fn course(
  code: Str,
  title: Str,
  hours: CourseHours,
  prerequisites: List<Code>,
  topics: Str,
) -> Course {
  Course { code, title, hours, prerequisites, topics: names.split_topics(topics) }
}

fn in_area(area: Str, courses: [Course]) -> List<Course> {
  courses.map(it => Course { ..it, area })
}
