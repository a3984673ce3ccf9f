fn problem_with(text: Str) -> Text {
  _ = read_past_courses(text) catch e { return e.message }
  "none"
}

test "cells from a spreadsheet are read by their headings, in any order" {
  courses = read_past_courses(
    "Title\tCode\tHours\tCalendar\tTopics\r\nCalculus, part 1\tmth 251\t4.5\tQuarter\tLimits, Sums; limits\r\n\t\t\t\t\r\nArt\tART 1\t3\tsemester"
  )
  expect courses.map(it => (it.code, it.title, it.converted(), names.list_topics(it.topics)))
    == [("MTH 251", "Calculus, part 1", 3, "Limits, Sums"), ("ART 1", "Art", 3, "")]
}

test "a degree's prerequisites are tidied, and listed once" {
  courses = read_courses("code,title,hours,prerequisites\nC 3,Third,3,c 1; C  2;C 1")
  expect courses[0].prerequisites == ["C 1", "C 2"]
}

test "a mistake is named with its row" {
  headings = "code,title,hours,calendar\nA,First,3,quarter\n"
  expect problem_with("") == "Paste a row of headings, and then a row for each course."
  expect problem_with("code,title,hours\nA,First,3") == "The first row has no “calendar” heading."
  expect problem_with(headings + "B,,3,quarter") == "Row 3 has no title."
  expect problem_with(headings + "B,Second,3,year")
    == "Row 3 needs “semester” or “quarter” as its calendar."
  expect problem_with(headings + "B,Second,3,quarter,x")
    == "Row 3 has more cells than there are headings."
  for amount in ["0", "-3", "100", "three", "2.666"] {
    expect problem_with(headings + "B,Second,{amount},quarter")
      == "Row 3 needs hours from 0.01 to 99, such as 3 or 4.5."
  }
}

test "no text makes it panic" (text: Text) {
  _ = problem_with(text)
  _ = problem_with("code,title,hours,calendar,topics\n{text}")
}
