// Credit hours, which are exact to a hundredth. The new degree counts in semester hours.
import json { Json }

pub type Hours = Decimal(2)

// What one course can carry. The upper limit keeps a damaged file from overflowing a total.
pub type CourseHours = Hours where 0 < it <= 99, "must be above 0, and at most 99"

pub type Calendar = semester | quarter
pub Calendar is Json

// A quarter hour is worth two thirds of a semester hour. The result is rounded down, since rounding
// up would give the student a sliver that they never earned.
pub fn to_semester(earned: CourseHours, calendar: Calendar) -> Hours {
  claim 0 <= result <= earned
  claim if calendar == :semester { result == earned }
  claim if calendar == :quarter { result * 3 <= earned * 2 < (result + 0.01) * 3 }

  match calendar {
    :semester => earned
    :quarter => Hours.units(earned.units * 2 / 3)
  }
}

// Writes hours without trailing zeros, as in "3", "4.5" or "2.66".
pub fn figure(hours: Hours) -> Text {
  written = "{hours}"
  written.strip_suffix(".00") else written.strip_suffix("0") else written
}

pub fn phrase(hours: Hours) -> Text {
  if hours == 1 { "1 hour" } else { "{figure(hours)} hours" }
}

expect to_semester(4.5, :quarter) == 3
expect to_semester(4, :quarter) == 2.66
expect to_semester(4, :semester) == 4
expect [figure(0), figure(10), figure(4.5), figure(2.66)] == ["0", "10", "4.5", "2.66"]
expect [phrase(1), phrase(0.5), phrase(20)] == ["1 hour", "0.5 hours", "20 hours"]
