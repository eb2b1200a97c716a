// The plan counts time in weeks, which run from Monday to Sunday.
import time

// Weeks are numbered straight on from 1970, so that adding and comparing them needs no care at the
// turn of a year. People see the ISO number.
pub type Week = Int where 0 <= it <= 100_000, "Choose a week."

const first_monday = 4  // as a day number, which is January 5, 1970

pub fn containing(day: time.Date) -> Week {
  Week.of((day.day_number() - first_monday).floor_div(7)) else panic("the clock is badly wrong")
}

pub fn monday(week: Int) -> time.Date { time.Date.from_day_number(first_monday + 7 * week) }
pub fn sunday(week: Int) -> time.Date { time.Date.from_day_number(first_monday + 7 * week + 6) }

pub fn iso_number(week: Int) -> Int { monday(week).iso_week().1 }
pub fn iso_year(week: Int) -> Int { monday(week).iso_week().0 }

test "a week runs from Monday to Sunday, and 2026 has a week 53" {
  (day, starts, number) = each(
    ("2026-12-28", "2026-12-28", 53),
    ("2027-01-03", "2026-12-28", 53),
    ("2027-01-04", "2027-01-04", 1),
    ("2027-03-01", "2027-03-01", 9),
  )

  week = containing(time.Date.parse(day) else panic("that's a date"))
  expect "{monday(week)}" == starts and iso_number(week) == number
}
