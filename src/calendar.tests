import time

// Scenes start on Monday, March 1, 2027, which is in week 9. This returns a week of that year.
pub fn w(iso_number: Int) -> Week { 2973 + iso_number }

// From the start of a scene until two minutes before week 10 begins in Spain.
pub const until_sunday_night = 6 * 24h + 13h + 58m

test "a week begins at midnight in Spain, in winter and in summer" {
  (moment, week) = each(
    ("2027-03-07T22:59:59Z", 9),
    ("2027-03-07T23:00:00Z", 10),
    ("2027-07-04T21:59:59Z", 26),
    ("2027-07-04T22:00:00Z", 27),
  )

  expect week_at(time.parse(moment) else panic("that's a moment")) == w(week)
  expect weeks.iso_number(w(week)) == week
}
