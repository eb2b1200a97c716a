import time
import ./helpers/planting { w }

test "a week begins at midnight in Spain, in winter and in summer" {
  (moment, week) = each(
    ("2027-03-07T22:59:59Z", 9),
    ("2027-03-07T23:00:00Z", 10),
    ("2027-07-04T21:59:59Z", 26),
    ("2027-07-04T22:00:00Z", 27),
  )

  expect week_at(time.parse(moment) else panic("that's a moment")) == w(week)
  expect weeks.iso_number(w(week)) == week
}
