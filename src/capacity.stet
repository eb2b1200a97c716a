// How many crates the fleet can pick in each week. Everyone sees it, and planners change it.
import calls { Seen }
import server/backend { Now, Staff, User }
import ../share/limits { weeks_in_plan }
import ../share/weeks { Week }
import ./calendar
import ./state { State }

pub type Capacity = state.Capacity

// Weeks in a row that have the same capacity.
pub data Stretch { key first: Week, last: Week, crates: Capacity }

// `stretches` leaves out the weeks that have passed, and those with nothing entered.
pub data Schedule { this_week: Week, stretches: List<Stretch> }

export query schedule(_user: User, db: State, now: Now) -> Schedule {
  this_week = calendar.week_at(now)
  Schedule { this_week, stretches: stretches_from(db, this_week) }
}

fn stretches_from(db: State, this_week: Week) -> List<Stretch> {
  var stretches = List<Stretch>()
  for row in db.capacity.all().from(this_week) {
    (week, crates) = (row.key(), row.value())
    if stretches.last() is some(open) and open.last + 1 == week and open.crates == crates {
      stretches[stretches.size - 1].last = week
    } else {
      stretches.push(Stretch { first: week, last: week, crates })
    }
  }

  stretches
}

// Gives every week of the stretch its capacity. `seen` is the schedule on the
// planner's screen, so that they can't overwrite a colleague's change without having seen it.
export mutation set(
  _: Staff,
  edit db: State,
  now: Now,
  seen: Seen<List<Stretch>>,
  stretch: Stretch,
) {
  claim if succeeds {
    every week: Week {
      is_in_stretch = stretch.first <= week <= stretch.last
      db.capacity.row(week)
        == if is_in_stretch { some(stretch.crates) } else { (old db).capacity.row(week) }
    }
  }

  claim identical(db, State { ..old db, capacity: db.capacity })

  Stretch { first, last, crates } = stretch
  this_week = calendar.week_at(now)
  if first < this_week {
    fail calls.invalid("That week has already passed.", field: "first")
  }

  if last < first {
    fail calls.invalid("The last week can't come before the first.", field: "last")
  }

  if last >= this_week + weeks_in_plan {
    fail calls.invalid("The plan only reaches three years ahead.", field: "last")
  }

  seen.check_unchanged(stretches_from(db, this_week))
  for week in first..=last { db.capacity.put(week, crates) }
}
