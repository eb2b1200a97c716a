// Every farm's harvests together.
import unicode
import server/backend { Now, User }
import ../share/limits { weeks_in_plan }
import ../share/outlook { Farm, Outlook, WeekLoad }
import ../share/weeks { Week }
import ./access
import ./account
import ./calendar
import ./state { State }

export query outlook(user: User, db: State, now: Now) -> Outlook {
  outlook_for(db, user, calendar.week_at(now))
}

data FarmCrop { name: Text, is_own: Bool, crates: List<Int> }

// A farm is listed if it has crates to come. The user's own is first, and the rest go by name.
pub fn outlook_for(db: State, user: User, this_week: Week) -> Outlook {
  crops = db.names.all()
    .keys()
    .map(id => FarmCrop {
      name: account.name_of(db, id),
      is_own: id == user.id,
      crates: access.weekly_crates(db, id, this_week),
    })
    .filter(crop => crop.crates.any(crates => crates > 0))
    .sorted_by(crop => (not crop.is_own, unicode.name_key(crop.name)))

  loads = List.filled_by(weeks_in_plan, i => WeekLoad {
    week: this_week + i,
    by_farm: crops.map(crop => crop.crates[i]),
    capacity: db.capacity.get(this_week + i),
  })

  farms = crops.map(crop => Farm { name: crop.name, is_own: crop.is_own })
  Outlook { this_week, farms, weeks: loads }
}
