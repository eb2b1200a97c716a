// Every farm's harvests together.
import unicode
import server/backend { Now, User }
import ../share/limits { weeks_in_plan }
import ../share/outlook { Farm, Outlook, WeekLoad }
import ../share/weeks { Week }
import ./access
import ./account
import ./calendar
import ./state { State }

export query outlook(user: User, db: State, now: Now) -> Outlook {
  outlook_for(db, user, calendar.week_at(now))
}

data FarmCrop { farm: Farm, crates: List<Int> }

// The user's own farm is first. The others go by name, and are left out if they've no crates to
// come.
pub fn outlook_for(db: State, user: User, this_week: Week) -> Outlook {
  is_farming = access.may_add_blocks(user) or not db.block_ids_of(user.id).is_empty()
  crops = db.names.all()
    .keys()
    .filter(id => not db.departed.has(id))
    .map(id => FarmCrop {
      farm: Farm { id, name: account.name_of(db, id), is_own: id == user.id },
      crates: access.weekly_crates(db, id, this_week),
    })
    .filter(crop => crop.crates.any(crates => crates > 0) or (crop.farm.is_own and is_farming))
    .sorted_by(crop => (not crop.farm.is_own, unicode.name_key(crop.farm.name)))

  loads = List.filled_by(weeks_in_plan, i => WeekLoad {
    week: this_week + i,
    by_farm: crops.map(crop => crop.crates[i]),
    capacity: db.capacity.get(this_week + i),
  })

  Outlook { this_week, farms: crops.map(crop => crop.farm), weeks: loads }
}
