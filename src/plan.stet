// Every farm's harvests together.
import unicode
import server/backend { Now, User }
import ../share/limits { weeks_in_plan }
import ../share/outlook { Farm, Outlook, WeekLoad }
import ../share/weeks { Week }
import ./access
import ./account
import ./calendar
import ./forecast
import ./roles { Role }
import ./state { State }

export query outlook(user: User, db: State, now: Now) -> Outlook {
  claim succeeds and result.this_week == calendar.week_at(now) and forecast.is_shown_by(db, result)
  claim if succeeds and db.growers_have_names() {
    result.unpicked() == forecast.unpicked(db, result.this_week)
  } by {
    forecast.totals_agree(db, result)
  }

  outlook_for(db, user, calendar.week_at(now))
}

data FarmCrop { farm: Farm, crates: List<Int> }

// The user's own farm is first. The others go by name, and are left out if they've no crates to
// come.
pub fn outlook_for(db: State, user: User, this_week: Week) -> Outlook {
  claim result.this_week == this_week and forecast.is_shown_by(db, result)
  claim every farm in result.farms {
    db.names.row(farm.id) == farm.name and farm.is_own == (farm.id == user.id)
  }

  // The form for a block previews it on the user's own farm, even if that has no crates yet.
  claim if has_a_farm(db, user) { result.farms.any(farm => farm.id == user.id) }

  crops = crops_to_show(db, user, this_week)
  loads = List.filled_by(weeks_in_plan, i => WeekLoad {
    week: this_week + i,
    by_farm: crops.map(crop => crop.crates[i]),
    capacity: db.capacity.get(this_week + i),
  })

  farms = crops.map(crop => crop.farm)
  prove every crop in crops { farms.any(farm => farm.id == crop.farm.id) }
  Outlook { this_week, farms, weeks: loads }
}

fn crops_to_show(db: State, user: User, this_week: Week) -> List<FarmCrop> {
  claim result.all_distinct(crop => crop.farm.id)
  claim every crop in result { is_crop_of_a_farm(db, user, this_week, crop) }
  claim every id: Text {
    if db.names.row(id) is not none and db.departed.row(id) is none {
      result.any(crop => crop.farm.id == id) or every week in this_week..this_week + weeks_in_plan {
        forecast.farm_crates(db, id, week) == 0
      }
    }
  }

  claim if has_a_farm(db, user) { result.any(crop => crop.farm.id == user.id) }

  is_farming = access.may_add_blocks(user) or not db.block_ids_of(user.id).is_empty()
  ids = db.names.all().keys().filter(id => not db.departed.has(id))
  crops = ids.map(id => FarmCrop {
    farm: Farm { id, name: account.name_of(db, id), is_own: id == user.id },
    crates: access.weekly_crates(db, id, this_week),
  })

  prove ids.all_distinct(id => id)
  prove every id in ids { db.names.row(id) is not none and db.departed.row(id) is none }
  prove every id: Text {
    if db.names.row(id) is not none and db.departed.row(id) is none { ids.has(id) }
  }

  prove crops.all_distinct(crop => crop.farm.id)
  prove every crop in crops { is_crop_of_a_farm(db, user, this_week, crop) }
  prove every id in ids { crops.any(crop => crop.farm.id == id) }
  shown =
    crops.filter(crop => crop.crates.any(crates => crates > 0) or (crop.farm.is_own and is_farming))
  prove shown.all_distinct(crop => crop.farm.id)
  prove every crop in crops {
    shown.any(it => it.farm.id == crop.farm.id)
      or every week in this_week..this_week + weeks_in_plan {
        crop.crates[week - this_week] == 0 and forecast.farm_crates(db, crop.farm.id, week) == 0
      }
  }

  spec unsorted = shown
  sorted = shown.sorted_by(crop => (not crop.farm.is_own, unicode.name_key(crop.farm.name)))
  prove every crop in unsorted { sorted.any(it => it.farm.id == crop.farm.id) }
  sorted
}

spec fn is_crop_of_a_farm(db: State, user: User, this_week: Week, crop: FarmCrop) -> Bool {
  farm = crop.farm
  db.names.row(farm.id) == farm.name
    and db.departed.row(farm.id) is none
    and farm.is_own == (farm.id == user.id)
    and crop.crates.size == weeks_in_plan
    and every i, crates in crop.crates {
      crates == forecast.farm_crates(db, farm.id, this_week + i)
    }
}

// A grower who is made a planner keeps their blocks.
spec fn has_a_farm(db: State, user: User) -> Bool {
  db.names.row(user.id) is not none
    and db.departed.row(user.id) is none
    and (user.role < Role.planner.rank() or any id: Text { db.blocks.row(id)?.owner == user.id })
}
