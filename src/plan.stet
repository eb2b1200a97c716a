// Every farm's harvests together.
import unicode
import server/backend { Now, User }
import server/store
import ../share/limits { weeks_in_plan }
import ../share/outlook { Farm, Outlook, WeekLoad }
import ../share/weeks { Week }
import ./access
import ./account
import ./calendar
import ./forecast
import ./roles { Role }
import ./state { Capacity, State }

export query outlook(user: User, db: State, now: Now) -> Outlook {
  spec this_week = calendar.week_at(now)
  claim succeeds and identical(result, outlook_for(db, user, this_week))
  claim if succeeds and db.growers_have_names() {
    result.unpicked() == forecast.unpicked(db, this_week)
  } by {
    forecast.totals_agree(db, result)
  }

  outlook_for(db, user, calendar.week_at(now))
}

pub fn outlook_for(db: State, user: User, this_week: Week) -> Outlook {
  claim result.this_week == this_week and forecast.is_shown_by(db, result)
  claim every farm in result.farms {
    db.names.row(farm.id) == farm.name and farm.is_own == (farm.id == user.id)
  }

  // The form for a block previews it on the user's own farm, even if that has no crates yet.
  claim if has_a_farm(db, user) { result.farms.any(farm => farm.id == user.id) }

  // It's made from these alone, which is what privacy.stet relies on.
  claim identical(
    result,
    stacked(
      crops_to_show(farm_crops(db, user, this_week), is_farming(db, user)),
      db.capacity,
      this_week,
    ),
  )

  all = farm_crops(db, user, this_week)
  crops = crops_to_show(all, is_farming(db, user))
  made = stacked(crops, db.capacity, this_week)
  prove every crop in crops { made.farms.any(farm => farm.id == crop.farm.id) }
  made
}

pub data FarmCrop { farm: Farm, crates: List<Int> }

// Every farm that hasn't left, by id.
pub fn farm_crops(db: State, user: User, this_week: Week) -> List<FarmCrop> {
  claim result.map(crop => crop.farm.id)
    == db.names.entries().map(it => it.0).filter(id => db.departed.row(id) is none)
  claim result.all_distinct(crop => crop.farm.id)
  claim every crop in result { is_crop_of_a_farm(db, user, this_week, crop) }
  claim every id: Text {
    if db.names.row(id) is not none and db.departed.row(id) is none {
      result.any(crop => crop.farm.id == id)
    }
  }

  named = db.names.all().keys()
  prove named == db.names.entries().map(it => it.0)
  ids = named.filter(id => not db.departed.has(id))
  ids.map(id => FarmCrop {
    farm: Farm { id, name: account.name_of(db, id), is_own: id == user.id },
    crates: access.weekly_crates(db, id, this_week),
  })
}

pub fn is_farming(db: State, user: User) -> Bool {
  access.may_add_blocks(user) or not db.block_ids_of(user.id).is_empty()
}

// The user's own farm is first. The others go by name, and are left out if they've no crates to
// come.
fn crops_to_show(all: [FarmCrop], keeps_own: Bool) -> List<FarmCrop> {
  claim if all.all_distinct(crop => crop.farm.id) { result.all_distinct(crop => crop.farm.id) }
  claim every crop in result { all.has(crop) }
  claim every crop in all {
    result.has(crop) == (crop.crates.any(crates => crates > 0) or (crop.farm.is_own and keeps_own))
  }

  all
    .filter(crop => crop.crates.any(crates => crates > 0) or (crop.farm.is_own and keeps_own))
    .sorted_by(crop => (not crop.farm.is_own, unicode.name_key(crop.farm.name)))
}

fn stacked(crops: [FarmCrop], capacity: store.Table<Week, Capacity>, this_week: Week) -> Outlook {
  loads = List.filled_by(weeks_in_plan, i => WeekLoad {
    week: this_week + i,
    by_farm: crops.map(crop => crop.crates[i]),
    capacity: capacity.get(this_week + i),
  })

  Outlook { this_week, farms: crops.map(crop => crop.farm), weeks: loads }
}

spec fn is_crop_of_a_farm(db: State, user: User, this_week: Week, crop: FarmCrop) -> Bool {
  farm = crop.farm
  db.names.row(farm.id) == farm.name
    and db.departed.row(farm.id) is none
    and farm.is_own == (farm.id == user.id)
    and crop.crates.size == weeks_in_plan
    and every i, crates in crop.crates {
      crates == forecast.farm_crates(db, farm.id, this_week + i)
    }
}

// A grower who is made a planner keeps their blocks.
spec fn has_a_farm(db: State, user: User) -> Bool {
  db.names.row(user.id) is not none
    and db.departed.row(user.id) is none
    and (user.role < Role.planner.rank() or any id: Text { db.blocks.row(id)?.owner == user.id })
}
