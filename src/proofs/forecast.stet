// Lemmas about the forecast.
part of forecast

// An outlook that has each week and each farm has every saved block's crates, just once.
pub proof fn totals_agree(db: State, outlook: Outlook) {
  require db.growers_have_names() and is_shown_by(db, outlook)
  claim every load in outlook.weeks { load.by_farm.sum() == crop(db, load.week) }
  claim outlook.weeks.sum(load => max(0, load.by_farm.sum() - (load.capacity else 0)))
    == unpicked(db, outlook.this_week)

  prove every i in 0..weeks_in_plan {
    outlook.weeks[i].by_farm.sum() == crop(db, outlook.weeks[i].week)
  } by {
    farms_add_up(db, outlook, i)
  }
}

// So the search and the previews never take out of a farm's crates more than is there.
pub proof fn holds_each_harvest(db: State, outlook: Outlook, id: Text, i: Int) {
  require db.growers_have_names() and is_shown_by(db, outlook) and 0 <= i < weeks_in_plan
  claim if db.blocks.row(id) is some(stored) and db.departed.row(stored.owner) is none {
    load = outlook.weeks[i]
    crates = row_crates(db, stored, load.week)
    crates == 0
      or any f, farm in outlook.farms { farm.id == stored.owner and load.by_farm[f] >= crates }
  }

  prove every (_, stored) in db.blocks.entries() {
    row_crates(db, stored, outlook.weeks[i].week)
      <= farm_crates(db, stored.owner, outlook.weeks[i].week)
  }
}

proof fn farms_add_up(db: State, outlook: Outlook, i: Int) {
  require db.growers_have_names() and is_shown_by(db, outlook)
  require 0 <= i < weeks_in_plan
  claim outlook.weeks[i].by_farm.sum() == crop(db, outlook.weeks[i].week)

  week = outlook.weeks[i].week
  crates_of_farms(db, outlook.farms, week)
  prove every (_, stored) in db.blocks.entries() {
    row_crates(db, stored, week) <= farm_crates(db, stored.owner, week)
  }
}

proof fn crates_of_farms(db: State, farms: [Farm], week: Int) {
  require farms.all_distinct(farm => farm.id)
  claim farms.sum(farm => farm_crates(db, farm.id, week))
    == db.blocks.entries().sum(((_, stored)) => {
      if farms.any(farm => farm.id == stored.owner) { row_crates(db, stored, week) } else { 0 }
    })

  if farms.size > 0 { crates_of_farms(db, farms[..farms.size - 1], week) }
}

// Saving one block changes its farm's crates, and the crop, by just the difference in its own.
pub proof fn crates_follow(before: State, after: State, id: Text, grower_id: Text, week: Int) {
  require only_block_differs(before, after, id) and after.blocks.row(id)?.owner == grower_id
  require before.blocks.row(id) is none or before.blocks.row(id)?.owner == grower_id
  require before.departed.row(grower_id) is none

  spec change = crates_under(after, id, week) - crates_under(before, id, week)
  claim crop(after, week) == crop(before, week) + change
  claim every farm_id: Text {
    farm_crates(after, farm_id, week)
      == farm_crates(before, farm_id, week) + if farm_id == grower_id { change } else { 0 }
  }
}

// An outlook that's changed by just one block's difference shows the plan with that block saved.
pub proof fn preview_follows(
  before: State,
  after: State,
  id: Text,
  grower_id: Text,
  shown: Outlook,
  preview: Outlook,
) {
  require only_block_differs(before, after, id) and after.blocks.row(id)?.owner == grower_id
  require before.blocks.row(id) is none or before.blocks.row(id)?.owner == grower_id
  require is_shown_by(before, shown) and shown.farms.any(farm => farm.id == grower_id)
  require preview.this_week == shown.this_week
    and preview.farms == shown.farms
    and preview.weeks.size == shown.weeks.size
  require every i, load in shown.weeks {
    change = crates_under(after, id, load.week) - crates_under(before, id, load.week)
    preview.weeks[i].week == load.week
      and preview.weeks[i].capacity == load.capacity
      and preview.weeks[i].by_farm.size == load.by_farm.size
      and every f, crates in load.by_farm {
        preview.weeks[i].by_farm[f]
          == crates + if shown.farms[f].id == grower_id { change } else { 0 }
      }
  }

  claim is_shown_by(after, preview)

  prove every week: Int {
    every farm_id: Text {
      farm_crates(after, farm_id, week)
        == farm_crates(before, farm_id, week)
          + if farm_id == grower_id {
            crates_under(after, id, week) - crates_under(before, id, week)
          } else {
            0
          }
    }
  } by {
    crates_follow(before, after, id, grower_id, week)
  }
}

// A block can only save crates if it has some, so its farm is on the chart.
pub proof fn saving_farm_is_shown(
  db: State,
  outlook: Outlook,
  id: Text,
  grower_id: Text,
  block: Block,
  to: Int,
) {
  require db.growers_have_names() and is_shown_by(db, outlook)
  require has_block(db, id, grower_id, block) and db.departed.row(grower_id) is none
  require saving(db, outlook.this_week, block, to) > 0
  claim outlook.farms.any(farm => farm.id == grower_id)

  if not outlook.farms.any(farm => farm.id == grower_id)
      and db.varieties.row(block.variety_id) is some(variety) {
    prove every week in plan_weeks(outlook.this_week) {
      block_crates(block, variety, week) == 0
    } by {
      holds_each_harvest(db, outlook, id, week - outlook.this_week)
    }
  }
}
