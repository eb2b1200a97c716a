// What the saved rows come to, as SPEC.md words it. The claims use these, and nothing here runs.
// Keep them apart from the code that they judge, so that one slip can't change both.
import server/private_rows { Private }
import ../share/block { Block }
import ../share/limits { weeks_in_plan }
import ../share/outlook { Farm, Outlook }
import ../share/variety { Variety }
import ../share/weeks { Week }
import ./state { State }

part proofs/forecast

pub spec fn block_in(stored: Private<Block>) -> Block? {
  stored.read(private_rows.read_as(stored.owner))
}

// Whether this is the block that's saved under `id`, and that's its grower.
pub spec fn has_block(db: State, id: Str, grower_id: Str, block: Block) -> Bool {
  db.blocks.row(id) is some(stored)
    and stored.owner == grower_id
    and identical(block_in(stored), some(block))
}

// The block under `id` may have been added, changed or deleted, and all else is as it was.
pub spec fn only_block_differs(before: State, after: State, id: Text) -> Bool {
  after.blocks.differs_only_at(before.blocks, id)
    and identical(after, State { ..before, blocks: after.blocks })
}

// That farm may have been taken out of the plan or put back, and all else is as it was.
pub spec fn only_departure_differs(before: State, after: State, farm_id: Text) -> Bool {
  after.departed.differs_only_at(before.departed, farm_id)
    and identical(after, State { ..before, departed: after.departed })
}

// The variety's crates for that many weeks after planting, times the area, to the nearest crate.
pub spec fn block_crates(block: Block, variety: Variety, week: Int) -> Int {
  claim result >= 0

  i = week - block.week - variety.weeks_to_harvest
  if 0 <= i < variety.crates.size {
    (variety.crates[i] * block.hectares.units + 50) / 100
  } else {
    0
  }
}

// How many more crates the block would give in `week`, if it were planted in the week `to`.
pub spec fn gain(block: Block, variety: Variety, to: Int, week: Int) -> Int {
  block_crates(block, variety, week - (to - block.week)) - block_crates(block, variety, week)
}

pub spec fn row_crates(db: State, stored: Private<Block>, week: Int) -> Int {
  claim result >= 0

  block = block_in(stored) else return 0
  variety = db.varieties.row(block.variety_id) else return 0
  block_crates(block, variety, week)
}

pub spec fn crates_under(db: State, id: Str, week: Int) -> Int {
  stored = db.blocks.row(id) else return 0
  row_crates(db, stored, week)
}

pub spec fn farm_crates(db: State, grower_id: Str, week: Int) -> Int {
  claim result >= 0

  db.blocks.entries()
    .sum(((_, stored)) => if stored.owner == grower_id { row_crates(db, stored, week) } else { 0 })
}

// Every saved block counts once, unless its farm has left.
pub spec fn crop(db: State, week: Int) -> Int {
  db.blocks.entries().sum(((_, stored)) => if db.departed.row(stored.owner) is none {
    row_crates(db, stored, week)
  } else {
    0
  })
}

// A week with no capacity entered picks nothing.
pub spec fn capacity(db: State, week: Int) -> Int {
  key = Week.of(week) else return 0
  db.capacity.row(key) else 0
}

pub spec fn plan_weeks(this_week: Week) -> [Int] {
  range_list(this_week, this_week + weeks_in_plan)
}

pub spec fn unpicked(db: State, this_week: Week) -> Int {
  plan_weeks(this_week).sum(week => max(0, crop(db, week) - capacity(db, week)))
}

// How many fewer would be unpicked if this block were planted in the week `to`.
pub spec fn saving(db: State, this_week: Week, block: Block, to: Int) -> Int {
  variety = db.varieties.row(block.variety_id) else return 0
  unpicked(db, this_week) - plan_weeks(this_week).sum(week => {
    max(0, crop(db, week) + gain(block, variety, to, week) - capacity(db, week))
  })
}

// ## What an outlook has to show

pub spec fn is_shown_by(db: State, outlook: Outlook) -> Bool {
  has_each_week(outlook, db) and has_each_farm(outlook, db)
}

// Each of the plan's weeks is there once and in order, with its capacity and each farm's crates.
spec fn has_each_week(outlook: Outlook, db: State) -> Bool {
  outlook.weeks.size == weeks_in_plan and every i, load in outlook.weeks {
    load.week == outlook.this_week + i
      and load.capacity == db.capacity.row(load.week)
      and load.by_farm.size == outlook.farms.size
      and every f, farm in outlook.farms { load.by_farm[f] == farm_crates(db, farm.id, load.week) }
  }
}

// No farm is there twice or after it has left, and any other is only missing if it has no crates.
spec fn has_each_farm(outlook: Outlook, db: State) -> Bool {
  outlook.farms.all_distinct(farm => farm.id)
    and (every farm in outlook.farms { db.departed.row(farm.id) is none })
    and every id: Text {
      if db.names.row(id) is not none
          and db.departed.row(id) is none
          and not outlook.farms.any(farm => farm.id == id) {
        every week in outlook.this_week..outlook.this_week + weeks_in_plan {
          farm_crates(db, id, week) == 0
        }
      }
    }
}
