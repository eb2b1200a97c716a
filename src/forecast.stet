// What the saved rows come to, as the brief words it. The claims use these, and nothing here runs.
// Keep them apart from the code that they judge, so that one slip can't change both.
import server/private_rows { Private }
import ../share/block { Block }
import ../share/variety { Variety }
import ./state { State }

pub spec fn block_in(stored: Private<Block>) -> Block? {
  stored.read(private_rows.read_as(stored.owner))
}

// The variety's crates for that many weeks after planting, times the area, to the nearest crate.
pub spec fn block_crates(block: Block, variety: Variety, week: Int) -> Int {
  claim result >= 0

  i = week - block.week - variety.weeks_to_harvest
  if 0 <= i < variety.crates.size {
    (variety.crates[i] * block.hectares.units + 50) / 100
  } else {
    0
  }
}

pub spec fn row_crates(db: State, stored: Private<Block>, week: Int) -> Int {
  claim result >= 0

  block = block_in(stored) else return 0
  variety = db.varieties.row(block.variety_id) else return 0
  block_crates(block, variety, week)
}

pub spec fn farm_crates(db: State, grower_id: Str, week: Int) -> Int {
  claim result >= 0

  db.blocks.entries()
    .sum(((_, stored)) => if stored.owner == grower_id { row_crates(db, stored, week) } else { 0 })
}

// Every saved block counts once, unless its farm has left.
pub spec fn crop(db: State, week: Int) -> Int {
  db.blocks.entries().sum(((_, stored)) => if db.departed.row(stored.owner) is none {
    row_crates(db, stored, week)
  } else {
    0
  })
}
