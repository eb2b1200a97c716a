// A grower's blocks, each with a variety and a planting week.
import calls { Edit, Seen }
import unicode
import server/backend { Now, Tx, User }
import server/private_rows { Private }
import ../share/block { Block }
import ../share/limits { max_blocks, planted_weeks_ago, planting_weeks_ahead, weeks_in_plan }
import ../share/variety { Variety }
import ../share/weeks { Week }
import ./access
import ./calendar
import ./forecast
import ./roles { Role }
import ./state { State }

// A block as someone saw it when they decided something about it.
pub data SavedBlock { key id: Text, block: Block }

pub data ListedBlock { saved: SavedBlock, farm: Text, variety: Variety, may_change: Bool }
pub data BlockList { this_week: Week, blocks: List<ListedBlock>, may_add: Bool }

export query list(user: User, db: State, now: Now) -> BlockList {
  blocks = access.visible_blocks(db, user).map(it => ListedBlock {
    saved: SavedBlock { id: it.id, block: it.block },
    farm: it.farm,
    variety: it.variety,
    may_change: it.may_change,
  })

  BlockList { this_week: calendar.week_at(now), blocks, may_add: access.may_add_blocks(user) }
}

export query to_edit(user: User, db: State, id: Text) -> Block { access.own_block(db, user, id) }

// allow(mass-assignment): a grower sets every field of a block.
export mutation add(user: User, edit db: State, edit tx: Tx, block: Block) -> Text {
  claim if succeeds {
    user.role < Role.planner.rank()
      and (old db).blocks.row(result) is none
      and is_saved(old db, db, result, user, block)
      and db.names.row(user.id) is not none
  }

  claim if succeeds { ripens_within_the_plan(block, calendar.week_at(tx.now)) }

  access.check_may_add_blocks(user)
  if not db.names.has(user.id) { panic("every account has a name") }
  if db.block_ids_of(user.id).size >= max_blocks {
    fail calls.invalid("A farm can have up to {max_blocks} blocks. Delete an old one first.")
  }

  id = tx.new_id()
  check_name(db, user, id, block.name)
  check_variety(db, block)
  check_weeks(block, calendar.week_at(tx.now), saved_week: none)
  db.blocks.insert(id, Private(user.id, block))
  id
}

// allow(mass-assignment): a grower sets every field of a block.
export mutation update(
  user: User,
  edit db: State,
  now: Now,
  id: Text,
  change: Edit<Block>,
) -> Block {
  claim if succeeds {
    (old db).blocks.row(id) is some(stored)
      and stored.owner == user.id
      and forecast.block_in(stored) is some(was)
      and identical(result, change.over(was))
      and is_saved(old db, db, id, user, result)
  }

  claim if succeeds { ripens_within_the_plan(result, calendar.week_at(now)) }

  saved = access.own_block(db, user, id)
  block = change.over(saved)
  if saved.is_planted and (block.week, block.variety_id) != (saved.week, saved.variety_id) {
    fail calls.invalid("This block is planted. Reopen it to change its week or its variety.")
  }

  check_name(db, user, id, block.name)
  check_variety(db, block)
  check_weeks(block, calendar.week_at(now), saved_week: saved.week)
  db.blocks.put(id, Private(user.id, block))
  block
}

// Marks a block as planted in its planned week, or reopens one that was marked.
// allow(mass-assignment): what was seen is only compared.
export mutation set_planted(
  user: User,
  edit db: State,
  now: Now,
  seen: Seen<SavedBlock>,
  is_planted: Bool,
) {
  claim if succeeds {
    forecast.has_block(old db, seen.value.id, user.id, seen.value.block)
      and is_saved(old db, db, seen.value.id, user, Block { ..seen.value.block, is_planted })
  }

  saved = unchanged_block(db, user, seen)
  block = Block { ..saved, is_planted }
  check_weeks(block, calendar.week_at(now), saved_week: saved.week)
  db.blocks.put(seen.value.id, Private(user.id, block))
}

// allow(mass-assignment): what was seen is only compared.
export mutation delete(user: User, edit db: State, seen: Seen<SavedBlock>) {
  claim if succeeds {
    forecast.has_block(old db, seen.value.id, user.id, seen.value.block)
      and db.blocks.row(seen.value.id) is none
      and forecast.only_block_differs(old db, db, seen.value.id)
  }

  _ = unchanged_block(db, user, seen)
  db.blocks.remove(seen.value.id)
}

// The block is now the user's, under that id, and nothing else has changed.
spec fn is_saved(before: State, after: State, id: Text, user: User, block: Block) -> Bool {
  forecast.has_block(after, id, user.id, block) and forecast.only_block_differs(before, after, id)
}

// The plan's totals only go so far ahead, and would miss any crates that came later. This is for
// any variety, since a planner may change the block's.
spec fn ripens_within_the_plan(block: Block, this_week: Week) -> Bool {
  every variety: Variety {
    every week: Int {
      if week >= this_week + weeks_in_plan { forecast.block_crates(block, variety, week) == 0 }
    }
  }
}

fn unchanged_block(db: State, user: User, seen: Seen<SavedBlock>) -> Block {
  id = seen.value.id
  block = access.own_block(db, user, id)
  seen.check_unchanged(SavedBlock { id, block })
  block
}

// A block that's entered twice would be counted twice.
fn check_name(db: State, user: User, id: Str, name: Str) {
  name_key = unicode.name_key(name)
  for other in access.own_blocks(db, user) {
    if other.id != id and unicode.name_key(other.block.name) == name_key {
      fail calls.invalid("You already have a block with that name.", field: "name")
    }
  }
}

fn check_variety(db: State, block: Block) {
  if not db.varieties.has(block.variety_id) {
    fail calls.invalid("That variety is no longer offered. Choose another.", field: "variety_id")
  }
}

// A block may keep the week that it has, however long ago that was.
fn check_weeks(block: Block, this_week: Week, saved_week: Week?) {
  if block.is_planted and block.week > this_week {
    fail calls.invalid(
      "A block can't have been planted in a week that's still to come.",
      field: "week",
    )
  }

  if block.latest > this_week + planting_weeks_ahead {
    fail calls.invalid("Planting can be planned up to a year ahead.", field: "latest")
  }

  if saved_week == block.week { return }
  if not block.is_planted and block.week < this_week {
    fail calls.invalid(
      "That week has passed. Choose another, or say that it's planted.",
      field: "week",
    )
  }

  if block.week < this_week - planted_weeks_ago {
    fail calls.invalid("Choose a week in the last two years.", field: "week")
  }
}
