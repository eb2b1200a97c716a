// Says whether a proposal's moves still stand, and makes them, in the saved plan or in a copy that
// shows how it would be.
import server/private_rows { Private }
import ../share/move { Move }
import ../share/weeks { Week }
import ./forecast
import ./promises
import ./state { Part, State }

pub data FarmMoves { key farm_id: Text, farm: Text, moves: List<Move> }

pub type Standing = waiting | accepted | declined | taken_back | out_of_date(Lapse)

pub type Lapse =
  | farm_left
  | block_gone(Move)
  | block_changed(Move)
  | old_week_passed(Move)
  | new_week_passed(Move)

// This is never saved, so a part is waiting again once what put it out of date is undone.
pub fn standing(db: State, farm_id: Str, asked: Part, this_week: Week) -> Standing {
  claim if identical(promises.part_of(db, farm_id), some(asked)) {
    (result is :waiting) == promises.is_waiting(db, this_week, farm_id)
  }

  claim (result is :accepted) == (asked.answer == :accepted)
  claim (result is :declined) == (asked.answer == :declined)
  claim (result is :taken_back) == (asked.answer == :taken_back)

  if asked.answer == :accepted { return :accepted }
  if asked.answer == :declined { return :declined }
  if asked.answer == :taken_back { return :taken_back }
  if db.departed.has(farm_id) { return :out_of_date(:farm_left) }
  for it in asked.moves {
    if lapse_of(db, farm_id, it, this_week) is some(lapse) { return :out_of_date(lapse) }
  }

  :waiting
}

fn lapse_of(db: State, farm_id: Str, it: Move, this_week: Week) -> Lapse? {
  claim (result is none)
    == (forecast.has_block(db, it.block_id, farm_id, it.block)
      and it.block.week >= this_week
      and it.to >= this_week)

  stored = db.blocks.get(it.block_id) else return :block_gone(it)
  if stored != Private(farm_id, it.block) { return :block_changed(it) }
  if it.block.week < this_week { return :old_week_passed(it) }
  if it.to < this_week { return :new_week_passed(it) }
  none
}

pub fn make(edit db: State, farm_id: Str, listed: [Move]) {
  claim identical(db, State { ..old db, blocks: db.blocks })
  claim if listed.all_distinct(it => it.block_id) {
    promises.has_moves(old db, db, farm_id, listed)
  }

  for it in listed {
    db.blocks.put(it.block_id, Private(farm_id, it.moved_block()))
  }
}

// The plan as it would be if all of these farms accepted.
pub fn supposing(db: State, parts: [FarmMoves]) -> State {
  claim if promises.all_fit(db, parts) { promises.has_parts(db, result, parts) }

  var supposed = copy db
  for done, it in parts {
    invariant if promises.all_fit(db, parts) { promises.has_parts(db, supposed, parts[..done]) }

    make(edit supposed, it.farm_id, it.moves)
  }

  supposed
}
