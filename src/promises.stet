// What a proposal comes to, as NOTES.md words it. The claims use these, and nothing here runs.
// Keep them apart from the code that they judge, so that one slip can't change both.
import server/backend { User }
import server/private_rows { Private }
import ../share/block { Block }
import ../share/move { Change, Move }
import ../share/outlook { Outlook }
import ../share/weeks { Week }
import ./forecast
import ./moves { FarmMoves }
import ./state { Part, State }

part proofs/promises

pub spec fn part_of(db: State, farm_id: Str) -> Part? {
  stored = db.parts.row(farm_id) else return none
  stored.read(private_rows.read_as(farm_id))
}

// Each move is for another of that farm's blocks, as it's saved.
pub spec fn fit(db: State, farm_id: Str, listed: [Move]) -> Bool {
  listed.all_distinct(it => it.block_id)
    and every it in listed { forecast.has_block(db, it.block_id, farm_id, it.block) }
}

// That farm's part is unanswered, and isn't out of date.
pub spec fn is_waiting(db: State, this_week: Week, farm_id: Str) -> Bool {
  asked = part_of(db, farm_id) else return false
  asked.answer is none
    and db.departed.row(farm_id) is none
    and fit(db, farm_id, asked.moves)
    and every it in asked.moves { it.block.week >= this_week and it.to >= this_week }
}

pub spec fn is_made(db: State, farm_id: Str, it: Move) -> Bool {
  identical(db.blocks.row(it.block_id), some(Private(farm_id, Block { ..it.block, week: it.to })))
}

// All that the plan is made from is the same, apart from the blocks.
pub spec fn only_blocks_differ(a: State, b: State) -> Bool {
  identical(b, State {
    ..a,
    blocks: b.blocks,
    proposal: b.proposal,
    proposals_sent: b.proposals_sent,
    parts: b.parts,
  })
}

// `after` is the plan with all of these moves made, and no other.
pub spec fn has_moves(before: State, after: State, farm_id: Str, listed: [Move]) -> Bool {
  only_blocks_differ(before, after)
    and (every it in listed { is_made(after, farm_id, it) })
    and every id: Text {
      listed.any(it => it.block_id == id) or identical(after.blocks.row(id), before.blocks.row(id))
    }
}

// The same for several farms' moves.
pub spec fn has_parts(before: State, after: State, parts: [FarmMoves]) -> Bool {
  only_blocks_differ(before, after)
    and (every own in parts {
      every it in own.moves { is_made(after, own.farm_id, it) }
    })
    and every id: Text {
      parts.any(own => own.moves.any(it => it.block_id == id))
        or identical(after.blocks.row(id), before.blocks.row(id))
    }
}

pub spec fn all_fit(db: State, parts: [FarmMoves]) -> Bool {
  parts.all_distinct(own => own.farm_id) and every own in parts { fit(db, own.farm_id, own.moves) }
}

// The open proposal has these parts, all unanswered, and no others.
pub spec fn has_just_sent(db: State, parts: [FarmMoves]) -> Bool {
  (every own in parts {
    part_of(db, own.farm_id) is some(asked)
      and identical(asked.moves, own.moves)
      and asked.answer is none
  })
    and every farm_id: Text {
      db.parts.row(farm_id) is none or parts.any(own => own.farm_id == farm_id)
    }
}

// These are the moves of every part that's waiting, and of no other.
pub spec fn are_waiting(db: State, this_week: Week, parts: [FarmMoves]) -> Bool {
  parts.all_distinct(own => own.farm_id)
    and (every own in parts {
      is_waiting(db, this_week, own.farm_id)
        and identical(part_of(db, own.farm_id)?.moves, some(own.moves))
    })
    and every farm_id: Text {
      if is_waiting(db, this_week, farm_id) { parts.any(own => own.farm_id == farm_id) }
    }
}

// `after` is the plan with the moves of every waiting part made, and no other.
pub spec fn has_waiting_moves(before: State, after: State, this_week: Week) -> Bool {
  only_blocks_differ(before, after) and every id: Text {
    match waiting_move(before, this_week, id) {
      some(it) => before.blocks.row(id) is some(stored) and is_made(after, stored.owner, it)
      none => identical(after.blocks.row(id), before.blocks.row(id))
    }
  }
}

pub spec fn waiting_move(db: State, this_week: Week, block_id: Str) -> Move? {
  stored = db.blocks.row(block_id) else return none
  asked = part_of(db, stored.owner) else return none
  if not is_waiting(db, this_week, stored.owner) { return none }
  asked.moves.first_where(it => it.block_id == block_id)
}

// That many crates go unpicked once every waiting part's moves are made.
pub spec fn would_leave(db: State, this_week: Week, crates: Int) -> Bool {
  every after: State {
    if has_waiting_moves(db, after, this_week) { forecast.unpicked(after, this_week) == crates }
  }
}

// Of the parts that were waiting in `sent`, those of these growers have been accepted since, and
// nothing else has changed.
pub spec fn is_under_way(sent: State, db: State, this_week: Week, growers: [User]) -> Bool {
  only_blocks_differ(sent, db)
    and (every farm_id: Text {
      if growers.any(it => it.id == farm_id) {
        not is_waiting(db, this_week, farm_id)
      } else {
        identical(db.parts.row(farm_id), sent.parts.row(farm_id))
      }
    })
    and every id: Text {
      if waiting_move(sent, this_week, id) is some(it)
          and sent.blocks.row(id) is some(stored)
          and growers.any(user => user.id == stored.owner) {
        is_made(db, stored.owner, it)
      } else {
        identical(db.blocks.row(id), sent.blocks.row(id))
      }
    }
}

// ## Taking a part back

// The block is still in the week that this move gave it, and a proposal may move it to its old one.
pub spec fn can_go_back(db: State, this_week: Week, farm_id: Str, made: Move) -> Bool {
  stored = db.blocks.row(made.block_id) else return false
  block = forecast.block_in(stored) else return false
  stored.owner == farm_id
    and block.week == made.to
    and not block.is_planted
    and max(this_week, block.earliest) <= made.block.week <= block.latest
}

// `shown` reverses each of the moves in `made` whose block can go back, and no other.
pub spec fn are_moves_back(
  db: State,
  this_week: Week,
  farm_id: Str,
  made: [Move],
  shown: [Change],
) -> Bool {
  shown == made
    .filter(it => can_go_back(db, this_week, farm_id, it))
    .map(it => Change { block_id: it.block_id, from: it.to, to: it.block.week })
}

// `after` is the plan with all of these changes of week made, and nothing else changed in any
// block.
pub spec fn has_changes(before: State, after: State, farm_id: Str, shown: [Change]) -> Bool {
  only_blocks_differ(before, after)
    and (every it in shown {
      before.blocks.row(it.block_id) is some(stored)
        and forecast.block_in(stored) is some(was)
        and stored.owner == farm_id
        and was.week == it.from
        and forecast.has_block(after, it.block_id, farm_id, Block { ..was, week: it.to })
    })
    and every id: Text {
      shown.any(it => it.block_id == id) or identical(after.blocks.row(id), before.blocks.row(id))
    }
}
