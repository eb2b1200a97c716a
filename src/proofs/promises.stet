// Lemmas about proposals.
part of promises

pub spec fn has_same_rows(a: State, b: State) -> Bool {
  only_blocks_differ(a, b) and every id: Text { identical(a.blocks.row(id), b.blocks.row(id)) }
}

// Two plans that have the same rows show and lose the same crates.
pub proof fn same_rows_lose_the_same(a: State, b: State, this_week: Week) {
  require has_same_rows(a, b)
  claim identical(a.blocks.entries(), b.blocks.entries())
  claim forecast.unpicked(a, this_week) == forecast.unpicked(b, this_week)

  same_members_sorted(a.blocks.entries(), b.blocks.entries(), (x, y) => x.0 < y.0)
}

// What's found on a copy with the waiting parts' moves made is what accepting them would leave.
pub proof fn supposing_foretells(db: State, supposed: State, this_week: Week, parts: [FarmMoves]) {
  require are_waiting(db, this_week, parts) and has_parts(db, supposed, parts)
  claim has_waiting_moves(db, supposed, this_week)
  claim would_leave(db, this_week, forecast.unpicked(supposed, this_week))

  prove has_waiting_moves(db, supposed, this_week)
  prove every after: State {
    if has_waiting_moves(db, after, this_week) {
      forecast.unpicked(after, this_week) == forecast.unpicked(supposed, this_week)
    }
  } by {
    if has_waiting_moves(db, after, this_week) {
      same_rows_lose_the_same(supposed, after, this_week)
    }
  }
}

// The plan of a copy is also that of any other state that comes to have the same blocks.
pub proof fn preview_foretells(supposed: State, preview: Outlook) {
  require supposed.growers_have_names() and forecast.is_shown_by(supposed, preview)
  claim every after: State {
    if has_same_rows(supposed, after) {
      forecast.is_shown_by(after, preview)
        and preview.weeks.sum(load => max(0, load.by_farm.sum() - (load.capacity else 0)))
          == forecast.unpicked(after, preview.this_week)
    }
  } by {
    forecast.totals_agree(supposed, preview)
    if has_same_rows(supposed, after) {
      same_rows_lose_the_same(supposed, after, preview.this_week)
    }
  }
}

// Accepting the parts that have just been sent makes their moves, and no others.
pub proof fn sent_parts_are_waiting(
  before: State,
  sent: State,
  this_week: Week,
  parts: [FarmMoves],
) {
  require identical(sent, State {
    ..before,
    proposal: sent.proposal,
    proposals_sent: sent.proposals_sent,
    parts: sent.parts,
  })

  require all_fit(before, parts) and has_just_sent(sent, parts)
  require every own in parts {
    before.departed.row(own.farm_id) is none
      and every it in own.moves { it.block.week >= this_week and it.to >= this_week }
  }

  claim are_waiting(sent, this_week, parts)
  claim every after: State {
    if has_waiting_moves(sent, after, this_week) { has_parts(before, after, parts) }
  }
}

// Moves that were made on the blocks as they were saved have changed only those blocks' weeks.
pub proof fn moves_only_change_weeks(
  before: State,
  after: State,
  farm_id: Str,
  listed: [Move],
  shown: [Change],
) {
  require fit(before, farm_id, listed) and has_moves(before, after, farm_id, listed)
  require shown == listed.map(it => it.change())
  claim has_changes(before, after, farm_id, shown)
}

// Changing only those blocks' weeks makes just those moves.
pub proof fn changes_are_moves(
  before: State,
  after: State,
  farm_id: Str,
  listed: [Move],
  shown: [Change],
) {
  require fit(before, farm_id, listed) and has_changes(before, after, farm_id, shown)
  require shown == listed.map(it => it.change())
  claim has_moves(before, after, farm_id, listed)
}

// Just after a part's moves are made, they can all be reversed, which restores every block.
pub proof fn all_can_go_back(
  before: State,
  accepted: State,
  this_week: Week,
  farm_id: Str,
  made: [Move],
  shown: [Change],
) {
  require fit(before, farm_id, made) and has_moves(before, accepted, farm_id, made)
  require made.all(it => it.block.week >= this_week)
  require are_moves_back(accepted, this_week, farm_id, made, shown)
  claim shown.size == made.size
  claim every after: State {
    if has_changes(accepted, after, farm_id, shown) {
      every id: Text { identical(after.blocks.row(id), before.blocks.row(id)) }
    }
  }

  prove every it in made { can_go_back(accepted, this_week, farm_id, it) }
  prove shown == made.map(it => Change { block_id: it.block_id, from: it.to, to: it.block.week })
}
