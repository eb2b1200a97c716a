// The rules about the growers' blocks. `State.invariants` has those about what a block refers to.
part of state

fn keep_block_rules(before: State, after: State, edit tx: saved_state.Tx) {
  kept_own_blocks = tx.keeps_rule(
    "growers change only their own blocks",
    changes_only_own_blocks(before, after, tx.user_id),
  )
  proved require kept_own_blocks

  kept_planted = tx.keeps_rule(
    "a planted block keeps its week and its variety",
    planted_blocks_stay(before, after),
  )
  proved require kept_planted
}

fn changes_only_own_blocks(before: State, after: State, user_id: Str) -> Bool {
  after.blocks.all_old_rows(before.blocks, stored => stored.owner == user_id)
    and after.blocks.all_new_values(before.blocks, stored => stored.owner, id => id == user_id)
}

fn planted_blocks_stay(before: State, after: State) -> Bool {
  after.blocks.all_changes(before.blocks, (_, old_row, new_row) => {
    (was, now) = (look_inside(old_row else return true), look_inside(new_row else return true))
    not was.is_planted or (now.week == was.week and now.variety_id == was.variety_id)
  })
}
