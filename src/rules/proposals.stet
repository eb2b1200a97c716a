// The rules about the open proposal and its parts.
part of state

fn keep_proposal_rules(before: State, after: State, edit tx: saved_state.Tx) {
  kept_proposal = tx.keeps_rule(
    "only a planner sends or closes a proposal",
    is_by_planner(tx) or is_same_proposal(before, after),
  )
  proved require kept_proposal

  kept_count = tx.keeps_rule(
    "every proposal that's sent is counted, for good",
    sending_is_counted(before, after),
  )
  proved require kept_count

  tx.guard_rule(
    "a part only changes when its own grower first answers it, or takes it back once accepted",
    parts_change_only_by_answers(before, after, tx.user_id),
  )

  kept_moves = tx.keeps_rule(
    "accepting a part makes all of its moves, as they were shown",
    accepted_moves_are_made(before, after),
  )
  proved require kept_moves

  kept_weeks = tx.keeps_rule(
    "taking a part back only returns its blocks to their weeks",
    taking_back_only_returns_weeks(before, after),
  )
  proved require kept_weeks
}

// It has the same parts too, though their answers may differ.
fn is_same_proposal(before: State, after: State) -> Bool {
  after.proposal == before.proposal
    and after.parts.all_changes(before.parts, (_, was, now) => is_same_part(was, now))
}

fn is_same_part(old_row: Private<Part>?, new_row: Private<Part>?) -> Bool {
  (was, now) = (old_row else return false, new_row else return false)
  look_inside(was).id == look_inside(now).id
}

fn sending_is_counted(before: State, after: State) -> Bool {
  is_sent = after.proposal is not none and after.proposal != before.proposal
  if is_sent {
    after.proposals_sent > before.proposals_sent
  } else {
    after.proposals_sent >= before.proposals_sent
  }
}

// A new part has no answer, and any part may be removed.
fn parts_change_only_by_answers(before: State, after: State, user_id: Str) -> Bool {
  after.parts.all_changes(before.parts, (_, old_row, new_row) => {
    stored = new_row else return true
    now = look_inside(stored)
    if not is_same_part(old_row, new_row) { return now.answer is none }
    was = look_inside(old_row else return true)
    answer_before: Answer? = if now.answer == :taken_back { :accepted } else { none }
    stored.owner == user_id and was.answer == answer_before and now.moves == was.moves
  })
}

// Each block of a newly accepted part was as the part has it, and is now in its new week.
fn accepted_moves_are_made(before: State, after: State) -> Bool {
  after.parts.all_changes(before.parts, (_, _, new_row) => {
    stored = new_row else return true
    asked = look_inside(stored)
    asked.answer != :accepted or asked.moves.all(it => {
      before.blocks.get(it.block_id) == Private(stored.owner, it.block)
        and after.blocks.get(it.block_id) == Private(stored.owner, it.moved_block())
    })
  })
}

// Whatever happens to a block as a part is taken back reverses one of that part's moves.
fn taking_back_only_returns_weeks(before: State, after: State) -> Bool {
  after.parts.all_changes(before.parts, (_, _, new_row) => {
    asked = look_inside(new_row else return true)
    asked.answer != :taken_back
      or after.blocks.all_changes(before.blocks, (id, old_block, new_block) => {
        was = look_inside(old_block else return false)
        now = look_inside(new_block else return false)
        now == Block { ..was, week: now.week }
          and asked.moves.any(
            it => it.block_id == id and it.to == was.week and it.block.week == now.week
          )
      })
  })
}
