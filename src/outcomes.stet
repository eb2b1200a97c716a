// Proves that a proposal, and taking a part back, come out as people were told. Nothing calls this
// code. Each function takes their steps, through the real exports.
import calls { Seen }
import server/backend { Now, Staff, Tx, User }
import ./answers
import ./calendar
import ./forecast
import ./promises
import ./proposals { Terms }
import ./state { State }

// A planner sends a draft, and then each of these people accepts their part, if they have one
// that's waiting. None is refused, and once every farm has had its turn, the plan is as the draft
// said.
pub fn a_proposal_is_as_drafted(
  staff: Staff,
  edit db: State,
  edit tx: Tx,
  farm_ids: List<Text>,
  terms: Terms,
  growers: [User],
) -> ProofOnly<Bool> {
  claim if (old db).growers_have_names() and farm_ids.all(id => growers.any(it => it.id == id)) {
    succeeds and result
  }

  proposals.send(staff, edit db, edit tx, farm_ids, Seen.of(terms), db.proposals_sent) catch _ {
    return proof_only(true)
  }

  spec sent = db
  this_week = calendar.week_at(tx.now)
  for done, grower in growers {
    invariant promises.is_under_way(sent, db, this_week, growers[..done])

    spec before = db
    if answers.inbox(grower, db, tx.now).own is some(own) and own.standing is :waiting {
      answers.accept(grower, edit db, tx.now, own.id)
    }
  }

  prove if farm_ids.all(id => growers.any(it => it.id == id)) {
    promises.has_waiting_moves(sent, db, this_week)
  }

  proof_only(forecast.unpicked(db, this_week) == terms.unpicked_after)
}

// A grower is asked about taking their part back, and says yes. If the question has any moves, that
// isn't refused, and the plan then loses what the question said.
pub fn taking_back_is_as_asked(user: User, edit db: State, now: Now) -> ProofOnly<Bool> {
  claim if (old db).growers_have_names() { succeeds and result }

  own = answers.inbox(user, db, now).own else return proof_only(true)
  back = own.way_back else return proof_only(true)
  if back.moves.is_empty() { return proof_only(true) }
  spec before = db
  shown = back.moves.map(it => it.change())
  answers.take_back(user, edit db, now, own.id, Seen.of(shown))
  proof promises.changes_are_moves(before, db, user.id, back.moves, shown)
  proof_only(forecast.unpicked(db, calendar.week_at(now)) == back.afterward)
}

// A grower accepts their part, and takes it back before any of its blocks' old weeks has passed.
// That isn't refused, and every block is as it was.
pub fn taking_back_undoes_accepting(
  user: User,
  edit db: State,
  now: Now,
  later: Now,
  id: Text,
) -> ProofOnly<Bool> {
  claim if promises.part_of(old db, user.id) is some(asked)
      and asked.moves.size > 0
      and asked.moves.all(it => it.block.week >= calendar.week_at(later)) {
    succeeds and result
  }

  spec before = db
  answers.accept(user, edit db, now, id) catch _ { return proof_only(true) }
  back = answers.inbox(user, db, later).own?.way_back else return proof_only(false)
  spec accepted = db
  shown = back.moves.map(it => it.change())
  proof if promises.part_of(before, user.id) is some(asked)
      and asked.moves.all(it => it.block.week >= calendar.week_at(later)) {
    promises.all_can_go_back(before, accepted, calendar.week_at(later), user.id, asked.moves, shown)
  }

  answers.take_back(user, edit db, later, id, Seen.of(shown))
  proof_only(
    every block_id: Text {
      identical(db.blocks.row(block_id), before.blocks.row(block_id))
    }
  )
}
