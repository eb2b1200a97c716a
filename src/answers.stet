// Shows a grower their part of the open proposal, and lets them accept it, decline it or take it
// back.
import calls { Seen }
import server/backend { Now, User }
import server/private_rows { Private }
import ../share/block { Block }
import ../share/move { Change, Move }
import ../share/outlook { Outlook }
import ../share/weeks { Week }
import ./access
import ./calendar
import ./effect
import ./forecast
import ./moves { Standing }
import ./promises
import ./state { Answer, Part, State }
import ./way_back { WayBack }

// The figures are unpicked crates. `preview` is the plan if only this farm accepts, so it shows
// nothing of where the neighbors would move.
pub data Prospects { now: Int, if_own_accepted: Int, if_all_accept: Int, preview: Outlook }

// Only a part that's waiting has `prospects`, and only one that's accepted has a `way_back`.
pub data OwnPart {
  key id: Text,
  moves: List<Move>,
  standing: Standing,
  prospects: Prospects?,
  way_back: WayBack?,
}

// All that a grower is told of the open proposal.
pub data Inbox { own: OwnPart?, is_any_waiting: Bool }

export query inbox(user: User, db: State, now: Now) -> Inbox {
  claim succeeds and (result.own is none) == (promises.part_of(db, user.id) is none)
  claim if succeeds and result.own is some(own) {
    is_shown_as_it_is(db, user, calendar.week_at(now), own)
  }

  claim succeeds
    and result.is_any_waiting
      == any farm_id: Text { promises.is_waiting(db, calendar.week_at(now), farm_id) }

  this_week = calendar.week_at(now)
  Inbox {
    own: own_part(db, user, this_week),
    is_any_waiting: access.is_any_part_waiting(db, this_week),
  }
}

fn own_part(db: State, user: User, this_week: Week) -> OwnPart? {
  claim (result is none) == (promises.part_of(db, user.id) is none)
  claim if result is some(own) { is_shown_as_it_is(db, user, this_week, own) }

  asked = try access.visible_part(db, user, user.id)
  standing = moves.standing(db, user.id, asked, this_week)
  prospects = if standing is :waiting {
    some(prospects_of(db, user, asked, this_week))
  } else {
    none
  }

  back = if standing is :accepted {
    some(way_back.of(db, user, this_week, asked.moves))
  } else {
    none
  }

  OwnPart { id: asked.id, moves: asked.moves, standing, prospects, way_back: back }
}

fn prospects_of(db: State, user: User, asked: Part, this_week: Week) -> Prospects {
  claim if db.growers_have_names() and promises.fit(db, user.id, asked.moves) {
    are_true(db, user, this_week, asked.moves, result)
  }

  alone = effect.of(db, user, this_week, asked.moves)
  Prospects {
    now: alone.now,
    if_own_accepted: alone.afterward,
    if_all_accept: access.unpicked_if_all_accept(db, user, this_week),
    preview: alone.preview,
  }
}

// The figures aren't compared with those that were shown, since each neighbor's answer changes
// them.
export mutation accept(user: User, edit db: State, now: Now, id: Text) {
  spec this_week = calendar.week_at(now)
  claim succeeds
    == (promises.part_of(old db, user.id)?.id == id
      and promises.is_waiting(old db, this_week, user.id))

  // It makes all of the caller's own part's moves, or none.
  claim if fails {
    identical(db, old db)
  } else {
    promises.part_of(old db, user.id) is some(was)
      and promises.has_moves(old db, db, user.id, was.moves)
      and is_answered(old db, db, user.id, :accepted)
  }

  claim every block_id: Text { is_unharmed(old db, db, user, this_week, block_id) } by {
    if succeeds {
      waiting_moves_are_harmless(old db, db, user, this_week, block_id)
    }
  }

  asked = unanswered_part(db, user, id)
  if moves.standing(db, user.id, asked, calendar.week_at(now)) is not :waiting {
    fail calls.invalid("Your part is out of date, so it can only be declined. Nothing has moved.")
  }

  moves.make(edit db, user.id, asked.moves)
  db.parts.put(user.id, Private(user.id, Part { ..asked, answer: :accepted }))
}

export mutation decline(user: User, edit db: State, id: Text) {
  claim succeeds
    == (promises.part_of(old db, user.id) is some(was) and was.id == id and was.answer is none)
  claim if fails { identical(db, old db) } else { is_answered(old db, db, user.id, :declined) }
  claim identical(db, State { ..old db, parts: db.parts })

  asked = unanswered_part(db, user, id)
  db.parts.put(user.id, Private(user.id, Part { ..asked, answer: :declined }))
}

// Only the moves are compared with those that were shown. Each is made on its block as it's saved.
// allow(mass-assignment): what was seen is only compared.
export mutation take_back(
  user: User,
  edit db: State,
  now: Now,
  id: Text,
  seen: Seen<List<Change>>,
) {
  spec this_week = calendar.week_at(now)
  claim succeeds
    == (promises.part_of(old db, user.id) is some(was)
      and was.id == id
      and was.answer == :accepted
      and seen.value.size > 0
      and promises.are_moves_back(old db, this_week, user.id, was.moves, seen.value))

  // It makes all of the moves that the caller was shown, or none.
  claim if fails {
    identical(db, old db)
  } else {
    promises.has_changes(old db, db, user.id, seen.value)
      and is_answered(old db, db, user.id, :taken_back)
  }

  // No block that moves is planted, or goes outside its allowed weeks or into one that has passed.
  claim every it in seen.value {
    if succeeds {
      db.blocks.row(it.block_id) is some(stored)
        and forecast.block_in(stored) is some(block)
        and not block.is_planted
        and max(this_week, block.earliest) <= block.week <= block.latest
    }
  }

  asked = accepted_part(db, user, id)
  back = way_back.moves_back(db, user, calendar.week_at(now), asked.moves)
  if back.is_empty() {
    fail calls.invalid(
      "There's nothing to take back, since none of your part's blocks can go back."
    )
  }

  seen.check_unchanged(
    back.map(it => it.change()),
    message: "The moves back have changed since you were asked, so nothing has moved. Have another look.",
  )

  spec before = db
  moves.make(edit db, user.id, back)
  db.parts.put(user.id, Private(user.id, Part { ..asked, answer: :taken_back }))
  proof promises.moves_only_change_weeks(before, db, user.id, back, seen.value)
}

fn unanswered_part(db: State, user: User, id: Str) -> Part {
  asked = access.own_part(db, user, id)
  if asked.answer is some(answer) { fail calls.invalid(already(answer)) }
  asked
}

fn accepted_part(db: State, user: User, id: Str) -> Part {
  asked = access.own_part(db, user, id)
  answer = asked.answer
    else fail calls.invalid("You haven't accepted your part, so there's nothing to take back.")
  if answer is not :accepted { fail calls.invalid(already(answer)) }
  asked
}

table already(answer: Answer) -> Str {
  :accepted   => "You've already accepted your part."
  :declined   => "You've already declined your part."
  :taken_back => "You've already taken back your part."
}

// ## The rules, as the claims above use them

// It's the user's own part, and has figures just while it's waiting, and a way back just while it's
// accepted.
spec fn is_shown_as_it_is(db: State, user: User, this_week: Week, own: OwnPart) -> Bool {
  asked = promises.part_of(db, user.id) else return false
  is_waiting = promises.is_waiting(db, this_week, user.id)
  own.id == asked.id
    and identical(own.moves, asked.moves)
    and (own.standing is :waiting) == is_waiting
    and (own.prospects is not none) == is_waiting
    and (own.way_back is not none) == (asked.answer == :accepted)
    and (if own.way_back is some(it) { way_back.is_true(db, user, this_week, asked.moves, it) })
    and if own.prospects is some(it) and db.growers_have_names() {
      are_true(db, user, this_week, asked.moves, it)
    }
}

spec fn are_true(db: State, user: User, this_week: Week, own: [Move], it: Prospects) -> Bool {
  it.now == forecast.unpicked(db, this_week)
    and promises.would_leave(db, this_week, it.if_all_accept)
    and it.preview.this_week == this_week
    and every after: State {
      if promises.has_moves(db, after, user.id, own) {
        forecast.is_shown_by(after, it.preview)
          and it.if_own_accepted == forecast.unpicked(after, this_week)
      }
    }
}

// That farm's part now has this answer, and the rest of the proposal is as it was.
spec fn is_answered(before: State, after: State, farm_id: Text, answer: Answer) -> Bool {
  was = promises.part_of(before, farm_id) else return false
  now = promises.part_of(after, farm_id) else return false
  (now.id, now.moves, now.answer) == (was.id, was.moves, some(answer))
    and after.parts.differs_only_at(before.parts, farm_id)
    and after.proposal == before.proposal
}

// The block is as it was. Or it's the user's own and isn't planted, and only its week has changed,
// from one that's still to come to another that they allow.
spec fn is_unharmed(before: State, after: State, user: User, this_week: Week, id: Text) -> Bool {
  if identical(after.blocks.row(id), before.blocks.row(id)) { return true }
  old_row = before.blocks.row(id) else return false
  new_row = after.blocks.row(id) else return false
  was = forecast.block_in(old_row) else return false
  now = forecast.block_in(new_row) else return false
  old_row.owner == user.id
    and new_row.owner == user.id
    and not was.is_planted
    and was.earliest <= now.week <= was.latest
    and min(was.week, now.week) >= this_week
    and identical(now, Block { ..was, week: now.week })
}

proof fn waiting_moves_are_harmless(
  before: State,
  after: State,
  user: User,
  this_week: Week,
  id: Text,
) {
  require promises.is_waiting(before, this_week, user.id)
  require promises.part_of(before, user.id) is some(was)
    and promises.has_moves(before, after, user.id, was.moves)
  claim is_unharmed(before, after, user, this_week, id)
}
