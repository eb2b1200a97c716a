// Shows a grower their part of the open proposal, and lets them accept or decline it.
import calls
import server/backend { Now, User }
import server/private_rows { Private }
import ../share/move { Move }
import ../share/outlook { Outlook }
import ../share/weeks { Week }
import ./access
import ./account
import ./calendar
import ./moves { FarmMoves, Standing }
import ./plan
import ./state { Part, State }

// The figures are unpicked crates. `preview` is the plan if only this farm accepts, so it shows
// nothing of where the neighbors would move.
pub data Prospects { now: Int, if_own_accepted: Int, if_all_accept: Int, preview: Outlook }

// Only a part that's waiting has `prospects`.
pub data OwnPart { key id: Text, moves: List<Move>, standing: Standing, prospects: Prospects? }

// All that a grower is told of the open proposal.
pub data Inbox { own: OwnPart?, is_any_waiting: Bool }

export query inbox(user: User, db: State, now: Now) -> Inbox {
  this_week = calendar.week_at(now)
  Inbox {
    own: own_part(db, user, this_week),
    is_any_waiting: access.is_any_part_waiting(db, this_week),
  }
}

fn own_part(db: State, user: User, this_week: Week) -> OwnPart? {
  asked = try access.visible_part(db, user, user.id)
  standing = moves.standing(db, user.id, asked, this_week)
  prospects = if standing is :waiting {
    some(prospects_of(db, user, asked, this_week))
  } else {
    none
  }

  OwnPart { id: asked.id, moves: asked.moves, standing, prospects }
}

fn prospects_of(db: State, user: User, asked: Part, this_week: Week) -> Prospects {
  own = FarmMoves { farm_id: user.id, farm: account.name_of(db, user.id), moves: asked.moves }
  preview = plan.outlook_for(moves.supposing(db, [own]), user, this_week)
  Prospects {
    now: plan.outlook_for(db, user, this_week).unpicked(),
    if_own_accepted: preview.unpicked(),
    if_all_accept: access.unpicked_if_all_accept(db, user, this_week),
    preview,
  }
}

// The figures aren't compared with those that were shown, since each neighbor's answer changes
// them.
export mutation accept(user: User, edit db: State, now: Now, id: Text) {
  asked = unanswered_part(db, user, id)
  if moves.standing(db, user.id, asked, calendar.week_at(now)) is not :waiting {
    fail calls.invalid("Your part is out of date, so it can only be declined. Nothing has moved.")
  }

  moves.make(edit db, user.id, asked.moves)
  db.parts.put(user.id, Private(user.id, Part { ..asked, answer: :accepted }))
}

export mutation decline(user: User, edit db: State, id: Text) {
  asked = unanswered_part(db, user, id)
  db.parts.put(user.id, Private(user.id, Part { ..asked, answer: :declined }))
}

fn unanswered_part(db: State, user: User, id: Str) -> Part {
  asked = access.own_part(db, user, id)
  if asked.answer is some(answer) {
    fail calls.invalid("You've already {answer.name} your part.")
  }

  asked
}
