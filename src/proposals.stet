// What planners do with a proposal, which asks several farms to move their blocks together.
import calls { Seen }
import unicode
import server/backend { Now, Staff, Tx, User }
import server/members { Members }
import server/private_rows { Private }
import ../share/move { Change, Move }
import ../share/outlook { Outlook }
import ../share/weeks { Week }
import ./access
import ./account
import ./calendar
import ./flattening
import ./forecast
import ./moves { FarmMoves, Standing }
import ./plan
import ./promises
import ./shifts { Planting }
import ./state { database, Part, Proposal, State }

// ## Drafting

pub data ListedFarm { key id: Text, name: Text, may_ask: Bool }

// Every farm in the plan that has a block, by name.
export query farms(_: Staff) -> List<ListedFarm> {
  (db, accounts) = (database.state(), database.members())
  db.names.all()
    .keys()
    .filter(id => not db.departed.has(id) and db.count_blocks_of_grower(id) > 0)
    .map(id => ListedFarm { id, name: account.name_of(db, id), may_ask: may_ask(accounts, id) })
    .sorted_by(it => unicode.name_key(it.name))
}

// Someone who is locked out couldn't answer.
fn may_ask(accounts: Members, farm_id: Str) -> Bool { accounts.get(farm_id)?.disabled == false }

// `parts` has the farms that would move something, by name. `before` is the plan that the draft was
// made from, and `after` is that plan with every move made.
pub data Draft {
  asked: List<Text>,
  parts: List<FarmMoves>,
  before: Outlook,
  after: Outlook,
  terms: Terms,
}

// All that a planner's decision to send a draft rests on. The moves are in order of their blocks'
// ids, so that a farm's new name doesn't change them.
pub data Terms { moves: List<Change>, unpicked_before: Int, unpicked_after: Int }

// It leaves out any of these farms that can't be asked.
export query draft(staff: Staff, now: Now, farm_ids: List<Text>) -> Draft {
  (db, accounts) = (database.state(), database.members())
  asked = farm_ids.filter(id => may_ask(accounts, id))
  draft_for(db, User.of_staff(staff), asked, calendar.week_at(now))
}

fn draft_for(db: State, planner: User, asked: [Text], this_week: Week) -> Draft {
  claim are_allowed(db, this_week, asked, result.parts)
    and are_listed(result.parts, result.terms.moves)
  claim forecast.is_shown_by(db, result.before) and result.after.this_week == this_week
  claim if db.growers_have_names() {
    result.terms.unpicked_before == forecast.unpicked(db, this_week)
  }

  // The chart and the figure are those of the plan with every move made.
  claim every moved: State {
    if db.growers_have_names() and promises.has_parts(db, moved, result.parts) {
      forecast.is_shown_by(moved, result.after)
        and result.terms.unpicked_after == forecast.unpicked(moved, this_week)
    }
  }

  before = plan.outlook_for(db, planner, this_week)
  parts = parts_for(db, planner, asked, before)
  supposed = moves.supposing(db, parts)
  after = plan.outlook_for(supposed, planner, this_week)
  proof if db.growers_have_names() {
    forecast.totals_agree(db, before)
    promises.preview_foretells(supposed, after)
  }

  terms = Terms {
    moves: changes_in(parts),
    unpicked_before: before.unpicked(),
    unpicked_after: after.unpicked(),
  }

  Draft { asked, parts, before, after, terms }
}

fn parts_for(db: State, planner: User, asked: [Text], outlook: Outlook) -> List<FarmMoves> {
  claim are_allowed(db, outlook.this_week, asked, result)

  asked_ids = Set.of(asked)
  found = search(db, planner, asked_ids, outlook)
  db.names.all()
    .keys()
    .filter(id => asked_ids.has(id))
    .filter_map(id => part_for(db, id, found))
    .sorted_by(it => unicode.name_key(it.farm))
}

data Found { farm_id: Text, move: Move }

// The blocks go to the search with the oldest first, so the order of `asked` makes no difference.
fn search(db: State, planner: User, asked: Set<Text>, outlook: Outlook) -> List<Found> {
  claim result.all_distinct(it => it.move.block_id)
  claim every it in result { is_allowed(db, outlook.this_week, it.farm_id, it.move) }

  blocks = access.visible_blocks(db, planner).filter(it => asked.has(it.grower_id))
  prove blocks.all_distinct(it => it.id)
  plantings = blocks.map(it => Planting { id: it.id, block: it.block, variety: it.variety })
  weeks = flattening.flatten(outlook, plantings)

  var found = List<Found>()
  for i, it in blocks {
    invariant every made in found { blocks[..i].any(done => done.id == made.move.block_id) }

    if weeks[i] == it.block.week { continue }
    move = Move { block_id: it.id, block: it.block, to: weeks[i] }
    found.push(Found { farm_id: it.grower_id, move })
  }

  found
}

fn part_for(db: State, farm_id: Str, found: [Found]) -> FarmMoves? {
  claim if result is some(own) {
    own.farm_id == farm_id
      and own.moves.size > 0
      and (every move in own.moves {
        found.any(it => it.farm_id == farm_id and identical(it.move, move))
      })
      and if found.all_distinct(it => it.move.block_id) {
        own.moves.all_distinct(it => it.block_id)
      }
  }

  own = found.filter(it => it.farm_id == farm_id).map(it => it.move)
  if own.is_empty() { return none }
  FarmMoves { farm_id, farm: account.name_of(db, farm_id), moves: own }
}

fn changes_in(parts: [FarmMoves]) -> List<Change> {
  claim are_listed(parts, result)

  parts.flat_map(own => own.moves.map(it => it.change())).sorted_by(it => it.block_id[..])
}

// Each part is for another of the asked farms, and has some moves, all of which are allowed.
spec fn are_allowed(db: State, this_week: Week, asked: [Text], parts: [FarmMoves]) -> Bool {
  promises.all_fit(db, parts) and every own in parts {
    asked.has(own.farm_id)
      and own.moves.size > 0
      and every it in own.moves { is_allowed(db, this_week, own.farm_id, it) }
  }
}

// It moves a block of that farm, which is in the plan, within a suggestion's limits.
spec fn is_allowed(db: State, this_week: Week, farm_id: Str, it: Move) -> Bool {
  db.departed.row(farm_id) is none
    and forecast.has_block(db, it.block_id, farm_id, it.block)
    and it.to != it.block.week
    and shifts.is_allowed(it.block, this_week, it.to)
}

// The changes are those parts' moves, and no others.
spec fn are_listed(parts: [FarmMoves], changes: [Change]) -> Bool {
  (every own in parts {
    every it in own.moves { changes.any(change => is_change(it, change)) }
  }) and every change in changes { parts.any(own => own.moves.any(it => is_change(it, change))) }
}

spec fn is_change(it: Move, change: Change) -> Bool {
  (change.block_id, change.from, change.to) == (it.block_id, it.block.week, it.to)
}

// ## Sending and closing

// What the question before sending rests on, besides the draft.
pub data History { sent: Int, is_open: Bool }

export query history(_: Staff, db: State) -> History {
  claim succeeds and result.sent == db.proposals_sent

  History { sent: db.proposals_sent, is_open: db.proposal is not none }
}

// The draft is worked out again here, so what the page sends can't ask for any other move.
// `sent_before` is how many proposals had been sent when the planner was asked.
// allow(mass-assignment): what was seen is only compared.
export mutation send(
  staff: Staff,
  edit db: State,
  edit tx: Tx,
  farm_ids: List<Text>,
  seen: Seen<Terms>,
  sent_before: Int,
) {
  spec this_week = calendar.week_at((old tx).now)

  // It moves no block.
  claim if fails {
    identical(db, old db)
  } else {
    identical(db, State {
      ..old db,
      proposal: db.proposal,
      proposals_sent: db.proposals_sent,
      parts: db.parts,
    })
  }

  // None has been sent since the question, and this one puts every earlier question out of date.
  claim if succeeds {
    (old db).proposals_sent == sent_before and db.proposals_sent > sent_before
  }

  // Every part is now waiting, for a farm that was chosen, and their moves leave what the planner
  // was told.
  claim if succeeds {
    every farm_id: Text {
      if db.parts.row(farm_id) is not none {
        farm_ids.has(farm_id) and promises.is_waiting(db, this_week, farm_id)
      }
    }
  }

  claim if succeeds and (old db).growers_have_names() {
    db.proposal?.unpicked == seen.value.unpicked_after
      and promises.would_leave(db, this_week, seen.value.unpicked_after)
  }

  if db.proposals_sent != sent_before {
    if db.proposal is not none { fail calls.invalid(another_is_open) }
    fail calls.invalid("Another proposal has been sent and closed since you were asked.")
  }

  asked = farm_ids.filter(id => may_ask(tx.members, id))
  made = draft_for(db, User.of_staff(staff), asked, calendar.week_at(tx.now))
  seen.check_unchanged(
    made.terms,
    message: "The plan has changed since that draft. Draft it again.",
  )
  if made.parts.is_empty() { fail calls.invalid("That draft has no moves to send.") }

  spec before = db
  db.proposal = Proposal { id: tx.new_id(), unpicked: made.terms.unpicked_after }
  db.proposals_sent += 1
  replace_parts(edit db, edit tx, made.parts)
  proof promises.sent_parts_are_waiting(before, db, this_week, made.parts)
}

export mutation close(_: Staff, edit db: State, id: Text) {
  claim succeeds == ((old db).proposal?.id == id)
  claim identical(db, State { ..old db, proposal: db.proposal, parts: db.parts })
  claim if succeeds {
    db.proposal is none and every farm_id: Text { db.parts.row(farm_id) is none }
  }

  open = db.proposal else fail calls.not_found("That proposal has already been closed.")
  if open.id != id { fail calls.invalid(another_is_open) }
  remove_parts(edit db)
  db.proposal = none
}

const another_is_open = "Another proposal has just been sent. Have a look at it first."

fn replace_parts(edit db: State, edit tx: Tx, parts: [FarmMoves]) {
  claim identical(db, State { ..old db, parts: db.parts })
  claim if parts.all_distinct(it => it.farm_id) { promises.has_just_sent(db, parts) }

  remove_parts(edit db)
  for done, it in parts {
    invariant if parts.all_distinct(own => own.farm_id) {
      promises.has_just_sent(db, parts[..done])
    }

    db.parts.put(it.farm_id, Private(it.farm_id, Part {
      id: tx.new_id(),
      moves: it.moves,
      answer: none,
    }))
  }
}

fn remove_parts(edit db: State) {
  claim identical(db, State { ..old db, parts: db.parts })
  claim every farm_id: Text { db.parts.row(farm_id) is none }

  for farm_id in db.parts.all().keys() { db.parts.remove(farm_id) }
}

// ## Following it

pub data ListedPart { key farm_id: Text, farm: Text, moves: List<Move>, standing: Standing }

// The figures are unpicked crates, and the parts go by their farms' names.
pub data Progress { id: Text, as_sent: Int, now: Int, if_all_accept: Int, parts: List<ListedPart> }

// Returns none if no proposal is open.
export query progress(staff: Staff, db: State, now: Now) -> Progress? {
  claim succeeds and (result is none) == (db.proposal is none)
  claim if succeeds and result is some(it) and db.growers_have_names() {
    db.proposal?.unpicked == it.as_sent
      and it.now == forecast.unpicked(db, calendar.week_at(now))
      and promises.would_leave(db, calendar.week_at(now), it.if_all_accept)
  }

  open = try db.proposal
  (planner, this_week) = (User.of_staff(staff), calendar.week_at(now))
  parts = db.parts.all().keys().filter_map(farm_id => {
    asked = try access.visible_part(db, planner, farm_id)
    standing = moves.standing(db, farm_id, asked, this_week)
    ListedPart { farm_id, farm: account.name_of(db, farm_id), moves: asked.moves, standing }
  })

  outlook = plan.outlook_for(db, planner, this_week)
  proof if db.growers_have_names() { forecast.totals_agree(db, outlook) }
  Progress {
    id: open.id,
    as_sent: open.unpicked,
    now: outlook.unpicked(),
    if_all_accept: access.unpicked_if_all_accept(db, planner, this_week),
    parts: parts.sorted_by(it => unicode.name_key(it.farm)),
  }
}
