// What planners do with a proposal, which asks several farms to move their blocks together.
import calls { Seen }
import unicode
import server/backend { Now, Staff, Tx, User }
import server/members { Members }
import server/private_rows { Private }
import ../share/move { Move }
import ../share/outlook { Outlook }
import ../share/weeks { Week }
import ./access
import ./account
import ./calendar
import ./flattening
import ./moves { FarmMoves, Standing }
import ./plan
import ./shifts { Planting }
import ./state { database, Part, Proposal, State }

// ## Drafting

pub data ListedFarm { key id: Text, name: Text, may_ask: Bool }

// Every farm in the plan that has a block, by name.
export query farms(_: Staff) -> List<ListedFarm> {
  (db, accounts) = (database.state(), database.members())
  db.names.all()
    .keys()
    .filter(id => not db.departed.has(id) and db.count_blocks_of_grower(id) > 0)
    .map(id => ListedFarm { id, name: account.name_of(db, id), may_ask: may_ask(accounts, id) })
    .sorted_by(it => unicode.name_key(it.name))
}

// Someone who is locked out couldn't answer.
fn may_ask(accounts: Members, farm_id: Str) -> Bool { accounts.get(farm_id)?.disabled == false }

// `parts` has the farms that would move something, by name. `before` is the plan that the draft was
// made from, and `after` is that plan with every move made.
pub data Draft {
  asked: List<Text>,
  parts: List<FarmMoves>,
  before: Outlook,
  after: Outlook,
  terms: Terms,
}

// All that a planner's decision to send a draft rests on. The moves are in order of their blocks'
// ids, so that a farm's new name doesn't change them.
pub data Terms { moves: List<Change>, unpicked_before: Int, unpicked_after: Int }
pub data Change { block_id: Text, from: Week, to: Week }

// It leaves out any of these farms that can't be asked.
export query draft(staff: Staff, now: Now, farm_ids: List<Text>) -> Draft {
  (db, accounts) = (database.state(), database.members())
  asked = farm_ids.filter(id => may_ask(accounts, id))
  draft_for(db, User.of_staff(staff), asked, calendar.week_at(now))
}

fn draft_for(db: State, planner: User, asked: [Text], this_week: Week) -> Draft {
  before = plan.outlook_for(db, planner, this_week)
  parts = moves_for(db, planner, asked, before)
  after = plan.outlook_for(moves.supposing(db, parts), planner, this_week)
  changes = parts
    .flat_map(own => own.moves.map(it => Change {
      block_id: it.block_id,
      from: it.block.week,
      to: it.to,
    }))
    .sorted_by(it => it.block_id[..])
  terms = Terms {
    moves: changes,
    unpicked_before: before.unpicked(),
    unpicked_after: after.unpicked(),
  }

  Draft { asked, parts, before, after, terms }
}

// The blocks go to the search with the oldest first, so the order of `asked` makes no difference.
fn moves_for(db: State, planner: User, asked: [Text], outlook: Outlook) -> List<FarmMoves> {
  asked_ids = Set.of(asked)
  blocks = access.visible_blocks(db, planner).filter(it => asked_ids.has(it.grower_id))
  plantings = blocks.map(it => Planting { id: it.id, block: it.block, variety: it.variety })
  weeks = flattening.flatten(outlook, plantings)

  var by_farm = Map<Text, List<Move>>()
  for i, it in blocks {
    if weeks[i] == it.block.week { continue }
    move = Move { block_id: it.id, block: it.block, to: weeks[i] }
    by_farm.get_or_insert(it.grower_id, []).push(move)
  }

  by_farm
    .map((farm_id, own) => FarmMoves { farm_id, farm: account.name_of(db, farm_id), moves: own })
    .sorted_by(it => unicode.name_key(it.farm))
}

// ## Sending and closing

// The draft is worked out again here, so what the page sends can't ask for any other move.
// `replaced_id` is the open proposal, if any, that the planner agreed to end.
// allow(mass-assignment): what was seen is only compared.
export mutation send(
  staff: Staff,
  edit db: State,
  edit tx: Tx,
  farm_ids: List<Text>,
  seen: Seen<Terms>,
  replaced_id: Text?,
) {
  check_no_other_is_open(db, replaced_id)
  asked = farm_ids.filter(id => may_ask(tx.members, id))
  made = draft_for(db, User.of_staff(staff), asked, calendar.week_at(tx.now))
  seen.check_unchanged(
    made.terms,
    message: "The plan has changed since that draft. Draft it again.",
  )
  if made.parts.is_empty() { fail calls.invalid("That draft has no moves to send.") }

  remove_parts(edit db)
  db.proposal = Proposal { id: tx.new_id(), unpicked: made.terms.unpicked_after }
  for it in made.parts {
    db.parts.put(it.farm_id, Private(it.farm_id, Part {
      id: tx.new_id(),
      moves: it.moves,
      answer: none,
    }))
  }
}

export mutation close(_: Staff, edit db: State, id: Text) {
  if db.proposal is none {
    fail calls.not_found("That proposal has already been closed.")
  }

  check_no_other_is_open(db, id)
  remove_parts(edit db)
  db.proposal = none
}

fn check_no_other_is_open(db: State, id: Text?) {
  if db.proposal is some(open) and id != open.id {
    fail calls.invalid("Another proposal has just been sent. Have a look at it first.")
  }
}

fn remove_parts(edit db: State) {
  for farm_id in db.parts.all().keys() { db.parts.remove(farm_id) }
}

// ## Following it

pub data ListedPart { key farm_id: Text, farm: Text, moves: List<Move>, standing: Standing }

// The figures are unpicked crates, and the parts go by their farms' names.
pub data Progress { id: Text, as_sent: Int, now: Int, if_all_accept: Int, parts: List<ListedPart> }

// Returns none if no proposal is open.
export query progress(staff: Staff, db: State, now: Now) -> Progress? {
  open = try db.proposal
  (planner, this_week) = (User.of_staff(staff), calendar.week_at(now))
  parts = db.parts.all().keys().filter_map(farm_id => {
    asked = try access.visible_part(db, planner, farm_id)
    standing = moves.standing(db, farm_id, asked, this_week)
    ListedPart { farm_id, farm: account.name_of(db, farm_id), moves: asked.moves, standing }
  })

  Progress {
    id: open.id,
    as_sent: open.unpicked,
    now: plan.outlook_for(db, planner, this_week).unpicked(),
    if_all_accept: access.unpicked_if_all_accept(db, planner, this_week),
    parts: parts.sorted_by(it => unicode.name_key(it.farm)),
  }
}
