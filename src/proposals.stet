// What planners do with a proposal, which asks several farms to move their blocks together.
import unicode
import server/backend { Now, Staff, User }
import server/members { Members }
import ../share/move { Move }
import ../share/outlook { Outlook }
import ../share/weeks { Week }
import ./access
import ./account
import ./calendar
import ./flattening
import ./moves { FarmMoves }
import ./plan
import ./shifts { Planting }
import ./state { database, State }

pub data ListedFarm { key id: Text, name: Text, may_ask: Bool }

// Every farm in the plan that has a block, by name.
export query farms(_: Staff) -> List<ListedFarm> {
  (db, accounts) = (database.state(), database.members())
  db.names.all()
    .keys()
    .filter(id => not db.departed.has(id) and db.count_blocks_of_grower(id) > 0)
    .map(id => ListedFarm { id, name: account.name_of(db, id), may_ask: may_ask(accounts, id) })
    .sorted_by(it => unicode.name_key(it.name))
}

// Someone who is locked out couldn't answer.
fn may_ask(accounts: Members, farm_id: Str) -> Bool { accounts.get(farm_id)?.disabled == false }

// `parts` has the farms that would move something, by name. `before` is the plan that the draft was
// made from, and `after` is that plan with every move made.
pub data Draft { asked: List<Text>, parts: List<FarmMoves>, before: Outlook, after: Outlook }

// It leaves out any of these farms that can't be asked.
export query draft(staff: Staff, now: Now, farm_ids: List<Text>) -> Draft {
  (db, accounts) = (database.state(), database.members())
  asked = farm_ids.filter(id => may_ask(accounts, id))
  draft_for(db, User.of_staff(staff), asked, calendar.week_at(now))
}

fn draft_for(db: State, planner: User, asked: [Text], this_week: Week) -> Draft {
  before = plan.outlook_for(db, planner, this_week)
  parts = moves_for(db, planner, asked, before)
  after = plan.outlook_for(moves.supposing(db, parts), planner, this_week)
  Draft { asked, parts, before, after }
}

// The blocks go to the search with the oldest first, so the order of `asked` makes no difference.
fn moves_for(db: State, planner: User, asked: [Text], outlook: Outlook) -> List<FarmMoves> {
  asked_ids = Set.of(asked)
  blocks = access.visible_blocks(db, planner).filter(it => asked_ids.has(it.grower_id))
  plantings = blocks.map(it => Planting { id: it.id, block: it.block, variety: it.variety })
  weeks = flattening.flatten(outlook, plantings)

  var by_farm = Map<Text, List<Move>>()
  for i, it in blocks {
    if weeks[i] == it.block.week { continue }
    move = Move { block_id: it.id, block: it.block, to: weeks[i] }
    by_farm.get_or_insert(it.grower_id, []).push(move)
  }

  by_farm
    .map((farm_id, own) => FarmMoves { farm_id, farm: account.name_of(db, farm_id), moves: own })
    .sorted_by(it => unicode.name_key(it.farm))
}
