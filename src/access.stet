// Who may see and do what. Queries and mutations don't test the user themselves, except that one
// which is only for planners takes `Staff`, and that server/members checks the ranks in each change
// to an account. Blocks and a proposal's parts are private, so they all come from here.
import calls
import server/backend { Staff, User }
import server/members { Member }
import server/private_rows { Private }
import ../share/block { Block }
import ../share/harvest { Harvest }
import ../share/limits { weeks_in_plan }
import ../share/variety { Variety }
import ../share/weeks { Week }
import ./account
import ./forecast
import ./moves { FarmMoves }
import ./plan
import ./promises
import ./roles { Role }
import ./state { Part, State }

pub fn is_planner(user: User) -> Bool { user.role >= Role.planner.rank() }
pub fn is_admin(user: User) -> Bool { user.role >= Role.admin.rank() }

// Returns none if the user may not see this row.
pub fn open<T>(user: User, stored: Private<T>) -> read T? {
  from stored

  claim (result is not none) == (stored.owner == user.id or user.role >= Role.planner.rank())

  if stored.owner != user.id and not is_planner(user) { return none }
  stored.read(private_rows.read_as(stored.owner))
}

// ## Accounts

pub fn may_manage(staff: Staff, rank: Int) -> Bool { roles.may_manage(staff.role, rank) }

pub fn may_change_account(staff: Staff, member: Member) -> Bool {
  member.id != staff.id and may_manage(staff, member.role)
}

pub fn check_may_give_roles(staff: Staff) {
  if not is_admin(User.of_staff(staff)) { fail calls.forbidden("You aren't allowed to do that.") }
}

pub fn check_may_invite(staff: Staff, role: Role) {
  if role is not :grower { check_may_give_roles(staff) }
}

// ## Blocks

pub data VisibleBlock {
  id: Text,
  grower_id: Text,
  farm: Text,
  block: Block,
  variety: Variety,
  may_change: Bool,
}

// A grower sees their own blocks, and a planner sees those of every farm that hasn't left.
pub spec fn sees(db: State, user: User, grower_id: Str) -> Bool {
  (grower_id == user.id or user.role >= Role.planner.rank()) and db.departed.row(grower_id) is none
}

// The user sees this block, and all that's said of it is as it's saved.
spec fn is_visible(db: State, user: User, it: VisibleBlock) -> Bool {
  sees(db, user, it.grower_id)
    and it.may_change == (it.grower_id == user.id)
    and forecast.has_block(db, it.id, it.grower_id, it.block)
    and identical(db.varieties.row(it.block.variety_id), some(it.variety))
    and it.farm == (db.names.row(it.grower_id) else "")
}

// These are all the blocks that the user sees, each once, with the oldest first.
pub spec fn are_visible(db: State, user: User, blocks: [VisibleBlock]) -> Bool {
  blocks.strictly_sorted((a, b) => a.id < b.id)
    and blocks.all(it => is_visible(db, user, it))
    and every id: Text {
      if db.blocks.row(id) is some(stored) and sees(db, user, stored.owner) {
        blocks.any(it => it.id == id)
      }
    }
}

pub fn visible_blocks(db: State, user: User) -> List<VisibleBlock> {
  claim are_visible(db, user, result)

  ids = if is_planner(user) { db.blocks.all().keys() } else { db.block_ids_of(user.id) }
  prove ids.strictly_sorted((a, b) => a < b)
  prove every id: Text {
    if db.blocks.row(id) is some(stored) and sees(db, user, stored.owner) { ids.has(id) }
  }

  ids.filter_map(id => visible_block(db, user, id))
}

fn visible_block(db: State, user: User, id: Str) -> VisibleBlock? {
  claim (result is not none) == (db.blocks.row(id) is some(stored) and sees(db, user, stored.owner))
  claim if result is some(it) { it.id == id and is_visible(db, user, it) }

  stored = try db.blocks.get(id)
  if db.departed.has(stored.owner) { return none }
  block = try open(user, stored)
  VisibleBlock {
    id,
    grower_id: stored.owner,
    farm: account.name_of(db, stored.owner),
    block,
    variety: db.variety_of(block),
    may_change: stored.owner == user.id,
  }
}

pub fn visible_blocks_of(db: State, user: User, grower_id: Str) -> List<VisibleBlock> {
  db.block_ids_of(grower_id).filter_map(id => visible_block(db, user, id))
}

pub fn own_blocks(db: State, user: User) -> List<VisibleBlock> {
  visible_blocks(db, user).filter(it => it.may_change)
}

// Returns a block that the user may change. Another grower can't even tell that it exists.
pub fn own_block(db: State, user: User, id: Str) -> Block {
  gone = calls.not_found("That block has been deleted, or isn't yours.")
  stored = db.blocks.get(id) else fail gone
  if db.departed.has(stored.owner) { fail gone }
  block = open(user, stored) else fail gone
  if stored.owner != user.id { fail calls.forbidden("Only its grower can change a block.") }
  block
}

// Returns none if the block has been deleted, or isn't the user's.
pub fn find_own_block(db: State, user: User, id: Str) -> Block? {
  stored = try db.blocks.get(id)
  if stored.owner != user.id { return none }
  try open(user, stored)
}

// What everyone may know of a farm's blocks: their crates together, in each of the plan's weeks.
pub fn weekly_crates(db: State, grower_id: Str, this_week: Week) -> List<Int> {
  claim result.size == weeks_in_plan
  claim every i, crates in result { crates == forecast.farm_crates(db, grower_id, this_week + i) }

  harvests = db.block_ids_of(grower_id).map(id => saved_harvest(db, id))
  prove every week: Int {
    harvests.sum(it => it.crates_in(week)) == forecast.farm_crates(db, grower_id, week)
  } by {
    spec rows = db.blocks.entries().filter(it => it.1.owner == grower_id)
    prove harvests.size == rows.size and every i, it in rows {
      harvests[i].crates_in(week) == forecast.row_crates(db, it.1, week)
    }

    prove harvests.sum(it => it.crates_in(week))
      == rows.sum(it => forecast.row_crates(db, it.1, week))
  }

  harvest.weekly_totals(harvests, this_week)
}

fn saved_harvest(db: State, id: Str) -> Harvest {
  claim db.blocks.row(id) is some(stored) and every week: Int {
    result.crates_in(week) == forecast.row_crates(db, stored, week)
  }

  stored = db.blocks.get(id) else panic("the index only has saved blocks")
  block = stored.read(private_rows.read_as(stored.owner)) else panic("an owner can read their row")
  Harvest.of(block, db.variety_of(block))
}

pub fn may_add_blocks(user: User) -> Bool { not is_planner(user) }

pub fn check_may_add_blocks(user: User) {
  if not may_add_blocks(user) { fail calls.forbidden("Only a grower can add a block.") }
}

// ## Proposals

// A grower sees their own part, and a planner sees every farm's.
pub fn visible_part(db: State, user: User, farm_id: Str) -> Part? {
  claim if farm_id == user.id or user.role >= Role.planner.rank() {
    identical(result, promises.part_of(db, farm_id))
  } else {
    result is none
  }

  stored = try db.parts.get(farm_id)
  if stored.owner != farm_id { panic("a part is saved under its grower's id") }
  try open(user, stored)
}

// Returns a part that the user may answer. Anyone else can't even tell that it exists.
pub fn own_part(db: State, user: User, id: Str) -> Part {
  gone = calls.not_found("That proposal has been closed or replaced, or that part isn't yours.")
  asked = visible_part(db, user, user.id) else fail gone
  if asked.id != id { fail gone }
  asked
}

// These two are all that a grower may know of the other farms' parts.
pub fn is_any_part_waiting(db: State, this_week: Week) -> Bool {
  claim result == any farm_id: Text { promises.is_waiting(db, this_week, farm_id) }

  not waiting_moves(db, this_week).is_empty()
}

pub fn unpicked_if_all_accept(db: State, user: User, this_week: Week) -> Int {
  claim if db.growers_have_names() { promises.would_leave(db, this_week, result) }

  waiting = waiting_moves(db, this_week)
  supposed = moves.supposing(db, waiting)
  outlook = plan.outlook_for(supposed, user, this_week)
  proof if db.growers_have_names() {
    forecast.totals_agree(supposed, outlook)
    promises.supposing_foretells(db, supposed, this_week, waiting)
  }

  outlook.unpicked()
}

// This has every farm's, so it stays in this file.
fn waiting_moves(db: State, this_week: Week) -> List<FarmMoves> {
  claim promises.are_waiting(db, this_week, result)

  db.parts.all().keys().filter_map(farm_id => waiting_moves_of(db, this_week, farm_id))
}

fn waiting_moves_of(db: State, this_week: Week, farm_id: Str) -> FarmMoves? {
  claim (result is not none) == promises.is_waiting(db, this_week, farm_id)
  claim if result is some(it) {
    it.farm_id == farm_id and identical(promises.part_of(db, farm_id)?.moves, some(it.moves))
  }

  stored = try db.parts.get(farm_id)
  asked =
    stored.read(private_rows.read_as(farm_id)) else panic("a part is saved under its grower's id")
  if moves.standing(db, farm_id, asked, this_week) is not :waiting { return none }
  FarmMoves { farm_id, farm: account.name_of(db, farm_id), moves: asked.moves }
}
