// Works out what taking back an accepted part would do to its blocks as they are now.
import server/backend { User }
import ../share/block { Block }
import ../share/move { Move }
import ../share/weeks { Week }
import ./access
import ./account
import ./moves { FarmMoves }
import ./plan
import ./state { State }

// Why a block can't go back, though it's still in the week that the part gave it.
pub type Obstacle = planted | week_passed | not_allowed

pub data HeldBlock { key block_id: Text, name: Text, old_week: Week, obstacle: Obstacle }

// All that a grower is told before they take their part back. The figures are unpicked crates.
pub data WayBack { moves: List<Move>, held: List<HeldBlock>, now: Int, afterward: Int }

// `made` has the moves of the user's part.
pub fn of(db: State, user: User, this_week: Week, made: [Move]) -> WayBack {
  back = moves_back(db, user, this_week, made)
  alone = [FarmMoves { farm_id: user.id, farm: account.name_of(db, user.id), moves: back }]
  supposed = moves.supposing(db, alone)
  (before, after) =
    (plan.outlook_for(db, user, this_week), plan.outlook_for(supposed, user, this_week))
  WayBack {
    moves: back,
    held: held_blocks(db, user, this_week, made),
    now: before.unpicked(),
    afterward: after.unpicked(),
  }
}

// Each move has its block as it's saved now, so that making it keeps the grower's other changes.
pub fn moves_back(db: State, user: User, this_week: Week, made: [Move]) -> List<Move> {
  made.filter_map(it => move_back(db, user, this_week, it))
}

fn move_back(db: State, user: User, this_week: Week, made: Move) -> Move? {
  block = try unmoved_block(db, user, made)
  if obstacle_to(block, made.block.week, this_week) is not none { return none }
  Move { block_id: made.block_id, block, to: made.block.week }
}

fn held_blocks(db: State, user: User, this_week: Week, made: [Move]) -> List<HeldBlock> {
  made.filter_map(it => {
    block = try unmoved_block(db, user, it)
    obstacle = try obstacle_to(block, it.block.week, this_week)
    HeldBlock { block_id: it.block_id, name: block.name, old_week: it.block.week, obstacle }
  })
}

// Returns none if the block has been deleted, or has left the week that this move gave it.
fn unmoved_block(db: State, user: User, made: Move) -> Block? {
  block = try access.find_own_block(db, user, made.block_id)
  if block.week == made.to { block } else { none }
}

fn obstacle_to(block: Block, old_week: Week, this_week: Week) -> Obstacle? {
  if block.is_planted { return :planted }
  if old_week < this_week { return :week_passed }
  if old_week < block.earliest or old_week > block.latest { return :not_allowed }
  none
}
