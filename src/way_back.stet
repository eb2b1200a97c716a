// Works out what taking back an accepted part would do to its blocks as they are now.
import server/backend { User }
import ../share/block { Block }
import ../share/move { Move }
import ../share/weeks { Week }
import ./access
import ./effect { Effect }
import ./forecast
import ./promises
import ./state { State }

// Why a block can't go back, though it's still in the week that the part gave it.
pub type Obstacle = planted | week_passed | not_allowed

pub data HeldBlock { key block_id: Text, name: Text, old_week: Week, obstacle: Obstacle }

// All that a grower is told before they take their part back. The figures are unpicked crates.
pub data WayBack { moves: List<Move>, held: List<HeldBlock>, now: Int, afterward: Int }

// `made` has the moves of the user's part.
pub fn of(db: State, user: User, this_week: Week, made: [Move]) -> WayBack {
  claim if made.all_distinct(it => it.block_id) { is_true(db, user, this_week, made, result) }

  back = moves_back(db, user, this_week, made)
  Effect { now, afterward, .. } = effect.of(db, user, this_week, back)
  WayBack { moves: back, held: held_blocks(db, user, this_week, made), now, afterward }
}

// Each move has its block as it's saved now, so that making it keeps the grower's other changes.
pub fn moves_back(db: State, user: User, this_week: Week, made: [Move]) -> List<Move> {
  claim promises.are_moves_back(db, this_week, user.id, made, result.map(it => it.change()))
  claim if made.all_distinct(it => it.block_id) { promises.fit(db, user.id, result) }

  made.filter_map(it => move_back(db, user, this_week, it))
}

fn move_back(db: State, user: User, this_week: Week, made: Move) -> Move? {
  claim (result is not none) == promises.can_go_back(db, this_week, user.id, made)
  claim if result is some(it) {
    (it.block_id, it.block.week, it.to) == (made.block_id, made.to, made.block.week)
      and forecast.has_block(db, it.block_id, user.id, it.block)
  }

  block = try unmoved_block(db, user, made)
  if obstacle_to(block, made.block.week, this_week) is not none { return none }
  Move { block_id: made.block_id, block, to: made.block.week }
}

fn held_blocks(db: State, user: User, this_week: Week, made: [Move]) -> List<HeldBlock> {
  made.filter_map(it => {
    block = try unmoved_block(db, user, it)
    obstacle = try obstacle_to(block, it.block.week, this_week)
    HeldBlock { block_id: it.block_id, name: block.name, old_week: it.block.week, obstacle }
  })
}

// Returns none if the block has been deleted, or has left the week that this move gave it.
fn unmoved_block(db: State, user: User, made: Move) -> Block? {
  block = try access.find_own_block(db, user, made.block_id)
  if block.week == made.to { block } else { none }
}

fn obstacle_to(block: Block, old_week: Week, this_week: Week) -> Obstacle? {
  if block.is_planted { return :planted }
  if old_week < this_week { return :week_passed }
  if old_week < block.earliest or old_week > block.latest { return :not_allowed }
  none
}

// It has the moves back, and the crates that go unpicked without them and with them.
pub spec fn is_true(db: State, user: User, this_week: Week, made: [Move], it: WayBack) -> Bool {
  promises.are_moves_back(db, this_week, user.id, made, it.moves.map(move => move.change()))
    and promises.fit(db, user.id, it.moves)
    and if db.growers_have_names() {
      it.now == forecast.unpicked(db, this_week) and every after: State {
        if promises.has_moves(db, after, user.id, it.moves) {
          it.afterward == forecast.unpicked(after, this_week)
        }
      }
    }
}
