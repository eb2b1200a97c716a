// Makes a proposal's moves, in the saved plan or in a copy that shows how it would be.
import server/private_rows { Private }
import ../share/move { Move }
import ./state { State }

pub data FarmMoves { key farm_id: Text, farm: Text, moves: List<Move> }

pub fn make(edit db: State, farm_id: Str, moves: [Move]) {
  for it in moves {
    db.blocks.put(it.block_id, Private(farm_id, it.moved_block()))
  }
}

// The plan as it would be if all of these farms accepted.
pub fn supposing(db: State, parts: [FarmMoves]) -> State {
  var supposed = copy db
  for it in parts { make(edit supposed, it.farm_id, it.moves) }
  supposed
}
