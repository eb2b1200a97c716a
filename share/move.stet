// One block's change of planting week, in a proposal.
import json { Json }
import ./block { Block }
import ./weeks { Week }

// `block` is as it was when the move was proposed.
pub data Move { key block_id: Text, block: Block, to: Week }
  where not block.is_planted and block.earliest <= to <= block.latest

pub Move is Json

pub fn Move.moved_block(self) -> Block { Block { ..@block, week: @to } }

// What someone agrees to in a move. The rest of its block may change meanwhile.
pub data Change { block_id: Text, from: Week, to: Week }

pub fn Move.change(self) -> Change { Change { block_id: @block_id, from: @block.week, to: @to } }
