// One block's change of planting week, in a proposal.
import json { Json }
import ./block { Block }
import ./weeks { Week }

// `block` is as it was when the move was proposed.
pub data Move { key block_id: Text, block: Block, to: Week }
  where not block.is_planted and block.earliest <= to <= block.latest

pub Move is Json

pub fn Move.moved_block(self) -> Block { Block { ..@block, week: @to } }
