// Plans that scenes begin with, each small enough to work out by hand.
import server/scenarios { TestClient }
import ../../share/block { Block }
import ../blocks { SavedBlock }
import ./accounts { invited, joined, signed_in }
import ./planting { add_block, add_fortuna, change_block, planned, planting_weeks, set_capacity, w }
import ./proposing { accept_part, propose }

pub data Season { planner: TestClient, ana: TestClient, bea: TestClient, north: SavedBlock }

// It's week 9, and the fleet picks 600 crates a week through week 20. Only North may move.
//
//     Week                        9   10   11   12   13   14
//     Ana's North, 1 ha, week 10               100  300  200
//     Ana's Old, 0.5 ha, planted 150  100
//     Bea's Hill, 2 ha, week 10                200  600  400
//     Unpicked                                      300
pub fn crowded_season() -> Season {
  (planner, variety_id, ana, bea) =
    (signed_in("admin"), add_fortuna(), joined("ana"), joined("bea"))
  set_capacity(planner, 9, 20, 600)
  north = add_block(ana, Block { ..planned("North", variety_id, 10), latest: w(13) })
  _ = add_block(ana, Block { ..planned("Old", variety_id, 6), hectares: 0.5, is_planted: true })
  _ = add_block(bea, Block { ..planned("Hill", variety_id, 10), hectares: 2 })
  Season { planner, ana, bea, north }
}

pub data TwoFarms {
  planner: TestClient,
  ana: TestClient,
  bea: TestClient,
  ana_id: Text,
  variety_id: Text,
}

// It's week 9, and the fleet picks 400 crates a week. Bea is offered B1 in week 11, to save 200.
//
//     Week                       11   12   13  ...  17   18   19
//     Ana's A1, 1 ha, planted   100  300  200
//     Ana's A2, 2 ha, week 15                      200  600  400
//     Bea's B1, 1 ha, week 9    100  300  200
//     Unpicked                       200                200
pub fn two_farms() -> TwoFarms {
  (planner, variety_id, (ana, ana_id), bea) =
    (signed_in("admin"), add_fortuna(), invited("ana"), joined("bea"))
  set_capacity(planner, 9, 29, 400)
  _ = add_block(ana, Block { ..planned("A1", variety_id, 9), is_planted: true })
  _ = add_block(ana, Block { ..planned("A2", variety_id, 15), hectares: 2, latest: w(17) })
  _ = add_block(bea, Block { ..planned("B1", variety_id, 9), latest: w(11) })
  TwoFarms { planner, ana, bea, ana_id, variety_id }
}

pub data ThreeFarms {
  planner: TestClient,
  ana: TestClient,
  bea: TestClient,
  cruz: TestClient,
  a1: SavedBlock,
  a2: SavedBlock,
}

// It's week 9, and the fleet picks 400 crates a week through week 29. The plan has 3,600 crates.
//
//     Week                                11   12   13   14   15  ...  17   18   19
//     Ana's A1, 2 ha, week 11 (11 to 14)           200  600  400
//     Ana's A2, 1 ha, week 15 (15 to 18)                              100  300  200
//     Bea's B1, 2 ha, week 10 (9 to 12)       200  600  400
//     Cruz's C1, 1 ha, planted           100  300  200
//     Unpicked                                100  600  600
pub fn three_farms() -> ThreeFarms {
  (planner, variety_id) = (signed_in("admin"), add_fortuna())
  (ana, bea, cruz) = (joined("ana"), joined("bea"), joined("cruz"))
  set_capacity(planner, 9, 29, 400)
  a1 = add_block(ana, Block { ..planned("A1", variety_id, 11), hectares: 2, latest: w(14) })
  a2 = add_block(ana, Block { ..planned("A2", variety_id, 15), latest: w(18) })
  b1 = Block { ..planned("B1", variety_id, 10), hectares: 2, earliest: w(9), latest: w(12) }
  _ = add_block(bea, b1)
  _ = add_block(cruz, Block { ..planned("C1", variety_id, 9), latest: w(12), is_planted: true })
  ThreeFarms { planner, ana, bea, cruz, a1, a2 }
}

// The three farms, once the draft for all of them has been sent.
pub fn proposed() -> ThreeFarms {
  farms = three_farms()
  propose(farms.planner)
  farms
}

// Bea has accepted a move of B1 from week 12 to week 9, which is this one.
pub fn moved_earlier() -> TestClient {
  ThreeFarms { planner, bea, .. } = three_farms()
  change_block(bea, "B1", it => it.week = w(12))
  set_capacity(planner, 11, 12, 2_000)
  propose(planner, ["bea"])
  accept_part(bea)
  expect planting_weeks(bea) == [9]
  bea
}
