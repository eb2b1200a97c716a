import server/scenarios { TestClient, anonymous, wait }
import ../share/block { Block }
import ../share/variety { Variety }
import ./account { joined, signed_in }
import ./blocks { SavedBlock, add_block, add_fortuna, planned }
import ./calendar { w }
import ./capacity { set_capacity }
import ./main { play }
import ./varieties

pub data Season { planner: TestClient, ana: TestClient, bea: TestClient, north: SavedBlock }

// It's week 9, and the fleet picks 600 crates a week through week 20. Only North may move.
//
//     Week                        9   10   11   12   13   14
//     Ana's North, 1 ha, week 10               100  300  200
//     Ana's Old, 0.5 ha, planted 150  100
//     Bea's Hill, 2 ha, week 10                200  600  400
//     Unpicked                                      300
pub fn crowded_season() -> Season {
  (planner, variety_id, ana, bea) =
    (signed_in("admin"), add_fortuna(), joined("ana"), joined("bea"))
  set_capacity(planner, 9, 20, 600)
  north = add_block(ana, Block { ..planned("North", variety_id, 10), latest: w(13) })
  _ = add_block(ana, Block { ..planned("Old", variety_id, 6), hectares: 0.5, is_planted: true })
  _ = add_block(bea, Block { ..planned("Hill", variety_id, 10), hectares: 2 })
  Season { planner, ana, bea, north }
}

test "the outlook has each farm's crates from this week on, with your own first" with scenarios {
  play(() => {
    outlook = crowded_season().bea.send(Server.plan.outlook())
    expect outlook.farms
      == [Farm { name: "bea", is_own: true }, Farm { name: "ana", is_own: false }]
    expect outlook.harvest_weeks().map(load => load.by_farm[0]) == [0, 0, 0, 200, 600, 400]
    expect outlook.harvest_weeks().map(load => load.by_farm[1]) == [150, 100, 0, 100, 300, 200]
    expect outlook.weeks[0].week == w(9) and outlook.unpicked() == 300
    expect outlook.weeks[11].capacity == 600 and outlook.weeks[12].capacity is none
    expect anonymous().send(Server.plan.outlook()) fails e and e.kind is :signed_out
  })
}

test "a week leaves the outlook once it has passed" with scenarios {
  play(() => {
    season = crowded_season()
    wait(7 * 24h)
    outlook = season.ana.send(Server.plan.outlook())
    expect outlook.weeks[0].week == w(10) and outlook.crop() == 1_900
  })
}

test "the outlook reaches the last crates of the latest and longest harvest" with scenarios {
  play(() => {
    slowest = Variety { name: "Slow", weeks_to_harvest: 52, crates: List.filled(52, 10) }
    (variety_id, ana) = (signed_in("admin").send(Server.varieties.add(slowest)), joined("ana"))
    _ = add_block(ana, planned("North", variety_id, 61))
    expect ana.send(Server.plan.outlook()).unpicked() == 520
  })
}
