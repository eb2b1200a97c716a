import server/scenarios { TestClient, anonymous }
import ../share/block { Block }
import ./account { joined, signed_in }
import ./blocks { SavedBlock, add_block, add_fortuna, planned, saved_blocks }
import ./calendar { w }
import ./capacity { set_capacity }
import ./main { play }
import ./people { disable_and_take_out, id_of }

pub data ThreeFarms {
  planner: TestClient,
  ana: TestClient,
  bea: TestClient,
  cruz: TestClient,
  a1: SavedBlock,
  a2: SavedBlock,
}

// It's week 9, and the fleet picks 400 crates a week through week 29. The plan has 3,600 crates.
//
//     Week                                11   12   13   14   15  ...  17   18   19
//     Ana's A1, 2 ha, week 11 (11 to 14)           200  600  400
//     Ana's A2, 1 ha, week 15 (15 to 18)                              100  300  200
//     Bea's B1, 2 ha, week 10 (9 to 12)       200  600  400
//     Cruz's C1, 1 ha, planted           100  300  200
//     Unpicked                                100  600  600
pub fn three_farms() -> ThreeFarms {
  (planner, variety_id) = (signed_in("admin"), add_fortuna())
  (ana, bea, cruz) = (joined("ana"), joined("bea"), joined("cruz"))
  set_capacity(planner, 9, 29, 400)
  a1 = add_block(ana, Block { ..planned("A1", variety_id, 11), hectares: 2, latest: w(14) })
  a2 = add_block(ana, Block { ..planned("A2", variety_id, 15), latest: w(18) })
  b1 = Block { ..planned("B1", variety_id, 10), hectares: 2, earliest: w(9), latest: w(12) }
  _ = add_block(bea, b1)
  _ = add_block(cruz, Block { ..planned("C1", variety_id, 9), latest: w(12), is_planted: true })
  ThreeFarms { planner, ana, bea, cruz, a1, a2 }
}

pub const everyone: [Str] = ["ana", "bea", "cruz"]

pub fn drafted(planner: TestClient, names: [Str] = everyone) -> Draft {
  planner.send(Server.proposals.draft(names.map(name => id_of(planner, name))))
}

pub fn unpicked(client: TestClient) -> Int { client.send(Server.plan.outlook()).unpicked() }

// The ISO week of each block that this person sees, with the oldest first.
pub fn planting_weeks(client: TestClient) -> List<Int> {
  saved_blocks(client).map(it => it.block.week - w(0))
}

// Such as "A1 to 14".
pub fn in_words(listed: [Move]) -> List<Text> {
  listed.map(it => "{it.block.name} to {it.to - w(0)}")
}

fn moves_in(it: Draft) -> List<Text> { it.parts.flat_map(own => in_words(own.moves)) }

// ## Drafting

test "a draft for every farm flattens the peak, and changes nothing" with scenarios {
  play(() => {
    planner = three_farms().planner
    all = drafted(planner)
    expect all.parts.map(it => it.farm) == ["ana", "bea"]
    expect moves_in(all) == ["A1 to 14", "A2 to 17", "B1 to 11"]
    expect all.before.unpicked() == 1_300 and all.after.unpicked() == 400
    expect all.after.harvest_weeks()[0].week == w(11)
    expect all.after.harvest_weeks().map(load => load.crop())
      == [100, 300, 400, 600, 400, 200, 600, 400, 100, 300, 200]
    expect drafted(planner, ["cruz", "bea", "ana", "bea"]).parts == all.parts
    expect unpicked(planner) == 1_300 and planting_weeks(planner) == [11, 15, 10, 9]
  })
}

test "a draft moves only the farms that are asked, and counts them all" with scenarios {
  play(() => {
    planner = three_farms().planner
    (no_bea, no_ana) = (drafted(planner, ["ana", "cruz"]), drafted(planner, ["bea", "cruz"]))
    expect moves_in(no_bea) == ["A1 to 13", "A2 to 16"] and no_bea.after.unpicked() == 700
    expect moves_in(no_ana) == ["B1 to 12"] and no_ana.after.unpicked() == 1_000
    for it in [drafted(planner, ["cruz"]), drafted(planner, [])] {
      expect it.parts.is_empty() and it.after == it.before and it.after.unpicked() == 1_300
    }
  })
}

test "a disabled account can't be asked, and a farm that's out of the plan isn't listed"
    with scenarios {
  play(() => {
    (planner, _) = (three_farms().planner, joined("dora"))
    planner.send(Server.people.set_disabled(id_of(planner, "bea"), true))
    expect planner.send(Server.proposals.farms()).map(it => (it.name, it.may_ask))
      == [("ana", true), ("bea", false), ("cruz", true)]
    without = drafted(planner)
    expect moves_in(without) == ["A1 to 13", "A2 to 16"] and without.after.unpicked() == 700

    disable_and_take_out(planner, "bea")
    expect planner.send(Server.proposals.farms()).map(it => it.name) == ["ana", "cruz"]
    expect drafted(planner).before.unpicked() == 200
  })
}

test "only a planner drafts" with scenarios {
  play(() => {
    ThreeFarms { planner, ana, .. } = three_farms()
    drafting = Server.proposals.draft([id_of(planner, "ana")])
    expect ana.send(drafting) fails e and e.kind is :forbidden
    expect ana.send(Server.proposals.farms()) fails e and e.kind is :forbidden
    expect anonymous().send(drafting) fails e and e.kind is :signed_out
  })
}
