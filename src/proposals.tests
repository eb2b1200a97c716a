import calls { Edit }
import tasks
import server/scenarios { TestClient, anonymous, checkpoint, kill, start, wait }
import ../share/block { Block }
import ./blocks { SavedBlock }
import ./helpers/accounts { disable_and_take_out, id_of, invited, joined, signed_in }
import ./helpers/planting {
  add_block, add_fortuna, change_block, planned, planting_weeks, set_capacity, w,
}
import ./helpers/results { unpicked }
import ./main { play }
import ./people

pub data ThreeFarms {
  planner: TestClient,
  ana: TestClient,
  bea: TestClient,
  cruz: TestClient,
  a1: SavedBlock,
  a2: SavedBlock,
}

// It's week 9, and the fleet picks 400 crates a week through week 29. The plan has 3,600 crates.
//
//     Week                                11   12   13   14   15  ...  17   18   19
//     Ana's A1, 2 ha, week 11 (11 to 14)           200  600  400
//     Ana's A2, 1 ha, week 15 (15 to 18)                              100  300  200
//     Bea's B1, 2 ha, week 10 (9 to 12)       200  600  400
//     Cruz's C1, 1 ha, planted           100  300  200
//     Unpicked                                100  600  600
pub fn three_farms() -> ThreeFarms {
  (planner, variety_id) = (signed_in("admin"), add_fortuna())
  (ana, bea, cruz) = (joined("ana"), joined("bea"), joined("cruz"))
  set_capacity(planner, 9, 29, 400)
  a1 = add_block(ana, Block { ..planned("A1", variety_id, 11), hectares: 2, latest: w(14) })
  a2 = add_block(ana, Block { ..planned("A2", variety_id, 15), latest: w(18) })
  b1 = Block { ..planned("B1", variety_id, 10), hectares: 2, earliest: w(9), latest: w(12) }
  _ = add_block(bea, b1)
  _ = add_block(cruz, Block { ..planned("C1", variety_id, 9), latest: w(12), is_planted: true })
  ThreeFarms { planner, ana, bea, cruz, a1, a2 }
}

pub const everyone: [Str] = ["ana", "bea", "cruz"]

pub fn drafted(planner: TestClient, names: [Str] = everyone) -> Draft {
  planner.send(Server.proposals.draft(names.map(name => id_of(planner, name))))
}

pub fn progress_of(planner: TestClient) -> Progress {
  planner.send(Server.proposals.progress()) else panic("no proposal is open")
}

// Sends a draft in place of any proposal that's open, as a yes to the question does.
pub fn send_draft(planner: TestClient, it: Draft) {
  history = planner.send(Server.proposals.history())
  planner.send(Server.proposals.send(it.asked, Seen.of(it.terms), history.sent))
}

pub fn propose(planner: TestClient, names: [Str] = everyone) {
  send_draft(planner, drafted(planner, names))
}

pub fn close_proposal(planner: TestClient) {
  planner.send(Server.proposals.close(progress_of(planner).id))
}

// If all goes as drafted, now, and if every waiting farm accepts.
pub fn planners_figures(planner: TestClient) -> (Int, Int, Int) {
  open = progress_of(planner)
  (open.as_sent, open.now, open.if_all_accept)
}

pub fn standings(planner: TestClient) -> List<Standing> {
  progress_of(planner).parts.map(it => it.standing)
}

// Such as "A1 to 14".
pub fn in_words(listed: [Move]) -> List<Text> {
  listed.map(it => "{it.block.name} to {it.to - w(0)}")
}

fn moves_in(it: Draft) -> List<Text> { it.parts.flat_map(own => in_words(own.moves)) }

// ## Drafting

test "a draft for every farm flattens the peak, and changes nothing" with scenarios {
  play(() => {
    planner = three_farms().planner
    all = drafted(planner)
    expect all.parts.map(it => it.farm) == ["ana", "bea"]
    expect moves_in(all) == ["A1 to 14", "A2 to 17", "B1 to 11"]
    expect all.before.unpicked() == 1_300 and all.after.unpicked() == 400
    expect all.after.harvest_weeks()[0].week == w(11)
    expect all.after.harvest_weeks().map(load => load.crop())
      == [100, 300, 400, 600, 400, 200, 600, 400, 100, 300, 200]
    expect drafted(planner, ["cruz", "bea", "ana", "bea"]).parts == all.parts
    expect unpicked(planner) == 1_300 and planting_weeks(planner) == [11, 15, 10, 9]
  })
}

test "a draft moves only the farms that are asked, and counts them all" with scenarios {
  play(() => {
    planner = three_farms().planner
    (no_bea, no_ana) = (drafted(planner, ["ana", "cruz"]), drafted(planner, ["bea", "cruz"]))
    expect moves_in(no_bea) == ["A1 to 13", "A2 to 16"] and no_bea.after.unpicked() == 700
    expect moves_in(no_ana) == ["B1 to 12"] and no_ana.after.unpicked() == 1_000
    for it in [drafted(planner, ["cruz"]), drafted(planner, [])] {
      expect it.parts.is_empty() and it.after == it.before and it.after.unpicked() == 1_300
    }
  })
}

test "a disabled account can't be asked, and a farm that's out of the plan isn't listed"
    with scenarios {
  play(() => {
    (planner, _) = (three_farms().planner, joined("dora"))
    planner.send(Server.people.set_disabled(id_of(planner, "bea"), true))
    expect planner.send(Server.proposals.farms()).map(it => (it.name, it.may_ask))
      == [("ana", true), ("bea", false), ("cruz", true)]
    without = drafted(planner)
    expect moves_in(without) == ["A1 to 13", "A2 to 16"] and without.after.unpicked() == 700

    disable_and_take_out(planner, "bea")
    expect planner.send(Server.proposals.farms()).map(it => it.name) == ["ana", "cruz"]
    expect drafted(planner).before.unpicked() == 200
  })
}

test "only a planner drafts" with scenarios {
  play(() => {
    ThreeFarms { planner, ana, .. } = three_farms()
    drafting = Server.proposals.draft([id_of(planner, "ana")])
    expect ana.send(drafting) fails e and e.kind is :forbidden
    expect ana.send(Server.proposals.farms()) fails e and e.kind is :forbidden
    expect anonymous().send(drafting) fails e and e.kind is :signed_out
  })
}

// ## Sending and closing

test "sending moves no block and sends no mail, and the proposal outlasts a restart"
    with scenarios {
  play(() => {
    (planner, since) = (three_farms().planner, checkpoint())
    expect planner.send(Server.proposals.progress()) is none
    propose(planner)
    wait(1m)
    expect since.outgoing_calls("MAIL").is_empty()
    kill()
    start([])
    expect progress_of(planner).parts.map(it => (it.farm, in_words(it.moves), it.standing))
      == [("ana", ["A1 to 14", "A2 to 17"], :waiting), ("bea", ["B1 to 11"], :waiting)]
    expect planners_figures(planner) == (400, 1_300, 400)
    expect planting_weeks(planner) == [11, 15, 10, 9]
  })
}

test "a draft with no moves can't be sent, and leaves the open proposal as it is" with scenarios {
  play(() => {
    planner = three_farms().planner
    propose(planner)
    open = progress_of(planner)
    expect propose(planner, ["cruz"]) fails e and e.message == "That draft has no moves to send."
    expect progress_of(planner) == open
  })
}

type Meanwhile = after_changes | before_changes | farm_is_disabled | week_passes | move_is_forged

test "a draft isn't sent if drafting again would give other moves or figures" with scenarios {
  play(() => {
    planner = three_farms().planner
    var seen = drafted(planner)
    match each(
      Meanwhile.after_changes, :before_changes, :farm_is_disabled, :week_passes, :move_is_forged,
    ) {
      :after_changes => set_capacity(planner, 17, 17, 600)
      :before_changes => set_capacity(planner, 12, 12, 390)
      :farm_is_disabled => planner.send(Server.people.set_disabled(id_of(planner, "bea"), true))
      :week_passes => wait(14 * 24h)
      :move_is_forged => seen.terms.moves[0].to = w(13)
    }

    expect send_draft(planner, seen) fails e and e.message.contains("has changed since that draft")
    expect planner.send(Server.proposals.progress()) is none
  })
}

test "a draft is still sent after changes that leave its moves and figures alone" with scenarios {
  play(() => {
    ThreeFarms { planner, ana, .. } = three_farms()
    seen = drafted(planner)
    set_capacity(planner, 29, 29, 0)
    planner.send(Server.people.set_disabled(id_of(planner, "cruz"), true))
    _ = ana.send(Server.account.rename(Edit.of("ana", "zoe")))
    change_block(ana, "A1", it => it.name = "Top")
    send_draft(planner, seen)
    expect progress_of(planner).parts.flat_map(it => in_words(it.moves))
      == ["B1 to 11", "Top to 14", "A2 to 17"]
    expect standings(planner) == [:waiting, :waiting]
  })
}

test "any planner replaces or closes a proposal, but only the one that they were asked about"
    with scenarios {
  play(() => {
    (planner, (clerk, _)) = (three_farms().planner, invited("clerk", :planner))
    propose(planner)
    (first_id, seen) = (progress_of(planner).id, drafted(planner))
    propose(clerk, ["ana"])
    expect progress_of(planner).parts.map(it => it.farm) == ["ana"]

    expect planner.send(Server.proposals.close(first_id)) fails e and e.kind is :invalid
    for sent_before in [0, 1] {
      sending = Server.proposals.send(seen.asked, Seen.of(seen.terms), sent_before)
      expect planner.send(sending) fails e and e.message.contains("Another proposal")
    }

    expect planners_figures(planner) == (700, 1_300, 700)
    close_proposal(planner)
    expect clerk.send(Server.proposals.progress()) is none
    expect clerk.send(Server.proposals.close(first_id)) fails e and e.kind is :not_found
  })
}

test "of two planners who send at once, only one's proposal is sent" with scenarios {
  play(() => {
    (planner, (clerk, _)) = (three_farms().planner, invited("clerk", :planner))
    (all, only_ana) = (drafted(planner), drafted(clerk, ["ana"]))
    requests = [
      planner.new_call(Server.proposals.send(all.asked, Seen.of(all.terms), 0)),
      clerk.new_call(Server.proposals.send(only_ana.asked, Seen.of(only_ana.terms), 0)),
    ]

    statuses = simulate(only: [], () => tasks.map(requests, it => it.send().status()))
    expect statuses == [200, 400] or statuses == [400, 200]
    expect planners_figures(planner)
      == if statuses[0] == 200 { (400, 1_300, 400) } else { (700, 1_300, 700) }
  })
}

test "a grower can't send, close or follow a proposal" with scenarios {
  play(() => {
    ThreeFarms { planner, ana, .. } = three_farms()
    propose(planner)
    (open_id, seen) = (progress_of(planner).id, drafted(planner, ["ana"]))
    sending = Server.proposals.send(seen.asked, Seen.of(seen.terms), 1)
    expect ana.send(sending) fails e and e.kind is :forbidden
    expect ana.send(Server.proposals.close(open_id)) fails e and e.kind is :forbidden
    expect ana.send(Server.proposals.progress()) fails e and e.kind is :forbidden
    expect ana.send(Server.proposals.history()) fails e and e.kind is :forbidden
    expect progress_of(planner).id == open_id
  })
}
