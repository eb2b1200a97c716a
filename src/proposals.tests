import calls { Edit }
import tasks
import server/scenarios { anonymous, checkpoint, kill, move_clock, start, wait }
import ../share/block { Block }
import ./helpers/accounts { disable_and_take_out, id_of, invited, joined, signed_in }
import ./helpers/planting {
  add_block, add_fortuna, change_block, planned, planting_weeks, set_capacity, w,
}
import ./helpers/proposing {
  close_proposal, drafted, in_words, planners_figures, progress_of, propose, send_draft, standings,
}
import ./helpers/results { offers, unpicked }
import ./helpers/samples { ThreeFarms, three_farms }
import ./main { play }
import ./people

fn moves_in(it: Draft) -> List<Text> { it.parts.flat_map(own => in_words(own.moves)) }

// ## Drafting

test "a draft for every farm flattens the peak, and changes nothing" with scenarios {
  play(() => {
    planner = three_farms().planner
    all = drafted(planner)
    expect all.parts.map(it => it.farm) == ["ana", "bea"]
    expect moves_in(all) == ["A1 to 14", "A2 to 17", "B1 to 11"]
    expect all.before.unpicked() == 1_300 and all.after.unpicked() == 400
    expect all.after.harvest_weeks()[0].week == w(11)
    expect all.after.harvest_weeks().map(load => load.crop())
      == [100, 300, 400, 600, 400, 200, 600, 400, 100, 300, 200]
    expect drafted(planner, ["cruz", "bea", "ana", "bea"]).parts == all.parts
    expect unpicked(planner) == 1_300 and planting_weeks(planner) == [11, 15, 10, 9]
  })
}

test "a draft moves only the farms that are asked, and counts them all" with scenarios {
  play(() => {
    planner = three_farms().planner
    (no_bea, no_ana) = (drafted(planner, ["ana", "cruz"]), drafted(planner, ["bea", "cruz"]))
    expect moves_in(no_bea) == ["A1 to 13", "A2 to 16"] and no_bea.after.unpicked() == 700
    expect moves_in(no_ana) == ["B1 to 12"] and no_ana.after.unpicked() == 1_000
    for it in [drafted(planner, ["cruz"]), drafted(planner, [])] {
      expect it.parts.is_empty() and it.after == it.before and it.after.unpicked() == 1_300
    }
  })
}

// Weeks 10 and 14 are the nearest that keep all of the harvest out of week 15.
test "a draft and a suggestion settle a tie alike, among the weeks still to come" with scenarios {
  play(() => {
    (planner, variety_id, ana) = (signed_in("admin"), add_fortuna(), joined("ana"))
    set_capacity(planner, 9, 29, 400)
    set_capacity(planner, 15, 15, 0)
    _ = add_block(ana, Block { ..planned("A1", variety_id, 12), earliest: w(9), latest: w(15) })
    for to in [10, 14] {
      expect unpicked(ana) == 300 and offers(ana).map(it => (it.to, it.saving)) == [(w(to), 300)]
      made = drafted(planner, ["ana"])
      expect moves_in(made) == ["A1 to {to}"] and made.after.unpicked() == 0
      move_clock(14 * 24h)
    }
  })
}

test "a disabled account can't be asked, and a farm that's out of the plan isn't listed"
    with scenarios {
  play(() => {
    (planner, _) = (three_farms().planner, joined("dora"))
    planner.send(Server.people.set_disabled(id_of(planner, "bea"), true))
    expect planner.send(Server.proposals.farms()).map(it => (it.name, it.may_ask))
      == [("ana", true), ("bea", false), ("cruz", true)]
    without = drafted(planner)
    expect moves_in(without) == ["A1 to 13", "A2 to 16"] and without.after.unpicked() == 700

    disable_and_take_out(planner, "bea")
    expect planner.send(Server.proposals.farms()).map(it => it.name) == ["ana", "cruz"]
    expect drafted(planner).before.unpicked() == 200
  })
}

test "only a planner drafts" with scenarios {
  play(() => {
    ThreeFarms { planner, ana, .. } = three_farms()
    drafting = Server.proposals.draft([id_of(planner, "ana")])
    expect ana.send(drafting) fails e and e.kind is :forbidden
    expect ana.send(Server.proposals.farms()) fails e and e.kind is :forbidden
    expect anonymous().send(drafting) fails e and e.kind is :signed_out
  })
}

// ## Sending and closing

test "sending moves no block and sends no mail, and the proposal outlasts a restart"
    with scenarios {
  play(() => {
    (planner, since) = (three_farms().planner, checkpoint())
    expect planner.send(Server.proposals.progress()) is none
    propose(planner)
    wait(1m)
    expect since.outgoing_calls("MAIL").is_empty()
    kill()
    start([])
    expect progress_of(planner).parts.map(it => (it.farm, in_words(it.moves), it.standing))
      == [("ana", ["A1 to 14", "A2 to 17"], :waiting), ("bea", ["B1 to 11"], :waiting)]
    expect planners_figures(planner) == (400, 1_300, 400)
    expect planting_weeks(planner) == [11, 15, 10, 9]
  })
}

test "a draft with no moves can't be sent, and leaves the open proposal as it is" with scenarios {
  play(() => {
    planner = three_farms().planner
    propose(planner)
    open = progress_of(planner)
    expect propose(planner, ["cruz"]) fails e and e.message == "That draft has no moves to send."
    expect progress_of(planner) == open
  })
}

type Meanwhile = after_changes | before_changes | farm_is_disabled | week_passes | move_is_forged

test "a draft isn't sent if drafting again would give other moves or figures" with scenarios {
  play(() => {
    planner = three_farms().planner
    var seen = drafted(planner)
    match each(
      Meanwhile.after_changes, :before_changes, :farm_is_disabled, :week_passes, :move_is_forged,
    ) {
      :after_changes => set_capacity(planner, 17, 17, 600)
      :before_changes => set_capacity(planner, 12, 12, 390)
      :farm_is_disabled => planner.send(Server.people.set_disabled(id_of(planner, "bea"), true))
      :week_passes => wait(14 * 24h)
      :move_is_forged => seen.terms.moves[0].to = w(13)
    }

    expect send_draft(planner, seen) fails e and e.message.contains("has changed since that draft")
    expect planner.send(Server.proposals.progress()) is none
  })
}

test "a draft is still sent after changes that leave its moves and figures alone" with scenarios {
  play(() => {
    ThreeFarms { planner, ana, .. } = three_farms()
    seen = drafted(planner)
    set_capacity(planner, 29, 29, 0)
    planner.send(Server.people.set_disabled(id_of(planner, "cruz"), true))
    _ = ana.send(Server.account.rename(Edit.of("ana", "zoe")))
    change_block(ana, "A1", it => it.name = "Top")
    send_draft(planner, seen)
    expect progress_of(planner).parts.flat_map(it => in_words(it.moves))
      == ["B1 to 11", "Top to 14", "A2 to 17"]
    expect standings(planner) == [:waiting, :waiting]
  })
}

test "any planner replaces or closes a proposal, but only the one that they were asked about"
    with scenarios {
  play(() => {
    (planner, (clerk, _)) = (three_farms().planner, invited("clerk", :planner))
    propose(planner)
    (first_id, seen) = (progress_of(planner).id, drafted(planner))
    propose(clerk, ["ana"])
    expect progress_of(planner).parts.map(it => it.farm) == ["ana"]

    expect planner.send(Server.proposals.close(first_id)) fails e and e.kind is :invalid
    for sent_before in [0, 1] {
      sending = Server.proposals.send(seen.asked, Seen.of(seen.terms), sent_before)
      expect planner.send(sending) fails e and e.message.contains("Another proposal")
    }

    expect planners_figures(planner) == (700, 1_300, 700)
    close_proposal(planner)
    expect clerk.send(Server.proposals.progress()) is none
    expect clerk.send(Server.proposals.close(first_id)) fails e and e.kind is :not_found
  })
}

test "of two planners who send at once, only one's proposal is sent" with scenarios {
  play(() => {
    (planner, (clerk, _)) = (three_farms().planner, invited("clerk", :planner))
    (all, only_ana) = (drafted(planner), drafted(clerk, ["ana"]))
    requests = [
      planner.new_call(Server.proposals.send(all.asked, Seen.of(all.terms), 0)),
      clerk.new_call(Server.proposals.send(only_ana.asked, Seen.of(only_ana.terms), 0)),
    ]

    statuses = simulate(only: [], () => tasks.map(requests, it => it.send().status()))
    expect statuses == [200, 400] or statuses == [400, 200]
    expect planners_figures(planner)
      == if statuses[0] == 200 { (400, 1_300, 400) } else { (700, 1_300, 700) }
  })
}

test "a grower can't send, close or follow a proposal" with scenarios {
  play(() => {
    ThreeFarms { planner, ana, .. } = three_farms()
    propose(planner)
    (open_id, seen) = (progress_of(planner).id, drafted(planner, ["ana"]))
    sending = Server.proposals.send(seen.asked, Seen.of(seen.terms), 1)
    expect ana.send(sending) fails e and e.kind is :forbidden
    expect ana.send(Server.proposals.close(open_id)) fails e and e.kind is :forbidden
    expect ana.send(Server.proposals.progress()) fails e and e.kind is :forbidden
    expect ana.send(Server.proposals.history()) fails e and e.kind is :forbidden
    expect progress_of(planner).id == open_id
  })
}
