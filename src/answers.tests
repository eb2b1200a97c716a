import calls { Edit, Seen }
import tasks
import server/scenarios { TestClient, anonymous, kill, move_clock, start }
import ../share/block { Block }
import ../share/variety { Variety }
import ./blocks { SavedBlock }
import ./helpers/accounts { id_of, signed_in, take_farm_out }
import ./helpers/planting {
  add_block, change_block, fortuna, planned, planting_weeks, saved_blocks, set_capacity, w,
}
import ./helpers/proposing {
  accept_part, close_proposal, decline_part, drafted, growers_figures, in_words, is_any_waiting,
  part_of, planners_figures, progress_of, propose, standings,
}
import ./helpers/results { offers, take_offer, unpicked }
import ./helpers/samples { ThreeFarms, proposed, three_farms }
import ./main { play }
import ./moves { Lapse }
import ./people
import ./proposals
import ./varieties
import ./plan

test "each farm with moves gets its part, and the plan is as drafted once both accept"
    with scenarios {
  play(() => {
    ThreeFarms { planner, ana, bea, cruz, .. } = proposed()
    expect in_words(part_of(ana).moves) == ["A1 to 14", "A2 to 17"]
    expect growers_figures(ana) == (1_300, 700, 400) and growers_figures(bea) == (1_300, 1_400, 400)
    expect cruz.send(Server.answers.inbox()).own is none

    (first, second, between) = each((copy bea, copy ana, 1_400), (copy ana, copy bea, 700))
    preview = part_of(first).prospects?.preview
    accept_part(first)
    expect first.send(Server.plan.outlook()) == preview
    expect growers_figures(second) == (between, 400, 400) and growers_figures(first) is none
    kill()
    start([])
    accept_part(second)
    expect unpicked(cruz) == 400 and planting_weeks(planner) == [14, 17, 11, 9]
    expect standings(planner) == [:accepted, :accepted] and not is_any_waiting(cruz)
    expect drafted(planner).parts.is_empty()
    expect accept_part(ana) fails e and e.message == "You've already accepted your part."
    expect decline_part(ana) fails e and e.kind is :invalid
  })
}

test "a declined part stays declined, and a new proposal ends the old one's parts" with scenarios {
  play(() => {
    ThreeFarms { planner, ana, bea, .. } = proposed()
    decline_part(bea)
    expect accept_part(bea) fails e and e.message == "You've already declined your part."
    expect planting_weeks(bea) == [10] and standings(planner) == [:waiting, :declined]
    expect growers_figures(ana) == (1_300, 700, 700)
      and planners_figures(planner) == (400, 1_300, 700)

    earlier = part_of(ana)
    propose(planner, ["ana", "cruz"])
    expect ana.send(Server.answers.accept(earlier.id)) fails e and e.kind is :not_found
    expect ana.send(Server.answers.decline(earlier.id)) fails e and e.kind is :not_found
    expect bea.send(Server.answers.inbox()).own is none and planting_weeks(ana) == [11, 15]
    accept_part(ana)
    expect planting_weeks(ana) == [13, 16]
    close_proposal(planner)
    expect planting_weeks(ana) == [13, 16] and ana.send(Server.answers.inbox()).own is none
  })
}

test "only its own grower answers a part, and only while the proposal is open" with scenarios {
  play(() => {
    ThreeFarms { planner, ana, bea, cruz, .. } = proposed()
    id = part_of(ana).id
    for other in [copy planner, bea, cruz] {
      expect other.send(Server.answers.accept(id)) fails e and e.kind is :not_found
      expect other.send(Server.answers.decline(id)) fails e and e.kind is :not_found
    }

    expect anonymous().send(Server.answers.inbox()) fails e and e.kind is :signed_out
    expect standings(planner) == [:waiting, :waiting] and is_any_waiting(ana)
    close_proposal(planner)
    expect ana.send(Server.answers.accept(id)) fails e and e.kind is :not_found
    expect unpicked(ana) == 1_300 and not is_any_waiting(ana)
  })
}

test "a grower who is made a planner is still asked, and still answers" with scenarios {
  play(() => {
    planner = three_farms().planner
    planner.send(Server.people.set_role(id_of(planner, "ana"), :planner))
    promoted = signed_in("ana")
    propose(promoted)
    accept_part(promoted)
    expect planting_weeks(planner) == [14, 17, 10, 9]
  })
}

// ## Going out of date

// Expects that accepting is refused and moves nothing, and returns why the part is out of date.
fn refused(grower: TestClient) -> Lapse {
  before = planting_weeks(grower)
  expect accept_part(grower) fails e and e.message.contains("out of date")
  expect planting_weeks(grower) == before and growers_figures(grower) is none
  :out_of_date(lapse) = part_of(grower).standing else panic("it isn't out of date")
  lapse
}

test "taking a suggestion puts a part out of date, until it's undone" with scenarios {
  play(() => {
    ThreeFarms { ana, bea, a1, .. } = proposed()
    offer = copy offers(ana)[0]
    expect offer.block_id == a1.id and offer.to == w(13) and offer.saving == 500
    take_offer(ana, offer)
    expect refused(ana) is :block_changed(it) and it.block_id == a1.id
    expect planting_weeks(ana) == [13, 15] and growers_figures(bea) == (800, 700, 700)

    change_block(ana, "A1", it => it.week = w(11))
    expect part_of(ana).standing is :waiting and growers_figures(ana) == (1_300, 700, 400)
  })
}

test "any change to one of its blocks puts a part out of date, and it can still be declined"
    with scenarios {
  play(() => {
    ThreeFarms { planner, ana, a2, .. } = proposed()
    changed = each(
      Block { ..a2.block, name: "Other" },
      Block { ..a2.block, hectares: 1.01 },
      Block { ..a2.block, latest: w(16) },
      Block { ..a2.block, earliest: w(14) },
    )

    change_block(ana, "A2", it => it = changed)
    expect refused(ana) is :block_changed(it) and it.block_id == a2.id
    decline_part(ana)
    expect standings(planner) == [:declined, :waiting]
  })
}

test "a part outlasts its blocks and their variety" with scenarios {
  play(() => {
    ThreeFarms { planner, ana, bea, cruz, a1, .. } = proposed()
    for grower in [copy ana, bea, cruz] {
      for saved in saved_blocks(grower) { grower.send(Server.blocks.delete(Seen.of(saved))) }
    }

    planner.send(Server.varieties.delete(Seen.of(planner.send(Server.varieties.list())[0])))
    expect refused(ana) is :block_gone(it) and it.block_id == a1.id
    expect planners_figures(planner) == (400, 0, 0) and not is_any_waiting(ana)
  })
}

test "the figures follow the capacity, the variety and other blocks, and the parts stay waiting"
    with scenarios {
  play(() => {
    ThreeFarms { planner, ana, a1, .. } = proposed()
    set_capacity(planner, 17, 17, 600)
    expect growers_figures(ana) == (1_300, 500, 200)

    // Nothing is picked after week 29.
    _ = add_block(ana, planned("Late", a1.block.variety_id, 40))
    expect growers_figures(ana) == (1_900, 1_100, 800)

    // A hectare now gives 500 crates in one week, so A2 would lose 100 by leaving the larger one.
    once = Variety { ..fortuna, crates: [500] }
    _ = planner.send(Server.varieties.update(a1.block.variety_id, Edit.of(fortuna, once)))
    expect growers_figures(ana) == (1_800, 1_900, 1_900)
      and standings(planner) == [:waiting, :waiting]
  })
}

test "a part is out of date once a move's old week has passed, or while its block is planted"
    with scenarios {
  play(() => {
    ThreeFarms { ana, bea, a1, .. } = proposed()
    move_clock(7 * 24h)
    expect part_of(bea).standing is :waiting
    move_clock(7 * 24h)
    expect refused(bea) is :old_week_passed(_) and growers_figures(ana) == (1_300, 700, 700)

    ana.send(Server.blocks.set_planted(Seen.of(a1), true))
    expect refused(ana) is :block_changed(_) and planting_weeks(ana) == [11, 15]
    planted = SavedBlock { ..a1, block: Block { ..a1.block, is_planted: true } }
    ana.send(Server.blocks.set_planted(Seen.of(planted), false))
    accept_part(ana)
    expect unpicked(ana) == 700
  })
}

test "a part is out of date once a move's new week has passed" with scenarios {
  play(() => {
    ThreeFarms { planner, bea, .. } = three_farms()
    set_capacity(planner, 11, 12, 2_000)
    propose(planner, ["bea"])
    expect in_words(part_of(bea).moves) == ["B1 to 9"] and part_of(bea).standing is :waiting
    move_clock(7 * 24h)
    expect refused(bea) is :new_week_passed(_)
  })
}

test "a disabled farm's part is waiting, except while the farm is out of the plan" with scenarios {
  play(() => {
    ThreeFarms { planner, ana, .. } = proposed()
    bea_id = id_of(planner, "bea")
    planner.send(Server.people.set_disabled(bea_id, true))
    expect growers_figures(ana) == (1_300, 700, 400) and drafted(planner).after.unpicked() == 700
    take_farm_out(planner, bea_id)
    expect standings(planner) == [:waiting, :out_of_date(:farm_left)]
    expect growers_figures(ana) == (200, 200, 200)
    planner.send(Server.people.set_disabled(bea_id, false))
    expect standings(planner) == [:waiting, :waiting] and growers_figures(ana) == (1_300, 700, 400)
  })
}

// ## At the same time

test "two growers who accept at once both succeed" with scenarios {
  play(() => {
    ThreeFarms { ana, bea, .. } = proposed()
    requests = [copy ana, bea].map(it => it.new_call(Server.answers.accept(part_of(it).id)))
    expect simulate(only: [], () => tasks.map(requests, it => it.send().status())) == [200, 200]
    expect unpicked(ana) == 400
  })
}

type Rival = declining | closing | narrowing

test "accepting races declining, closing or a change to a block, and makes both moves or neither"
    with scenarios {
  play(() => {
    ThreeFarms { planner, ana, a2, .. } = proposed()
    (id, rival) = (part_of(ana).id, each(Rival.declining, :closing, :narrowing))
    narrowed = Edit.of(a2.block, Block { ..a2.block, latest: w(16) })
    requests = [
      ana.new_call(Server.answers.accept(id)),
      match rival {
        :declining => ana.new_call(Server.answers.decline(id))
        :closing => planner.new_call(Server.proposals.close(progress_of(planner).id))
        :narrowing => ana.new_call(Server.blocks.update(a2.id, narrowed))
      },
    ]

    saved = simulate(only: [], () => tasks.map(requests, it => it.send().status() == 200))
    expect saved[1] == (rival is :closing or not saved[0])
    expect planting_weeks(ana) == if saved[0] { [14, 17] } else { [11, 15] }
  })
}

test "a part is accepted whole and once, even if the server crashes or its disk fails"
    with scenarios {
  play(() => {
    ana = proposed().ana
    (same_call, id) = (ana.with_header("idempotency-key", "k1"), part_of(ana).id)
    _ = simulate(() => same_call.post_call(Server.answers.accept(id)))
    expect planting_weeks(ana)
      == if part_of(ana).standing is :accepted { [14, 17] } else { [11, 15] }
    same_call.send(Server.answers.accept(id))
    expect planting_weeks(ana) == [14, 17]
  })
}
