// Taking a part back. `three_farms` has the plan that these begin with. Its proposal moves A1 from
// week 11 to 14, A2 from 15 to 17, and B1 from 10 to 11.
import calls { Edit, Seen }
import tasks
import server/scenarios { TestClient, anonymous, kill, move_clock, start }
import ../share/move { Change }
import ./answers
import ./blocks
import ./helpers/accounts { id_of, signed_in }
import ./helpers/planting { change_block, planting_weeks, saved_blocks, w }
import ./helpers/proposing {
  accept_part, close_proposal, decline_part, in_words, is_any_waiting, part_of, planners_figures,
  progress_of, propose, standings, take_part_back, yes_to_taking_back,
}
import ./helpers/results { unpicked }
import ./helpers/samples { ThreeFarms, moved_earlier, proposed }
import ./main { play }
import ./people
import ./proposals

fn way_back_of(grower: TestClient) -> WayBack {
  part_of(grower).way_back else panic("their part isn't accepted")
}

// The moves back, and the crates unpicked now and afterward.
fn question(grower: TestClient) -> (List<Text>, Int, Int) {
  it = way_back_of(grower)
  (in_words(it.moves), it.now, it.afterward)
}

fn held(grower: TestClient) -> List<(Text, Obstacle)> {
  way_back_of(grower).held.map(it => (it.name, it.obstacle))
}

test "a grower whose neighbor declines takes their part back" with scenarios {
  play(() => {
    ThreeFarms { planner, ana, bea, .. } = proposed()
    before = saved_blocks(planner)
    accept_part(bea)
    decline_part(ana)
    expect question(bea) == (["B1 to 10"], 1_400, 1_300)
    take_part_back(bea)
    expect saved_blocks(planner) == before and standings(planner) == [:declined, :taken_back]
    expect planners_figures(planner) == (400, 1_300, 1_300) and not is_any_waiting(ana)
    expect part_of(bea).standing is :taken_back and part_of(bea).way_back is none
  })
}

test "a part can be taken back at a loss, and is then finished with" with scenarios {
  play(() => {
    ThreeFarms { planner, ana, bea, .. } = proposed()
    for grower in [copy ana, copy bea] { accept_part(grower) }
    expect question(ana) == (["A1 to 11", "A2 to 15"], 400, 1_400)
    yes = yes_to_taking_back(ana)
    ana.send(yes)
    expect planting_weeks(planner) == [11, 15, 11, 9]
    expect standings(planner) == [:taken_back, :accepted]

    kill()
    start([])
    refusal = "You've already taken back your part."
    expect accept_part(ana) fails e and e.message == refusal
    expect decline_part(ana) fails e and e.message == refusal
    expect ana.send(yes) fails e and e.message == refusal
    take_part_back(bea)
    expect unpicked(planner) == 1_300
  })
}

test "taking back keeps a block's other changes, even those made during the question"
    with scenarios {
  play(() => {
    ThreeFarms { ana, a1, a2, .. } = proposed()
    accept_part(ana)
    earlier_yes = yes_to_taking_back(ana)
    change_block(ana, "A1", it => it.name = "Low")
    change_block(ana, "A2", it => it.hectares = 2)
    expect question(ana) == (["Low to 11", "A2 to 15"], 900, 1_500)
    ana.send(each(yes_to_taking_back(ana), earlier_yes))
    expect saved_blocks(ana).map(it => it.block)
      == [Block { ..a1.block, name: "Low" }, Block { ..a2.block, hectares: 2 }]
    expect unpicked(ana) == 1_500
  })
}

test "a block that has left the part's week is left out, unless it has come back" with scenarios {
  play(() => {
    ana = proposed().ana
    accept_part(ana)
    change_block(ana, "A2", it => it.week = w(18))
    expect question(ana) == (["A1 to 11"], 700, 1_300) and held(ana).is_empty()
    comes_back = each(false, true)
    if comes_back { change_block(ana, "A2", it => it.week = w(17)) }
    take_part_back(ana)
    expect planting_weeks(ana) == if comes_back { [11, 15] } else { [11, 18] }
  })
}

test "with no block left there's nothing to take back, and the part stays accepted" with scenarios {
  play(() => {
    ana = proposed().ana
    accept_part(ana)
    change_block(ana, "A2", it => it.week = w(18))
    earlier_yes = yes_to_taking_back(ana)
    ana.send(Server.blocks.delete(Seen.of(saved_blocks(ana)[0])))
    expect way_back_of(ana).moves.is_empty() and held(ana).is_empty()
    for yes in [yes_to_taking_back(ana), earlier_yes] {
      expect ana.send(yes) fails e and e.message.starts_with("There's nothing to take back")
    }

    expect part_of(ana).standing is :accepted and planting_weeks(ana) == [18]
  })
}

test "a yes is refused if the question had more moves, or fewer" with scenarios {
  play(() => {
    ana = proposed().ana
    accept_part(ana)
    for week in [18, 17] {
      yes = yes_to_taking_back(ana)
      change_block(ana, "A2", it => it.week = w(week))
      expect ana.send(yes) fails e and e.message.starts_with("The moves back have changed")
      expect planting_weeks(ana) == [14, week] and part_of(ana).standing is :accepted
    }
  })
}

test "a yes can't ask for any other move" with scenarios {
  play(() => {
    ThreeFarms { planner, ana, bea, a1, a2, .. } = proposed()
    for grower in [copy ana, copy bea] { accept_part(grower) }
    first = Change { block_id: a1.id, from: w(14), to: w(11) }
    second = each(
      Change { block_id: a2.id, from: w(17), to: w(16) },
      Change { block_id: saved_blocks(bea)[0].id, from: w(11), to: w(10) },
    )
    expect ana.send(Server.answers.take_back(part_of(ana).id, Seen.of([first, second]))) fails _
    expect planting_weeks(planner) == [14, 17, 11, 9]
  })
}

test "a change in the figures alone doesn't stop a yes" with scenarios {
  play(() => {
    ThreeFarms { ana, bea, .. } = proposed()
    accept_part(ana)
    yes = yes_to_taking_back(ana)
    accept_part(bea)
    ana.send(yes)
    expect unpicked(ana) == 1_400
  })
}

test "only its own grower takes a part back, once it's accepted and while the proposal is open"
    with scenarios {
  play(() => {
    ThreeFarms { planner, ana, bea, .. } = proposed()
    expect take_part_back(ana) fails e and e.message.starts_with("You haven't accepted your part")
    decline_part(bea)
    expect take_part_back(bea) fails e and e.message == "You've already declined your part."
    expect [copy ana, copy bea].all(it => part_of(it).way_back is none)

    accept_part(ana)
    yes = yes_to_taking_back(ana)
    for other in [copy planner, bea] { expect other.send(yes) fails e and e.kind is :not_found }
    expect anonymous().send(yes) fails e and e.kind is :signed_out
    if each(true, false) { close_proposal(planner) } else { propose(planner) }
    expect ana.send(yes) fails e and e.message.contains("closed or replaced")
    expect planting_weeks(ana) == [14, 17]
  })
}

test "a grower who is made a planner still takes their part back" with scenarios {
  play(() => {
    ThreeFarms { planner, ana, .. } = proposed()
    accept_part(ana)
    planner.send(Server.people.set_role(id_of(planner, "ana"), :planner))
    take_part_back(signed_in("ana"))
    expect planting_weeks(planner) == [11, 15, 10, 9]
  })
}

// ## Blocks that no proposal may move

test "a block doesn't go back to a week that has passed" with scenarios {
  play(() => {
    ana = proposed().ana
    accept_part(ana)
    move_clock(14 * 24h)
    expect question(ana) == (["A1 to 11", "A2 to 15"], 700, 1_300)
    earlier_yes = yes_to_taking_back(ana)
    move_clock(7 * 24h)
    expect ana.send(earlier_yes) fails e and e.code == "changed_elsewhere"
    expect question(ana) == (["A2 to 15"], 700, 1_100) and held(ana) == [("A1", :week_passed)]
    take_part_back(ana)
    expect planting_weeks(ana) == [14, 15]
  })
}

test "a block doesn't go back to a week that its grower no longer allows" with scenarios {
  play(() => {
    ana = proposed().ana
    accept_part(ana)
    change_block(ana, "A1", it => it.earliest = w(12))
    expect question(ana) == (["A2 to 15"], 700, 1_100) and held(ana) == [("A1", :not_allowed)]
    a1 = copy saved_blocks(ana)[0]
    take_part_back(ana)
    expect planting_weeks(ana) == [14, 15] and saved_blocks(ana)[0] == a1
  })
}

test "nor does one go back to a week that's now later than its grower allows" with scenarios {
  play(() => {
    bea = moved_earlier()
    change_block(bea, "B1", it => it.latest = w(11))
    expect held(bea) == [("B1", :not_allowed)]
    expect take_part_back(bea) fails e and e.kind is :invalid
  })
}

test "a block stays while it's marked as planted, and otherwise can leave a week that has passed"
    with scenarios {
  play(() => {
    bea = moved_earlier()
    move_clock(7 * 24h)
    yes = yes_to_taking_back(bea)
    bea.send(Server.blocks.set_planted(Seen.of(saved_blocks(bea)[0]), true))
    expect held(bea) == [("B1", :planted)]
    expect bea.send(yes) fails e and e.kind is :invalid
    expect planting_weeks(bea) == [9] and part_of(bea).standing is :accepted

    bea.send(Server.blocks.set_planted(Seen.of(saved_blocks(bea)[0]), false))
    bea.send(yes)
    expect planting_weeks(bea) == [12]
  })
}

// ## At the same time

type Rival = closing | moving | renaming

test "taking back races closing or a change to a block, and makes both moves or neither"
    with scenarios {
  play(() => {
    ThreeFarms { planner, ana, .. } = proposed()
    accept_part(ana)
    (a2, rival) = (copy saved_blocks(ana)[1], each(Rival.closing, :moving, :renaming))
    changed = if rival is :moving {
      Block { ..a2.block, week: w(18) }
    } else {
      Block { ..a2.block, name: "Low" }
    }

    requests = [
      ana.new_call(yes_to_taking_back(ana)),
      if rival is :closing {
        planner.new_call(Server.proposals.close(progress_of(planner).id))
      } else {
        ana.new_call(Server.blocks.update(a2.id, Edit.of(a2.block, changed)))
      },
    ]

    saved = simulate(only: [], () => tasks.map(requests, it => it.send().status() == 200))
    expect match rival {
      :closing => saved[1]
      :moving => saved[0] != saved[1]
      :renaming => saved[0]
        and saved_blocks(ana)[1].block.name == if saved[1] { "Low" } else { "A2" }
    }

    stayed = if rival is :moving { 18 } else { 17 }
    expect planting_weeks(ana) == if saved[0] { [11, 15] } else { [14, stayed] }
  })
}

test "a part is taken back whole and once, even if the server crashes or its disk fails"
    with scenarios {
  play(() => {
    ana = proposed().ana
    accept_part(ana)
    (same_call, yes) = (ana.with_header("idempotency-key", "k1"), yes_to_taking_back(ana))
    _ = simulate(() => same_call.post_call(yes))
    expect planting_weeks(ana)
      == if part_of(ana).standing is :taken_back { [11, 15] } else { [14, 17] }
    same_call.send(yes)
    expect planting_weeks(ana) == [11, 15]
  })
}
