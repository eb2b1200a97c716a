import calls { Edit }
import tasks
import test_tabs { becomes_true, css }
import server/scenarios { TestClient, wait }
import ./blocks
import ./helpers/accounts { id_of, joined, signed_in }
import ./helpers/big_season { big_season }
import ./helpers/planting {
  add_block, add_fortuna, change_block, planned, saved_blocks, set_capacity, w,
}
import ./helpers/results { bar, offers, take_offer, totals, unpicked }
import ./helpers/samples { Season, crowded_season }
import ./main { play }
import ./people

fn savings(client: TestClient) -> List<(Text, Int)> {
  offers(client).map(it => (Text(it.block.name), it.saving))
}

// A week later, North would still lose 100 crates in each of weeks 13 and 14.
test "a grower is offered the nearest week that saves the most, and takes it" with scenarios {
  play(() => {
    Season { ana, bea, north, .. } = crowded_season()
    offer = Offer { block_id: north.id, block: north.block, to: w(12), saving: 300 }
    expect offers(ana) == [copy offer] and offers(bea).is_empty()
    expect unpicked(bea) == 300
    take_offer(ana, offer)
    expect saved_blocks(ana)[0].block == Block { ..north.block, week: w(12) }
    expect unpicked(bea) == 0 and offers(ana).is_empty()
    expect take_offer(ana, offer) fails e and e.message.contains("no shift to take now")
  })
}

test "nobody else can take a grower's suggestion, though a planner sees it" with scenarios {
  play(() => {
    Season { planner, ana, bea, .. } = crowded_season()
    offer = copy offers(ana)[0]
    expect offers(planner) == [copy offer]
    expect take_offer(planner, offer) fails e and e.kind is :forbidden
    expect take_offer(bea, offer) fails e and e.kind is :not_found
    expect unpicked(ana) == 300
  })
}

// Each small block could move all of its crates out of weeks 13 and 14, where 420 and 80 are lost.
test "a planner gets each farm's best shift, and every one of their own" with scenarios {
  play(() => {
    Season { planner, ana, bea, north } = crowded_season()
    small = Block { ..planned("Tenth", north.block.variety_id, 10), hectares: 0.1, latest: w(15) }
    _ = add_block(ana, small)
    _ = add_block(bea, small)
    _ = add_block(bea, Block { ..small, name: "Fifth", hectares: 0.2 })
    expect savings(planner) == [("North", 380), ("Fifth", 100)]

    planner.send(Server.people.set_role(id_of(planner, "bea"), :planner))
    promoted = signed_in("bea")
    expect savings(promoted) == [("North", 380), ("Fifth", 100), ("Tenth", 50)]
    take_offer(promoted, offers(promoted)[2])
    expect unpicked(planner) == 450
  })
}

test "a made-up suggestion moves nothing" with scenarios {
  play(() => {
    Season { ana, north, .. } = crowded_season()
    forged = Offer { ..offers(ana)[0], to: w(each(8, 13, 14)) }
    expect take_offer(ana, forged) fails e and e.message.contains("The plan has changed")
    expect saved_blocks(ana)[0] == north
  })
}

test "a suggestion from before a block was planted, or its week passed, is refused" with scenarios {
  play(() => {
    Season { ana, north, .. } = crowded_season()
    offer = copy offers(ana)[0]
    if each(true, false) {
      wait(7 * 24h)
      ana.send(Server.blocks.set_planted(Seen.of(north), true))
    } else {
      wait(14 * 24h)
    }

    expect offers(ana).is_empty()
    expect take_offer(ana, offer) fails e and e.kind is :invalid
    expect saved_blocks(ana)[0].block.week == w(10)
  })
}

test "a suggestion is refused once its grower no longer allows that week" with scenarios {
  play(() => {
    ana = crowded_season().ana
    offer = copy offers(ana)[0]
    change_block(ana, "North", it => it.latest = w(11))
    expect take_offer(ana, offer) fails e and e.message.contains("The plan has changed")
    expect offers(ana).map(it => (it.to, it.saving)) == [(w(11), 100)]
  })
}

test "of four growers who go for the same quiet weeks at once, only one moves" with scenarios {
  play(() => {
    simulate(only: [], () => {
      variety_id = add_fortuna()
      set_capacity(signed_in("admin"), 9, 20, 300)
      growers = ["ana", "bea", "cruz", "dora"].map(name => joined(name))
      for grower in growers {
        _ = add_block(grower, Block { ..planned("North", variety_id, 10), latest: w(13) })
      }

      (before, seen) = (unpicked(growers[0]), growers.map(it => Seen.of(offers(it)[0])))
      replies = tasks.map_index(4, i => growers[i].post_call(Server.suggestions.accept(seen[i])))
      expect replies.count(reply => reply.status() == 200) == 1
      expect unpicked(growers[0]) == before - seen[0].value.saving
    })
  })
}

test "a shift races another farm's, and its own grower's narrowing of the weeks" with scenarios {
  play(() => {
    Season { ana, bea, north, .. } = crowded_season()
    _ = add_block(bea, Block { ..north.block, name: "Low", hectares: 0.5 })
    (before, anas, beas) = (unpicked(ana), copy offers(ana)[0], copy offers(bea)[0])
    narrowed = Block { ..north.block, latest: w(11) }
    requests = [
      ana.new_call(Server.suggestions.accept(Seen.of(anas))),
      bea.new_call(Server.suggestions.accept(Seen.of(beas))),
      ana.new_call(Server.blocks.update(north.id, Edit.of(north.block, narrowed))),
    ]

    saved = simulate(only: [], () => tasks.map(requests, it => it.send().status() == 200))

    // Ana's shift would make each of the others out of date, and either of them would do so to it.
    expect saved == [true, false, false] or saved == [false, true, true]
    expect saved_blocks(ana)[0].block
      == if saved[0] { Block { ..north.block, week: anas.to } } else { narrowed }
    expect unpicked(ana) == before - if saved[0] { anas.saving } else { beas.saving }
  })
}

test "a shift is taken once, even if the server crashes or its disk fails" with scenarios {
  play(() => {
    ana = crowded_season().ana
    (same_call, seen) = (ana.with_header("idempotency-key", "k1"), Seen.of(offers(ana)[0]))
    _ = simulate(() => same_call.post_call(Server.suggestions.accept(seen)))
    same_call.send(Server.suggestions.accept(seen))
    expect saved_blocks(ana)[0].block.week == w(12)
  })
}

test "as growers take turns, each shift saves just what it said, until none is left"
    with scenarios {
  play(() => {
    (growers, planner) = (big_season(), signed_in("admin"))
    farms = planner.send(Server.suggestions.advice()).suggestions.map(it => it.farm)
    expect farms.size > 1 and Set.of(farms).size == farms.size

    while offers(planner).first() is some(best) {
      grower =
        growers.first_where(it => offers(it).first() == best) else panic("it's someone's best")
      before = unpicked(planner)
      take_offer(grower, best)
      expect unpicked(planner) == before - best.saving
    }

    expect growers.all(grower => offers(grower).is_empty())
  })
}

// ## Through the page

test "a grower previews a shift, takes it, and undoes it" with scenarios, test_tabs {
  play(() => {
    Season { ana, north, .. } = crowded_season()
    tab = ana.open_tab("/")
    expect tab.texts(css(".suggestion")) == [
      "North: plant 2 weeks later W12 · Mar 22, 2027, instead of W10 Saves 300 crates of 300 Move to W12 Preview",
    ]

    tab.click("Preview North")
    expect tab.is_visible("If North were planted in W12") and tab.count(css(".over")) == 0
    expect bar(tab, "W13", ".outline") == "height: 90%;"
      and bar(tab, "W15", ".farm-0") == "height: 30%;"
    expect tab.texts(css(".week-detail dd")) == ["600", "600", "0"]
    expect saved_blocks(ana)[0] == north

    tab.click("Move to W12: North")
    expect tab.is_visible("Every crate gets picked")
      and totals(tab)[1] == "Crates unpicked 0 0% of the crop"
    tab.click("Undo")
    expect saved_blocks(ana)[0] == north and tab.is_visible("Crates in each week")
  })
}

test "a grower's suggestions are in order of what they save" with scenarios, test_tabs {
  play(() => {
    Season { ana, north, .. } = crowded_season()
    small = Block { ..planned("Small", north.block.variety_id, 10), hectares: 0.1, earliest: w(9) }
    _ = add_block(ana, small)
    tab = ana.open_tab("/")
    expect tab.texts(css(".suggestion h3"))
      == ["North: plant 2 weeks later", "Small: plant 1 week earlier"]
    expect tab.texts(css(".saving")) == ["Saves 320 crates", "Saves 30 crates"]
    expect tab.attribute(css(".meter span"), "style") == "width: 91%;"  // That is 320 of 350.
  })
}

test "a grower takes two shifts in a row, and leaves with no warning" with scenarios, test_tabs {
  play(() => {
    tab = big_season()[0].open_tab("/")
    tab.click("Move to W15: Camino Alto")
    tab.click("Move to W14: Los Olivos")
    expect totals(tab)[1] == "Crates unpicked 4,311 5.3% of the crop" and tab.count("Undo") == 1
    tab.reload()
    expect not tab.has_text(css("body"), "may not have been saved")
  })
}

test "a planner previews a farm's shift, and has no button to take it" with scenarios, test_tabs {
  play(() => {
    tab = crowded_season().planner.open_tab("/")
    expect tab.texts(css(".suggestion small")) == ["ana"]
      and not tab.is_visible("Move to W12: North")
    tab.click("Preview North")
    expect tab.count(css(".over")) == 0
  })
}

test "a grower with no suggestion is told why" with scenarios, test_tabs {
  play(() => {
    Season { bea, north, .. } = crowded_season()
    tab = bea.open_tab("/")
    expect tab.is_visible("None of your blocks can move")
    _ = add_block(bea, Block { ..planned("Quiet", north.block.variety_id, 14), latest: w(15) })
    expect becomes_true(5s, () => tab.is_visible("No single shift of yours would help"))
  })
}

test "a grower whose click is overtaken by a change is told, and nothing moves"
    with scenarios, test_tabs {
  play(() => {
    Season { planner, ana, north, .. } = crowded_season()
    tab = ana.open_tab("/")
    tab.set_network(:late_request(2s))
    tab.click("Move to W12: North")
    set_capacity(planner, 13, 13, 850)
    expect becomes_true(10s, () => tab.has_text(css("body"), "The plan has changed since"))
    expect saved_blocks(ana)[0] == north
  })
}

test "on a phone the best shift is on the first screen, and the others are below the chart"
    with scenarios, test_tabs {
  play(() => {
    tab = big_season()[0].open_tab("/")
    tab.resize(390, 800)
    (cards, chart) = (tab.bounding_boxes(css(".suggestion")), tab.bounding_box(css(".chart")))
    bottom_bar = tab.bounding_box(css("nav")).y
    expect cards[0].y + cards[0].height < min(chart.y, bottom_bar) and cards[1].y > chart.y

    tab.click("Preview Camino Alto")
    previewed = tab.bounding_box(css(".chart"))
    expect previewed.y > 0 and previewed.y + previewed.height < bottom_bar

    tab.press_in("Move to W15: Camino Alto", "enter")
    expect becomes_true(5s, () => tab.count(css("aside :focus")) == 1)
  })
}
