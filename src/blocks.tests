import test_tabs { BrowserTab, css }
import server/scenarios { anonymous, kill, start, wait }
import ./helpers/accounts { id_of, joined, signed_in }
import ./helpers/planting {
  add_block, add_fortuna, fortuna, planned, saved_blocks, until_sunday_night, w,
}
import ./helpers/results { bar }
import ./helpers/samples { crowded_season }
import ./main { play }
import ./people
import ./plan
import ./varieties

test "a grower sees only their own blocks, and a planner sees everyone's" with scenarios {
  play(() => {
    (variety_id, ana, bea) = (add_fortuna(), joined("ana"), joined("bea"))
    north = add_block(ana, planned("North", variety_id, 10))
    also_north = add_block(bea, planned("North", variety_id, 12))
    expect saved_blocks(ana) == [copy north] and saved_blocks(bea) == [copy also_north]
    expect saved_blocks(signed_in("admin")) == [north, also_north]
    expect saved_blocks(anonymous()) fails e and e.kind is :signed_out
  })
}

test "neither another grower nor an admin can change a block" with scenarios {
  play(() => {
    (variety_id, ana) = (add_fortuna(), joined("ana"))
    north = add_block(ana, planned("North", variety_id, 9))
    change = Edit.of(north.block, planned("North", variety_id, 20))
    for (other, kind) in [
      (joined("bea"), calls.CallErrorKind.not_found),
      (signed_in("admin"), calls.CallErrorKind.forbidden),
    ] {
      expect other.send(Server.blocks.to_edit(north.id)) fails e and e.kind == kind
      expect other.send(Server.blocks.update(north.id, change)) fails e and e.kind == kind
      expect other.send(Server.blocks.set_planted(Seen.of(north), true)) fails e and e.kind == kind
      expect other.send(Server.blocks.delete(Seen.of(north))) fails e and e.kind == kind
    }

    expect add_block(signed_in("admin"), north.block) fails e and e.kind is :forbidden
    expect saved_blocks(ana) == [north]
  })
}

test "a block that makes no sense is refused, with the reason" with scenarios {
  play(() => {
    (variety_id, ana) = (add_fortuna(), joined("ana"))
    _ = add_block(ana, planned("North", variety_id, 9))
    for (block, reason) in [
      (planned("north ", variety_id, 9), "You already have a block with that name."),
      (planned("South", "gone", 9), "That variety is no longer offered."),
      (planned("South", variety_id, 8), "That week has passed."),
      (Block { ..planned("South", variety_id, 9), latest: w(62) }, "up to a year ahead"),
      (Block { ..planned("South", variety_id, 10), is_planted: true }, "still to come"),
      (Block { ..planned("South", variety_id, -96), is_planted: true }, "the last two years"),
    ] {
      expect add_block(ana, block) fails e and e.message.contains(reason)
    }

    _ = add_block(ana, planned("Furthest", variety_id, 61))
    _ = add_block(ana, Block { ..planned("Oldest", variety_id, -95), is_planted: true })
  })
}

test "a block can't be changed into one that couldn't be added" with scenarios {
  play(() => {
    (variety_id, ana) = (add_fortuna(), joined("ana"))
    _ = add_block(ana, planned("North", variety_id, 9))
    south = add_block(ana, planned("South", variety_id, 10))
    for (block, reason) in [
      (Block { ..south.block, name: "NORTH" }, "You already have a block with that name."),
      (Block { ..south.block, variety_id: "gone" }, "That variety is no longer offered."),
      (planned("South", variety_id, 8), "That week has passed."),
      (Block { ..south.block, latest: w(62) }, "up to a year ahead"),
      (Block { ..south.block, is_planted: true }, "still to come"),
    ] {
      changing = Server.blocks.update(south.id, Edit.of(south.block, block))
      expect ana.send(changing) fails e and e.message.contains(reason)
    }

    expect saved_blocks(ana)[1] == south
  })
}

test "a planted block keeps its week and its variety until it's reopened" with scenarios {
  play(() => {
    (variety_id, ana) = (add_fortuna(), joined("ana"))
    other_id = signed_in("admin").send(Server.varieties.add(Variety { ..fortuna, name: "Other" }))
    north = add_block(ana, Block { ..planned("North", variety_id, 5), is_planted: true })
    changed = each(
      Block { ..planned("North", variety_id, 6), is_planted: true },
      Block { ..north.block, variety_id: other_id },
    )

    expect ana.send(Server.blocks.update(north.id, Edit.of(north.block, changed))) fails e
      and e.message.contains("Reopen it")
    ana.send(Server.blocks.set_planted(Seen.of(north), false))
    reopened = Block { ..north.block, is_planted: false }
    expect ana.send(Server.blocks.update(north.id, Edit.of(reopened, changed))) == changed
  })
}

test "a block can be marked as planted once its week has come, and renamed after" with scenarios {
  play(() => {
    (variety_id, ana) = (add_fortuna(), joined("ana"))
    north = add_block(ana, planned("North", variety_id, 10))
    expect ana.send(Server.blocks.set_planted(Seen.of(north), true)) fails e and e.kind is :invalid
    wait(14 * 24h)
    renamed = Block { ..north.block, name: "Norte" }
    _ = ana.send(Server.blocks.update(north.id, Edit.of(north.block, renamed)))
    expect ana.send(Server.blocks.delete(Seen.of(north))) fails e and e.code == "changed_elsewhere"
    ana.send(Server.blocks.set_planted(Seen.of(saved_blocks(ana)[0]), true))
    expect saved_blocks(ana)[0].block == Block { ..renamed, is_planted: true }
  })
}

test "a variety can't be deleted while a block has it" with scenarios {
  play(() => {
    (variety_id, ana, planner) = (add_fortuna(), joined("ana"), signed_in("admin"))
    north = add_block(ana, planned("North", variety_id, 10))
    deleting = Server.varieties.delete(Seen.of(planner.send(Server.varieties.to_edit(variety_id))))
    expect planner.send(deleting) fails e and e.message.contains("1 block has it")
    ana.send(Server.blocks.delete(Seen.of(north)))
    planner.send(deleting)
  })
}

test "a block is added once, even if it's sent again after the server is killed" with scenarios {
  play(() => {
    (variety_id, ana) = (add_fortuna(), joined("ana"))
    same_call = ana.with_header("idempotency-key", "k1")
    north = add_block(same_call, planned("North", variety_id, 10))
    kill()
    start([])
    expect add_block(same_call, north.block) == north
    expect saved_blocks(ana) == [north]
  })
}

// ## Through the page

test "a grower's list has their own blocks, in order of planting" with scenarios, test_tabs {
  play(() => {
    expect joined("new").open_tab("/blocks").is_visible("No blocks yet")
    tab = crowded_season().ana.open_tab("/blocks")
    expect tab.texts(css("tbody tr")) == [
      "Old Fortuna 0.50 300 W6 · Feb 8, 2027 Planted Edit",
      "North Fortuna 1.00 600 W10 · Mar 8, 2027 W10–W13 allowed Planned Edit",
    ]
  })
}

test "the calendar shows when a block may be planted, and when it ripens"
    with scenarios, test_tabs {
  play(() => {
    tab = crowded_season().ana.open_tab("/blocks")
    expect tab.texts(css(".timeline .line .name")).filter(it => it != "") == ["Old", "North"]
    expect tab.count(css(".cell.allowed")) == 4 and tab.count(css(".cell .planting")) == 1
    expect tab.count(css("[data-week=W10].allowed .planting")) == 1
    expect tab.count(css(".cell .ripe")) == 5 and tab.count(css(".cell .over")) == 1
    expect bar(tab, "W13", ".over") == "height: 100%;"
      and bar(tab, "W12", ".ripe") == "height: 33%;"
  })
}

test "a planner's list has every farm's blocks, and no way to change them"
    with scenarios, test_tabs {
  play(() => {
    tab = crowded_season().planner.open_tab("/blocks")
    expect tab.texts(css("tbody td:nth-child(2)")) == ["ana", "ana", "bea"]
    expect tab.count(css("tbody button, tbody a")) == 0 and not tab.is_visible("Add a block")
  })
}

test "as the weeks pass, a grower is asked to mark a block as planted" with scenarios, test_tabs {
  play(() => {
    ana = crowded_season().ana
    wait(until_sunday_night + 7 * 24h)
    tab = ana.open_tab("/blocks")
    expect tab.texts(css("td .badge")) == ["Planted", "Plant this week"]
    expect tab.is_visible("Mark planted: North")
    wait(5m)
    expect tab.texts(css("td .badge")) == ["Harvested", "Was it planted?"]
    tab.click("Mark planted: North")
    expect tab.texts(css("td .badge")) == ["Harvested", "Planted"]
  })
}

test "a grower reopens one block, and deletes another" with scenarios, test_tabs {
  play(() => {
    tab = crowded_season().ana.open_tab("/blocks")
    tab.click("More for Old")
    tab.click("Reopen…")
    tab.click("Reopen")
    tab.click("More for North")
    tab.click("Delete…")
    tab.click("Delete")
    expect tab.texts(css("td .badge")) == ["Was it planted?"]
  })
}

// Returns the question that the grower is asked.
fn ask_to_reopen(tab: BrowserTab, name: Str) -> Text {
  tab.click("More for {name}")
  tab.click("Reopen…")
  copy tab.texts(css("dialog"))[0]
}

test "a grower isn't invited to replan a block that's still being picked"
    with scenarios, test_tabs {
  play(() => {
    question = ask_to_reopen(crowded_season().ana.open_tab("/blocks"), "Old")
    expect question.contains("250 crates still to be picked")
      and question.contains("add another block for its next crop")
  })
}

test "whatever replanning a planted block takes out of the plan, its grower was told"
    with scenarios, test_tabs {
  play(() => {
    (variety_id, ana) = (add_fortuna(), joined("ana"))
    block = Block { ..planned("Old", variety_id, each(3..=9)), hectares: 0.33, is_planted: true }
    id = add_block(ana, block).id
    before = ana.send(Server.plan.outlook()).crop()
    tab = ana.open_tab("/blocks")
    question = ask_to_reopen(tab, "Old")
    tab.click("Reopen")
    reopened = Block { ..block, is_planted: false }
    _ = ana.send(Server.blocks.update(id, Edit.of(reopened, planned("Old", variety_id, 40))))

    gone = before - ana.send(Server.plan.outlook()).weeks[..20].sum(load => load.crop())
    expect question.contains("It has {gone} crates still to be picked") == (gone > 0)
    expect question.contains("or plan its next crop") == (gone == 0)
  })
}

test "a grower adds a block once, whatever the network does" with scenarios, test_tabs {
  play(() => {
    (variety_id, ana) = (add_fortuna(), joined("ana"))
    tab = ana.open_tab("/blocks")
    tab.click("Add a block")
    tab.type("Name", "North")
    tab.type("Hectares", "0")
    tab.type("Planting week", "{w(14)}")
    expect tab.value("Earliest") == "{w(14)}" and tab.value("Latest") == "{w(14)}"
    tab.type("Earliest", "{w(12)}")
    tab.type("Latest", "{w(17)}")

    // Choosing another of the allowed weeks leaves those as they are.
    for week in [15, 14] { tab.type("Planting week", "{w(week)}") }
    tab.click("Add block")
    expect tab.is_visible("Enter an area from 0.01 to 1,000.")

    tab.type("Hectares", "1.25")
    tab.set_network(each(:ok, :lost_request(1), :lost_reply(1)))
    tab.click("Add block")
    wait(45s)
    expect tab.address() == "/blocks"
    expect saved_blocks(ana).map(it => it.block) == [
      Block { ..planned("North", variety_id, 14), hectares: 1.25, earliest: w(12), latest: w(17) },
    ]
  })
}

test "a block that's already planted is added, and can then only be renamed or resized"
    with scenarios, test_tabs {
  play(() => {
    (_, tab) = (add_fortuna(), joined("ana").open_tab("/blocks/new"))
    tab.type("Name", "Old")
    tab.type("Hectares", "1")
    tab.click("It's already planted")
    tab.type("Planting week", "{w(7)}")
    tab.click("Add block")
    tab.click("Edit Old")
    expect tab.is_disabled("Planting week") and tab.is_disabled("Variety")
    tab.type("Hectares", "3")
    tab.click("Save")
    expect tab.texts(css("tbody tr")) == ["Old Fortuna 3.00 1,800 W7 · Feb 15, 2027 Planted Edit"]
  })
}

test "a form that was left open until its week had passed says so" with scenarios, test_tabs {
  play(() => {
    (_, ana) = (add_fortuna(), joined("ana"))
    wait(until_sunday_night)
    tab = ana.open_tab("/blocks/new")
    tab.type("Name", "North")
    tab.type("Hectares", "1")
    wait(5m)
    tab.click("Add block")
    expect tab.is_visible("That week has passed. Choose another, or say that it's planted.")
  })
}

test "a form doesn't move a block that was marked as planted meanwhile" with scenarios, test_tabs {
  play(() => {
    (variety_id, ana) = (add_fortuna(), joined("ana"))
    north = add_block(ana, planned("North", variety_id, 9))
    tab = ana.open_tab("/blocks/{north.id}")
    tab.type("Planting week", "{w(14)}")
    ana.send(Server.blocks.set_planted(Seen.of(north), true))
    wait(5s)
    expect tab.is_disabled("Planting week") and tab.value("Planting week") == "{w(9)}"
  })
}

test "a grower is told if there's no variety to choose yet" with scenarios, test_tabs {
  play(() => {
    expect joined("ana")
      .open_tab("/blocks/new")
      .has_text(css("main"), "hasn't entered any varieties")
  })
}

test "the form shows what each allowed week would cost, before anything is saved"
    with scenarios, test_tabs {
  play(() => {
    season = crowded_season()
    tab = season.ana.open_tab("/blocks/{season.north.id}")
    expect tab.texts(css(".choices button")) == ["W10 300", "W11 200", "W12 0 Best", "W13 0 Best"]
    expect tab.texts(css(".effect dd")) == ["600 crates", "W12–W14", "300"]

    tab.click("W11: 200 crates unpicked")
    expect tab.texts(css(".effect dd")) == ["600 crates", "W13–W15", "200 (100 fewer)"]
    expect bar(tab, "W14", ".over") == "bottom: 60%; height: 10%;"
    expect saved_blocks(season.ana)[0] == season.north
    tab.click("Save")
    expect saved_blocks(season.ana)[0].block.week == w(11)
  })
}

test "the form shows what a farm's first block would add" with scenarios, test_tabs {
  play(() => {
    _ = crowded_season()
    tab = joined("cruz").open_tab("/blocks/new")
    tab.type("Hectares", "2")
    expect tab.texts(css(".effect dd")) == ["1,200 crates", "W11–W13", "1,000 (700 more)"]
  })
}

test "a planner isn't shown a new block as costing nothing" with scenarios, test_tabs {
  play(() => {
    season = crowded_season()
    tab = joined("cruz").open_tab("/blocks/new")
    tab.type("Hectares", "10")
    season.planner.send(Server.people.set_role(id_of(season.planner, "cruz"), :planner))
    wait(5s)
    expect tab.texts(css(".effect dd")) == [] and tab.is_visible("Only a grower can add a block.")
    expect season.planner.open_tab("/blocks/new").is_visible("Only a grower can add a block.")
  })
}

test "a form with no preview asks for just what's missing" with scenarios, test_tabs {
  play(() => {
    (planner, variety_id) = (signed_in("admin"), add_fortuna())
    _ = planner.send(Server.varieties.add(Variety { ..fortuna, name: "Rociera" }))
    tab = joined("ana").open_tab("/blocks/new")
    (has_area, has_variety) = (each(false, true), each(false, true))
    tab.type("Name", "North")
    if has_area { tab.type("Hectares", "1") }
    if not has_variety {
      listed = planner.send(Server.varieties.to_edit(variety_id))
      planner.send(Server.varieties.delete(Seen.of(listed)))
      wait(5s)
    }

    hint = tab.texts(css(".empty")).join("")
    expect hint.contains("Choose a variety") == not has_variety
    expect hint.contains("hectares") == (has_variety and not has_area)
  })
}
