// Taking a part back through the page. `three_farms` has the plan that these begin with.
import calls { Edit, Seen }
import test_tabs { BrowserTab, becomes_true, css }
import server/scenarios { move_clock }
import ../share/variety { Variety }
import ./blocks
import ./helpers/planting { change_block, fortuna, planting_weeks, saved_blocks, w }
import ./helpers/proposing {
  accept_part, close_proposal, decline_part, part_badges, part_figures, propose, take_part_back,
}
import ./helpers/results { unpicked }
import ./helpers/samples { ThreeFarms, moved_earlier, proposed }
import ./main { play }
import ./varieties

const a1_to_11 = "A1: plant 3 weeks earlier W11 · Mar 15, 2027, instead of W14 · Apr 5, 2027"
const a2_to_15 = "A2: plant 2 weeks earlier W15 · Apr 12, 2027, instead of W17 · Apr 26, 2027"
const b1_to_10 = "B1: plant 1 week earlier W10 · Mar 8, 2027, instead of W11 · Mar 15, 2027"
const nothing_left = "There's nothing to take back, since none of its blocks can go back."

// Opens the question, and returns its lines about blocks, its figures and any warning.
fn ask(tab: BrowserTab) -> List<Text> {
  tab.click("Take back…")
  tab.texts(css("dialog li, dialog .facts > div, dialog .alert"))
}

test "a grower takes their part back after a question, and the planner sees it"
    with scenarios, test_tabs {
  play(() => {
    ThreeFarms { planner, ana, bea, .. } = proposed()
    (tab, planners) = (bea.open_tab("/"), planner.open_tab("/proposal"))
    expect not tab.is_visible("Take back…")
    accept_part(bea)
    decline_part(ana)
    expect not ana.open_tab("/").is_visible("Take back…")
    expect becomes_true(5s, () => tab.is_visible("Take back…"))
    expect ask(tab) == [b1_to_10, "Now 1,400", "Afterward 1,300"]
    if each(true, false) { tab.click("Cancel") } else { tab.press("escape") }
    expect planting_weeks(bea) == [11] and part_badges(tab) == ["Accepted"]

    tab.click("Take back…")
    tab.click("Take back")
    expect planting_weeks(bea) == [10] and part_badges(tab) == ["Taken back"]
    expect tab.count(css(".part button, dialog")) == 0 and tab.is_focused(css(".part"))
    expect becomes_true(5s, () => planners.texts(css(".open .badge")) == ["Declined", "Taken back"])
    expect planners.texts(css(".open .stats dd")) == ["400", "1,300", "1,300"]
  })
}

test "a grower is told if more would be lost, and can go on" with scenarios, test_tabs {
  play(() => {
    ThreeFarms { ana, bea, .. } = proposed()
    for grower in [copy ana, copy bea] { accept_part(grower) }
    tab = ana.open_tab("/")
    expect ask(tab)
      == [a1_to_11, a2_to_15, "Now 400", "Afterward 1,400", "1,000 more crates would be lost."]
    expect tab.has_text(css("dialog"), "2 blocks will go back") and tab.is_focused("Cancel")
    tab.click("Take back")
    expect planting_weeks(ana) == [11, 15] and part_badges(bea.open_tab("/")) == ["Accepted"]
  })
}

test "the question and a neighbor's figures both follow a change to the variety"
    with scenarios, test_tabs {
  play(() => {
    ThreeFarms { planner, ana, bea, a1, .. } = proposed()
    accept_part(ana)
    richer = Variety { ..fortuna, crates: [100, 400, 200] }
    _ = planner.send(Server.varieties.update(a1.block.variety_id, Edit.of(fortuna, richer)))
    expect part_figures(bea.open_tab("/")) == ["1,200", "800", "800"]
    expect ask(ana.open_tab("/"))
      == [a1_to_11, a2_to_15, "Now 1,200", "Afterward 1,800", "600 more crates would be lost."]
  })
}

test "a neighbor's figures follow, and their page is sent nothing of the part"
    with scenarios, test_tabs {
  play(() => {
    ThreeFarms { ana, bea, cruz, a1, a2, .. } = proposed()
    accept_part(ana)
    tabs = [bea.open_tab("/"), cruz.open_tab("/")]
    expect part_figures(tabs[0]) == ["700", "400", "400"]
    take_part_back(ana)
    expect becomes_true(5s, () => part_figures(tabs[0]) == ["1,300", "1,400", "1,400"])
    expect part_badges(tabs[0]) == ["Waiting"] and tabs[0].received_text().contains("\"B1\"")
    secrets: List<Text> = ["\"A1\"", "\"A2\"", a1.id, a2.id, "\"accepted\"", "taken_back"]
    for tab in tabs {
      expect not secrets.any(it => tab.received_text().contains(it))
    }
  })
}

test "a yes is refused if a block moved during the question, and the next one leaves it out"
    with scenarios, test_tabs {
  play(() => {
    ana = proposed().ana
    accept_part(ana)
    tab = ana.open_tab("/")
    tab.click("Take back…")
    change_block(ana, "A2", it => it.week = w(18))
    scenarios.wait(5s)
    tab.click("Take back")
    expect tab.screen().contains("The moves back have changed since you were asked")
    expect planting_weeks(ana) == [14, 18] and part_badges(tab) == ["Accepted"]

    expect ask(tab) == [a1_to_11, "Now 700", "Afterward 1,300", "600 more crates would be lost."]
    tab.click("Take back")
    expect planting_weeks(ana) == [11, 18]
  })
}

test "a yes stands if a neighbor accepts during the question" with scenarios, test_tabs {
  play(() => {
    ThreeFarms { ana, bea, .. } = proposed()
    accept_part(ana)
    tab = ana.open_tab("/")
    tab.click("Take back…")
    accept_part(bea)
    scenarios.wait(5s)
    tab.click("Take back")
    expect part_badges(tab) == ["Taken back"] and unpicked(ana) == 1_400
  })
}

test "a grower is told if the proposal ended during the question" with scenarios, test_tabs {
  play(() => {
    ThreeFarms { planner, ana, .. } = proposed()
    accept_part(ana)
    tab = ana.open_tab("/")
    tab.click("Take back…")
    if each(true, false) { close_proposal(planner) } else { propose(planner) }
    expect becomes_true(5s, () => part_badges(tab).is_empty())
    tab.click("Take back")
    expect tab.screen().contains("That proposal has been closed or replaced")
    expect planting_weeks(ana) == [14, 17]
  })
}

test "the button goes when there's nothing to take back" with scenarios, test_tabs {
  play(() => {
    bea = proposed().bea
    accept_part(bea)
    tab = bea.open_tab("/")
    bea.send(Server.blocks.delete(Seen.of(saved_blocks(bea)[0])))
    expect becomes_true(5s, () => tab.is_visible(nothing_left))
    expect part_badges(tab) == ["Accepted"] and not tab.is_visible("Take back…")
  })
}

test "the question says why a block can't go back to its week" with scenarios, test_tabs {
  play(() => {
    ana = proposed().ana
    accept_part(ana)
    has_passed = each(true, false)
    if has_passed {
      move_clock(21 * 24h)
    } else {
      change_block(ana, "A1", it => it.earliest = w(12))
    }

    expect ask(ana.open_tab("/"))[..2] == [
      a2_to_15,
      if has_passed {
        "A1 stays where it is, since W11 · Mar 15, 2027 has passed."
      } else {
        "A1 stays where it is, since you no longer allow W11 · Mar 15, 2027."
      },
    ]
  })
}

test "a page that's open as the week turns has its yes refused, and then asks afresh"
    with scenarios, test_tabs {
  play(() => {
    ana = proposed().ana
    accept_part(ana)
    move_clock(14 * 24h)
    tab = ana.open_tab("/")
    expect ask(tab)[..2] == [a1_to_11, a2_to_15]
    move_clock(7 * 24h)
    tab.click("Take back")
    expect planting_weeks(ana) == [14, 17] and ask(tab)[0] == a2_to_15
  })
}

test "a grower whose only block is planted is told why it stays" with scenarios, test_tabs {
  play(() => {
    bea = moved_earlier()
    bea.send(Server.blocks.set_planted(Seen.of(saved_blocks(bea)[0]), true))
    tab = bea.open_tab("/")
    expect tab.is_visible(nothing_left)
    expect tab.is_visible("B1 stays where it is, since it's marked as planted.")
  })
}
