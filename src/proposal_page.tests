// Proposals through the page. `three_farms` has the plan that these begin with.
import test_tabs { BrowserTab, becomes_true, css }
import server/scenarios { TestClient, kill, move_clock, start }
import ./helpers/accounts { id_of, invited, take_farm_out }
import ./helpers/planting { change_block, planting_weeks, set_capacity }
import ./helpers/proposing {
  accept_part, close_proposal, decline_part, part_badges, part_figures, planners_figures,
  progress_of, propose,
}
import ./helpers/results { totals, unpicked }
import ./helpers/samples { ThreeFarms, proposed, three_farms }
import ./main { play }
import ./people
import ./proposals

const a1_to_14 = "A1: plant 3 weeks later W14 · Apr 5, 2027, instead of W11 · Mar 15, 2027"
const a2_to_17 = "A2: plant 2 weeks later W17 · Apr 26, 2027, instead of W15 · Apr 12, 2027"
const b1_to_11 = "B1: plant 1 week later W11 · Mar 15, 2027, instead of W10 · Mar 8, 2027"

// Each week's crop, as the chart's bars announce it.
fn bars(tab: BrowserTab, first: Int, last: Int) -> List<Text> {
  List.filled_by(last - first + 1, i => {
    Text((tab.attribute(css("[data-week=W{first + i}]"), "data-tip") else "").words().list()[1])
  })
}

// ## The planner

test "a planner drafts for every farm, reads the draft, and sends it" with scenarios, test_tabs {
  play(() => {
    planner = three_farms().planner
    tab = planner.open_tab("/")
    tab.click("Proposal")
    expect ["ana", "bea", "cruz"].all(name => tab.is_checked(name))
    tab.click("Draft")
    expect tab.texts(css(".draft .stats > div")) == ["Unpicked before 1,300", "Unpicked after 400"]
    expect tab.texts(css(".draft article")) == ["ana {a1_to_14} {a2_to_17}", "bea {b1_to_11}"]
    expect bars(tab, 11, 21)
      == ["100", "300", "400", "600", "400", "200", "600", "400", "100", "300", "200"]

    tab.click("Send proposal…")
    expect tab.has_text(css("dialog"), "2 farms will be asked")
    tab.click("Cancel")
    expect planner.send(Server.proposals.progress()) is none
    tab.click("Send proposal…")
    tab.click("Send")
    expect tab.texts(css(".open article"))
      == ["ana Waiting {a1_to_14} {a2_to_17}", "bea Waiting {b1_to_11}"]
    expect tab.count(css(".draft")) == 0 and unpicked(planner) == 1_300
  })
}

test "a planner chooses the farms, and can't ask a disabled one" with scenarios, test_tabs {
  play(() => {
    planner = three_farms().planner
    planner.send(Server.people.set_disabled(id_of(planner, "bea"), true))
    tab = planner.open_tab("/proposal")
    expect tab.is_disabled("bea (disabled)") and not tab.is_checked("bea (disabled)")
    tab.click("Draft")
    expect tab.texts(css(".draft .stats dd")) == ["1,300", "700"]

    tab.click("ana")
    expect tab.count(css(".draft")) == 0
    tab.click("Draft")
    expect tab.has_text(css(".draft"), "This draft has no moves")
    expect not tab.is_visible("Send proposal…")
  })
}

test "a planner whose draft is overtaken is told, and drafts again" with scenarios, test_tabs {
  play(() => {
    planner = three_farms().planner
    tab = planner.open_tab("/proposal")
    tab.click("Draft")
    set_capacity(planner, 17, 17, 600)
    tab.click("Send proposal…")
    tab.click("Send")
    expect tab.screen().contains("The plan has changed since that draft.")
    expect planner.send(Server.proposals.progress()) is none

    tab.click("Draft again")
    tab.click("Send proposal…")
    tab.click("Send")

    // With more room in week 17, A1 stops at week 13 and A2 stays. A draft needn't be the best.
    expect planners_figures(planner) == (600, 1_300, 600)
  })
}

test "a planner follows the answers, replaces the proposal, and closes it"
    with scenarios, test_tabs {
  play(() => {
    ThreeFarms { planner, ana, bea, .. } = proposed()
    tab = planner.open_tab("/proposal")
    decline_part(bea)
    expect becomes_true(5s, () => tab.texts(css(".open .badge")) == ["Waiting", "Declined"])
    expect tab.texts(css(".open .stats > div")) == [
      "Unpicked if all goes as drafted 400",
      "Unpicked now 1,300",
      "If every waiting farm accepts 700",
    ]

    tab.click("bea")
    tab.click("Draft")
    tab.click("Send proposal…")
    expect tab.has_text(css("dialog"), "Replace the open proposal?")
    tab.click("Send")
    accept_part(ana)
    expect becomes_true(5s, () => tab.texts(css(".open .badge")) == ["Accepted"])
    expect tab.texts(css(".open .stats dd")) == ["700", "700", "700"]

    tab.click("Close proposal…")
    tab.click("Close it")
    expect tab.count(css(".open")) == 0 and unpicked(planner) == 700
  })
}

test "a yes doesn't end a proposal that was sent during the question" with scenarios, test_tabs {
  play(() => {
    planner = proposed().planner
    tab = planner.open_tab("/proposal")
    tab.click("Draft")
    (asks, agrees) = each(("Close proposal…", "Close it"), ("Send proposal…", "Send"))
    tab.click(asks)
    propose(planner, ["bea"])
    expect becomes_true(5s, () => tab.count(css(".open article")) == 1)
    tab.click(agrees)
    expect tab.screen().contains("Another proposal has just been sent.")
    expect progress_of(planner).as_sent == 1_000
  })
}

test "a yes doesn't send if a proposal was sent and closed during the question"
    with scenarios, test_tabs {
  play(() => {
    (ThreeFarms { planner, ana, .. }, (clerk, _)) = (three_farms(), invited("clerk", :planner))
    tab = planner.open_tab("/proposal")
    tab.click("Draft")
    tab.click("Send proposal…")
    propose(clerk)
    decline_part(ana)
    close_proposal(clerk)
    if each(false, true) {
      kill()
      start([])
    }

    tab.click("Send")
    expect becomes_true(10s, () => tab.screen().contains("Another proposal has been sent"))
    expect planner.send(Server.proposals.progress()) is none

    tab.click("Draft again")
    tab.click("Send proposal…")
    tab.click("Send")
    expect progress_of(planner).parts.map(it => (it.farm, it.standing))
      == [("ana", :waiting), ("bea", :waiting)]
  })
}

type Act = sends | closes | waits

fn act(planner: TestClient, it: Act) {
  if it is :sends { propose(planner, ["bea"]) }
  if it is :closes and planner.send(Server.proposals.progress()) is not none {
    close_proposal(planner)
  }
}

test "a yes to sending is refused just when a proposal has been sent since the question"
    with scenarios, test_tabs {
  set_time_limit(2m)
  play(() => {
    planner = three_farms().planner
    for it in [each(Act.sends, :waits), each(Act.closes, :waits)] { act(planner, it) }
    tab = planner.open_tab("/proposal")
    tab.click("Draft")
    tab.click("Send proposal…")
    during = [each(Act.sends, :closes, :waits), each(Act.sends, :closes, :waits)]
    for it in during { act(planner, it) }

    before = planner.send(Server.proposals.progress())
    tab.click("Send")
    expect tab.screen().contains("Another proposal") == during.has(:sends)
    if during.has(:sends) {
      expect planner.send(Server.proposals.progress()) == before
    } else {
      expect progress_of(planner).as_sent == 400
    }
  })
}

test "a planner is told why a part is out of date" with scenarios, test_tabs {
  play(() => {
    planner = proposed().planner
    planner.send(Server.people.set_disabled(id_of(planner, "bea"), true))
    take_farm_out(planner, id_of(planner, "bea"))
    expect planner.open_tab("/proposal").texts(css(".open article"))[1]
      == "bea Out of date The farm has been taken out of the plan. {b1_to_11}"
  })
}

test "a grower has no way to the planners' screen" with scenarios, test_tabs {
  play(() => {
    tab = proposed().cruz.open_tab("/")
    expect not tab.is_visible("Proposal")
    tab.visit("/proposal")
    expect not tab.is_visible("Draft") and not tab.received_text().contains("A1")
  })
}

// ## The growers

const warning = "A proposal is waiting for answers, and these suggestions don't allow for it."

test "a grower reads their part, previews it, and accepts it as a neighbor's page follows"
    with scenarios, test_tabs {
  play(() => {
    ThreeFarms { ana, bea, .. } = proposed()
    (anas, beas) = (ana.open_tab("/"), bea.open_tab("/"))
    expect anas.texts(css(".part li")) == [a1_to_14, a2_to_17]
    expect anas.texts(css(".part .facts > div"))
      == ["Now 1,300", "If only you accept 700", "If every waiting farm does 400"]
    expect anas.count(css(".part .alert")) == 0 and part_figures(beas) == ["1,300", "1,400", "400"]
    expect beas.texts(css(".part .alert")) == [
      "Your part alone loses 100 more crates. If every waiting farm accepts, that saves 900 crates.",
    ]

    // Ana's blocks are still where she planned them.
    beas.click("Preview your part")
    expect beas.count(css("h2", text: "If only you accept")) == 1
    expect bars(beas, 11, 17) == ["100", "300", "600", "1,200", "800", "0", "100"]

    beas.click("Accept…")
    expect beas.has_text(css("dialog"), "B1 will move to W11 · Mar 15, 2027.")
    expect beas.has_text(css("dialog"), "You can take it back while the proposal is open.")
    expect beas.has_text(css("dialog"), "loses 100 more crates")
    beas.click("Cancel")
    expect planting_weeks(bea) == [10]
    beas.click("Accept…")
    beas.click("Accept")
    expect part_badges(beas) == ["Accepted"] and not beas.is_visible("Decline…")
    expect beas.is_visible("Crates in each week")

    expect becomes_true(5s, () => part_figures(anas) == ["1,400", "400", "400"])
    anas.click("Accept…")
    anas.click("Accept")
    expect totals(anas)[1] == "Crates unpicked 400 11.1% of the crop"
  })
}

test "a grower declines after a question, and can't accept afterward" with scenarios, test_tabs {
  play(() => {
    bea = proposed().bea
    tab = bea.open_tab("/")
    tab.click("Decline…")
    tab.click("Cancel")
    expect part_badges(tab) == ["Waiting"]
    tab.click("Decline…")
    tab.click("Decline")
    expect part_badges(tab) == ["Declined"] and not tab.is_visible("Accept…")
    expect planting_weeks(bea) == [10]
  })
}

test "a yes doesn't accept a part that was sent during the question" with scenarios, test_tabs {
  play(() => {
    ThreeFarms { planner, ana, .. } = proposed()
    tab = ana.open_tab("/")
    tab.click("Accept…")
    propose(planner, ["ana"])
    expect becomes_true(5s, () => tab.has_text(css(".part"), "A1: plant 2 weeks later"))
    tab.click("Accept")
    expect tab.screen().contains("That proposal has been closed or replaced")
    expect planting_weeks(ana) == [11, 15]
    tab.click("Accept…")
    tab.click("Accept")
    expect planting_weeks(ana) == [13, 16]
  })
}

test "a grower takes a suggestion despite the warning, and their part is out of date until they undo it"
    with scenarios, test_tabs {
  play(() => {
    tab = proposed().ana.open_tab("/")
    expect tab.is_visible(warning) and tab.texts(css(".saving")) == ["Saves 500 crates"]
    tab.click("Move to W13: A1")
    expect tab.has_text(css(".part .alert"), "A1 has been changed or marked as planted")
    expect tab.texts(css(".part button")) == ["Decline…"] and part_figures(tab).is_empty()
    tab.click("Undo")
    expect part_figures(tab) == ["1,300", "700", "400"]
  })
}

test "a grower is told which week has passed" with scenarios, test_tabs {
  play(() => {
    bea = proposed().bea
    move_clock(14 * 24h)
    expect bea.open_tab("/").texts(css(".part .alert")) == [
      "B1 was planned for W10 · Mar 8, 2027, which has passed. So this part can only be declined.",
    ]
  })
}

test "a part and the warning go when the proposal is closed" with scenarios, test_tabs {
  play(() => {
    ThreeFarms { planner, ana, .. } = proposed()
    tabs = [ana.open_tab("/"), planner.open_tab("/")]
    expect tabs.all(tab => tab.is_visible(warning))
    close_proposal(planner)
    expect becomes_true(5s, () => tabs.all(tab => not tab.is_visible(warning)))
    expect tabs[0].count(css(".part")) == 0
  })
}

test "nothing that a neighbor's page is sent has a farm's blocks or moves in it"
    with scenarios, test_tabs {
  play(() => {
    ThreeFarms { ana, bea, cruz, a1, a2, .. } = proposed()
    tabs = [bea.open_tab("/"), cruz.open_tab("/")]
    change_block(ana, "A2", it => it.name = "Secret")
    expect becomes_true(5s, () => part_figures(tabs[0]) == ["1,300", "1,400", "1,400"])
    expect tabs[0].received_text().contains("\"B1\"") and tabs[1].count(css(".part")) == 0
    secrets: List<Text> = ["\"A1\"", "\"A2\"", "Secret", a1.id, a2.id, "out_of_date"]
    for tab in tabs {
      expect not secrets.any(it => tab.received_text().contains(it))
    }
  })
}

test "on a phone the best shift is below the chart only while the grower's own part is waiting"
    with scenarios, test_tabs {
  play(() => {
    tab = proposed().ana.open_tab("/")
    tab.resize(390, 800)
    expect top_of(tab, ".part")
      < top_of(tab, ".stats")
      < top_of(tab, ".chart")
      < top_of(tab, ".best")
    tab.click("Decline…")
    tab.click("Decline")
    expect top_of(tab, "aside .alert") < top_of(tab, ".best") < top_of(tab, ".chart")
  })
}

fn top_of(tab: BrowserTab, selector: Str) -> F64 { tab.bounding_box(css(selector)).y }
