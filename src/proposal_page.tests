// Proposals through the page. `three_farms` has the plan that these begin with.
import test_tabs { BrowserTab, becomes_true, css }
import server/scenarios
import ./answers { accept_part, decline_part, proposed }
import ./capacity { set_capacity }
import ./main { play }
import ./people { id_of, take_farm_out }
import ./proposals { ThreeFarms, planners_figures, progress_of, propose, three_farms, unpicked }

const a1_to_14 = "A1: plant 3 weeks later W14 · Apr 5, 2027, instead of W11 · Mar 15, 2027"
const a2_to_17 = "A2: plant 2 weeks later W17 · Apr 26, 2027, instead of W15 · Apr 12, 2027"
const b1_to_11 = "B1: plant 1 week later W11 · Mar 15, 2027, instead of W10 · Mar 8, 2027"

// Each week's crop, as the chart's bars announce it.
fn bars(tab: BrowserTab, first: Int, last: Int) -> List<Text> {
  List.filled_by(last - first + 1, i => {
    Text((tab.attribute(css("[data-week=W{first + i}]"), "data-tip") else "").words().list()[1])
  })
}

// ## The planner

test "a planner drafts for every farm, reads the draft, and sends it" with scenarios, test_tabs {
  play(() => {
    planner = three_farms().planner
    tab = planner.open_tab("/")
    tab.click("Proposal")
    expect ["ana", "bea", "cruz"].all(name => tab.is_checked(name))
    tab.click("Draft")
    expect tab.texts(css(".draft .stats > div")) == ["Unpicked before 1,300", "Unpicked after 400"]
    expect tab.texts(css(".draft article")) == ["ana {a1_to_14} {a2_to_17}", "bea {b1_to_11}"]
    expect bars(tab, 11, 21)
      == ["100", "300", "400", "600", "400", "200", "600", "400", "100", "300", "200"]

    tab.click("Send proposal…")
    expect tab.has_text(css("dialog"), "2 farms will be asked")
    tab.click("Cancel")
    expect planner.send(Server.proposals.progress()) is none
    tab.click("Send proposal…")
    tab.click("Send")
    expect tab.texts(css(".open article"))
      == ["ana Waiting {a1_to_14} {a2_to_17}", "bea Waiting {b1_to_11}"]
    expect tab.count(css(".draft")) == 0 and unpicked(planner) == 1_300
  })
}

test "a planner chooses the farms, and can't ask a disabled one" with scenarios, test_tabs {
  play(() => {
    planner = three_farms().planner
    planner.send(Server.people.set_disabled(id_of(planner, "bea"), true))
    tab = planner.open_tab("/proposal")
    expect tab.is_disabled("bea (disabled)") and not tab.is_checked("bea (disabled)")
    tab.click("Draft")
    expect tab.texts(css(".draft .stats dd")) == ["1,300", "700"]

    tab.click("ana")
    expect tab.count(css(".draft")) == 0
    tab.click("Draft")
    expect tab.has_text(css(".draft"), "This draft has no moves")
    expect not tab.is_visible("Send proposal…")
  })
}

test "a planner whose draft is overtaken is told, and drafts again" with scenarios, test_tabs {
  play(() => {
    planner = three_farms().planner
    tab = planner.open_tab("/proposal")
    tab.click("Draft")
    set_capacity(planner, 17, 17, 600)
    tab.click("Send proposal…")
    tab.click("Send")
    expect tab.screen().contains("The plan has changed since that draft.")
    expect planner.send(Server.proposals.progress()) is none

    tab.click("Draft again")
    tab.click("Send proposal…")
    tab.click("Send")

    // With more room in week 17, A1 stops at week 13 and A2 stays. A draft needn't be the best.
    expect planners_figures(planner) == (600, 1_300, 600)
  })
}

test "a planner follows the answers, replaces the proposal, and closes it"
    with scenarios, test_tabs {
  play(() => {
    ThreeFarms { planner, ana, bea, .. } = proposed()
    tab = planner.open_tab("/proposal")
    decline_part(bea)
    expect becomes_true(5s, () => tab.texts(css(".open .badge")) == ["Waiting", "Declined"])
    expect tab.texts(css(".open .stats > div"))
      == ["Unpicked as sent 400", "Unpicked now 1,300", "If every waiting farm accepts 700"]

    tab.click("bea")
    tab.click("Draft")
    tab.click("Send proposal…")
    expect tab.has_text(css("dialog"), "Replace the open proposal?")
    tab.click("Send")
    accept_part(ana)
    expect becomes_true(5s, () => tab.texts(css(".open .badge")) == ["Accepted"])
    expect tab.texts(css(".open .stats dd")) == ["700", "700", "700"]

    tab.click("Close proposal…")
    tab.click("Close it")
    expect tab.count(css(".open")) == 0 and unpicked(planner) == 700
  })
}

test "a yes doesn't end a proposal that was sent during the question" with scenarios, test_tabs {
  play(() => {
    planner = proposed().planner
    tab = planner.open_tab("/proposal")
    tab.click("Draft")
    (asks, agrees) = each(("Close proposal…", "Close it"), ("Send proposal…", "Send"))
    tab.click(asks)
    propose(planner, ["bea"])
    expect becomes_true(5s, () => tab.count(css(".open article")) == 1)
    tab.click(agrees)
    expect tab.screen().contains("Another proposal has just been sent.")
    expect progress_of(planner).as_sent == 1_000
  })
}

test "a planner is told why a part is out of date" with scenarios, test_tabs {
  play(() => {
    planner = proposed().planner
    planner.send(Server.people.set_disabled(id_of(planner, "bea"), true))
    take_farm_out(planner, id_of(planner, "bea"))
    expect planner.open_tab("/proposal").texts(css(".open article"))[1]
      == "bea Out of date The farm has been taken out of the plan. {b1_to_11}"
  })
}

test "a grower has no way to the planners' screen" with scenarios, test_tabs {
  play(() => {
    tab = proposed().cruz.open_tab("/")
    expect not tab.is_visible("Proposal")
    tab.visit("/proposal")
    expect not tab.is_visible("Draft") and not tab.received_text().contains("A1")
  })
}
