import test_tabs { css }
import server/scenarios { wait }
import ./helpers/accounts { invited, joined, signed_in }
import ./helpers/planting { set_capacity, w }
import ./helpers/samples { crowded_season }
import ./main { play }
import ./plan

test "a planner enters a season's capacity, and then lowers one week's" with scenarios, test_tabs {
  play(() => {
    tab = signed_in("admin").open_tab("/capacity")
    expect tab.is_visible("No capacity has been entered yet.")
    tab.type("From", "{w(10)}")
    tab.type("Through", "{w(20)}")
    tab.type("Crates a week", "4000")
    tab.click("Set capacity")
    tab.type("From", "{w(12)}")
    tab.type("Through", "{w(12)}")
    tab.type("Crates a week", "0")
    tab.click("Set capacity")
    expect tab.texts(css(".stretches li > div")) == [
      "W10–W11 Mar 8, 2027 – Mar 21, 2027",
      "W12 Mar 22, 2027 – Mar 28, 2027",
      "W13–W20 Mar 29, 2027 – May 23, 2027",
    ]

    tab.click("Change W13–W20")
    expect tab.value("Crates a week") == "4000"
    tab.type("Crates a week", "4500")
    tab.click("Set capacity")
    expect tab.texts(css(".stretches b")) == ["4,000 crates", "0 crates", "4,500 crates"]
    expect tab.value("From") == "{w(9)}" and tab.value("Crates a week") == ""
  })
}

test "Change fills in its row's weeks again, after others have been chosen"
    with scenarios, test_tabs {
  play(() => {
    tab = crowded_season().planner.open_tab("/capacity")
    tab.click("Change W9–W20")
    tab.type("From", "{w(15)}")
    tab.click("Change W9–W20")
    tab.type("Crates a week", "850")
    tab.click("Set capacity")
    expect tab.texts(css(".stretches b")) == ["850 crates"]
  })
}

test "whatever came before, Change fills the form with its row as it now is"
    with scenarios, test_tabs {
  play(() => {
    planner = signed_in("admin")
    set_capacity(planner, 9, 12, 500)
    set_capacity(planner, 13, 20, 600)
    tab = planner.open_tab("/capacity")
    if each(none, some("Change W9–W12"), some("Change W13–W20")) is some(row) { tab.click(row) }
    if each(false, true) {
      tab.type("Through", "{w(30)}")
      tab.type("Crates a week", "77")
    }

    last = each(20, 15)
    if last < 20 { set_capacity(planner, last + 1, 20, 0) }
    wait(5s)
    tab.click("Change W13–W{last}")
    expect ["From", "Through", "Crates a week"].map(field => tab.value(field))
      == ["{w(13)}", "{w(last)}", "600"]
  })
}

test "a planner sees at once what more capacity does for the peak" with scenarios, test_tabs {
  play(() => {
    tab = crowded_season().planner.open_tab("/capacity")
    tab.click("Change W9–W20")
    tab.type("Crates a week", "850")
    tab.click("Set capacity")
    expect tab.texts(css(".week-detail dd")) == ["900", "850", "50"]
  })
}

test "a grower sees the capacity, and can't change it" with scenarios, test_tabs {
  play(() => {
    ana = joined("ana")
    set_capacity(signed_in("admin"), 9, 9, 700)
    set_capacity(signed_in("admin"), 11, 11, 700)
    tab = ana.open_tab("/capacity")
    expect tab.texts(css(".stretches b")) == ["700 crates", "700 crates"]
    expect not tab.is_visible("Set capacity")
    expect set_capacity(ana, 9, 9, 9_000) fails e and e.kind is :forbidden
  })
}

test "weeks that have passed, run backward or are too far off are refused" with scenarios {
  play(() => {
    (first, last, message) = each(
      (8, 12, "That week has already passed."),
      (12, 11, "The last week can't come before the first."),
      (12, 165, "The plan only reaches three years ahead."),
    )

    expect set_capacity(signed_in("admin"), first, last, 100) fails e and e.message == message
  })
}

test "the capacity can be set for the plan's very last week" with scenarios {
  play(() => {
    set_capacity(signed_in("admin"), 164, 164, 100)
    last = signed_in("admin").send(Server.plan.outlook()).weeks.last()
    expect last?.week == w(164) and last?.capacity == 100
  })
}

test "a planner can't overwrite a change that they haven't seen" with scenarios {
  play(() => {
    (admin, (pia, _)) = (signed_in("admin"), invited("pia", :planner))
    set_capacity(pia, 12, 12, 0)
    season = Stretch { first: w(9), last: w(20), crates: 500 }
    expect admin.send(Server.capacity.set(Seen.of([]), season)) fails e
      and e.code == "changed_elsewhere"
  })
}

test "the schedule drops each week once it has passed" with scenarios {
  play(() => {
    set_capacity(signed_in("admin"), 9, 12, 500)
    wait(7 * 24h)
    expect signed_in("admin").send(Server.capacity.schedule()).stretches
      == [Stretch { first: w(10), last: w(12), crates: 500 }]
  })
}
