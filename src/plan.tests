import test_tabs { becomes_true, css }
import server/scenarios { anonymous, wait }
import ../share/variety { Variety }
import ./helpers/accounts { disable_and_take_out, joined, signed_in }
import ./helpers/big_season { big_season }
import ./helpers/planting { add_block, planned, set_capacity, w }
import ./helpers/results { bar, downloaded_plan, totals }
import ./helpers/samples { TwoFarms, crowded_season, two_farms }
import ./main { play }
import ./varieties

test "the outlook has each farm's crates from this week on, with your own first" with scenarios {
  play(() => {
    outlook = crowded_season().bea.send(Server.plan.outlook())
    expect outlook.farms.map(it => (it.name, it.is_own)) == [("bea", true), ("ana", false)]
    expect outlook.harvest_weeks().map(load => load.by_farm[0]) == [0, 0, 0, 200, 600, 400]
    expect outlook.harvest_weeks().map(load => load.by_farm[1]) == [150, 100, 0, 100, 300, 200]
    expect outlook.weeks[0].week == w(9) and outlook.unpicked() == 300
    expect outlook.weeks[11].capacity == 600 and outlook.weeks[12].capacity is none
    expect anonymous().send(Server.plan.outlook()) fails e and e.kind is :signed_out
  })
}

test "a week leaves the outlook once it has passed" with scenarios {
  play(() => {
    season = crowded_season()
    wait(7 * 24h)
    outlook = season.ana.send(Server.plan.outlook())
    expect outlook.weeks[0].week == w(10) and outlook.crop() == 1_900
  })
}

test "the outlook reaches the last crates of the latest and longest harvest" with scenarios {
  play(() => {
    slowest = Variety { name: "Slow", weeks_to_harvest: 52, crates: List.filled(52, 10) }
    (variety_id, ana) = (signed_in("admin").send(Server.varieties.add(slowest)), joined("ana"))
    _ = add_block(ana, planned("North", variety_id, 61))
    expect ana.send(Server.plan.outlook()).unpicked() == 520
  })
}

// ## Through the page

test "the plan's totals count each week by itself" with scenarios, test_tabs {
  play(() => {
    season = crowded_season()
    set_capacity(season.planner, 9, 9, 100)
    expect totals(season.ana.open_tab("/")) == [
      "Crates expected 2,050 850 are yours",
      "Crates unpicked 350 17.1% of the crop",
      "Weeks over capacity 2 Out of 5 with a crop",
      "Worst week W13 Mar 29, 2027 300 crates unpicked",
    ]

    expect totals(season.planner.open_tab("/"))[0] == "Crates expected 2,050 From 2 farms"
  })
}

test "the chart stacks the farms, and marks what's above the capacity" with scenarios, test_tabs {
  play(() => {
    tab = crowded_season().bea.open_tab("/")
    expect tab.texts(css(".axis span")) == ["0", "200", "400", "600", "800", "1,000"]
    expect tab.texts(css(".when > span")) == ["9", "10", "11", "12", "13", "14"]
    expect tab.texts(css(".legend li")) == ["bea (you)", "ana", "Unpicked", "Capacity"]
    expect bar(tab, "W13", ".farm-0") == "height: 60%;"
      and bar(tab, "W13", ".farm-1") == "height: 30%;"
    expect bar(tab, "W13", ".capacity") == "height: 60%;"
    expect bar(tab, "W13", ".over") == "bottom: 60%; height: 30%;"
    expect tab.count(css(".over")) == 1
  })
}

test "no neighbor has a grower's own color, however many there are" with scenarios, test_tabs {
  play(() => {
    TwoFarms { bea, variety_id, .. } = two_farms()
    for i in 0..20 {
      _ = add_block(joined("farm{i}"), planned("North", variety_id, 9))
    }

    tab = bea.open_tab("/")
    expect tab.texts(css(".legend li:has(.farm-0)")) == ["bea (you)"]
    expect tab.texts(css(".week-detail li:has(.farm-0)")) == ["bea (you) 300"]
    expect tab.count(css("[data-week=W12] .farm-0")) == 1

    // The other 21 share the other nine, and have the same one in each place.
    for place in [".legend", ".week-detail", "[data-week=W12]"] {
      counts = List.filled_by(9, i => tab.count(css("{place} .farm-{i + 1}")))
      expect counts == [3, 3, 3, 2, 2, 2, 2, 2, 2]
    }

    // A planner has no farm, and so has all ten colors for the others.
    expect signed_in("admin").open_tab("/").count(css(".legend .farm-0")) == 3
  })
}

test "the worst week's figures show until another week is chosen" with scenarios, test_tabs {
  play(() => {
    tab = crowded_season().ana.open_tab("/")
    expect tab.texts(css(".week-detail"))
      == ["W13 Mar 29, 2027 – Apr 4, 2027 Crop 900 Capacity 600 Unpicked 300 ana (you) 300 bea 600"]
    tab.click("W9: 150 crates, all picked")
    expect tab.texts(css(".week-detail"))
      == ["W9 Mar 1, 2027 – Mar 7, 2027 Crop 150 Capacity 600 Spare 450 ana (you) 150"]
  })
}

test "the table and the spreadsheet have each week's figures" with scenarios, test_tabs {
  play(() => {
    season = crowded_season()
    _ = add_block(season.bea, planned("Late", season.north.block.variety_id, 17))
    tab = season.ana.open_tab("/")
    tab.click("Table")
    rows = tab.texts(css("tbody tr"))
    expect rows.size == 13 and rows[0] == "W9 · Mar 1, 2027 150 600 0 450"
    expect rows[4] == "W13 · Mar 29, 2027 900 600 300 0"
    expect rows[12] == "W21 · May 24, 2027 200 Not entered 200 0"

    tab.click("Preview North")
    expect tab.texts(css("tbody tr"))[4] == "W13 · Mar 29, 2027 600 600 0 0"
    lines = downloaded_plan(tab)
    expect lines[0] == "Week,Monday,Crop,Capacity,Unpicked,ana,bea"
    expect lines[5] == "W13,2027-03-29,900,600,300,300,600"
      and lines[13] == "W21,2027-05-24,200,,200,0,200"
  })
}

test "an open plan follows other people's changes, and explains a missing capacity"
    with scenarios, test_tabs {
  play(() => {
    season = crowded_season()
    tab = season.ana.open_tab("/")
    set_capacity(season.planner, 13, 13, 900)
    expect becomes_true(5s, () => totals(tab)[3] == "Worst week None The fleet keeps up")
    _ = add_block(season.bea, planned("Late", season.north.block.variety_id, 18))
    expect becomes_true(5s, () => totals(tab)[1] == "Crates unpicked 500 18.9% of the crop")
    expect tab.has_text(css(".alert"), "for 2 weeks with a crop, starting with W21 · May 24, 2027")
  })
}

test "an open chart loses a farm that's taken out of the plan" with scenarios, test_tabs {
  play(() => {
    TwoFarms { planner, bea, .. } = two_farms()
    tab = bea.open_tab("/")
    disable_and_take_out(planner, "ana")
    expect becomes_true(5s, () => totals(tab)[0] == "Crates expected 600 600 are yours")
    expect tab.texts(css(".legend li")) == ["bea (you)", "Unpicked", "Capacity"]
    expect tab.texts(css(".week-detail li")) == ["bea (you) 100"]
  })
}

test "a grower's new name shows on everyone's chart" with scenarios, test_tabs {
  play(() => {
    season = crowded_season()
    tab = season.ana.open_tab("/account")
    tab.type("Your name, or your farm's", "Finca Ana")
    tab.click("Change name")
    expect season.bea.open_tab("/").texts(css(".legend li"))[1] == "Finca Ana"
  })
}

test "a single unpicked crate isn't shown as 0% of the crop" with scenarios, test_tabs {
  play(() => {
    season = crowded_season()
    set_capacity(season.planner, 13, 13, 899)
    expect totals(season.ana.open_tab("/"))[1] == "Crates unpicked 1 Under 0.1% of the crop"
  })
}

test "a realistic season adds up" with scenarios, test_tabs {
  play(() => {
    tab = big_season()[0].open_tab("/")
    expect totals(tab) == [
      "Crates expected 80,978 25,278 are yours",
      "Crates unpicked 9,219 11.4% of the crop",
      "Weeks over capacity 4 Out of 26 with a crop",
      "Worst week W23 Jun 7, 2027 3,353 crates unpicked",
    ]

    expect tab.texts(css(".legend li"))[..3]
      == ["Finca Los Pinos (you)", "Berrymar", "Fresas del Condado"]
    expect tab.texts(css(".when b")) == ["Mar", "Apr", "May", "Jun", "Jul", "Aug", "Sep"]
    expect tab.texts(css("[data-week=W14] .when b")) == ["Apr"]
    expect bar(tab, "W17", ".riser") == "bottom: 35%; height: 25%;"
  })
}

test "an empty plan tells each person what to do first" with scenarios, test_tabs {
  play(() => {
    expect joined("ana").open_tab("/").is_visible("Add a block")
    expect signed_in("admin").open_tab("/").is_visible("Invite the growers")
  })
}
