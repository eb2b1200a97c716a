// A real season is planted in October and picked until May, so its week numbers start over midway.
// `w` counts from 2027, so w(0) is week 53 of 2026, and w(-11) is its week 42.
import test_tabs { BrowserTab, css }
import server/scenarios { TestClient, move_clock, wait }
import ../share/block { Block }
import ../share/variety { Variety }
import ./helpers/accounts { joined, signed_in }
import ./helpers/planting {
  add_block, add_fortuna, planned, saved_blocks, set_capacity, until_sunday_night, w,
}
import ./helpers/results { bar, downloaded_plan, totals }
import ./main { play }
import ./plan
import ./varieties

// Makes it Monday morning in that week. Call it before anyone signs in.
fn start_in(week: Int) { move_clock(7 * 24h * (week - 9)) }

// It's the week `now`, and the fleet picks 600 crates a week. Returns Ana, whose North may be
// planted up to four weeks later.
//
//     Weeks from now      10   11   12   13   14   15 to 31
//     Ana's North        100  300  500  200
//     Bea's Hill              100  300  500  200
//     Bea's Late                                    50 each
//     Unpicked                     200  100
fn winter_season(now: Int) -> TestClient {
  start_in(now)
  (planner, ana, bea) = (signed_in("admin"), joined("ana"), joined("bea"))
  early = Variety { name: "Early", weeks_to_harvest: 10, crates: [100, 300, 500, 200] }
  late = Variety { name: "Late", weeks_to_harvest: 15, crates: List.filled(17, 50) }
  (early_id, late_id) =
    (planner.send(Server.varieties.add(early)), planner.send(Server.varieties.add(late)))
  set_capacity(planner, now, now + 31, 600)
  _ = add_block(ana, Block { ..planned("North", early_id, now), latest: w(now + 4) })
  _ = add_block(bea, planned("Hill", early_id, now + 1))
  _ = add_block(bea, planned("Late", late_id, now))
  ana
}

test "the chart runs from December to May, with week 53 between 52 and 1"
    with scenarios, test_tabs {
  play(() => {
    tab = winter_season(-11).open_tab("/")
    expect tab.texts(css("hgroup p")) == ["Every farm's crop from this week, W42, onward."]
    expect totals(tab) == [
      "Crates expected 3,050 1,100 are yours",
      "Crates unpicked 300 9.8% of the crop",
      "Weeks over capacity 2 Out of 22 with a crop",
      "Worst week W1 Jan 4, 2027 200 crates unpicked",
    ]

    numbers = tab.texts(css(".when > span"))
    expect numbers.size == 22 and numbers[..4] == ["52", "53", "1", "2"] and numbers[21] == "20"
    expect tab.texts(css(".when b")) == ["Jan ’27", "Feb", "Mar", "Apr", "May"]
    expect tab.texts(css("[data-week=W1] .when b")) == ["Jan ’27"]
    expect bar(tab, "W53", ".farm-0") == "height: 37.5%;"
      and bar(tab, "W53", ".farm-1") == "height: 12.5%;"
    expect bar(tab, "W1", ".over") == "bottom: 75%; height: 25%;" and tab.count(css(".over")) == 2

    tab.click("W53: 400 crates, all picked")
    expect tab.texts(css(".week-detail"))
      == ["W53 Dec 28, 2026 – Jan 3, 2027 Crop 400 Capacity 600 Spare 200 ana (you) 300 bea 100"]
  })
}

test "the table and the spreadsheet keep their weeks in order across New Year"
    with scenarios, test_tabs {
  play(() => {
    // Week 53 comes in 2026 and not in 2027. The first week of 2030 begins in December.
    (now, weeks, mondays) = each(
      (
        -11,
        ["W52", "W53", "W1"],
        [
          ("Dec 21, 2026", "2026-12-21"), ("Dec 28, 2026", "2026-12-28"),
          ("Jan 4, 2027", "2027-01-04"),
        ],
      ),
      (
        41,
        ["W51", "W52", "W1"],
        [
          ("Dec 20, 2027", "2027-12-20"), ("Dec 27, 2027", "2027-12-27"),
          ("Jan 3, 2028", "2028-01-03"),
        ],
      ),
      (
        145,
        ["W51", "W52", "W1"],
        [
          ("Dec 17, 2029", "2029-12-17"), ("Dec 24, 2029", "2029-12-24"),
          ("Dec 31, 2029", "2029-12-31"),
        ],
      ),
    )

    tab = winter_season(now).open_tab("/")
    tab.click("Table")
    rows = tab.texts(css("tbody tr"))
    expect rows[..3] == [
      "{weeks[0]} · {mondays[0].0} 100 600 0 500",
      "{weeks[1]} · {mondays[1].0} 400 600 0 200",
      "{weeks[2]} · {mondays[2].0} 800 600 200 0",
    ]

    expect rows.size == 22 and rows[21].starts_with("W20 · May ")

    lines = downloaded_plan(tab)
    expect lines[1..4] == [
      "{weeks[0]},{mondays[0].1},100,600,0,100,0",
      "{weeks[1]},{mondays[1].1},400,600,0,300,100",
      "{weeks[2]},{mondays[2].1},800,600,200,500,300",
    ]

    expect lines.size == 23 and lines[22].starts_with("W20,")
  })
}

test "an October shift moves a December harvest into January" with scenarios, test_tabs {
  play(() => {
    ana = winter_season(-11)
    tab = ana.open_tab("/")
    expect tab.texts(css(".suggestion")) == [
      "North: plant 3 weeks later W45 · Nov 2, 2026, instead of W42 Saves 300 crates of 300 Move to W45 Preview",
    ]

    tab.click("Move to W45: North")
    expect tab.is_visible("Every crate gets picked")
      and tab.texts(css(".when > span"))[..2] == ["53", "1"]

    tab.visit("/blocks/{saved_blocks(ana)[0].id}")
    tab.click("W42: 300 crates unpicked")
    expect tab.texts(css(".effect dd")) == ["1,100 crates", "W52–W2", "300 (300 more)"]
  })
}

test "a shift across New Year counts week 53, and lapses when its block's week has passed"
    with scenarios, test_tabs {
  play(() => {
    start_in(-1)
    (variety_id, ana) = (add_fortuna(), joined("ana"))
    set_capacity(signed_in("admin"), 3, 9, 300)
    _ = add_block(ana, Block { ..planned("North", variety_id, -1), latest: w(2) })

    wait(until_sunday_night)
    tab = ana.open_tab("/")
    expect tab.texts(css(".suggestion")) == [
      "North: plant 2 weeks later W1 · Jan 4, 2027, instead of W52 Saves 400 crates of 400 Move to W1 Preview",
    ]

    wait(5m)
    expect tab.texts(css("hgroup p")) == ["Every farm's crop from this week, W53, onward."]
    expect tab.is_visible("None of your blocks can move")
  })
}

test "a planner sets the capacity from December into January" with scenarios, test_tabs {
  play(() => {
    start_in(-11)
    tab = signed_in("admin").open_tab("/capacity")
    expect tab.texts(css("option"))[10..13]
      == ["W52 · Dec 21, 2026", "W53 · Dec 28, 2026", "W1 · Jan 4, 2027"]
    tab.type("From", "{w(-1)}")
    tab.type("Through", "{w(2)}")
    tab.type("Crates a week", "700")
    tab.click("Set capacity")
    expect tab.texts(css(".stretches li > div")) == ["W52–W2 Dec 21, 2026 – Jan 17, 2027"]
    outlook = signed_in("admin").send(Server.plan.outlook())
    expect outlook.weeks[9..15].map(load => load.capacity else 0) == [0, 700, 700, 700, 700, 0]
  })
}

// ## Plans that are over a year long, in which a week's number comes round again

// It's week 9. Ana's North is planted in it and may wait a year, and Bea's Hill is larger and does.
// The fleet picks 200 crates a week, and so loses the most in week 12 of 2028.
fn two_seasons() -> TestClient {
  (variety_id, ana, bea) = (add_fortuna(), joined("ana"), joined("bea"))
  set_capacity(signed_in("admin"), 9, 70, 200)
  _ = add_block(ana, Block { ..planned("North", variety_id, 9), latest: w(61) })
  _ = add_block(bea, Block { ..planned("Hill", variety_id, 61), hectares: 2 })
  ana
}

test "next year's weeks aren't mistaken for this year's" with scenarios, test_tabs {
  play(() => {
    tab = two_seasons().open_tab("/")
    expect totals(tab)[3] == "Worst week W12 2028 Mar 20, 2028 400 crates unpicked"
    tab.visit("/blocks")
    expect tab.texts(css("td .planting small")) == ["W9 2027–W9 2028 allowed"]
  })
}

fn are_all_different(names: [Text]) -> Bool { names.size > 52 and Set.of(names).size == names.size }

// The part of each element's attribute that's before the colon.
fn names_in(tab: BrowserTab, items: Str, part: Str, attribute: Str) -> List<Text> {
  List.filled_by(tab.count(css(items)), i => {
    text = tab.attribute(css("{items}:nth-of-type({i + 1}) {part}"), attribute) else ""
    Text(text.cut(':').0)
  })
}

test "no list of weeks gives two of them the same name" with scenarios, test_tabs {
  play(() => {
    ana = two_seasons()
    tab = ana.open_tab(each("/", "/capacity", "/blocks/{saved_blocks(ana)[0].id}"))
    expect are_all_different(names_in(tab, ".plot .week", "input", "aria-label"))
    if tab.address() == "/" {
      // A phone leaves out the date, which follows the dot.
      tab.click("Table")
      weeks = tab.texts(css("tbody tr > :first-child")).map(it => Text(it.cut_text(" ·").0))
      expect are_all_different(weeks)
    } else if tab.address() != "/capacity" {
      expect are_all_different(names_in(tab, ".choices button", "", "aria-label"))
      expect are_all_different(tab.texts(css(".choices button > :first-child")))
    }
  })
}
