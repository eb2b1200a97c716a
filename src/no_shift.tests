// What the screens say when no single shift saves a crate.
import test_tabs { BrowserTab, css }
import server/scenarios { TestClient }
import ../share/block { Block }
import ./helpers/accounts { joined, signed_in }
import ./helpers/planting { add_block, add_fortuna, change_block, planned, set_capacity, w }
import ./helpers/proposing { everyone }
import ./helpers/results { unpicked }
import ./main { play }
import ./suggestions

data TightPlan { planner: TestClient, ana: TestClient, bea: TestClient, cruz: TestClient }

// It's week 9, and the fleet picks 600 crates a week through week 29. Each block has 2 hectares.
//
//     Week                              12   13   14   15   16   17
//     Cruz's, week 10                  200  600  400
//     Bea's, week 11 (11 to 14)             200  600  400
//     Ana's, week 13 (13 to 16)                       200  600  400
//     Unpicked                              200  400
fn tight_plan() -> TightPlan {
  (planner, variety_id) = (signed_in("admin"), add_fortuna())
  (ana, bea, cruz) = (joined("ana"), joined("bea"), joined("cruz"))
  set_capacity(planner, 9, 29, 600)
  _ = add_block(cruz, Block { ..planned("C1", variety_id, 10), hectares: 2 })
  _ = add_block(bea, Block { ..planned("B1", variety_id, 11), hectares: 2, latest: w(14) })
  _ = add_block(ana, Block { ..planned("A1", variety_id, 13), hectares: 2, latest: w(16) })
  TightPlan { planner, ana, bea, cruz }
}

test "nobody is told to find capacity when two shifts together save every crate"
    with scenarios, test_tabs {
  play(() => {
    TightPlan { planner, ana, bea, .. } = tight_plan()
    expect unpicked(planner) == 600
    expect planner.send(Server.suggestions.advice()).suggestions.is_empty()

    tab = planner.open_tab("/")
    expect tab.texts(css(".no-shift :is(b, p)")) == [
      "No single shift would help",
      "Several moves together still might. So might more capacity, or growers allowing more planting weeks.",
    ]
    expect ana.open_tab("/").texts(css(".no-shift :is(b, p)"))
      == ["No single shift of yours would help", "Several moves together still might."]
    tab.click("Proposal")
    tab.click("Draft")
    expect tab.texts(css(".draft .empty")) == [
      "This draft has no moves, since no single shift by those farms would help. Several moves together still might.",
    ]

    change_block(bea, "B1", it => it.week = w(12))
    change_block(ana, "A1", it => it.week = w(14))
    expect planner.open_tab("/").is_visible("Every crate gets picked")
  })
}

// The app only ever tries one block at a time, so that's all that a screen can rule out.
fn check_wording(tab: BrowserTab, is_crop_lost: Bool) {
  screen = tab.texts(css("main")).join(" ").lower_ascii()
  for overstated in ["no shift", "will take", "would take", "none of the other weeks"] {
    expect not screen.contains(overstated)
  }

  rules_out_one = screen.contains("no single shift")
  expect screen.contains("several moves together still might") == rules_out_one
  expect rules_out_one == (is_crop_lost and not screen.contains("none of your blocks can move"))
}

test "no plan or draft rules out more than a single shift, or offers hope with nothing to save"
    with scenarios, test_tabs {
  play(() => {
    TightPlan { planner, ana, bea, cruz } = tight_plan()
    set_capacity(planner, 9, 29, each(0, 600, 1_000))
    is_crop_lost = unpicked(planner) > 0
    for reader in [copy planner, ana, bea, cruz] {
      check_wording(reader.open_tab("/"), is_crop_lost)
    }

    tab = planner.open_tab("/proposal")
    for left_out in everyone {
      tab.click("Draft")
      check_wording(tab, is_crop_lost)
      tab.click(left_out)
    }
  })
}
