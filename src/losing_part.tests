// What a grower is told about a part that loses crates by itself.
import test_tabs { BrowserTab, becomes_true, css }
import server/scenarios
import ./helpers/accounts { disable_and_take_out }
import ./helpers/planting { change_block, planting_weeks, set_capacity }
import ./helpers/proposing { accept_part, decline_part, part_figures, propose, standings }
import ./helpers/results { unpicked }
import ./helpers/samples { ThreeFarms, proposed, three_farms }
import ./main { play }

// Returns the card's warning, or "" if it has none. The question before accepting has to agree.
fn warning_on(tab: BrowserTab) -> Text {
  warning = tab.texts(css(".part .alert")).join("")
  tab.click("Accept…")
  question = tab.texts(css("dialog p")).join("")
  expect question.ends_with("while the proposal is open. {warning}".trim())
  tab.click("Cancel")
  warning
}

const nothing_saved = "Even if every waiting farm accepts, nothing is saved."

test "a grower isn't told to count on a neighbor who has declined" with scenarios, test_tabs {
  play(() => {
    ThreeFarms { ana, bea, .. } = proposed()
    tab = bea.open_tab("/")
    expect part_figures(tab) == ["1,300", "1,400", "400"] and warning_on(ana.open_tab("/")) == ""
    before = warning_on(tab)
    decline_part(ana)
    expect becomes_true(5s, () => part_figures(tab) == ["1,300", "1,400", "1,400"])
    expect warning_on(tab) == "Your part alone loses 100 more crates. {nothing_saved}"
    expect before
      == "Your part alone loses 100 more crates. If every waiting farm accepts, that saves 900 crates."

    tab.click("Accept…")
    tab.click("Accept")
    expect planting_weeks(bea) == [11]
  })
}

test "nor on neighbors who weren't asked" with scenarios, test_tabs {
  play(() => {
    ThreeFarms { planner, ana, .. } = three_farms()
    propose(planner, ["ana"])
    set_capacity(planner, 16, 29, 0)
    tab = ana.open_tab("/")
    expect part_figures(tab) == ["1,900", "2,100", "2,100"]
    expect warning_on(tab) == "Your part alone loses 200 more crates. {nothing_saved}"
  })
}

test "the figures and the warning follow when a farm with no part leaves"
    with scenarios, test_tabs {
  play(() => {
    ThreeFarms { planner, ana, bea, .. } = proposed()
    disable_and_take_out(planner, "cruz")
    expect standings(planner) == [:waiting, :waiting]
    expect part_figures(ana.open_tab("/")) == ["1,000", "400", "400"]
    tab = bea.open_tab("/")
    expect part_figures(tab) == ["1,000", "1,200", "400"]
    expect warning_on(tab)
      == "Your part alone loses 200 more crates. If every waiting farm accepts, that saves 600 crates."
  })
}

type Neighbor = waits | accepts | declines | goes_out_of_date

// With no capacity after week 16, Bea's and Ana's parts together break even if that week picks 100.
test "whatever the neighbor does, the warning says what accepting then comes to"
    with scenarios, test_tabs {
  play(() => {
    ThreeFarms { planner, ana, bea, .. } = proposed()
    if each(none, some(99), some(100), some(101)) is some(crates) {
      set_capacity(planner, 16, 16, crates)
      set_capacity(planner, 17, 29, 0)
    }

    neighbor = each(Neighbor.waits, :accepts, :declines, :goes_out_of_date)
    match neighbor {
      :waits => {}
      :accepts => accept_part(ana)
      :declines => decline_part(ana)
      :goes_out_of_date => change_block(ana, "A2", it => it.name = "Low")
    }

    (warning, before) = (warning_on(bea.open_tab("/")), unpicked(bea))
    accept_part(bea)
    lost_alone = unpicked(bea) - before
    if neighbor is :waits { accept_part(ana) }
    saved = before - unpicked(bea)

    outcome: Text = if saved > 0 {
      "If every waiting farm accepts, that saves {saved.with_noun("crate", "crates")}."
    } else {
      nothing_saved
    }

    expect warning
      == if lost_alone > 0 {
        "Your part alone loses {lost_alone} more crates. {outcome}"
      } else {
        ""
      }
  })
}
