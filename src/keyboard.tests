// Whatever the pointer can find out, the keyboard can too.
import test_tabs { BrowserTab, css, role }
import server/scenarios { wait }
import ./helpers/samples { Season, crowded_season }
import ./main { play }

// Presses Tab until the focus is inside `group`, and then each key. Returns the tooltips that show.
fn tips_by_keyboard(tab: BrowserTab, group: Str, keys: [Str]) -> List<Text> {
  for _ in 0..40 {
    if tab.count(css("{group} :focus")) == 0 { tab.press("tab") }
  }

  wait(1s)
  var tips = tab.texts(role(:tooltip))
  for key in keys {
    tab.press(key)
    wait(1s)
    tips += tab.texts(role(:tooltip))
  }

  tips
}

test "a grower reads a variety's weekly crates by keyboard" with scenarios, test_tabs {
  play(() => {
    tab = crowded_season().ana.open_tab("/varieties")
    expect tips_by_keyboard(tab, ".curve", ["right", "end", "home"]) == [
      "2 weeks after planting: 100 crates", "3 weeks after planting: 300 crates",
      "4 weeks after planting: 200 crates", "2 weeks after planting: 100 crates",
    ]
  })
}

test "a grower reads their blocks' weekly crates by keyboard" with scenarios, test_tabs {
  play(() => {
    tab = crowded_season().ana.open_tab("/blocks")
    expect tips_by_keyboard(tab, ".timeline", ["right", "tab", "right", "left"]) == [
      "W9: 150 crates", "W10: 100 crates", "W12: 100 crates", "W13: 300 crates", "W12: 100 crates",
    ]
  })
}

test "on every screen, whatever has a tooltip can take the focus" with scenarios, test_tabs {
  play(() => {
    Season { planner, ana, north, .. } = crowded_season()
    (person, address) = each(
      (copy ana, Text("/")),
      (copy ana, "/blocks"),
      (copy ana, "/blocks/{north.id}"),
      (copy ana, "/varieties"),
      (copy ana, "/account"),
      (copy planner, "/blocks"),
      (copy planner, "/capacity"),
      (copy planner, "/varieties/new"),
      (copy planner, "/people"),
      (copy planner, "/proposal"),
    )

    tab = person.open_tab(address)
    with_tips = "main :is([data-tip], [title])"
    expect tab.count(css("{with_tips}:not(a, button, [tabindex], :has(input))")) == 0
  })
}
