// The proofs stop at what the page passes to a preview, so these compare it with the saved plan.
import test_tabs { BrowserTab, css }
import server/scenarios
import ../share/variety { Variety }
import ./helpers/planting { add_block, planned, w }
import ./helpers/samples { Season, crowded_season }
import ./main { play }
import ./varieties

// The figures under the chart, for each week that has a crop. A preview's bars can't be compared,
// since its axis also has to fit the plan as it is.
fn week_details(tab: BrowserTab) -> List<Text> {
  var details = List<Text>()
  for number in tab.texts(css(".when > span")) {
    tab.click(css("[data-week=W{number}] input"))
    details += tab.texts(css(".week-detail")).filter(it => not it.contains("Crop 0 "))
  }

  details
}

test "a form with a new variety, area and week shows the plan that saving it gives"
    with scenarios, test_tabs {
  play(() => {
    Season { planner, ana, north, .. } = crowded_season()
    calinda = Variety { name: "Calinda", weeks_to_harvest: 1, crates: [333, 555] }
    calinda_id = planner.send(Server.varieties.add(calinda))
    tab = ana.open_tab("/blocks/{north.id}")
    tab.type("Variety", calinda_id)
    tab.type("Hectares", "1.5")
    tab.type("Planting week", "{w(13)}")
    previewed = week_details(tab)
    expect previewed[4]
      == "W14 Apr 5, 2027 – Apr 11, 2027 Crop 900 Capacity 600 Unpicked 300 ana (you) 500 bea 400"

    tab.click("Save")
    tab.visit("/")
    expect week_details(tab) == previewed
  })
}

test "a planner's preview of a farm's shift shows the plan that taking it gives"
    with scenarios, test_tabs {
  play(() => {
    Season { planner, bea, north, .. } = crowded_season()
    _ = add_block(bea, Block {
      ..planned("Low", north.block.variety_id, 10),
      hectares: 0.5,
      latest: w(13),
    })

    office = planner.open_tab("/")
    office.click("Preview Low")
    previewed = week_details(office)
    expect previewed[3]
      == "W13 Mar 29, 2027 – Apr 4, 2027 Crop 900 Capacity 600 Unpicked 300 ana 300 bea 600"

    bea.open_tab("/").click("Move to W13: Low")
    office.reload()
    expect week_details(office) == previewed
  })
}
