// What's entered in the form for a block or a variety lasts until it's saved or canceled.
import calls { Seen }
import test_tabs { BrowserTab, css }
import server/scenarios { wait }
import ./blocks
import ./helpers/planting { saved_blocks, w }
import ./helpers/samples { Season, crowded_season }
import ./main { play }

table Form    | save: Str     | list: Str {
  new_block   | "Add block"   | "Blocks"
  block       | "Save"        | "Blocks"
  new_variety | "Add variety" | "Varieties"
  variety     | "Save"        | "Varieties"
}

fn open_form(season: Season, form: Form) -> BrowserTab {
  match form {
    :new_block => season.ana.open_tab("/blocks/new")
    :block => season.ana.open_tab("/blocks/{season.north.id}")
    :new_variety => season.planner.open_tab("/varieties/new")
    :variety => season.planner.open_tab("/varieties/{season.north.block.variety_id}")
  }
}

// Uses the form's buttons as well as its fields.
fn fill_in(tab: BrowserTab, form: Form) {
  tab.type("Name", "Another")
  if form is :new_block | :block {
    tab.type("Hectares", "2")
    tab.type("Latest", "{w(15)}")
    tab.click(css(".choices button:last-child"))
  } else {
    tab.type("Weeks from planting to the first crates", "10")
    tab.click("Add a week")
    for week in 10..=13 { tab.type("Week +{week}", "{10 * week}") }
  }
}

fn entries(tab: BrowserTab, form: Form) -> List<Text> {
  if form is :new_block | :block {
    return ["Name", "Hectares", "Planting week", "Earliest", "Latest"].map(it => tab.value(it))
  }

  weeks = tab.texts(css(".weeks label"))
  [tab.value("Name")] + weeks + weeks.map(it => tab.value(it))
}

test "a form is as it was left after a reload, or a look at another screen"
    with scenarios, test_tabs {
  play(() => {
    form = each(Form.all)
    tab = open_form(crowded_season(), form)
    fill_in(tab, form)
    entered = entries(tab, form)
    if each(true, false) {
      tab.reload()
    } else {
      tab.click("Capacity")
      tab.back()
    }

    expect entries(tab, form) == entered
    tab.click(form.save)
    expect tab.address() == "/{form.list.lower_ascii()}" and tab.is_visible("Another")
  })
}

test "nothing comes back once a form has been canceled, or has added its record"
    with scenarios, test_tabs {
  play(() => {
    form = each(Form.all)
    tab = open_form(crowded_season(), form)
    (address, untouched) = (tab.address(), entries(tab, form))
    fill_in(tab, form)
    tab.click(if form is :new_block | :new_variety { each("Cancel", form.save) } else { "Cancel" })
    tab.visit(address)
    expect entries(tab, form)[0] == untouched[0] and not tab.has_text(css("body"), "Another")
  })
}

test "a week that was chosen earlier doesn't move a block that has since been planted"
    with scenarios, test_tabs {
  play(() => {
    Season { ana, north, .. } = crowded_season()
    wait(7 * 24h)
    tab = ana.open_tab("/blocks/{north.id}")
    fill_in(tab, :block)
    tab.click("Capacity")
    ana.send(Server.blocks.set_planted(Seen.of(north), true))
    wait(5s)
    tab.back()
    expect tab.is_disabled("Planting week") and tab.value("Planting week") == "{w(10)}"
    tab.type("Name", "Norte")
    tab.click("Save")
    expect saved_blocks(ana)[0].block.week == w(10) and tab.is_visible("Norte")
  })
}

test "what was typed for a block can still be read once that's been deleted"
    with scenarios, test_tabs {
  play(() => {
    Season { ana, north, .. } = crowded_season()
    tab = ana.open_tab("/blocks/{north.id}")
    tab.type("Name", "Norte")
    ana.send(Server.blocks.delete(Seen.of(north)))
    wait(5s)
    expect tab.has_text(css("main"), "has been deleted") and tab.screen().contains("Norte")
  })
}
