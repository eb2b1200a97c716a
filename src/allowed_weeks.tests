// What choosing a planting week does to the weeks that a block allows.
import test_tabs { BrowserTab }
import server/scenarios { TestClient }
import ./blocks { saved_blocks }
import ./calendar { w }
import ./main { play }
import ./proposals { ThreeFarms, three_farms }
import ./suggestions { offers }

fn choose(tab: BrowserTab, field: Str, week: Int) { tab.type(field, "{w(week)}") }

// The form's earliest, planting and latest weeks.
fn shown(tab: BrowserTab) -> (Int, Int, Int) {
  (week_in(tab, "Earliest"), week_in(tab, "Planting week"), week_in(tab, "Latest"))
}

fn week_in(tab: BrowserTab, field: Str) -> Int {
  (tab.value(field).to_int() else panic("no week is chosen")) - w(0)
}

// The same for the grower's saved block of that name.
fn saved(grower: TestClient, name: Str) -> (Int, Int, Int) {
  found = saved_blocks(grower).first_where(it => it.block.name == name) else panic("it isn't saved")
  (found.block.earliest - w(0), found.block.week - w(0), found.block.latest - w(0))
}

test "passing through a week leaves the weeks that a grower last allowed"
    with scenarios, test_tabs {
  play(() => {
    ana = three_farms().ana
    tab = ana.open_tab("/blocks")
    tab.click("Edit A1")
    choose(tab, "Planting week", 10)
    expect shown(tab) == (10, 10, 10)
    choose(tab, "Planting week", 11)
    expect shown(tab) == (11, 11, 14)
    for week in [15, 16, 11] { choose(tab, "Planting week", week) }
    tab.click("Save")
    expect saved(ana, "A1") == (11, 11, 14) and offers(ana)[0].saving == 500

    tab.click("Edit A1")
    choose(tab, "Latest", 12)
    for week in [13, 12] { choose(tab, "Planting week", week) }
    expect shown(tab) == (11, 12, 12)
    choose(tab, "Planting week", 13)
    tab.click("Save")
    expect saved(ana, "A1") == (13, 13, 13)
  })
}
