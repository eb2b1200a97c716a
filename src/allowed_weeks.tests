// What choosing a planting week does to the weeks that a block allows.
import test_tabs { BrowserTab, css }
import server/scenarios { TestClient, move_clock, wait }
import ./helpers/planting { change_block, saved_block, w }
import ./helpers/results { offers }
import ./helpers/samples { ThreeFarms, three_farms }
import ./main { play }

fn choose_week(tab: BrowserTab, field: Str, week: Int) { tab.type(field, "{w(week)}") }

// The form's earliest, planting and latest weeks.
fn shown(tab: BrowserTab) -> (Int, Int, Int) {
  (week_in(tab, "Earliest"), week_in(tab, "Planting week"), week_in(tab, "Latest"))
}

fn week_in(tab: BrowserTab, field: Str) -> Int {
  (tab.value(field).to_int() else panic("no week is chosen")) - w(0)
}

// The same for the grower's saved block of that name.
fn saved(grower: TestClient, name: Str) -> (Int, Int, Int) {
  block = saved_block(grower, name).block
  (block.earliest - w(0), block.week - w(0), block.latest - w(0))
}

test "passing through a week leaves the weeks that a grower last allowed"
    with scenarios, test_tabs {
  play(() => {
    ana = three_farms().ana
    tab = ana.open_tab("/blocks")
    tab.click("Edit A1")
    choose_week(tab, "Planting week", 10)
    expect shown(tab) == (10, 10, 10)
    choose_week(tab, "Planting week", 11)
    expect shown(tab) == (11, 11, 14)
    for week in [15, 16, 11] { choose_week(tab, "Planting week", week) }
    tab.click("Save")
    expect saved(ana, "A1") == (11, 11, 14) and offers(ana)[0].saving == 500

    tab.click("Edit A1")
    choose_week(tab, "Latest", 12)
    for week in [13, 12] { choose_week(tab, "Planting week", week) }
    expect shown(tab) == (11, 12, 12)
    choose_week(tab, "Planting week", 13)
    tab.click("Save")
    expect saved(ana, "A1") == (13, 13, 13)
  })
}

test "each block's form has its own allowed weeks" with scenarios, test_tabs {
  play(() => {
    tab = three_farms().ana.open_tab("/blocks")
    tab.click("Edit A1")
    choose_week(tab, "Latest", 12)
    choose_week(tab, "Planting week", 13)
    tab.click("Blocks")
    tab.click("Edit A2")
    choose_week(tab, "Planting week", 14)
    expect shown(tab) == (14, 14, 14)
    choose_week(tab, "Planting week", 16)
    expect shown(tab) == (15, 16, 18)
    tab.click("Cancel")

    tab.click("Edit A1")
    expect shown(tab) == (13, 13, 13)
    choose_week(tab, "Planting week", 11)
    expect shown(tab) == (11, 11, 12)
  })
}

test "the allowed weeks come back whole, even if the earliest has passed"
    with scenarios, test_tabs {
  play(() => {
    ana = three_farms().ana
    move_clock(21 * 24h)
    tab = ana.open_tab("/blocks")
    tab.click("Edit A1")
    choose_week(tab, "Planting week", 15)
    expect shown(tab) == (15, 15, 15)
    choose_week(tab, "Planting week", 14)
    expect shown(tab) == (11, 14, 14)
    tab.click("Save")
    expect saved(ana, "A1") == (11, 14, 14)
  })
}

type Few = Int where 0 <= it <= 6

type Step =
  | choose(weeks_ahead: Few)
  | set_earliest(weeks_before: Few)
  | set_latest(weeks_after: Few)
  | try_as_planted
  | save_with_no_area
  | save_under_a_taken_name
  | reload

type Steps = List<Step> where it.size <= 8

// `earliest` and `latest` are what the grower last allowed.
data Model { earliest: Int, week: Int, latest: Int }

fn Model.shown(self) -> (Int, Int, Int) {
  if @earliest <= @week <= @latest { (@earliest, @week, @latest) } else { (@week, @week, @week) }
}

fn take_step(edit model: Model, tab: BrowserTab, step: Step, save: Str) {
  (earliest, week, latest) = model.shown()
  match step {
    :choose(ahead) => {
      model.week = 9 + ahead
      choose_week(tab, "Planting week", model.week)
    }
    :set_earliest(before) => {
      if max(9, week - before) == earliest { return }
      model = Model { earliest: max(9, week - before), week, latest }
      choose_week(tab, "Earliest", model.earliest)
    }
    :set_latest(after) => {
      if week + after == latest { return }
      model = Model { earliest, week, latest: week + after }
      choose_week(tab, "Latest", model.latest)
    }
    :try_as_planted => {
      tab.click("It's already planted")
      choose_week(tab, "Planting week", 7)
      tab.click("It's already planted")
      choose_week(tab, "Planting week", week)
    }
    :save_with_no_area => save_in_vain(tab, save, "Hectares", "0")
    :save_under_a_taken_name => save_in_vain(tab, save, "Name", "A2")
    :reload => tab.reload()
  }
}

fn save_in_vain(tab: BrowserTab, save: Str, field: Str, text: Str) {
  was = tab.value(field)
  tab.type(field, text)
  tab.click(save)
  expect tab.count(css(".field-error")) == 1
  tab.type(field, was)
}

fn play_and_compare(is_new: Bool, steps: [Step]) {
  play(() => {
    ThreeFarms { ana, a1, .. } = three_farms()
    tab = ana.open_tab("/blocks/{if is_new { "new" } else { a1.id[..] }}")
    save: Str = if is_new { "Add block" } else { "Save" }
    var model = if is_new {
      Model { earliest: 9, week: 9, latest: 9 }
    } else {
      Model { earliest: 11, week: 11, latest: 14 }
    }

    tab.type("Name", "Top")
    tab.type("Hectares", "1")
    for step in steps {
      take_step(edit model, tab, step, save)
      (earliest, _, latest) = model.shown()
      expect shown(tab) == model.shown()
      expect tab.count(css(".choices button"))
        == if earliest < latest { latest - earliest + 1 } else { 0 }
    }

    tab.click(save)
    expect saved(ana, "Top") == model.shown()
  })
}

test "the form shows and saves what was last allowed, whatever weeks were passed through" (
  is_new: Bool,
  steps: Steps,
) with scenarios, test_tabs {
  set_time_limit(2m)
  play_and_compare(is_new, steps)
}

test "what was last allowed outlasts a refused save and a reload" with scenarios, test_tabs {
  refused = each(Step.save_with_no_area, :save_under_a_taken_name)
  play_and_compare(each(false, true), [
    :choose(2),
    :set_latest(1),
    :choose(5),
    refused,
    :reload,
    :choose(3),
  ])
}

type Absence = reloads | looks_elsewhere | closes_the_tab

test "it lasts as long as the rest of what was entered" with scenarios, test_tabs {
  play(() => {
    ThreeFarms { ana, a1, .. } = three_farms()
    var tab = ana.open_tab("/blocks/{a1.id}")
    latest = each(11, 12)
    choose_week(tab, "Latest", latest)
    choose_week(tab, "Planting week", 13)
    match each(Absence.all) {
      :reloads => tab.reload()
      :looks_elsewhere => {
        tab.click("Blocks")
        tab.click("Edit A1")
      }
      :closes_the_tab => {
        tab.close()
        tab = ana.open_tab("/blocks/{a1.id}")
      }
    }

    expect shown(tab) == (13, 13, 13)
    choose_week(tab, "Planting week", 11)
    expect shown(tab) == (11, 11, latest)
  })
}

test "and no longer, once that's been saved, canceled or discarded" with scenarios, test_tabs {
  play(() => {
    ThreeFarms { ana, a1, .. } = three_farms()
    change_block(ana, "A1", it => it.latest = w(11))
    tab = ana.open_tab("/blocks/{a1.id}")
    choose_week(tab, "Latest", 14)
    choose_week(tab, "Planting week", 16)
    ending = each("Save", "Cancel", "Discard")
    if ending == "Discard" { tab.reload() }
    tab.click(ending)
    if ending != "Discard" { tab.click("Edit A1") }
    choose_week(tab, "Planting week", 12)
    expect shown(tab) == (12, 12, 12)
  })
}

test "the saved weeks are those that another device has saved meanwhile" with scenarios, test_tabs {
  play(() => {
    ThreeFarms { ana, a1, .. } = three_farms()
    tab = ana.open_tab("/blocks/{a1.id}")
    if each(false, true) { choose_week(tab, "Planting week", 16) }
    change_block(ana, "A1", it => it.latest = w(12))
    wait(5s)
    for week in [15, 12] { choose_week(tab, "Planting week", week) }
    expect shown(tab) == (11, 12, 12)
  })
}

test "it outlasts passing through the one week that's saved" with scenarios, test_tabs {
  play(() => {
    ThreeFarms { ana, a1, .. } = three_farms()
    change_block(ana, "A1", it => it.latest = w(11))
    tab = ana.open_tab("/blocks/{a1.id}")
    choose_week(tab, "Planting week", 12)
    choose_week(tab, "Latest", 14)
    choose_week(tab, "Planting week", 11)
    wait(1m)
    choose_week(tab, "Planting week", 12)
    expect shown(tab) == (12, 12, 14)
  })
}

test "it outlasts opening that block, or another, in a second tab" with scenarios, test_tabs {
  play(() => {
    ThreeFarms { ana, a1, a2, .. } = three_farms()
    tab = ana.open_tab("/blocks/{a1.id}")
    choose_week(tab, "Latest", 12)
    choose_week(tab, "Planting week", 13)
    _ = ana.open_tab("/blocks/{each(a1.id, a2.id)}")
    wait(5s)
    choose_week(tab, "Planting week", 12)
    expect shown(tab) == (11, 12, 12)
  })
}
