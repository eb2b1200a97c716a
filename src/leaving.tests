// Disabling an account, and then taking its farm out of the plan.
import calls { Edit, Seen }
import tasks
import test_tabs { css }
import server/scenarios { TestClient, anonymous, kill, move_clock, start }
import ../share/variety { Variety }
import ./account
import ./helpers/accounts {
  account_badges, change_account, disable_and_take_out, id_of, invited, signed_in, take_farm_out,
}
import ./helpers/planting { fortuna, saved_blocks, w }
import ./helpers/results { crop_and_unpicked, offers, take_offer }
import ./helpers/samples { TwoFarms, crowded_season, two_farms }
import ./main { play }
import ./people { Departure }
import ./plan
import ./suggestions
import ./varieties

fn block_names(client: TestClient) -> List<Text> {
  saved_blocks(client).map(it => Text(it.block.name))
}

test "disabling an account locks its owner out, and leaves their crop in the plan"
    with scenarios, test_tabs {
  play(() => {
    TwoFarms { planner, ana, bea, .. } = two_farms()
    views = [copy planner, copy bea]
    outlooks = views.map(it => it.send(Server.plan.outlook()))
    advice = views.map(it => it.send(Server.suggestions.advice()))
    offer = copy offers(bea)[0]
    expect offer.to == w(11) and offer.saving == 200

    tab = planner.open_tab("/people")
    change_account(tab, "ana", "Disable…")
    expect tab.has_text(css("dialog"), "Their crop stays in the plan.")
    tab.click("Disable")
    expect account_badges(tab, "ana") == ["disabled", "grower"]
    expect ana.send(Server.plan.outlook()) fails e and e.kind is :signed_out
    expect anonymous().send(Server.account.sign_in("ana@example.com", "a-password")) fails e
      and e.message == "That account has been disabled."

    expect views.map(it => it.send(Server.plan.outlook())) == outlooks
    expect views.map(it => it.send(Server.suggestions.advice())) == advice
    expect advice[0].suggestions.map(it => it.farm) == ["bea"]
    expect crop_and_unpicked(planner) == (2_400, 400) and block_names(planner) == ["A1", "A2", "B1"]
    take_offer(bea, offer)
    expect crop_and_unpicked(bea) == (2_400, 200)
  })
}

test "a planner still sees a disabled farm's best shift" with scenarios {
  play(() => {
    planner = crowded_season().planner
    before = offers(planner)
    planner.send(Server.people.set_disabled(id_of(planner, "ana"), true))
    expect offers(planner) == before and before.map(it => Text(it.block.name)) == ["North"]
  })
}

test "a farm is taken out after a question, and stays out until its account is enabled"
    with scenarios, test_tabs {
  play(() => {
    TwoFarms { planner, bea, ana_id, .. } = two_farms()
    offer = copy offers(bea)[0]
    planner.send(Server.people.set_disabled(ana_id, true))
    tab = planner.open_tab("/people")
    change_account(tab, "ana", "Take out of the plan…")
    expect tab.has_text(
      css("dialog"),
      "1,800 crates will leave the plan, with 600 of them planted.",
    )
    tab.click("Cancel")
    expect crop_and_unpicked(planner) == (2_400, 400)
    change_account(tab, "ana", "Take out of the plan…")
    tab.click("Take out")

    if each(false, true) {
      kill()
      start([])
      tab.reload()
    }

    expect account_badges(tab, "ana") == ["disabled", "out of the plan", "grower"]
    expect account_badges(tab, "bea") == ["grower"]
    expect crop_and_unpicked(planner) == (600, 0) and block_names(planner) == ["B1"]
    expect offers(bea).is_empty()
    expect take_offer(bea, offer) fails e and e.kind is :invalid

    // A second planner's page may still offer either step.
    planner.send(Server.people.set_disabled(ana_id, true))
    expect take_farm_out(planner, ana_id) fails e and e.message.contains("already out of the plan")
    expect crop_and_unpicked(planner) == (600, 0)

    tab.click("Change ana@example.com")
    expect not tab.is_visible("Take out of the plan…")
    tab.click("Enable")
    expect account_badges(tab, "ana") == ["grower"] and crop_and_unpicked(bea) == (2_400, 400)
    tab.click("Change ana@example.com")
    expect not tab.is_visible("Take out of the plan…")
    tab.click("Disable…")
    tab.click("Disable")
    expect account_badges(tab, "ana") == ["disabled", "grower"]
      and crop_and_unpicked(bea) == (2_400, 400)
  })
}

test "a farm can't be taken out while its account is enabled, or by a grower" with scenarios {
  play(() => {
    TwoFarms { planner, bea, ana_id, .. } = two_farms()
    seen = Seen.of(Departure { farm_id: ana_id, crates: 1_800, planted: 600 })
    expect planner.send(Server.people.take_out(seen)) fails e
      and e.message.contains("while its account is disabled")
    expect crop_and_unpicked(signed_in("ana")) == (2_400, 400)

    planner.send(Server.people.set_disabled(ana_id, true))
    expect bea.send(Server.people.departure(ana_id)) fails e and e.kind is :forbidden
    expect bea.send(Server.people.take_out(seen)) fails e and e.kind is :forbidden
    expect take_farm_out(planner, "nobody") fails e and e.kind is :not_found
    expect crop_and_unpicked(planner) == (2_400, 400)
  })
}

test "only someone who may disable an account can take its farm out" with scenarios {
  play(() => {
    TwoFarms { planner, ana_id, .. } = two_farms()
    (clerk, _) = invited("clerk", :planner)
    planner.send(Server.people.set_role(ana_id, each(:planner, :admin)))
    planner.send(Server.people.set_disabled(ana_id, true))
    expect take_farm_out(clerk, ana_id) fails e and e.kind is :forbidden
    expect crop_and_unpicked(planner) == (2_400, 400)
    take_farm_out(planner, ana_id)
    disable_and_take_out(clerk, "bea")
    expect crop_and_unpicked(planner) == (0, 0)
  })
}

test "the question leaves out the crates of weeks that have passed" with scenarios {
  play(() => {
    TwoFarms { planner, ana_id, .. } = two_farms()
    move_clock(3 * 7 * 24h)
    expect planner.send(Server.people.departure(ana_id))
      == Departure { farm_id: ana_id, crates: 1_700, planted: 500 }

    // B1's week has passed, but only Bea can say that it's planted.
    beas = planner.send(Server.people.departure(id_of(planner, "bea")))
    expect beas.crates == 500 and beas.planted == 0
  })
}

test "a farm isn't taken out if its crates have changed since the question"
    with scenarios, test_tabs {
  play(() => {
    TwoFarms { planner, ana_id, variety_id, .. } = two_farms()
    planner.send(Server.people.set_disabled(ana_id, true))
    tab = planner.open_tab("/people")
    change_account(tab, "ana", "Take out of the plan…")
    richer = Variety { ..fortuna, crates: [1_000] }
    _ = planner.send(Server.varieties.update(variety_id, Edit.of(fortuna, richer)))
    tab.click("Take out")
    expect tab.screen().contains("That farm's crates have changed since you were asked.")
    expect account_badges(tab, "ana") == ["disabled", "grower"]
    change_account(tab, "ana", "Take out of the plan…")
    expect tab.has_text(css("dialog"), "3,000 crates will leave the plan, with 1,000 of them")
  })
}

test "taking a farm out races enabling its account" with scenarios {
  play(() => {
    TwoFarms { planner, ana_id, .. } = two_farms()
    planner.send(Server.people.set_disabled(ana_id, true))
    seen = Seen.of(planner.send(Server.people.departure(ana_id)))
    requests = [
      planner.new_call(Server.people.take_out(seen)),
      planner.new_call(Server.people.set_disabled(ana_id, false)),
    ]

    statuses = simulate(only: [], () => tasks.map(requests, it => it.send().status()))
    expect statuses == [200, 200] or statuses == [400, 200]
    expect crop_and_unpicked(signed_in("ana")) == (2_400, 400)
  })
}
