import calls { Seen }
import test_tabs { css }
import server/scenarios { checkpoint, stored_rows }
import ./blocks
import ./helpers/accounts {
  change_account, disable_and_take_out, follow_link, id_of, invited, joined, mailed_code, my_name,
  send_invitation, signed_in, take_farm_out,
}
import ./helpers/planting { set_capacity }
import ./helpers/samples { Season, crowded_season }
import ./main { play }
import ./people
import ./plan
import ./suggestions
import ./varieties

test "an admin invites someone as a planner, demotes them, and disables them"
    with scenarios, test_tabs {
  play(() => {
    (office, since) = (signed_in("admin").open_tab("/account"), checkpoint())
    office.click("People")
    office.type("Their name, or their farm's", "ann")
    office.type("Their email", "ann@example.com")
    office.type("Their role", "planner")
    office.click("Invite")
    expect follow_link(mailed_code("ann", since))

    ann = signed_in("ann")
    expect ann.send(Server.people.list()).size == 2
    change_account(office, "ann", "Make grower")
    expect ann.send(Server.people.list()) fails e and e.kind is :forbidden
    change_account(office, "ann", "Disable…")
    office.click("Disable")
    expect ann.send(Server.people.list()) fails e and e.kind is :signed_out
  })
}

test "planners can't give a role, or change their equals or an admin" with scenarios {
  play(() => {
    ((ann, _), _) = (invited("ann", :planner), invited("bo", :planner))
    inviting = Server.people.invite("cy", "cy@example.com", :planner)
    expect ann.send(inviting) fails e and e.kind is :forbidden
    for person in ann.send(Server.people.list()) {
      expect ann.send(Server.people.set_disabled(person.id, true)) fails e and e.kind is :forbidden
    }
  })
}

test "an admin can disable another, even the first, but not themselves" with scenarios {
  play(() => {
    ((ann, ann_id), first) = (invited("ann", :admin), signed_in("admin"))
    ann.send(Server.people.set_disabled(id_of(ann, "admin"), true))
    expect first.send(Server.people.list()) fails e and e.kind is :signed_out
    expect ann.send(Server.people.set_disabled(ann_id, true)) fails e and e.kind is :forbidden
  })
}

test "a farm that has left is out of the plan, until it's enabled again" with scenarios {
  play(() => {
    Season { planner, bea, .. } = crowded_season()
    set_capacity(planner, 13, 13, 500)
    disable_and_take_out(planner, "ana")
    expect bea.send(Server.plan.outlook()).crop() == 1_200
    expect planner.send(Server.blocks.list()).blocks.map(it => it.farm) == ["bea"]
    expect planner.send(Server.suggestions.advice()).suggestions.is_empty()

    planner.send(Server.people.set_disabled(id_of(planner, "ana"), false))
    expect bea.send(Server.plan.outlook()).crop() == 2_050
  })
}

test "the blocks of a farm that has left can't be reached, but still hold their variety"
    with scenarios {
  play(() => {
    Season { planner, north, .. } = crowded_season()
    for name in ["ana", "bea"] { disable_and_take_out(planner, name) }
    expect planner.send(Server.blocks.to_edit(north.id)) fails e and e.kind is :not_found
    listed = planner.send(Server.varieties.to_edit(north.block.variety_id))
    expect planner.send(Server.varieties.delete(Seen.of(listed))) fails e
      and e.message.contains("3 blocks have it")
  })
}

test "withdrawing an invitation ends its link, and frees its address" with scenarios, test_tabs {
  play(() => {
    planner = signed_in("admin")
    code = send_invitation(planner, "cruz", :grower)
    (id, steps) = (id_of(planner, "cruz"), each(0, 1, 2))
    if steps >= 1 { planner.send(Server.people.set_disabled(id, true)) }
    if steps >= 2 { take_farm_out(planner, id) }

    tab = planner.open_tab("/people")
    change_account(tab, "cruz", "Withdraw invitation")
    expect tab.texts(css(".list small")) == ["admin@example.com"]
    expect stored_rows("names").size == 1 and stored_rows("departed").is_empty()
    expect not follow_link(code)
    expect my_name(joined("cruz")) == "cruz"
  })
}

test "someone who has joined can't be withdrawn, so their farm stays in the plan" with scenarios {
  play(() => {
    (Season { planner, bea, .. }, cruz) = (crowded_season(), joined("cruz"))
    before = bea.send(Server.plan.outlook())
    expect planner.send(Server.people.withdraw(id_of(planner, "ana"))) fails e
      and e.message.contains("Disable them instead")
    expect planner.send(Server.people.withdraw(id_of(planner, "cruz"))) fails e
      and e.code == "in_use"
    expect bea.send(Server.plan.outlook()) == before
    expect my_name(cruz) == "cruz"
  })
}
