import test_tabs { open_tab }
import server/scenarios { TestClient, anonymous, checkpoint }
import ./account { mailed_code, signed_in }
import ./capacity { set_capacity }
import ./main { play }
import ./people
import ./plan { Season, crowded_season }
import ./reset
import ./roles { Role }
import ./blocks
import ./suggestions

// Returns someone whom the admin has invited, and their account's id.
pub fn invited(name: Str, role: Role = :grower) -> (TestClient, Text) {
  (admin, since) = (signed_in("admin"), checkpoint())
  admin.send(Server.people.invite(name, "{name}@example.com", role))
  anonymous().send(Server.reset.set_password(mailed_code(name, since), "a-password"))
  (signed_in(name), id_of(admin, name))
}

fn id_of(staff: TestClient, name: Str) -> Text {
  everyone = staff.send(Server.people.list())
  copy (everyone.first_where(it => it.email == "{name}@example.com") else panic("not listed")).id
}

test "an admin invites someone as a planner, demotes them, and disables them"
    with scenarios, test_tabs {
  play(() => {
    (office, since) = (signed_in("admin").open_tab("/account"), checkpoint())
    office.click("People")
    office.type("Their name, or their farm's", "ann")
    office.type("Their email", "ann@example.com")
    office.type("Their role", "planner")
    office.click("Invite")
    anonymous().send(Server.reset.set_password(mailed_code("ann", since), "a-password"))

    ann = signed_in("ann")
    expect ann.send(Server.people.list()).size == 2
    office.click("Change ann@example.com")
    office.click("Make grower")
    expect ann.send(Server.people.list()) fails e and e.kind is :forbidden
    office.click("Change ann@example.com")
    office.click("Disable…")
    office.click("Disable")
    expect ann.send(Server.people.list()) fails e and e.kind is :signed_out
  })
}

test "planners can't give a role, or change their equals or an admin" with scenarios {
  play(() => {
    ((ann, _), _) = (invited("ann", :planner), invited("bo", :planner))
    inviting = Server.people.invite("cy", "cy@example.com", :planner)
    expect ann.send(inviting) fails e and e.kind is :forbidden
    for person in ann.send(Server.people.list()) {
      expect ann.send(Server.people.set_disabled(person.id, true)) fails e and e.kind is :forbidden
    }
  })
}

test "an admin can disable another, even the first, but not themselves" with scenarios {
  play(() => {
    ((ann, ann_id), first) = (invited("ann", :admin), signed_in("admin"))
    ann.send(Server.people.set_disabled(id_of(ann, "admin"), true))
    expect first.send(Server.people.list()) fails e and e.kind is :signed_out
    expect ann.send(Server.people.set_disabled(ann_id, true)) fails e and e.kind is :forbidden
  })
}

test "a farm that has left is out of the plan, until it's enabled again" with scenarios {
  play(() => {
    Season { planner, bea, .. } = crowded_season()
    set_capacity(planner, 13, 13, 500)
    planner.send(Server.people.set_disabled(id_of(planner, "ana"), true))
    expect bea.send(Server.plan.outlook()).crop() == 1_200
    expect planner.send(Server.blocks.list()).blocks.map(it => it.farm) == ["bea"]
    expect planner.send(Server.suggestions.advice()).suggestions.is_empty()

    planner.send(Server.people.set_disabled(id_of(planner, "ana"), false))
    expect bea.send(Server.plan.outlook()).crop() == 2_050
  })
}
