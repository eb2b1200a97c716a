// What becomes of an invitation when its sender is disabled or demoted.
import tasks
import test_tabs { css }
import server/scenarios { anonymous, kill, start, stored_rows }
import ./helpers/accounts {
  account_badges, ask_for_link, change_account, disabled_invitations, follow_link, id_of, invited,
  my_name, send_invitation, signed_in, take_farm_out,
}
import ./main { play }
import ./people
import ./reset
import ./roles { Role }

test "an admin who is disabled can't come back by an invitation to herself" with scenarios {
  play(() => {
    (eva, eva_id) = invited("eva", :admin)
    code = send_invitation(eva, "eva2", :admin)
    signed_in("admin").send(Server.people.set_disabled(eva_id, true))
    expect not follow_link(code)
  })
}

test "a demotion stops just the invitations that their last sender could no longer send"
    with scenarios {
  play(() => {
    ((eva, eva_id), admin) = (invited("eva", :admin), signed_in("admin"))
    for (name, role) in [("ines", Role.planner), ("gil", :grower), ("hugo", :grower)] {
      _ = send_invitation(eva, name, role)
    }

    newer = send_invitation(admin, "hugo", :grower)
    admin.send(Server.people.set_role(eva_id, :planner))
    expect disabled_invitations(admin) == ["ines"]
    admin.send(Server.people.set_role(eva_id, :grower))
    expect disabled_invitations(admin) == ["ines", "gil"] and follow_link(newer)
    admin.send(Server.people.set_role(eva_id, :admin))
    expect disabled_invitations(admin) == ["ines", "gil"]
  })
}

test "an invitation that's been restored outlasts taking its sender's farm out" with scenarios {
  play(() => {
    ((eva, eva_id), admin) = (invited("eva", :admin), signed_in("admin"))
    _ = send_invitation(eva, "gil", :admin)
    admin.send(Server.people.set_disabled(eva_id, true))
    admin.send(Server.people.set_disabled(id_of(admin, "gil"), false))
    take_farm_out(admin, eva_id)
    expect follow_link(send_invitation(admin, "gil", :admin))
    expect stored_rows("invitations").is_empty()
  })
}

test "an invitation that's been raised above its sender stops with either of those behind it"
    with scenarios {
  play(() => {
    ((eva, _), (fran, _)) = (invited("eva", :admin), invited("fran", :planner))
    (admin, code) = (signed_in("admin"), send_invitation(fran, "gil", :grower))
    eva.send(Server.people.set_role(id_of(admin, "gil"), :admin))
    removed = each(none, some("eva"), some("fran"))
    if removed is some(name) {
      admin.send(Server.people.set_disabled(id_of(admin, name), true))
    }

    expect follow_link(code) == (removed is none)
  })
}

test "raising it restores it, so it stops when the admin who did that is demoted" with scenarios {
  play(() => {
    ((eva, eva_id), (fran, fran_id)) = (invited("eva", :admin), invited("fran", :planner))
    (admin, code) = (signed_in("admin"), send_invitation(fran, "gil", :grower))
    eva.send(Server.people.set_role(id_of(admin, "gil"), :admin))
    expect disabled_invitations(admin).is_empty()
    for id in [copy eva_id, fran_id] {
      expect admin.send(Server.people.invitations_at_stake(id)) == ["gil"]
    }

    admin.send(Server.people.set_role(eva_id, :planner))
    expect disabled_invitations(admin) == ["gil"] and not follow_link(code)
  })
}

test "a planner who disables a grower can't stop an admin's invitation by that" with scenarios {
  play(() => {
    ((eva, eva_id), (fran, _)) = (invited("eva", :admin), invited("fran", :planner))
    (admin, _) = (signed_in("admin"), send_invitation(eva, "gil", :admin))
    admin.send(Server.people.set_role(eva_id, :grower))
    admin.send(Server.people.set_disabled(id_of(admin, "gil"), false))
    fran.send(Server.people.set_disabled(eva_id, true))
    expect disabled_invitations(admin).is_empty()
  })
}

test "an invitation that races its sender's removal is refused or stopped" with scenarios {
  play(() => {
    ((eva, eva_id), admin) = (invited("eva", :admin), signed_in("admin"))
    requests = [
      eva.new_call(Server.people.invite("eva2", "eva2@example.com", :admin)),
      each(
        admin.new_call(Server.people.set_disabled(eva_id, true)),
        admin.new_call(Server.people.set_role(eva_id, :planner)),
      ),
    ]

    statuses = simulate(only: [], () => tasks.map(requests, it => it.send().status()))
    expect statuses[0] is 200 | 401 | 403 and statuses[1] == 200
    expect disabled_invitations(admin) == if statuses[0] == 200 { ["eva2"] } else { [] }
    expect ask_for_link("eva2") is none
  })
}

test "a link that races its sender's removal is either accepted or stopped" with scenarios {
  play(() => {
    ((eva, eva_id), admin) = (invited("eva", :admin), signed_in("admin"))
    code = send_invitation(eva, "gil", :grower)
    requests = [
      anonymous().new_call(Server.reset.set_password(code, "a-password")),
      admin.new_call(Server.people.set_disabled(eva_id, true)),
    ]

    statuses = simulate(only: [], () => tasks.map(requests, it => it.send().status()))
    gil = copy admin.send(Server.people.list())[2]
    expect statuses[1] == 200
    expect (gil.is_invited, gil.is_disabled) == (statuses[0] != 200, statuses[0] != 200)
  })
}

// ## Through the page

const about_disabling = "They'll be signed out, and won't be able to sign in until you enable them. Their crop stays in the plan."

test "the question names the invitations that will stop, and they can be enabled and sent again"
    with scenarios, test_tabs {
  play(() => {
    (eva, _) = invited("eva", :admin)
    codes = [send_invitation(eva, "eva2", :admin), send_invitation(eva, "gil", :grower)]
    expect follow_link(send_invitation(eva, "hugo", :grower))
    kill()
    start([])

    admin = signed_in("admin")
    tab = admin.open_tab("/people")
    change_account(tab, "eva", "Disable…")
    expect tab.texts(css("dialog p"))
      == ["{about_disabling} 2 invitations of theirs will be disabled too: eva2, gil."]
    tab.click("Disable")
    expect account_badges(tab, "eva2") == ["invited", "disabled", "admin"]
    expect account_badges(tab, "gil") == ["invited", "disabled", "grower"]
    expect not codes.any(it => follow_link(it))
    expect ask_for_link("eva2") is none and ask_for_link("gil") is none
    expect my_name(signed_in("hugo")) == "hugo"

    change_account(tab, "eva", "Enable")
    expect disabled_invitations(admin) == ["eva2", "gil"]
    change_account(tab, "gil", "Enable")
    expect follow_link(send_invitation(admin, "gil", :grower))
  })
}

test "an invitation that's sent during the question stops too" with scenarios, test_tabs {
  play(() => {
    ((eva, _), tab) = (invited("eva", :admin), signed_in("admin").open_tab("/people"))
    change_account(tab, "eva", "Disable…")
    expect tab.texts(css("dialog p")) == [about_disabling]
    code = send_invitation(eva, "eva2", :admin)
    tab.click("Disable")
    expect account_badges(tab, "eva") == ["disabled", "admin"] and not follow_link(code)
  })
}
