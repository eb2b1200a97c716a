// No two accounts are given one name.
import calls { Edit }
import tasks
import test_tabs { BrowserTab, css }
import server/scenarios { checkpoint, consistently, start, stored_rows }
import ./account
import ./helpers/accounts {
  disable_and_take_out, follow_link, id_of, joined, mailed_code, my_name, reserved, signed_in,
  taken, try_name,
}
import ./helpers/samples { TwoFarms, two_farms }
import ./main { play }
import ./people

// The messages that are beside the name's field, and not at the form's end.
fn field_errors(tab: BrowserTab, label: Str) -> List<Text> {
  expect tab.is_focused(label) and tab.attribute(css("form [name=name]"), "aria-invalid") == "true"
  tab.texts(css("fieldset[name=name] .field-error, label:has([name=name]) + .field-error"))
}

test "a grower can't take another account's name, or one that ends in (you)" with scenarios {
  play(() => {
    TwoFarms { planner, bea, .. } = two_farms()
    for name in ["ana", " ANA ", "admin", "\u{a0}ana\t"] { expect try_name(bea, name) == taken }
    for name in ["ana (you)", "Sol (YOU) ", "(You)", "Sol(you)\u{a0}\n"] {
      expect try_name(bea, name) == reserved
    }

    planner.send(Server.people.set_disabled(id_of(planner, "ana"), true))
    expect try_name(bea, "ana") == taken
    disable_and_take_out(planner, "ana")
    expect try_name(bea, "ana") == taken and my_name(bea) == "bea"
    for name in ["Bea", "(you) and me", "aná"] { expect try_name(bea, name) is none }

    // The accent is a character of its own here. Bea's old name is free.
    expect try_name(planner, "ANA\u{301}") == taken
    expect try_name(planner, "bea") is none
  })
}

test "a refused name is explained beside its field" with scenarios, test_tabs {
  play(() => {
    (tab, label) = (two_farms().bea.open_tab("/account"), "Your name, or your farm's")
    (name, message) = each(("Ana", taken), ("ana (you)", reserved))
    tab.type(label, name)
    tab.click("Change name")
    expect field_errors(tab, label) == [message] and tab.value(label) == name
    expect not tab.received_text().contains("ana@example.com")
    tab.type(label, "Sol")
    tab.click("Change name")
    expect tab.is_visible("Your name has been changed.") and not tab.is_visible(message)
  })
}

test "an invitation under a refused name saves nothing, and sends no mail"
    with scenarios, test_tabs {
  play(() => {
    (tab, label) = (two_farms().planner.open_tab("/people"), "Their name, or their farm's")
    (name, message) = each(("Ana", taken), ("Sol (you)", reserved))
    since = checkpoint()
    tab.type(label, name)
    tab.type("Their email", "sol@example.com")
    tab.click("Invite")
    expect field_errors(tab, label) == [message]
    expect consistently(30s, () => since.outgoing_calls("MAIL").is_empty())
    expect signed_in("admin").send(Server.people.list()).size == 3
      and stored_rows("names").size == 3

    tab.type(label, "Sol")
    tab.click("Invite")
    _ = mailed_code("sol", since)
    expect tab.texts(css(".list small")).last() == "sol@example.com"
  })
}

test "an invitation can be sent again, and holds its name until it's withdrawn" with scenarios {
  play(() => {
    TwoFarms { planner, bea, .. } = two_farms()
    for address in ["sol@example.com", "sol@example.com", "SOL@example.com"] {
      since = checkpoint()
      planner.send(Server.people.invite("Sol", address, :grower))
      _ = mailed_code("sol", since)
    }

    expect planner.send(Server.people.invite("Sol", "luna@example.com", :planner)) fails e
      and e.message == taken
    expect try_name(bea, "sol") == taken
    planner.send(Server.people.withdraw(id_of(planner, "sol")))
    expect try_name(bea, "sol") is none
  })
}

test "inviting someone again under a refused name leaves their first link working" with scenarios {
  play(() => {
    (planner, since) = (two_farms().planner, checkpoint())
    planner.send(Server.people.invite("Sol", "sol@example.com", :grower))
    code = mailed_code("sol", since)
    expect planner.send(Server.people.invite("Ana", "sol@example.com", :planner)) fails e
      and e.message == taken
    expect follow_link(code)
    sol = signed_in("sol")
    expect my_name(sol) == "Sol" and not sol.send(Server.account.is_planner())
  })
}

test "a change of name races another, and perhaps an invitation, for one name" with scenarios {
  play(() => {
    (planner, ana, bea) = (signed_in("admin"), joined("ana"), joined("bea"))
    requests = [
      ana.new_call(Server.account.rename(Edit.of("ana", "Norte"))),
      bea.new_call(Server.account.rename(Edit.of("bea", "Norte"))),
      planner.new_call(Server.people.invite("Norte", "cruz@example.com", :grower)),
    ]

    sent = requests[..each(2, 3)]
    statuses = simulate(only: [], () => tasks.map(sent, it => it.send().status()))
    expect statuses.count(it => it == 200) == 1 and statuses.all(it => it == 200 or it == 400)
    expect planner.send(Server.people.list()).map(it => it.name) == match statuses.find(200) {
      some(0) => ["Admin", "Norte", "bea"]
      some(1) => ["Admin", "ana", "Norte"]
      else => ["Admin", "ana", "bea", "Norte"]
    }
  })
}

test "an admin from the server's settings is added even if their name is taken" with scenarios {
  play(() => {
    if each(false, true) {
      expect try_name(signed_in("admin"), "Pia") is none
      expect try_name(joined("ana"), "Admin") is none
    }

    start(["ADMIN_EMAIL=second@example.com"])
    second = signed_in("second")
    expect second.send(Server.people.list()).count(it => it.name == "Admin") == 2
    expect second.send(Server.account.is_admin()) and try_name(second, "ADMIN") is none
  })
}
