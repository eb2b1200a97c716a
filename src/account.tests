import test_tabs { css, open_tab }
import server/scenarios { anonymous, checkpoint, consistently }
import ./helpers/accounts { joined, sign_in_by_form, signed_in }
import ./main { play }
import ./people

test "signing in takes the right password, which its owner can change" with scenarios, test_tabs {
  play(() => {
    (_, tab) = (joined("ann"), open_tab("/"))
    sign_in_by_form(tab, "ann", "a-wrong-one")
    expect tab.is_visible("Those details don't match an account.")
    sign_in_by_form(tab, "ann", "a-password")
    tab.visit("/account")
    tab.type("Current password", "a-password")
    tab.type("New password", "another-password")
    tab.click("Change password")
    expect tab.is_visible("Your password has been changed.")
  })
}

test "nobody joins without an invitation" with scenarios, test_tabs {
  play(() => {
    expect open_tab("/").texts(css("button, a")) == ["Sign in", "Forgot your password?"]

    // Earlier versions had a call at this address, which refused everyone.
    since = checkpoint()
    details = `{"name": "dora", "email": "dora@example.com", "password": "a-password"}`
    refusal = anonymous().post("/_calls/account/join", details)
    expect refusal.status() == 400 and refusal.text_at("kind") == "out_of_date"
    expect consistently(30s, () => since.outgoing_calls("MAIL").is_empty())
    expect signed_in("admin").send(Server.people.list()).map(it => it.name) == ["Admin"]
    expect anonymous().send(Server.account.sign_in("dora@example.com", "a-password")) fails _
  })
}
