// Follows the example in README.md, so change the two together.
import test_tabs { css, open_tab }
import server/scenarios { checkpoint }
import ./helpers/accounts { mailed_code, sign_in_by_form }
import ./helpers/planting { w }
import ./helpers/results { totals }
import ./main { play }

test "the README's example gives the figures that it says" with scenarios, test_tabs {
  play(() => {
    office = open_tab("/")
    sign_in_by_form(office, "admin", "a-password")
    office.click("Varieties")
    office.click("Add a variety")
    office.type("Name", "Fortuna")
    office.type("Weeks from planting to the first crates", "2")
    for _ in 0..5 { office.click("Remove the last week") }
    for i, crates in [100, 300, 200] { office.type("Week +{2 + i}", "{crates}") }
    office.click("Add variety")

    office.click("Capacity")
    office.type("Through", "{w(19)}")
    office.type("Crates a week", "400")
    office.click("Set capacity")

    since = checkpoint()
    office.click("People")
    office.type("Their name, or their farm's", "Ana")
    office.type("Their email", "ana@example.com")
    office.click("Invite")

    tab = open_tab("/reset#{mailed_code("ana", since)}", browser: "private")
    tab.type("Password", "another-password")
    tab.click("Set password")
    tab.click("Sign in with it")
    sign_in_by_form(tab, "ana", "another-password")
    tab.click("Blocks")
    for name in ["North", "South"] {
      tab.click("Add a block")
      tab.type("Name", name)
      tab.type("Hectares", "1")
      if name == "North" { tab.type("Latest", "{w(12)}") }
      tab.click("Add block")
    }

    tab.click("Plan")
    expect totals(tab)[..2]
      == ["Crates expected 1,200 1,200 are yours", "Crates unpicked 200 16.7% of the crop"]
    expect tab.texts(css(".suggestion :is(h3, .saving)"))
      == ["North: plant 2 weeks later", "Saves 200 crates"]
    tab.click("Move to W11: North")
    expect tab.is_visible("Every crate gets picked")
  })
}
