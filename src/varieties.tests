import test_tabs { css }
import server/scenarios { anonymous }
import ./account { joined, signed_in }
import ./main { play }

// A hectare gives 100, 300 and 200 crates, from the second week after planting.
pub const fortuna = Variety { name: "Fortuna", weeks_to_harvest: 2, crates: [100, 300, 200] }

test "a grower sees each variety's harvest, in order of their names" with scenarios, test_tabs {
  play(() => {
    (planner, tab) = (signed_in("admin"), joined("ana").open_tab("/"))
    expect tab.is_visible("No varieties yet")
    _ = planner.send(Server.varieties.add(fortuna))
    calinda = Variety { name: "calinda", weeks_to_harvest: 14, crates: [900, 450] }
    _ = planner.send(Server.varieties.add(calinda))
    tab.reload()
    expect tab.texts(css(".variety h2")) == ["calinda", "Fortuna"]
    expect tab.texts(css(".variety dd")) == [
      "1,350 crates", "Weeks 14–15", "900 in week 14", "600 crates", "Weeks 2–4", "300 in week 3",
    ]
  })
}

test "only a planner adds a variety, and a visitor sees none" with scenarios {
  play(() => {
    expect joined("ana").send(Server.varieties.add(fortuna)) fails e and e.kind is :forbidden
    expect anonymous().send(Server.varieties.list()) fails e and e.kind is :signed_out
  })
}

test "a variety needs some crates, and a name of its own" with scenarios {
  play(() => {
    planner = signed_in("admin")
    expect planner.send(Server.varieties.add(Variety { ..fortuna, crates: [0, 0] })) fails e
      and e.message == "Enter some crates for at least one week."
    _ = planner.send(Server.varieties.add(fortuna))
    expect planner.send(Server.varieties.add(Variety { ..fortuna, name: " FORTUNA" })) fails e
      and e.message == "There's already a variety with that name."
  })
}
