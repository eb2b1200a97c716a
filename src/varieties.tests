import test_tabs { css }
import server/scenarios { anonymous }
import ./helpers/accounts { joined, signed_in }
import ./helpers/planting { fortuna }
import ./main { play }

test "a grower sees each variety's harvest, in order of their names" with scenarios, test_tabs {
  play(() => {
    (planner, tab) = (signed_in("admin"), joined("ana").open_tab("/varieties"))
    expect tab.is_visible("No varieties yet")
    _ = planner.send(Server.varieties.add(fortuna))
    calinda = Variety { name: "calinda", weeks_to_harvest: 14, crates: [900, 450] }
    _ = planner.send(Server.varieties.add(calinda))
    tab.reload()
    expect tab.texts(css(".variety h2")) == ["calinda", "Fortuna"]
    expect tab.texts(css(".variety dd")) == [
      "1,350 crates", "Weeks +14 to +15", "900 in week +14", "600 crates", "Weeks +2 to +4",
      "300 in week +3",
    ]
  })
}

test "only a planner changes a variety, and a visitor sees none" with scenarios, test_tabs {
  play(() => {
    (id, ana) = (signed_in("admin").send(Server.varieties.add(fortuna)), joined("ana"))
    tab = ana.open_tab("/varieties")
    expect not tab.is_visible("Add a variety") and not tab.is_visible("Edit Fortuna")

    other = Variety { ..fortuna, name: "Rociera" }
    seen = Seen.of(ListedVariety { id, variety: fortuna })
    expect ana.send(Server.varieties.add(other)) fails e and e.kind is :forbidden
    expect ana.send(Server.varieties.update(id, Edit.of(fortuna, other))) fails e
      and e.kind is :forbidden
    expect ana.send(Server.varieties.delete(seen)) fails e and e.kind is :forbidden
    expect anonymous().send(Server.varieties.list()) fails e and e.kind is :signed_out
  })
}

test "a variety needs some crates, and a name of its own" with scenarios {
  play(() => {
    planner = signed_in("admin")
    expect planner.send(Server.varieties.add(Variety { ..fortuna, crates: [0, 0] })) fails e
      and e.message == "Enter some crates for at least one week."
    _ = planner.send(Server.varieties.add(fortuna))
    expect planner.send(Server.varieties.add(Variety { ..fortuna, name: " FORTUNA" })) fails e
      and e.message == "There's already a variety with that name."
  })
}

test "a variety can't be changed to have no crates, or another's name" with scenarios {
  play(() => {
    (planner, rociera) = (signed_in("admin"), Variety { ..fortuna, name: "Rociera" })
    _ = planner.send(Server.varieties.add(fortuna))
    id = planner.send(Server.varieties.add(rociera))
    (changed, reason) = each(
      (Variety { ..rociera, crates: [0] }, "Enter some crates"),
      (Variety { ..rociera, name: "fortuna" }, "already a variety with that name"),
    )

    expect planner.send(Server.varieties.update(id, Edit.of(rociera, changed))) fails e
      and e.message.contains(reason)
  })
}

test "a planner adds a variety, corrects it and deletes it" with scenarios, test_tabs {
  play(() => {
    planner = signed_in("admin")
    _ = planner.send(Server.varieties.add(fortuna))
    tab = planner.open_tab("/varieties")
    tab.click("Add a variety")
    tab.type("Name", "Rociera")
    tab.type("Weeks from planting to the first crates", "12")
    tab.click("Add a week")
    for i, crates in ["50", "200", "-1", "25"] { tab.type("Week +{12 + i}", crates) }
    tab.click("Add variety")
    expect tab.is_visible("Enter a whole number from 0 to 50,000.")
    tab.type("Week +14", "100")
    expect tab.is_visible("375 crates per hectare")
    expect tab.attribute(css(".curve > :nth-child(3) .bar"), "style") == "height: 50%;"
    tab.click("Add variety")

    tab.click("Edit Rociera")
    tab.click("Remove the last week")
    tab.click("Save")
    expect planner.send(Server.varieties.list())[1].variety
      == Variety { name: "Rociera", weeks_to_harvest: 12, crates: [50, 200, 100] }

    tab.click("Edit Rociera")
    tab.click("Delete variety")
    tab.click("Delete")
    expect tab.texts(css(".variety h2")) == ["Fortuna"]
  })
}

test "a variety with an added week is still there after a reload" with scenarios, test_tabs {
  play(() => {
    tab = signed_in("admin").open_tab("/varieties/new")
    tab.type("Name", "Rociera")
    tab.click("Add a week")
    tab.type("Week +9", "250")
    tab.reload()
    expect tab.value("Name") == "Rociera" and tab.value("Week +9") == "250"
  })
}

test "a planner whose screen is out of date can't undo another's change" with scenarios {
  play(() => {
    planner = signed_in("admin")
    id = planner.send(Server.varieties.add(fortuna))
    later =
      Server.varieties.update(id, Edit.of(fortuna, Variety { ..fortuna, weeks_to_harvest: 9 }))
    _ = planner.send(Server.varieties.update(id, Edit.of(fortuna, Variety {
      ..fortuna,
      crates: [5],
    })))

    expect planner.send(later) fails e and e.code == "changed_elsewhere"
    expect planner.send(Server.varieties.delete(Seen.of(ListedVariety {
      id,
      variety: fortuna,
    }))) fails e and e.code == "changed_elsewhere"
  })
}
