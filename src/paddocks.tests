import test_tabs { css }
import server/scenarios
import ./main { play }
import ./testing/account_steps { invited, signed_in }

with scenarios

test "a manager adds a paddock, and then closes it" with test_tabs {
  play(() => {
    tab = signed_in("manager").open_tab("/paddocks")
    expect tab.is_visible("No paddocks have been listed yet.")
    tab.click("Add a paddock")
    tab.type("Name", "Orchard")
    tab.type("Most horses at once", "3")
    tab.type("Note", "Shady")
    tab.click("Add")
    expect tab.texts(css("main li small")) == ["Holds 3 horses · Shady"]

    tab.click("Edit Orchard")
    tab.click("Closed until further notice")
    tab.click("Save")
    expect tab.texts(css("main li .badge")) == ["Closed"]
  })
}

test "two paddocks can't share a name" with test_tabs {
  play(() => {
    manager = signed_in("manager")
    _ = manager.send(Server.paddocks.add(Paddock { name: "Orchard" }))
    tab = manager.open_tab("/paddocks")
    tab.click("Add a paddock")
    tab.type("Name", " orchard")
    tab.click("Add")
    expect tab.is_visible("Another paddock has that name.")
  })
}

test "an owner sees the paddocks, but can't change them" with test_tabs {
  play(() => {
    (ann, orchard) = (invited("ann").0, Paddock { name: "Orchard" })
    id = signed_in("manager").send(Server.paddocks.add(orchard))
    tab = ann.open_tab("/paddocks")
    expect tab.is_visible("Orchard")
    expect not tab.is_visible("Edit Orchard") and not tab.is_visible("Add a paddock")

    meadow = Paddock { name: "Meadow" }
    expect ann.send(Server.paddocks.add(meadow)) fails e and e.kind is :forbidden
    expect ann.send(Server.paddocks.update(id, [], Edit.of(orchard, meadow))) fails e
      and e.kind is :forbidden
  })
}
