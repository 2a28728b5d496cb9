import test_tabs { css, role }
import server/scenarios
import ./account { signed_in }
import ./main { play }
import ./people { invited }

with scenarios

test "a manager adds two horses that fight, and ends the feud from the other side" with test_tabs {
  play(() => {
    (_, _) = (invited("ann"), invited("bo"))
    tab = signed_in("manager").open_tab("/horses")
    expect tab.is_visible("No horses have been listed yet.")
    tab.click("Add a horse")
    tab.type("Name", "Willow")
    tab.type("Owner", "ann")
    tab.click("Panics when alone, and needs company")
    tab.click("Add")

    tab.click("Add a horse")
    tab.type("Name", "Duke")
    tab.type("Owner", "bo")
    tab.type("Fights with", "wil")
    tab.click(role(:option, "Willow"))
    tab.type("Note", "Bites")
    tab.click("Add")
    expect tab.texts(css("tbody td")) == [
      "Duke", "bo", "Fine alone", "Willow", "Bites", "Edit", "Willow", "ann", "Needs company",
      "Duke", "", "Edit",
    ]

    tab.click("Edit Willow")
    tab.click(css(".chip-remove"))
    tab.click("Save")
    expect tab.texts(css("tbody td:nth-child(4)")) == ["", ""]
  })
}

test "a horse needs its own name, a real owner and real enemies" {
  play(() => {
    (manager, (_, ann_id)) = (signed_in("manager"), invited("ann"))
    willow = manager.send(Server.horses.add(Horse { name: "Willow", owner_id: ann_id }))
    for (horse, reason) in [
      (Horse { name: "WILLOW", owner_id: ann_id }, "Another horse has that name"),
      (Horse { name: "Duke", owner_id: "nobody" }, "Choose an owner"),
      (Horse { name: "Duke", owner_id: ann_id, enemies: [HorseId(2)] }, "List each enemy once"),
      (Horse { name: "Duke", owner_id: ann_id, enemies: [willow, willow] }, "List each enemy once"),
    ] {
      expect manager.send(Server.horses.add(horse)) fails e and e.message.contains(reason)
    }
  })
}

test "an owner can't add a horse, or edit even their own" with test_tabs {
  play(() => {
    (ann, ann_id) = invited("ann")
    willow = Horse { name: "Willow", owner_id: ann_id, needs_company: true }
    id = signed_in("manager").send(Server.horses.add(willow))
    tab = ann.open_tab("/horses")
    expect tab.is_visible("Willow")
    expect not tab.is_visible("Edit Willow") and not tab.is_visible("Add a horse")

    calm = Horse { ..willow, needs_company: false }
    expect ann.send(Server.horses.update(id, [], Edit.of(willow, calm))) fails e
      and e.kind is :forbidden
    expect ann.send(Server.horses.add(calm)) fails e and e.kind is :forbidden
  })
}

test "an invitation can't be withdrawn while its horse would be left with no owner" {
  play(() => {
    manager = signed_in("manager")
    manager.send(Server.people.invite("ann", "ann@example.com", :owner))
    ann = manager.send(Server.people.list()).first_where(it => it.is_invited) else never
    _ = manager.send(Server.horses.add(Horse { name: "Willow", owner_id: ann.id }))
    expect manager.send(Server.people.withdraw(ann.id)) fails e
      and e.message == "Give Willow another owner first."
  })
}
