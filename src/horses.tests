import test_tabs { BrowserTab, css, role }
import server/scenarios { TestClient }
import ../share/examples { biscuit, duke, meadow, orchard, turnout }
import ./bookings
import ./main { play }
import ./people
import ./testing/account_steps { id_of, invited, signed_in }
import ./testing/booking_steps { book, diary }
import ./testing/stables { Stable, month_with_pair, open_stable }
import ./testing/yard_steps { edit_horse_as_shown }

with scenarios

test "a manager adds two horses that fight, and ends the feud from the other side" with test_tabs {
  play(() => {
    (_, _) = (invited("ann"), invited("bo"))
    tab = signed_in("manager").open_tab("/horses")
    expect tab.is_visible("No horses have been listed yet.")
    tab.click("Add a horse")
    tab.type("Name", "Willow")
    tab.type("Owner", "ann")
    tab.click("Panics when alone, and needs company")
    tab.click("Add")

    tab.click("Add a horse")
    tab.type("Name", "Duke")
    tab.type("Owner", "bo")
    tab.type("Fights with", "wil")
    tab.click(role(:option, "Willow"))
    tab.type("Note", "Bites")
    tab.click("Add")
    expect tab.texts(css("tbody td")) == [
      "Duke", "bo", "Fine alone", "Willow", "Bites", "Edit", "Willow", "ann", "Needs company",
      "Duke", "", "Edit",
    ]

    tab.click("Edit Willow")
    tab.click(css(".chip-remove"))
    tab.click("Save")
    expect tab.texts(css("tbody td:nth-child(4)")) == ["", ""]
  })
}

const not_picked = "Pick the horse from the list, or clear this field."

// This is none if no horse has that name.
fn enemies_of(manager: TestClient, name: Str) -> List<Text>? {
  manager.send(Server.horses.list()).first_where(it => it.horse.name == name)?.enemy_names
}

test "an enemy that's typed and not picked stops the save, until it's picked" with test_tabs {
  next_step = each("save", "tab", "note")
  play(() => {
    Stable { manager, cy, .. } = open_stable()
    for horse in [duke, biscuit] { book(manager, turnout(horse, orchard, 900, 1500)) }
    tab = manager.open_tab("/horses")
    tab.click("Edit Biscuit")
    tab.type("Fights with", "Duke")
    if next_step == "tab" { tab.press("tab") }
    if next_step == "note" { tab.click(css("[placeholder^='Rugs']")) }
    tab.click("Save")
    expect tab.texts(css("dialog .field-error")) == [not_picked]
    expect enemies_of(manager, "Biscuit") == some([])
    expect diary(cy, biscuit) == ["Orchard 9am–3pm"]

    tab.press_in("Fights with", "down")
    tab.click(role(:option, "Duke"))
    expect tab.texts(css(".recalls li")) == ["Biscuit Tue Mar 2, 9am–3pm"]
    expect not tab.is_visible(not_picked)
    tab.click("Save and tell the owners")
    expect enemies_of(manager, "Biscuit") == some(["Duke"]) and diary(cy, biscuit) == []
  })
}

test "a second enemy that's half typed stops a horse from being added, until it's cleared"
    with test_tabs {
  play(() => {
    manager = open_stable().manager
    tab = manager.open_tab("/horses")
    tab.click("Add a horse")
    tab.type("Name", "Star")
    tab.type("Owner", "Ann")
    tab.type("Fights with", "Duke")
    tab.click(role(:option, "Duke"))
    tab.type("Fights with", "Jun")
    tab.click("Add")
    expect tab.texts(css("dialog .field-error")) == [not_picked]
    expect enemies_of(manager, "Star") is none

    tab.type("Fights with", "")
    tab.click("Add")
    expect enemies_of(manager, "Star") == some(["Duke"])
  })
}

type Keying =
  | name
  | part
  | nobody
  | spaces
  | clear
  | down
  | pick
  | unpick
  | backspace
  | tab
  | escape
  | leave

type Keyings = List<Keying> where it.size <= 6

fn key_in(tab: BrowserTab, keying: Keying) {
  field = "Fights with"
  is_open = tab.attribute(field, "aria-expanded") == "true"
  match keying {
    :name => tab.type(field, "Duke")
    :part => tab.type(field, " jun")
    :nobody => tab.type(field, "Zed")
    :spaces => tab.type(field, "  ")
    :clear => tab.type(field, "")
    :down | :backspace | :tab => tab.press_in(field, keying.name)
    :unpick => if tab.count(css(".chip-remove")) == 1 { tab.click(css(".chip-remove")) }
    :leave => tab.focus("Name")

    // Otherwise these keys would send the form, or close it.
    :pick => if tab.attribute(field, "aria-activedescendant") is not none {
      tab.press_in(field, "enter")
    }
    :escape => if is_open { tab.press_in(field, "escape") }
  }
}

test "whatever is keyed into the list of enemies, all that it reads is saved, or nothing is" (
  keyings: Keyings,
  is_new: Bool,
) with test_tabs {
  set_time_limit(2m)
  play(() => {
    manager = open_stable().manager
    tab = manager.open_tab("/horses")
    tab.click(if is_new { "Add a horse" } else { "Edit Biscuit" })
    tab.type("Name", "Star")
    tab.type("Owner", "Ann")
    for keying in keyings { key_in(tab, keying) }
    picked = tab.texts(css("dialog .chip")).map(chip => chip.replace(" ×", ""))
    typed = tab.value("Fights with")
    tab.focus("Name")
    tab.click(if is_new { "Add" } else { "Save" })
    if typed.is_blank() {
      expect enemies_of(manager, "Star") == picked.sorted() and tab.count(css("dialog")) == 0
    } else {
      expect enemies_of(manager, "Star") is none
      expect tab.texts(css("dialog .field-error")) == [not_picked]
    }
  })
}

test "a horse needs its own name, a real owner and real enemies" {
  play(() => {
    (manager, (_, ann_id)) = (signed_in("manager"), invited("ann"))
    willow = manager.send(Server.horses.add(Horse { name: "Willow", owner_id: ann_id }))
    for (horse, reason) in [
      (Horse { name: "WILLOW", owner_id: ann_id }, "Another horse has that name"),
      (Horse { name: "Duke", owner_id: "nobody" }, "Choose an owner"),
      (Horse { name: "Duke", owner_id: ann_id, enemies: [HorseId(2)] }, "List each enemy once"),
      (Horse { name: "Duke", owner_id: ann_id, enemies: [willow, willow] }, "List each enemy once"),
    ] {
      expect manager.send(Server.horses.add(horse)) fails e and e.message.contains(reason)
    }
  })
}

test "an owner can't add a horse, or edit even their own" with test_tabs {
  play(() => {
    (ann, ann_id) = invited("ann")
    willow = Horse { name: "Willow", owner_id: ann_id, needs_company: true }
    id = signed_in("manager").send(Server.horses.add(willow))
    tab = ann.open_tab("/horses")
    expect tab.is_visible("Willow")
    expect not tab.is_visible("Edit Willow") and not tab.is_visible("Add a horse")

    calm = Horse { ..willow, needs_company: false }
    expect ann.send(Server.horses.update(id, [], Edit.of(willow, calm))) fails e
      and e.kind is :forbidden
    expect ann.send(Server.horses.add(calm)) fails e and e.kind is :forbidden
  })
}

test "an invitation can't be withdrawn while its horse would be left with no owner" {
  play(() => {
    manager = signed_in("manager")
    manager.send(Server.people.invite("ann", "ann@example.com", :owner))
    ann = manager.send(Server.people.list()).first_where(it => it.is_invited) else never
    _ = manager.send(Server.horses.add(Horse { name: "Willow", owner_id: ann.id }))
    expect manager.send(Server.people.withdraw(ann.id)) fails e
      and e.message == "Give Willow another owner first."
  })
}

test "a horse that has left gives up its name, and comes back under another with no bookings" {
  play(() => {
    Stable { manager, cy, .. } = month_with_pair()
    book(cy, turnout(biscuit, meadow, 1000, 1100))
    _ = edit_horse_as_shown(manager, biscuit, (edit horse) => { horse.has_left = true })
    _ = manager.send(Server.horses.add(Horse { name: "biscuit", owner_id: id_of(manager, "Cy") }))

    away = manager.send(Server.horses.in_yard()).horses.get(biscuit) else never
    back = Horse { ..away, has_left: false }
    expect manager.send(Server.horses.update(biscuit, [], Edit.of(away, back))) fails e
      and e.message == "Another horse has that name. Add something to tell them apart."

    renamed = Horse { ..back, name: "Old Biscuit" }
    expect manager.send(Server.horses.update(biscuit, [], Edit.of(away, renamed))) == renamed
    expect cy.send(Server.bookings.ahead(biscuit)).all(it => it.bookings == [])
  })
}
