// The usual horses and a few more, with a realistic day to look at with `stet eval` (see
// README.md).
import server/scenarios { TestClient }
import ../../share/booking { Booking }
import ../../share/examples { ride, today, tomorrow, turnout }
import ../../share/yard { Horse, HorseId, Paddock }
import ../horses
import ../paddocks
import ../time_zone
import ./account_steps { invited, signed_in }
import ./booking_steps { book }
import ./period_steps { lasting, put }
import ./stables { Stable }

pub fn busy_stable() -> Stable {
  manager = signed_in("manager")
  manager.send(Server.time_zone.choose("Europe/London"))
  ((ann, ann_id), (bo, bo_id)) = (invited("Annika"), invited("Bonnie"))
  ((cy, cy_id), (di, di_id)) = (invited("Cyrus"), invited("Dinah"))
  orchard = manager.send(Server.paddocks.add(Paddock {
    name: "Orchard",
    capacity: 3,
    note: "Shady, with a shelter",
  }))

  top = manager.send(Server.paddocks.add(Paddock {
    name: "Top Field",
    capacity: 5,
    note: "Good grazing",
  }))

  dry_lot = manager.send(Server.paddocks.add(Paddock { name: "Dry Lot", capacity: 2 }))
  creek =
    manager.send(Server.paddocks.add(Paddock { name: "Creek Side", note: "Muddy after rain" }))

  willow = add(manager, Horse {
    name: "Willow",
    owner_id: ann_id,
    coat: :gray,
    needs_company: true,
    note: "Runs the fence if she's left",
  })

  juniper = add(manager, Horse { name: "Juniper", owner_id: bo_id, coat: :chestnut })
  duke = add(manager, Horse {
    name: "Duke",
    owner_id: di_id,
    coat: :black,
    enemies: [juniper],
    note: "Guards the hay",
  })

  biscuit = add(manager, Horse { name: "Biscuit", owner_id: cy_id, coat: :palomino })
  maple = add(manager, Horse { name: "Maple Sugar", owner_id: di_id, coat: :dun })
  pepper =
    add(manager, Horse { name: "Pepper", owner_id: ann_id, coat: :roan, needs_company: true })
  clover = add(manager, Horse {
    name: "Clover",
    owner_id: bo_id,
    coat: :pinto,
    note: "Grazing muzzle in spring",
  })

  atlas = add(manager, Horse { name: "Atlas", owner_id: cy_id, enemies: [clover] })

  for booking in [
    turnout(juniper, orchard, 900, 1600),
    turnout(willow, orchard, 900, 1500),
    turnout(duke, top, 900, 1700),
    turnout(atlas, top, 930, 1400),
    turnout(pepper, top, 1000, 1630),
    turnout(maple, top, 1200, 1800),
    turnout(clover, dry_lot, 1330, 1730),
    Booking { ..ride(atlas, 1100, 1230), note: "Lesson" },
    ride(maple, 930, 1100),
    Booking { ..ride(biscuit, 1500, 1730), note: "Trail" },
  ] {
    for date in [today, tomorrow] { book(manager, booking, date: date) }
  }

  book(manager, turnout(biscuit, dry_lot, 1500, 1600))
  _ = put(manager, lasting(:paddock(orchard), (1, 1100), (1, 1300), reason: "Mowing"))
  _ = put(manager, lasting(:paddock(creek), (1, 0), (3, 1200), reason: "Flooded"))
  _ = put(manager, lasting(:horse(maple), (1, 1500), (7, 2400), reason: "Sore foot"))

  Stable { manager, ann, bo, cy, di }
}

fn add(manager: TestClient, horse: Horse) -> HorseId { manager.send(Server.horses.add(horse)) }
