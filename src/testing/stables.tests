// The stables that scenes begin in. A scene starts on Monday 2027-03-01, just after 9am.
import server/scenarios { TestClient }
import ../../share/examples { adding, biscuit, duke, juniper, orchard, small_yard, turnout, willow }
import ../../share/plan { Plan }
import ../../share/yard { Horse, HorseId, Paddock }
import ../horses
import ../paddocks
import ./account_steps { invited, signed_in }
import ./booking_steps { book, try_plan }
import ./yard_steps { edit_horse }

// Ann owns Willow and Pepper, Bo owns Juniper, and Cy owns Duke and Biscuit.
pub data Stable { manager: TestClient, ann: TestClient, bo: TestClient, cy: TestClient }

pub fn open_stable() -> Stable {
  (manager, yard) = (signed_in("manager"), small_yard())
  ((ann, ann_id), (bo, bo_id), (cy, cy_id)) = (invited("ann"), invited("bo"), invited("cy"))
  for _, paddock in yard.paddocks { _ = manager.send(Server.paddocks.add(paddock)) }
  for _, horse in yard.horses {
    owner_id = match horse.owner_id {
      "ann" => ann_id
      "bo" => bo_id
      else => cy_id
    }

    _ = manager.send(Server.horses.add(Horse { ..horse, owner_id }))
  }

  Stable { manager, ann, bo, cy }
}

// Tomorrow, Juniper is Willow's only companion in the Orchard from 9am to 3pm.
pub fn stable_with_pair() -> Stable {
  stable = open_stable()
  book(stable.bo, turnout(juniper, orchard, 900, 1500))
  book(stable.ann, turnout(willow, orchard, 900, 1500))
  stable
}

// Ann owns Willow, who needs company. Bo owns Juniper, Cy owns Biscuit, and Di owns Duke.
pub data Owners {
  manager: TestClient,
  ann: TestClient,
  bo: TestClient,
  cy: TestClient,
  di: TestClient,
}

// Willow and Juniper are in the Orchard from 8am to 4pm on each of the next 28 days. No horse has
// an enemy.
pub fn four_owners() -> Owners {
  manager = signed_in("manager")
  ((ann, ann_id), (bo, bo_id)) = (invited("Ann"), invited("Bo"))
  ((cy, cy_id), (di, di_id)) = (invited("Cy"), invited("Di"))
  _ = manager.send(Server.paddocks.add(Paddock { name: "Orchard", capacity: 3 }))
  for horse in [
    Horse { name: "Willow", owner_id: ann_id, needs_company: true },
    Horse { name: "Juniper", owner_id: bo_id },
    Horse { name: "Duke", owner_id: di_id },
    Horse { name: "Biscuit", owner_id: cy_id },
  ] {
    _ = manager.send(Server.horses.add(horse))
  }

  for (owner, horse) in [(copy bo, juniper), (copy ann, willow)] {
    plan = Plan { ..adding(turnout(horse, orchard, 800, 1600)), repeat: :month }
    expect try_plan(owner, plan) == "saved"
  }

  Owners { manager, ann, bo, cy, di }
}

pub const maple = HorseId(5)

// The stable of `four_owners`, with the Meadow, which holds three, and Di's second horse, Maple.
// Duke and Juniper fight.
pub fn two_paddocks() -> Owners {
  owners = four_owners()
  manager = owners.manager
  _ = manager.send(Server.paddocks.add(Paddock { name: "Meadow", capacity: 3 }))
  owner_id = manager.send(Server.horses.in_yard()).owner_of(duke) else never
  _ = manager.send(Server.horses.add(Horse { name: "Maple", owner_id }))
  edit_horse(manager, duke, (edit horse) => { horse.enemies = [juniper] })
  owners
}

// The stable of `four_owners`, with Biscuit in the Orchard too, so that Willow has two companions.
pub fn three_together() -> Owners {
  owners = four_owners()
  plan = Plan { ..adding(turnout(biscuit, orchard, 800, 1600)), repeat: :month }
  expect try_plan(owners.cy, plan) == "saved"
  owners
}

pub const usual: List<Text> = ["Orchard 8am–4pm"]
