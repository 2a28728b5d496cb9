// A stable in which each horse has an owner of its own, so that two people can be asked for a favor
// and a third be left out of it.
import server/scenarios { TestClient }
import ../share/examples { juniper, orchard, turnout, willow }
import ../share/plan { Plan }
import ../share/yard { Horse, Paddock }
import ./account { signed_in }
import ./horses
import ./paddocks
import ./people { invited }
import ./stable { adding, try_plan }

// Ann owns Willow, who needs company. Bo owns Juniper, Cy owns Biscuit, and Di owns Duke.
pub data Owners {
  manager: TestClient,
  ann: TestClient,
  bo: TestClient,
  cy: TestClient,
  di: TestClient,
}

// Willow and Juniper are in the Orchard from 8am to 4pm on each of the next 28 days. No horse has
// an enemy.
pub fn four_owners() -> Owners {
  manager = signed_in("manager")
  ((ann, ann_id), (bo, bo_id)) = (invited("Ann"), invited("Bo"))
  ((cy, cy_id), (di, di_id)) = (invited("Cy"), invited("Di"))
  _ = manager.send(Server.paddocks.add(Paddock { name: "Orchard", capacity: 3 }))
  for horse in [
    Horse { name: "Willow", owner_id: ann_id, needs_company: true },
    Horse { name: "Juniper", owner_id: bo_id },
    Horse { name: "Duke", owner_id: di_id },
    Horse { name: "Biscuit", owner_id: cy_id },
  ] {
    _ = manager.send(Server.horses.add(horse))
  }

  for (owner, horse) in [(copy bo, juniper), (copy ann, willow)] {
    plan = Plan { ..adding(turnout(horse, orchard, 800, 1600)), repeat: :month }
    expect try_plan(owner, plan) == "saved"
  }

  Owners { manager, ann, bo, cy, di }
}
