// The stable that scenes begin in, with more or less booked. A scene starts on Monday 2027-03-01,
// just after 9am.
import server/scenarios { TestClient }
import ../../share/examples { adding, biscuit, juniper, orchard, turnout, usual_yard, willow }
import ../../share/plan { Plan }
import ../../share/yard { Horse, HorseId }
import ../horses
import ../paddocks
import ./account_steps { invited, signed_in }
import ./booking_steps { book, try_plan }

pub data Stable {
  manager: TestClient,
  ann: TestClient,
  bo: TestClient,
  cy: TestClient,
  di: TestClient,
}

// It has the paddocks and the horses of `usual_yard`, and nothing is booked.
pub fn open_stable() -> Stable {
  (manager, yard) = (signed_in("manager"), usual_yard())
  ((ann, ann_id), (bo, bo_id)) = (invited("Ann"), invited("Bo"))
  ((cy, cy_id), (di, di_id)) = (invited("Cy"), invited("Di"))
  for _, paddock in yard.paddocks { _ = manager.send(Server.paddocks.add(paddock)) }
  for _, horse in yard.horses {
    owner_id = match horse.owner_id {
      "ann" => ann_id
      "bo" => bo_id
      "cy" => cy_id
      else => di_id
    }

    _ = manager.send(Server.horses.add(Horse { ..horse, owner_id }))
  }

  Stable { manager, ann, bo, cy, di }
}

// Tomorrow, Juniper is Willow's only companion in the Orchard from 9am to 3pm.
pub fn stable_with_pair() -> Stable {
  stable = open_stable()
  book(stable.bo, turnout(juniper, orchard, 900, 1500))
  book(stable.ann, turnout(willow, orchard, 900, 1500))
  stable
}

// On days 1 to 28, Juniper is Willow's only companion in the Orchard from 8am to 4pm.
pub fn month_with_pair() -> Stable {
  stable = open_stable()
  turn_out_for_a_month(stable.bo, juniper)
  turn_out_for_a_month(stable.ann, willow)
  stable
}

// Biscuit is with the pair too, so Willow has two companions.
pub fn month_with_trio() -> Stable {
  stable = month_with_pair()
  turn_out_for_a_month(stable.cy, biscuit)
  stable
}

fn turn_out_for_a_month(owner: TestClient, horse: HorseId) {
  plan = Plan { ..adding(turnout(horse, orchard, 800, 1600)), repeat: :month }
  expect try_plan(owner, plan) == "saved"
}

// A horse's diary on each day of that month.
pub const usual: List<Text> = ["Orchard 8am–4pm"]
