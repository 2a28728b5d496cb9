// The stable that most scenes begin in, which is the one in share/examples.tests. A scene starts on
// Monday 2027-03-01, just after 9am.
import calls
import time
import server/scenarios { TestClient }
import ../share/booking { Booking }
import ../share/examples { juniper, orchard, small_yard, turnout, willow }
import ../share/plan { Change, Plan }
import ../share/wording
import ../share/yard { Horse, HorseId }
import ./account { signed_in }
import ./bookings
import ./favors { GivenUp }
import ./horses
import ./paddocks
import ./people { invited }
import ./previews

pub const today = time.Date { year: 2027, month: 3, day: 1 }
pub const tomorrow = time.Date { year: 2027, month: 3, day: 2 }

// Ann owns Willow and Pepper, Bo owns Juniper, and Cy owns Duke and Biscuit.
pub data Stable { manager: TestClient, ann: TestClient, bo: TestClient, cy: TestClient }

pub fn open_stable() -> Stable {
  (manager, yard) = (signed_in("manager"), small_yard())
  ((ann, ann_id), (bo, bo_id), (cy, cy_id)) = (invited("ann"), invited("bo"), invited("cy"))
  for _, paddock in yard.paddocks { _ = manager.send(Server.paddocks.add(paddock)) }
  for _, horse in yard.horses {
    owner_id = match horse.owner_id {
      "ann" => ann_id
      "bo" => bo_id
      else => cy_id
    }

    _ = manager.send(Server.horses.add(Horse { ..horse, owner_id }))
  }

  Stable { manager, ann, bo, cy }
}

// Tomorrow, Juniper is Willow's only companion in the Orchard from 9am to 3pm.
pub fn stable_with_pair() -> Stable {
  stable = open_stable()
  book(stable.bo, turnout(juniper, orchard, 900, 1500))
  book(stable.ann, turnout(willow, orchard, 900, 1500))
  stable
}

pub fn adding(booking: Booking, date: time.Date = tomorrow) -> Plan {
  Plan { date, change: Change.adding(booking) }
}

pub fn canceling(booking: Booking, date: time.Date = tomorrow) -> Plan {
  Plan { date, change: Change.canceling(booking) }
}

pub fn replacing(removed: Booking, added: Booking, date: time.Date = tomorrow) -> Plan {
  Plan { date, change: Change { horse: removed.horse, removed, added } }
}

pub fn book(person: TestClient, booking: Booking, date: time.Date = tomorrow) {
  expect try_plan(person, adding(booking, date: date)) == "saved"
}

// Returns "saved", or else what the person is told.
pub fn try_plan(person: TestClient, plan: Plan) -> Text {
  shown = if plan.favor is none { [] } else { given_up_by(person, plan) }
  _ = person.send(Server.bookings.save(plan, shown: shown)) catch refusal { return refusal.message }
  "saved"
}

// The time that the page would list for a plan's favor.
pub fn given_up_by(person: TestClient, plan: Plan) -> List<GivenUp> {
  :possible(outcome) = person.send(Server.previews.of(plan)) else return []
  outcome.given_up
}

// A horse's bookings, earliest first, such as "Orchard 9am–3pm".
pub fn diary(person: TestClient, horse: HorseId, date: time.Date = tomorrow) -> List<Text> {
  sheet = person.send(Server.bookings.on(date))
  theirs =
    sheet.bookings.filter(it => it.horse == horse).sorted_by(it => (it.span.from, it.is_ride()))
  theirs.map(it => "{wording.place_text(sheet.yard, it)} {it.span.text()}")
}

pub fn edit_horse(manager: TestClient, id: HorseId, make_edit: fn(edit Horse)) {
  saved = manager.send(Server.horses.in_yard()).horses.get(id) else panic("no such horse")
  var edited = copy saved
  make_edit(edit edited)
  _ = manager.send(Server.horses.update(id, [], calls.Edit.of(saved, edited)))
}
