// Books, asks and answers as the page would, and reads a horse's day back.
import time
import server/scenarios { TestClient }
import ../../share/booking { Booking }
import ../../share/examples { adding, tomorrow }
import ../../share/plan { Plan }
import ../../share/wording
import ../../share/yard { HorseId }
import ../bookings
import ../favor_effects { GivenUp }
import ../previews
import ../requests { Listed }

pub fn book(person: TestClient, booking: Booking, date: time.Date = tomorrow) {
  expect try_plan(person, adding(booking, date: date)) == "saved"
}

// Sends it with the list that the page would show.
pub fn try_plan(person: TestClient, plan: Plan) -> Text {
  try_to_save(person, plan, if plan.favor is none { [] } else { given_up_by(person, plan) })
}

// Returns "saved", or else what the person is told.
pub fn try_to_save(person: TestClient, plan: Plan, shown: List<GivenUp>) -> Text {
  _ = person.send(Server.bookings.save(plan, shown: shown)) catch refusal { return refusal.message }
  "saved"
}

// The time that the page would list for a plan's favor.
pub fn given_up_by(person: TestClient, plan: Plan) -> List<GivenUp> {
  :possible(outcome) = person.send(Server.previews.of(plan)) else return []
  outcome.given_up
}

// A horse's bookings, earliest first, such as "Orchard 9am–3pm".
pub fn diary(person: TestClient, horse: HorseId, date: time.Date = tomorrow) -> List<Text> {
  sheet = person.send(Server.bookings.on(date))
  theirs =
    sheet.bookings.filter(it => it.horse == horse).sorted_by(it => (it.span.from, it.is_ride()))
  theirs.map(it => "{wording.place_text(sheet.yard, it)} {it.span.text()}")
}

// Returns the request's id.
pub fn ask(asker: TestClient, plan: Plan) -> Text {
  asker.send(Server.requests.ask(plan, ""))
  copy (seen_by(asker).first_where(it => it.plan == plan) else panic("it's just been asked")).id
}

pub fn seen_by(person: TestClient) -> List<Listed> { person.send(Server.requests.list()) }

pub fn try_to_agree(person: TestClient, id: Str) -> Text {
  _ = person.send(Server.requests.agree(id)) catch refusal { return refusal.message }
  "saved"
}

pub const gone = "That request has been answered or withdrawn."

pub const favor_not_shown =
  "This would take away paddock time that you haven't been shown. Check the list, and try again."
