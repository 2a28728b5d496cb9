// Sets closures and rests as the page would, and reads them back.
import server/scenarios { TestClient }
import ../../share/clock { StableTime }
import ../../share/examples { at, day }
import ../../share/period { Period, Subject }
import ../../share/wording
import ../../share/yard { HorseId, Note }
import ../bookings
import ../clearing { Proposal }
import ../period_effects { Effects }
import ../periods { Forecast }

// Each end is a day's number and a time on a 24-hour clock.
pub fn lasting(subject: Subject, from: (Int, Int), to: (Int, Int), reason: Note = "") -> Proposal {
  (first, last) = (
    StableTime { date: day(from.0), minute: at(from.1) },
    StableTime { date: day(to.0), minute: at(to.1) },
  )
  Proposal { period: Period { subject, from: first, to: last, reason } }
}

pub fn rest(horse: HorseId, first_day: Int, last_day: Int) -> Proposal {
  lasting(:horse(horse), (first_day, 0), (last_day, 2400))
}

pub fn forecast(person: TestClient, proposal: Proposal) -> Forecast {
  :possible(found) = person.send(Server.periods.preview(proposal)) else panic("it was refused")
  found
}

// Saves it just as it's shown, and returns its id.
pub fn put(person: TestClient, proposal: Proposal) -> Text {
  person.send(Server.periods.set(proposal, forecast(person, proposal).days))
}

// Returns "saved", or else what the person is told.
pub fn try_to_set(person: TestClient, proposal: Proposal, shown: List<Effects> = []) -> Text {
  _ = person.send(Server.periods.set(proposal, shown)) catch refusal { return refusal.message }
  "saved"
}

pub const period_not_shown = "This would change booked time in a way that you haven't been shown. Check the list, and save again."

// The periods on one day's calendar, such as "Orchard is closed, 10am–12pm".
pub fn periods_on(person: TestClient, number: Int) -> List<Text> {
  sheet = person.send(Server.bookings.on(day(number)))
  sheet.yard.periods.values().filter_map(it => {
    "{wording.subject_text(sheet.yard, it.subject)}, {(try it.span_on(sheet.date)).text()}"
  })
}
