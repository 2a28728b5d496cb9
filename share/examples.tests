// The horses, dates, bookings and plans that the tests are written in.
import time
import ./booking { Booking }
import ./clock { Span, StableTime }
import ./period { Period, Subject }
import ./plan { Change, Favor, Plan }
import ./yard { Horse, HorseId, Paddock, PaddockId, Yard }

pub const orchard = PaddockId(1)
pub const meadow = PaddockId(2)

// Each horse has the same owner and temper in every test, until that test changes them.
pub const willow = HorseId(1)   // She's Ann's, and needs company.
pub const juniper = HorseId(2)  // She's Bo's.
pub const duke = HorseId(3)     // He's Di's, and fights with Juniper.
pub const biscuit = HorseId(4)  // He's Cy's.
pub const maple = HorseId(5)    // She's Di's.
pub const pepper = HorseId(6)   // She's Ann's, and needs company. Only `small_yard` has her.

// The yard that scenes begin with. Duke's feud is noted only on him.
pub fn usual_yard() -> Yard {
  var yard = Yard { paddocks: Map(), horses: Map(), periods: Map() }
  yard.paddocks[orchard] = Paddock { name: "Orchard", capacity: 3 }
  yard.paddocks[meadow] = Paddock { name: "Meadow", capacity: 3 }
  yard.horses[willow] = Horse { name: "Willow", owner_id: "ann", needs_company: true }
  yard.horses[juniper] = Horse { name: "Juniper", owner_id: "bo" }
  yard.horses[duke] = Horse { name: "Duke", owner_id: "di", enemies: [juniper] }
  yard.horses[biscuit] = Horse { name: "Biscuit", owner_id: "cy" }
  yard.horses[maple] = Horse { name: "Maple", owner_id: "di" }
  yard
}

// A tighter yard for the tests that need no scene, so that drawn days often go wrong. The Meadow
// holds two, and Pepper is there in place of Maple.
pub fn small_yard() -> Yard {
  var yard = usual_yard()
  yard.paddocks[meadow] = Paddock { name: "Meadow", capacity: 2 }
  _ = yard.horses.swap_remove(maple)
  yard.horses[pepper] = Horse { name: "Pepper", owner_id: "ann", needs_company: true }
  yard
}

// ## Dates and times

pub const today = time.Date { year: 2027, month: 3, day: 1 }
pub const tomorrow = time.Date { year: 2027, month: 3, day: 2 }

// Day 1 is tomorrow.
pub fn day(number: Int) -> time.Date { today.plus_days(number) else panic("that's not far off") }

// Times are written as on a 24-hour clock, so 1330 is half past one.
pub fn at(clock: Int) -> Int { clock / 100 * 60 + clock % 100 }
pub fn during(from: Int, to: Int) -> Span { Span { from: at(from), to: at(to) } }

// ## Bookings, plans and periods

pub fn turnout(horse: HorseId, paddock: PaddockId, from: Int, to: Int) -> Booking {
  Booking { horse, activity: :turnout(paddock), span: during(from, to) }
}

pub fn ride(horse: HorseId, from: Int, to: Int) -> Booking {
  Booking { horse, activity: :ride, span: during(from, to) }
}

// Juniper is Willow's only company.
pub const pair: List<Booking> = [
  turnout(willow, orchard, 900, 1500),
  turnout(juniper, orchard, 900, 1500),
]

pub fn farrier(horse: HorseId, from: Int, to: Int) -> Booking {
  Booking { ..turnout(horse, meadow, from, to), note: "Farrier" }
}

pub fn adding(booking: Booking, date: time.Date = tomorrow) -> Plan {
  Plan { date, change: Change.adding(booking) }
}

pub fn canceling(booking: Booking, date: time.Date = tomorrow) -> Plan {
  Plan { date, change: Change.canceling(booking) }
}

pub fn replacing(removed: Booking, added: Booking, date: time.Date = tomorrow) -> Plan {
  Plan { date, change: Change { horse: removed.horse, removed, added } }
}

// The horse stands in for the whole of the booking that the plan adds or cancels.
pub fn covered_by(horse: HorseId, plan: Plan) -> Plan {
  Plan { ..plan, favor: Favor { horse, paddock: orchard, spans: [plan.change.bookings()[0].span] } }
}

// Juniper is ridden tomorrow from 10 to 11, while another horse stays with Willow.
pub fn ride_covered_by(horse: HorseId) -> Plan {
  covered_by(horse, adding(ride(juniper, 1000, 1100)))
}

pub fn period_on(date: time.Date, subject: Subject, from: Int, to: Int) -> Period {
  Period {
    subject,
    from: StableTime { date, minute: at(from) },
    to: StableTime { date, minute: at(to) },
  }
}

// ## Drawn days

// A generated booking in that stable. Its times are within a few minutes of noon, so that bookings
// often meet, touch or miss by a minute.
pub data Drawn { horse: u8, place: u8, from: u8, length: u8 }

pub fn Drawn.booking(self) -> Booking {
  from = at(1200) + @from % 8
  Booking {
    horse: [willow, juniper, duke, biscuit, pepper][@horse % 5],
    activity: match @place % 4 {
      0 => :ride
      1 => :turnout(meadow)
      else => :turnout(orchard)
    },
    span: Span { from, to: from + @length % 8 + 1 },
  }
}

// Leaves out those that would book a horse twice.
pub fn drawn_day(drawn: [Drawn]) -> List<Booking> {
  var day = List<Booking>()
  for booking in drawn.map(it => it.booking()) {
    if not day.any(other => other.clashes_with(booking)) { day.push(booking) }
  }

  day
}
