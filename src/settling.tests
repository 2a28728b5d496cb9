import ../share/examples {
  Drawn, at, biscuit, drawn_day, duke, juniper, meadow, orchard, pair, pepper, ride, small_yard,
  turnout, willow,
}
import ./rules/booking_rules

fn lost(yard: Yard, bookings: [Booking], edited: HorseId? = none, start: Int = 0) -> List<Text> {
  losses = settle(yard, bookings, at(start), edited).losses
  losses.map(loss => "{yard.horse_name(loss.horse)} {loss.span.text()}")
}

fn yard_where(id: HorseId, make_edit: fn(edit yard.Horse)) -> Yard {
  var yard = small_yard()
  if edit yard.horses.get(id) is some(horse) { make_edit(edit horse) }
  yard
}

test "a horse that turns out to need company loses just its time alone" {
  yard = yard_where(biscuit, (edit horse) => { horse.needs_company = true })
  expect lost(yard, pair + [turnout(biscuit, orchard, 800, 1600)])
    == ["Biscuit 8am–9am", "Biscuit 3pm–4pm"]
}

test "of two new enemies, the one that was edited stays in, and so does any horse that it leaves alone" {
  yard = yard_where(juniper, (edit horse) => { horse.enemies = [willow] })
  day = pair + [turnout(biscuit, orchard, 900, 1200)]
  expect lost(yard, day, edited: willow) == ["Willow 9am–3pm"]
  expect lost(yard, day, edited: juniper) == ["Juniper 9am–3pm", "Willow 12pm–3pm"]
}

test "a horse that leaves loses its rides too, but keeps its past" {
  yard = yard_where(juniper, (edit horse) => { horse.has_left = true })
  expect lost(yard, pair + [ride(juniper, 1600, 1700)], start: 1200)
    == ["Juniper 12pm–3pm", "Juniper 4pm–5pm", "Willow 12pm–3pm"]
}

test "in a paddock that has shrunk, the last horse in makes room" {
  var yard = small_yard()
  yard.paddocks[orchard] = yard.Paddock { name: "Orchard", capacity: 2 }
  relay = [
    turnout(biscuit, orchard, 1000, 1100),
    turnout(pepper, orchard, 1100, 1600),
    turnout(biscuit, meadow, 1100, 1200),
  ]
  expect lost(yard, pair + relay) == ["Biscuit 10am–11am", "Pepper 11am–4pm"]
}

test "settling keeps the past, adds nothing, and reports all that it takes" (
  drawn: List<Drawn>,
  offset: u8,
) {
  (before, start) = (drawn_day(drawn), at(1200) + offset % 8)
  Settled { bookings, losses } = settle(small_yard(), before, start, none)
  expect booking_rules.agree_until(start, before, bookings)
  expect losses.is_empty() == safety.is_safe(small_yard(), before, start)
  for minute in at(1200)..at(1220) {
    kept = grazers_at(before, minute).filter(grazer => {
      not losses.any(loss => loss.horse == grazer.horse and loss.span.covers(minute))
    })

    expect grazers_at(bookings, minute) == kept
  }
}

test "settling takes a horse's time only where its paddock wasn't safe, and leaves the rest" (
  drawn: List<Drawn>,
) {
  before = drawn_day(drawn)
  problems = safety.problems(small_yard(), before, 0)
  for loss in settle(small_yard(), before, 0, none).losses {
    for minute in loss.span.from..loss.span.to {
      place = grazers_at(before, minute).first_where(it => it.horse == loss.horse)?.paddock
      expect problems.any(it => it.paddock == place and it.span.covers(minute))
    }
  }
}

// The first minute of the stay that a horse is on, found by walking back through the day.
fn arrival(day: [Booking], grazer: Grazer, minute: Int) -> Int {
  var first = minute
  while grazers_at(day, first - 1).has(grazer) { first -= 1 }
  first
}

test "at each minute, a paddock that has shrunk keeps those that have been in it longest" (
  drawn: List<Drawn>,
  offset: u8,
  size: u8,
) {
  var yard = yard_where(duke, (edit horse) => { horse.enemies = [] })
  capacity = Int(size % 3 + 1)
  for id in [orchard, meadow] { yard.paddocks[id] = yard.Paddock { name: "Small", capacity } }
  (before, start) = (drawn_day(drawn), at(1200) + offset % 8)
  after = settle(yard, before, start, none).bookings
  for minute in start..at(1220) {
    for paddock in [orchard, meadow] {
      var herd = grazers_at(before, minute).filter(it => it.paddock == paddock)
      herd.sort_by(it => (arrival(before, it, minute), Int(it.horse)))
      herd.truncate(capacity)
      if herd is [only] and (only.horse == willow or only.horse == pepper) { herd.clear() }
      expect Set.of(grazers_at(after, minute).filter(it => it.paddock == paddock)) == Set.of(herd)
    }
  }
}
