import ./examples {
  Drawn, at, biscuit, drawn_day, duke, during, juniper, meadow, orchard, pair, pepper, ride,
  small_yard, turnout, willow,
}
import ./yard { Horse, Paddock }

fn found(bookings: [Booking], start: Int = 0) -> List<(Hazard, Span)> {
  listed = problems(small_yard(), bookings, at(start))
  expect is_safe(small_yard(), bookings, at(start)) == listed.is_empty()
  listed.map(problem => (problem.hazard, problem.span))
}

test "an empty day is safe, and so is a calm horse by itself" {
  expect found([]) == [] and found([turnout(duke, meadow, 0, 2400)]) == []
}

test "a ride leaves a nervous horse alone until its companion is back" {
  expect found(pair) == []
  expect found(pair + [ride(juniper, 1000, 1130)]) == [(:alone(willow), during(1000, 1130))]
  expect found(pair + [ride(willow, 1000, 1130)]) == []
}

test "one minute alone is too long, at either end of the day too" {
  relay: List<Booking> = [turnout(willow, orchard, 0, 2400), turnout(juniper, orchard, 1, 1200)]
  expect found(relay + [turnout(biscuit, orchard, 1201, 2359)]).map(it => it.1)
    == [during(0, 1), during(1200, 1201), during(2359, 2400)]
}

test "a horse in the next paddock is no company, but another nervous one is" {
  alone = turnout(willow, orchard, 900, 1000)
  expect found([alone, turnout(juniper, meadow, 900, 1000)]) == [(:alone(willow), alone.span)]
  expect found([alone, turnout(pepper, orchard, 900, 1000)]) == []
}

test "enemies may follow each other, but not overlap" {
  first = turnout(juniper, meadow, 900, 1000)
  expect found([first, turnout(duke, meadow, 1000, 1100)]) == []
  expect found([first, turnout(duke, meadow, 959, 1100)])
    == [(:enemies(juniper, duke), during(959, 1000))]
}

test "a horse that comes back from a ride can meet an enemy, or find its paddock full" {
  away: List<Booking> = [turnout(juniper, meadow, 900, 1200), ride(juniper, 1000, 1100)]
  expect found(away + [turnout(duke, meadow, 1000, 1110)])
    == [(:enemies(juniper, duke), during(1100, 1110))]
  expect found(away + [turnout(willow, meadow, 1000, 1120), turnout(biscuit, meadow, 1000, 1130)])
    == [(:crowded, during(1100, 1120))]
}

test "a horse can't be its own company, or keep two paddocks company at once" {
  twice = [turnout(willow, orchard, 900, 1000), turnout(willow, orchard, 900, 1000)]
  expect not is_safe(small_yard(), twice, 0)
  both = pair + [turnout(pepper, meadow, 900, 1000), turnout(juniper, meadow, 900, 1000)]
  expect not is_safe(small_yard(), both, 0)
}

test "only what's still to come counts" {
  alone = [turnout(willow, orchard, 900, 1000)]
  expect found(alone, start: 930) == [(:alone(willow), during(930, 1000))]
  expect found(alone, start: 1000) == []
}

test "a horse that has left has no booking to come, and nor has a closed paddock" {
  var yard = small_yard()
  yard.horses[duke] = Horse { name: "Duke", owner_id: "cy", has_left: true }
  yard.paddocks[meadow] = Paddock { name: "Meadow", is_closed: true }
  day: List<Booking> = each(
    [ride(duke, 900, 1000)],
    [turnout(duke, orchard, 900, 1000)],
    [turnout(biscuit, meadow, 900, 1000), ride(biscuit, 900, 1000)],
  )
  expect not is_safe(yard, day, at(959)) and is_safe(yard, day, at(1000))
}

test "a day is unsafe exactly when there's a problem to show" (drawn: List<Drawn>, start: u8) {
  _ = found(drawn_day(drawn), start: 1200 + start % 8)
}
