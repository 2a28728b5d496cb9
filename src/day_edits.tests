import ../share/booking { Activity }
import ../share/examples {
  Drawn, adding, at, biscuit, drawn_day, during, juniper, meadow, orchard, period_on, ride,
  small_yard, today, turnout,
}
import ../share/plan { Change }
import ./rules/booking_rules

// What the bookings say for one minute, with a ride listed beside the paddock time that it
// overrides.
fn layer(bookings: [Booking], minute: Int) -> Set<(HorseId, Activity)> {
  Set.of(bookings.filter(it => it.span.covers(minute)).map(it => (it.horse, it.activity)))
}

// The plan's meaning, worked out for one minute that's still to come.
fn expected_layer(before: [Booking], plan: Plan, minute: Int) -> Set<(HorseId, Activity)> {
  var bookings = before.filter(it => it != plan.change.removed)
  if plan.change.added is some(added) { bookings.push(added) }
  if plan.favor is some(favor) and favor.spans.any(span => span.covers(minute)) {
    bookings.retain(it => it.horse != favor.horse or it.is_ride())
    if favor.paddock is some(paddock) {
      bookings.push(Booking {
        horse: favor.horse,
        activity: :turnout(paddock),
        span: Span { from: 0, to: 1440 },
      })
    }
  }

  layer(bookings, minute)
}

fn drawn_plan(before: [Booking], removes: u8, added: Drawn?, favors: List<Drawn>) -> Plan? {
  removed = before.get(Int(removes) % (before.size + 1))
  horse = removed?.horse else (try added).booking().horse
  change = Change { horse, removed, added: added.map(it => Booking { ..it.booking(), horse }) }
  helper = favors.first()?.booking() else return Plan { date: today, change }
  favor = Favor.over(favors.map(it => it.booking().span), helper.horse, helper.paddock())
  Plan { date: today, change, favor }
}

test "a plan leaves the past alone, and does just what it says to each minute to come" (
  drawn: List<Drawn>,
  removes: u8,
  added: Drawn?,
  favors: List<Drawn>,
  offset: u8,
) {
  (before, now) = (drawn_day(drawn), StableTime { date: today, minute: at(1200) + offset % 8 })
  plan = drawn_plan(before, removes, added, favors) else return
  after = outcome(small_yard(), before, plan, now) catch _ { return }
  expect booking_rules.agree_until(now.minute, before, after)
  for minute in at(1159)..at(1220) {
    expected = if minute < now.minute {
      layer(before, minute)
    } else {
      expected_layer(before, plan, minute)
    }

    expect layer(after, minute) == expected
  }
}

test "a horse has at most 24 bookings added to a day" {
  (now, yard) = (StableTime { date: today, minute: 0 }, small_yard())
  var day = List<Booking>()
  for minute in 0..24 {
    day = outcome(yard, day, adding(ride(juniper, minute, minute + 1)), now)
  }

  expect outcome(yard, day, adding(ride(juniper, 900, 1000)), now) fails e
    and e.message == "Juniper has too many bookings that day."
}

test "a plan that asks for time within periods is told all of the overlap that's still to come" {
  var yard = small_yard()
  for (from, to) in [(900, 1200), (1100, 1400), (1500, 1600)] {
    yard.periods["{from}"] = period_on(today, :paddock(orchard), from, to)
  }

  yard.periods["rest"] = period_on(today, :horse(juniper), 1300, 1330)
  now = StableTime { date: today, minute: at(930) }
  favor = Favor {
    horse: biscuit,
    paddock: orchard,
    spans: [during(1359, 1400), during(1500, 1700)],
  }

  for (plan, expected) in [
    (
      adding(turnout(biscuit, orchard, 800, 1530), date: today),
      "Orchard is closed, 9:30am–2pm and 3pm–3:30pm.",
    ),
    (
      adding(turnout(juniper, orchard, 1315, 1430), date: today),
      "Orchard is closed, 1:15pm–2pm. Juniper is on stall rest, 1:15pm–1:30pm.",
    ),
    (adding(ride(juniper, 1200, 1301), date: today), "Juniper is on stall rest, 1pm–1:01pm."),
    (
      Plan { ..adding(ride(juniper, 1400, 1700), date: today), favor },
      "Orchard is closed, 1:59pm–2pm and 3pm–4pm.",
    ),
  ] {
    expect outcome(yard, [], plan, now) fails e and e.message == expected
  }

  for booking in [turnout(juniper, orchard, 1400, 1500), turnout(biscuit, meadow, 930, 1600)] {
    expect outcome(yard, [], adding(booking, date: today), now) == [booking]
  }
}
