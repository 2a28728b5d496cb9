import ../share/examples {
  Drawn, adding, at, biscuit, canceling, drawn_day, duke, juniper, meadow, orchard, pair, pepper,
  period_on, ride, small_yard, today, tomorrow, turnout, willow,
}
import ../share/wording
import ../share/yard { Horse, Paddock, PaddockId }
import ./planning

fn situation_of(bookings: [Booking], at_hand: [HorseId] = [], clock: Int = 900) -> Situation {
  now = StableTime { date: today, minute: at(clock) }
  Situation { yard: small_yard(), bookings, now, at_hand }
}

fn offers(situation: Situation, wanted: Plan) -> List<Text> {
  find(situation, wanted).map(plan => {
    if plan.favor is some(favor) { return wording.favor_text(situation.yard, favor) }
    added = plan.change.added else panic("a cancellation can't be moved")
    "{wording.place_text(situation.yard, added)} {added.span.text()}"
  })
}

test "a ride that takes the only companion is offered substitutes, the nearest times, and the barn" {
  // Duke is free too, but he fights with Juniper.
  expect offers(situation_of(pair), adding(ride(juniper, 1000, 1130))) == [
    "Biscuit goes into Orchard for company, 10am–11:30am",
    "Pepper goes into Orchard for company, 10am–11:30am",
    "Ride 7:30am–9am",
    "Ride 3pm–4:30pm",
    "Willow waits in the barn, 10am–11:30am",
  ]
}

test "time within a period is offered the nearest times and the other paddocks, outside any period" {
  var situation = situation_of([])
  situation.yard.periods["1"] = period_on(tomorrow, :paddock(orchard), 1000, 1200)
  wanted = adding(turnout(biscuit, orchard, 900, 1100))
  expect offers(situation, wanted) == ["Orchard 8am–10am", "Orchard 12pm–2pm", "Meadow 9am–11am"]

  situation.yard.periods["2"] = period_on(tomorrow, :horse(biscuit), 930, 1300)
  expect offers(situation, wanted) == ["Orchard 7:30am–9:30am", "Orchard 1pm–3pm"]
}

test "a horse that's resting is no substitute" {
  var situation = situation_of(pair)
  situation.yard.periods["1"] = period_on(tomorrow, :horse(biscuit), 1059, 1200)
  expect offers(situation, adding(ride(juniper, 1000, 1100))).filter(it => it.contains("company"))
    == ["Pepper goes into Orchard for company, 10am–11am"]
}

test "a substitute that needs no asking comes first, and then one that's in the barn" {
  trot = adding(ride(juniper, 1000, 1100))
  expect offers(situation_of(pair, at_hand: [pepper]), trot)[0].starts_with("Pepper")
  expect offers(situation_of(pair + [turnout(biscuit, meadow, 800, 1200)]), trot)[0]
    .starts_with("Pepper")
}

test "a horse that's being ridden, or that another relies on, is no substitute" {
  busy: List<Booking> = each(
    pair + [ride(biscuit, 1059, 1200)],
    pair + [turnout(biscuit, meadow, 900, 1200), turnout(pepper, meadow, 900, 1200)],
  )
  expect not offers(situation_of(busy), adding(ride(juniper, 1000, 1100)))
    .any(it => it.starts_with("Biscuit"))
}

test "a substitute is only asked for the minutes that are uncovered" {
  partly = situation_of(pair + [turnout(biscuit, orchard, 1030, 1100)])
  expect offers(partly, adding(ride(juniper, 1000, 1600)))
    .has("Pepper goes into Orchard for company, 10am–10:30am and 11am–3pm")
}

test "no time that has passed is offered" {
  offered = offers(situation_of(pair, clock: 830), adding(ride(juniper, 1000, 1100), date: today))
  expect offered.filter(it => it.starts_with("Ride")) == ["Ride 3pm–4pm"]
}

// The times offered for an hour's ride, when Willow relies on Juniper between those two.
fn other_times_offered(from: Int, to: Int) -> List<Text> {
  day = [turnout(willow, orchard, from, to), turnout(juniper, orchard, from, to)]
  offers(situation_of(day), adding(ride(juniper, 1200, 1300))).filter(it => it.starts_with("Ride"))
}

test "other times are on the quarter hour, and between 6am and 9pm" {
  expect other_times_offered(700, 2000) == ["Ride 6am–7am", "Ride 8pm–9pm"]
  expect other_times_offered(659, 2001) == []
  expect other_times_offered(929, 1501) == ["Ride 8:15am–9:15am", "Ride 3:15pm–4:15pm"]
}

test "at most three substitutes and two other paddocks are offered" {
  var roomy = situation_of(pair)
  for number in 11..=14 {
    roomy.yard.horses[HorseId(number)] = Horse { name: "Cob {number}", owner_id: "cy" }
    roomy.yard.paddocks[PaddockId(number)] = Paddock { name: "Field {number}" }
  }

  expect offers(roomy, adding(ride(juniper, 1000, 1100))).count(it => it.contains("goes into")) == 3
  expect offers(roomy, adding(turnout(duke, orchard, 1000, 1100)))
      .filter(it => not it.starts_with("Orchard"))
    == ["Meadow 10am–11am", "Field 11 10am–11am"]
}

test "the next substitute takes the place of one whose owner can't answer" {
  var roomy = Situation { ..situation_of(pair), out_of_reach: [biscuit, HorseId(12)] }
  for number in 11..=14 {
    roomy.yard.horses[HorseId(number)] = Horse { name: "Cob {number}", owner_id: "di" }
  }

  expect find(roomy, adding(ride(juniper, 1000, 1100))).filter_map(it => it.favor?.horse)
    == [HorseId(11), HorseId(13), HorseId(14), willow]
}

test "an enemy is offered another time, another paddock, or the part that's free" {
  expect offers(situation_of(pair), adding(turnout(duke, orchard, 1400, 1600)))
    == ["Orchard 7am–9am", "Orchard 3pm–5pm", "Meadow 2pm–4pm", "Duke waits in the barn, 2pm–3pm"]
}

test "staying in the barn isn't offered for all that's left of a booking that has begun" {
  expect offers(situation_of(pair), adding(turnout(duke, orchard, 800, 1200), date: today))
    == ["Orchard 3pm–7pm", "Meadow 8am–12pm"]
}

test "paddock time that a ride would take all of isn't offered" {
  ridden = situation_of(pair + [ride(duke, 1000, 1100)])
  expect offers(ridden, adding(turnout(duke, orchard, 1100, 1200)))
    == ["Orchard 8am–9am", "Orchard 3pm–4pm", "Meadow 11am–12pm"]
  expect not offers(ridden, adding(turnout(duke, orchard, 900, 1200)))
    .any(it => it.contains("barn"))
}

test "canceling the only companion is offered a substitute, or bringing the other in too" {
  expect offers(situation_of(pair), canceling(turnout(juniper, orchard, 900, 1500))) == [
    "Biscuit goes into Orchard for company, 9am–3pm",
    "Pepper goes into Orchard for company, 9am–3pm",
    "Willow waits in the barn, 9am–3pm",
  ]
}

test "a plan that's safe is offered nothing" {
  expect offers(situation_of(pair), adding(ride(willow, 1000, 1100))) == []
}

test "whatever is offered can be saved, and an unsafe ride always has a way out" (
  drawn: List<Drawn>,
  last: Drawn,
) {
  var situation = situation_of([])
  for booking in drawn_day(drawn) {
    situation.bookings = planning.safe_outcome(
      situation.yard,
      situation.bookings,
      adding(booking),
      situation.now,
    ) catch _ {
      continue
    }
  }

  Situation { yard, bookings, now, .. } = situation
  wanted = adding(last.booking())
  offered = find(situation, wanted)
  for plan in offered { _ = planning.safe_outcome(yard, bookings, plan, now) }
  after = day_edits.outcome(yard, bookings, wanted, now) catch _ { return }
  if last.booking().is_ride() { expect offered.is_empty() == safety.is_safe(yard, after, 0) }
}
