// These tests break each rule in `State.rules` on purpose. The mutations never do, so nothing else
// would notice if a rule were weakened or removed.
import ../share/examples {
  biscuit, duke, during, juniper, meadow, orchard, pair, period_on, ride, today, tomorrow, turnout,
  willow,
}
import ../share/period { Setter }
import ./testing/states { small_state }

const bos_request = Request {
  date: tomorrow,
  change: Change.adding(ride(juniper, 1000, 1100)),
  favor: Favor { horse: biscuit, paddock: orchard, spans: [during(1000, 1100)] },
  message: "",
}

// It's noon, and Willow and Juniper are out together today and tomorrow. Bo has asked Cy for a
// favor.
fn example_state() -> State {
  var state = small_state()
  for date in [today, tomorrow] { state.days.insert(date, Day { bookings: pair }) }
  state.requests.insert("1", Private("bo", bos_request))
  state
}

// Returns the name of the rule that stops `user_id` from making this edit, or else "allowed".
fn verdict(user_id: Str, make_edit: fn(edit State), before: State = example_state()) -> Text {
  role = if user_id == "manager" { Role.manager } else { Role.owner }
  var after = copy before, tx = saved_state.fake_tx(user_id, today.start_of_day() + 12h, role.rank)
  make_edit(edit after)
  saved_state.run_rules(before, after, edit tx)
  if tx.broken_rule is some(broken) { "{broken.text()}" } else { "allowed" }
}

fn verdict_on_day(user_id: Str, bookings: List<Booking>, date: time.Date = tomorrow) -> Text {
  verdict(user_id, state => state.days.put(date, Day { bookings }))
}

test "only a manager can set someone else's name" {
  expect verdict(each("ann", "manager"), state => state.names.put("ann", "Ann")) == "allowed"
  expect verdict("bo", state => state.names.put("ann", "Ann")).contains("someone else's name")
}

test "nobody is given another person's name" {
  var before = example_state()
  for (id, name) in [("ann", "Ann"), ("bo", "Bo"), ("cy", "Bo")] { before.names.put(id, name) }
  for (user_id, id) in [("bo", "bo"), ("manager", "bo"), ("manager", "di")] {
    expect verdict(user_id, state => state.names.put(id, " ANN"), before: before)
      .contains("another person's name")
    expect verdict(user_id, state => state.names.put(id, "Ann B"), before: before) == "allowed"
  }

  expect verdict("bo", state => state.names.put("bo", "BO"), before: before) == "allowed"
}

test "only a manager can change the yard" {
  part = each("paddock", "horse", "zone")
  for (user_id, expected) in [("di", "change the yard"), ("manager", "allowed")] {
    outcome = verdict(user_id, state => match part {
      "paddock" => state.paddocks.put(meadow, Paddock { name: "Lawn" })
      "horse" => state.horses.put(duke, Horse { name: "Duke", owner_id: "di" })
      else => state.zone = "Europe/London"
    })

    expect outcome.contains(expected)
  }
}

fn evening(subject: period.Subject, set_by: Setter) -> Period {
  Period { ..period_on(tomorrow, subject, 1700, 1900), set_by }
}

test "an owner can add, shorten or remove only an owner's rest, of a horse of their own" {
  subject = each(period.Subject.horse(duke), :horse(juniper), :paddock(meadow))
  set_by = each(Setter.all)
  saved = evening(subject, set_by)
  shorter = Period { ..saved, to: StableTime { date: tomorrow, minute: 18 * 60 } }
  var before = example_state()
  before.periods.put("1", saved)
  expected = if subject == :horse(duke) and set_by is :owner { "allowed" } else { "of their own" }
  expect verdict("di", state => state.periods.put("1", saved)).contains(expected)
  for (user_id, outcome) in [("di", expected), ("manager", "allowed")] {
    expect verdict(user_id, state => state.periods.put("1", shorter), before: before)
      .contains(outcome)
    expect verdict(user_id, state => state.periods.remove("1"), before: before).contains(outcome)
  }
}

test "a period keeps the role of whoever set it" {
  (order, owners) = (evening(:horse(duke), :manager), evening(:horse(duke), :owner))
  expect verdict("manager", state => state.periods.put("1", order)) == "allowed"
  expect verdict("manager", state => state.periods.put("1", owners)).contains("whoever set it")

  var before = example_state()
  before.periods.put("1", order)
  for (user_id, expected) in [("manager", "whoever set it"), ("di", "of their own")] {
    expect verdict(user_id, state => state.periods.put("1", owners), before: before)
      .contains(expected)
  }
}

test "a day that changes is left safe" {
  unsafe_booking = each(ride(juniper, 1000, 1001), turnout(duke, orchard, 1459, 1600))
  expect verdict_on_day("manager", pair + [unsafe_booking]).contains("left safe")
  expect verdict_on_day("manager", pair + [ride(willow, 1000, 1100)]) == "allowed"
}

test "a change to the yard leaves every day to come safe" {
  feuding = Horse { name: "Willow", owner_id: "ann", enemies: [juniper] }
  small = Paddock { name: "Orchard", capacity: 1 }
  expect verdict("manager", state => state.horses.put(willow, feuding))
    .contains("every day to come")
  expect verdict("manager", state => state.paddocks.put(orchard, small))
    .contains("every day to come")

  // With tomorrow put right, there's still this afternoon.
  expect verdict("manager", state => {
    state.horses.put(willow, feuding)
    state.days.remove(tomorrow)
  }).contains("every day to come")
}

test "a horse that has left can't keep its bookings, or be given new ones" {
  expect verdict("manager", state => {
    state.horses.put(willow, Horse { name: "Willow", owner_id: "ann", has_left: true })
  }).contains("every day to come")

  for (booked, expected) in [(biscuit, "left safe"), (duke, "allowed")] {
    expect verdict("manager", state => {
      state.horses.put(biscuit, Horse { name: "Biscuit", owner_id: "cy", has_left: true })
      state.days.put(tomorrow, Day { bookings: pair + [ride(booked, 1000, 1100)] })
    }).contains(expected)
  }
}

test "a period can't be put over booked time" {
  subject = each(period.Subject.paddock(orchard), :horse(juniper))
  for (from, expected) in [(1459, "closure or a rest"), (1500, "allowed")] {
    expect verdict(
      "manager",
      state => state.periods.put("1", period_on(tomorrow, subject, from, 1600)),
    ).contains(expected)
  }
}

test "time can't be booked within a period" {
  var before = example_state()
  before.periods.put("1", period_on(tomorrow, each(:paddock(meadow), :horse(duke)), 900, 1000))
  for (from, expected) in [(959, "closure or a rest"), (1000, "allowed")] {
    day = Day { bookings: pair + [turnout(duke, meadow, from, 1100)] }
    expect verdict("manager", state => state.days.put(tomorrow, day), before: before)
      .contains(expected)
  }
}

test "only its owner or a manager can change a horse's bookings" {
  changed: List<Booking> =
    each(pair + [ride(willow, 1000, 1100)], pair.filter(it => it.horse != willow))
  expect verdict_on_day(each("ann", "manager"), changed) == "allowed"
  expect verdict_on_day(each("bo", ""), changed).contains("only its owner")
  expect verdict("bo", state => state.days.remove(tomorrow)).contains("only its owner")
}

test "nobody can change what has already happened" {
  expect verdict_on_day("manager", pair + [ride(biscuit, 1200, 1300)], date: today) == "allowed"
  rewritten: List<Booking> =
    each(pair + [ride(biscuit, 1159, 1300)], pair.filter(it => it.horse != willow))
  expect verdict_on_day("manager", rewritten, date: today).contains("already happened")
}

test "a booking that's over keeps its note, and isn't joined to the next" {
  over = Booking { ..ride(biscuit, 1100, 1200), note: "Lesson" }
  kept = [over, ride(biscuit, 1200, 1300)]
  rewritten = each(Booking { ..over, note: "Hack" }, Booking { ..over, span: during(1100, 1300) })
  expect booking_rules.agree_until(12 * 60, [over], kept)
  expect not booking_rules.agree_until(12 * 60, [over], [rewritten])
}

test "a change of time zone can't make booked time pass, or bring it round again" {
  crossing = each("Europe/Berlin", "Atlantic/Azores", "Pacific/Kiritimati")
  expect verdict("manager", state => state.zone = crossing).contains("across booked time")
  expect verdict("manager", state => state.zone = "Europe/London") == "allowed"

  // It's no better to remove what it crosses in the same change.
  expect verdict("manager", state => {
    state.zone = "America/New_York"
    state.days.remove(today)
  }).contains("across booked time")
}

test "nobody can change the part of a period that has passed, even by changing the time zone" {
  rest = period_on(today, :horse(duke), 1100, 1400)
  var before = State {}
  before.periods.put("1", rest)
  lifted = period_on(today, :horse(duke), 1100, 1200)
  expect verdict("manager", state => state.periods.put("1", lifted), before: before) == "allowed"
  expect verdict("manager", state => state.zone = "Europe/London", before: before) == "allowed"

  rewrite = each("remove", "shorten", "add", "reword", "reassign", "back", "forward")
  expect verdict(
    "manager",
    state => match rewrite {
      "remove" => state.periods.remove("1")
      "shorten" => state.periods.put("1", period_on(today, :horse(duke), 1100, 1159))
      "add" => state.periods.put("2", period_on(today, :horse(duke), 1159, 1400))
      "reword" => state.periods.put("1", Period { ..rest, reason: "Lame" })
      "reassign" => state.periods.put("1", Period { ..rest, subject: :horse(biscuit) })
      "back" => state.zone = "America/New_York"
      else => state.zone = "Europe/Berlin"
    },
    before: before,
  ).contains("period that has passed")
}

// Returns the verdict on answering Bo's request by booking a ride for Juniper, and Biscuit's cover.
fn verdict_on_answer(user_id: Str, ride_ends: Int = 1100, date: time.Date = tomorrow) -> Text {
  cover = Booking { ..turnout(biscuit, orchard, 1000, 1100), note: "For company" }
  verdict(user_id, state => {
    state.requests.remove("1")
    state.days.put(date, Day { bookings: pair + [ride(juniper, 1000, ride_ends), cover] })
  })
}

test "another owner can save a horse's booking only just as its owner asked" {
  expect verdict_on_answer("cy") == "allowed"
  expect verdict_on_answer(each("ann", "bo")).contains("only its owner")
  expect verdict_on_answer("cy", ride_ends: 1030).contains("only its owner")
  expect verdict_on_answer("cy", date: today).contains("only its owner")
}

test "a request is made in one's own name, and never edited" {
  expect verdict("bo", state => state.requests.put("2", Private("bo", bos_request))) == "allowed"
  expect verdict("cy", state => state.requests.put("2", Private("bo", bos_request)))
    .contains("own name")
  edited = Request { ..bos_request, date: today }
  expect verdict("bo", state => state.requests.put("1", Private("bo", edited)))
    .contains("never edited")
}

test "an impossible request never comes back" {
  var before = example_state()
  before.days.put(tomorrow, Day {
    bookings: pair + [ride(juniper, 1030, 1130), turnout(biscuit, orchard, 900, 1500)],
  })

  expect verdict(
    "manager",
    state => state.days.put(tomorrow, Day { bookings: pair }),
    before: before,
  ).contains("never comes back")
  expect verdict("manager", state => {
    state.days.put(tomorrow, Day { bookings: pair })
    state.requests.remove("1")
  }, before: before) == "allowed"
}
