import test_tabs { css }
import server/scenarios { TestClient, wait }
import ../share/examples {
  adding, biscuit, canceling, day, duke, juniper, maple, meadow, orchard, ride, today, turnout,
}
import ../share/period { Subject }
import ./main { play }
import ./periods
import ./testing/account_steps { invited, signed_in }
import ./testing/booking_steps { book, diary, try_plan }
import ./testing/period_steps { lasting, periods_on, put }
import ./testing/stables { Stable, month_with_pair, open_stable }
import ./testing/yard_steps { edit_horse }

with scenarios

test "a new stable's manager is shown what to set up, and an owner why they can't book"
    with test_tabs {
  play(() => {
    tab = signed_in("manager").open_tab("/")
    expect tab.count(css(".first-steps li")) == 3 and tab.count(css(".is-done")) == 0
    tab.type("Time zone", "Mars")
    tab.click("Set the clock")
    expect tab.is_visible("Pick a zone from the list, such as America/Chicago.")
    tab.type("Time zone", "pago pago")
    tab.click(test_tabs.role(:option, "Pacific/Pago_Pago"))
    tab.click("Set the clock")
    expect tab.count(css(".is-done")) == 1 and tab.is_visible("Sunday, Feb 28")

    ann = invited("ann").0
    expect ann.open_tab("/")
      .is_visible("Once the manager has listed your horse, you can book for it here.")
    expect ann.send(Server.time_zone.choose("Europe/Berlin")) fails e and e.kind is :forbidden
  })
}

test "what has passed goes by the stable's clock" {
  play(() => {
    Stable { manager, bo, .. } = open_stable()
    trot = adding(ride(juniper, 930, 1000), date: today)
    manager.send(Server.time_zone.choose("Europe/Berlin"))
    expect try_plan(bo, trot) == "That time has already passed."
    manager.send(Server.time_zone.choose("America/New_York"))
    expect try_plan(bo, trot) == "saved"
  })
}

test "putting the clock back can't bring round a time when a horse is alone" {
  play(() => {
    Stable { manager, cy, .. } = open_stable()
    book(cy, turnout(biscuit, meadow, 900, 1100), date: today)
    wait(2h)
    edit_horse(manager, biscuit, (edit horse) => { horse.needs_company = true })
    expect try_zone(manager, "Atlantic/Azores").contains("Biscuit's booking")
    expect diary(cy, biscuit, date: today) == ["Meadow 9am–11am"]
  })
}

// Returns "set", or else what the manager is told.
fn try_zone(manager: TestClient, name: Str) -> Text {
  manager.send(Server.time_zone.choose(name)) catch refusal { return refusal.message }
  "set"
}

test "a ride that's over can't be canceled by putting the clock back" {
  play(() => {
    Stable { manager, bo, .. } = open_stable()
    trot = ride(juniper, 1000, 1100)
    book(bo, trot, date: today)
    wait(4h)
    expect try_zone(manager, "America/New_York")
      == "That would move the clock across Juniper's booking on Mar 1, 10am–11am. Set it when nothing is booked between the old time and the new."
    expect try_plan(bo, canceling(trot, date: today)) == "That booking is already over."

    // At 4pm in UTC it's 11am in New York, where the ride has just ended too.
    wait(179m)
    expect try_zone(manager, "America/New_York") != "set"
    wait(1m)
    expect try_zone(manager, "America/New_York") == "set"
    expect try_plan(bo, canceling(trot, date: today)) == "That booking is already over."
    expect try_zone(manager, "UTC") == "set"
    expect diary(bo, juniper, date: today) == ["Ride 10am–11am"]
  })
}

test "a booking can't be put into the past by moving the clock forward" {
  play(() => {
    Stable { manager, bo, .. } = open_stable()
    book(bo, ride(juniper, 1000, 1100), date: today)
    expect try_zone(manager, "Europe/Athens").contains("Juniper's booking")

    // A wrong choice that crosses no booking can be undone at once.
    expect try_zone(manager, "Europe/Berlin") == "set" and try_zone(manager, "UTC") == "set"
    expect diary(bo, juniper, date: today) == ["Ride 10am–11am"]
  })
}

test "the clock can't be moved across a booking on the other side of midnight" {
  play(() => {
    Stable { manager, bo, .. } = open_stable()
    book(bo, ride(juniper, 2300, 2330), date: today)
    book(bo, ride(juniper, 200, 230))
    wait(16h)
    expect try_zone(manager, "America/Sao_Paulo").contains("Mar 1, 11pm–11:30pm")
    expect try_zone(manager, "Atlantic/Azores") == "set"
    wait(22h)
    book(bo, ride(juniper, 0, 30), date: day(2))
    expect try_zone(manager, "Europe/Athens").contains("Mar 3, 12am–12:30am")
  })
}

test "the clock can't be put back across a rest or a closure, even once that has been lifted" {
  (subject, name, shown, booking) = each(
    (Subject.horse(duke), "Duke's stall rest", "Duke is on stall rest", ride(duke, 1900, 2000)),
    (
      Subject.paddock(orchard),
      "Orchard's closure",
      "Orchard is closed",
      turnout(duke, orchard, 1900, 2000),
    ),
  )
  play(() => {
    Stable { manager, di, .. } = open_stable()
    wait(3h)
    id = put(manager, lasting(subject, (0, 1700), (0, 2000)))
    _ = put(manager, lasting(:paddock(meadow), (7, 0), (7, 2400)))
    wait(7h)
    expect try_zone(manager, "America/Sao_Paulo")
      == "That would move the clock across {name} on Mar 1, 5pm–8pm. Set it when there's no closure or rest between the old time and the new."
    manager.send(Server.periods.lift(id))
    expect try_zone(manager, "America/Sao_Paulo").contains("{name} on Mar 1, 5pm–7pm.")
    wait(179m)
    expect try_zone(manager, "America/Sao_Paulo").contains(name)

    wait(1m)
    expect try_zone(manager, "America/Sao_Paulo") == "set"
    expect manager.send(Server.time_zone.current()).now
      == StableTime { date: today, minute: 19 * 60 }
    expect periods_on(di, 0) == ["{shown}, 5pm–7pm"]
    book(di, booking, date: today)
  })
}

test "the clock can be put forward as far as a rest, and during one only to the same time" {
  play(() => {
    manager = open_stable().manager
    _ = put(manager, lasting(:horse(duke), (0, 1000), (30, 2400)))
    expect try_zone(manager, "Europe/Athens").contains("Duke's stall rest from 10am on Mar 1")
    expect try_zone(manager, "Europe/Berlin") == "set" and try_zone(manager, "UTC") == "set"
    wait(24h)
    expect try_zone(manager, "Europe/Berlin").contains("Duke's stall rest")
    expect try_zone(manager, "Europe/London") == "set"
  })
}

test "a change of zone that crosses a rest and a booking names the rest first" {
  play(() => {
    Stable { manager, di, .. } = month_with_pair()
    wait(3h)  // It's noon, and 5pm in Karachi.
    book(di, ride(maple, 1400, 1500), date: today)
    id = put(manager, lasting(:horse(duke), (0, 1500), (0, 1600)))
    expect try_zone(manager, "Asia/Karachi").contains("across Duke's stall rest on Mar 1, 3pm–4pm.")
    manager.send(Server.periods.lift(id))
    expect try_zone(manager, "Asia/Karachi").contains("across Maple's booking on Mar 1, 2pm–3pm.")
  })
}
