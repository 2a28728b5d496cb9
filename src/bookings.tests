import tasks
import server/scenarios { anonymous, kill, start, wait }
import ../share/examples {
  adding, biscuit, canceling, day, duke, during, juniper, maple, meadow, orchard, replacing, ride,
  today, tomorrow, turnout, willow,
}
import ../share/plan { Favor, Plan }
import ../share/yard { PaddockId }
import ./main { play }
import ./testing/booking_steps { book, diary, try_plan }
import ./testing/stables { Stable, open_stable, stable_with_pair }

with scenarios

test "nobody, not even a manager, can ride, cancel or shorten a horse's only companion" {
  play(() => {
    Stable { manager, bo, .. } = stable_with_pair()
    out = turnout(juniper, orchard, 900, 1500)
    for person in [copy bo, manager] {
      expect try_plan(person, adding(ride(juniper, 1000, 1130)))
        == "Willow would be alone in Orchard, 10am–11:30am."
      expect try_plan(person, canceling(out)) == "Willow would be alone in Orchard, 9am–3pm."
      expect try_plan(person, replacing(out, turnout(juniper, orchard, 900, 1459)))
        == "Willow would be alone in Orchard, 2:59pm–3pm."
    }

    expect diary(bo, juniper) == ["Orchard 9am–3pm"]
  })
}

test "a booking that would put enemies together, or overfill a paddock, is refused" {
  play(() => {
    Stable { ann, bo, cy, di, .. } = open_stable()
    book(bo, turnout(juniper, meadow, 900, 1200))
    expect try_plan(di, adding(turnout(duke, meadow, 1100, 1300)))
      == "Juniper and Duke fight, and would share Meadow, 11am–12pm."
    book(cy, turnout(biscuit, meadow, 900, 1000))
    book(di, turnout(maple, meadow, 900, 1000))
    expect try_plan(ann, adding(turnout(willow, meadow, 930, 1100)))
      == "Meadow would have too many horses, 9:30am–10am."
  })
}

test "only its owner or a manager can change a horse's bookings" {
  play(() => {
    Stable { manager, ann, bo, .. } = open_stable()
    out = turnout(juniper, orchard, 900, 1500)
    book(manager, out)
    plan = each(
      adding(ride(juniper, 900, 1000)),
      canceling(out),
      replacing(out, ride(juniper, 900, 1000)),
    )
    expect try_plan(ann, plan) == "Only Juniper's owner or a manager can change those bookings."
    expect anonymous().send(Server.bookings.save(plan)) fails e and e.kind is :signed_out
    expect anonymous().send(Server.bookings.on(tomorrow)) fails e and e.kind is :signed_out
    expect try_plan(bo, plan) == "saved"
  })
}

test "a favor is saved with its change, but only by someone who may book both horses" {
  play(() => {
    Stable { manager, bo, cy, .. } = stable_with_pair()
    book(cy, turnout(biscuit, meadow, 900, 1200))
    favor = Favor { horse: biscuit, paddock: orchard, spans: [during(1000, 1100)] }
    plan = Plan { ..adding(ride(juniper, 1000, 1100)), favor }
    expect try_plan(bo, plan).starts_with("Only Biscuit's owner")
    expect try_plan(cy, plan).starts_with("Only Juniper's owner")

    // If the favor isn't enough, it isn't saved either.
    longer = Plan { ..adding(ride(juniper, 1000, 1101)), favor }
    expect try_plan(manager, longer) == "Willow would be alone in Orchard, 11am–11:01am."
    expect diary(cy, biscuit) == ["Meadow 9am–12pm"]

    expect try_plan(manager, plan) == "saved"
    expect diary(cy, biscuit) == ["Meadow 9am–10am", "Orchard 10am–11am", "Meadow 11am–12pm"]
  })
}

test "of two owners who take a horse's two companions at once, just one succeeds" {
  play(() => {
    Stable { bo, cy, .. } = stable_with_pair()
    book(cy, turnout(biscuit, orchard, 900, 1500))
    rides = [(bo, ride(juniper, 1000, 1100)), (cy, ride(biscuit, 1030, 1130))]
    simulate(only: [], () => {
      replies = tasks.map_index(2, i => try_plan(rides[i].0, adding(rides[i].1)))
      expect replies.sorted() == ["Willow would be alone in Orchard, 10:30am–11am.", "saved"]
    })
  })
}

test "of two enemies that are booked into a paddock at once, just one gets in" {
  play(() => {
    Stable { bo, di, .. } = open_stable()
    tries = [(bo, juniper), (di, duke)]
    simulate(only: [], () => {
      replies = tasks.map_index(
        2,
        i => try_plan(tries[i].0, adding(turnout(tries[i].1, meadow, 900, 1000))),
      )
      expect replies.sorted()
        == ["Juniper and Duke fight, and would share Meadow, 9am–10am.", "saved"]
    })
  })
}

test "a booking that makes no sense is refused, with the reason" {
  play(() => {
    bo = open_stable().bo
    book(bo, turnout(juniper, orchard, 900, 1200))
    trot = ride(juniper, 700, 800)
    for (plan, reason) in [
      (
        adding(turnout(juniper, meadow, 1100, 1300)),
        "Juniper is already booked in Orchard, 9am–12pm.",
      ),
      (adding(turnout(juniper, PaddockId(9), 1300, 1400)), "There's no such paddock."),
      (
        canceling(turnout(juniper, orchard, 900, 1300)),
        "That booking has been changed or canceled since you opened it.",
      ),
      (adding(trot, date: today), "That time has already passed."),
      (adding(trot, date: day(-1)), "That day has passed."),
      (adding(trot, date: day(366)), "You can book up to a year ahead."),
    ] {
      expect try_plan(bo, plan) == reason
    }
  })
}

test "a booking that's under way can only be changed from now on" {
  play(() => {
    bo = open_stable().bo
    book(bo, turnout(juniper, orchard, 800, 1200), date: today)
    expect diary(bo, juniper, date: today) == ["Orchard 9am–12pm"]

    wait(1h)
    longer = turnout(juniper, orchard, 900, 1400)
    expect try_plan(bo, replacing(turnout(juniper, orchard, 900, 1200), longer, date: today))
      == "saved"
    expect diary(bo, juniper, date: today) == ["Orchard 9am–2pm"]
    expect try_plan(bo, replacing(longer, turnout(juniper, meadow, 900, 1400), date: today))
      == "saved"

    wait(30m)
    expect try_plan(bo, canceling(turnout(juniper, meadow, 1000, 1400), date: today)) == "saved"
    expect diary(bo, juniper, date: today) == ["Orchard 9am–10am", "Meadow 10am–10:30am"]
    expect try_plan(bo, canceling(turnout(juniper, orchard, 900, 1000), date: today))
      == "That booking is already over."
  })
}

test "a ride that's over keeps its note when the next one begins as it ends" {
  play(() => {
    bo = open_stable().bo
    lesson = Booking { ..ride(juniper, 900, 1000), note: "Lesson with Kate" }
    hack = Booking { ..ride(juniper, 1000, 1100), note: "Hack" }
    book(bo, lesson, date: today)
    wait(1h)
    book(bo, hack, date: today)
    expect bo.send(Server.bookings.on(today)).bookings == [lesson, hack]
  })
}

test "a booking that's under way can be given a new note, and a favor leaves that alone" {
  play(() => {
    bo = open_stable().bo
    out = turnout(juniper, orchard, 900, 1200)
    book(bo, out, date: today)
    wait(1h)
    noted = Booking { ..out, note: "Rug on" }
    expect try_plan(bo, replacing(out, noted, date: today)) == "saved"
    expect bo.send(Server.bookings.on(today)).bookings == [noted]

    favor = Favor { horse: juniper, paddock: orchard, spans: [during(1000, 1100)] }
    expect try_plan(bo, Plan { ..adding(ride(juniper, 1500, 1600), date: today), favor }) == "saved"
    expect bo.send(Server.bookings.on(today)).bookings
      .has(Booking { ..noted, span: during(900, 1000) })
  })
}

test "a booking that's sent again after the server is killed is saved once, and still guarded" {
  play(() => {
    Stable { ann, bo, .. } = stable_with_pair()
    same_call = ann.with_header("idempotency-key", "k1")
    book(same_call, ride(willow, 1000, 1100))
    kill()
    start([])
    book(same_call, ride(willow, 1000, 1100))
    expect diary(ann, willow) == ["Orchard 9am–3pm", "Ride 10am–11am"]
    expect try_plan(bo, adding(ride(juniper, 1000, 1200)))
      == "Willow would be alone in Orchard, 11am–12pm."
  })
}
