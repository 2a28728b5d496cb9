// Scenes with closures and rests.
import tasks
import server/scenarios { Checkpoint, checkpoint, kill, start, wait }
import ../share/examples {
  adding, biscuit, canceling, covered_by, day, duke, juniper, maple, meadow, orchard, ride,
  ride_covered_by, turnout, willow,
}
import ../share/period { Subject }
import ../share/plan { Plan }
import ../share/yard { HorseId }
import ./bookings
import ./main { play }
import ./previews
import ./requests
import ./testing/account_steps { mail_to, news_for }
import ./testing/booking_steps { ask, book, diary, seen_by, try_plan, try_to_agree }
import ./testing/period_steps { forecast, lasting, period_not_shown, periods_on, put, try_to_set }
import ./testing/stables { Stable, month_with_pair, usual }
import ./testing/yard_steps { close_paddock, edit_horse }
import ./time_zone

with scenarios

// How many items of news, and how many mails, Ann, Bo, Cy and Di each have.
fn tidings(stable: Stable, since: Checkpoint) -> List<(Int, Int)> {
  wait(20s)
  Stable { ann, bo, cy, di, .. } = stable
  [("ann", copy ann), ("bo", copy bo), ("cy", copy cy), ("di", copy di)].map(((name, person)) => {
    (news_for(person).size, since.outgoing_calls("MAIL {name}@example.com").size)
  })
}

test "a closure takes just its own hours, tells the two owners, and is booked around" {
  has_ride = each(false, true)
  play(() => {
    stable = month_with_pair()
    Stable { manager, ann, bo, cy, .. } = stable
    if has_ride { book(cy, ride(biscuit, 1000, 1100)) }
    since = checkpoint()
    _ = put(manager, lasting(:paddock(orchard), (1, 1000), (1, 1200), reason: "Mowing"))
    for horse in [willow, juniper] {
      expect diary(cy, horse) == ["Orchard 8am–10am", "Orchard 12pm–4pm"]
      for later in 2..=28 { expect diary(cy, horse, date: day(later)) == usual }
    }

    expect tidings(stable, since) == [(1, 1), (1, 1), (0, 0), (0, 0)]
    expect news_for(ann) == [
      "Orchard is closed on Mar 2, 10am–12pm (Mowing). Willow is no longer booked 10am–12pm on Mar 2.",
    ]
    expect mail_to("bo", since)[0] == news_for(bo)[0]

    wanted = adding(turnout(biscuit, orchard, 900, 1100))
    expect try_plan(cy, wanted) == "Orchard is closed, 10am–11am."
    expect cy.send(Server.previews.suggestions(wanted)).map(it => it.plan) == [
      adding(turnout(biscuit, orchard, 800, 1000)),
      adding(turnout(biscuit, orchard, 1200, 1400)),
      adding(turnout(biscuit, meadow, 900, 1100)),
    ]
  })
}

test "an owner can't set or lift a closure, nor a rest for another's horse" {
  play(() => {
    Stable { manager, bo, .. } = month_with_pair()
    for subject in [Subject.paddock(meadow), :horse(biscuit)] {
      proposal = lasting(subject, (1, 1700), (1, 1800))
      expect bo.send(Server.periods.preview(proposal)) fails e and e.kind is :forbidden
      expect bo.send(Server.periods.set(proposal, [])) fails e and e.kind is :forbidden
      id = put(manager, proposal)
      expect bo.send(Server.periods.lift(id)) fails e and e.kind is :forbidden
    }
  })
}

test "a rest takes its horse's rides too, and keeps in the horse that relied on it" {
  play(() => {
    stable = month_with_pair()
    Stable { manager, ann, bo, .. } = stable
    book(bo, ride(juniper, 1700, 1800), date: day(3))
    since = checkpoint()
    _ = put(manager, lasting(:horse(juniper), (2, 0), (8, 2400)))
    for number in 1..=28 {
      for horse in [willow, juniper] {
        expect diary(bo, horse, date: day(number)) == if 2 <= number <= 8 { [] } else { usual }
      }
    }

    expect tidings(stable, since) == [(1, 1), (1, 1), (0, 0), (0, 0)]
    expect news_for(ann) == [
      "Juniper is on stall rest from the start of Mar 3 to the end of Mar 9. Willow is no longer booked 8am–4pm on Mar 3, and at times on 6 later days.",
    ]
    for person in [copy bo, copy manager] {
      expect try_plan(person, adding(ride(juniper, 1000, 1100), date: day(3)))
        == "Juniper is on stall rest, 10am–11am."
    }

    weekly = Plan { ..adding(ride(juniper, 1700, 1800)), repeat: :weekly }
    expect bo.send(Server.bookings.save(weekly)) == [day(8)]
  })
}

test "an owner hears of a rest that cancels nothing, and once for each horse that loses time" {
  play(() => {
    stable = month_with_pair()
    Stable { manager, cy, di, .. } = stable
    for horse in [duke, maple] { book(di, turnout(horse, meadow, 900, 1000)) }
    since = checkpoint()
    _ = put(manager, lasting(:horse(biscuit), (1, 0), (1, 2400), reason: "Lame"))
    _ = put(manager, lasting(:paddock(meadow), (1, 0), (1, 2400)))
    expect tidings(stable, since) == [(0, 0), (0, 0), (1, 1), (2, 2)]
    expect news_for(cy) == ["Biscuit is on stall rest on Mar 2, all day (Lame)."]
  })
}

test "a period has to end after it starts and after now, and within the 365 days ahead" {
  play(() => {
    manager = month_with_pair().manager
    for (from, to, expected) in [
      ((0, 700), (0, 900), "That time has already passed."),
      ((1, 1000), (1, 1000), "It has to end after it starts."),
      ((2, 1000), (1, 1100), "It has to end after it starts."),
      ((1, 2400), (2, 0), "It has to end after it starts."),
      ((1, 1000), (366, 1200), "It can end up to a year ahead."),
      ((1, 1000), (366, 1), "It can end up to a year ahead."),
      ((1, 1000), (365, 2400), "saved"),
      ((-400, 0), (366, 0), "saved"),
    ] {
      expect try_to_set(manager, lasting(:paddock(meadow), from, to)) == expected
    }

    expect try_to_set(manager, lasting(:horse(HorseId(9)), (1, 0), (2, 0)))
      == "There's no such horse."
  })
}

test "if a paddock is booked just as it's closed, exactly one of the two is refused" {
  play(() => {
    Stable { manager, cy, .. } = month_with_pair()
    closure = lasting(:paddock(orchard), (2, 0), (2, 2400))
    shown = forecast(manager, closure).days
    simulate(only: [], () => {
      replies = tasks.map_index(2, i => if i == 0 {
        try_to_set(manager, closure, shown: shown)
      } else {
        try_plan(cy, adding(turnout(biscuit, orchard, 900, 1000), date: day(2)))
      })

      expect replies == [period_not_shown, "saved"]
        or replies == ["saved", "Orchard is closed, 9am–10am."]
      booked = cy.send(Server.bookings.on(day(2))).bookings
      expect booked.size == if replies[0] == "saved" { 0 } else { 3 }
    })
  })
}

test "a herd moves on each day that all of it safely can" {
  play(() => {
    stable = month_with_pair()
    Stable { manager, ann, di, .. } = stable
    book(di, turnout(duke, meadow, 1500, 1700), date: day(2))
    since = checkpoint()
    _ = put(manager, Proposal { ..lasting(:paddock(orchard), (1, 0), (4, 1200)), move_to: meadow })
    for horse in [willow, juniper] {
      expect [1, 2, 3, 4, 5].map(number => diary(ann, horse, date: day(number))) == [
        ["Meadow 8am–4pm"],
        [],
        ["Meadow 8am–4pm"],
        ["Meadow 8am–12pm", "Orchard 12pm–4pm"],
        usual,
      ]
    }

    expect diary(di, duke, date: day(2)) == ["Meadow 3pm–5pm"]
    expect tidings(stable, since) == [(1, 1), (1, 1), (0, 0), (0, 0)]
    expect news_for(ann) == [
      "Orchard is closed from the start of Mar 2 to 12pm on Mar 5. Willow is no longer booked 8am–4pm on Mar 3. Willow moves to Meadow, 8am–4pm on Mar 2, and at times on 2 later days.",
    ]
  })
}

test "a save is refused if what was to move would be canceled, or what was canceled would move" {
  was_to_move = each(true, false)
  play(() => {
    Stable { manager, ann, di, .. } = month_with_pair()
    dukes = turnout(duke, meadow, 900, 1000)
    if not was_to_move { book(di, dukes) }
    closure = Proposal { ..lasting(:paddock(orchard), (1, 0), (1, 2400)), move_to: meadow }
    shown = forecast(manager, closure).days
    expect (shown[0].moved.size, shown[0].canceled.size)
      == if was_to_move { (2, 0) } else { (0, 2) }

    expect try_plan(di, if was_to_move { adding(dukes) } else { canceling(dukes) }) == "saved"
    sheet = ann.send(Server.bookings.on(day(1)))
    expect try_to_set(manager, closure, shown: shown) == period_not_shown
    after = ann.send(Server.bookings.on(day(1)))
    expect after.bookings == sheet.bookings and after.yard == sheet.yard and news_for(ann) == []
  })
}

test "substitutes are offered by the days that they'd cover, and the chosen one covers just those" {
  play(() => {
    stable = month_with_pair()
    Stable { manager, cy, .. } = stable
    book(cy, ride(biscuit, 1000, 1100), date: day(3))
    book(cy, turnout(biscuit, meadow, 700, 1700), date: day(4))
    rest = lasting(:horse(juniper), (2, 0), (8, 2400))
    need = forecast(manager, rest).need
    expect need.lonely == [willow]
    expect need.offers.map(it => (it.horse, it.days)) == [(maple, 7), (biscuit, 6)]
    expect forecast(manager, Proposal { ..rest, substitute: duke }) == forecast(manager, rest)

    since = checkpoint()
    _ = put(manager, Proposal { ..rest, substitute: biscuit })
    for number in 1..=9 {
      expect diary(cy, willow, date: day(number)) == if number == 3 { [] } else { usual }
      expect diary(cy, biscuit, date: day(number)) == match number {
        1 | 9 => []
        3 => ["Ride 10am–11am"]
        4 => ["Meadow 7am–8am", "Orchard 8am–4pm", "Meadow 4pm–5pm"]
        else => usual
      }
    }

    expect tidings(stable, since) == [(1, 1), (1, 1), (1, 1), (0, 0)]
    expect news_for(cy) == [
      "Juniper is on stall rest from the start of Mar 3 to the end of Mar 9. Biscuit is no longer booked 8am–4pm on Mar 5. Biscuit goes out for company, 8am–4pm on Mar 3, and at times on 5 later days.",
    ]
  })
}

test "a rest is refused if a booking made since it was shown changes what it would do" {
  meanwhile = each(
    turnout(biscuit, meadow, 900, 1000),  // The substitute would lose this.
    ride(biscuit, 900, 1000),             // Willow would stay in.
    ride(juniper, 1700, 1800),
  )
  play(() => {
    Stable { manager, ann, .. } = month_with_pair()
    rest = Proposal { ..lasting(:horse(juniper), (1, 0), (1, 2400)), substitute: biscuit }
    found = forecast(manager, rest)
    expect found.need.offers.map(it => it.horse) == [biscuit, maple]
    book(manager, meanwhile)
    expect try_to_set(manager, rest, shown: found.days) == period_not_shown
    expect diary(ann, juniper).has("Orchard 8am–4pm")
  })
}

test "a rest starts no earlier than now, and lifting it keeps what has passed and books nothing" {
  play(() => {
    stable = month_with_pair()
    Stable { manager, ann, bo, .. } = stable
    wait(25h)  // It's 10am on day 1.
    id = put(manager, lasting(:horse(juniper), (1, 900), (2, 2400)))
    for horse in [willow, juniper] { expect diary(bo, horse) == ["Orchard 8am–10am"] }

    wait(3h)
    since = checkpoint()
    manager.send(Server.periods.lift(id))
    expect tidings(stable, since) == [(1, 0), (2, 0), (0, 0), (0, 0)]
    expect news_for(bo)[0]
      == "Juniper's stall rest from 10am on Mar 2 to the end of Mar 3 has been lifted. No booking has changed."
    expect periods_on(ann, 1) == ["Juniper is on stall rest, 10am–1pm"] and periods_on(ann, 2) == []
    expect diary(bo, juniper) == ["Orchard 8am–10am"] and diary(bo, juniper, date: day(2)) == []
    expect manager.send(Server.periods.lift(id)) fails e and e.message == no_such_period

    book(bo, turnout(juniper, orchard, each(900, 1300), 1600))
    expect diary(bo, juniper) == ["Orchard 8am–10am", "Orchard 1pm–4pm"]
  })
}

test "lifting one of two closures leaves the other, through a restart, and every owner hears once" {
  play(() => {
    stable = month_with_pair()
    Stable { manager, cy, di, .. } = stable
    first = put(manager, lasting(:paddock(orchard), (1, 900), (1, 1200)))
    _ = put(manager, lasting(:paddock(orchard), (1, 1100), (1, 1400)))
    wait(20s)
    since = checkpoint()
    manager.send(Server.periods.lift(first))
    expect tidings(stable, since) == [(3, 0), (3, 0), (1, 0), (1, 0)]
    expect news_for(di)
      == ["The closure of Orchard on Mar 2, 9am–12pm has been lifted. No booking has changed."]
    kill()
    start([])

    expect try_plan(cy, adding(turnout(biscuit, orchard, 900, 1101)))
      == "Orchard is closed, 11am–11:01am."
    book(cy, turnout(biscuit, orchard, 900, 1100))
  })
}

test "an owner whose only horse has left doesn't hear that a closure is lifted" {
  play(() => {
    Stable { manager, ann, bo, cy, di } = month_with_pair()
    id = put(manager, lasting(:paddock(meadow), (1, 0), (1, 2400)))
    edit_horse(manager, biscuit, (edit horse) => { horse.has_left = true })
    manager.send(Server.periods.lift(id))
    expect [ann, bo, cy, di].map(owner => news_for(owner).size) == [1, 1, 0, 1]
  })
}

test "a period keeps its times on the clock when the zone changes" {
  zone = each("Europe/Berlin", "America/Chicago")
  play(() => {
    manager = month_with_pair().manager
    _ = put(manager, lasting(:paddock(meadow), (0, 1030), (0, 1200)))
    wait(30m)
    manager.send(Server.time_zone.choose(zone))
    expect periods_on(manager, 0) == ["Meadow is closed, 10:30am–12pm"]
  })
}

test "a closure ends the request whose booking it cuts, and a rest only makes one wait" {
  play(() => {
    Stable { manager, bo, cy, .. } = month_with_pair()
    junipers = turnout(juniper, orchard, 800, 1600)
    covered_ride = Plan { ..ride_covered_by(biscuit), date: day(2) }
    _ = ask(bo, covered_by(biscuit, canceling(junipers)))
    second = ask(bo, covered_ride)
    third = ask(bo, covered_by(biscuit, canceling(junipers, date: day(3))))

    _ = put(manager, lasting(:paddock(orchard), (1, 1000), (1, 1200)))
    ending =
      "Bo's request about Biscuit, 8am–4pm, has ended, since Juniper's bookings have changed."
    expect seen_by(cy).map(it => it.id) == [second, third]
    expect news_for(cy) == [ending] and news_for(bo).has(ending)

    rest = put(manager, lasting(:horse(biscuit), (2, 0), (2, 2400)))
    refusal = "Biscuit is on stall rest, 10am–11am."
    expect seen_by(cy).size == 2 and try_to_agree(cy, second) == refusal
    expect bo.send(Server.requests.ask(covered_ride, "")) fails e and e.message == refusal
    offered = bo.send(Server.previews.suggestions(Plan { ..covered_ride, favor: none }))
    expect offered.filter_map(it => it.plan.favor?.horse) == [maple, willow]

    manager.send(Server.periods.lift(rest))
    expect try_to_agree(cy, second) == "saved"
    expect diary(cy, biscuit, date: day(2)) == ["Orchard 10am–11am"]

    _ = close_paddock(manager, orchard)
    expect seen_by(cy) == [] and news_for(cy).count(it => it == ending) == 2
  })
}
