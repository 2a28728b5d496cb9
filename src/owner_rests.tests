// Scenes in which an owner rests their own horse.
import json
import tasks
import server/scenarios { TestClient, anonymous, checkpoint, kill, start, wait }
import ../share/examples {
  adding, biscuit, canceling, covered_by, day, duke, juniper, maple, meadow, orchard, ride, turnout,
  willow,
}
import ../share/period { Period }
import ./bookings
import ./clearing { Proposal }
import ./main { play }
import ./news
import ./people
import ./periods
import ./reset
import ./testing/account_steps { invited, mailed_code, news_for, signed_in }
import ./testing/booking_steps { ask, book, diary, seen_by, try_plan }
import ./testing/period_steps {
  forecast, lasting, period_not_shown, periods_on, put, rest, try_to_set,
}
import ./testing/stables { Stable, month_with_pair, month_with_trio, usual }
import ./testing/yard_steps { sell }

with scenarios

test "an owner's rest cancels just their horse's time, and then refuses more" {
  play(() => {
    bo = month_with_trio().bo
    book(bo, ride(juniper, 1700, 1800), date: day(3))
    _ = put(bo, rest(juniper, 2, 8))
    for number in 1..=28 {
      expect diary(bo, juniper, date: day(number)) == if 2 <= number <= 8 { [] } else { usual }
      for horse in [willow, biscuit] { expect diary(bo, horse, date: day(number)) == usual }
    }

    expect try_plan(bo, adding(ride(juniper, 1000, 1100), date: day(3)))
      == "Juniper is on stall rest, 10am–11am."
    expect try_to_set(bo, rest(juniper, 30, 366)) == "It can end up to a year ahead."
    expect try_to_set(bo, rest(juniper, 9, 9)) == period_not_shown
  })
}

test "a rest is saved with the role of whoever set it, whatever they send" {
  claimed = each(period.Setter.all)
  play(() => {
    Stable { manager, bo, .. } = month_with_trio()
    wanted = Proposal { period: Period { ..rest(juniper, 1, 1).period, set_by: claimed } }
    (own, order) = (put(bo, wanted), put(manager, wanted))
    saved = bo.send(Server.bookings.on(day(1))).yard.periods
    expect saved.get(own)?.set_by == :owner and saved.get(order)?.set_by == :manager
  })
}

test "the manager gets one item of news of an owner's rest, and nobody gets any other, or mail" {
  play(() => {
    Stable { manager, ann, bo, cy, di } = month_with_trio()
    since = checkpoint()
    id = put(bo, lasting(:horse(juniper), (2, 0), (8, 2400), reason: "Abscess"))
    setting = "Bo put Juniper on stall rest from the start of Mar 3 to the end of Mar 9 (Abscess)."
    expect news_for(manager) == [setting]

    wait(72h)
    bo.send(Server.periods.lift(id))
    expect manager.send(Server.news.mine()).map(it => (it.text, it.date)) == [
      (
        "Bo lifted Juniper's stall rest from the start of Mar 3 to the end of Mar 9. No booking has changed.",
        day(3),
      ),
      (setting, day(2)),
    ]
    wait(20s)
    expect [ann, bo, cy, di].all(owner => news_for(owner) == [])
    expect since.outgoing_calls("MAIL").is_empty()
  })
}

test "just the managers who can sign in are told, and only of what an owner does" {
  play(() => {
    Stable { manager, bo, .. } = month_with_trio()
    ((ed, _), (_, flo_id)) = (invited("Ed", :manager), invited("Flo", :manager))
    manager.send(Server.people.set_disabled(flo_id, true))
    since = checkpoint()
    manager.send(Server.people.invite("Gus", "gus@example.com", :manager))
    code = mailed_code("Gus", since)

    bo.send(Server.periods.lift(put(bo, rest(juniper, 1, 1))))
    manager.send(Server.periods.lift(put(manager, rest(juniper, 2, 2))))
    manager.send(Server.people.set_disabled(flo_id, false))
    anonymous().send(Server.reset.set_password(code, "a-password"))
    expect [manager, ed, signed_in("flo"), signed_in("gus")].map(it => news_for(it).size)
      == [2, 2, 0, 0]
  })
}

test "an owner's rest ends their request that it overtakes, and both owners hear of that" {
  play(() => {
    Stable { bo, di, .. } = month_with_trio()
    _ = ask(bo, covered_by(maple, canceling(turnout(juniper, orchard, 800, 1600))))
    _ = put(bo, rest(juniper, 1, 1))
    ending = "Bo's request about Maple, 8am–4pm, has ended, since Juniper's bookings have changed."
    expect seen_by(di) == [] and news_for(di) == [ending] and news_for(bo) == [ending]
  })
}

fn ask_a_manager(name: Str) -> Text {
  "Only {name}'s owner or a manager can change those bookings, so ask a manager to set this rest."
}

test "an owner's rest is refused if it would keep in or lend another owner's horse" {
  play(() => {
    Stable { manager, bo, cy, .. } = month_with_trio()
    book(cy, ride(biscuit, 1000, 1100), date: day(3))
    sheets = [2, 3].map(number => bo.send(Server.bookings.on(day(number))))
    for (substitute, refusal) in [
      (none, "Willow would be alone on Mar 4, 10am–11am. {ask_a_manager("Willow")}"),
      (some(maple), ask_a_manager("Maple")),
    ] {
      wanted = Proposal { ..rest(juniper, 2, 3), substitute }
      found = forecast(bo, wanted)
      expect found.obstacle == refusal and found.need.lonely == [willow] and found.need.offers == []
      expect try_to_set(bo, wanted, shown: found.days) == refusal
      expect forecast(manager, wanted).obstacle is none
    }

    for sheet in sheets {
      after = bo.send(Server.bookings.on(sheet.date))
      expect after.bookings == sheet.bookings and after.yard == sheet.yard
    }

    expect news_for(manager) == []
  })
}

test "an owner's rest may keep in a horse of their own" {
  play(() => {
    Stable { manager, bo, .. } = month_with_pair()
    sell(manager, willow, "Bo")
    _ = put(bo, rest(juniper, 1, 1))
    expect diary(bo, juniper) == [] and diary(bo, willow) == []
  })
}

test "an owner may lend a horse of their own, if it covers every day for another's" {
  play(() => {
    Stable { manager, bo, .. } = month_with_pair()
    sell(manager, biscuit, "Bo")
    book(bo, turnout(biscuit, meadow, 700, 900))
    book(bo, ride(biscuit, 1000, 1100), date: day(3))
    too_long = Proposal { ..rest(juniper, 1, 3), substitute: biscuit }
    found = forecast(bo, too_long)
    expect found.need.offers.map(it => (it.horse, it.days)) == [(biscuit, 2)]
    expect try_to_set(bo, too_long, shown: found.days)
      == "Willow would be alone on Mar 4, 8am–4pm. {ask_a_manager("Willow")}"

    _ = put(bo, Proposal { ..rest(juniper, 1, 2), substitute: biscuit })
    expect diary(bo, biscuit) == ["Meadow 7am–8am", "Orchard 8am–4pm"]
    expect diary(bo, willow) == usual and diary(bo, juniper) == []
  })
}

test "if two owners rest a horse's two companions at once, exactly one is refused" {
  play(() => {
    Stable { bo, cy, .. } = month_with_trio()
    (people, rests) = ([copy bo, copy cy], [rest(juniper, 1, 1), rest(biscuit, 1, 1)])
    shown = [0, 1].map(i => forecast(people[i], rests[i]).days)
    simulate(only: [], () => {
      replies = tasks.map_index(2, i => try_to_set(people[i], rests[i], shown: shown[i]))
      refusal = "Willow would be alone on Mar 2, 8am–4pm. {ask_a_manager("Willow")}"
      expect replies == ["saved", refusal] or replies == [refusal, "saved"]
      expect [willow, juniper, biscuit].map(horse => diary(bo, horse))
        == if replies[0] == "saved" { [usual, [], usual] } else { [usual, usual, []] }
    })
  })
}

// Returns "lifted", or else what the person is told. They're offered just what they can lift.
fn try_to_lift(person: TestClient, id: Text) -> Text {
  is_offered = person.send(Server.periods.liftable()).has(id)
  person.send(Server.periods.lift(id)) catch refusal {
    expect not is_offered
    return refusal.message
  }

  expect is_offered
  "lifted"
}

const an_order = "A manager set that, so only a manager can lift it."
const not_theirs = "Only the horse's owner or a manager can lift that."

test "another owner can't lift an owner's rest, and a manager can" {
  play(() => {
    Stable { manager, bo, cy, .. } = month_with_trio()
    id = put(cy, rest(biscuit, 1, 1))
    expect try_to_lift(bo, id) == not_theirs and periods_on(bo, 1).size == 1
    expect try_to_lift(manager, id) == "lifted" and periods_on(bo, 1) == []
    expect news_for(cy)
      == ["Biscuit's stall rest on Mar 2, all day has been lifted. No booking has changed."]
    expect news_for(manager) == ["Cy put Biscuit on stall rest on Mar 2, all day."]
  })
}

test "an owner's rest starts no earlier than now, and lifting it keeps what has passed" {
  play(() => {
    Stable { manager, bo, .. } = month_with_trio()
    wait(25h)  // It's 10am on day 1.
    id = put(bo, lasting(:horse(juniper), (1, 900), (2, 2400)))
    expect diary(bo, juniper) == ["Orchard 8am–10am"]

    wait(3h)
    expect try_to_lift(bo, id) == "lifted" and news_for(manager).size == 2
    expect periods_on(bo, 1) == ["Juniper is on stall rest, 10am–1pm"] and periods_on(bo, 2) == []
    expect diary(bo, juniper) == ["Orchard 8am–10am"] and diary(bo, juniper, date: day(2)) == []
    expect try_to_lift(bo, id) == "That period is over, or has been lifted."
    book(bo, turnout(juniper, orchard, 1300, 1600))
  })
}

test "an owner lifts their own rest, and not the manager's beneath it, after a restart too" {
  play(() => {
    Stable { manager, bo, .. } = month_with_trio()
    (order, own) = (put(manager, rest(juniper, 2, 2)), put(bo, rest(juniper, 2, 3)))
    kill()
    start([])
    expect try_to_lift(bo, order) == an_order and try_to_lift(bo, own) == "lifted"
    book(bo, ride(juniper, 1000, 1100), date: day(3))
    expect try_plan(bo, adding(ride(juniper, 1000, 1100), date: day(2)))
      == "Juniper is on stall rest, 10am–11am."
  })
}

test "a rest from before owners could set them is a manager's" {
  earlier = `{"subject":{"horse":2},"from":{"date":"2027-03-02","minute":0},"to":{"date":"2027-03-02","minute":60},"reason":""}`
  expect json.decode<Period>(earlier).set_by is :manager
}

test "after a sale, it's the new owner who can lift an owner's rest and set another" {
  play(() => {
    Stable { manager, bo, cy, .. } = month_with_trio()
    id = put(bo, rest(juniper, 5, 5))
    sell(manager, juniper, "Cy")
    expect try_to_lift(bo, id) == not_theirs
    expect try_to_set(bo, rest(juniper, 30, 30))
      == "Only a horse's owner or a manager can put it on stall rest."
    expect try_to_lift(cy, id) == "lifted" and try_to_set(cy, rest(juniper, 30, 30)) == "saved"
  })
}

test "a manager's rest of their own horse stays the stable's order once they're demoted" {
  play(() => {
    manager = month_with_trio().manager
    (ed, ed_id) = invited("Ed")
    sell(manager, duke, "Ed")
    own = put(ed, rest(duke, 1, 1))
    manager.send(Server.people.set_role(ed_id, :manager))
    order = put(ed, rest(duke, 2, 2))
    manager.send(Server.people.set_role(ed_id, :owner))
    expect try_to_lift(ed, order) == an_order and try_to_lift(ed, own) == "lifted"
  })
}
