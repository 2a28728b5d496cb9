// Scenes in which a waiting request is overtaken by other bookings.
import tasks
import test_tabs { css }
import server/backend
import server/saved_state
import server/scenarios { checkpoint, wait }
import ../share/booking { Booking }
import ../share/examples {
  Drawn, adding, biscuit, canceling, covered_by, day, juniper, maple, orchard, ride,
  ride_covered_by, today, tomorrow, turnout, willow,
}
import ../share/plan { Change, Favor, Plan }
import ./bookings
import ./favor_effects { GivenUp }
import ./main { play }
import ./planning
import ./previews
import ./requests
import ./testing/account_steps { mail_to, news_for }
import ./testing/booking_steps {
  ask, book, diary, favor_not_shown, gone, seen_by, try_plan, try_to_agree,
}
import ./testing/stables { Stable, month_with_pair }
import ./testing/states { small_state }
import ./testing/yard_steps { close_paddock, reopen_paddock, sell }
import ./yard_edits

with scenarios

test "a late yes doesn't book a canceled ride again" {
  play(() => {
    Stable { bo, cy, di, .. } = month_with_pair()
    (to_cy, to_di) = (ask(bo, ride_covered_by(biscuit)), ask(bo, ride_covered_by(maple)))
    expect try_to_agree(cy, to_cy) == "saved"
    expect try_plan(bo, canceling(ride(juniper, 1000, 1100))) == "saved"
    expect try_to_agree(di, to_di) == gone
    expect diary(bo, juniper) == ["Orchard 8am–4pm"]
  })
}

const maples_has_ended =
  "Bo's request about Maple, 10am–11am, has ended, since Juniper's bookings have changed."

test "a yes ends the other request for that ride, and only its two owners hear of it"
    with test_tabs {
  play(() => {
    Stable { manager, ann, bo, cy, di } = month_with_pair()
    (to_cy, _) = (ask(bo, ride_covered_by(biscuit)), ask(bo, ride_covered_by(maple)))
    left_open = di.open_tab("/inbox")
    wait(20s)
    since = checkpoint()
    left_open.set_network(:late_request(5s))
    left_open.click("Yes, go ahead")
    expect try_to_agree(cy, to_cy) == "saved"
    for person in [copy manager, copy ann, copy bo, copy cy, copy di] {
      expect seen_by(person) == []
    }

    expect news_for(bo).size == 2 and news_for(bo)[1] == maples_has_ended
    expect news_for(di) == [maples_has_ended]
    expect news_for(cy) == [] and news_for(ann) == [] and news_for(manager) == []

    expect try_plan(bo, canceling(ride(juniper, 1000, 1100))) == "saved"
    expect mail_to("bo", since)[0].starts_with("Cy said yes.")
    expect since.outgoing_calls("MAIL").size == 1
    expect left_open.is_visible(gone) and left_open.texts(css(".news-text")) == [maples_has_ended]
    expect diary(bo, juniper) == ["Orchard 8am–4pm"]
  })
}

test "a ride ends a request that it overlaps, and not one that it touches" {
  play(() => {
    Stable { manager, bo, di, .. } = month_with_pair()
    _ = ask(bo, ride_covered_by(maple))
    later = ask(bo, covered_by(maple, adding(ride(juniper, 1130, 1230))))
    expect try_plan(manager, covered_by(biscuit, adding(ride(juniper, 1030, 1130)))) == "saved"
    expect seen_by(di).map(it => it.id) == [later] and news_for(di) == [maples_has_ended]
    expect try_to_agree(di, later) == "saved"
    expect diary(bo, juniper) == ["Orchard 8am–4pm", "Ride 10:30am–11:30am", "Ride 11:30am–12:30pm"]
  })
}

test "a later day of a repeat ends a request, which doesn't come back with its booking" {
  play(() => {
    Stable { ann, bo, cy, .. } = month_with_pair()
    (junipers, willows) =
      (turnout(juniper, orchard, 800, 1600), turnout(willow, orchard, 800, 1600))
    id = ask(bo, covered_by(biscuit, canceling(junipers, date: day(3))))
    expect try_plan(ann, Plan { ..canceling(willows), repeat: :week }) == "saved"
    expect seen_by(cy).size == 1

    expect try_plan(bo, Plan { ..canceling(junipers), repeat: :week }) == "saved"
    expect seen_by(cy) == [] and news_for(cy).size == 1 and news_for(bo) == news_for(cy)
    expect try_plan(bo, Plan { ..adding(junipers), repeat: :week }) == "saved"
    expect seen_by(cy) == [] and try_to_agree(cy, id) == gone
    expect diary(bo, juniper, date: day(3)) == ["Orchard 8am–4pm"]
  })
}

test "a repeating request stays if only a later day is taken, and its yes skips that day" {
  play(() => {
    Stable { manager, bo, cy, .. } = month_with_pair()
    id = ask(bo, Plan { ..ride_covered_by(biscuit), repeat: :weekly })
    expect try_plan(manager, Plan { ..ride_covered_by(maple), date: day(8) }) == "saved"
    expect try_to_agree(cy, id) == "saved"
    expect news_for(bo)[0].ends_with("That repeats weekly for 12 weeks, except on Mar 9.")
    expect diary(bo, biscuit) == ["Orchard 10am–11am"] and diary(bo, biscuit, date: day(8)) == []
  })
}

test "an edit ends a request whose booking it cancels, and leaves the others waiting" {
  play(() => {
    Stable { manager, bo, cy, .. } = month_with_pair()
    junipers = turnout(juniper, orchard, 800, 1600)
    (id, for_a_ride) =
      (ask(bo, covered_by(biscuit, canceling(junipers))), ask(bo, ride_covered_by(biscuit)))
    wait(20s)
    since = checkpoint()
    _ = close_paddock(manager, orchard)
    ending =
      "Bo's request about Biscuit, 8am–4pm, has ended, since Juniper's bookings have changed."
    expect seen_by(cy).map(it => it.id) == [for_a_ride]
    expect news_for(cy) == [ending] and news_for(bo).has(ending) and mail_to("cy", since) == []

    reopen_paddock(manager, orchard)
    book(bo, junipers)
    expect try_to_agree(cy, id) == gone and news_for(cy).size == 1
  })
}

test "a request goes to the new owner of the horse that was asked for, and so does its ending" {
  play(() => {
    Stable { manager, bo, cy, di, .. } = month_with_pair()
    id = ask(bo, ride_covered_by(biscuit))
    sell(manager, biscuit, "Di")
    expect seen_by(cy) == [] and try_to_agree(cy, id) == gone
    expect seen_by(di).map(it => (it.id, it.part)) == [(id, :helper)]

    expect try_plan(manager, ride_covered_by(maple)) == "saved"
    for owner in [bo, di] {
      expect news_for(owner) == [
        "Manager made a change. Juniper has a ride, 10am–11am. Maple goes into Orchard for company, 10am–11am.",
        "Bo's request about Biscuit, 10am–11am, has ended, since Juniper's bookings have changed.",
      ]
    }

    expect news_for(cy) == []
  })
}

test "a request that an earlier release left impossible waits, and ends in place of coming back" {
  var db = small_state()
  junipers = turnout(juniper, orchard, 800, 1600)
  favor = Favor { horse: biscuit, paddock: orchard, spans: [junipers.span] }
  request = Request { date: tomorrow, change: Change.canceling(junipers), favor, message: "" }
  db.requests.insert("1", Private("bo", request))

  var tx = saved_state.fake_tx("bo", today.start_of_day())
  yard_edits.follow_up(edit db, edit tx, "an edit")
  _ = bookings.save(backend.fake_user("bo"), edit db, edit tx, adding(ride(juniper, 1700, 1800)))
  expect db.requests.has("1")
  _ = bookings.save(backend.fake_user("bo"), edit db, edit tx, adding(junipers))
  expect not db.requests.has("1")
}

test "a yes that races a save and its cancellation never leaves the ride booked" {
  play(() => {
    Stable { manager, bo, di, .. } = month_with_pair()
    id = ask(bo, ride_covered_by(maple))
    simulate(only: [], () => {
      replies = tasks.map_index(2, i => {
        if i == 0 { return try_to_agree(di, id) }
        booked = try_plan(manager, ride_covered_by(biscuit))
        expect try_plan(bo, canceling(ride(juniper, 1000, 1100))) == "saved"
        booked
      })

      expect replies == [gone, "saved"]
        or replies == ["saved", "Juniper is already booked for a ride, 10am–11am."]
      expect diary(bo, juniper) == ["Orchard 8am–4pm"]
    })
  })
}

// ## Generated saves and yeses, beside a model that's written from NOTES.md

// All the times are within a few minutes of noon, which is when the steps begin.
data Step { kind: Kind, is_today: Bool, removes: u8?, adds: Drawn?, other: Drawn, repeats: Bool }
type Kind = ask | save | save_with_favor | agree | wait
type Steps = List<Step> where it.size <= 30

// Only Juniper and Biscuit are booked, and each is asked for the other's favors.
fn Step.plan(self, db: State) -> Plan? {
  date = if @is_today { today } else { tomorrow }
  booked = db.bookings_on(date)
  removed = if @removes is some(index) { booked.get(index % max(booked.size, 1)) } else { none }
  horse = removed?.horse else [juniper, biscuit][(try @adds).horse % 2]
  added = @adds.map(it => Booking { ..it.booking(), horse })
  lent = @other.booking()
  favor = Favor {
    horse: if @kind is not :ask { horse } else if horse == juniper { biscuit } else { juniper },
    paddock: lent.paddock(),
    spans: [lent.span],
  }

  Plan {
    date,
    change: Change { horse, removed, added },
    favor: if @kind is :save { none } else { favor },
    repeat: if @repeats { :week } else { :once },
  }
}

fn is_overtaken(plan: Plan, db: State, minute_now: Int) -> Bool {
  day = db.bookings_on(plan.date)
  if plan.change.removed is some(removed) and not day.has(removed) { return true }
  added = plan.change.added else return false
  for minute in added.span.from..added.span.to {
    if plan.date == today and minute < minute_now { continue }
    for it in day {
      is_alike = it.horse == added.horse and it.is_ride() == added.is_ride()
      if is_alike and it != plan.change.removed and it.span.covers(minute) { return true }
    }
  }

  false
}

fn given_up_by(plan: Plan, db: State, now: Moment) -> List<GivenUp> {
  :possible(outcome) = previews.of(backend.fake_user("bo"), db, now, plan) else return []
  outcome.given_up
}

test "just the requests that the model says are ended, and each is news once" (steps: Steps) {
  var db = small_state(), waiting = Map<Text, Plan>(), minute = 12 * 60, ended = 0
  yard = db.yard()

  for number, step in steps {
    now = today.start_of_day() + 1m * minute + 1ms * number
    match step.kind {
      :wait => minute += 1
      :ask => {
        plan = step.plan(db) else continue
        _ = planning.safe_outcome(yard, db.bookings_on(plan.date), plan, db.clock(now)) catch _ {
          continue
        }

        Plan { date, change, favor, repeat } = plan
        request = Request { date, change, favor: favor else never, repeat, message: "" }
        db.requests.insert("{number}", Private(yard.owner_of(change.horse) else never, request))
        waiting["{number}"] = plan
      }
      :save | :save_with_favor => {
        plan = step.plan(db) else continue
        owner = yard.owner_of(plan.change.horse) else never
        var tx = saved_state.fake_tx(owner, now)
        shown = given_up_by(plan, db, now)
        _ = bookings.save(
          backend.fake_user(owner),
          edit db,
          edit tx,
          plan,
          shown: shown,
        ) catch refusal {
          expect "{refusal}" != favor_not_shown
          continue
        }
      }
      :agree => {
        id = waiting.keys().get(step.other.horse % max(waiting.size, 1)) else continue
        helper = yard.owner_of(waiting.get(id)?.favor?.horse else never) else never
        var tx = saved_state.fake_tx(helper, now)
        shown = given_up_by(waiting.get(id) else never, db, now)
        requests.agree(
          backend.fake_user(helper),
          edit db,
          edit tx,
          id,
          shown: shown,
        ) catch refusal {
          expect "{refusal}" != favor_not_shown
          continue
        }

        _ = waiting.swap_remove(id)
      }
    }

    ended += waiting.count((_, plan) => is_overtaken(plan, db, minute))
    waiting.retain((_, plan) => not is_overtaken(plan, db, minute))
    expect db.requests.all().keys() == waiting.keys().sorted()
    for owner in ["bo", "cy"] {
      expect news.mine(backend.fake_user(owner), db).count(it => it.text.contains("has ended"))
        == ended
    }
  }
}
