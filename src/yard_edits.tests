// Scenes in which a manager's edit takes booked time away.
import calls
import tasks
import test_tabs { BrowserTab, css, role }
import server/scenarios { TestClient }
import ../share/examples {
  adding, biscuit, canceling, day, duke, during, juniper, maple, meadow, orchard, replacing, ride,
  today, turnout, willow,
}
import ../share/yard { Horse }
import ./bookings
import ./horses
import ./main { play }
import ./recalls
import ./testing/account_steps { mail_to, news_for }
import ./testing/booking_steps { book, diary, try_plan }
import ./testing/stables { Stable, month_with_pair, open_stable, stable_with_pair }
import ./testing/yard_steps {
  close_paddock, edit_horse_as_shown, edit_not_shown, foresee_closing, try_to_close,
}

with scenarios

test "a manager who notes a feud sees what it cancels, and the owners are told" with test_tabs {
  play(() => {
    Stable { manager, ann, bo, cy, .. } = stable_with_pair()
    book(cy, turnout(biscuit, orchard, 900, 1200))
    tab = manager.open_tab("/horses")
    tab.click("Edit Juniper")
    tab.type("Fights with", "wil")
    tab.click(role(:option, "Willow"))
    expect tab.texts(css(".recalls li"))
      == ["Juniper Tue Mar 2, 9am–3pm", "Willow Tue Mar 2, 12pm–3pm"]
    expect diary(bo, juniper) == ["Orchard 9am–3pm"]

    since = scenarios.checkpoint()
    tab.click("Save and tell the owners")
    expect diary(bo, juniper) == [] and diary(bo, willow) == ["Orchard 9am–12pm"]
    expect news_for(ann)
      == ["Because of a change to Juniper's details, Willow is no longer booked 12pm–3pm."]
    expect news_for(bo).size == 1 and news_for(cy) == []
    expect mail_to("ann", since)[0] == news_for(ann)[0]
  })
}

test "a new enemy keeps the paddock time that it spends on a ride, which then can't be canceled" {
  play(() => {
    Stable { manager, cy, di, .. } = month_with_pair()
    book(di, turnout(maple, meadow, 900, 1500))
    book(cy, turnout(biscuit, meadow, 900, 1500))
    book(cy, ride(biscuit, 1000, 1100))
    expect edit_horse_as_shown(manager, biscuit, (edit horse) => { horse.enemies = [maple] })
      == [Recall { horse: biscuit, date: day(1), spans: [during(900, 1000), during(1100, 1500)] }]
    expect diary(cy, biscuit) == ["Meadow 10am–11am", "Ride 10am–11am"]
    expect diary(di, maple) == ["Meadow 9am–3pm"]
    expect try_plan(cy, canceling(ride(biscuit, 1000, 1100)))
      == "Biscuit and Maple fight, and would share Meadow, 10am–11am."
  })
}

test "closing a paddock cancels its time from now on" with test_tabs {
  play(() => {
    Stable { manager, bo, .. } = stable_with_pair()
    book(bo, turnout(juniper, orchard, 900, 1200), date: today)
    scenarios.wait(1h)
    tab = manager.open_tab("/paddocks")
    tab.click("Edit Orchard")
    tab.click("Closed until further notice")
    expect tab.count(css(".recalls li")) == 3
    scenarios.wait(5m)
    tab.click("Save and tell the owners")

    expect diary(bo, juniper, date: today) == ["Orchard 9am–10:05am"]
    expect news_for(bo) == [
      "Because of a change to Orchard, Juniper is no longer booked 10:05am–12pm, and loses time on 1 later day.",
    ]
    expect try_plan(bo, adding(turnout(juniper, orchard, 1600, 1700))) == "Orchard is closed."
  })
}

// Returns the manager's form, with the Orchard changed to hold fewer.
fn shrinking_the_orchard(manager: TestClient, capacity: Int) -> BrowserTab {
  tab = manager.open_tab("/paddocks")
  tab.click("Edit Orchard")
  tab.type("Most horses at once", "{capacity}")
  tab
}

test "a paddock that shrinks keeps the horses whose bookings run on from earlier" with test_tabs {
  play(() => {
    manager = open_stable().manager
    for horse in [juniper, willow] {
      book(manager, turnout(horse, orchard, 800, 1200))
      book(manager, turnout(horse, orchard, 1200, 1600))
    }

    book(manager, turnout(biscuit, orchard, 1000, 1600))
    tab = shrinking_the_orchard(manager, 2)
    expect tab.texts(css(".recalls li")) == ["Biscuit Tue Mar 2, 10am–4pm"]
    tab.click("Save and tell the owners")
    expect diary(manager, biscuit) == []
    for horse in [juniper, willow] {
      expect diary(manager, horse) == ["Orchard 8am–12pm", "Orchard 12pm–4pm"]
    }
  })
}

test "a horse arrives when its ride ends, and on a tie the newer horse stays in" with test_tabs {
  play(() => {
    (manager, second_day) = (open_stable().manager, day(2))
    book(manager, turnout(juniper, orchard, 800, 1600))
    book(manager, ride(juniper, 800, 1200))
    book(manager, turnout(biscuit, orchard, 1000, 1600))
    for horse in [biscuit, juniper] {
      book(manager, turnout(horse, orchard, 800, 1600), date: second_day)
    }

    tab = shrinking_the_orchard(manager, 1)
    expect tab.texts(css(".recalls li"))
      == ["Juniper Tue Mar 2, 12pm–4pm", "Biscuit Wed Mar 3, 8am–4pm"]
    tab.click("Save and tell the owners")
    expect diary(manager, juniper) == ["Orchard 8am–12pm", "Ride 8am–12pm"]
    expect diary(manager, biscuit) == ["Orchard 10am–4pm"]
    expect diary(manager, juniper, date: second_day) == ["Orchard 8am–4pm"]
    expect diary(manager, biscuit, date: second_day) == []
  })
}

test "a horse that has left loses its bookings, and can't be booked again" {
  play(() => {
    Stable { manager, bo, .. } = stable_with_pair()
    here = manager.send(Server.horses.in_yard()).horses.get(juniper) else never
    gone = Horse { ..here, has_left: true }
    shown = manager.send(Server.recalls.for_horse(juniper, gone))
    expect bo.send(Server.recalls.for_horse(juniper, gone)) fails e and e.kind is :forbidden
    expect manager.send(
      Server.horses.update(juniper, [shown[0]], calls.Edit.of(here, gone))
    ) fails _
    expect diary(bo, juniper) == ["Orchard 9am–3pm"]

    _ = manager.send(Server.horses.update(juniper, shown, calls.Edit.of(here, gone)))
    expect diary(bo, juniper) == [] and diary(bo, willow) == []
    expect bo.send(Server.bookings.on(none)).bookable == []
    expect try_plan(bo, adding(turnout(juniper, meadow, 900, 1000)))
      == "Juniper has left the stable."
  })
}

test "an edit is refused if it would now cancel more of a horse's time than the manager was shown" {
  play(() => {
    Stable { manager, cy, di, .. } = open_stable()
    out = turnout(biscuit, meadow, 900, 1200)
    book(cy, out)
    shown = foresee_closing(manager, meadow)

    meanwhile = each(
      replacing(out, turnout(biscuit, meadow, 900, 1201)),
      replacing(out, turnout(biscuit, meadow, 859, 1200)),
      adding(turnout(biscuit, meadow, 1400, 1500)),
      adding(turnout(duke, meadow, 900, 1200)),
      adding(out, date: day(2)),
    )
    expect try_plan(if meanwhile.change.horse == duke { di } else { cy }, meanwhile) == "saved"
    booked = cy.send(Server.bookings.on(meanwhile.date)).bookings
    expect try_to_close(manager, meadow, shown) == edit_not_shown
    expect cy.send(Server.bookings.on(meanwhile.date)).bookings == booked
      and news_for(cy) + news_for(di) == []

    _ = close_paddock(manager, meadow)
    expect cy.send(Server.bookings.on(meanwhile.date)).bookings == []
  })
}

test "if a horse is booked alone just as it's marked nervous, just one of the two is saved" {
  play(() => {
    Stable { manager, cy, .. } = open_stable()
    calm = manager.send(Server.horses.in_yard()).horses.get(biscuit) else never
    marking =
      Server.horses.update(biscuit, [], calls.Edit.of(calm, Horse { ..calm, needs_company: true }))

    booking = Server.bookings.save(adding(turnout(biscuit, meadow, 900, 1000)))
    simulate(only: [], () => {
      replies = tasks.map_index(2, i => if i == 0 {
        manager.post_call(marking)
      } else {
        cy.post_call(booking)
      })

      expect replies.map(reply => reply.status()).sorted() == [200, 400]
      expect replies[0].contains("haven't been shown") or replies[1].contains("would be alone")
    })
  })
}
