import server/scenarios { checkpoint, wait }
import ../share/examples { biscuit, juniper, maple, meadow, ride, ride_covered_by, turnout }
import ../share/plan { Change, Plan }
import ./main { play }
import ./people
import ./requests
import ./testing/account_steps { id_of, mail_to }
import ./testing/booking_steps { ask, book }
import ./testing/stables { Stable, stable_with_pair }
import ./testing/yard_steps { close_paddock }

with scenarios

test "a request is mailed to whoever is asked, and the answer to whoever asked" {
  play(() => {
    Stable { bo, cy, .. } = stable_with_pair()
    since = checkpoint()
    id = ask(bo, ride_covered_by(biscuit))
    expect mail_to("cy", since) == [
      "Bo asks whether you'd agree to this for Mar 2. Juniper has a ride, 10am–11am. Biscuit goes into Orchard for company, 10am–11am.",
      "https://app.example/inbox",
    ]
    expect mail_to("bo", since) == []

    cy.send(Server.requests.decline(id))
    expect mail_to("bo", since)[0]
      == "Cy can't spare Biscuit, so Juniper's bookings haven't changed."
    expect mail_to("ann", since) == []
  })
}

test "someone who has been disabled gets no mail until they're enabled again" {
  play(() => {
    Stable { manager, bo, cy, .. } = stable_with_pair()
    book(cy, turnout(biscuit, meadow, 900, 1000))
    cy_id = id_of(manager, "Cy")
    manager.send(Server.people.set_disabled(cy_id, true))
    since = checkpoint()
    shown = close_paddock(manager, meadow)
    expect shown.size == 1 and mail_to("cy", since) == []

    manager.send(Server.people.set_disabled(cy_id, false))
    _ = ask(bo, ride_covered_by(biscuit))
    expect mail_to("cy", since)[0].starts_with("Bo asks")
    expect since.outgoing_calls("MAIL cy@example.com").size == 1
  })
}

test "a yes is mailed to whoever asked, and to nobody else" {
  play(() => {
    Stable { bo, cy, .. } = stable_with_pair()
    id = ask(bo, ride_covered_by(biscuit))
    wait(20s)
    since = checkpoint()
    cy.send(Server.requests.agree(id))
    expect mail_to("bo", since)[0]
      == "Cy said yes. Juniper has a ride, 10am–11am. Biscuit goes into Orchard for company, 10am–11am."
    expect since.outgoing_calls("MAIL").size == 1
  })
}

test "an owner who asks the same thing over and over can't flood another's mail" {
  play(() => {
    Stable { bo, .. } = stable_with_pair()
    since = checkpoint()
    for _ in 0..60 {
      _ = bo.post_call(Server.requests.ask(ride_covered_by(biscuit), ""))
    }

    wait(5m)
    expect since.outgoing_calls("MAIL cy@example.com").size == 50
  })
}

// `ask` picks the request, and `withdraws` whether it's taken back at once.
data Pestering { ask: u8, withdraws: Bool }
type Pesterings = List<Pestering> where 1 <= it.size <= 4

test "however an owner asks, they cause at most 50 mails in a day" (habit: Pesterings) {
  set_time_limit(2m)
  play(() => {
    Stable { bo, .. } = stable_with_pair()
    since = checkpoint()
    for turn in 0..60 {
      Pestering { ask, withdraws } = habit[turn % habit.size]
      plan = Plan {
        ..ride_covered_by([biscuit, maple][ask % 2]),
        change: Change.adding(ride(juniper, 1000, 1001 + ask % 50)),
      }

      _ = bo.post_call(Server.requests.ask(plan, "{turn}"))
      if not withdraws { continue }
      for it in bo.send(Server.requests.list()) { bo.send(Server.requests.withdraw(it.id)) }
    }

    wait(5m)
    expect since.outgoing_calls("MAIL").size == 50
  })
}
