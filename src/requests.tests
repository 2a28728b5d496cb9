import tasks
import server/scenarios { kill, start, wait }
import ../share/examples {
  adding, biscuit, juniper, maple, meadow, ride, ride_covered_by, turnout, willow,
}
import ./horses
import ./main { play }
import ./people
import ./testing/account_steps { news_for }
import ./testing/booking_steps { ask, book, diary, gone, seen_by, try_plan, try_to_agree }
import ./testing/stables { Stable, stable_with_pair }
import ./testing/yard_steps { edit_horse }

with scenarios

test "a request books nothing until it's agreed to, and lasts through a restart" {
  play(() => {
    Stable { bo, cy, .. } = stable_with_pair()
    id = ask(bo, ride_covered_by(biscuit))
    expect diary(bo, juniper) == ["Orchard 9am–3pm"] and diary(bo, biscuit) == []
    kill()
    start([])

    expect try_to_agree(cy, id) == "saved"
    expect diary(bo, juniper) == ["Orchard 9am–3pm", "Ride 10am–11am"]
    expect diary(bo, biscuit) == ["Orchard 10am–11am"]
    expect news_for(bo) == [
      "Cy said yes. Juniper has a ride, 10am–11am. Biscuit goes into Orchard for company, 10am–11am.",
    ]
    expect news_for(cy) == [] and try_to_agree(cy, id) == gone
  })
}

test "only the other owner or a manager can answer, and only the asker can withdraw" {
  play(() => {
    Stable { manager, ann, bo, cy, .. } = stable_with_pair()
    id = ask(bo, ride_covered_by(biscuit))
    expect [copy manager, copy ann, copy bo, copy cy].map(
      it => seen_by(it).map(listed => listed.part.name).join("")
    ) == ["onlooker", "", "asker", "helper"]
    expect try_to_agree(ann, id) == gone
      and try_to_agree(bo, id).starts_with("Only Biscuit's owner")
    expect ann.send(Server.requests.decline(id)) fails e and e.message == gone
    expect cy.send(Server.requests.withdraw(id)) fails e and e.message == gone

    expect try_to_agree(manager, id) == "saved"
    expect news_for(bo).size == 1 and news_for(cy) == news_for(bo)
  })
}

test "nobody can ask for another's horse, for something unsafe, or without end" {
  play(() => {
    Stable { ann, bo, .. } = stable_with_pair()
    expect ann.send(Server.requests.ask(ride_covered_by(biscuit), "")) fails e
      and e.kind is :forbidden
    too_long = Plan { ..ride_covered_by(biscuit), change: adding(ride(juniper, 1000, 1200)).change }
    expect bo.send(Server.requests.ask(too_long, "")) fails e
      and e.message.starts_with("Willow would be alone")

    for _ in 0..2 { _ = ask(bo, ride_covered_by(biscuit)) }
    expect seen_by(bo).size == 1
    for minutes in 1..=10 {
      shorter = Plan { ..too_long, change: adding(ride(juniper, 1000, 1000 + minutes)).change }
      expect (bo.send(Server.requests.ask(shorter, "")) fails _) == (minutes == 10)
    }

    // Bo's ten don't count against Ann, who could otherwise tell that they're there.
    anns = Plan { ..ride_covered_by(biscuit), change: adding(ride(willow, 1000, 1100)).change }
    ann.send(Server.requests.ask(anns, ""))
    expect seen_by(ann).size == 1
  })
}

test "an owner can make 50 requests in a day, whatever the others have made" {
  play(() => {
    Stable { ann, bo, .. } = stable_with_pair()
    for _ in 0..50 { _ = ask(bo, ride_covered_by(biscuit)) }
    expect bo.send(Server.requests.ask(ride_covered_by(biscuit), "")) fails e
      and e.message == "You've made 50 requests today. Ask a manager to book it."
    expect seen_by(bo).size == 1

    anns = Plan { ..ride_covered_by(biscuit), change: adding(ride(willow, 1000, 1100)).change }
    ann.send(Server.requests.ask(anns, ""))
    wait(15h)
    _ = ask(bo, ride_covered_by(biscuit))
  })
}

test "a yes is refused if the request has gone stale" {
  play(() => {
    Stable { manager, bo, cy, .. } = stable_with_pair()
    id = ask(bo, ride_covered_by(biscuit))
    yard = manager.send(Server.horses.in_yard())
    expected = match each("withdrawn", "unsafe", "late", "sold", "disabled") {
      "withdrawn" => {
        bo.send(Server.requests.withdraw(id))
        gone
      }
      "unsafe" => {
        book(cy, ride(biscuit, 1045, 1200))
        "Willow would be alone in Orchard, 10:45am–11am."
      }
      "late" => {
        wait(26h)
        "That time has already passed."
      }
      "sold" => {
        edit_horse(manager, juniper, (edit horse) => {
          horse.owner_id = yard.owner_of(willow) else never
        })

        "Juniper has a new owner, who hasn't asked for this."
      }
      else => {
        manager.send(Server.people.set_disabled(yard.owner_of(juniper) else never, true))
        gone
      }
    }

    expect try_to_agree(cy, id) == expected
    expect diary(cy, juniper) == ["Orchard 9am–3pm"]
  })
}

test "if two owners who were both asked say yes at once, the ride is booked once" {
  play(() => {
    Stable { bo, cy, di, .. } = stable_with_pair()
    answers = [(cy, ask(bo, ride_covered_by(biscuit))), (di, ask(bo, ride_covered_by(maple)))]
    simulate(only: [], () => {
      replies = tasks.map_index(2, i => try_to_agree(answers[i].0, answers[i].1))
      expect replies.sorted() == [gone, "saved"]
      expect diary(bo, biscuit).size + diary(bo, maple).size == 1
    })
  })
}

test "an owner hears of a no, and of what a manager has done, and only they can dismiss it" {
  play(() => {
    Stable { manager, bo, cy, .. } = stable_with_pair()
    cy.send(Server.requests.decline(ask(bo, ride_covered_by(biscuit))))
    book(manager, turnout(juniper, meadow, 1600, 1700))
    expect news_for(bo) == [
      "Manager made a change. Juniper has time in Meadow, 4pm–5pm.",
      "Cy can't spare Biscuit, so Juniper's bookings haven't changed.",
    ]

    ids = bo.send(Server.news.mine()).map(item => item.id)
    cy.send(Server.news.dismiss(ids))
    bo.send(Server.news.dismiss([ids[0]]))
    expect news_for(bo).size == 1 and news_for(bo)[0].starts_with("Cy can't")
  })
}

test "a manager who books a ride with a substitute tells both owners" {
  play(() => {
    Stable { manager, ann, bo, cy, .. } = stable_with_pair()
    expect try_plan(manager, ride_covered_by(biscuit)) == "saved"
    expect news_for(bo).size == 1 and news_for(cy) == news_for(bo) and news_for(ann) == []
  })
}
