// Scenes in which a horse's owner is disabled, or hasn't accepted their invitation.
import server/scenarios { TestClient, anonymous, checkpoint, wait }
import ../share/examples { duke, juniper, ride }
import ../share/yard { Horse }
import ./account { mailed_code }
import ./four_owners { Owners, four_owners }
import ./horses
import ./main { play }
import ./people { id_of }
import ./previews
import ./requests { ride_covered_by, seen_by }
import ./reset
import ./stable { adding }

with scenarios

// Who is offered to stand in for Juniper tomorrow, from 10 to 11.
fn substitutes(person: TestClient) -> List<Text> {
  yard = person.send(Server.horses.in_yard())
  offered = person.send(Server.previews.suggestions(adding(ride(juniper, 1000, 1100))))
  offered
    .filter_map(it => it.plan.favor)
    .filter(it => it.paddock is not none)
    .map(it => yard.horse_name(it.horse))
}

test "an owner isn't offered the horse of someone who can't answer, and can't ask for it" {
  play(() => {
    Owners { manager, bo, .. } = four_owners()
    manager.send(Server.people.set_disabled(id_of(manager, "Di"), true))
    before_invitation = checkpoint()
    manager.send(Server.people.invite("Ed", "ed@example.com", :owner))
    code = mailed_code("Ed", before_invitation)
    _ = manager.send(Server.horses.add(Horse { name: "Maple", owner_id: id_of(manager, "Ed") }))
    expect substitutes(bo) == ["Biscuit"]
    expect substitutes(manager) == ["Biscuit", "Duke", "Maple"]

    since = checkpoint()
    expect bo.send(Server.requests.ask(ride_covered_by(duke), "")) fails e
      and e.message == "Duke's owner can't answer. Ask a manager to book it."
    wait(20s)
    expect since.outgoing_calls("MAIL").is_empty() and seen_by(manager) == []

    anonymous().send(Server.reset.set_password(code, "a-password"))
    expect substitutes(bo) == ["Biscuit", "Maple"]
  })
}
