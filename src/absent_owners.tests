// Scenes in which a horse's owner is disabled, or hasn't accepted their invitation.
import test_tabs
import server/scenarios { TestClient, anonymous, becomes_true, checkpoint, wait }
import ../share/examples {
  adding, canceling, juniper, maple, orchard, ride, ride_covered_by, turnout, willow,
}
import ../share/plan { Plan }
import ../share/yard { Horse }
import ./account
import ./horses
import ./main { play }
import ./people
import ./previews
import ./requests
import ./reset
import ./testing/account_steps { id_of, invited, mailed_code }
import ./testing/booking_steps { ask, diary, seen_by, try_to_agree }
import ./testing/stables { Stable, month_with_pair }
import ./testing/yard_steps { edit_horse }

with scenarios

// Who is offered to stand in for Juniper tomorrow, from 10 to 11.
fn substitutes(person: TestClient) -> List<Text> {
  yard = person.send(Server.horses.in_yard())
  offered = person.send(Server.previews.suggestions(adding(ride(juniper, 1000, 1100))))
  offered
    .filter_map(it => it.plan.favor)
    .filter(it => it.paddock is not none)
    .map(it => yard.horse_name(it.horse))
}

test "an owner isn't offered the horse of someone who can't answer, and can't ask for it" {
  play(() => {
    Stable { manager, bo, .. } = month_with_pair()
    manager.send(Server.people.set_disabled(id_of(manager, "Di"), true))
    before_invitation = checkpoint()
    manager.send(Server.people.invite("Ed", "ed@example.com", :owner))
    code = mailed_code("Ed", before_invitation)
    _ = manager.send(Server.horses.add(Horse { name: "Clover", owner_id: id_of(manager, "Ed") }))
    expect substitutes(bo) == ["Biscuit"]
    expect substitutes(manager) == ["Biscuit", "Clover", "Maple"]

    since = checkpoint()
    expect bo.send(Server.requests.ask(ride_covered_by(maple), "")) fails e
      and e.message == "Maple's owner can't answer. Ask a manager to book it."
    wait(20s)
    expect since.outgoing_calls("MAIL").is_empty() and seen_by(manager) == []

    anonymous().send(Server.reset.set_password(code, "a-password"))
    expect substitutes(bo) == ["Biscuit", "Clover"]
  })
}

test "a request stays when the owner who was asked is disabled, and a manager's yes books it" {
  play(() => {
    Stable { manager, bo, .. } = month_with_pair()
    id = ask(bo, ride_covered_by(maple))
    manager.send(Server.people.set_disabled(id_of(manager, "Di"), true))
    expect bo.send(Server.requests.ask(ride_covered_by(maple), "")) fails _
    expect seen_by(bo).map(it => it.id) == [id] and try_to_agree(manager, id) == "saved"
    expect diary(bo, juniper) == ["Orchard 8am–4pm", "Ride 10am–11am"]
  })
}

test "an open form stops offering a horse once its owner is disabled" with test_tabs {
  play(() => {
    Stable { manager, bo, .. } = month_with_pair()
    tab = bo.open_tab("/?day=2027-03-02")
    tab.click("Book a ride for Juniper")
    tab.click("Maple comes for company")
    manager.send(Server.people.set_disabled(id_of(manager, "Di"), true))
    expect becomes_true(5s, () => not tab.is_visible("Maple comes for company"))
    expect tab.is_visible("Biscuit comes for company") and tab.is_disabled("Book it")
  })
}

type Standing = joined | invited | disabled | invited_and_disabled | enabled_again

// Adds Ed, and returns his id.
fn add_ed(manager: TestClient, standing: Standing) -> Text {
  if standing is :invited | :invited_and_disabled {
    manager.send(Server.people.invite("Ed", "ed@example.com", :owner))
  } else {
    _ = invited("Ed")
  }

  id = id_of(manager, "Ed")
  if standing is not (:joined | :invited) { manager.send(Server.people.set_disabled(id, true)) }
  if standing is :enabled_again { manager.send(Server.people.set_disabled(id, false)) }
  id
}

test "a favor of any kind is offered, and can be asked for, just when its owner can sign in" {
  (standing, horse) = (each(Standing.all), each(willow, maple))
  play(() => {
    Stable { manager, bo, .. } = month_with_pair()
    ed = add_ed(manager, standing)
    can_sign_in =
      anonymous().post_call(Server.account.sign_in("ed@example.com", "a-password")).status() == 200
    wanted = [adding(ride(juniper, 1000, 1100)), canceling(turnout(juniper, orchard, 800, 1600))]
    usual = wanted.flat_map(plan => offers(bo, plan))
    for_manager = wanted.flat_map(plan => offers(manager, plan))
    expect usual.count(plan => plan.favor?.horse == horse) == 2

    edit_horse(manager, horse, (edit edited) => { edited.owner_id = ed })
    answerable = usual.filter(plan => can_sign_in or plan.favor?.horse != horse)
    expect wanted.flat_map(plan => offers(bo, plan)) == answerable
    expect wanted.flat_map(plan => offers(manager, plan)) == for_manager
    for plan in usual.filter(it => it.favor is not none) {
      expect (bo.send(Server.requests.ask(plan, "")) fails _) != answerable.has(plan)
    }
  })
}

fn offers(person: TestClient, wanted: Plan) -> List<Plan> {
  person.send(Server.previews.suggestions(wanted)).map(it => it.plan)
}
