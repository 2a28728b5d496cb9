// Scenes in which someone is invited under a name, or takes a new one.
import calls
import server/scenarios { TestClient, checkpoint, wait }
import ./account { UserName }
import ./four_owners { Owners, four_owners }
import ./main { play }
import ./people

with scenarios

const taken = "Someone else has that name. Add something to tell them apart."

// Each of these returns "saved", or else what the person is told.
fn try_to_rename(person: TestClient, name: UserName) -> Text {
  change = calls.Edit.of(person.send(Server.account.me()).name, name)
  _ = person.send(Server.account.rename(change)) catch refusal { return refusal.message }
  "saved"
}

fn try_to_invite(manager: TestClient, name: UserName, email: Str) -> Text {
  _ = manager.send(Server.people.invite(name, email, :owner)) catch refusal {
    return refusal.message
  }

  "saved"
}

fn everyone(manager: TestClient) -> List<Text> {
  manager.send(Server.people.list()).map(person => Text(person.name))
}

test "nobody is renamed or invited under someone else's name" {
  play(() => {
    Owners { manager, bo, .. } = four_owners()
    expect try_to_rename(bo, " ann ") == taken and try_to_rename(bo, "Manager") == taken
    expect try_to_rename(bo, "BO") == "saved"

    since = checkpoint()
    expect try_to_invite(manager, "Ann", "ann.b@example.com") == taken
    wait(20s)
    expect since.outgoing_calls("MAIL").is_empty()
    for _ in 0..2 {
      expect try_to_invite(manager, "Ann B", "ann.b@example.com") == "saved"
    }

    expect everyone(manager) == ["Manager", "Ann", "BO", "Cy", "Di", "Ann B"]
  })
}
