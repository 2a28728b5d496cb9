// Scenes in which someone is invited under a name, or takes a new one.
import calls
import tasks
import test_tabs
import server/scenarios { TestClient, anonymous, checkpoint, kill, start, wait }
import ./account { UserName }
import ./main { play }
import ./people
import ./reset
import ./testing/account_steps { id_of, mailed_code, signed_in }
import ./testing/stables { Stable, month_with_pair }

with scenarios

const taken = "Someone else has that name. Add something to tell them apart."

// Each of these returns "saved", or else what the person is told.
fn try_to_rename(person: TestClient, name: UserName) -> Text {
  change = calls.Edit.of(person.send(Server.account.me()).name, name)
  _ = person.send(Server.account.rename(change)) catch refusal { return refusal.message }
  "saved"
}

fn try_to_invite(manager: TestClient, name: UserName, email: Str) -> Text {
  _ = manager.send(Server.people.invite(name, email, :owner)) catch refusal {
    return refusal.message
  }

  "saved"
}

fn everyone(manager: TestClient) -> List<Text> {
  manager.send(Server.people.list()).map(person => Text(person.name))
}

test "nobody is renamed or invited under someone else's name" {
  play(() => {
    Stable { manager, bo, .. } = month_with_pair()
    expect try_to_rename(bo, " ann ") == taken and try_to_rename(bo, "Manager") == taken
    expect try_to_rename(bo, "BO") == "saved"

    since = checkpoint()
    expect try_to_invite(manager, "Ann", "ann.b@example.com") == taken
    wait(20s)
    expect since.outgoing_calls("MAIL").is_empty()
    for _ in 0..2 {
      expect try_to_invite(manager, "Ann B", "ann.b@example.com") == "saved"
    }

    expect everyone(manager) == ["Manager", "Ann", "BO", "Cy", "Di", "Ann B"]
  })
}

test "a name is kept for someone who is invited or disabled, until an invitation is withdrawn" {
  play(() => {
    Stable { manager, bo, .. } = month_with_pair()
    manager.send(Server.people.set_disabled(id_of(manager, "Di"), true))
    expect try_to_invite(manager, "Zoë", "zoe@example.com") == "saved"
    for name in [UserName("di"), "ZOE\u{308}"] {
      expect try_to_rename(bo, name) == taken
      expect try_to_invite(manager, name, "new@example.com") == taken
    }

    manager.send(Server.people.withdraw(id_of(manager, "Zoë")))
    expect try_to_rename(bo, "Zoë") == "saved"
      and try_to_invite(manager, "Bo", "new@example.com") == "saved"
  })
}

test "inviting an address again under someone else's name leaves its first link working" {
  play(() => {
    (manager, since) = (signed_in("manager"), checkpoint())
    expect try_to_invite(manager, "Ed", "ed@example.com") == "saved"
    code = mailed_code("Ed", since)
    expect try_to_invite(manager, "Manager", "ed@example.com") == taken
    anonymous().send(Server.reset.set_password(code, "a-password"))
    expect everyone(manager) == ["Manager", "Ed"]
  })
}

test "of two people who take one name at once, just one is refused" {
  is_invitation = each(false, true)
  play(() => {
    Stable { manager, cy, di, .. } = month_with_pair()
    simulate(only: [], () => {
      replies = tasks.map_index(2, i => {
        if i == 0 { return try_to_rename(cy, "Sam") }
        if is_invitation {
          try_to_invite(manager, "Sam", "sam@example.com")
        } else {
          try_to_rename(di, "Sam")
        }
      })

      expect replies.sorted() == [taken, "saved"]
        and everyone(manager).count(it => it == "Sam") == 1
    })
  })
}

test "a new ADMIN_EMAIL adds another Manager, and people who share a name keep it" {
  play(() => {
    first = signed_in("manager")
    expect try_to_rename(first, "Ruth") == "saved"
    expect try_to_invite(first, "Manager", "ed@example.com") == "saved"
    kill()
    start(["ADMIN_EMAIL=second@example.com"])

    second = signed_in("second")
    expect everyone(second) == ["Ruth", "Manager", "Manager"]
    expect try_to_invite(second, "Manager", "ed@example.com") == "saved"
    expect try_to_rename(second, "MANAGER") == "saved"
    expect try_to_rename(second, "Sam") == "saved" and try_to_rename(second, "Manager") == taken
  })
}

test "both forms say that a name is taken, and keep what was typed" with test_tabs {
  play(() => {
    Stable { manager, bo, .. } = month_with_pair()
    own = bo.open_tab("/account")
    own.type("Your name", "Ann")
    own.click("Save name")
    expect own.is_visible(taken) and own.value("Your name") == "Ann"
    own.type("Your name", "Bo B")
    own.click("Save name")
    expect not own.is_visible(taken) and everyone(manager).has("Bo B")

    office = manager.open_tab("/people")
    office.click("Invite someone")
    office.type("Their name", "Ann")
    office.type("Their email", "ann.b@example.com")
    office.click("Send invitation")
    expect office.is_visible(taken) and office.value("Their email") == "ann.b@example.com"
  })
}
