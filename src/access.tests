import server/access_test { Customer }
import server/request_search
import server/scenarios { Reply, TestClient, anonymous }
import server/two_worlds
import ../share/examples {
  adding, biscuit, canceling, day, during, juniper, maple, replacing, ride, ride_covered_by,
  turnout, willow,
}
import ../share/plan { Change, Favor, Plan }
import ../share/yard { Horse, HorseId, Note, Paddock }
import ./account
import ./bookings
import ./clearing { Proposal }
import ./horses
import ./main { play }
import ./news
import ./paddocks
import ./people
import ./periods
import ./previews
import ./testing/account_steps { invited, news_for, signed_in }
import ./testing/booking_steps { ask, book, seen_by, try_plan }
import ./testing/period_steps { lasting, put }
import ./testing/stables { Stable, month_with_pair, stable_with_pair }
import ./testing/yard_steps { edit_horse }
import ./time_zone

// This fails if a user can see or change what's another's, or use what's only for staff. It finds
// each export by itself, so only what the stable is meant to share is listed here.
test "each route keeps users apart" with scenarios {
  set_time_limit(5m)
  access_test.run(play, set_up_users, [
    :shared("/_calls/reset/*"),
    :shared("/_calls/paddocks/list"),
    :shared("/_calls/horses/list"),
    :shared("/_calls/horses/in_yard"),
    :shared("/_calls/bookings/on"),
    :shared("/_calls/bookings/ahead"),
    :shared("/_calls/time_zone/current"),
    :shared("/_calls/previews/of"),
    // A refusal names the horses that it's about, whoever owns them.
    :shared_reply("/_calls/bookings/save"),
    :shared_reply("/_calls/previews/suggestions"),
    // An owner may ask for any other's horse.
    :shared("/_calls/requests/ask"),
    // Anyone may use any paddock.
    :shared_input("/*", "paddock"),
    :shared_input("/_calls/bookings/save", "turnout"),
    // A day's row has everyone's bookings. state.tests covers whose may change.
    :shared_table("days"),
  ])
}

test "no series of requests breaks a rule, or panics" (seed: request_search.Seed) with scenarios {
  set_time_limit(5m)
  request_search.run(play, seed, set_up_for_search)
}

// The search replays these with other values, and can't make them up by itself.
fn set_up_for_search(name: Str) -> Customer {
  customer = set_up_users(name)
  manager = signed_in("manager")
  manager.send(Server.time_zone.choose("America/New_York"))
  manager.send(Server.time_zone.choose("Europe/Berlin"))
  horse = customer.people[0].send(Server.bookings.on(none)).my_horses[0]
  edit_horse(manager, horse, (edit edited) => { edited.note = "Bites" })
  edit_horse(manager, horse, (edit edited) => { edited.note = "" })
  manager.send(Server.periods.lift(put(manager, lasting(:horse(horse), (1, 930), (1, 945)))))
  _ = put(manager, lasting(:horse(horse), (2, 0), (2, 1200)))
  customer
}

// The first test lets a `:shared` route send anything. This one plays a scene twice, changing only
// a secret, and fails if any route then sends an outsider something different. There's a test like
// it below for each other secret.
test "only a manager can tell what a member's email address is" with scenarios {
  set_time_limit(5m)
  two_worlds.run(play, worlds => {
    Stable { manager, bo, .. } = stable_with_pair()
    _ = worlds.secretly_either(
      owner: manager,
      outsiders: [bo, anonymous()],
      () => manager.post_call(Server.people.invite("Ed", "ed@example.com", :owner)),
      () => manager.post_call(Server.people.invite("Ed", "edwin@example.com", :owner)),
    )
    try_each_write(bo, juniper)
  })
}

test "another owner can't tell what a request says" with scenarios {
  set_time_limit(5m)
  two_worlds.run(play, worlds => {
    Stable { ann, bo, cy, .. } = stable_with_pair()
    _ = worlds.secretly_either(
      owner: bo,
      outsiders: [ann, anonymous()],
      () => ask_again_after_a_no(bo, cy, "I'll do your mucking out"),
      () => ask_again_after_a_no(bo, cy, "Ann never helps"),
    )
    expect ann.post_call(Server.requests.agree(seen_by(bo)[0].id)).status() == 404
    try_each_write(ann, willow)
  })
}

test "another owner can't tell whether a request exists, even by its id" with scenarios {
  set_time_limit(5m)
  two_worlds.run(play, worlds => {
    Stable { manager, ann, bo, .. } = stable_with_pair()
    listed = worlds.secretly(owner: bo, outsiders: [ann, anonymous()], () => {
      bo.send(Server.requests.ask(ride_covered_by(biscuit), ""))
      bo.post_call(Server.requests.list())
    })

    id = listed.text_at("0.id")
    for answer in [
      Server.requests.agree(id),
      Server.requests.decline(id),
      Server.requests.withdraw(id),
    ] {
      expect ann.post_call(answer).status() == 404
    }

    try_each_write(ann, willow)
    book(manager, ride(willow, 1800, 1900))  // Now Ann has news, whose id could count rows.
  })
}

test "nobody else can tell that a request has ended, even the owner whose yes ended it"
    with scenarios {
  set_time_limit(5m)
  is_by_manager = each(false, true)
  two_worlds.run(play, worlds => {
    Stable { manager, ann, bo, cy, .. } = month_with_pair()
    id = ask(bo, ride_covered_by(biscuit))
    _ = worlds.secretly(
      owner: bo,
      outsiders: [ann, cy, anonymous()],
      () => bo.post_call(Server.requests.ask(ride_covered_by(maple), "")),
    )

    // A manager's yes is news to Cy, whose id could count Di's.
    (if is_by_manager { manager } else { cy }).send(Server.requests.agree(id))
    try_each_write(ann, willow)
  })
}

test "the news that a request has ended doesn't show whether another ended too" with scenarios {
  set_time_limit(5m)
  two_worlds.run(play, worlds => {
    Stable { manager, bo, di, .. } = month_with_pair()
    _ = worlds.secretly(
      owner: bo,
      outsiders: [di, anonymous()],
      () => bo.post_call(Server.requests.ask(ride_covered_by(biscuit), "")),
    )

    _ = ask(bo, ride_covered_by(maple))
    expect try_plan(manager, ride_covered_by(biscuit)) == "saved"
    expect news_for(di).size == 1
    try_each_write(di, maple)
  })
}

// Dismissing it changes nothing else, so here the only secret is the news.
test "nobody else can tell whether an owner has news, not even a manager" with scenarios {
  set_time_limit(5m)
  two_worlds.run(play, worlds => {
    Stable { manager, ann, bo, cy, .. } = stable_with_pair()
    cy.send(Server.requests.decline(ask(bo, ride_covered_by(biscuit))))
    ids = bo.send(Server.news.mine()).map(item => item.id)
    _ = worlds.secretly(
      owner: bo,
      outsiders: [manager, ann, anonymous()],
      () => bo.post_call(Server.news.dismiss(ids)),
    )
    for outsider in [copy manager, copy ann] { outsider.send(Server.news.dismiss(ids)) }
    manager.send(Server.time_zone.choose("UTC"))
    expect manager.send(Server.requests.agree(ids[0])) fails e and e.kind is :not_found
    try_each_write(ann, willow)
    book(manager, ride(willow, 1800, 1900))
  })
}

fn ask_again_after_a_no(bo: TestClient, cy: TestClient, message: Note) -> Reply {
  cy.send(Server.requests.decline(ask(bo, ride_covered_by(biscuit))))
  bo.post_call(Server.requests.ask(ride_covered_by(biscuit), message))
}

// two_worlds can't make up the arguments for these, so the outsider sends them in the scene.
fn try_each_write(outsider: TestClient, horse: HorseId) {
  book(outsider, ride(horse, 1600, 1700))
  plan = Plan { ..ride_covered_by(biscuit), change: Change.adding(ride(horse, 1000, 1100)) }
  outsider.send(Server.requests.ask(plan, ""))
  expect outsider.send(Server.requests.agree("1")) fails e and e.kind is :not_found
  outsider.send(Server.periods.lift(put(outsider, lasting(:horse(horse), (1, 1630), (1, 1700)))))
  expect outsider.send(Server.time_zone.choose("UTC")) fails e and e.kind is :forbidden
}

// This is called for each of two users, on one server. If the test can't make an export work, it
// prints a line to add here, and a release waits for that.
fn set_up_users(name: Str) -> Customer {
  ((user, user_id), (signed_out, _)) = (invited(name), invited("old-{name}"))
  expect signed_out.post("/_calls/sign_out", "").status() == 204
  (manager, (leaver, leaver_id)) = (signed_in("manager"), invited("left-{name}", :manager))
  horse = manager.send(Server.horses.add(Horse { name: "{name}'s horse", owner_id: user_id }))
  paddock = manager.send(Server.paddocks.add(Paddock { name: "{name}'s field" }))
  (friend, friend_id) = invited("friend-{name}")
  pony = manager.send(Server.horses.add(Horse { name: "{name}'s pony", owner_id: friend_id }))
  foal = manager.send(Server.horses.add(Horse {
    name: "{name}'s foal",
    owner_id: friend_id,
    needs_company: true,
  }))

  out = turnout(horse, paddock, 900, 1000)
  book(manager, out)
  book(manager, turnout(foal, paddock, 900, 1000))

  _ = put(manager, Proposal { ..lasting(:horse(horse), (5, 0), (5, 1200)), substitute: pony })
  book(user, ride(horse, 900, 1000), date: day(6))
  _ = put(user, lasting(:horse(horse), (6, 0), (6, 1200), reason: "{name}'s vet says so"))

  // The test needs a save that works however often it's sent, and tries leaving out each optional
  // part. Here the foal would be alone without `added`, and the horse booked twice without
  // `removed`.
  plan = Plan {
    ..replacing(out, out),
    favor: Favor { horse, paddock, spans: [during(1300, 1400)] },
  }

  _ = user.send(Server.previews.of(plan))
  _ = user.send(Server.previews.suggestions(plan))
  expect try_plan(user, plan) == "saved"

  // Each of these is news to the user. The test uses up several items.
  for _ in 0..5 { expect try_plan(manager, plan) == "saved" }
  book(manager, ride(horse, 1600, 1700))
  expect try_plan(user, canceling(ride(horse, 1600, 1700))) == "saved"
  for from in [1100, 1200, 1500] {
    favor = Favor { horse: pony, paddock, spans: [during(from, from + 30)] }
    user.send(
      Server.requests.ask(
        Plan { ..adding(ride(horse, from, from + 30)), favor },
        "Please, from {name}",
      )
    )
  }

  user.send(Server.news.dismiss([user.send(Server.news.mine())[0].id]))
  user.send(Server.account.change_password("a-password", "a-password"))  // This ends the session.

  Customer {
    people: [signed_in(name), friend],
    staff: [copy manager],  // They may see every user's data.
    staff_only: [
      "/_calls/people/*", "/_calls/paddocks/add", "/_calls/paddocks/update", "/_calls/horses/add",
      "/_calls/horses/update", "/_calls/recalls/*", "/_calls/time_zone/matching",
      "/_calls/time_zone/choose",
    ],
    refused: [(signed_out, "/_calls/account/me")],
    leavers: [(leaver, manager.new_call(Server.people.set_disabled(leaver_id, true)))],
  }
}
