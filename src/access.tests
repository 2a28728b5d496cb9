import server/access_test { Customer }
import server/scenarios { anonymous }
import server/two_worlds
import ../share/examples { ride }
import ../share/yard { Horse }
import ./account { signed_in }
import ./main { play }
import ./people { invited }
import ./stable { book, replacing, try_plan }
import ./horses
import ./previews

// This fails if a user can see or change what's another's, or use what's only for staff. It finds
// each export by itself, so keep it when you replace the example. If the app is meant to share
// something, list that here.
test "each route keeps users apart" with scenarios {
  set_time_limit(5m)
  access_test.run(play, set_up_users, [
    :shared("/_calls/reset/*"),
    :shared("/_calls/paddocks/list"),
    :shared("/_calls/horses/list"),
    :shared("/_calls/bookings/on"),
    // A refusal names the horses that it's about, whoever owns them.
    :shared_reply("/_calls/bookings/save"),
    :shared_reply("/_calls/previews/of"),
    // A day's row has everyone's bookings. state.tests covers whose may change.
    :shared_table("days"),
  ])
}

// The test above lets a `:shared` route send anything. This one plays a scene twice, changing only
// a secret, and fails if any route then sends an outsider something different. Copy it for each
// thing that your app hides, such as a private title or a bid.
test "only a manager can tell what a member's email address is" with scenarios {
  set_time_limit(5m)
  two_worlds.run(play, worlds => {
    (manager, (bo, bo_id)) = (signed_in("manager"), invited("bo"))
    juniper = manager.send(Server.horses.add(Horse { name: "Juniper", owner_id: bo_id }))
    _ = worlds.secretly_either(
      owner: manager,
      outsiders: [bo, anonymous()],
      () => manager.post_call(Server.people.invite("Ann", "ann@example.com", :owner)),
      () => manager.post_call(Server.people.invite("Ann", "amy@example.com", :owner)),
    )
    book(bo, ride(juniper, 900, 1000))
  })
}

// This is called for each of two users, on one server. If the test can't make an export work, it
// prints a line to add here, and a release waits for that.
fn set_up_users(name: Str) -> Customer {
  ((user, user_id), (signed_out, _)) = (invited(name), invited("old-{name}"))
  expect signed_out.post("/_calls/sign_out", "").status() == 204
  (manager, (leaver, leaver_id)) = (signed_in("manager"), invited("left-{name}", :manager))
  horse = manager.send(Server.horses.add(Horse { name: "{name}'s horse", owner_id: user_id }))
  trot = ride(horse, 900, 1000)
  book(user, trot)
  _ = user.send(Server.previews.of(replacing(trot, trot)))
  expect try_plan(user, replacing(trot, trot)) == "saved"
  Customer {
    people: [user],
    staff: [copy manager],  // They may see every user's data.
    staff_only: [
      "/_calls/people/*", "/_calls/paddocks/add", "/_calls/paddocks/update", "/_calls/horses/add",
      "/_calls/horses/update",
    ],
    refused: [(signed_out, "/_calls/account/me")],
    leavers: [(leaver, manager.new_call(Server.people.set_disabled(leaver_id, true)))],
  }
}
