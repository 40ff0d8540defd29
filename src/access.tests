import server/access_test { Customer }
import server/scenarios { anonymous }
import server/two_worlds
import ./account { joined, signed_in }
import ./main { play }
import ./people { invited }

// This fails if a user can see or change what's another's, or use what's only for staff. It finds
// each export by itself, so keep it when you replace the example. If the app is meant to share
// something, list that here.
test "each route keeps users apart" with scenarios {
  set_time_limit(5m)
  access_test.run(play, set_up_users, [
    :shared("/_calls/account/join"),
    :shared("/_calls/reset/*"),
    :shared("/_calls/streets/list"),
  ])
}

// The test above lets a `:shared` route send anything. This one plays a scene twice, changing only
// a secret, and fails if any route then sends an outsider something different. Copy it for each
// thing that your app hides, such as a private title or a bid.
test "only the chief can tell what a member's email address is" with scenarios {
  set_time_limit(5m)
  two_worlds.run(play, worlds => {
    (chief, (bo, _)) = (signed_in("chief"), invited("bo"))
    _ = worlds.secretly_either(
      owner: chief,
      outsiders: [bo, anonymous()],
      () => chief.post_call(Server.people.invite("Ann", "ann@example.com", :observer)),
      () => chief.post_call(Server.people.invite("Ann", "amy@example.com", :observer)),
    )
  })
}

// What a role may use follows `except`, so that a route that's added later is refused too.
const own_account = "/_calls/account/* /_calls/reset/* /_calls/session /_calls/sign_out"
const not_for_newcomers = "/_calls/* except {own_account}"

// This is called for each of two engineers, on one server. If the test can't make an export work,
// it prints a line to add here, and a release waits for that.
fn set_up_users(name: Str) -> Customer {
  (chief, (engineer, _)) = (signed_in("chief"), invited(name, :water))
  (signed_out, newcomer) = (joined("old-{name}"), joined("new-{name}"))
  expect signed_out.post("/_calls/sign_out", "").status() == 204
  (leaver, leaver_id) = invited("left-{name}", :chief)
  Customer {
    people: [engineer],
    staff: [copy chief],
    staff_only: [
      "/_calls/people/*", "/_calls/streets/add", "/_calls/streets/update", "/_calls/streets/remove",
    ],
    refused: [(signed_out, "/_calls/account/me"), (newcomer, not_for_newcomers)],
    leavers: [(leaver, chief.new_call(Server.people.set_disabled(leaver_id, true)))],
  }
}
