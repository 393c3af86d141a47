import server/access_test { Customer }
import server/scenarios { anonymous }
import server/two_worlds
import ./account { signed_in }
import ./main { play }
import ./people { id_of, joined }

// The committee all work on the same data, so this tests the roles. It finds each export by itself.
test "each route refuses those whose role doesn't allow it" with scenarios {
  set_time_limit(5m)
  access_test.run(play, set_up_users, [
    :shared("/_calls/reset/*"),
    :shared("/_calls/organizations/*"),
    :shared("/_calls/ties/declare"),
  ])
}

// This plays a scene twice, changing only a secret, and fails if any route then sends an outsider
// something different.
test "only the secretary can tell what a member's email address is" with scenarios {
  set_time_limit(5m)
  two_worlds.run(play, worlds => {
    (secretary, bo) = (signed_in("secretary"), joined("Bo", :chair))
    _ = worlds.secretly_either(
      owner: secretary,
      outsiders: [bo, anonymous()],
      () => secretary.post_call(Server.people.invite("Ann", "ann@example.com", :member)),
      () => secretary.post_call(Server.people.invite("Ann", "amy@example.com", :member)),
    )
  })
}

// This is called for each of two users, on one server.
fn set_up_users(name: Str) -> Customer {
  (member, signed_out, secretary) = (joined(name), joined("old-{name}"), signed_in("secretary"))
  expect signed_out.post("/_calls/sign_out", "").status() == 204
  (chair, leaver) = (joined("chair-{name}", :chair), joined("left-{name}", :chair))
  Customer {
    people: [member],
    staff: [copy secretary, copy chair],
    staff_only: ["/_calls/people/*"],
    refused: [(signed_out, "/_calls/account/me"), (chair, "/_calls/people/*")],
    leavers: [(leaver, secretary.new_call(Server.people.set_left(id_of("left-{name}"), true)))],
  }
}
