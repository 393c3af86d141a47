import calls
import server/access_test { Customer }
import server/scenarios { anonymous }
import server/two_worlds
import ./main { play }
import ./organizations
import ./people
import ./votes
import ./support/accounts { id_of, joined, signed_in }
import ./support/steps {
  add_organizations, change_minimum, close_thread, hold_vote, motion, open, reopen_thread,
}

// The committee all work on the same data, so this tests the roles. It finds each export by itself.
test "each route refuses those whose role doesn't allow it" with scenarios {
  set_time_limit(5m)
  access_test.run(play, set_up_users, [:shared("/*")])
}

// This plays a scene twice, changing only a secret, and fails if any route then sends an outsider
// something different.
test "only the secretary can tell what a member's email address is" with scenarios {
  set_time_limit(5m)
  two_worlds.run(play, worlds => {
    (secretary, bo) = (signed_in("secretary"), joined("Bo", :chair))
    _ = worlds.secretly_either(
      owner: secretary,
      outsiders: [bo, anonymous()],
      () => secretary.post_call(Server.people.invite("Ann", "ann@example.com", :member)),
      () => secretary.post_call(Server.people.invite("Ann", "amy@example.com", :member)),
    )

    // The test can't make up what a screen has shown of a thread, or of its vote.
    change_minimum(bo, 1)
    add_organizations(bo, ["Clinic"])
    id = open(secretary, "Night nurse", "Clinic")
    bo.send(Server.votes.call(id, 100, 0))
    bo.send(Server.votes.cancel(motion(bo, id)))
    hold_vote(bo, id, 100, yes: [bo])
    reopen_thread(bo, id)
    close_thread(bo, id, :referred)
  })
}

// Any route that isn't listed here has to refuse them, including one that's added later.
const for_visitors = "/_calls/account/sign_in /_calls/reset/* /_calls/session /_calls/sign_out"
const for_members = """
  /_calls/account/* /_calls/board/list /_calls/organizations/list /_calls/organizations/add
  /_calls/quorum/minimum /_calls/threads/* /_calls/ties/mine /_calls/ties/declare
  /_calls/ties/correct /_calls/reviews/is_due /_calls/reviews/confirm /_calls/votes/cast
  /_calls/track_record/for_thread
  """

// This is called for each of two users, on one server.
fn set_up_users(name: Str) -> Customer {
  (member, signed_out, secretary) = (joined(name), joined("old-{name}"), signed_in("secretary"))
  expect signed_out.post("/_calls/sign_out", "").status() == 204
  (chair, leaver) = (joined("chair-{name}", :chair), joined("left-{name}", :chair))
  secretary.send(Server.people.set_left(id_of("left-{name}"), true))
  for kind in ["Fund", "Club", "Trust"] {
    _ = secretary.send(Server.organizations.add("{name} {kind}"))
  }

  _ = open(secretary, "{name}'s request", "{name} Fund", ["{name} Club", "{name} Trust"])
  Customer {
    people: [copy member],
    staff: [copy secretary, copy chair],
    staff_only: ["/_calls/people/*"],
    refused: [
      (signed_out, "/_calls/account/me"),
      (leaver, "/_calls/* except {for_visitors}"),
      (member, "/_calls/* except {for_visitors} {for_members}"),
      (chair, "/_calls/people/* /_calls/applications/open"),
    ],
  }
}
