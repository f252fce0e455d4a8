import server/access_test { Customer }
import server/scenarios { anonymous }
import server/two_worlds
import ../share/storm { Storm }
import ./account { joined, signed_in }
import ./findings
import ./homes { resident, street_named }
import ./main { play }
import ./people { invited }
import ./reports { send_report }
import ./set_asides { as_seen_by }
import ./storms { ice_storm }

// This fails if a user can see or change what's another's, or use what's only for coordinators. It
// finds each export by itself, and what the app is meant to share is listed here.
test "each route keeps users apart" with scenarios {
  set_time_limit(5m)
  access_test.run(play, set_up_users, [
    :shared("/_calls/account/join"),
    :shared("/_calls/findings/*"),
    :shared("/_calls/reset/*"),
    :shared("/_calls/storms/list"),
    :shared("/_calls/streets/list"),
  ])
}

// The test above lets a `:shared` route send anything. This one plays a scene twice, changing only
// a secret, and fails if any route then sends an outsider something different.
test "only a coordinator can tell what a resident's email address is" with scenarios {
  set_time_limit(5m)
  two_worlds.run(play, worlds => {
    (admin, (bo, _)) = (signed_in("admin"), invited("bo"))
    _ = worlds.secretly_either(
      owner: admin,
      outsiders: [bo, anonymous()],
      () => admin.post_call(Server.people.invite("Ann", "ann@example.com", :resident)),
      () => admin.post_call(Server.people.invite("Ann", "amy@example.com", :resident)),
    )
  })
}

test "someone on another street can't tell what a report's note says" with scenarios {
  set_time_limit(5m)
  two_worlds.run(play, worlds => {
    (ann, bo, elm) = (resident("ann", "Elm"), resident("bo", "Oak"), street_named("Elm"))
    storm_id = signed_in("admin").send(Server.storms.add(Storm { ..ice_storm(), end: none }))
    _ = worlds.secretly_either(
      owner: ann,
      outsiders: [bo, joined("cy"), anonymous()],
      () => ann.post_call(Server.reports.add(elm, :off, none, "Staying home")),
      () => ann.post_call(Server.reports.add(elm, :off, none, "Leaving town")),
    )
    _ = bo.send(Server.findings.evidence(storm_id, elm))
  })
}

// List what a lower role may use after `except`, so that a route that's added later is refused too.
const only_for_admins = """
  /_calls/people/* except /_calls/people/list /_calls/people/invite /_calls/people/withdraw
  /_calls/people/set_disabled
  """

// This is called for each of two users, on one server. If the test can't make an export work, it
// prints a line to add here, and a release waits for that.
fn set_up_users(name: Str) -> Customer {
  (user, signed_out, admin) =
    (resident(name, "{name} Road"), joined("old-{name}"), signed_in("admin"))
  expect signed_out.post("/_calls/sign_out", "").status() == 204
  ((clerk, _), (leaver, leaver_id)) =
    (invited("clerk-{name}", :coordinator), invited("left-{name}", :coordinator))
  leaver.send(Server.homes.choose(street_named("{name} Road")))
  report_id = send_report(user, :off, "27 18:00")
  user.send(Server.set_asides.add(report_id, ""))
  user.send(Server.set_asides.undo(report_id, as_seen_by(user)))
  Customer {
    people: [user],
    staff: [copy admin, copy clerk],  // They may see every user's data.
    staff_only: [
      "/_calls/people/*",
      "/_calls/homes/move",
      "/_calls/storms/* except /_calls/storms/list",
      "/_calls/streets/* except /_calls/streets/list",
    ],
    refused: [(signed_out, "/_calls/account/my_name"), (clerk, only_for_admins)],
    leavers: [(leaver, admin.new_call(Server.people.set_disabled(leaver_id, true)))],
  }
}
