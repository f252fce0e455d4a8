import calls { Edit, Seen }
import server/access_test { Customer }
import server/scenarios { TestClient, anonymous }
import server/two_worlds
import ../share/storm { Storm }
import ./account
import ./confirmations
import ./findings
import ./homes
import ./main { play }
import ./people
import ./reports
import ./set_asides
import ./storms
import ./reset
import ./witnesses
import ./helpers/neighbors {
  called_ann, invite, invited, joined, move, resident, signed_in, street_named,
}
import ./helpers/reporting { feb, minute_of, report_by, restore, seen_aside, send_report }
import ./helpers/weather { elm_with_two_cuts, ice_storm }

// This fails if a user can see or change what's another's, or use what's only for coordinators. It
// finds each export by itself, and what the app is meant to share is listed here.
test "each route keeps users apart" with scenarios {
  set_time_limit(5m)
  access_test.run(play, set_up_users, [
    :shared("/_calls/account/join"),
    :shared("/_calls/findings/*"),
    :shared("/_calls/reset/*"),
    :shared("/_calls/storms/list"),
    :shared("/_calls/streets/list"),
    :shared("/_calls/witnesses/in_storm"),  // It has the chart. The tests below cover its names.
  ])
}

// The test above lets a `:shared` route send anything. This one plays a scene twice, changing only
// a secret, and fails if any route then sends an outsider something different.
test "only a coordinator can tell what a resident's email address is" with scenarios {
  set_time_limit(5m)
  two_worlds.run(play, worlds => {
    (admin, (bo, _)) = (signed_in("admin"), invited("bo"))
    storm_id = add_storm()
    _ = worlds.secretly_either(
      owner: admin,
      outsiders: [bo, anonymous()],
      () => admin.post_call(Server.people.invite("Ann", "ann@example.com", :resident)),
      () => admin.post_call(Server.people.invite("Ann", "amy@example.com", :resident)),
    )
    for outsider in [copy bo, anonymous()] {
      _ = outsider.post_call(Server.reset.send_link("ann@example.com"))
      _ = outsider.post_call(Server.account.sign_in("ann@example.com", "a-guess"))
      _ = outsider.post_call(Server.account.join("Ann", "ann@example.com", "a-password", none))
      try_the_storm_mutations(outsider, storm_id)
      _ = outsider.post_call(Server.confirmations.add(storm_id, "ann@example.com"))
      _ = outsider.post_call(Server.confirmations.withdraw(storm_id, Seen.of(Moment.epoch())))
    }
  })
}

// Both accounts are in both worlds, since the outsider is handed the scene's codes and passwords.
test "a neighbor who reads a report can't tell its author's email address" with scenarios {
  set_time_limit(5m)
  two_worlds.run(play, worlds => {
    (ann, amy, neighbor) = (called_ann("ann"), called_ann("amy"), resident("cy", "Elm"))
    adding = Server.reports.add(street_named("Elm"), :off, feb(evening), "")
    _ = worlds.secretly_either(
      owner: signed_in("admin"),
      outsiders: [copy neighbor],
      () => ann.post_call(adding),
      () => amy.post_call(adding),
    )
    pry([copy neighbor], neighbor)
  })
}

test "someone on another street can't tell what a report's note says" with scenarios {
  set_time_limit(5m)
  two_worlds.run(play, worlds => {
    (ann, elm, outsiders) = (resident("ann", "Elm"), street_named("Elm"), strangers_to_elm())
    _ = worlds.secretly_either(
      owner: ann,
      outsiders: outsiders,
      () => ann.post_call(Server.reports.add(elm, :off, feb(evening), "Staying home")),
      () => ann.post_call(Server.reports.add(elm, :off, feb(evening), "Leaving town")),
    )
    pry(outsiders, ann)
  })
}

test "someone on another street can't tell who made a report" with scenarios {
  set_time_limit(5m)
  two_worlds.run(play, worlds => {
    (ann, amy, elm) = (resident("ann", "Elm"), resident("amy", "Elm"), street_named("Elm"))
    (outsiders, adding) = (strangers_to_elm(), Server.reports.add(elm, :off, feb(evening), ""))

    // A count of authors, or an order by author, would now differ too.
    _ = send_report(ann, :on, evening)
    _ = worlds.secretly_either(
      owner: ann,
      outsiders: outsiders,
      () => ann.post_call(adding),
      () => amy.post_call(adding),
    )
    pry(outsiders, ann)
  })
}

test "someone on another street can't tell who set a report aside" with scenarios {
  set_time_limit(5m)
  other_name = each("ann", "admin")  // Its author, or a second coordinator.
  two_worlds.run(play, worlds => {
    (ann, (cora, _)) = (resident("ann", "Elm"), invited("cora", :coordinator))
    (other, outsiders) = (signed_in(other_name), strangers_to_elm())
    setting_aside = Server.set_asides.add(send_report(ann, :off, evening), "Wrong day")
    _ = worlds.secretly_either(
      owner: ann,
      outsiders: outsiders,
      () => cora.post_call(setting_aside),
      () => other.post_call(setting_aside),
    )
    pry(outsiders, ann)
  })
}

test "someone on another street can't tell why a report was set aside" with scenarios {
  set_time_limit(5m)
  two_worlds.run(play, worlds => {
    (ann, admin, outsiders) = (resident("ann", "Elm"), signed_in("admin"), strangers_to_elm())
    id = send_report(ann, :off, evening)
    _ = worlds.secretly_either(
      owner: ann,
      outsiders: outsiders,
      () => admin.post_call(Server.set_asides.add(id, "She was away")),
      () => admin.post_call(Server.set_asides.add(id, "Her bill was unpaid")),
    )
    pry(outsiders, ann)
  })
}

test "someone on another street can't tell who confirmed a report, or why" with scenarios {
  set_time_limit(5m)
  (other_name, other_reason): (Str, state.Note) =
    each(("admin", "I was home"), ("cora", "Ann was home"))
  two_worlds.run(play, worlds => {
    (elm, (cora, _)) = (elm_with_two_cuts(), invited("cora", :coordinator))
    (other, outsiders, id) =
      (signed_in(other_name), strangers_to_elm(), report_by(elm.author, "27 04:00").id)
    _ = worlds.secretly_either(
      owner: elm.author,
      outsiders: outsiders,
      () => cora.post_call(Server.confirmations.add(id, "I was home")),
      () => other.post_call(Server.confirmations.add(id, other_reason)),
    )
    for outsider in outsiders {
      _ = outsider.post_call(Server.findings.evidence(elm.storm_id, elm.id))
      _ = outsider.post_call(Server.confirmations.add(id, "I saw it too"))
      _ = outsider.post_call(Server.confirmations.withdraw(id, elm.seen_confirmed("27 04:00")))
    }
  })
}

const evening = "26 19:00"

fn going_on() -> Storm { Storm { ..ice_storm(), end: none } }
fn add_storm() -> Text { signed_in("admin").send(Server.storms.add(going_on())) }

fn try_the_storm_mutations(outsider: TestClient, id: Text) {
  (saved, renamed) = (going_on(), Storm { ..going_on(), name: "ann@example.com" })
  expect outsider.send(Server.storms.add(renamed)) fails _
  expect outsider.send(Server.storms.update(id, Edit.of(saved, renamed))) fails _
  expect outsider.send(Server.storms.remove(id, Seen.of(saved))) fails _
}

// Returns someone who reported for Elm and was then moved to Oak, someone with no street, and a
// visitor.
fn strangers_to_elm() -> List<TestClient> {
  bo = resident("bo", "Elm")
  _ = send_report(bo, :on, "26 13:00")
  move("bo", from: "Elm", to: "Oak")
  [bo, joined("cy"), anonymous()]
}

// Has those strangers make the calls that come nearest to Elm's latest report, with arguments that
// two_worlds might not put together by itself.
fn pry(outsiders: [TestClient], insider: TestClient) {
  report = copy insider.send(Server.reports.latest())[0]
  seen = seen_aside(insider, report.id)
  (storm_id, elm, oak) = (add_storm(), street_named("Elm"), street_named("Oak"))
  for outsider in outsiders {
    _ = outsider.post_call(Server.findings.evidence(storm_id, elm))
    _ = outsider.post_call(Server.witnesses.in_storm(storm_id))
    _ = outsider.post_call(Server.set_asides.add(report.id, "I doubt it"))
    _ = outsider.post_call(Server.set_asides.undo(report.id, seen))
    for street_id in [copy elm, copy oak] {
      _ = outsider.post_call(Server.reports.add(street_id, report.power, minute_of(report.at), ""))
    }
  }

  // A link works once, and signs its owner out, so each is for a spare account.
  for i, outsider in outsiders {
    code = invite(signed_in("admin"), "spare{i}", :resident)
    outsider.send(Server.reset.set_password(code, "a-password"))
  }
}

// List what a lower role may use after `except`, so that a route that's added later is refused too.
const only_for_admins = """
  /_calls/people/* except /_calls/people/list /_calls/people/invite /_calls/people/withdraw
  /_calls/people/set_disabled
  """

// This is called for each of two users, on one server. If the test can't make an export work, it
// prints a line to add here, and a release waits for that.
fn set_up_users(name: Str) -> Customer {
  (user, signed_out, admin) =
    (resident(name, "{name} Road"), joined("old-{name}"), signed_in("admin"))
  expect signed_out.post("/_calls/sign_out", "").status() == 204
  ((clerk, _), (leaver, leaver_id)) =
    (invited("clerk-{name}", :coordinator), invited("left-{name}", :coordinator))
  leaver.send(Server.homes.choose(street_named("{name} Road")))
  report_id = send_report(user, :off, "27 18:00")
  user.send(Server.set_asides.add(report_id, ""))
  restore(user, report_id)
  own_id = send_report(leaver, :on, "27 19:00", "Back on at {name}'s")
  leaver.send(Server.set_asides.add(own_id, ""))

  // The leaver isn't listed as staff, so mustn't be seen reading every report.
  leaver.send(Server.set_asides.undo(own_id, seen_aside(admin, own_id)))
  Customer {
    people: [user],
    staff: [copy admin, copy clerk],  // They may see every user's data.
    staff_only: [
      "/_calls/people/*",
      "/_calls/confirmations/*",
      "/_calls/homes/move",
      "/_calls/storms/* except /_calls/storms/list",
      "/_calls/streets/* except /_calls/streets/list",
    ],
    refused: [(signed_out, "/_calls/account/my_name"), (clerk, only_for_admins)],
    leavers: [(leaver, admin.new_call(Server.people.set_disabled(leaver_id, true)))],
  }
}
