import calls { Edit, Seen }
import server/access_test { Customer }
import server/request_search
import server/scenarios
import ../share/storm { Storm }
import ./account
import ./confirmations
import ./homes
import ./main { play }
import ./people
import ./reports
import ./set_asides
import ./streets { Street }
import ./helpers/neighbors { id_of, invited, move, signed_in, street_named }
import ./helpers/reporting { feb, send_report }

// The claims say nothing about a call that panics, so this looks for one.
test "no request gets a 500" (seed: request_search.Seed) with scenarios {
  set_time_limit(5m)

  // The search can't read a mailed code, so reset.tests and access.tests try set_password.
  request_search.run(
    play,
    seed,
    use_every_mutation,
    except: ["POST /_calls/reset/set_password"],
    requests: 150,
  )
}

// The search replays these calls as other people, in other orders and with other values. Most are
// undone here, so that they still work then.
fn use_every_mutation(name: Str) -> Customer {
  ((user, _), (newcomer, _), road) = (invited(name), invited("new-{name}"), "{name} Road")
  (admin, home, spare) = (signed_in("admin"), street_named(road), street_named("Spare"))
  _ = admin.send(Server.streets.rename(spare, Edit.of("Spare", "Old Lane")))
  admin.send(Server.streets.remove(Seen.of(Street { id: spare, name: "Old Lane" })))

  newcomer.send(Server.homes.choose(home))
  move("new-{name}", from: road, to: none)
  user.send(Server.homes.choose(home))
  move(name, from: road, to: none)
  move(name, from: none, to: road)

  admin.send(Server.account.sign_in("admin@example.com", "a-password"))
  own_name = user.send(Server.account.my_name())
  new_name = user.send(Server.account.rename(Edit.of(own_name, "Someone")))
  _ = user.send(Server.account.rename(Edit.of(new_name, own_name)))

  day = if name == access_test.names[0] { 26 } else { 27 }
  gale = Storm { name: "Gale", start: feb("{day} 12:00"), end: feb("{day} 23:00"), hours: 4 }
  going_on = Storm { ..gale, start: feb("28 12:00"), end: none }
  admin.send(Server.storms.remove(admin.send(Server.storms.add(going_on)), Seen.of(going_on)))
  storm_id = admin.send(Server.storms.add(gale))
  _ = admin.send(Server.storms.update(storm_id, Edit.of(gale, Storm { ..gale, hours: 2 })))
  _ = admin.send(Server.storms.update(storm_id, Edit.of(Storm { ..gale, hours: 2 }, gale)))

  user.send(Server.set_asides.add(send_report(user, :on, "{day} 15:00"), ""))
  report_id = send_report(user, :off, "{day} 18:00")
  user.send(Server.set_asides.add(report_id, ""))

  // A replay follows this time and `confirmed_at` from `reports.latest`, but not through `restore`.
  set_aside_at = user.send(Server.reports.latest())[0].set_aside?.at
  user.send(Server.set_asides.undo(report_id, Seen.of(set_aside_at)))
  _ = send_report(user, :off, "{day} 13:00")
  conflict_id = send_report(user, :on, "{day} 16:00")
  admin.send(Server.confirmations.add(conflict_id, "I saw it"))
  confirmed_at = user.send(Server.reports.latest()).filter_map(it => it.confirmation?.at)[0]
  admin.send(Server.confirmations.withdraw(conflict_id, Seen.of(confirmed_at)))
  _ = user.send(Server.findings.evidence(storm_id, home))

  admin.send(Server.people.invite("Guest", "guest@example.com", :resident))
  admin.send(Server.people.set_role(id_of(admin, "guest"), :coordinator))
  for is_disabled in [true, false] {
    admin.send(Server.people.set_disabled(id_of(admin, "guest"), is_disabled))
  }

  admin.send(Server.people.withdraw(id_of(admin, "guest")))
  admin.send(Server.people.invite("Guest", "guest@example.com", :resident))
  Customer { people: [user, newcomer], staff: [admin] }
}
