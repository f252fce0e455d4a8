import calls { Edit }
import tasks
import test_tabs { css }
import server/scenarios { TestClient, becomes_true, wait }
import ../share/storm { Storm }
import ./logbook
import ./main { play }
import ./storms
import ./helpers/neighbors { invited, move, resident, signed_in, street_named }
import ./helpers/reporting { feb, seen_aside, send_report }
import ./helpers/weather { ice_storm }

test "a resident sets their own report aside, and restores it" with scenarios, test_tabs {
  play(() => {
    ann = resident("ann", "Elm")
    _ = send_report(ann, :off, "27 18:00")
    tab = ann.open_tab("/")
    tab.click("Set aside ann's report for Sat, Feb 27, 6:00 PM")
    tab.click("Set it aside")
    expect tab.texts(css(".why")) == ["Set aside by ann"]
    tab.click("Restore ann's report for Sat, Feb 27, 6:00 PM")
    expect tab.count(css(".why")) == 0
  })
}

test "a resident can't set aside or restore someone else's report" with scenarios, test_tabs {
  play(() => {
    (ann, neighbor, stranger) =
      (resident("ann", "Elm"), resident("bo", "Elm"), resident("cy", "Oak"))
    id = send_report(ann, :off, "27 18:00")
    setting_aside = Server.set_asides.add(id, "I doubt it")
    expect neighbor.open_tab("/").count(css(".reports button")) == 0
    expect neighbor.send(setting_aside) fails e
      and e.message == "Only a coordinator can set aside someone else's report."
    expect stranger.send(setting_aside) fails e and e.kind is :not_found

    ann.send(setting_aside)
    restoring = Server.set_asides.undo(id, seen_aside(ann, id))
    expect neighbor.send(restoring) fails e and e.kind is :forbidden
    expect signed_in("admin").send(restoring) fails e
      and e.message == "Its author set it aside, so only they can restore it."
  })
}

test "a coordinator gives a reason, and the author can't get round them" with scenarios, test_tabs {
  play(() => {
    (ann, (cora, _)) = (resident("ann", "Elm"), invited("cora", :coordinator))
    id = send_report(ann, :on, "27 18:00")
    tab = ann.open_tab("/")
    expect cora.send(Server.set_asides.add(id, " ")) fails e
      and e.message == "Tell them why it's being set aside."
    cora.send(Server.set_asides.add(id, "That was a generator"))
    expect becomes_true(15s, () => tab.is_visible("Set aside by cora: That was a generator"))
    expect tab.count(css(".reports button")) == 0

    restoring = Server.set_asides.undo(id, seen_aside(ann, id))
    expect ann.send(restoring) fails e
      and e.message == "A coordinator set it aside, so only a coordinator can restore it."
    expect send_report(ann, :on, "27 18:00") fails e
      and e.message == "You've already reported that."
    signed_in("admin").send(restoring)
  })
}

test "someone who sets their own report aside can send it again with a better note" with scenarios {
  play(() => {
    ann = resident("ann", "Elm")
    ann.send(Server.set_asides.add(send_report(ann, :off, "27 18:00", "Oops"), ""))
    _ = send_report(ann, :off, "27 18:00", "The kettle stopped")
  })
}

test "an author can't get round a coordinator by restoring a spare copy" with scenarios {
  play(() => {
    ann = resident("ann", "Elm")
    spare = send_report(ann, :on, "27 18:00")
    ann.send(Server.set_asides.add(spare, ""))
    restoring = Server.set_asides.undo(spare, seen_aside(ann, spare))
    signed_in("admin").send(Server.set_asides.add(send_report(ann, :on, "27 18:00"), "A generator"))
    expect ann.send(restoring) fails e
      and e.message == "You've sent that report more than once, so this copy can't be restored."
  })
}

test "of two people who set a report aside at once, one is told that it's done" with scenarios {
  play(() => {
    both = [resident("ann", "Elm"), signed_in("admin")]
    setting_aside = Server.set_asides.add(send_report(both[0], :on, "27 18:00"), "Wrong day")
    simulate(only: [], () => {
      replies = tasks.map_index(2, i => both[i].post_call(setting_aside))
      expect replies.count(reply => reply.contains("already been set aside")) == 1
    })
  })
}

test "a Restore from an old screen doesn't undo a newer decision" with scenarios {
  play(() => {
    (ann, admin) = (resident("ann", "Elm"), signed_in("admin"))
    id = send_report(ann, :on, "27 18:00")
    admin.send(Server.set_asides.add(id, "Wrong day"))
    restoring = Server.set_asides.undo(id, seen_aside(ann, id))
    admin.send(restoring)
    wait(1m)
    admin.send(Server.set_asides.add(id, "A generator"))
    expect admin.send(restoring) fails e and e.code == "changed_elsewhere"
  })
}

// Sends that many reports, a minute apart, from noon on the 28th.
fn send_later_reports(person: TestClient, count: Int) {
  for i in 0..count { _ = send_report(person, :off, "28 12:{i.zero_pad(2)}") }
}

// Returns the id and the reason of each report that's set aside.
fn all_set_aside() -> List<(Text, Text)> {
  entries = signed_in("admin").send(Server.logbook.list())
  entries.filter_map(it => (copy it.report.id, copy (try it.report.set_aside).reason))
}

test "the dialog stays open when new reports push its row out of sight" with scenarios, test_tabs {
  play(() => {
    (ann, bo) = (resident("ann", "Elm"), resident("bo", "Elm"))
    id = send_report(ann, :on, "27 18:00")
    for hour in 19..24 { _ = send_report(ann, :on, "27 {hour}:00") }
    (name, address, count) = each(("admin", "/reports", 50), ("ann", "/", 1))
    tab = signed_in(name).open_tab(address)
    tab.click("Set aside ann's report for Sat, Feb 27, 6:00 PM")
    tab.type(css("dialog input"), "A generator")
    send_later_reports(bo, count)
    wait(15s)
    expect tab.count(css("button[aria-label$='6:00 PM']")) == 0
    expect tab.is_visible("Set it aside") and tab.value(css("dialog input")) == "A generator"
    tab.click("Set it aside")
    expect all_set_aside() == [(id, "A generator")] and not tab.is_visible("Set it aside")
  })
}

type Upset = later_reports | moved | moved_to_no_street | storm_shortened

test "on any screen, the dialog outlasts whatever happens to the list" with scenarios, test_tabs {
  set_time_limit(2m)
  play(() => {
    (ann, admin, elm) = (resident("ann", "Elm"), signed_in("admin"), street_named("Elm"))
    storm_id = admin.send(Server.storms.add(ice_storm()))
    id = send_report(ann, :on, "27 18:00")
    tab = ann.open_tab(each("/", "/reports", "/storms/{storm_id}/streets/{elm}"))
    tab.click("Set aside ann's report for Sat, Feb 27, 6:00 PM")
    tab.type("Reason (optional)", "A generator")
    match each(Upset.later_reports, :moved, :moved_to_no_street, :storm_shortened) {
      :later_reports => send_later_reports(ann, 50)
      :moved => move("ann", from: "Elm", to: "Oak")
      :moved_to_no_street => move("ann", from: "Elm", to: none)
      :storm_shortened => {
        shorter = Storm { ..ice_storm(), end: feb("27 17:00") }
        _ = admin.send(Server.storms.update(storm_id, Edit.of(ice_storm(), shorter)))
      }
    }

    wait(15s)
    expect tab.is_visible("Set it aside")
    tab.click("Set it aside")
    expect all_set_aside() == [(id, "A generator")]
  })
}

test "a reason that's canceled isn't offered for the next report" with scenarios, test_tabs {
  play(() => {
    ann = resident("ann", "Elm")
    (_, id) = (send_report(ann, :on, "27 18:00"), send_report(ann, :on, "27 19:00"))
    tab = ann.open_tab(each("/", "/reports"))
    tab.click("Set aside ann's report for Sat, Feb 27, 6:00 PM")
    tab.type("Reason (optional)", "A generator")
    tab.click("Cancel")
    tab.click("Set aside ann's report for Sat, Feb 27, 7:00 PM")
    tab.click("Set it aside")
    expect all_set_aside() == [(id, "")]
  })
}
