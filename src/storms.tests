import tasks
import test_tabs { css }
import server/scenarios { TestClient, move_clock, wait }
import ../share/span { Minute }
import ../share/storm { StormName }
import ./main { play }
import ./reports
import ./set_asides
import ./helpers/neighbors { resident, signed_in }
import ./helpers/reporting { feb, send_report }
import ./helpers/weather { ice_storm }

test "a coordinator groups reports under a storm, edits it and removes it"
    with scenarios, test_tabs {
  play(() => {
    ann = resident("ann", "Elm")
    for at in ["26 11:59", "26 12:00", "27 18:00", "27 18:01"] { _ = send_report(ann, :on, at) }
    ann.send(Server.set_asides.add(send_report(ann, :off, "27 03:00"), ""))
    tab = signed_in("admin").open_tab("/storms")
    tab.click("New storm")
    tab.type("Name", "Ice storm")
    tab.type("From", "2027-02-26T12:00")
    wait(1s)
    expect tab.is_visible("This groups 3 reports")
    tab.type("Hours", "12")
    tab.click("Add storm")
    tab.visit("/storms")
    expect tab.is_visible("Since Feb 26, 2027") and tab.is_visible("3 reports")

    editor = "/storms/{ann.send(Server.storms.list())[0].id}/edit"
    tab.visit(editor)
    tab.type("Until", "2027-02-25T18:00")
    tab.click("Save")
    expect tab.is_visible("The storm has to end after it starts.")
    tab.type("Until", "2027-02-27T18:00")
    tab.click("Save")
    tab.visit("/storms")
    expect tab.is_visible("Feb 26, 2027 to Feb 27, 2027") and tab.is_visible("2 reports")

    tab.visit(editor)
    tab.click("Remove storm")
    tab.click("Remove")
    expect tab.address() == "/storms" and tab.count(css("main li")) == 0
    expect ann.send(Server.reports.latest()).size == 5
  })
}

test "storms can't share even a minute, whether they're added or edited" with scenarios {
  play(() => {
    admin = signed_in("admin")
    id = admin.send(Server.storms.add(ice_storm()))
    gale = Storm { name: "Gale", start: feb("27 18:00"), end: none, hours: 4 }
    expect admin.send(Server.storms.add(gale)) fails e
      and e.message.starts_with("This overlaps Ice storm")
    _ = admin.send(Server.storms.add(Storm { ..gale, start: feb("27 18:01") }))
    reopening = Edit.of(ice_storm(), Storm { ..ice_storm(), end: none })
    expect admin.send(Server.storms.update(id, reopening)) fails e
      and e.message.starts_with("This overlaps Gale")
    expect admin.send(Server.storms.list()).map(it => "{it.storm.name}") == ["Gale", "Ice storm"]
  })
}

test "a storm that's added twice at once is saved once" with scenarios {
  play(() => {
    both = [signed_in("admin"), signed_in("admin")]
    _ = simulate(
      only: [],
      () => tasks.map_index(2, i => both[i].post_call(Server.storms.add(ice_storm()))),
    )
    expect both[0].send(Server.storms.list()).size == 1
  })
}

test "an old screen can't overwrite or remove a storm that has changed" with scenarios {
  play(() => {
    admin = signed_in("admin")
    id = admin.send(Server.storms.add(ice_storm()))
    _ = admin.send(Server.storms.update(id, Edit.of(ice_storm(), Storm {
      ..ice_storm(),
      hours: 8,
    })))

    late_edit = Edit.of(ice_storm(), Storm { ..ice_storm(), hours: 24 })
    expect admin.send(Server.storms.update(id, late_edit)) fails e and e.code == "changed_elsewhere"
    expect admin.send(Server.storms.remove(id, Seen.of(ice_storm()))) fails e
      and e.code == "changed_elsewhere"
  })
}

test "a storm needs a duration" with scenarios {
  play(() => {
    expect signed_in("admin").send(Server.storms.add(Storm { ..ice_storm(), hours: 0 })) fails e
      and e.message == "Enter a duration of at least a minute."
  })
}

test "a resident can't add, change or remove a storm" with scenarios, test_tabs {
  play(() => {
    (id, ann) = (signed_in("admin").send(Server.storms.add(ice_storm())), resident("ann", "Elm"))
    change = Edit.of(ice_storm(), Storm { ..ice_storm(), hours: 1 })
    expect not ann.open_tab("/storms").is_visible("New storm")
    expect ann.send(Server.storms.add(ice_storm())) fails e and e.kind is :forbidden
    expect ann.send(Server.storms.update(id, change)) fails e and e.kind is :forbidden
    expect ann.send(Server.storms.remove(id, Seen.of(ice_storm()))) fails e and e.kind is :forbidden
  })
}

fn first_screens_storm(person: TestClient) -> List<Text> { person.open_tab("/").texts(css("h2 a")) }

fn hour_long_storm(name: StormName, starts_in: Duration) -> Storm {
  start = Minute.of(Clock.now().round_down(1m) + starts_in) else panic("that isn't a whole minute")
  Storm { name, start, end: Minute.of(start + 1h), hours: 12 }
}

test "a forecast only takes over the first screen once it starts, or if no storm has"
    with scenarios, test_tabs {
  play(() => {
    (admin, ann) = (signed_in("admin"), resident("ann", "Elm"))
    id = admin.send(Server.storms.add(ice_storm()))
    _ = admin.send(Server.storms.add(hour_long_storm("Gale", 48h)))
    _ = admin.send(Server.storms.add(hour_long_storm("Flood", 120h)))
    expect first_screens_storm(ann) == ["Ice storm"]
    if each(false, true) {
      admin.send(Server.storms.remove(id, Seen.of(ice_storm())))
      expect first_screens_storm(ann) == ["Gale"]
    }

    move_clock(72h)
    expect first_screens_storm(ann) == ["Gale"]
  })
}

test "the first screen calls a storm the next one until it starts" with scenarios, test_tabs {
  play(() => {
    _ = signed_in("admin").send(Server.storms.add(hour_long_storm("Gale", 2h)))
    tab = resident("ann", "Elm").open_tab("/")
    expect tab.texts(css("h2:has(a)")) == ["Next storm: Gale"]
    move_clock(2h)
    tab.reload()
    expect tab.texts(css("h2:has(a)")) == ["Latest storm: Gale"]
  })
}

test "a coordinator chooses a storm's measure, and its screen names it" with scenarios, test_tabs {
  play(() => {
    (tab, choice) =
      (signed_in("admin").open_tab("/storms/new"), "If a street had several cuts, this applies to")
    expect tab.value(choice) == "longest_cut"
    tab.type("Name", "Ice storm")
    tab.type("From", "2027-02-26T12:00")
    tab.type("Hours", "12")
    tab.type(choice, "All cuts together")
    tab.click("Add storm")
    expect tab.is_visible("Each street is measured by all cuts together.")

    tab.click("Edit storm")
    expect tab.value(choice) == "all_cuts"
    tab.type(choice, "The longest cut")
    tab.click("Save")
    expect tab.is_visible("Each street is measured by the longest cut.")
  })
}
