import tasks
import test_tabs { css }
import time
import tzdata
import server/scenarios { kill, move_clock, start, wait }
import ./logbook
import ./main { play }
import ./set_asides
import ./helpers/neighbors { joined, move, resident, signed_in, street_named, tab_in_zone }
import ./helpers/reporting { feb, minute_of, send_report }

test "a resident reports for now and for earlier, in their own time zone"
    with scenarios, test_tabs {
  play(() => {
    _ = resident("ann", "Elm")
    tab = tab_in_zone("ann", "America/New_York")
    tab.click("Power on")
    tab.click("Send report")
    tab.click("Power off")
    tab.click("Earlier")
    tab.type("A time you're sure of", "2027-02-28T21:30")
    tab.type("Note (optional)", "Candles out")
    tab.click("Send report")
    expect tab.texts(css(".what"))
      == ["Power on · Mon, Mar 1, 4:00 AM", "Power off · Sun, Feb 28, 9:30 PM"]
    expect tab.texts(css(".who")) == ["ann", "ann, from memory: “Candles out”"]
  })
}

test "a time that came twice, as the clocks went back, isn't guessed" with scenarios, test_tabs {
  play(() => {
    ann = resident("ann", "Elm")
    tab = tab_in_zone("ann", "America/New_York")
    tab.click("Power on")
    tab.click("Earlier")
    tab.type("A time you're sure of", "2026-11-01T01:30")
    tab.click("Send report")
    expect ann.send(Server.reports.latest()).is_empty()
  })
}

// Lord Howe's clocks go back by half an hour, and Santiago's go forward.
test "every moment around a change of the clocks can be reported" with scenarios, test_tabs {
  (zone_name, change) = each(
    ("America/New_York", "2026-11-01T06:00:00Z"),
    ("Australia/Lord_Howe", "2027-04-03T15:00:00Z"),
    ("America/Santiago", "2026-09-06T04:00:00Z"),
  )
  zone = tzdata.load(zone_name) else panic("that's a zone")
  changed_at = time.parse(change) else panic("that's a time")
  moments = [-61m, -60m, -31m, -30m, -1m, 0m, 29m, 30m, 59m, 60m].map(it => changed_at + it)
  play(() => {
    move_clock(24h * 40)
    ann = resident("ann", "Elm")
    tab = tab_in_zone("ann", zone_name)
    tab.click("Earlier")
    for at in moments {
      on_the_clock = zone.to_local(at)
      tab.click("Power off")
      tab.type("A time you're sure of", "{on_the_clock}".first_bytes(16))
      question = "That time came twice. Which was it?"
      if tab.is_visible(question) {
        tab.type(
          question,
          "{if at < changed_at { "Before" } else { "After" }} the clocks went back",
        )
      }

      tab.click("Send report")
    }

    expect ann.send(Server.logbook.list()).map(it => it.report.at) == moments
  })
}

test "a time that can't be right is explained, and isn't saved" with scenarios, test_tabs {
  play(() => {
    ann = resident("ann", "Elm")
    _ = send_report(ann, :off, "28 21:30")
    tab = ann.open_tab("/")
    tab.click("Power off")
    tab.click("Earlier")
    mistakes: [(Str, Str)] = [
      ("2027-03-01T09:30", "That time hasn't come yet."),
      ("2026-03-02T09:30", "That's more than 300 days ago. Check the year."),
      ("2027-02-28T21:30", "You've already reported that."),
    ]
    for (typed, message) in mistakes {
      tab.type("A time you're sure of", typed)
      tab.click("Send report")
      expect tab.is_visible(message) and tab.count(css(".what")) == 1
    }
  })
}

test "nobody reports for another street, not even an admin" with scenarios {
  play(() => {
    adding = Server.reports.add(street_named("Oak"), :off, feb("28 21:30"), "")
    for person in [resident("ann", "Elm"), joined("bo"), signed_in("admin")] {
      expect person.send(adding) fails e
        and e.message == "You can only report for the street that you live on."
    }
  })
}

test "a report that's overtaken by a move isn't put on the new street" with scenarios, test_tabs {
  play(() => {
    ann = resident("ann", "Elm")
    tab = ann.open_tab("/")
    tab.click("Power off")
    tab.set_network(:late_request(5s))
    tab.click("Send report")
    move("ann", from: "Elm", to: "Oak")
    wait(8s)
    expect tab.has_text(css("body"), "You can only report for the street that you live on.")
    expect ann.send(Server.reports.latest()).is_empty()
  })
}

test "a report that's being typed during a move isn't put on the new street"
    with scenarios, test_tabs {
  play(() => {
    ann = resident("ann", "Elm")
    tab = ann.open_tab("/")
    tab.click("Power off")
    tab.type("Note (optional)", "Away all week")
    move("ann", from: "Elm", to: "Oak")
    wait(5s)
    expect tab.texts(css("h1")) == ["Oak"]
    tab.click("Send report")
    expect ann.send(Server.reports.latest()).is_empty()
    expect tab.has_text(css("body"), "You had typed: “Away all week”")
  })
}

test "neighbors who report at once are all counted, and each only once" with scenarios {
  play(() => {
    neighbors = ["ann", "bo", "cy"].map(name => resident(name, "Elm"))
    adding = Server.reports.add(street_named("Elm"), :off, feb("28 21:30"), "")
    _ = simulate(only: [], () => tasks.map_index(6, i => neighbors[i % 3].post_call(adding)))
    expect neighbors[0].send(Server.reports.latest()).map(it => copy it.author).sorted()
      == ["ann", "bo", "cy"]
  })
}

test "the first screen has the street's six latest reports, by when they were seen" with scenarios {
  play(() => {
    ann = resident("ann", "Elm")
    for day in [14, 11, 17, 12, 16, 13, 15] { _ = send_report(ann, :on, "{day} 12:00") }
    _ = send_report(resident("bo", "Oak"), :on, "20 12:00")
    expect ann.send(Server.reports.latest()).map(it => Int(time.date(it.at).day))
      == [17, 16, 15, 14, 13, 12]
  })
}

test "a report is from memory once it's sent over an hour late" with scenarios {
  play(() => {
    (ann, elm) = (resident("ann", "Elm"), street_named("Elm"))
    for age in [59m, 61m] {
      _ = ann.send(Server.reports.add(elm, :off, minute_of(Clock.now() - age), ""))
    }

    expect ann.send(Server.reports.latest()).map(it => it.is_from_memory) == [false, true]
  })
}

// The first 300 stand for the keenest real user, who types in 12 days of hourly notes at once.
test "one account can't flood the reports, or use up a neighbor's" with scenarios {
  set_time_limit(2m)
  play(() => {
    (ann, bo, elm) = (resident("ann", "Elm"), resident("bo", "Elm"), street_named("Elm"))
    for i in 1..300 {
      _ = ann.send(Server.reports.add(elm, :off, minute_of(feb("10 00:00") + 1h * i), ""))
    }

    ann.send(Server.set_asides.add(send_report(ann, :on, "27 09:00"), ""))
    kill()
    start([])
    expect send_report(ann, :on, "28 09:00") fails e
      and e.message == "You can send up to 300 reports a day. Try again in 24 hours."
    _ = send_report(bo, :on, "28 09:00")
    wait(24h)
    _ = send_report(ann, :on, "28 09:00")
  })
}
