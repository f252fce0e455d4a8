import tasks
import test_tabs { BrowserTab, css }
import server/scenarios { TestClient, kill, start, wait }
import ../share/outage { Length }
import ../share/storm { Storm }
import ./findings
import ./homes
import ./logbook
import ./main { play }
import ./people
import ./storms
import ./helpers/neighbors { invited, rename, resident, signed_in }
import ./helpers/reporting { feb, report_all, report_by, restore, send_report }
import ./helpers/weather {
  StreetInStorm, elm_with_two_cuts, ice_storm, oak_with_two_cuts, street_with,
}

// Gives each cut's hours, and then the street's and its verdict.
fn StreetInStorm.found(self) -> Text {
  evidence = @author.send(Server.findings.evidence(@storm_id, @id))
  found = evidence.finding.outage
  figures = found.length(evidence.storm.measure) else return "conflicting"
  cuts = found.cuts().map(cut => in_hours(cut.length()))
  "{cuts.join(", ")}: {in_hours(figures)} {evidence.finding.verdict?.name else "withheld"}"
}

fn in_hours(length: Length) -> Text {
  "{length.shortest / 1h}-{length.longest.map(it => "{it / 1h}") else "?"}"
}

test "the storm's measure decides a street's figures and verdict" with scenarios {
  play(() => {
    oak = oak_with_two_cuts()
    oak.confirm("26 22:00")
    expect oak.found() == "7-9, 6-10: 7-10 definitely_not"
    together = Storm { ..ice_storm(), measure: :all_cuts }
    oak.edit_storm(together)
    expect oak.found() == "7-9, 6-10: 13-19 definitely"
    oak.edit_storm(Storm { ..together, hours: 13 })
    expect oak.found() == "7-9, 6-10: 13-19 possibly"
    oak.edit_storm(Storm { ..together, hours: 19 })
    kill()
    start([])
    expect oak.found() == "7-9, 6-10: 13-19 definitely_not"
  })
}

test "a street has no longest while any of its cuts has none" with scenarios {
  play(() => {
    oak = oak_with_two_cuts()
    oak.confirm("26 22:00")
    _ = oak.set_aside("27 08:00")
    expect oak.found() == "7-9, 6-?: 7-? possibly"
    oak.edit_storm(Storm { ..ice_storm(), measure: :all_cuts })
    expect oak.found() == "7-9, 6-?: 13-? definitely"
    report_all(oak.author, ["27 20:00"], [])
    expect oak.found() == "7-9, 6-22: 13-31 definitely"
  })
}

test "a third cut needs its own confirmation, and a cut goes with its darkness" with scenarios {
  play(() => {
    elm = elm_with_two_cuts()
    elm.edit_storm(Storm { ..ice_storm(), measure: :all_cuts })
    elm.confirm("27 04:00")
    report_all(elm.author, ["27 13:00"], ["27 12:00"])
    expect elm.found() == "conflicting"
    elm.confirm("27 10:00")
    expect elm.found() == "13-15, 2-5, 0-3: 15-23 definitely"
    for at in ["27 07:00", "27 09:00"] { _ = elm.set_aside(at) }
    expect elm.found() == "13-15, 0-3: 13-18 definitely"
  })
}

test "a confirmation is kept while it's set aside, or has darkness on only one side"
    with scenarios {
  play(() => {
    (oak, two_cuts) = (oak_with_two_cuts(), "7-9, 6-10: 7-10 definitely_not")
    oak.confirm("26 22:00")
    id = oak.set_aside("26 22:00")
    expect oak.found() == "17-19: 17-19 definitely"
    restore(oak.author, id)
    expect oak.found() == two_cuts
    oak.edit_storm(Storm { ..ice_storm(), end: feb("26 23:00") })
    expect oak.found() == "7-9: 7-9 definitely_not"
    oak.edit_storm(ice_storm())
    expect oak.found() == two_cuts
  })
}

test "darkness in the confirmed minute goes with the earlier cut" with scenarios {
  play(() => {
    lit: [Str] = ["26 13:00", "27 07:00", "27 11:00"]
    ash = street_with("Ash", "cy", lit, ["26 14:00", "27 07:00", "27 09:00"])
    ash.confirm("27 07:00")
    expect ash.found() == "17-18, 0-4: 17-18 definitely"
  })
}

const no_conflict = "That report isn't a conflict now, so it can't be confirmed."

test "the order of two confirmations can matter, and withdrawing one starts again" with scenarios {
  play(() => {
    ash = street_with("Ash", "cy", ["27 02:00", "27 03:00"], ["27 01:00", "27 03:00", "27 04:00"])
    ash.confirm("27 02:00")
    expect ash.found() == "0-?, 1-?: 1-? possibly"
    expect ash.confirm("27 03:00") fails e and e.message == no_conflict
    ash.withdraw("27 02:00")
    for at in ["27 03:00", "27 02:00"] { ash.confirm(at) }
    expect ash.found() == "0-?, 0-1, 0-?: 0-? possibly"
  })
}

test "only a coordinator confirms, with a reason, and only what's pointed out" with scenarios {
  play(() => {
    elm = elm_with_two_cuts()
    before = elm.author.send(Server.logbook.list())
    expect elm.confirm("27 04:00", by: "ann") fails e and e.kind is :forbidden
    expect elm.confirm("27 04:00", reason: " ") fails e
      and e.message == "Say how you know that the power came back."
    id = elm.set_aside("27 04:00")
    expect elm.confirm("27 04:00") fails e and e.message == "That report has been set aside."
    restore(elm.author, id)
    for at in ["26 13:00", "27 03:00"] {
      expect elm.confirm(at) fails e and e.message == no_conflict
    }

    for end in ["27 03:30", "27 06:00"] {
      elm.edit_storm(Storm { ..ice_storm(), end: feb(end) })
      expect elm.confirm("27 04:00") fails e and e.message == no_conflict
    }

    elm.edit_storm(ice_storm())
    expect elm.author.send(Server.logbook.list()) == before
  })
}

test "a conflict isn't settled twice, and a resident can't withdraw what settled it"
    with scenarios {
  play(() => {
    elm = elm_with_two_cuts()
    elm.confirm("27 04:00")
    before = elm.author.send(Server.logbook.list())
    expect elm.confirm("27 04:00") fails e
      and e.message == "That report has already been confirmed."
    expect elm.confirm("27 05:00") fails e and e.message == no_conflict
    expect elm.withdraw("27 04:00", by: "ann") fails e and e.kind is :forbidden
    expect elm.author.send(Server.logbook.list()) == before
  })
}

test "a Withdraw from an old screen doesn't undo a newer confirmation" with scenarios {
  play(() => {
    (elm, admin) = (elm_with_two_cuts(), signed_in("admin"))
    elm.confirm("27 04:00")
    withdrawing = Server.confirmations.withdraw(
      report_by(elm.author, "27 04:00").id,
      elm.seen_confirmed("27 04:00"),
    )
    admin.send(withdrawing)
    expect admin.send(withdrawing) fails e
      and e.message == "That confirmation has already been withdrawn."
    wait(1m)
    elm.confirm("27 04:00")
    expect admin.send(withdrawing) fails e and e.code == "changed_elsewhere"
  })
}

test "of two coordinators who settle one conflict at once, only one does" with scenarios {
  times: [Str] = ["27 04:00", each("27 04:00", "27 05:00")]
  play(() => {
    (elm, both) = (elm_with_two_cuts(), [signed_in("admin"), invited("cora", :coordinator).0])
    ids = times.map(at => report_by(elm.author, at).id)
    _ = simulate(only: [], () => {
      tasks.map_index(2, i => both[i].post_call(Server.confirmations.add(ids[i], "I saw it")))
    })

    expect elm.author.send(Server.logbook.list()).count(it => it.report.confirmation is not none)
      == 1
  })
}

fn pointed_out(tab: BrowserTab) -> List<Text> { tab.texts(css("li:has(.conflict) .what")) }

const confirm_four = "Confirm that it came back: ann's report for Sat, Feb 27, 4:00 AM"
const confirm_five = "Confirm that it came back: ann's report for Sat, Feb 27, 5:00 AM"
const withdraw_four = "Withdraw confirmation of ann's report for Sat, Feb 27, 4:00 AM"

test "one coordinator confirms a report on its street's screen, and another withdraws that"
    with scenarios, test_tabs {
  play(() => {
    (elm, (cora, _)) = (elm_with_two_cuts(), invited("cora", :coordinator))
    tab = cora.open_tab(elm.address())
    both: List<Text> = ["Power on · Sat, Feb 27, 4:00 AM", "Power on · Sat, Feb 27, 5:00 AM"]
    expect tab.texts(css(".verdict")) == ["Conflicting"] and pointed_out(tab) == both
    buttons = css("button[aria-label^='Confirm']")
    expect tab.count(buttons) == 2 and elm.author.open_tab(elm.address()).count(buttons) == 0

    tab.click(confirm_four)
    expect tab.has_text(
      css("dialog"),
      "Darkness in that very minute goes with the earlier cut, which ended then.",
    )
    tab.click("Confirm it")
    expect tab.is_visible("Say how you know that the power came back.")
    tab.type("Reason", "é".repeat(301))
    tab.click("Confirm it")
    expect tab.is_visible("Keep this to 300 characters.")
    tab.type("Reason", "é".repeat(300))
    tab.click("Confirm it")
    expect tab.texts(css(".verdict")) == ["Definitely"] and pointed_out(tab).is_empty()
    expect tab.count(buttons) == 0 and not tab.is_visible("Confirm it")

    kill()
    start([])
    expect elm.found() == "13-15, 2-5: 13-15 definitely"
    other = signed_in("admin").open_tab(elm.address())
    other.click(withdraw_four)
    expect other.texts(css(".verdict")) == ["Conflicting"] and pointed_out(other) == both
  })
}

test "only the power within one cut's darkness is pointed out" with scenarios, test_tabs {
  play(() => {
    elm = elm_with_two_cuts()
    elm.confirm("27 04:00")
    report_all(elm.author, ["27 13:00"], ["27 12:00"])
    tab = elm.author.open_tab(elm.address())
    expect pointed_out(tab) == ["Power on · Sat, Feb 27, 10:00 AM"]
    expect tab.texts(css(".reasoning p"))[0]
      == "The power was seen off on Sat, Feb 27, 7:00 AM and again on Sat, Feb 27, 12:00 PM, but it was also reported on during that time."
  })
}

test "a street sees who confirmed its report and why, and others only see which"
    with scenarios, test_tabs {
  play(() => {
    (elm, _) = (elm_with_two_cuts(), invited("cora", :coordinator))
    elm.confirm("27 04:00", by: "cora")
    (neighbor, stranger) = (resident("amy", "Elm").open_tab("/"), resident("bo", "Oak"))
    for address in [elm.address(), "/", "/reports"] {
      neighbor.visit(address)
      expect neighbor.texts(css(".confirmed")) == ["Confirmed by cora: The street lamps were lit"]
      expect not neighbor.is_visible(withdraw_four)
    }

    tab = stranger.open_tab(elm.address())
    expect tab.texts(css("li:has(.confirmed) .what")) == ["Power on · Sat, Feb 27, 4:00 AM"]
    expect tab.texts(css(".confirmed")) == ["Confirmed by a coordinator"]
    expect tab.count(css(".track .solid")) == 2
    reply = stranger.post_call(Server.findings.evidence(elm.storm_id, elm.id))
    expect reply.contains("Elm") and not reply.contains("cora") and not reply.contains("lamps")
  })
}

test "a confirmation that does nothing can still be withdrawn, even with no storm"
    with scenarios, test_tabs {
  play(() => {
    (elm, admin) = (elm_with_two_cuts(), signed_in("admin"))
    elm.confirm("27 04:00")
    _ = elm.set_aside("27 04:00")
    admin.send(Server.storms.remove(elm.storm_id, Seen.of(ice_storm())))
    tab = admin.open_tab("/reports")
    tab.click(withdraw_four)
    expect tab.count(css(".confirmed")) == 0 and tab.texts(css(".why")) == ["Set aside by ann"]
  })
}

test "an open dialog stays when its conflict goes, and is then refused" with scenarios, test_tabs {
  play(() => {
    elm = elm_with_two_cuts()
    tab = signed_in("admin").open_tab(elm.address())
    tab.click(confirm_five)
    tab.type("Reason", "I was there")
    if each(true, false) {
      elm.confirm("27 04:00")
    } else {
      elm.edit_storm(Storm { ..ice_storm(), end: feb("27 04:30") })
    }

    wait(15s)
    expect pointed_out(tab).is_empty() and tab.value("Reason") == "I was there"
    tab.click("Confirm it")
    expect tab.is_visible(no_conflict) and report_by(elm.author, "27 05:00").confirmation is none
  })
}

test "a canceled reason isn't offered again, and a lost reply isn't taken for a repeat"
    with scenarios, test_tabs {
  play(() => {
    tab = signed_in("admin").open_tab(elm_with_two_cuts().address())
    tab.click(confirm_five)
    tab.type("Reason", "A guess")
    tab.click("Cancel")
    tab.click(confirm_four)
    expect tab.value("Reason") == ""
    tab.type("Reason", "I was there")
    tab.set_network(:lost_reply(1))
    tab.click("Confirm it")
    wait(15s)
    expect tab.count(css(".confirmed")) == 1 and not tab.is_visible("Confirm it")
  })
}

// Ann saw Elm dark on both sides of 22:00, when Cora, a coordinator who lives there, saw power.
// Returns the street, Cora and her account's id.
fn elm_with_coras_conflict() -> (StreetInStorm, TestClient, Text) {
  dark: [Str] = ["26 14:00", "26 21:00", "27 01:00", "27 07:00"]
  elm = street_with("Elm", "ann", ["26 13:00", "27 08:00"], dark)
  (cora, cora_id) = invited("cora", :coordinator)
  cora.send(Server.homes.choose(elm.id))
  _ = send_report(cora, :on, "26 22:00")
  (elm, cora, cora_id)
}

const coras_report = "cora's report for Fri, Feb 26, 10:00 PM"

test "a coordinator needs a reason to confirm their own report, but not to set it aside"
    with scenarios, test_tabs {
  play(() => {
    (elm, cora, _) = elm_with_coras_conflict()
    (tab, heading) = (cora.open_tab(elm.address()), css("dialog h2 + p"))
    tab.click("Confirm that it came back: {coras_report}")
    expect tab.texts(heading) == ["Power on · Fri, Feb 26, 10:00 PM · cora"]
    expect tab.texts(css("dialog label")) == ["Reason"]
    tab.click("Confirm it")
    expect tab.is_visible("Say how you know that the power came back.")
    tab.click("Cancel")

    tab.click("Set aside {coras_report}")
    expect tab.texts(heading) == ["Power on · Fri, Feb 26, 10:00 PM · cora"]
    expect tab.texts(css("dialog label")) == ["Reason (optional)"]
    tab.click("Set it aside")
    expect tab.texts(css(".verdict")) == ["Definitely"]
    expect tab.is_visible("Dark for at least 17 h, and at most 19 h")
  })
}

test "a confirmation outlasts its maker's demotion, under their new name"
    with scenarios, test_tabs {
  play(() => {
    (elm, cora, cora_id) = elm_with_coras_conflict()
    cora.send(Server.confirmations.add(report_by(cora, "26 22:00").id, "Lamps lit"))
    rename(cora, "Corinne")
    expect cora.open_tab(elm.address()).is_visible("Withdraw confirmation")
    signed_in("admin").send(Server.people.set_role(cora_id, :resident))
    tab = cora.open_tab(elm.address())
    expect tab.texts(css(".verdict")) == ["Definitely not"]
    expect tab.is_visible("Dark for at least 7 h, and at most 10 h, in the longest of 2 cuts")
    expect tab.texts(css(".confirmed")) == ["Confirmed by Corinne: Lamps lit"]
    expect not tab.is_visible("Withdraw confirmation")
  })
}
