// The figures that these tests expect were worked out by hand from the reports in `stormy_night`.
import test_tabs { BrowserTab, css }
import server/scenarios { TestClient, becomes_true, kill, start }
import ./main { play }
import ./storms
import ./set_asides
import ./helpers/neighbors { resident, signed_in, street_named }
import ./helpers/reporting { feb, report_all, send_report }
import ./helpers/weather {
  elm_with_two_cuts, ice_storm, oak_with_two_cuts, stormy_night, street_with,
}

test "each street has its shortest, its longest and its verdict, worst first"
    with scenarios, test_tabs {
  play(() => {
    _ = stormy_night()
    kill()
    start([])
    tab = signed_in("bo").open_tab("/storms")
    expect tab.texts(css(".badge"))
      == ["Definitely: 1", "Conflicting: 1", "Possibly: 4", "Definitely not: 2"]
    tab.click("Ice storm")
    expect tab.texts(css(".chart li strong")) == [
      "Mill Road", "Dock Row", "Birch Lane", "Ash Close", "Fern Hill", "Abbey Way", "Church Street",
      "Glebe Walk",
    ]
    expect tab.texts(css("li .shortest"))
      == ["15 h", "–", "6 h 30 min", "3 h", "0 min", "0 min", "3 h 45 min", "0 min"]
    expect tab.texts(css("li .longest"))
      == ["21 h", "–", "18 h", "Unknown", "Unknown", "Unknown", "6 h", "11 h"]
    expect tab.texts(css(".verdict")) == [
      "Definitely", "Conflicting", "Possibly", "Possibly", "Possibly", "Possibly", "Definitely not",
      "Definitely not",
    ]
    expect tab.texts(css(".stats dt"))
      == ["Definitely", "Possibly", "Definitely not", "Conflicting"]
    expect tab.texts(css(".count")) == ["1 street", "4 streets", "2 streets", "1 street"]
    expect tab.texts(css(".home small")) == ["4 reports · your street"]
  })
}

test "a new duration changes the verdicts on a resident's open screen" with scenarios, test_tabs {
  play(() => {
    id = stormy_night()
    (tab, office) = (signed_in("bo").open_tab("/"), signed_in("admin").open_tab("/storms/{id}"))
    office.click("Edit storm")
    office.type("Hours", "3")
    office.type("Minutes", "45")
    office.click("Save")
    expect office.texts(css(".count")) == ["2 streets", "5 streets", "0 streets", "1 street"]
    expect becomes_true(15s, () => tab.is_visible("Past 3 h 45 min?"))
    expect tab.texts(css(".home .verdict")) == ["Definitely"]
  })
}

test "a report that's sent after the storm joins it, and narrows the doubt"
    with scenarios, test_tabs {
  play(() => {
    _ = stormy_night()
    tab = signed_in("bo").open_tab("/")
    tab.click("Power on")
    tab.click("Earlier")
    tab.type("A time you're sure of", "2027-02-27T09:00")
    tab.click("Send report")
    expect tab.texts(css(".home .longest")) == ["12 h"]
    expect tab.texts(css(".home .verdict")) == ["Definitely not"]
  })
}

test "a conflict withholds the verdict for as long as its report counts" with scenarios, test_tabs {
  play(() => {
    id = stormy_night()
    tab = signed_in("admin").open_tab("/storms/{id}")
    tab.click("Dock Row")
    expect tab.texts(css(".verdict")) == ["Conflicting"]
    expect tab.count(css(".conflict")) == 1 and tab.count(css("li:nth-child(3) .conflict")) == 1

    tab.click("Set aside dev's report for Fri, Feb 26, 11:00 PM")
    tab.type("Reason", "Number 4 has a generator")
    tab.click("Set it aside")
    expect tab.texts(css(".verdict")) == ["Definitely"]
    expect tab.is_visible("Dark for at least 13 h, and at most 19 h")
    expect signed_in("di").open_tab("/reports").texts(css("del")) == ["on"]

    tab.click("Restore dev's report for Fri, Feb 26, 11:00 PM")
    expect tab.texts(css(".verdict")) == ["Conflicting"]
  })
}

test "a street's screen explains its bar, and only names people to their own street"
    with scenarios, test_tabs {
  play(() => {
    _ = stormy_night()
    (own, other) = (signed_in("cy").open_tab("/"), signed_in("bo").open_tab("/"))
    for tab in [copy own, copy other] {
      tab.click("Church Street")
      expect tab.texts(css(".reasoning p")) == [
        "The power went off between Fri, Feb 26, 4:30 PM and Fri, Feb 26, 5:15 PM.",
        "It was first seen off on Fri, Feb 26, 5:15 PM and last on Fri, Feb 26, 9:00 PM, and no report that counts shows power in between.",
        "It came back between Fri, Feb 26, 9:00 PM and Fri, Feb 26, 10:30 PM.",
      ]
    }

    expect own.count(css(".who")) == 4 and other.count(css(".who")) == 0
  })
}

test "another street's conflicting report can be found without a mouse" with scenarios, test_tabs {
  play(() => {
    _ = stormy_night()
    tab = signed_in("bo").open_tab("/")
    tab.click("Dock Row")
    expect tab.has_text(css("main"), "Power on · Fri, Feb 26, 11:00 PM")
  })
}

test "a complaint leaves out the streets that conflict, were short or saw no cut"
    with scenarios, test_tabs {
  play(() => {
    id = stormy_night()
    tab = signed_in("bo").open_tab("/storms/{id}")
    tab.click("Draft a complaint")
    letter = tab.value("Letter")
    expect letter.lines()[2..8] == [
      "These streets were without power for more than 12 h:",
      "- Mill Road: Dark for at least 15 h, and at most 21 h. Seen off from Fri, Feb 26, 6:00 PM to Sat, Feb 27, 9:00 AM.",
      "",
      "These streets lost power too, possibly for more than 12 h:",
      "- Ash Close: Dark for at least 3 h. Seen off from Sat, Feb 27, 3:00 AM to Sat, Feb 27, 6:00 AM.",
      "- Birch Lane: Dark for at least 6 h 30 min, and at most 18 h. Seen off from Sat, Feb 27, 12:00 AM to Sat, Feb 27, 6:30 AM. Witness: bo.",
    ]
    expect letter.lines().count(line => line.starts_with("-")) == 3
    expect letter.contains(
      "assume one cut on each street. Each street is measured by the longest cut."
    )
    tab.click("Copy letter")
    expect tab.has_text(css("body"), "Copied.")
  })
}

test "a conflict, an open end and an unseen cut are each explained" with scenarios, test_tabs {
  play(() => {
    id = stormy_night()
    sentences: [(Str, Str)] = [
      ("Dock Row", "seen off on Fri, Feb 26, 7:00 PM and again on Sat, Feb 27, 8:00 AM"),
      ("Ash Close", "No report that counts shows power before the cut"),
      ("Ash Close", "No report that counts shows power after the cut"),
      ("Fern Hill", "no report was from Fri, Feb 26, 6:00 PM to Sat, Feb 27, 3:00 AM"),
      ("Fern Hill", "The first was on Fri, Feb 26, 6:00 PM, so we can't rule out a long cut"),
      ("Fern Hill", "The last was on Sat, Feb 27, 11:00 AM, so we can't rule out a long cut"),
    ]
    tab = signed_in("bo").open_tab("/storms/{id}")
    for (street, sentence) in sentences {
      tab.click(street)
      expect tab.has_text(css(".reasoning"), sentence)
      tab.back()
    }

    tab.click("Fern Hill")
    expect tab.is_visible("No cut has been seen, but a long one can't be ruled out")
    tab.back()
    tab.click("Glebe Walk")
    expect tab.is_visible("No cut was seen, and none could have been longer than 11 h")
    expect not tab.has_text(css(".reasoning"), "can't rule out")
  })
}

test "a street isn't told that true reports are impossible, or weren't made"
    with scenarios, test_tabs {
  play(() => {
    (lit, untrue) = each(
      ("27 06:00", "One cut can't explain"),
      ("26 11:55", "No report that counts shows power before the cut"),
    )
    tab = street_with("Elm", "ann", [lit], ["26 13:00", "27 06:00"]).open_chart()
    tab.click("Elm")
    expect tab.count(css(".reasoning p")) == 3 and not tab.has_text(css(".reasoning"), untrue)
  })
}

// Darkness is seen at 15:00, and at `last_dark`. The storm is from 12:00 on the 26th.
test "the explanation is true wherever a report of power falls" with scenarios, test_tabs {
  set_time_limit(2m)
  last_dark: Str = each("26 15:00", "26 17:00")
  lit: Str = each(
    "25 11:59",
    "25 12:00",
    "26 11:59",
    "26 12:00",
    "26 15:00",
    "26 16:00",
    "26 17:00",
    "27 18:00",
    "27 18:01",
    "28 18:00",
    "28 18:01",
  )
  play(() => {
    elm = street_with("Elm", "ann", [lit], ["26 15:00"])
    report_all(resident("bo", "Elm"), [], [last_dark])
    tab = elm.author.open_tab(elm.address())
    (lasted, conflicts) = (last_dark != "26 15:00", "26 15:00" < lit < last_dark)
    (began_then, ended_then) = (lasted and lit == "26 15:00", lasted and lit == last_dark)
    (is_before, is_after) = ("25 12:00" <= lit < "26 15:00", last_dark < lit <= "28 18:00")
    truths: [(Str, Bool)] = [
      ("One cut can't explain", conflicts),
      ("either ended or began then", not lasted and lit == last_dark),
      ("No report that counts shows power before", not (is_before or began_then or conflicts)),
      ("The power went off between", is_before),
      ("The power went off on Fri, Feb 26, 3:00 PM", began_then),
      ("No report that counts shows power after", not (is_after or ended_then or conflicts)),
      ("It came back between", is_after),
      ("It came back on Fri, Feb 26, 5:00 PM", ended_then),
      ("(before the storm)", is_before and lit < "26 12:00"),
      ("(after the storm)", is_after and lit > "27 18:00"),
    ]
    for (words, is_true) in truths { expect tab.has_text(css(".reasoning"), words) == is_true }
  })
}

test "setting aside one of two conflicting reports leaves the other pointed out"
    with scenarios, test_tabs {
  play(() => {
    _ = stormy_night()
    di = signed_in("di")
    di.send(Server.set_asides.add(send_report(di, :on, "27 02:00"), ""))
    tab = di.open_tab("/")
    tab.click("Dock Row")
    expect tab.texts(css(".verdict")) == ["Conflicting"] and tab.count(css(".conflict")) == 1
  })
}

test "no complaint is offered until a street is definitely past the duration"
    with scenarios, test_tabs {
  play(() => {
    elm = street_with("Elm", "ann", [], ["26 18:00", "27 06:00"])
    tab = elm.open_chart()
    expect tab.texts(css(".verdict")) == ["Possibly"] and not tab.is_visible("Draft a complaint")
    _ = send_report(elm.author, :off, "27 06:01")
    tab.reload()
    expect tab.texts(css(".verdict")) == ["Definitely"] and tab.is_visible("Draft a complaint")
  })
}

test "a street that may have lost power after its last report isn't told that it didn't"
    with scenarios, test_tabs {
  play(() => {
    tab = street_with("Elm", "ann", ["26 20:00", "27 04:00", "27 12:00"], []).open_chart()
    expect tab.texts(css(".verdict")) == ["Possibly"]
      and tab.texts(css("li .longest")) == ["Unknown"]
    tab.click("How long")
    expect tab.count(css(".track .open_end")) == 1 and tab.count(css(".track .pale")) == 0
  })
}

// Reloads a chart, and reads the shortest, the longest and the verdict of the user's own street.
fn figures(tab: BrowserTab) -> List<Text> {
  tab.reload()
  tab.texts(css(".home .shortest, .home .longest, .home .verdict"))
}

test "off and on in one minute mark when a cut began or ended" with scenarios, test_tabs {
  play(() => {
    tab = street_with("Elm", "ann", ["26 13:00", "27 07:00"], ["26 14:00", "27 07:00"]).open_chart()
    expect figures(tab) == ["17 h", "18 h", "Definitely"]
    tab.click("Draft a complaint")
    expect tab.value("Letter").contains("- Elm: Dark for at least 17 h, and at most 18 h.")

    _ = send_report(signed_in("ann"), :on, "26 14:00")
    expect figures(tab) == ["17 h", "17 h", "Definitely"]

    _ = send_report(signed_in("ann"), :on, "27 06:59")
    expect figures(tab) == ["–", "–", "Conflicting"]
    tab.click("Elm")
    expect tab.texts(css("li:has(.conflict) .what")) == ["Power on · Sat, Feb 27, 6:59 AM"]
  })
}

test "if the only dark minute has power too, the cut either began or ended then"
    with scenarios, test_tabs {
  play(() => {
    tab = street_with("Elm", "ann", ["26 15:00", "26 20:00"], ["26 15:00"]).open_chart()
    first = send_report(signed_in("ann"), :on, "26 13:00")
    expect figures(tab) == ["0 min", "5 h", "Definitely not"]
    signed_in("ann").send(Server.set_asides.add(first, ""))
    expect figures(tab) == ["0 min", "Unknown", "Possibly"]

    report_all(resident("bo", "Oak"), [], ["26 14:00", "27 07:00"])
    tab.reload()
    tab.click("Draft a complaint")
    expect tab.value("Letter").contains("- Elm: Seen dark, but nobody knows for how long.")
  })
}

test "power up to 24 hours before the storm limits the cut, unless it's set aside"
    with scenarios, test_tabs {
  play(() => {
    (at, longest, verdict) = each(
      ("26 11:59", "2 h 1 min", "Definitely not"),
      ("25 12:00", "26 h", "Possibly"),
      ("25 11:59", "Unknown", "Possibly"),
    )
    tab = street_with("Elm", "ann", ["26 14:00"], ["26 13:00"]).open_chart()
    id = send_report(signed_in("ann"), :on, at)
    expect figures(tab) == ["0 min", longest, verdict]
    tab.click("Elm")
    expect tab.has_text(css(".reasoning"), "11:59 AM") == (at == "26 11:59")
    expect tab.count(css(".what")) == 2

    tab.back()
    signed_in("ann").send(Server.set_asides.add(id, ""))
    expect figures(tab) == ["0 min", "Unknown", "Possibly"]
  })
}

test "power after the storm limits the cut, even from the next storm, but darkness doesn't"
    with scenarios, test_tabs {
  play(() => {
    tab = street_with("Elm", "ann", ["27 09:00", "27 20:00"], ["27 10:00", "27 17:00", "27 19:00"])
      .open_chart()
    expect figures(tab) == ["7 h", "11 h", "Definitely not"]
    gale = Storm { name: "Gale", start: feb("27 18:30"), end: none, hours: 12 }
    _ = signed_in("admin").send(Server.storms.add(gale))
    expect figures(tab) == ["7 h", "11 h", "Definitely not"]
    expect tab.texts(css(".home small")) == ["3 reports · your street"]
    tab.click("Elm")
    expect tab.has_text(css(".reasoning"), "Sat, Feb 27, 8:00 PM") and tab.count(css(".what")) == 3
    tab.visit("/reports")
    expect tab.texts(css("tbody tr > :nth-child(5)"))
      == ["Gale", "Gale", "Ice storm", "Ice storm", "Ice storm"]
  })
}

test "power on both sides of the storm limits a cut that nobody saw" with scenarios, test_tabs {
  play(() => {
    tab = street_with("Elm", "ann", ["25 13:00", "26 11:00", "26 22:00", "27 08:00"], [])
      .open_chart()
    expect figures(tab) == ["0 min", "Unknown", "Possibly"]
    _ = send_report(signed_in("ann"), :on, "27 19:00")
    expect figures(tab) == ["0 min", "11 h", "Definitely not"]
    tab.click("Elm")
    for at in ["Fri, Feb 26, 11:00 AM", "Sat, Feb 27, 7:00 PM"] {
      expect tab.has_text(css(".reasoning"), at)
    }

    bo = resident("bo", "Oak")
    report_all(bo, ["26 11:00", "27 19:00"], [])
    expect figures(bo.open_tab("/")) == ["0 min", "32 h", "Possibly"]
  })
}

test "each of a street's cuts is explained in order, with its lengths" with scenarios, test_tabs {
  play(() => {
    lit: [Str] = ["26 13:00", "27 07:00", "27 11:00"]
    ash = street_with("Ash", "cy", lit, ["26 14:00", "27 07:00", "27 09:00"])
    ash.confirm("27 07:00")
    tab = resident("bo", "Oak").open_tab(ash.address())
    expect tab.is_visible("Dark for at least 17 h, and at most 18 h, in the longest of 2 cuts")
    expect tab.texts(css(".reasoning h3, .reasoning p")) == [
      "Cut 1 of 2",
      "Dark for at least 17 h, and at most 18 h.",
      "The power went off between Fri, Feb 26, 1:00 PM and Fri, Feb 26, 2:00 PM.",
      "It was first seen off on Fri, Feb 26, 2:00 PM and last on Sat, Feb 27, 7:00 AM, and no report that counts shows power in between.",
      "It came back on Sat, Feb 27, 7:00 AM, when it was reported both off and on.",
      "A coordinator confirmed that the power was back on Sat, Feb 27, 7:00 AM.",
      "Cut 2 of 2",
      "Dark for at most 4 h.",
      "The power went off between Sat, Feb 27, 7:00 AM and Sat, Feb 27, 9:00 AM.",
      "It was only seen off on Sat, Feb 27, 9:00 AM.",
      "It came back between Sat, Feb 27, 9:00 AM and Sat, Feb 27, 11:00 AM.",
    ]
  })
}

test "a complaint gives a street's figures and then each cut's, and names the measure"
    with scenarios, test_tabs {
  play(() => {
    (elm, oak) = (elm_with_two_cuts(), oak_with_two_cuts())
    elm.confirm("27 04:00")
    oak.confirm("26 22:00")
    tab = oak.open_chart()
    tab.click("Draft a complaint")
    expect tab.value("Letter").lines()[2..7] == [
      "These streets were without power for more than 12 h:",
      "- Elm: Dark for at least 13 h, and at most 15 h, in the longest of 2 cuts.",
      "  Cut 1: Dark for at least 13 h, and at most 15 h. Seen off from Fri, Feb 26, 2:00 PM to Sat, Feb 27, 3:00 AM.",
      "  Cut 2: Dark for at least 2 h, and at most 5 h. Seen off from Sat, Feb 27, 7:00 AM to Sat, Feb 27, 9:00 AM.",
      "",
    ]
    expect tab.value("Letter").contains("Each street is measured by the longest cut.")
    expect not tab.value("Letter").contains("one cut")

    oak.edit_storm(Storm { ..ice_storm(), measure: :all_cuts })
    tab.reload()
    tab.click("Draft a complaint")
    letter = tab.value("Letter")
    expect letter.contains("- Oak: Dark for at least 13 h, and at most 19 h, in 2 cuts together.")
    expect letter.contains("measured by all cuts together, so its cuts are added up.")
  })
}

test "several cuts with an open end are summed up without a longest" with scenarios, test_tabs {
  play(() => {
    ash = street_with("Ash", "cy", ["26 15:00"], ["26 14:00", "26 16:00"])
    ash.confirm("26 15:00")
    tab = ash.author.open_tab(ash.address())
    expect tab.is_visible("Seen dark in 2 cuts, but nobody knows for how long")
    report_all(ash.author, [], ["26 19:00"])
    tab.reload()
    expect tab.is_visible("Dark for at least 3 h, in the longest of 2 cuts")
  })
}

test "a shortest of zero is left out of the sentence" with scenarios, test_tabs {
  play(() => {
    ash = street_with("Ash", "cy", ["26 13:00", "26 17:00", "26 20:00"], ["26 14:00"])
    tab = ash.author.open_tab(ash.address())
    expect tab.is_visible("Dark for at most 4 h")
    report_all(ash.author, [], ["26 18:00"])
    ash.confirm("26 17:00")
    tab.reload()
    expect tab.is_visible("Dark for at most 4 h, in the longest of 2 cuts")
    report_all(ash.author, [], ["26 18:01"])
    tab.reload()
    expect tab.is_visible("Dark for at least 1 min, and at most 4 h, in the longest of 2 cuts")
  })
}

// Reads "How we know" on a street's screen.
fn reasoning(reader: TestClient, storm_id: Text, street: Str) -> List<Text> {
  reader.open_tab("/storms/{storm_id}/streets/{street_named(street)}").texts(css(".reasoning p"))
}

test "the explanation speaks of reports that count, whether or not any was set aside"
    with scenarios, test_tabs {
  play(() => {
    (ann, bo, admin) = (resident("ann", "Elm"), resident("bo", "Oak"), signed_in("admin"))
    id = admin.send(Server.storms.add(ice_storm()))
    lit = ["26 13:00", "26 18:00", "26 23:00"].map(at => send_report(ann, :on, at))
    for person in [copy ann, copy bo] { report_all(person, [], ["26 15:00", "26 22:00"]) }
    admin.send(Server.set_asides.add(lit[1], "A generator"))
    tab = ann.open_tab("/")
    between = "It was first seen off on Fri, Feb 26, 3:00 PM and last on Fri, Feb 26, 10:00 PM, and no report that counts shows power in between."
    expect figures(tab) == ["7 h", "10 h", "Definitely not"]
    expect reasoning(ann, id, "Elm")[1] == between

    for i in [0, 2] { admin.send(Server.set_asides.add(lit[i], "A generator")) }
    expect figures(tab) == ["7 h", "Unknown", "Possibly"]
    for (reader, street) in [(copy ann, "Elm"), (copy bo, "Elm"), (copy bo, "Oak")] {
      expect reasoning(reader, id, street) == [
        "No report that counts shows power before the cut, in this storm's hours or the 24 hours before the storm, so we can't say how early it began.",
        between,
        "No report that counts shows power after the cut, in this storm's hours or the 24 hours after the storm, so we can't say how late it ended.",
      ]
    }
  })
}
