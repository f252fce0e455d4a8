// Reads the bars back from the page. The ice storm's 30 hours take up the middle 90% of the time
// axis, so a time is at 5%, plus 3% for each hour since noon on the 26th.
import test_tabs { BrowserTab, css }
import server/scenarios
import ../share/storm { Storm }
import ./main { play }
import ./storms
import ./streets
import ./helpers/neighbors { resident, signed_in, street_named, tab_in_zone }
import ./helpers/reporting { report_all, send_report }
import ./helpers/weather {
  elm_with_two_cuts, ice_storm, oak_with_two_cuts, stormy_night, street_with,
}

// Describes what's drawn on the user's own street's bar, after its `rule_count` grid lines. Each
// thing has its class, and then its left edge and any width, in percent.
fn drawn(tab: BrowserTab, rule_count: Int) -> List<Text> {
  List.filled_by(tab.count(css(".home .track i")) - rule_count, i => {
    target = css(".home .track i:nth-child({rule_count + i + 1})")
    style = tab.attribute(target, "style") else ""
    percents = style.split(';')
      .list()
      .filter_map(it => (try it.cut(':').1).replace("%", "").trim().to_float())
    classes = tab.attribute(target, "class") else ""
    kind = classes.words().list().first_where(it => it != "piece" and it != "dot") else ""
    "{kind} {percents.map(it => it.to_fixed(1).replace(".0", "")).join("+")}"
  })
}

test "each kind of outage is drawn where it happened" with scenarios, test_tabs {
  play(() => {
    _ = stormy_night()
    bars: [(Str, Str)] = [
      ("bo", "pale 32+9, solid 41+19.5, pale 60.5+25.5, on 32, off 41, off 60.5, on 86"),
      ("di", "conflicting 26+39, on 14, off 26, on 38, off 65, on 71"),
      ("ed", "open_start 0+50, solid 50+9, open_end 59+41, off 50, off 59"),
      ("flo", "unwatched 5+90, pale 23+27, open_start 0+23, open_end 74+26, on 23, on 50, on 74"),
      ("gus", "unwatched 5+90, pale 35+33, on 5, on 35, on 68, on 95"),
    ]
    for (name, expected) in bars {
      expect drawn(signed_in(name).open_tab("/"), 6).join(", ") == expected
    }
  })
}

test "a bar that ends at power outside the storm stays in the chart, and isn't open there"
    with scenarios, test_tabs {
  set_time_limit(2m)
  play(() => {
    _ = signed_in("admin").send(Server.storms.add(ice_storm()))
    bars: List<(List<Str>, List<Str>, Str)> = [
      (["26 11:00", "27 19:00"], ["27 03:00"], "pale 2+48, solid 50+0, pale 50+48, off 50"),
      (["25 12:00", "28 18:00"], ["27 03:00"], "pale 0+50, solid 50+0, pale 50+50, off 50"),
      (["25 12:00", "28 18:00"], [], "unwatched 5+90, pale 0+100"),
      (["25 12:00"], [], "unwatched 5+90, pale 0+0, open_end 0+100"),
      (["28 18:00"], [], "unwatched 5+90, pale 100+0, open_start 0+100"),
    ]
    for i, (lit, dark, expected) in bars {
      person = resident("person{i}", "Street {i}")
      report_all(person, lit, dark)
      expect drawn(person.open_tab("/"), 6).join(", ") == expected
    }
  })
}

// The longest length, of 21 hours, is at 90%.
test "lengths are drawn against a line at the duration" with scenarios, test_tabs {
  play(() => {
    _ = stormy_night()
    tab = signed_in("ann").open_tab("/")
    tab.click("How long")
    expect tab.texts(css(".tick")) == ["0 h", "6 h", "12 h", "18 h"]
    expect drawn(tab, 4) == ["solid 0+64.3", "pale 64.3+25.7", "limit 51.4"]
    expect tab.texts(css(".track small")) == ["The reports conflict", "No reports yet"]
  })
}

test "the hours are round ones on the reader's clock" with scenarios, test_tabs {
  play(() => {
    _ = stormy_night()
    tab = tab_in_zone("ann", "America/New_York")
    expect tab.texts(css(".tick")) == ["12:00 PM", "6:00 PM", "12:00 AM", "6:00 AM", "12:00 PM"]
    expect tab.texts(css(".ruler b")) == ["Fri, Feb 26", "", "Sat, Feb 27", "", ""]
    expect drawn(tab, 0)[..5] == ["rule 20", "rule 38", "rule 56", "rule 74", "rule 92"]
  })
}

test "a storm that's still going on is drawn up to its last report" with scenarios, test_tabs {
  play(() => {
    ann = resident("ann", "Elm")
    _ = signed_in("admin").send(Server.storms.add(Storm { ..ice_storm(), end: none }))
    expect ann.open_tab("/").is_visible("No reports yet")
    _ = (send_report(ann, :on, "26 15:00"), send_report(ann, :off, "26 21:00"))
    expect drawn(ann.open_tab("/"), 5)
      == ["pale 35+60", "solid 95+0", "open_end 95+5", "on 35", "off 95"]
  })
}

test "the axis copes with a change of the clocks, and with a storm of centuries"
    with scenarios, test_tabs {
  play(() => {
    _ = street_named("Elm")
    tab = tab_in_zone("admin", "America/New_York")
    tab.visit("/storms/new")
    tab.type("Name", "Gale")
    tab.type("From", "2026-10-31T18:00")
    tab.type("Until", "2026-11-01T12:00")
    tab.type("Hours", "12")
    tab.click("Add storm")
    expect tab.texts(css(".tick")) == ["6:00 PM", "12:00 AM", "6:00 AM", "12:00 PM"]

    // That night had an extra hour, so 6:00 AM is 13 hours into 19.
    expect (tab.attribute(css(".rule:nth-child(3)"), "style") else "").contains("66.57")

    tab.click("Edit storm")
    tab.type("Until", "9999-12-30T12:00")
    tab.click("Save")
    expect 1 <= tab.count(css(".tick")) <= 6 and tab.is_visible("No reports yet")
  })
}

test "all that a bar's dots say is written out on the street's screen" with scenarios, test_tabs {
  play(() => {
    id = stormy_night()
    reader = signed_in(each("bo", "admin"))
    tab = reader.open_tab("/")
    for street in reader.send(Server.streets.list()) {
      tab.visit("/storms/{id}/streets/{street.id}")
      tips = List.filled_by(tab.count(css(".track .dot")), i => {
        tab.attribute(css(".track .dot:nth-last-child({i + 1})"), "data-tip") else ""
      })

      expect tab.texts(css(".what")) == tips.reversed().map(tip => tip.replace(": ", " · "))
    }
  })
}

test "the legend explains the thin line, wherever that can be drawn" with scenarios, test_tabs {
  play(() => {
    _ = stormy_night()
    (tab, entry) = (signed_in("gus").open_tab("/"), css(".legend span:has(.unwatched)"))
    expect tab.texts(entry) == ["Only seen on, but a cut could have been missed"]
    tab.click("How long")
    expect tab.count(css(".unwatched")) == 0
    tab.click("Glebe Walk")
    expect tab.count(entry) == 1
  })
}

test "a street with two cuts has one row, and a bar for each" with scenarios, test_tabs {
  play(() => {
    elm = elm_with_two_cuts()
    elm.confirm("27 04:00")
    tab = elm.author.open_tab("/")
    expect tab.texts(css(".chart li small")) == ["2 cuts · 8 reports · your street"]
    expect tab.texts(css("li .shortest, li .longest, .verdict")) == ["13 h", "15 h", "Definitely"]
    expect drawn(tab, 6)[..7].join(", ")
      == "pale 8+3, solid 11+39, pale 50+3, pale 56+6, solid 62+6, pale 68+3, on 8"

    report_all(elm.author, [], ["27 12:00"])
    tab.reload()
    expect tab.texts(css(".chart li small")) == ["9 reports · your street"]
    expect drawn(tab, 6)[..2] == ["conflicting 62+15", "on 8"]
  })
}

test "the phrases under a street's name stay whole, and clear of the row's borders"
    with scenarios, test_tabs {
  play(() => {
    elm = elm_with_two_cuts()
    elm.confirm("27 04:00")
    tab = elm.open_chart()
    tab.resize(1280, 800)
    phrases = css(".home small span")
    expect tab.texts(phrases) == ["2 cuts", "8 reports", "your street"]
    (row, name) = (tab.bounding_box(css(".home")), tab.bounding_box(css(".home strong")))
    expect name.y - row.y >= 8.0
    for phrase in tab.bounding_boxes(phrases) {
      expect phrase.height <= name.height  // So it's on one line.
      expect (row.y + row.height) - (phrase.y + phrase.height) >= 8.0
    }
  })
}

// Together, Oak's longest is the greatest length, so its 19 hours are at 90%.
test "a street's place and its length's bar follow the storm's measure" with scenarios, test_tabs {
  play(() => {
    oak = oak_with_two_cuts()
    oak.confirm("26 22:00")
    _ = street_with("Ash", "cy", [], ["26 14:00", "27 02:30"])
    expect oak.author.open_tab("/").texts(css(".chart li strong")) == ["Ash", "Oak"]
    oak.edit_storm(Storm { ..ice_storm(), measure: :all_cuts })
    tab = oak.author.open_tab("/")
    expect tab.texts(css(".chart li strong")) == ["Oak", "Ash"]
    expect tab.texts(css(".home .shortest, .home .longest")) == ["13 h", "19 h"]
    tab.click("How long")
    expect drawn(tab, 4) == ["solid 0+61.6", "pale 61.6+28.4", "limit 56.8"]
  })
}
