import calls { Seen }
import test_tabs { BrowserTab, css }
import server/scenarios { becomes_true }
import ../share/storm { StormName }
import ./account { UserName }
import ./confirmations
import ./main { play }
import ./people
import ./set_asides
import ./storms
import ./helpers/neighbors { id_of, joined, move, rename, resident, signed_in, street_named }
import ./helpers/reporting { report_all, report_by, restore, send_report }
import ./helpers/weather { ice_storm, street_with }

// Has four residents of Elm report on the ice storm, and returns the storm's id.
fn four_neighbors() -> Text {
  report_all(resident("Bo", "Elm"), [], ["26 20:00"])
  report_all(resident("Ann", "Elm"), [], ["26 20:00"])
  report_all(resident("Cy", "Elm"), [], ["27 03:00", "26 14:00"])
  report_all(resident("Di", "Elm"), ["26 13:00", "27 04:00"], [])
  signed_in("admin").send(Server.storms.add(ice_storm()))
}

// Gives the names that `reader` is sent for the first street's first cut.
fn sent_to(reader: Str, storm_id: Text) -> List<Text> {
  copy signed_in(reader).send(Server.witnesses.in_storm(storm_id)).witnesses[0].by_cut[0]
}

test "only a street and the coordinators are sent its witnesses" with scenarios {
  play(() => {
    (id, _) = (four_neighbors(), resident("Ed", "Oak"))
    for reader in ["admin", "Di"] { expect sent_to(reader, id) == ["Cy", "Ann", "Bo"] }
    expect sent_to("Ed", id).is_empty()
  })
}

test "ties go alphabetically, and a name stays on one line" with scenarios {
  play(() => {
    id = four_neighbors()
    renamings: [(UserName, List<Text>)] = [
      ("Álvaro", ["Cy", "Álvaro", "Bo"]),
      (" Zoe ", ["Cy", "Bo", "Zoe"]),
      ("Ann.\r\n- Oak:\u{2028}Dark\u{85}too", ["Cy", "Ann. - Oak: Dark too", "Bo"]),
    ]
    for (name, expected) in renamings {
      rename(signed_in("Ann"), name)
      expect sent_to("admin", id) == expected
    }
  })
}

fn drafting(drafter: Str, storm_id: Text) -> BrowserTab {
  tab = signed_in(drafter).open_tab("/storms/{storm_id}")
  tab.click("Draft a complaint")
  tab
}

// Drafts a complaint, and gives its lines about streets and cuts.
fn lines_by(drafter: Str, storm_id: Text) -> List<Text> {
  tab = drafting(drafter, storm_id)
  letter = tab.value("Letter")
  tab.close()
  letter.lines().filter(it => it.starts_with("- ") or it.starts_with("  Cut")).map(it => Text(it))
}

const elm = "- Elm: Dark for at least 13 h, and at most 15 h. Seen off from Fri, Feb 26, 2:00 PM to Sat, Feb 27, 3:00 AM."

const oak = "- Oak: Dark for at most 16 h. Seen off on Fri, Feb 26, 3:00 PM."

test "a complaint names a cut's witnesses, and is copied with them" with scenarios, test_tabs {
  play(() => {
    (id, drafter) = (four_neighbors(), each("admin", "Ann"))
    _ = send_report(signed_in("Bo"), :off, "26 21:00", "Candles out")
    tab = drafting(drafter, id)
    letter = tab.value("Letter")
    expect letter.lines()[3] == "{elm} Witnesses: Cy, Ann and Bo."
    expect not letter.contains("Candles") and not letter.contains("@")
    expect tab.has_text(css("dialog"), "only a coordinator's draft names every witness")
      == (drafter == "Ann")
    tab.click("Copy letter")
    expect tab.copied() == letter
  })
}

test "only darkness that counts makes someone a witness" with scenarios, test_tabs {
  play(() => {
    (id, admin, bo) = (four_neighbors(), signed_in("admin"), signed_in("Bo"))
    _ = send_report(signed_in("Di"), :off, "26 11:00")
    expect lines_by("admin", id) == ["{elm} Witnesses: Cy, Ann and Bo."]
    (bos, anns) = (report_by(bo, "26 20:00").id, report_by(signed_in("Ann"), "26 20:00").id)
    bo.send(Server.set_asides.add(bos, ""))
    expect lines_by("admin", id) == ["{elm} Witnesses: Cy and Ann."]
    admin.send(Server.set_asides.add(anns, "Wrong day"))
    expect lines_by("admin", id) == ["{elm} Witness: Cy."]
    restore(bo, bos)
    restore(admin, anns)
    expect lines_by("admin", id) == ["{elm} Witnesses: Cy, Ann and Bo."]
  })
}

test "each cut has its own witnesses, and the confirmed minute's go with the earlier"
    with scenarios, test_tabs {
  play(() => {
    id = four_neighbors()
    report_all(signed_in("Bo"), [], ["27 07:00"])
    report_all(signed_in("Di"), ["27 10:00"], ["27 09:00"])
    came_back = report_by(signed_in("Di"), "27 04:00")
    signed_in("admin").send(Server.confirmations.add(came_back.id, "I saw it"))
    second = "  Cut 2: Dark for at least 2 h, and at most 6 h. Seen off from Sat, Feb 27, 7:00 AM to Sat, Feb 27, 9:00 AM. Witnesses: Bo and Di."
    expect lines_by("admin", id) == [
      "- Elm: Dark for at least 13 h, and at most 15 h, in the longest of 2 cuts.",
      "  Cut 1: Dark for at least 13 h, and at most 15 h. Seen off from Fri, Feb 26, 2:00 PM to Sat, Feb 27, 3:00 AM. Witnesses: Cy, Ann and Bo.",
      second,
    ]
    report_all(signed_in("Di"), [], ["27 04:00"])
    expect lines_by("admin", id) == [
      "- Elm: Dark for at least 14 h, and at most 15 h, in the longest of 2 cuts.",
      "  Cut 1: Dark for at least 14 h, and at most 15 h. Seen off from Fri, Feb 26, 2:00 PM to Sat, Feb 27, 4:00 AM. Witnesses: Cy, Ann, Bo and Di.",
      second,
    ]
  })
}

test "witnesses go by their present names, and two with one name both appear"
    with scenarios, test_tabs {
  play(() => {
    id = four_neighbors()
    rename(signed_in("Ann"), "ann")
    expect lines_by("admin", id) == ["{elm} Witnesses: Cy, ann and Bo."]
    rename(signed_in("Ann"), "Zoe")
    expect lines_by("admin", id) == ["{elm} Witnesses: Cy, Bo and Zoe."]
    other_bo = resident("bo2", "Elm")
    rename(other_bo, "Bo")
    report_all(other_bo, [], ["26 22:00"])
    expect lines_by("admin", id) == ["{elm} Witnesses: Cy, Bo, Zoe and Bo."]
  })
}

fn move_bo_to_oak() {
  move("Bo", from: "Elm", to: "Oak")
  report_all(signed_in("Bo"), ["26 13:00", "27 05:00"], ["26 15:00"])
}

test "someone who was moved or disabled is still a witness, and a possible street has them too"
    with scenarios, test_tabs {
  play(() => {
    (id, admin) = (four_neighbors(), signed_in("admin"))
    admin.send(Server.people.set_disabled(id_of(admin, "Cy"), true))
    move_bo_to_oak()
    expect drafting("admin", id).value("Letter").lines()[3..7] == [
      "{elm} Witnesses: Cy, Ann and Bo.",
      "",
      "These streets lost power too, possibly for more than 12 h:",
      "{oak} Witness: Bo.",
    ]
    tab = admin.open_tab("/storms/{id}/streets/{street_named("Oak")}")
    expect tab.is_visible("Dark for at most 16 h")
  })
}

test "a resident's letter only names people for the reports that they may read"
    with scenarios, test_tabs {
  play(() => {
    (id, _) = (four_neighbors(), joined("Ed"))
    move_bo_to_oak()
    expect lines_by("Ann", id) == ["{elm} Witnesses: Cy, Ann and Bo.", oak]
    expect lines_by("Bo", id) == ["{elm} Witness: Bo.", "{oak} Witness: Bo."]
    expect lines_by("Ed", id) == [elm, oak]
  })
}

test "an open letter follows the reports, and one can be drafted offline"
    with scenarios, test_tabs {
  play(() => {
    tab = drafting("admin", four_neighbors())
    report_all(signed_in("Di"), [], ["26 15:00"])
    line = "{elm} Witnesses: Cy, Di, Ann and Bo."
    expect becomes_true(15s, () => tab.value("Letter").contains(line))
    tab.click("Close")
    tab.set_network(:offline, optional: true)
    tab.click("Draft a complaint")
    expect tab.value("Letter").contains(line)
  })
}

test "the report form says that a complaint may name its sender" with scenarios, test_tabs {
  play(() => {
    tab = resident("ann", "Elm").open_tab("/")
    expect tab.has_text(css("form.card"), "A complaint may name you as a witness.")
  })
}

// Has Cy, Ann and Bo see a street dark for 13 hours, and returns the storm's id.
fn three_witnesses(street: Str, storm_name: StormName) -> Text {
  report_all(resident("Cy", street), [], ["26 14:00", "27 03:00"])
  for name in ["Ann", "Bo"] { report_all(resident(name, street), [], ["26 20:00"]) }
  signed_in("admin").send(Server.storms.add(Storm { ..ice_storm(), name: storm_name }))
}

const dark_for_13_hours =
  "Dark for at least 13 h. Seen off from Fri, Feb 26, 2:00 PM to Sat, Feb 27, 3:00 AM."

test "a witness's name can't turn the others' backward" with scenarios, test_tabs {
  play(() => {
    id = three_witnesses("Elm", "Ice storm")
    rename(signed_in("Cy"), "Cy\u{202e}")
    tab = drafting("admin", id)
    expect tab.value("Letter").lines()[3] == "- Elm: {dark_for_13_hours} Witnesses: Cy, Ann and Bo."
    tab.click("Copy letter")
    expect tab.copied() == tab.value("Letter")

    rename(signed_in("Ann"), "\u{200e}")
    rename(signed_in("Bo"), "דן")
    expect lines_by("admin", id) == ["- Elm: {dark_for_13_hours} Witnesses: Cy, a resident and דן."]
  })
}

test "each witness with no name left is a resident, and is sorted as one"
    with scenarios, test_tabs {
  play(() => {
    id = street_with("Elm", "Cy", [], ["26 14:00", "27 03:00"]).storm_id
    for name in ["Bo", "Yan", "Zoe"] { report_all(resident(name, "Elm"), [], ["26 20:00"]) }
    for name in ["Yan", "Zoe"] { rename(signed_in(name), "\u{200e}") }
    expect lines_by("admin", id)
      == ["- Elm: {dark_for_13_hours} Witnesses: Cy, a resident, a resident and Bo."]
  })
}

test "a street's or a storm's name can't garble its line of the letter, or add one"
    with scenarios, test_tabs {
  play(() => {
    id = three_witnesses("Elm\u{2067}\n- Oak", "Ice\u{202e}\nstorm")
    lines = drafting("admin", id).value("Letter").lines().map(it => Text(it))
    expect lines[0] == "Subject: Power cuts during Ice storm (Feb 26, 2027 to Feb 27, 2027)"
    expect lines[3] == "- Elm - Oak: {dark_for_13_hours} Witnesses: Cy, Ann and Bo."
  })
}

// Some of these need an invisible mark, or a space of their own, to be spelled correctly.
const spellings: [Str] = ["Zoë", "דן", "علی\u{200c}رضا", "林\u{3000}明", "क्\u{200d}ष", "O'Neil-Day"]

const direction_marks =
  "\u{61c}\u{200e}\u{200f}\u{202a}\u{202b}\u{202c}\u{202d}\u{202e}\u{2066}\u{2067}\u{2068}\u{2069}"

const gaps: [Str] = [
  "\n",
  "\r\n",
  " \r ",
  "\u{b}",
  "\u{c}",
  "\u{1c}",
  "\u{1d}",
  "\u{1e}",
  "\u{85}",
  "\u{2028}",
  "\u{2029}\n",
  "\t",
  " ",
]

// Each number picks from one of those lists.
data Word { spelling: u8, mark: u8, gap: u8 }
type Words = List<Word> where 1 <= it.size <= 3

// Gives a witness, their street and the storm one name, and reads the whole letter.
fn expect_letter_to_call(saved: Str, shown: Str) {
  play(() => {
    id = three_witnesses(saved, StormName.of(saved) else panic("it's short enough"))
    rename(signed_in("Cy"), saved)
    lines = drafting("admin", id).value("Letter").lines().map(it => Text(it))
    expect lines.size == 8
      and lines[..4] == [
        "Subject: Power cuts during {shown} (Feb 26, 2027 to Feb 27, 2027)",
        "",
        "These streets were without power for more than 12 h:",
        "- {shown}: {dark_for_13_hours} Witnesses: {shown}, Ann and Bo.",
      ]
  })
}

test "the letter has each name's words on one line, and nothing else" (words: Words)
    with scenarios, test_tabs {
  set_time_limit(2m)
  marks = direction_marks.chars.list()
  var saved = ""
  for word in words {
    mark = marks[word.mark % marks.size]
    saved.add("{mark}{spellings[word.spelling % spellings.size]}{mark}{gaps[word.gap % gaps.size]}")
  }

  expect_letter_to_call(
    "{saved}{marks[0]}",
    words.map(it => spellings[it.spelling % spellings.size]).join(" "),
  )
}

test "the letter drops every direction mark and line break, and keeps every spelling"
    with scenarios, test_tabs {
  (saved, shown): (Text, Text) = each(
    ("E{direction_marks}lm", "Elm"),
    ("x{gaps.join("x")}x", List.filled(gaps.size + 1, "x").join(" ")),
    (spellings.join(" "), spellings.join(" ")),
  )
  expect_letter_to_call(saved, shown)
}
