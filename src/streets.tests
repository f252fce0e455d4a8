import test_tabs { css }
import server/scenarios { anonymous }
import ./main { play }
import ./helpers/neighbors { joined, signed_in }

test "a coordinator adds, renames and removes streets" with scenarios, test_tabs {
  play(() => {
    tab = signed_in("admin").open_tab("/streets")
    for name in ["Oak Lane", "elm street", "Ash Road"] {
      tab.type("New street", name)
      tab.click("Add street")
    }

    expect tab.texts(css("li strong")) == ["Ash Road", "elm street", "Oak Lane"]
    tab.click("Rename elm street")
    tab.type("Name", "Elm Street")
    tab.click("Save")
    tab.click("Remove Ash Road")
    expect tab.texts(css("li strong")) == ["Elm Street", "Oak Lane"]
  })
}

test "a street isn't listed twice, however it's typed" with scenarios {
  play(() => {
    admin = signed_in("admin")
    _ = admin.send(Server.streets.add("Elm Street"))
    oak = admin.send(Server.streets.add("Oak Lane"))
    expect admin.send(Server.streets.add(" ELM street ")) fails e
      and e.message == "Elm Street is already on the list."
    expect admin.send(Server.streets.rename(oak, Edit.of("Oak Lane", "elm street"))) fails e
      and e.message == "Elm Street is already on the list."
  })
}

test "a resident can't change the streets, and a visitor can't see them" with scenarios {
  play(() => {
    (id, ann) = (signed_in("admin").send(Server.streets.add("Elm")), joined("ann"))
    expect ann.send(Server.streets.add("Oak")) fails e and e.kind is :forbidden
    expect ann.send(Server.streets.rename(id, Edit.of("Elm", "Oak"))) fails e
      and e.kind is :forbidden
    expect ann.send(Server.streets.remove(Seen.of(Street { id, name: "Elm" }))) fails e
      and e.kind is :forbidden
    expect anonymous().send(Server.streets.list()) fails e and e.kind is :signed_out
  })
}

test "a second space doesn't make a second street" with scenarios {
  play(() => {
    admin = signed_in("admin")
    _ = admin.send(Server.streets.add("Elm Street"))
    expect admin.send(Server.streets.add("Elm  Street")) fails e
      and e.message == "Elm Street is already on the list."
  })
}

test "names that are drawn alike are one street, whichever is listed first" with scenarios {
  gap: Str = each("  ", "\t", "\u{a0}", " \u{200b} ")
  unseen: Str = each("", "\u{ad}", "\u{200e}")
  pair: List<StreetName> = [
    "Elm Street",
    StreetName.of("elm{gap}str{unseen}eet{unseen}") else panic("that's a name"),
  ]
  names = each(copy pair, pair.reversed())
  play(() => {
    admin = signed_in("admin")
    _ = admin.send(Server.streets.add(names[0]))
    other = admin.send(Server.streets.add("Elms Treet"))
    taken: Text = "{names[0]} is already on the list."
    expect admin.send(Server.streets.add(names[1])) fails e and e.message == taken
    expect admin.send(Server.streets.rename(other, Edit.of("Elms Treet", names[1]))) fails e
      and e.message == taken
  })
}
