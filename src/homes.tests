import calls { Seen }
import test_tabs { css }
import server/scenarios
import ./main { play }
import ./streets
import ./helpers/neighbors { joined, move, resident, signed_in, street_named }

test "a newcomer chooses their street, and a coordinator moves them" with scenarios, test_tabs {
  play(() => {
    tab = joined("ann").open_tab("/")
    expect tab.has_text(css("main"), "No streets are listed yet")
    _ = (street_named("Elm Street"), street_named("Oak Lane"))
    tab.reload()
    tab.type("Your street", "Oak Lane")
    tab.click("This is my street")
    expect tab.texts(css("h1")) == ["Oak Lane"]

    office = signed_in("admin").open_tab("/people")
    office.click("Change ann@example.com")
    office.click("Move to another street")
    office.type("Their street", "Elm Street")
    office.click("Move")
    expect office.has_text(css("tbody"), "Elm Street")
    tab.reload()
    expect tab.texts(css("h1")) == ["Elm Street"]
    office.click("Streets")
    expect office.texts(css("li small")) == ["1 resident", "0 residents"]
  })
}

test "a resident can't choose twice, move themselves or make up a street" with scenarios {
  play(() => {
    (ann, elm, oak) = (joined("ann"), street_named("Elm"), street_named("Oak"))
    expect ann.send(Server.homes.choose("nowhere")) fails e and e.kind is :not_found
    ann.send(Server.homes.choose(elm))
    expect ann.send(Server.homes.choose(oak)) fails e
      and e.message == "Your street is already Elm. Ask a coordinator to change it."
    expect move("ann", from: "Elm", to: "Oak", by: "ann") fails e and e.kind is :forbidden
  })
}

test "a street that someone has just chosen isn't removed" with scenarios {
  play(() => {
    seen = Seen.of(Street { id: street_named("Elm"), name: "Elm" })
    _ = resident("ann", "Elm")
    expect signed_in("admin").send(Server.streets.remove(seen)) fails e
      and e.message == "Elm has residents or reports, so it can't be removed."
  })
}
