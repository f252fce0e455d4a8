import test_tabs { css }
import server/scenarios { wait }
import ./account
import ./homes
import ./main { play }
import ./people
import ./storms
import ./helpers/neighbors { called_ann, invited, move, resident, signed_in, street_named }
import ./helpers/reporting { send_report }
import ./helpers/weather { ice_storm }

test "a coordinator ticks two reports, and a storm groups those from one to the other"
    with scenarios, test_tabs {
  play(() => {
    (ann, bo) = (resident("ann", "Elm"), resident("bo", "Oak"))
    _ = (send_report(ann, :on, "26 15:00"), send_report(ann, :on, "27 09:00"))
    _ = (send_report(bo, :off, "26 20:00"), send_report(bo, :off, "12 08:00"))
    tab = signed_in("admin").open_tab("/reports")
    for row in [1, 3] { tab.click(css("tbody tr:nth-child({row}) input")) }
    tab.click("Group under a new storm")
    expect tab.value("From") == "2027-02-26T15:00" and tab.value("Until") == "2027-02-27T09:00"
    tab.type("Name", "Gale")
    tab.type("Hours", "4")
    tab.click("Add storm")
    tab.visit("/reports")
    expect tab.texts(css("tbody tr > :nth-child(3)")) == ["Elm", "Oak", "Elm", "Oak"]
    expect tab.texts(css("tbody .badge")) == ["on", "off", "on", "off"]
    expect tab.texts(css("tbody tr > :nth-child(6)")) == ["Gale", "Gale", "Gale", "No storm"]
  })
}

test "someone who is moved sees their new street's reports, and only their own from the old"
    with scenarios {
  play(() => {
    ann = resident("ann", "Elm")
    for person in [copy ann, resident("bo", "Elm"), resident("cy", "Oak")] {
      _ = send_report(person, :off, "26 20:00")
    }

    expect ann.send(Server.logbook.list()).map(it => "{it.report.author}") == ["ann", "bo"]
    move("ann", from: "Elm", to: "Oak")
    expect ann.send(Server.logbook.list()).map(it => "{it.report.author} on {it.report.street}")
      == ["ann on Elm", "cy on Oak"]
  })
}

test "coordinators and admins see which Ann made a report, and a neighbor doesn't"
    with scenarios, test_tabs {
  play(() => {
    _ = send_report(called_ann("ann"), :off, "26 15:00")
    _ = send_report(called_ann("bo"), :on, "26 20:00")
    storm_id = signed_in("admin").send(Server.storms.add(ice_storm()))
    elms_screen = "/storms/{storm_id}/streets/{street_named("Elm")}"
    for staff in [invited("cora", :coordinator).0, signed_in("admin")] {
      office = staff.open_tab("/reports")
      expect office.texts(css(".author")) == ["Ann bo@example.com", "Ann ann@example.com"]
      office.type(css("input[type=search]"), "bo@")
      wait(1s)
      expect office.texts(css("tbody .badge")) == ["on"]
      office.visit(elms_screen)
      expect office.texts(css(".who"))
        == ["Ann ann@example.com, from memory", "Ann bo@example.com, from memory"]
    }

    tab = resident("cy", "Elm").open_tab("/reports")
    expect tab.texts(css(".author")) == ["Ann", "Ann"]
    tab.visit(elms_screen)
    expect tab.texts(css(".who")) == ["Ann, from memory", "Ann, from memory"]
    expect signed_in("cy").send(Server.account.emails()).is_empty()
  })
}

test "the addresses leave the open screen of a coordinator who is demoted"
    with scenarios, test_tabs {
  play(() => {
    (cora, cora_id) = invited("cora", :coordinator)
    cora.send(Server.homes.choose(street_named("Elm")))
    _ = send_report(called_ann("bo"), :on, "26 20:00")
    tab = cora.open_tab("/reports")
    expect tab.texts(css(".author")) == ["Ann bo@example.com"]
    signed_in("admin").send(Server.people.set_role(cora_id, :resident))
    wait(15s)
    expect tab.texts(css(".author")) == ["Ann"]
  })
}
