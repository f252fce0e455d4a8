import calls { Edit, Seen }
import server/scenarios { TestClient }
import ./account { UserName, signed_in }
import ./findings { report_all }
import ./homes { resident, street_named }
import ./logbook
import ./main { play }
import ./reports { send_report }
import ./set_asides
import ./storms { ice_storm }

// Has four residents of Elm report on the ice storm, and returns the storm's id.
fn four_neighbors() -> Text {
  report_all(resident("Bo", "Elm"), [], ["26 20:00"])
  report_all(resident("Ann", "Elm"), [], ["26 20:00"])
  report_all(resident("Cy", "Elm"), [], ["27 03:00", "26 14:00"])
  report_all(resident("Di", "Elm"), ["26 13:00", "27 04:00"], [])
  signed_in("admin").send(Server.storms.add(ice_storm()))
}

fn rename(person: TestClient, name: UserName) {
  _ = person.send(Server.account.rename(Edit.of(person.send(Server.account.my_name()), name)))
}

// Gives the names that `reader` is sent for the first street's first cut.
fn sent_to(reader: Str, storm_id: Text) -> List<Text> {
  copy signed_in(reader).send(Server.witnesses.in_storm(storm_id)).witnesses[0].by_cut[0]
}

test "only a street and the coordinators are sent its witnesses" with scenarios {
  play(() => {
    (id, _) = (four_neighbors(), resident("Ed", "Oak"))
    for reader in ["admin", "Di"] { expect sent_to(reader, id) == ["Cy", "Ann", "Bo"] }
    expect sent_to("Ed", id).is_empty()
  })
}

test "ties go alphabetically, and a name stays on one line" with scenarios {
  play(() => {
    id = four_neighbors()
    renamings: [(UserName, List<Text>)] = [
      ("Álvaro", ["Cy", "Álvaro", "Bo"]),
      (" Zoe ", ["Cy", "Bo", "Zoe"]),
      ("Ann.\r\n- Oak:\u{2028}Dark\u{85}too", ["Cy", "Ann. - Oak: Dark too", "Bo"]),
    ]
    for (name, expected) in renamings {
      rename(signed_in("Ann"), name)
      expect sent_to("admin", id) == expected
    }
  })
}
