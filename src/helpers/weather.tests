// The ice storm, in which most scenes take place, and some streets that went through it.
import calls { Edit, Seen }
import test_tabs { BrowserTab }
import server/scenarios { TestClient }
import ../../share/storm { Storm }
import ../confirmations
import ../reports { Note }
import ../set_asides
import ../storms
import ./neighbors { resident, signed_in, street_named }
import ./reporting { feb, report_all, report_by, send_report }

pub fn ice_storm() -> Storm {
  Storm { name: "Ice storm", start: feb("26 12:00"), end: feb("27 18:00"), hours: 12 }
}

// Adds a street of every kind to the ice storm, and returns the storm's id. It lasts from noon on
// the 26th to 18:00 on the 27th, and 12 hours are worth complaining about.
pub fn stormy_night() -> Text {
  report_all(
    resident("ann", "Mill Road"),
    ["26 15:00", "27 12:00"],
    ["27 09:00", "26 18:00", "26 23:30"],
  )
  report_all(resident("bo", "Birch Lane"), ["26 21:00", "27 15:00"], ["27 00:00", "27 06:30"])
  report_all(
    resident("cy", "Church Street"),
    ["26 16:30", "26 22:30"],
    ["26 17:15", "26 21:00", "20 08:00"],
  )
  report_all(resident("di", "Dock Row"), ["26 15:00", "27 10:00"], ["26 19:00", "27 08:00"])
  _ = send_report(resident("dev", "Dock Row"), :on, "26 23:00", "Lights on at number 4")
  report_all(resident("ed", "Ash Close"), [], ["27 03:00", "27 06:00"])
  report_all(resident("flo", "Fern Hill"), ["26 18:00", "27 03:00", "27 11:00"], [])
  report_all(resident("gus", "Glebe Walk"), ["26 12:00", "26 22:00", "27 09:00", "27 18:00"], [])
  _ = street_named("Abbey Way")
  signed_in("admin").send(Server.storms.add(ice_storm()))
}

// A street in the ice storm, whose reports were all made by `author`.
pub data StreetInStorm { id: Text, storm_id: Text, author: TestClient }

pub fn street_with(name: Str, author_name: Str, lit: [Str], dark: [Str]) -> StreetInStorm {
  (author, admin) = (resident(author_name, name), signed_in("admin"))
  report_all(author, lit, dark)
  storm_id =
    admin.send(Server.storms.list()).first()?.id else admin.send(Server.storms.add(ice_storm()))
  StreetInStorm { id: street_named(name), storm_id, author }
}

pub fn elm_with_two_cuts() -> StreetInStorm {
  lit: [Str] = ["26 13:00", "27 04:00", "27 05:00", "27 10:00"]
  street_with("Elm", "ann", lit, ["26 14:00", "27 03:00", "27 07:00", "27 09:00"])
}

pub fn oak_with_two_cuts() -> StreetInStorm {
  lit: [Str] = ["26 13:00", "26 22:00", "27 08:00"]
  street_with("Oak", "bo", lit, ["26 14:00", "26 21:00", "27 01:00", "27 07:00"])
}

pub fn StreetInStorm.address(self) -> Text { "/storms/{@storm_id}/streets/{@id}" }

// Opens the storm's chart as the author.
pub fn StreetInStorm.open_chart(self) -> BrowserTab { @author.open_tab("/storms/{@storm_id}") }

pub fn StreetInStorm.confirm(
  self,
  at: Str,
  by: Str = "admin",
  reason: Note = "The street lamps were lit",
) {
  signed_in(by).send(Server.confirmations.add(report_by(@author, at).id, reason))
}

// What a screen that's up to date would pass to withdraw the confirmation.
pub fn StreetInStorm.seen_confirmed(self, at: Str) -> Seen<Moment> {
  Seen.of(report_by(@author, at).confirmation?.at else panic("it isn't confirmed"))
}

pub fn StreetInStorm.withdraw(self, at: Str, by: Str = "admin") {
  signed_in(by).send(Server.confirmations.withdraw(report_by(@author, at).id, @seen_confirmed(at)))
}

// Returns the report's id.
pub fn StreetInStorm.set_aside(self, at: Str) -> Text {
  id = report_by(@author, at).id
  @author.send(Server.set_asides.add(id, ""))
  id
}

pub fn StreetInStorm.edit_storm(self, details: Storm) {
  admin = signed_in("admin")
  saved = admin.send(Server.storms.to_edit(@storm_id))
  _ = admin.send(Server.storms.update(@storm_id, Edit.of(saved, details)))
}
