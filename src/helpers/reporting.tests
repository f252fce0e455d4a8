// Sending reports in a scene, finding them again and restoring them.
import calls { Seen }
import time
import server/scenarios { TestClient }
import ../../share/outage { Power }
import ../../share/span { Minute }
import ../homes
import ../logbook
import ../reports { Note, Report }
import ../set_asides

// Reads a time such as "27 18:00" as one in February 2027, just before every scene begins.
pub fn feb(day_and_time: Str) -> Minute {
  minute_of(time.parse("2027-02-{day_and_time}:00Z") else panic("that isn't a time"))
}

pub fn minute_of(at: Moment) -> Minute { Minute.of(at.round_down(1m)) else panic("it's rounded") }

// Sends a report for the person's own street, and returns its id.
pub fn send_report(person: TestClient, power: Power, day_and_time: Str, note: Note = "") -> Text {
  home = person.send(Server.homes.mine()) else panic("they have no street")
  person.send(Server.reports.add(home.id, power, feb(day_and_time), note))
}

pub fn report_all(person: TestClient, lit: [Str], dark: [Str]) {
  for at in lit { _ = send_report(person, :on, at) }
  for at in dark { _ = send_report(person, :off, at) }
}

// The searches in access.tests take their arguments from what each person is sent, so people look
// up their own reports, and the admin doesn't do it for them.
fn report_where(reader: TestClient, is_wanted: fn(Report) -> Bool) -> Report {
  reader.send(Server.logbook.list()).first_where(it => is_wanted(it.report))?.report
    else panic("they can see no such report")
}

// Gives the first report that this person made for this time. If `report_all` sent two, that's the
// one of power.
pub fn report_by(author: TestClient, at: Str) -> Report {
  report_where(author, it => it.is_mine and it.at == feb(at))
}

// What this person's page would pass to restore the report.
pub fn seen_aside(person: TestClient, id: Str) -> Seen<Moment?> {
  Seen.of(report_where(person, it => it.id == id).set_aside?.at)
}

pub fn restore(person: TestClient, id: Text) {
  person.send(Server.set_asides.undo(id, seen_aside(person, id)))
}
