// Sending reports in a scene, and finding them again.
import calls { Seen }
import time
import server/scenarios { TestClient }
import ../../share/outage { Power }
import ../../share/span { Minute }
import ../homes
import ../reports { Note }

// Reads a time such as "27 18:00" as one in February 2027, just before every scene begins.
pub fn feb(day_and_time: Str) -> Minute {
  minute_of(time.parse("2027-02-{day_and_time}:00Z") else panic("that isn't a time"))
}

pub fn minute_of(at: Moment) -> Minute { Minute.of(at.round_down(1m)) else panic("it's rounded") }

// Sends a report for the person's own street, and returns its id.
pub fn send_report(person: TestClient, power: Power, day_and_time: Str, note: Note = "") -> Text {
  home = person.send(Server.homes.mine()) else panic("they have no street")
  person.send(Server.reports.add(home.id, power, feb(day_and_time), note))
}

pub fn report_all(person: TestClient, lit: [Str], dark: [Str]) {
  for at in lit { _ = send_report(person, :on, at) }
  for at in dark { _ = send_report(person, :off, at) }
}

// What a resident's page would pass to restore their street's latest report.
pub fn as_seen_by(person: TestClient) -> Seen<Moment?> {
  Seen.of(person.send(Server.reports.latest())[0].set_aside?.at)
}
