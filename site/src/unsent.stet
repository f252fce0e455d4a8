// The report that this tab last tried to send, until it's known to be saved or is given up.
import json { Json }
import storage
import ../../share/outage { Power }
import ../../share/span { Minute }
import ../../src/reports { Note }
import ./server_clock

// A cut takes the Wi-Fi with it, so a report for right now may only get through once the power is
// back. One that fails therefore keeps the time of its `first_try`.
pub type Timing = right_now | typed(Moment?) | first_try(at: Moment, is_by_device: Bool)
pub Timing is Json

pub data Unsent { street_id: Text, power: Power, timing: Timing, note: Text }
pub Unsent is Json

// This area is the tab's own and the account's own, and a sign-out erases it.
live kept = storage.slot<Unsent?>("unsent report", none, area: :session, shows_notice: false)

pub fn for_street(street_id: Str) -> Unsent? {
  if @kept.value?.street_id == street_id { @kept.value } else { none }
}

pub fn keep(report: Unsent) { @kept.set(report) }
pub fn forget() { @kept.set(none) }

// With no `at`, it's for right now. It's kept before it's sent, since the page may not be there to
// hear of a failure. Another form may change what's kept meanwhile, and that then stays.
pub fn send(take report: Unsent, at: Minute?) {
  keep(report)
  meant = at else await server_clock.this_minute()
  if at is none and report.timing != :first_try(meant, true) and @kept.value == report {
    report.timing = :first_try(meant, false)
    keep(report)
  }

  _ = await Server.reports.add(report.street_id, report.power, meant, report.note)
  if @kept.value == report { forget() }
}
