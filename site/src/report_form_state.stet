// The report form's states, and all that moves it between them. report_form.stet only draws them.
//
// A cut takes the Wi-Fi with it, so a report may only get through once the power is back. The tab
// therefore keeps each report from just before it's sent, until it's known to be saved or is given
// up.
import calls { CallError }
import json { Json }
import storage
import ../../share/outage { Power }
import ../../share/span { Minute }
import ../../src/reports { Note }
import ./server_clock

// Where a report's time came from. One for right now is given the time of its `first_try`.
pub type Timing = typed(Moment?) | first_try(at: Moment, is_by_device: Bool)
pub Timing is Json { removed = ["right_now"] }  // No report was ever kept with that.

data Unsent { street_id: Text, power: Power, timing: Timing, note: Text }
Unsent is Json

// This area is the tab's own and the account's own, and a sign-out erases it.
live kept = storage.slot<Unsent?>("unsent report", none, area: :session, shows_notice: false)

pub type When = right_now | earlier(Timing)

// What the form is filled in with. It only has a power and a note if they're from a report that was
// tried, since the fields hold what's typed.
pub data Entries { when: When = :right_now, power: Power? = none, note: Text = "" }

type State =
  // Nothing is kept for this street. A send leads to one of the other two.
  | writing(Entries)

  // A report for right now is kept and on its way. It's only offered if that fails.
  | trying_right_now(Entries)

  // The kept report fills in the form, and takes any edits, until `save` or `give_up` forgets it.
  | offering(Unsent)

pub helper for_street(street_id: Text) {
  // These last until the screen is left. What's kept outlasts it, and so may a send, which then
  // changes what's kept under the next form. So `state` is worked out, and isn't a var.
  var entries = Entries {}
  var is_trying_right_now = false

  live state: State = if @is_trying_right_now {
    :trying_right_now(@entries)
  } else if @kept.value is some(report) and report.street_id == street_id {
    :offering(report)
  } else {
    :writing(@entries)
  }

  pub live shown: Entries = match @state {
    :writing(own) | :trying_right_now(own) => own
    :offering(report) => Entries {
      when: :earlier(report.timing),
      power: report.power,
      note: report.note,
    }
  }

  pub live has_been_tried = @state is :trying_right_now(_) or @shown.power is not none

  pub fn choose_right_now() { give_up(:right_now) }

  pub fn choose_earlier() {
    if @shown.when is :right_now { @entries.when = :earlier(:typed(none)) }
  }

  // A first try's time says nothing about the other power, but one that was typed may.
  pub fn change_power() {
    give_up(if @shown.when is :earlier(:typed(_)) { @shown.when } else { :right_now })
  }

  pub fn type_time(at: Moment?) {
    @entries.when = :earlier(:typed(at))
    if @state is :offering(report) { @kept.set(Unsent { ..report, timing: :typed(at) }) }
  }

  pub fn type_note(note: Text) {
    if @state is :offering(report) { @kept.set(Unsent { ..report, note }) }
  }

  pub fn send_for_right_now(power: Power, note: Note) {
    pressed = Clock.now().round_down(1m)
    timing = Timing.first_try(at: pressed, is_by_device: true)
    var report = Unsent { street_id, power, timing, note }
    @is_trying_right_now = true
    @kept.set(report)
    minute = await server_clock.this_minute() catch error { fail offer_after(error) }

    // The server's time is the better one to offer, so it's kept if the device's was wrong.
    if minute != pressed and is_still_kept(report) {
      report.timing = :first_try(at: minute, is_by_device: false)
      @kept.set(report)
    }

    await save(report, minute)
  }

  // `timing` is what the form shows, and `at` is the moment that's meant by it.
  pub fn send_for_earlier(power: Power, timing: Timing, at: Minute, note: Note) {
    report = Unsent { street_id, power, timing, note }
    @kept.set(report)
    await save(report, at)
  }

  fn save(report: Unsent, at: Minute) {
    _ = await Server.reports.add(report.street_id, report.power, at, report.note) catch error {
      fail offer_after(error)
    }

    if is_still_kept(report) { @kept.set(none) }
    @is_trying_right_now = false

    // Someone who typed one time may well have more to type.
    @entries = Entries {
      when: if report.timing is :typed(_) { :earlier(:typed(none)) } else { :right_now },
    }
  }

  // A report that failed is offered, unless that's because it's saved already.
  fn offer_after(error: CallError) -> CallError {
    @is_trying_right_now = false
    if error.code == "repeat" { give_up(@shown.when) }
    error
  }

  // Forgets the report that's offered, though its power and note stay in the form.
  fn give_up(when: When) {
    left = Entries { ..@shown, when }

    // Once a record has been assigned, the page no longer puts typing back after a reload.
    if left != @entries { @entries = left }
    if @state is :offering(_) { @kept.set(none) }
  }
}

// While a report is on its way, it may be edited, given up or replaced, and that then stands.
fn is_still_kept(report: Unsent) -> Bool { @kept.value == report }
