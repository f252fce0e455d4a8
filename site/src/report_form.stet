// The form with which a resident says what they noticed.
import icons { Icon }
import widgets/toasts
import ../../share/outage { Power }
import ../../share/span { Minute }
import ../../src/reports { Note }
import ../../src/streets { Street }
import ./clock_change
import ./layout { Field }
import ./unsent { Timing, Unsent }

// Which is meant, of a time that the clocks showed twice.
type Occurrence = first | second

fn time_meant(at: Minute, occurrence: Occurrence?) -> Minute {
  (first, second) = clock_change.both_moments(at) else return at
  is_first = (occurrence else panic("the form asks which")) is :first
  Minute.of(if is_first { first } else { second }) else panic("clocks change by whole minutes")
}

pub view ReportForm(street: Street) {
  var chosen = Timing.right_now
  var is_on_first_try = false

  // An unsent report fills in the form, except in the one that's still making its first try. Once
  // it's given up, its power and note stay until this screen is left.
  live offered: Unsent? = if @is_on_first_try { none } else { unsent.for_street(street.id) }
  var given_up: Unsent? = none
  live filled_in: Unsent? = @offered else @given_up

  live timing = @offered?.timing else @chosen
  live is_earlier = @timing is not :right_now
  live shown_time: Moment? = match @timing {
    :typed(some(at)) | :first_try(at, _) => at
    else => none
  }

  live came_twice = @shown_time is some(at) and clock_change.both_moments(at) is not none

  fn send(power: Power, at: Minute?, occurrence: Occurrence?, note: Note) {
    tried: Timing = if at is none { :first_try(Clock.now().round_down(1m), true) } else { @timing }
    report = Unsent { street_id: street.id, power, timing: tried, note }
    @is_on_first_try = at is none
    await unsent.send(report, at.map(it => time_meant(it, occurrence))) catch error {
      @is_on_first_try = false

      // One that's already saved needn't be kept.
      if error.code == "repeat" { give_up(@timing) }
      fail error
    }

    @is_on_first_try = false
    @given_up = none
    @chosen = if tried is :typed(_) { :typed(none) } else { :right_now }
  }

  fn give_up(next: Timing) {
    @chosen = next
    @given_up = @filled_in
    if @offered is not none { unsent.forget() }
  }

  // A first try's time says nothing about the other power, but one that was typed may.
  fn change_power() {
    give_up(if @timing is :typed(_) { @timing } else { :right_now })
  }

  fn type_time(at: Moment?) {
    @chosen = :typed(at)
    if @offered is some(report) { unsent.keep(Unsent { ..report, timing: :typed(at) }) }
  }

  fn type_note(note: Text) {
    if @offered is some(report) { unsent.keep(Unsent { ..report, note }) }
  }

  // The page would put back its own copy of what was typed, which has no time, so that's turned off
  // while the form holds a report that was tried.
  // allow(unchecked-edit): this only adds a report, and the time that it suggests isn't saved yet.
  <form
    class="card"
    data-never-store={if @is_on_first_try or @filled_in is not none { "" }}
    aria-label="Report for {street.name}"
    on.submit={
      await send(form)
      form.reset()
      toasts.show("Thank you. Your report is in.", kind: :success)
    }
  >
    <h2>"What did you notice?"</h2>
    <fieldset name="power" aria-label="The power" on.change={change_power()}>
      <label class="tile power-off">
        <input type="radio" name="power" value="off" checked={@filled_in?.power == :off} required/>
        <Icon name={icons.lightbulb_off}/>
        "Power off"
      </label>
      <label class="tile power-on">
        <input type="radio" name="power" value="on" checked={@filled_in?.power == :on} required/>
        <Icon name={icons.lightbulb}/>
        "Power on"
      </label>
    </fieldset>
    <div class="segmented" role="group" aria-label="When">
      <button type="button" aria-pressed={not @is_earlier} on.click={give_up(:right_now)}>
        "Right now"
      </button>
      <button
        type="button"
        aria-pressed={@is_earlier}
        on.click={if not @is_earlier { @chosen = :typed(none) }}
      >
        "Earlier"
      </button>
    </div>
    if @is_earlier {
      <Field
        label="A time you're sure of"
        name="at"
        type="datetime-local"
        value={@shown_time}
        on.input={type_time(value)}
        required
      />
    }
    if @timing is :first_try(_, is_by_device) {
      <small role="status">
        "That's when you first tried to send this{if is_by_device { ", by this device's clock" } else { "" }}."
      </small>
    }
    if @came_twice {
      <label>
        "That time came twice. Which was it?"
        <select name="occurrence" required>
          <option value="">"Choose one"</option>
          <option value="first">"Before the clocks went back"</option>
          <option value="second">"After the clocks went back"</option>
        </select>
      </label>
    }
    <Field
      label="Note (optional)"
      name="note"
      value={@filled_in?.note else ""}
      on.input={type_note(value)}
      placeholder="How you noticed"
      autocomplete="off"
    />
    <button class="primary">"Send report"</button>
    <small class="muted">
      "Only your street and the coordinators see your name and note. A complaint may name you as a witness."
    </small>
  </form>
}
