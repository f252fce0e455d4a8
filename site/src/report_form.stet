// The form with which a resident says what they noticed.
import icons { Icon }
import widgets/toasts
import ../../share/outage { Power }
import ../../share/span { Minute }
import ../../src/reports { Note }
import ../../src/streets { Street }
import ./clock_change
import ./layout { Field }
import ./server_clock

// A cut takes the Wi-Fi with it, so a report for right now may only get through once the power is
// back. One that fails therefore keeps the time of its `first_try`.
type Timing = right_now | typed(Moment?) | first_try(at: Moment, is_by_device: Bool)

// Which is meant, of a time that the clocks showed twice.
type Occurrence = first | second

fn time_meant(at: Minute, occurrence: Occurrence?) -> Minute {
  (first, second) = clock_change.both_moments(at) else return at
  is_first = (occurrence else panic("the form asks which")) is :first
  Minute.of(if is_first { first } else { second }) else panic("clocks change by whole minutes")
}

pub view ReportForm(street: Street) {
  var timing = Timing.right_now
  live is_earlier = @timing is not :right_now
  live first_try: Moment? = if @timing is :first_try(at, _) { at } else { none }
  live came_twice = match @timing {
    :typed(some(at)) | :first_try(at, _) => clock_change.both_moments(at) is not none
    else => false
  }

  fn send(power: Power, at: Minute?, occurrence: Occurrence?, note: Note) {
    by_device = Clock.now().round_down(1m)
    meant = if at is some(typed) {
      time_meant(typed, occurrence)
    } else {
      await server_clock.this_minute() catch error {
        @timing = :first_try(by_device, true)
        fail error
      }
    }

    _ = await Server.reports.add(street.id, power, meant, note) catch error {
      if at is none { @timing = :first_try(meant, meant == by_device) }
      fail error
    }

    @timing = if @timing is :typed(_) { :typed(none) } else { :right_now }
  }

  fn forget_first_try() {
    if @timing is :first_try(_, _) { @timing = :right_now }
  }

  // allow(unchecked-edit): this only adds a report, and the time that it suggests isn't saved yet.
  <form
    class="card"
    aria-label="Report for {street.name}"
    on.submit={
      await send(form)
      form.reset()
      toasts.show("Thank you. Your report is in.", kind: :success)
    }
  >
    <h2>"What did you notice?"</h2>
    <fieldset name="power" aria-label="The power" on.change={forget_first_try()}>
      <label class="tile power-off">
        <input type="radio" name="power" value="off" required/>
        <Icon name={icons.lightbulb_off}/>
        "Power off"
      </label>
      <label class="tile power-on">
        <input type="radio" name="power" value="on" required/>
        <Icon name={icons.lightbulb}/>
        "Power on"
      </label>
    </fieldset>
    <div class="segmented" role="group" aria-label="When">
      <button type="button" aria-pressed={not @is_earlier} on.click={@timing = :right_now}>
        "Right now"
      </button>
      <button
        type="button"
        aria-pressed={@is_earlier}
        on.click={if not @is_earlier { @timing = :typed(none) }}
      >
        "Earlier"
      </button>
    </div>
    if @is_earlier {
      <Field
        label="A time you're sure of"
        name="at"
        type="datetime-local"
        value={@first_try}
        on.input={@timing = :typed(value)}
        required
      />
    }
    if @timing is :first_try(_, is_by_device) {
      <small role="status">
        "That's when you first tried to send this{if is_by_device { ", by this device's clock" } else { "" }}."
      </small>
    }
    if @came_twice {
      <label>
        "That time came twice. Which was it?"
        <select name="occurrence" required>
          <option value="">"Choose one"</option>
          <option value="first">"Before the clocks went back"</option>
          <option value="second">"After the clocks went back"</option>
        </select>
      </label>
    }
    <Field label="Note (optional)" name="note" placeholder="How you noticed" autocomplete="off"/>
    <button class="primary">"Send report"</button>
    <small class="muted">
      "Only your street and the coordinators see your name and note. A complaint may name you as a witness."
    </small>
  </form>
}
