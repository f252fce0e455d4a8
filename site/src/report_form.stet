// The form with which a resident says what they noticed. report_form_state.stet decides what it
// shows.
import icons { Icon }
import widgets/toasts
import ../../share/outage { Power }
import ../../share/span { Minute }
import ../../src/reports { Note }
import ../../src/streets { Street }
import ./clock_change
import ./layout { Field }
import ./report_form_state

// Which is meant, of a time that the clocks showed twice.
type Occurrence = first | second

fn time_meant(at: Minute, occurrence: Occurrence?) -> Minute {
  (first, second) = clock_change.both_moments(at) else return at
  is_first = (occurrence else panic("the form asks which")) is :first
  Minute.of(if is_first { first } else { second }) else panic("clocks change by whole minutes")
}

pub view ReportForm(street: Street) {
  live state = report_form_state.for_street(street.id)
  live shown = @state.shown
  live is_earlier = @shown.when is :earlier(_)
  live shown_time: Moment? = match @shown.when {
    :earlier(:typed(some(at))) | :earlier(:first_try(at, _)) => at
    else => none
  }

  live came_twice = @shown_time is some(at) and clock_change.both_moments(at) is not none

  fn send(power: Power, at: Minute?, occurrence: Occurrence?, note: Note) {
    match @shown.when {
      :right_now => await @state.send_for_right_now(power, note)
      :earlier(timing) => {
        meant = time_meant(at else panic("the form requires a time"), occurrence)
        await @state.send_for_earlier(power, timing, meant, note)
      }
    }
  }

  // The page would put back its own copy of what was typed, which has no time, so that's turned off
  // while the form holds a report that was tried.
  // allow(unchecked-edit): this only adds a report, and the time that it suggests isn't saved yet.
  <form
    class="card"
    data-never-store={if @state.has_been_tried { "" }}
    aria-label="Report for {street.name}"
    on.submit={
      await send(form)
      form.reset()
      toasts.show("Thank you. Your report is in.", kind: :success)
    }
  >
    <h2>"What did you notice?"</h2>
    <fieldset name="power" aria-label="The power" on.change={@state.change_power()}>
      <label class="tile power-off">
        <input type="radio" name="power" value="off" checked={@shown.power == :off} required/>
        <Icon name={icons.lightbulb_off}/>
        "Power off"
      </label>
      <label class="tile power-on">
        <input type="radio" name="power" value="on" checked={@shown.power == :on} required/>
        <Icon name={icons.lightbulb}/>
        "Power on"
      </label>
    </fieldset>
    <div class="segmented" role="group" aria-label="When">
      <button type="button" aria-pressed={not @is_earlier} on.click={@state.choose_right_now()}>
        "Right now"
      </button>
      <button type="button" aria-pressed={@is_earlier} on.click={@state.choose_earlier()}>
        "Earlier"
      </button>
    </div>
    if @is_earlier {
      <Field
        label="A time you're sure of"
        name="at"
        type="datetime-local"
        value={@shown_time}
        on.input={@state.type_time(value)}
        required
      />
    }
    if @shown.when is :earlier(:first_try(_, is_by_device)) {
      <small role="status">
        "That's when you first tried to send this{if is_by_device { ", by this device's clock" } else { "" }}."
      </small>
    }
    if @came_twice {
      <label>
        "That time came twice. Which was it?"
        <select name="occurrence" required>
          <option value="">"Choose one"</option>
          <option value="first">"Before the clocks went back"</option>
          <option value="second">"After the clocks went back"</option>
        </select>
      </label>
    }
    <Field
      label="Note (optional)"
      name="note"
      value={@shown.note}
      on.input={@state.type_note(value)}
      placeholder="How you noticed"
      autocomplete="off"
    />
    <button class="primary">"Send report"</button>
    <small class="muted">
      "Only your street and the coordinators see your name and note. A complaint may name you as a witness."
    </small>
  </form>
}
