// The form with which a resident says what they noticed.
import icons { Icon }
import widgets/toasts
import ../../src/reports
import ../../src/streets { Street }
import ./layout { Field }

pub view ReportForm(street: Street) {
  var is_earlier = false

  <form
    class="card"
    aria-label="Report for {street.name}"
    on.submit={
      _ = await Server.reports.add(street.id, form)
      form.reset()
      toasts.show("Thank you. Your report is in.", kind: :success)
    }
  >
    <h2>"What did you notice?"</h2>
    <fieldset name="power" aria-label="The power">
      <label class="tile power-off">
        <input type="radio" name="power" value="off" required/>
        <Icon name={icons.lightbulb_off}/>
        "Power off"
      </label>
      <label class="tile power-on">
        <input type="radio" name="power" value="on" required/>
        <Icon name={icons.lightbulb}/>
        "Power on"
      </label>
    </fieldset>
    <div class="segmented" role="group" aria-label="When">
      <button type="button" aria-pressed={not @is_earlier} on.click={@is_earlier = false}>
        "Right now"
      </button>
      <button type="button" aria-pressed={@is_earlier} on.click={@is_earlier = true}>
        "Earlier"
      </button>
    </div>
    if @is_earlier {
      <Field label="A time you're sure of" name="at" type="datetime-local" required/>
    }
    <Field label="Note (optional)" name="note" placeholder="How you noticed" autocomplete="off"/>
    <button class="primary">"Send report"</button>
    <small class="muted">"Only your street and the coordinators see your name and note."</small>
  </form>
}
