// The dialog in which a coordinator confirms that the power came back, and the words on a report
// that's confirmed.
import calls
import widgets/dialog
import ../../src/confirmations
import ../../src/reports { Confirmation, Report }
import ./layout { Field }
import ./words

// The screen draws this itself, with its own copy of the report, since the report's row can go at
// any time.
pub view ConfirmingDialog(report: Report, on.close) {
  <dialog.Dialog aria-label="Did the power really come back?" on.close={on.close()}>
    <form
      on.submit={
        await Server.confirmations.add(report.id, form)
        on.close()
      }
    >
      <h2>"Did the power really come back?"</h2>
      <p><strong>"Power on"</strong> " · {words.when(report.at)} · {report.author}"</p>
      <p class="muted">
        "Confirming this divides the darkness into an earlier and a later cut. Darkness in that very minute goes with the earlier cut, which ended then."
      </p>
      <Field label="Reason" name="reason" autocomplete="off" autofocus/>
      <footer>
        <button type="button" on.click={on.close()}>"Cancel"</button>
        <button class="primary">"Confirm it"</button>
      </footer>
    </form>
  </dialog.Dialog>
}

pub view ConfirmedNote(report: Report, confirmation: Confirmation) {
  live decision = calls.deciding_on(confirmation.at)

  <small class="confirmed">"Confirmed by {confirmation.by}: {confirmation.reason}"</small>
  if report.may_confirm_or_withdraw {
    <small>
      <button
        class="link"
        aria-label="Withdraw confirmation of {report.author}'s report for {words.when(report.at)}"
        on.click={await Server.confirmations.withdraw(report.id, @decision.seen)}
      >
        "Withdraw confirmation"
      </button>
    </small>
  }
}
