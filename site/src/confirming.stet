// The words on a report that's confirmed, and the button that withdraws that.
import calls
import ../../src/confirmations
import ../../src/reports { Decision, Report }
import ./words

pub view ConfirmedNote(report: Report, confirmation: Decision) {
  live decision = calls.deciding_on(confirmation.at)

  <small class="confirmed">"Confirmed by {confirmation.by}: {confirmation.reason}"</small>
  if report.may_confirm_or_withdraw {
    <small>
      <button
        class="link"
        aria-label="Withdraw confirmation of {words.report_name(report)}"
        on.click={await Server.confirmations.withdraw(report.id, @decision.seen)}
      >
        "Withdraw confirmation"
      </button>
    </small>
  }
}
