// The button that sets a report aside or restores it, and the words on a report that's set aside.
import calls
import ../../src/reports { Decision, Report }
import ../../src/set_asides
import ./words

pub view SetAsideButton(report: Report, on.set_aside) {
  live decision = calls.deciding_on(report.set_aside?.at)
  live name = words.report_name(report)

  if report.may_set_aside {
    <button class="ghost small" aria-label="Set aside {@name}" on.click={on.set_aside()}>
      "Set aside"
    </button>
  }
  if report.may_restore {
    <button
      class="ghost small"
      aria-label="Restore {@name}"
      on.click={await Server.set_asides.undo(report.id, @decision.seen)}
    >
      "Restore"
    </button>
  }
}

pub view SetAsideNote(set_aside: Decision) {
  <small class="why warning">
    "Set aside by {set_aside.by}"
    if not set_aside.reason.is_blank() { ": {set_aside.reason}" }
  </small>
}
