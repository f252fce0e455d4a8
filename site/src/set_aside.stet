// The button that sets a report aside or restores it, its dialog, and the words on a report that's
// set aside.
import calls
import widgets/dialog
import ../../src/reports { Report, SetAside }
import ../../src/set_asides
import ./layout { Field }
import ./words

pub view SetAsideButton(report: Report, on.set_aside) {
  live decision = calls.deciding_on(report.set_aside?.at)
  live name = "{report.author}'s report for {words.when(report.at)}"

  if report.may_set_aside {
    <button class="ghost small" aria-label="Set aside {@name}" on.click={on.set_aside()}>
      "Set aside"
    </button>
  }
  if report.may_restore {
    <button
      class="ghost small"
      aria-label="Restore {@name}"
      on.click={await Server.set_asides.undo(report.id, @decision.seen)}
    >
      "Restore"
    </button>
  }
}

// Each screen draws this itself, with its own copy of the report, since the report's row can go at
// any time.
pub view SetAsideDialog(report: Report, on.close) {
  <dialog.Dialog aria-label="Set this report aside?" on.close={on.close()}>
    <form
      on.submit={
        await Server.set_asides.add(report.id, form)
        on.close()
      }
    >
      <h2>"Set this report aside?"</h2>
      <p>
        <strong>"Power {report.power.name}"</strong> " · {words.when(report.at)} · {report.author}"
      </p>
      <p class="muted">"It will stay in the list, but won't count unless it's restored."</p>
      <Field
        label={if report.is_mine { "Reason (optional)" } else { "Reason" }}
        name="reason"
        autocomplete="off"
        autofocus
      />
      <footer>
        <button type="button" on.click={on.close()}>"Cancel"</button>
        <button class="primary">"Set it aside"</button>
      </footer>
    </form>
  </dialog.Dialog>
}

pub view SetAsideNote(set_aside: SetAside) {
  <small class="why warning">
    "Set aside by {set_aside.by}"
    if not set_aside.reason.is_blank() { ": {set_aside.reason}" }
  </small>
}
