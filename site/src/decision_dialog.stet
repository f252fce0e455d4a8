// The dialog that asks why a report should be set aside or confirmed.
import widgets/dialog
import ../../src/confirmations
import ../../src/reports { Report }
import ../../src/set_asides
import ./layout { Field }
import ./what_was_seen { WhatWasSeen }

pub table DecisionKind | question: Str                     | button: Str {
  set_aside            | "Set this report aside?"          | "Set it aside"
  confirm              | "Did the power really come back?" | "Confirm it"
}

table DecisionKind.effect(self) -> Str {
  :set_aside => "It will stay in the list, but won't count unless it's restored."
  :confirm   => "Confirming this divides the darkness into an earlier and a later cut. Darkness in that very minute goes with the earlier cut, which ended then."
}

// Each screen draws this itself, with its own copy of the report, since the report's row can go at
// any time.
pub view DecisionDialog(kind: DecisionKind, report: Report, on.close) {
  live is_reason_optional = kind is :set_aside and report.is_mine

  <dialog.Dialog aria-label={kind.question} on.close={on.close()}>
    <form
      on.submit={
        match kind {
          :set_aside => await Server.set_asides.add(report.id, form)
          :confirm => await Server.confirmations.add(report.id, form)
        }

        on.close()
      }
    >
      <h2>{kind.question}</h2>
      <p><WhatWasSeen power={report.power} at={report.at}/> " · {report.author}"</p>
      <p class="muted">{kind.effect()}</p>
      <Field
        label={if @is_reason_optional { "Reason (optional)" } else { "Reason" }}
        name="reason"
        autocomplete="off"
        autofocus
      />
      <footer>
        <button type="button" on.click={on.close()}>"Cancel"</button>
        <button class="primary">{kind.button}</button>
      </footer>
    </form>
  </dialog.Dialog>
}
