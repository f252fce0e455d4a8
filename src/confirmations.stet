// Confirming that the power really came back when a report says so, and withdrawing that.
import calls { Seen }
import server/backend { Staff, Tx, User }
import server/private_rows { Private }
import ./access
import ./findings
import ./reports { Note }
import ./roles { Role }
import ./state { Confirmation, State }

// The conflict is worked out afresh, since the coordinator's screen may be old.
export mutation add(staff: Staff, edit db: State, edit tx: Tx, report_id: Text, reason: Note) {
  claim if succeeds {
    (old db).reports.row(report_id) is some(stored)
      and (old db).report_row(report_id) is some(report)
      and report.power == :on
      and (old db).set_asides.row(report_id) is none
      and findings.has_saved_conflict(old db, stored.owner, report.at)
      and (old db).confirmations.row(report_id) is none
      and not reason.is_blank()
  }

  claim if succeeds {
    db.confirmation_row(report_id)?.reason == reason
      and db.confirmation_row(report_id)?.by_id == old tx.user_id
      and db.confirmations.differs_only_at(old db.confirmations, report_id)
      and identical(db.set_asides, old db.set_asides)
  }

  opened = access.report_with_id(db, User.of_staff(staff), report_id)
  if opened.confirmation is not none {
    fail calls.invalid("That report has already been confirmed.")
  }

  if opened.set_aside is not none { fail calls.invalid("That report has been set aside.") }
  if opened.report.power is :off
      or not findings.finds_saved_conflict(db, opened.street_id, opened.report.at) {
    fail calls.invalid("That report isn't a conflict now, so it can't be confirmed.")
  }

  if reason.is_blank() {
    fail calls.invalid("Say how you know that the power came back.", field: "reason")
  }

  confirmation = Confirmation { by_id: tx.user_id, reason, at: tx.now }
  db.confirmations.put(report_id, Private(opened.street_id, confirmation))
}

// `seen` is when the report was confirmed, so that a late press can't undo a newer decision.
export mutation withdraw(staff: Staff, edit db: State, report_id: Text, seen: Seen<Moment>) {
  claim if staff.role >= Role.coordinator.rank()
      and (old db).reports.row(report_id) is not none
      and (old db).confirmation_row(report_id) is some(saved)
      and seen.check_unchanged(saved.at) returns _ {
    succeeds
  }

  claim if succeeds {
    db.confirmations.row(report_id) is none
      and db.confirmations.differs_only_at(old db.confirmations, report_id)
      and identical(db.set_asides, old db.set_asides)
  }

  opened = access.report_with_id(db, User.of_staff(staff), report_id)
  confirmation =
    opened.confirmation else fail calls.invalid("That confirmation has already been withdrawn.")
  seen.check_unchanged(confirmation.at)
  db.confirmations.remove(report_id)
}
