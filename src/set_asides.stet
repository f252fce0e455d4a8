// Setting a report aside, so that it no longer counts, and restoring it.
import calls { Seen }
import server/backend { Tx, User }
import server/private_rows { Private }
import ./access
import ./reports { Note }
import ./state { SetAside, State }

// A report never changes, so its id says all that the person saw.
export mutation add(user: User, edit db: State, edit tx: Tx, report_id: Text, reason: Note) {
  opened = access.report_to_change(db, user, tx, report_id, :set_aside)
  if opened.report.author_id != tx.user_id and reason.is_blank() {
    fail calls.invalid("Tell them why it's being set aside.", field: "reason")
  }

  set_aside = SetAside { by_id: tx.user_id, reason, at: tx.now }
  db.set_asides.put(report_id, Private(opened.street_id, set_aside))
}

// `seen` is when the report was set aside, so that a late press can't undo a newer decision.
export mutation undo(
  user: User,
  edit db: State,
  edit tx: Tx,
  report_id: Text,
  seen: Seen<Moment?>,
) {
  opened = access.report_to_change(db, user, tx, report_id, :restore)
  seen.check_unchanged(opened.set_aside?.at)
  db.set_asides.remove(report_id)
}
