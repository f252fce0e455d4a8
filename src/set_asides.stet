// Setting a report aside, so that it no longer counts, and restoring it.
import calls { Seen }
import server/backend { Tx, User }
import server/private_rows { Private }
import ./access
import ./reports { Note }
import ./roles { Role }
import ./state { SetAside, State }

// A report never changes, so its id says all that the person saw.
export mutation add(user: User, edit db: State, edit tx: Tx, report_id: Text, reason: Note) {
  // `user` and `tx` always name the same caller, but a proof doesn't know that.
  spec is_author = (old db).report_row(report_id)?.author_id == user.id
  claim if user.id == old tx.user_id and user.role == old tx.role {
    succeeds
      == ((old db).reports.row(report_id) is not none
        and (old db).set_asides.row(report_id) is none
        and (is_author or (user.role >= Role.coordinator.rank() and not reason.is_blank())))
  }

  claim if succeeds {
    db.set_aside_row(report_id)?.reason == reason
      and db.set_asides.differs_only_at(old db.set_asides, report_id)
      and identical(db.confirmations, old db.confirmations)
  }

  opened = access.report_to_change(db, user, tx, report_id, :set_aside)
  if opened.needs_reason_from(tx.user_id) and reason.is_blank() {
    fail calls.invalid("Tell them why it's being set aside.", field: "reason")
  }

  set_aside = SetAside { by_id: tx.user_id, reason, at: tx.now }
  db.set_asides.put(report_id, Private(opened.street_id, set_aside))
}

// `seen` is when the report was set aside, so that a late press can't undo a newer decision.
export mutation undo(
  user: User,
  edit db: State,
  edit tx: Tx,
  report_id: Text,
  seen: Seen<Moment?>,
) {
  claim if user.id == old tx.user_id
      and user.role == old tx.role
      and (old db).reports.row(report_id) is some(stored)
      and (old db).report_row(report_id) is some(report)
      and (old db).set_aside_row(report_id) is some(decision)
      and seen.check_unchanged(decision.at) returns _ {
    succeeds
      == if decision.by_id == report.author_id {
        user.id == report.author_id
          and not reports.has_said(old db, user.id, stored.owner, report.at, report.power)
      } else {
        user.role >= Role.coordinator.rank()
      }
  }

  // An author can't use a second copy to count twice, or to get round a coordinator.
  claim if succeeds
      and (old db).report_row(report_id) is some(report)
      and (old db).reports.row(report_id) is some(stored)
      and (old db).set_aside_row(report_id)?.by_id == report.author_id {
    not reports.has_said(old db, report.author_id, stored.owner, report.at, report.power)
      or user.id != old tx.user_id
  }

  claim if succeeds {
    db.set_asides.row(report_id) is none
      and db.set_asides.differs_only_at(old db.set_asides, report_id)
      and identical(db.confirmations, old db.confirmations)
  }

  opened = access.report_to_change(db, user, tx, report_id, :restore)
  seen.check_unchanged(opened.set_aside?.at)
  if opened.standing() is :aside_by_author
      and reports.is_repeat(db, user, opened.street_id, opened.report) {
    fail calls.invalid("You've sent that report more than once, so this copy can't be restored.")
  }

  db.set_asides.remove(report_id)
}
