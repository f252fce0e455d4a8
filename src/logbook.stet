// Every report that the user may read, with the storm that it's under.
import server/backend { User }
import ./access
import ./reports { Report }
import ./state { State }

pub data Entry { report: Report, storm: Text }

export query list(user: User, db: State) -> List<Entry> {
  claim succeeds and every entry in result { reports.is_fit_to_show(entry.report, db, user) }
  claim succeeds and every id: Text {
    if access.may_open(db, user, id) {
      any entry in result { entry.report.id == id }
    }
  }

  storms = db.storms.all().map(row => row.value().details)
  reports.shown(db, user, db.reports.all().keys()).map(report => Entry {
    report,
    storm: storms.first_where(it => it.span().has(report.at))?.name else "No storm",
  })
}
