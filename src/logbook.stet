// Every report that the user may read, with the storm that it's under.
import fields
import server/backend { User }
import ./reports { Report }
import ./state { State }

pub data Entry { report: Report, storm: Text }

pub Entry is fields.Fields

export query list(user: User, db: State) -> List<Entry> {
  storms = db.storms.all().map(row => row.value().details)
  reports.shown(db, user, db.reports.all().keys()).map(report => Entry {
    report,
    storm: storms.first_where(it => it.span().has(report.at))?.name else "No storm",
  })
}
