// What the reports show about each street in a storm. None of this is saved, so it can't fall
// behind the reports.
import server/backend { User }
import ../share/outage { Outage, Sighting, Verdict }
import ../share/outage_proofs
import ../share/storm { Storm }
import ./access
import ./reports { Report }
import ./state { State }
import ./storms
import ./streets

// `verdict` is none if it's withheld.
pub data Finding {
  key street_id: Text,
  street: Text,
  is_home: Bool,
  sightings: List<Sighting>,
  outage: Outage,
  verdict: Verdict?,
}

pub data Overview { storm_id: Text, storm: Storm, findings: List<Finding> }

// Gives the streets in the order of their names.
export query overview(user: User, db: State, storm_id: Text) -> Overview {
  details = access.storm_with_id(db, storm_id)
  by_street = sightings_by_street(db, details)
  findings = streets.list(user, db).map(street => {
    sightings = by_street.get(street.id) else []
    found = Outage.from_sightings(sightings, details.span())
    Finding {
      street_id: street.id,
      street: street.name,
      is_home: db.homes.get(user.id) == street.id,
      sightings,
      outage: found,
      verdict: found.verdict(details.limit()),
    }
  })

  Overview { storm_id, storm: details, findings }
}

export query latest(user: User, db: State) -> Overview? {
  overview(user, db, try storms.list(user, db).first()?.id)
}

// `reports` are those that the user may read, including any that are set aside.
pub data Evidence { storm: Storm, finding: Finding, reports: List<Report>, has_every_report: Bool }

export query evidence(user: User, db: State, storm_id: Text, street_id: Text) -> Evidence {
  _ = access.street(db, street_id)
  whole = overview(user, db, storm_id)
  ids = db.report_ids(whole.storm.span()).filter(id => db.reports.get(id)?.owner == street_id)
  Evidence {
    storm: whole.storm,
    finding: whole.findings.first_where(it => it.street_id == street_id)
      else panic("every street has one"),
    reports: reports.shown(db, user, ids),
    has_every_report: access.may_read_street(db, user, street_id),
  }
}

// Leaves out the reports that are set aside.
fn sightings_by_street(db: State, details: Storm) -> Map<Text, List<Sighting>> {
  var by_street = Map<Text, List<Sighting>>()
  for id in db.report_ids(details.span()) {
    if db.set_asides.has(id) { continue }
    stored = db.reports.get(id) else panic("its id has just been found")
    by_street.get_or_insert(stored.owner, []).push(access.sighting(stored))
  }

  by_street
}
