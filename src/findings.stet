// What the reports show about each street in a storm. None of this is saved, so it can't fall
// behind the reports.
import server/backend { Now, User }
import ../share/outage { Outage, Sighting, Verdict, hours_around }
import ../share/outage_proofs  // Nothing calls it, but a release only proves what it imports.
import ../share/storm { Storm }
import ./access
import ./reports { Report }
import ./state { State }
import ./streets

// `sightings` are those in the storm's own hours, though `outage` may rest on power outside them.
// `verdict` is none if it's withheld.
pub data Finding {
  key street_id: Text,
  street: Text,
  is_home: Bool,
  sightings: List<Sighting>,
  outage: Outage,
  verdict: Verdict?,
}

pub data Overview { storm_id: Text, storm: Storm, findings: List<Finding> }

// What the report `id` says, if it counts toward this street's finding in this storm.
pub spec fn counted(db: State, id: Str, street_id: Str, details: Storm) -> Sighting? {
  report = try db.report_row(id)
  if db.reports.row(id)?.owner != street_id or db.set_asides.row(id) is not none { return none }
  reach = if report.power == :on { 24h } else { 0s }
  if details.start - report.at > reach { return none }
  if details.end is some(end) and report.at - end > reach { return none }
  Sighting {
    at: report.at,
    power: report.power,
    is_confirmed: db.confirmations.row(id) is not none,
  }
}

// Whether these are the sightings of all the reports that count, and of no others.
spec fn are_all_that_count(
  sightings: [Sighting],
  db: State,
  street_id: Str,
  details: Storm,
) -> Bool {
  (every id: Text {
    if counted(db, id, street_id, details) is some(seen) { sightings.has(seen) }
  })
    and (every seen in sightings {
      any id: Text { counted(db, id, street_id, details) == seen }
    })
}

// Whether a finding is what the saved reports show. outage_proofs.stet goes on from here.
pub spec fn is_founded(finding: Finding, db: State, details: Storm) -> Bool {
  db.streets.row(finding.street_id)?.name == finding.street
    and (any sightings: List<Sighting> {
      are_all_that_count(sightings, db, finding.street_id, details)
        and finding.outage == Outage.from_sightings(sightings, details.span())
        and finding.sightings == sightings.filter(it => details.span().has(it.at))
    })
    and finding.verdict == finding.outage.verdict(details.measure, details.limit())
}

pub spec fn has_every_street(chart: Overview, db: State) -> Bool {
  every id: Text {
    if db.streets.row(id) is not none {
      any finding in chart.findings { finding.street_id == id }
    }
  }
}

// Gives the streets in the order of their names.
export query overview(user: User, db: State, storm_id: Text) -> Overview {
  claim succeeds == (db.storms.row(storm_id) is not none)
  claim if succeeds {
    result.storm_id == storm_id and db.storms.row(storm_id)?.details == result.storm
  }

  claim if succeeds {
    every finding in result.findings { is_founded(finding, db, result.storm) }
  }

  claim if succeeds { has_every_street(result, db) }

  details = access.storm_with_id(db, storm_id)
  by_street = sightings_by_street(db, details)
  findings = streets.list(user, db).map(street => {
    sightings = by_street.get(street.id) else []
    found = Outage.from_sightings(sightings, details.span())
    Finding {
      street_id: street.id,
      street: street.name,
      is_home: db.homes.get(user.id) == street.id,
      sightings: sightings.filter(it => details.span().has(it.at)),
      outage: found,
      verdict: found.verdict(details.measure, details.limit()),
    }
  })

  Overview { storm_id, storm: details, findings }
}

// `has_started` is by the server's clock, since a phone's may be wrong.
pub data Featured { overview: Overview, has_started: Bool }

// Gives the latest storm that has started, or if none has, the one that starts soonest.
export query latest(user: User, now: Now, db: State) -> Featured? {
  claim succeeds and every id: Text {
    if db.storms.row(id)?.details is some(other) {
      result?.overview.storm is some(shown)
        and if other.start <= now {
          other.start <= shown.start <= now
        } else {
          shown.start <= other.start
        }
    }
  }

  claim if succeeds and result is some(shown) {
    shown.has_started == (shown.overview.storm.start <= now)
  }

  claim if succeeds and result?.overview is some(shown) {
    db.storms.row(shown.storm_id)?.details == shown.storm
      and (every finding in shown.findings { is_founded(finding, db, shown.storm) })
  }

  claim if succeeds and result?.overview is some(shown) { has_every_street(shown, db) }

  starts = db.storms.all().map(row => (row.key(), row.value().details.start))
  prove every it in starts { db.storms.row(it.0)?.details.start == it.1 }
  last_started = starts.filter(it => it.1 <= now).max_by(it => it.1)
  (storm_id, start) = last_started else try starts.min_by(it => it.1)
  prove db.storms.row(storm_id)?.details.start == start
  prove every it in starts {
    if it.1 <= now { it.1 <= start <= now } else { start <= it.1 }
  }

  prove every id: Text {
    if db.storms.row(id) is some(saved) { starts.has((id, saved.details.start)) }
  }

  Featured { overview: overview(user, db, storm_id), has_started: start <= now }
}

// `reports` are those that the user may read, including any that are set aside.
pub data Evidence { storm: Storm, finding: Finding, reports: List<Report>, has_every_report: Bool }

export query evidence(user: User, db: State, storm_id: Text, street_id: Text) -> Evidence {
  claim succeeds == (db.storms.row(storm_id) is not none and db.streets.row(street_id) is not none)
  claim if succeeds {
    db.storms.row(storm_id)?.details == result.storm
      and result.finding.street_id == street_id
      and is_founded(result.finding, db, result.storm)
  }

  claim if succeeds {
    every report in result.reports { reports.is_fit_to_show(report, db, user) }
  }

  _ = access.street(db, street_id)
  whole = overview(user, db, storm_id)
  ids = db.report_ids(whole.storm.span()).filter(id => db.reports.get(id)?.owner == street_id)
  Evidence {
    storm: whole.storm,
    finding: whole.findings.first_where(it => it.street_id == street_id)
      else panic("every street has one"),
    reports: reports.shown(db, user, ids),
    has_every_report: access.may_read_street(db, user, street_id),
  }
}

// Whether the saved reports make power at this time a conflict for this street, in some storm.
pub spec fn has_saved_conflict(db: State, street_id: Str, power_at: Moment) -> Bool {
  any storm_id: Text {
    db.storms.row(storm_id)?.details is some(details) and any sightings: List<Sighting> {
      are_all_that_count(sightings, db, street_id, details)
        and Outage.from_sightings(sightings, details.span()).conflicts_with(power_at)
    }
  }
}

// Whether a street's screen points out its reports of power for this time, if they count.
pub fn finds_saved_conflict(db: State, street_id: Str, power_at: Moment) -> Bool {
  claim if result { has_saved_conflict(db, street_id, power_at) }

  for row in db.storms.all() {
    details = row.value().details
    if not details.span().has(power_at) { continue }
    by_street = sightings_by_street(db, details)
    sightings = by_street.get(street_id) else []
    prove db.storms.row(row.key())?.details == details
    prove are_all_that_count(sightings, db, street_id, details)
    return Outage.from_sightings(sightings, details.span()).conflicts_with(power_at)
  }

  false
}

// Leaves out the reports that are set aside, and those of darkness outside the storm's own hours.
fn sightings_by_street(db: State, details: Storm) -> Map<Text, List<Sighting>> {
  claim every street_id: Text {
    are_all_that_count(result.get(street_id) else [], db, street_id, details)
  }

  var by_street = Map<Text, List<Sighting>>()
  ids = db.report_ids(hours_around(details.span()))
  for done, id in ids {
    invariant every street_id: Text {
      every earlier in ids[..done] {
        if counted(db, earlier, street_id, details) is some(seen) {
          by_street.get(street_id) is some(sightings) and sightings.has(seen)
        }
      }
    }

    invariant every street_id, sightings in by_street {
      every seen in sightings {
        any source: Text { counted(db, source, street_id, details) == seen }
      }
    }

    if db.set_asides.has(id) { continue }
    stored = db.reports.get(id) else panic("its id has just been found")
    sighting = Sighting { ..access.sighting(stored), is_confirmed: db.confirmations.has(id) }
    if sighting.power is :off and not details.span().has(sighting.at) { continue }
    prove counted(db, id, stored.owner, details) == sighting
    by_street.get_or_insert(stored.owner, []).push(sighting)
  }

  by_street
}
