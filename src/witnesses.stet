// Who saw each cut, for the complaint. Anyone can draft one, and a name says who made a report, so
// people are only named for the reports that the user may read.
import extra/text_order
import server/backend { User }
import ../share/names { for_witness }
import ../share/outage { Darkness }
import ../share/storm { Storm }
import ./access
import ./account
import ./findings { Overview }
import ./roles { Role }
import ./state { State }

// `by_cut` has the names for each of a street's cuts, in the order of its outage's.
pub data Witnesses { by_cut: List<List<Text>> }

// `witnesses` has an entry for each finding, in the same order. They come in one reply, so that a
// letter can't match one moment's names to another's cuts.
pub data Witnessed { overview: Overview, witnesses: List<Witnesses> }

// Someone's word that it was dark. This stays on the server, since it has their account's id.
data Testimony { author_id: Text, at: Moment }

// What the report `id` says, if it's of darkness, counts for this street, and may be read.
spec fn testimony_in(db: State, user: User, id: Str, street_id: Str, details: Storm) -> Testimony? {
  seen = try findings.counted(db, id, street_id, details)
  if seen.power == :on or not access.may_open(db, user, id) { return none }
  Testimony { author_id: (try db.report_row(id)).author_id, at: seen.at }
}

// Whether this is the testimony of all such reports, and of no others.
spec fn is_all_told(
  told: [Testimony],
  db: State,
  user: User,
  street_id: Str,
  details: Storm,
) -> Bool {
  (every id: Text {
    if testimony_in(db, user, id, street_id, details) is some(testimony) { told.has(testimony) }
  })
    and (every testimony in told {
      any id: Text { testimony_in(db, user, id, street_id, details) == testimony }
    })
}

// Whether these are the present names of all who told of this cut and of nobody else, once each, in
// order of the earliest time that each saw it.
spec fn are_the_witnesses(named: [Text], cut: Darkness, told: [Testimony], db: State) -> Bool {
  any people: List<Testimony> {
    are_in_turn(people)
      and are_named(people, named, db)
      and (every person in people { told.has(person) and cut.first <= person.at <= cut.last })
      and (every other in told {
        if cut.first <= other.at <= cut.last { is_covered(other, people) }
      })
  }
}

spec fn Witnesses.are_for(self, cuts: [Darkness], told: [Testimony], db: State) -> Bool {
  @by_cut.size == cuts.size
    and every i, cut in cuts { are_the_witnesses(@by_cut[i], cut, told, db) }
}

spec fn are_in_turn(people: [Testimony]) -> Bool {
  every i, earlier in people {
    every j, later in people {
      if i < j {
        earlier.author_id != later.author_id and earlier.at <= later.at
      }
    }
  }
}

spec fn are_named(people: [Testimony], named: [Text], db: State) -> Bool {
  named.size == people.size and every i, person in people {
    named[i] == for_witness(db.names.row(person.author_id) else "")
  }
}

// Whether its author is among these people, at its time or earlier.
spec fn is_covered(testimony: Testimony, people: [Testimony]) -> Bool {
  any person in people {
    person.author_id == testimony.author_id and person.at <= testimony.at
  }
}

export query in_storm(user: User, db: State, storm_id: Text) -> Witnessed {
  claim succeeds == (db.storms.row(storm_id) is not none)
  claim if succeeds {
    result.overview.storm_id == storm_id
      and db.storms.row(storm_id)?.details == result.overview.storm
      and (every finding in result.overview.findings {
        findings.is_founded(finding, db, result.overview.storm)
      })
  }

  claim if succeeds {
    every id: Text {
      if db.streets.row(id) is not none {
        any finding in result.overview.findings { finding.street_id == id }
      }
    }
  }

  claim if succeeds {
    result.witnesses.size == result.overview.findings.size
      and every i, finding in result.overview.findings {
        any told: List<Testimony> {
          is_all_told(told, db, user, finding.street_id, result.overview.storm)
            and result.witnesses[i].are_for(finding.outage.cuts(), told, db)
        }
      }
  }

  // A resident never learns someone else's name from another street's reports.
  claim if succeeds and user.role < Role.coordinator.rank() {
    every i, finding in result.overview.findings {
      db.homes.row(user.id) == finding.street_id or every named in result.witnesses[i].by_cut {
        every name in named { name == for_witness(db.names.row(user.id) else "") }
      }
    }
  }

  overview = findings.overview(user, db, storm_id)
  by_street = testimony_by_street(db, user, overview.storm)
  witnesses = overview.findings.map(finding => {
    witnesses_to(finding.outage.cuts(), by_street.get(finding.street_id) else [], db)
  })

  Witnessed { overview, witnesses }
}

// Has the reports of darkness that count, and that the user may read.
fn testimony_by_street(db: State, user: User, details: Storm) -> Map<Text, List<Testimony>> {
  claim every street_id: Text {
    is_all_told(result.get(street_id) else [], db, user, street_id, details)
  }

  var by_street = Map<Text, List<Testimony>>()
  ids = db.report_ids(details.span())
  for done, id in ids {
    invariant every street_id: Text {
      every earlier in ids[..done] {
        if testimony_in(db, user, earlier, street_id, details) is some(testimony) {
          by_street.get(street_id) is some(told) and told.has(testimony)
        }
      }
    }

    invariant every street_id, told in by_street {
      every testimony in told {
        any source: Text {
          testimony_in(db, user, source, street_id, details) == testimony
        }
      }
    }

    opened = access.open_report(db, user, id) else continue
    if opened.report.power is :on or opened.set_aside is not none { continue }
    testimony = Testimony { author_id: copy opened.report.author_id, at: opened.report.at }
    prove testimony_in(db, user, id, opened.street_id, details) == testimony
    by_street.get_or_insert(opened.street_id, []).push(testimony)
  }

  by_street
}

spec fn is_in_order(told: [Testimony]) -> Bool {
  every i, earlier in told {
    every j, later in told {
      if i < j { earlier.at <= later.at }
    }
  }
}

fn witnesses_to(cuts: [Darkness], told: [Testimony], db: State) -> Witnesses {
  claim result.are_for(cuts, told, db)

  in_order = told.sorted_by(it => it.at)
  Witnesses { by_cut: cuts.map(cut => names(cut, in_order, db)) }
}

fn names(cut: Darkness, told: [Testimony], db: State) -> List<Text> {
  proved require is_in_order(told)
  claim are_the_witnesses(result, cut, told, db)

  people = earliest_of_each(during(cut, told))
    .sorted_by(it => (it.at, text_order.sort_key(name_of(db, it))))
  prove are_in_turn(people)
  prove every other in told {
    if cut.first <= other.at <= cut.last { is_covered(other, people) }
  }

  people.map(it => name_of(db, it))
}

// Searching saves reading a street's reports once for each of its cuts.
fn during(cut: Darkness, told: [Testimony]) -> [Testimony] {
  proved require is_in_order(told)
  claim is_in_order(result)
  claim every it: Testimony {
    result.has(it) == (told.has(it) and cut.first <= it.at <= cut.last)
  }

  told[told.partition_point(it => it.at < cut.first)..told.partition_point(it => it.at <= cut.last)]
}

fn earliest_of_each(told: [Testimony]) -> List<Testimony> {
  proved require is_in_order(told)
  claim are_in_turn(result)
  claim every person in result { told.has(person) }
  claim every other in told { is_covered(other, result) }

  var authors = Set<Text>(), earliest = List<Testimony>()
  for done, testimony in told {
    invariant every person in earliest { told[..done].has(person) }
    invariant every id: Text {
      authors.has(id) == (any person in earliest { person.author_id == id })
    }

    if authors.has(testimony.author_id) { continue }
    authors.add(testimony.author_id)
    earliest.push(testimony)
  }

  earliest
}

fn name_of(db: State, testimony: Testimony) -> Text {
  for_witness(account.name_of(db, testimony.author_id))
}
