// Who saw each cut, for the complaint. Anyone can draft one, and a name says who made a report, so
// people are only named for the reports that the user may read.
import extra/text_order
import server/backend { User }
import ../share/letter_names { for_witness }
import ../share/outage { Darkness }
import ../share/storm { Storm }
import ./access
import ./account
import ./findings { Overview }
import ./roles { Role }
import ./state { State }

// `by_cut` has the names for each of a street's cuts, in the order of its outage's.
pub data Witnesses { by_cut: List<List<Text>> }

// `witnesses` has an entry for each finding, in the same order. They come in one reply, so that a
// letter can't match one moment's names to another's cuts.
pub data Witnessed { overview: Overview, witnesses: List<Witnesses> }

// Someone's word that it was dark. This stays on the server, since it has their account's id.
data Testimony { author_id: Text, at: Moment }

// What the report `id` says, if it's of darkness, counts for this street, and may be read.
spec fn testimony_in(db: State, user: User, id: Str, street_id: Str, details: Storm) -> Testimony? {
  seen = try findings.counted(db, id, street_id, details)
  if seen.power == :on or not access.may_open(db, user, id) { return none }
  Testimony { author_id: (try db.report_row(id)).author_id, at: seen.at }
}

// Whether these are the testimonies of all such reports, and of no others.
spec fn is_every_testimony(
  testimonies: [Testimony],
  db: State,
  user: User,
  street_id: Str,
  details: Storm,
) -> Bool {
  (every id: Text {
    if testimony_in(db, user, id, street_id, details) is some(testimony) {
      testimonies.has(testimony)
    }
  })
    and (every testimony in testimonies {
      any id: Text { testimony_in(db, user, id, street_id, details) == testimony }
    })
}

// Whether these are the present names of all who testified to this cut and of nobody else, once
// each, in order of the earliest time that each saw it.
spec fn are_the_witnesses(
  named: [Text],
  cut: Darkness,
  testimonies: [Testimony],
  db: State,
) -> Bool {
  any people: List<Testimony> {
    are_in_turn(people)
      and are_named(people, named, db)
      and (every person in people {
        testimonies.has(person) and cut.first <= person.at <= cut.last
      })
      and (every other in testimonies {
        if cut.first <= other.at <= cut.last { is_covered(other, people) }
      })
  }
}

spec fn Witnesses.are_for(self, cuts: [Darkness], testimonies: [Testimony], db: State) -> Bool {
  @by_cut.size == cuts.size
    and every i, cut in cuts { are_the_witnesses(@by_cut[i], cut, testimonies, db) }
}

spec fn are_in_turn(people: [Testimony]) -> Bool {
  every i, earlier in people {
    every j, later in people {
      if i < j {
        earlier.author_id != later.author_id and earlier.at <= later.at
      }
    }
  }
}

spec fn are_named(people: [Testimony], named: [Text], db: State) -> Bool {
  named.size == people.size and every i, person in people {
    named[i] == for_witness(db.names.row(person.author_id) else "")
  }
}

// Whether its author is among these people, at its time or earlier.
spec fn is_covered(testimony: Testimony, people: [Testimony]) -> Bool {
  any person in people {
    person.author_id == testimony.author_id and person.at <= testimony.at
  }
}

export query in_storm(user: User, db: State, storm_id: Text) -> Witnessed {
  claim succeeds == (db.storms.row(storm_id) is not none)
  claim if succeeds {
    result.overview.storm_id == storm_id
      and db.storms.row(storm_id)?.details == result.overview.storm
      and (every finding in result.overview.findings {
        findings.is_founded(finding, db, result.overview.storm)
      })
  }

  claim if succeeds { findings.has_every_street(result.overview, db) }

  claim if succeeds {
    result.witnesses.size == result.overview.findings.size
      and every i, finding in result.overview.findings {
        any testimonies: List<Testimony> {
          is_every_testimony(testimonies, db, user, finding.street_id, result.overview.storm)
            and result.witnesses[i].are_for(finding.outage.cuts(), testimonies, db)
        }
      }
  }

  // A resident never learns someone else's name from another street's reports.
  claim if succeeds and user.role < Role.coordinator.rank() {
    every i, finding in result.overview.findings {
      db.homes.row(user.id) == finding.street_id or every named in result.witnesses[i].by_cut {
        every name in named { name == for_witness(db.names.row(user.id) else "") }
      }
    }
  }

  overview = findings.overview(user, db, storm_id)
  by_street = testimony_by_street(db, user, overview.storm)
  witnesses = overview.findings.map(finding => {
    witnesses_to(finding.outage.cuts(), by_street.get(finding.street_id) else [], db)
  })

  Witnessed { overview, witnesses }
}

// Has the reports of darkness that count, and that the user may read.
fn testimony_by_street(db: State, user: User, details: Storm) -> Map<Text, List<Testimony>> {
  claim every street_id: Text {
    is_every_testimony(result.get(street_id) else [], db, user, street_id, details)
  }

  var by_street = Map<Text, List<Testimony>>()
  ids = db.report_ids(details.span())
  for done, id in ids {
    invariant every street_id: Text {
      every earlier in ids[..done] {
        if testimony_in(db, user, earlier, street_id, details) is some(testimony) {
          by_street.get(street_id) is some(testimonies) and testimonies.has(testimony)
        }
      }
    }

    invariant every street_id, testimonies in by_street {
      every testimony in testimonies {
        any source: Text {
          testimony_in(db, user, source, street_id, details) == testimony
        }
      }
    }

    opened = access.open_report(db, user, id) else continue
    if opened.report.power is :on or opened.set_aside is not none { continue }
    testimony = Testimony { author_id: copy opened.report.author_id, at: opened.report.at }
    prove testimony_in(db, user, id, opened.street_id, details) == testimony
    by_street.get_or_insert(opened.street_id, []).push(testimony)
  }

  by_street
}

spec fn is_sorted_by_time(testimonies: [Testimony]) -> Bool {
  every i, earlier in testimonies {
    every j, later in testimonies {
      if i < j { earlier.at <= later.at }
    }
  }
}

fn witnesses_to(cuts: [Darkness], testimonies: [Testimony], db: State) -> Witnesses {
  claim result.are_for(cuts, testimonies, db)

  by_time = testimonies.sorted_by(it => it.at)
  Witnesses { by_cut: cuts.map(cut => witness_names(cut, by_time, db)) }
}

fn witness_names(cut: Darkness, by_time: [Testimony], db: State) -> List<Text> {
  proved require is_sorted_by_time(by_time)
  claim are_the_witnesses(result, cut, by_time, db)

  people = earliest_of_each(during(cut, by_time))
    .sorted_by(it => (it.at, text_order.sort_key(name_in_letter(db, it))))
  prove are_in_turn(people)
  prove every other in by_time {
    if cut.first <= other.at <= cut.last { is_covered(other, people) }
  }

  people.map(it => name_in_letter(db, it))
}

// Searching saves reading a street's reports once for each of its cuts.
fn during(cut: Darkness, by_time: [Testimony]) -> [Testimony] {
  proved require is_sorted_by_time(by_time)
  claim is_sorted_by_time(result)
  claim every it: Testimony {
    result.has(it) == (by_time.has(it) and cut.first <= it.at <= cut.last)
  }

  from = by_time.partition_point(it => it.at < cut.first)
  to = by_time.partition_point(it => it.at <= cut.last)
  by_time[from..to]
}

fn earliest_of_each(by_time: [Testimony]) -> List<Testimony> {
  proved require is_sorted_by_time(by_time)
  claim are_in_turn(result)
  claim every person in result { by_time.has(person) }
  claim every other in by_time { is_covered(other, result) }

  var authors = Set<Text>(), earliest = List<Testimony>()
  for done, testimony in by_time {
    invariant every person in earliest { by_time[..done].has(person) }
    invariant every id: Text {
      authors.has(id) == (any person in earliest { person.author_id == id })
    }

    if authors.has(testimony.author_id) { continue }
    authors.add(testimony.author_id)
    earliest.push(testimony)
  }

  earliest
}

fn name_in_letter(db: State, testimony: Testimony) -> Text {
  for_witness(account.name_of(db, testimony.author_id))
}
