// Who saw each cut, for the complaint. Anyone can draft one, and a name says who made a report, so
// people are only named for the reports that the user may read.
import unicode
import extra/text_order
import server/backend { User }
import ../share/outage { Darkness }
import ../share/storm { Storm }
import ./access
import ./account
import ./findings { Overview }
import ./state { State }

// `by_cut` has the names for each of a street's cuts, in the order of its outage's.
pub data Witnesses { by_cut: List<List<Text>> }

// `witnesses` has an entry for each finding, in the same order. They come in one reply, so that a
// letter can't match one moment's names to another's cuts.
pub data Witnessed { overview: Overview, witnesses: List<Witnesses> }

// Someone's word that it was dark. This stays on the server, since it has their account's id.
data Testimony { author_id: Text, at: Moment }

export query in_storm(user: User, db: State, storm_id: Text) -> Witnessed {
  overview = findings.overview(user, db, storm_id)
  by_street = testimony_by_street(db, user, overview.storm)
  witnesses = overview.findings.map(finding => {
    told = (by_street.get(finding.street_id) else []).sorted_by(it => it.at)
    Witnesses { by_cut: finding.outage.cuts().map(cut => names(db, during(cut, told))) }
  })

  Witnessed { overview, witnesses }
}

// Has the reports of darkness that count, and that the user may read.
fn testimony_by_street(db: State, user: User, details: Storm) -> Map<Text, List<Testimony>> {
  var by_street = Map<Text, List<Testimony>>()
  for id in db.report_ids(details.span()) {
    opened = access.open_report(db, user, id) else continue
    if opened.report.power is :on or opened.set_aside is not none { continue }
    testimony = Testimony { author_id: opened.report.author_id, at: opened.report.at }
    by_street.get_or_insert(opened.street_id, []).push(testimony)
  }

  by_street
}

// `told` is in order of time, so that a street with many cuts isn't read once for each.
fn during(cut: Darkness, told: [Testimony]) -> [Testimony] {
  told[told.partition_point(it => it.at < cut.first)..told.partition_point(it => it.at <= cut.last)]
}

fn names(db: State, told: [Testimony]) -> List<Text> {
  earliest_of_each(told)
    .sorted_by(it => (it.at, text_order.sort_key(name_of(db, it.author_id))))
    .map(it => name_of(db, it.author_id))
}

// `told` is in order of time.
fn earliest_of_each(told: [Testimony]) -> List<Testimony> {
  var authors = Set<Text>(), earliest = List<Testimony>()
  for testimony in told {
    if authors.has(testimony.author_id) { continue }
    authors.add(testimony.author_id)
    earliest.push(testimony)
  }

  earliest
}

// A name can be any text, and a line break in it would let its owner add a line to the letter.
fn name_of(db: State, user_id: Str) -> Text {
  unicode.words(account.name_of(db, user_id)).join(" ")
}
