// The storms that coordinators group reports under.
import calls { Edit, Seen }
import server/backend { Staff, Tx, User }
import ../share/span { Span }
import ../share/storm { Storm }
import ./access
import ./state { SavedStorm, State }

pub data ListedStorm { key id: Text, storm: Storm, report_count: Int }

// Gives the latest storm first.
export query list(_user: User, db: State) -> List<ListedStorm> {
  listed = db.storms.all().map(row => ListedStorm {
    id: row.key(),
    storm: row.value().details,
    report_count: count_reports(db, row.value().details.span()),
  })

  listed.sorted_by(it => it.storm.start).reversed()
}

export query to_edit(_staff: Staff, db: State, id: Text) -> Storm { access.storm_with_id(db, id) }

// Says how many reports a storm would have, while its times are still being typed.
export query preview(_staff: Staff, db: State, start: Moment?, end: Moment?) -> Int? {
  count_reports(db, Span { start: try start, end })
}

fn count_reports(db: State, during: Span) -> Int {
  db.report_ids(during).count(id => not db.set_asides.has(id))
}

export mutation add(_staff: Staff, edit db: State, edit tx: Tx, details: Storm) -> Text {
  claim if succeeds {
    db.storms.row(result)?.details == details and db.storms.differs_only_at(old db.storms, result)
  }

  id = tx.new_id()
  save(edit db, id, details)
  id
}

export mutation update(_staff: Staff, edit db: State, id: Text, change: Edit<Storm>) -> Storm {
  claim if succeeds {
    db.storms.row(id)?.details == result and db.storms.differs_only_at(old db.storms, id)
  }

  details = change.over(access.storm_with_id(db, id))
  save(edit db, id, details)
  details
}

// Its reports stay, and can be grouped again.
export mutation remove(_staff: Staff, edit db: State, id: Text, seen: Seen<Storm>) {
  seen.check_unchanged(access.storm_with_id(db, id))
  db.storms.remove(id)
}

fn save(edit db: State, id: Str, details: Storm) {
  if details.end is some(end) and end <= details.start {
    fail calls.invalid("The storm has to end after it starts.", field: "end")
  }

  if details.limit() == 0s {
    fail calls.invalid("Enter a duration of at least a minute.", field: "hours")
  }

  db.storms.put(id, SavedStorm { details })
  if db.storm_overlapping(id) is some(other) {
    advice = if other.end is none {
      "Give that one an end first."
    } else {
      "Change the times of one of them."
    }

    fail calls.invalid(
      "This overlaps {other.name}, and a report can only be under one storm. {advice}"
    )
  }
}
