// Reports that the power was on or off.
import calls
import server/backend { Now, Tx, User }
import server/private_rows { Private }
import ../share/outage { Power }
import ../share/span { Minute, Span }
import ./access
import ./account
import ./roles { Role }
import ./state { State, max_daily_reports }

pub type Note = state.Note

// Who set a report aside or confirmed it, as the page shows that. `by` is their present name.
pub data Decision { by: Text, reason: Text, at: Moment }

pub data Report {
  key id: Text,
  street: Text,
  author: Text,
  author_id: Text?,  // Only for coordinators, since names can repeat.
  at: Moment,
  power: Power,
  note: Text,
  is_from_memory: Bool,
  is_mine: Bool,
  set_aside: Decision?,
  confirmation: Decision?,
  may_set_aside: Bool,
  may_restore: Bool,
  may_confirm_or_withdraw: Bool,  // If it's a conflict, or is confirmed.
}

const latest_count = 6

// An older time is surely a slip in the year, and would hide the report from its storm.
const oldest_report = 24h * 300

// A report that's sent longer than this after its time is marked, since memory is less exact.
const fresh_for = 1h

// Whether the user may read this report, and what it says comes from its own saved rows.
pub spec fn is_fit_to_show(report: Report, db: State, user: User) -> Bool {
  saved = db.report_row(report.id) else return false
  access.may_open(db, user, report.id)
    and report.author == (db.names.row(saved.author_id) else "")
    and report.author_id
      == (if user.role >= Role.coordinator.rank() { some(saved.author_id) } else { none })
    and db.streets.row(db.reports.row(report.id)?.owner else "")?.name == report.street
    and report.at == saved.at
    and report.power == saved.power
    and report.note == saved.note
    and match (report.set_aside, db.set_aside_row(report.id)) {
      (none, none) => true
      (some(listed), some(decision)) =>
        listed.by == (db.names.row(decision.by_id) else "") and listed.reason == decision.reason
      else => false
    }
    and match (report.confirmation, db.confirmation_row(report.id)) {
      (none, none) => true
      (some(listed), some(decision)) =>
        listed.by == (db.names.row(decision.by_id) else "") and listed.reason == decision.reason
      else => false
    }
}

// Gives the latest reports for the user's street.
export query latest(user: User, db: State) -> List<Report> {
  claim succeeds and every report in result { is_fit_to_show(report, db, user) }

  street_id = db.homes.get(user.id) else return []

  // Only the latest are opened, since a street's whole history might not fit in a request's memory.
  rows = db.reports.all_with_key(it => it.street, street_id)
  var latest_first =
    rows.map(row => (access.sighting(row.value()).at, row.key())).sorted().reversed()
  latest_first.truncate(latest_count)
  latest_first.filter_map(((_, id)) => show(db, user, id))
}

// Returns those of the reports that the user may read, earliest first.
pub fn shown(db: State, user: User, ids: [Text]) -> List<Report> {
  claim every report in result { is_fit_to_show(report, db, user) }
  claim every id in ids {
    if access.may_open(db, user, id) {
      any report in result { report.id == id }
    }
  }

  ids.filter_map(id => show(db, user, id)).sorted_by(report => report.at)
}

fn show(db: State, user: User, id: Str) -> Report? {
  claim (result is not none) == access.may_open(db, user, id)
  claim if result is some(report) { report.id == id and is_fit_to_show(report, db, user) }

  opened = try access.open_report(db, user, id)
  saved = opened.report
  Report {
    id,
    street: db.streets.get(opened.street_id)?.name
      else panic("a street with reports is never removed"),
    author: account.name_of(db, saved.author_id),
    author_id: if access.may_identify_people(user) { saved.author_id } else { none },
    at: saved.at,
    power: saved.power,
    note: saved.note,
    is_from_memory: saved.sent_at - saved.at > fresh_for,
    is_mine: saved.author_id == user.id,
    set_aside: opened.set_aside.map(it => decision_by(db, it.by_id, it.reason, it.at)),
    confirmation: opened.confirmation.map(it => decision_by(db, it.by_id, it.reason, it.at)),
    may_set_aside: opened.refusal(:set_aside, user.id, user.role) is none,
    may_restore: opened.refusal(:restore, user.id, user.role) is none,
    may_confirm_or_withdraw: access.may_confirm_or_withdraw(user),
  }
}

fn decision_by(db: State, by_id: Str, reason: Str, at: Moment) -> Decision {
  Decision { by: account.name_of(db, by_id), reason, at }
}

// Whether the author has a report that says this, apart from any that they've set aside themselves.
pub spec fn has_said(db: State, author_id: Str, street_id: Str, at: Moment, power: Power) -> Bool {
  any id: Text {
    db.report_row(id) is some(report)
      and db.reports.row(id)?.owner == street_id
      and report.author_id == author_id
      and report.at == at
      and report.power == power
      and db.set_aside_row(id)?.by_id != author_id
  }
}

// The page asks this for a report for right now, since a phone's clock may be wrong.
export query this_minute(_user: User, now: Now) -> Minute {
  claim succeeds and 0s <= now - result < 1m

  Minute.of(now.round_down(1m)) else panic("it has just been rounded")
}

// A report always brings its time, since a request can be held up for minutes on its way. The page
// names the street, so that someone who has just been moved can't report for the new one by
// mistake.
export mutation add(
  user: User,
  edit db: State,
  edit tx: Tx,
  street_id: Text,
  power: Power,
  at: Minute,
  note: Note,
) -> Text {
  // The rules would let a server refuse every report, or save something other than what was sent.
  spec is_valid = (old db).streets.row(street_id) is not none
    and (old db).homes.row(old tx.user_id) == street_id
    and 0s <= old tx.now - at <= 24h * 300
    and (old db).reports_sent_today(old tx) < 300
  spec is_new = not has_said(old db, old tx.user_id, street_id, at, power)

  claim if is_valid and is_new { succeeds }
  claim if succeeds and user.id == old tx.user_id { is_new }
  claim if succeeds {
    is_valid
      and db.reports.row(result)?.owner == street_id
      and db.report_row(result) is some(saved)
      and saved.at == at
      and saved.power == power
      and saved.note == note
      and db.reports.differs_only_at(old db.reports, result)
      and identical(db.set_asides, old db.set_asides)
      and identical(db.confirmations, old db.confirmations)
  }

  _ = access.street(db, street_id)
  access.check_lives_on(db, tx.user_id, street_id)
  check_time(at, tx.now)
  report = state.Report { author_id: tx.user_id, at, power, note, sent_at: tx.now }
  if is_repeat(db, user, street_id, report) {
    fail calls.invalid("You've already reported that.").with_code("repeat")
  }

  if db.reports_sent_today(tx) >= max_daily_reports {
    fail calls.invalid(
      "You can send up to {max_daily_reports} reports a day. Try again in 24 hours."
    )
  }

  id = tx.new_id()
  db.reports.insert(id, Private(street_id, report))
  prove db.reports.differs_only_at(old db.reports, id)
  prove db.report_row(id)?.author_id == tx.user_id
  id
}

fn check_time(at: Moment, now: Moment) {
  if at > now {
    fail calls.invalid("That time hasn't come yet.", field: "at")
  }

  if now - at > oldest_report {
    fail calls.invalid("That's more than 300 days ago. Check the year.", field: "at")
  }
}

// A report that its author has set aside may be made again, as with a better note.
pub fn is_repeat(db: State, user: User, street_id: Str, report: state.Report) -> Bool {
  spec was_said = has_said(db, report.author_id, street_id, report.at, report.power)
  claim if result { was_said }
  claim if was_said and user.id == report.author_id { result }

  db.report_ids(Span { start: report.at, end: report.at }).any(id => {
    other = access.open_report(db, user, id) else return false
    other.street_id == street_id
      and other.report.author_id == report.author_id
      and other.report.power == report.power
      and other.standing() != :aside_by_author
  })
}
