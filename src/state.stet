// What the server saves. Rows are held in memory, and each change is synced to a log on disk before
// the reply is sent. rules.stet has the rules that every change has to pass.
part rules

import unicode
import server/members
import server/private_rows { Private }
import server/saved_state { Tx }
import server/store
import ../share/outage { Power }
import ../share/span { Minute, Span }
import ../share/storm { Storm }
import ./roles { Role }

// A form shows the message that follows each `where`.
pub type UserName = Text
  where not it.is_blank() and it.char_count() <= 100, "Enter a name of up to 100 characters."

pub type StreetName = Text
  where not it.is_blank() and it.char_count() <= 60, "Enter a name of up to 60 characters."

pub type Note = Text where it.char_count() <= 300, "Keep this to 300 characters."

pub data Street { name: StreetName }

pub data StreetIndexes { name: store.Index<Text> }

pub StreetIndexes is store.Indexes<Text, Street> {
  fn add_keys(edit self, _id: Text, street: Street) {
    @name.add_unique(unicode.name_key(street.name))
  }
}

// The page reads and sets all of `details`, so anything that it mustn't goes beside them.
pub data SavedStorm { details: Storm }

pub data HomeIndexes { street: store.Index<Text> }

pub HomeIndexes is store.Indexes<Text, Text> {
  fn add_keys(edit self, _user_id: Text, street_id: Text) { @street.add(street_id) }
}

// `at` is when its author noticed the power, and `sent_at` is when they said so.
pub data Report { author_id: Text, at: Minute, power: Power, note: Note, sent_at: Moment }

// Reports are never deleted, so without a limit one account could overload the screens for good.
pub const max_daily_reports = 300

pub type ReportIndexes {
  pub street: store.Index<Text>,
  pub time: store.Index<Moment>,

  // This is private, since a query could use it to tell who made a report.
  author_and_day: store.Index<(Text, Moment)>,
}

pub ReportIndexes is store.Indexes<Text, Private<Report>> {
  fn add_keys(edit self, _id: Text, stored: Private<Report>) {
    report = stored.read_for_index(@time)
    @street.add(stored.owner)
    @time.add(report.at)
    @author_and_day.add((report.author_id, report.sent_at.round_down(24h)))
  }
}

pub data SetAside { by_id: Text, reason: Note, at: Moment }

// A coordinator's word that the power really came back. `at` is when they gave it.
pub data Confirmation { by_id: Text, reason: Note, at: Moment }

pub type State {
  // By user id. Show these to others, and not email addresses.
  pub names: store.Table<Text, UserName> = store.Table(),
  pub streets: store.Table<Text, Street, store.InMemory, StreetIndexes> = store.Table(),
  pub storms: store.Table<Text, SavedStorm> = store.Table(),

  // The id of the street that each user lives on, once they've chosen it.
  pub homes: store.Table<Text, Text, store.InMemory, HomeIndexes> = store.Table(),

  // Reports show when people were at home, so they're private. Each one's owner is its street.
  pub reports: store.Table<Text, Private<Report>, store.InMemory, ReportIndexes> = store.Table(),

  // The reports that don't count, by their ids. These belong to the report's street too.
  pub set_asides: store.Table<Text, Private<SetAside>> = store.Table(),

  // By their reports' ids, and owned in the same way. Everyone may know that a report has one.
  pub confirmations: store.Table<Text, Private<Confirmation>> = store.Table(),

  // For each person who is invited and hasn't accepted, the id of whoever last sent the invitation
  // or set its role. An invitation from before this was saved has no row.
  pub inviters: store.Table<Text, Text> = store.Table(),
}

pub State is store.Tables

pub fn State.is_street_used(self, id: Str) -> Bool {
  @homes.count_by(it => it.street, id) > 0 or @reports.count_by(it => it.street, id) > 0
}

// Counts the caller's reports since midnight UTC, including those that are set aside.
pub fn State.reports_sent_today(self, tx: Tx) -> Int {
  @reports.count_by(it => it.author_and_day, (tx.user_id, tx.now.round_down(24h)))
}

// These three let a claim look inside a private row.
pub spec fn State.report_row(self, id: Str) -> Report? {
  stored = try @reports.row(id)
  stored.read(private_rows.read_as(stored.owner))
}

pub spec fn State.set_aside_row(self, id: Str) -> SetAside? {
  stored = try @set_asides.row(id)
  stored.read(private_rows.read_as(stored.owner))
}

pub spec fn State.confirmation_row(self, id: Str) -> Confirmation? {
  stored = try @confirmations.row(id)
  stored.read(private_rows.read_as(stored.owner))
}

// Returns them earliest first, including those that are set aside.
pub fn State.report_ids(self, during: Span) -> List<Text> {
  claim every id: Text {
    result.has(id) == (@report_row(id) is some(report) and during.has(report.at))
  }

  if during.end is some(end) { @ids_between(during.start, end) } else { @ids_since(during.start) }
}

// Each walk of the index has a function of its own, since a proof of both at once is too long.
fn State.ids_since(self, start: Moment) -> List<Text> {
  claim every id in result { @report_row(id) is some(report) and start <= report.at }
  claim every id: Text {
    if @report_row(id) is some(report) and start <= report.at { result.has(id) }
  }

  @reports.all_by(it => it.time).from(start).keys()
}

fn State.ids_between(self, start: Moment, end: Moment) -> List<Text> {
  claim every id in result {
    @report_row(id) is some(report) and start <= report.at <= end
  }

  claim every id: Text {
    if @report_row(id) is some(report) and start <= report.at <= end { result.has(id) }
  }

  @reports.all_by(it => it.time).from(start).through(end).keys()
}

// Returns another storm that shares some time with the storm `id`, if there is one.
pub fn State.storm_overlapping(self, id: Str) -> Storm? {
  // The rule and the mutations both call this, so only this claim would notice a mistake in it.
  claim if result is none and @storms.row(id) is some(saved) {
    every other_id: Text {
      if other_id != id and @storms.row(other_id) is some(another) {
        not another.details.span().overlaps(saved.details.span())
      }
    }
  }

  during = (try @storms.get(id)).details.span()
  for row in @storms.all() {
    other = row.value().details
    if row.key() != id and other.span().overlaps(during) { return other }
  }

  none
}

pub const database = saved_state.Database<State>.new()

// Users sign in with an email address that they've shown is theirs. Their session is in a cookie.
pub const store_options: saved_state.Options = saved_state.Options {
  members: members.Options {
    token_transport: :cookie,
    names: :confirmed_emails,
    // An admin who leaves can then be removed by another.
    top_role: Role.admin.rank(),
  },
}
