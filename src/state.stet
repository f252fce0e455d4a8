// What the server saves. Rows are held in memory, and each change is synced to a log on disk before
// the reply is sent. rules.stet has the rules that every change has to pass.
part rules

import unicode
import server/members
import server/private_rows { Private }
import server/saved_state
import server/store
import ../share/outage { Power }
import ./roles { Role }

// A form shows the message that follows each `where`.
pub type UserName = Text
  where not it.is_blank() and it.char_count() <= 100, "Enter a name of up to 100 characters."

pub type StreetName = Text
  where not it.is_blank() and it.char_count() <= 60, "Enter a name of up to 60 characters."

pub type Note = Text where it.char_count() <= 300, "Keep this to 300 characters."

// Times are shown to the minute, so hidden seconds would make lengths seem not to add up.
pub type Minute = Moment where it.micros() % 60_000_000 == 0, "Give the time to the minute."

pub data Street { name: StreetName }

pub data StreetIndexes { name: store.Index<Text> }

pub StreetIndexes is store.Indexes<Text, Street> {
  fn add_keys(edit self, _id: Text, street: Street) {
    @name.add_unique(unicode.name_key(street.name))
  }
}

pub data HomeIndexes { street: store.Index<Text> }

pub HomeIndexes is store.Indexes<Text, Text> {
  fn add_keys(edit self, _user_id: Text, street_id: Text) { @street.add(street_id) }
}

// `at` is when its author noticed the power, and `sent_at` is when they said so.
pub data Report { author_id: Text, at: Minute, power: Power, note: Note, sent_at: Moment }

pub data ReportIndexes { street: store.Index<Text>, time: store.Index<Moment> }

pub ReportIndexes is store.Indexes<Text, Private<Report>> {
  fn add_keys(edit self, _id: Text, stored: Private<Report>) {
    @street.add(stored.owner)
    @time.add(stored.read_for_index(@time).at)
  }
}

pub data SetAside { by_id: Text, reason: Note, at: Moment }

pub type State {
  // By user id. Show these to others, and not email addresses.
  pub names: store.Table<Text, UserName> = store.Table(),
  pub streets: store.Table<Text, Street, store.InMemory, StreetIndexes> = store.Table(),

  // The id of the street that each user lives on, once they've chosen it.
  pub homes: store.Table<Text, Text, store.InMemory, HomeIndexes> = store.Table(),

  // Reports show when people were at home, so they're private. Each one's owner is its street.
  pub reports: store.Table<Text, Private<Report>, store.InMemory, ReportIndexes> = store.Table(),

  // The reports that don't count, by their ids. These belong to the report's street too.
  pub set_asides: store.Table<Text, Private<SetAside>> = store.Table(),
}

pub State is store.Tables

pub fn State.is_street_used(self, id: Str) -> Bool {
  @homes.count_by(it => it.street, id) > 0 or @reports.count_by(it => it.street, id) > 0
}

pub const database = saved_state.Database<State>.new()

// Users sign in with an email address that they've shown is theirs. Their session is in a cookie.
pub const store_options: saved_state.Options = saved_state.Options {
  members: members.Options {
    token_transport: :cookie,
    names: :confirmed_emails,
    // An admin who leaves can then be removed by another.
    top_role: Role.admin.rank(),
  },
}
