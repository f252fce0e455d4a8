// Who may see and do what. Queries and mutations get their rows from these functions, and don't
// test the user themselves. An export that takes `Staff` is only for coordinators.
import calls
import server/backend { User }
import server/private_rows { Private }
import ./roles { Role }
import ./state { Report, State, Street }

pub fn is_coordinator(user: User) -> Bool { user.role >= Role.coordinator.rank() }

// Everyone who is signed in may see every street.
pub fn street(db: State, id: Str) -> Street {
  db.streets.get(id) else fail calls.not_found("That street isn't on the list any more.")
}

pub fn check_lives_on(db: State, user_id: Str, street_id: Str) {
  if db.homes.get(user_id) != street_id {
    fail calls.forbidden("You can only report for the street that you live on.")
  }
}

// Whether the user may see who made each of a street's reports, and their notes.
pub fn may_read_street(db: State, user: User, street_id: Str) -> Bool {
  is_coordinator(user) or db.homes.get(user.id) == street_id
}

// Returns none if the user may not see who made this report. Someone who has moved can still see
// their own.
pub fn read_report(db: State, user: User, stored: Private<Report>) -> Report? {
  claim if result is some(report) {
    report.author_id == user.id
      or db.homes.row(user.id) == stored.owner
      or user.role >= Role.coordinator.rank()
  }

  saved = try stored.read(private_rows.read_as(stored.owner))
  if saved.author_id == user.id or may_read_street(db, user, stored.owner) { saved } else { none }
}
