// Who may see and do what. Queries and mutations get their rows from these functions, and don't
// test the user themselves. An export that takes `Staff` is only for coordinators.
import calls
import server/backend { User }
import ./roles { Role }
import ./state { State, Street }

pub fn is_coordinator(user: User) -> Bool { user.role >= Role.coordinator.rank() }

// Everyone who is signed in may see every street.
pub fn street(db: State, id: Str) -> Street {
  db.streets.get(id) else fail calls.not_found("That street isn't on the list any more.")
}
