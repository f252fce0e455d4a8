// Which street each person lives on.
import calls { Edit }
import server/backend { Staff, Tx, User }
import ./access
import ./state { State }
import ./streets { Street }

pub fn street_of(db: State, user_id: Str) -> Street? {
  id = try db.homes.get(user_id)
  Street { id, name: access.street(db, id).name }
}

export query mine(user: User, db: State) -> Street? { street_of(db, user.id) }

export mutation choose(_user: User, edit db: State, edit tx: Tx, street_id: Text) {
  claim if succeeds { db.homes.row(old tx.user_id) == street_id }

  access.check_may_choose(db, tx.user_id, street_id)
  _ = access.street(db, street_id)
  db.homes.put(tx.user_id, street_id)
}

// Someone who is moved to no street can choose one again.
export mutation move(_staff: Staff, edit db: State, person_id: Text, change: Edit<Text?>) -> Text? {
  if not db.names.has(person_id) { fail calls.not_found("That person has no account any more.") }
  street_id = change.over(db.homes.get(person_id))
  if street_id is some(id) {
    _ = access.street(db, id)
    db.homes.put(person_id, id)
  } else {
    db.homes.remove(person_id)
  }

  street_id
}
