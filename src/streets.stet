// The neighborhood's streets. Coordinators keep the list, so that one street's reports aren't split
// between two spellings of its name.
import calls { Edit, Seen }
import unicode
import server/backend { Staff, Tx, User }
import ./access
import ./state { State }

pub type StreetName = state.StreetName

pub data Street { key id: Text, name: StreetName }

// Gives the streets in the order of their names.
export query list(_user: User, db: State) -> List<Street> {
  claim succeeds and every street in result { db.streets.row(street.id)?.name == street.name }
  claim succeeds and every id: Text {
    if db.streets.row(id) is not none {
      any street in result { street.id == id }
    }
  }

  by_name = db.streets.all_by(it => it.name).to_list()
  by_name.map(((id, street)) => Street { id, name: street.name })
}

pub data Usage { street: Street, residents: Int, may_remove: Bool }

export query usage(staff: Staff, db: State) -> List<Usage> {
  list(User.of_staff(staff), db).map(street => Usage {
    street,
    residents: db.homes.count_by(it => it.street, street.id),
    may_remove: not db.is_street_used(street.id),
  })
}

export mutation add(_staff: Staff, edit db: State, edit tx: Tx, name: StreetName) -> Text {
  id = tx.new_id()
  db.streets.insert(id, state.Street { name: free_name(db, id, name) })
  id
}

export mutation rename(
  _staff: Staff,
  edit db: State,
  id: Text,
  change: Edit<StreetName>,
) -> StreetName {
  name = free_name(db, id, change.over(access.street(db, id).name))
  db.streets.put(id, state.Street { name })
  name
}

export mutation remove(_staff: Staff, edit db: State, seen: Seen<Street>) {
  id = seen.value.id
  name = access.street(db, id).name
  seen.check_unchanged(Street { id, name })
  if db.is_street_used(id) {
    fail calls.invalid("{name} has residents or reports, so it can't be removed.")
  }

  db.streets.remove(id)
}

// Trims a name for the street `id`, and refuses it if another street has it.
fn free_name(db: State, id: Str, typed: StreetName) -> StreetName {
  name = StreetName.of(unicode.trim(typed)) else fail calls.invalid("Enter the street's name.")
  wanted = as_read(name)
  for (other_id, other) in db.streets.all().to_list() {
    if other_id != id and as_read(other.name) == wanted {
      fail calls.invalid("{other.name} is already on the list.")
    }
  }

  name
}

// Leaves out what a reader wouldn't tell two names apart by: capitals, extra spaces and invisible
// marks. The index is less strict, so that a list which already has such a pair can still be
// opened.
fn as_read(name: Str) -> Text {
  visible = unicode.split_where(name, unicode.is_default_ignorable).join("")
  unicode.name_key(unicode.words(visible).join(" "))
}
