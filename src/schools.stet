// The district's schools, which coordinators keep.
import calls
import unicode
import server/backend { Staff, Tx }
import ./state { State }

pub type SchoolName = state.SchoolName
pub data School { key id: Text, name: SchoolName }

// In the order of their names.
export query list(_: Staff, db: State) -> List<School> {
  db.schools.all_by(it => it.name).map(row => School { id: row.key(), name: row.value().name })
}

export mutation add(_: Staff, edit db: State, edit tx: Tx, name: SchoolName) -> Text {
  id = tx.new_id()
  put(edit db, id, name)
  id
}

fn put(edit db: State, id: Str, name: SchoolName) {
  if db.schools.find(it => it.name, unicode.name_key(name)) is some((other_id, other))
      and other_id != id {
    fail calls.invalid("{other.name} is already on the list.", field: "name")
  }

  db.schools.put(id, state.School { name: unicode.trim(name) })
}
