// The district's schools, which coordinators keep.
import calls { Edit, Seen }
import unicode
import server/backend { Staff, Tx }
import ../share/spelling
import ./state { State }

pub type SchoolName = state.SchoolName
pub data School { key id: Text, name: SchoolName }

// In the order of their names.
export query list(_: Staff, db: State) -> List<School> {
  db.schools.all_by(it => it.name).map(row => School { id: row.key(), name: row.value().name })
}

export mutation add(_: Staff, edit db: State, edit tx: Tx, name: SchoolName) -> Text {
  id = tx.new_id()
  put(edit db, id, name)
  id
}

export mutation rename(_: Staff, edit db: State, id: Text, name: Edit<SchoolName>) -> SchoolName {
  put(edit db, id, name.over(find(db, id).name))
  find(db, id).name
}

export mutation remove(_: Staff, edit db: State, seen: Seen<School>) {
  school = find(db, seen.value.id)
  seen.check_unchanged(school)
  if db.contests.count_by(it => it.school, school.id) > 0 {
    fail calls.invalid("{school.name} has students in a contest, so it can't be removed.")
  }

  if db.coaches.count_by(it => it.school, school.id) > 0 {
    fail calls.invalid("{school.name} still has a coach. Take them off it first.")
  }

  db.schools.remove(school.id)
}

pub fn find(db: State, id: Str) -> School {
  saved = db.schools.get(id) else fail calls.not_found("That school has been removed.")
  School { id, name: saved.name }
}

// Each school's name, by its id.
pub fn names(db: State) -> Map<Text, Text> {
  Map.of(db.schools.all().to_list(), ((id, school)) => (copy id, Text(school.name)))
}

fn put(edit db: State, id: Str, name: SchoolName) {
  wanted = spelling.name_key(name)
  for other_id, other_name in names(db) {
    if other_id != id and spelling.name_key(other_name) == wanted {
      fail calls.invalid("{other_name} is already on the list.", field: "name")
    }
  }

  db.schools.put(id, state.School { name: unicode.trim(name) })
}
