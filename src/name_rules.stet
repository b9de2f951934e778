// How a contest's list and its students' names agree, for `State.rules` and `State.invariants`.
// None of these looks inside a name.
import ../share/places { Entrant }
import ./state { Contest, State, Students }

// Whether each student has a name that's filed under their school. A proof starts from any rows at
// all, so this lets off one that was misfiled before. A start tests every row, so there isn't one.
pub fn files_names(id: Str, before: Contest?, after: Contest?, old_students: Students, students: Students) -> Bool {
  now = after else return true
  now.list.entrants.all(entrant => {
    is_filed(students, id, entrant)
      or (before is some(was)
        and was.list.entrants.any(it => it.id == entrant.id and it.school == entrant.school)
        and not is_filed(old_students, id, entrant))
  })
}

// Whether the student with this key, if there is one, has a name that's filed under their school.
pub fn files_name(db: State, key: (Text, Int)) -> Bool {
  db.contests.read(key.0, contest => {
    contest.list.entrants.all(it => it.id != key.1 or is_filed(db.students, key.0, it))
  }) else true
}

fn is_filed(students: Students, id: Str, entrant: Entrant) -> Bool {
  students.get((id, entrant.id)) is some(name) and name.owner == entrant.school
}
