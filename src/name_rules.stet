// How a contest's list and its students' names agree, for `State.rules` and `State.invariants`.
// None of these looks inside a name.
import ../share/places { Entrant }
import ./state { Contest, Rename, State, Students }

// Whether each student has a name that's filed under their school. A proof starts from any rows at
// all, so this lets off one that was misfiled before. A start tests every row, so there isn't one.
pub fn files_names(
  id: Str,
  before: Contest?,
  after: Contest?,
  old_students: Students,
  students: Students,
) -> Bool {
  now = after else return true
  now.list.entrants.all(entrant => {
    is_filed(students, id, entrant)
      or (before is some(was)
        and was.list.entrants.any(it => it.id == entrant.id and it.school == entrant.school)
        and not is_filed(old_students, id, entrant))
  })
}

// Whether the student with this key, if there is one, has a name that's filed under their school.
pub fn files_name(db: State, key: (Text, Int)) -> Bool {
  db.contests.read(key.0, contest => {
    contest.list.entrants.all(it => it.id != key.1 or is_filed(db.students, key.0, it))
  }) else true
}

// Whether the name with this key is new, is in a draft, or has its change in the history.
pub fn records_rename(before: State, after: State, key: (Text, Int)) -> Bool {
  was = before.students.get(key) else return true
  if before.contests.read(key.0, it => it.stage) is none | some(:draft) { return true }
  now = after.students.get(key) else return false
  next_event = (key.0, before.history.count_under(key.0))
  after.history.read(next_event, it => it.renames.has(Rename { id: key.1, was, now })) == true
}

fn is_filed(students: Students, id: Str, entrant: Entrant) -> Bool {
  students.get((id, entrant.id)) is some(name) and name.owner == entrant.school
}
