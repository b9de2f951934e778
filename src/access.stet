// Who may see and do what. An export that takes `Staff` is for coordinators, who see everything.
// Every other export gets its rows from these functions, and doesn't test the user itself.
import calls
import server/backend { Staff, Tx, User }
import server/private_rows { Private }
import ../share/early_answers { EarlyAnswer }
import ../share/setup { StudentName }
import ./roles { Role }
import ./state { Contest, Stage, State }

pub fn is_coordinator(rank: Int) -> Bool { rank >= Role.coordinator.rank() }

// Only this module can make one, so a query can't ask as someone else.
pub check Viewer { pub readonly is_coordinator: Bool, pub readonly school_id: Text? }

pub fn viewer(db: State, user: User) -> Viewer {
  Viewer { is_coordinator: is_coordinator(user.role), school_id: db.coaches.get(user.id) }
}

pub fn coordinator(_: Staff) -> Viewer { Viewer { is_coordinator: true, school_id: none } }

pub fn Viewer.coaches(self, school_id: Str) -> Bool { @school_id == school_id }

fn Viewer.may_see(self, stage: Stage) -> Bool {
  @is_coordinator or (@school_id is not none and stage is not :draft)
}

// Newest first.
pub fn contest_ids(db: State, asker: Viewer) -> List<Text> {
  var ids = List<Text>()
  for row in db.contests.all().reversed() {
    if asker.may_see(row.value().stage) { ids.push(row.key()) }
  }

  ids
}

// A contest that's hidden gets the same answer as one that doesn't exist.
pub fn contest(db: State, asker: Viewer, id: Str) -> Contest {
  claim if succeeds and not asker.is_coordinator {
    asker.school_id is not none and result.stage is not :draft
  }

  if db.contests.get(id) is some(found) and asker.may_see(found.stage) { return found }
  fail calls.not_found("That contest can't be found.")
}

// Gives none for another school's student.
pub fn student_name(db: State, asker: Viewer, contest_id: Str, id: Int) -> StudentName? {
  claim if result is not none and not asker.is_coordinator {
    db.students.row((contest_id, id)) is some(row) and asker.school_id == row.owner
  }

  read_name(asker, try db.students.get((contest_id, id)))
}

pub fn read_name(asker: Viewer, stored: Private<StudentName>) -> StudentName? {
  claim (result is not none) == (asker.is_coordinator or asker.school_id == stored.owner)

  if not asker.is_coordinator and asker.school_id != stored.owner { return none }
  copy stored.read(private_rows.read_as(stored.owner))
}

// Gives none for another school's student, as it does if there isn't one.
pub fn early_answer(db: State, asker: Viewer, contest_id: Str, id: Int) -> EarlyAnswer? {
  given = try db.early_answers.get((contest_id, id))
  if asker.is_coordinator or asker.coaches(given.school) { given.answer } else { none }
}

// A coordinator gets no exception, unless they coach that school too.
pub fn check_may_answer(db: State, tx: Tx, school_id: Str) {
  claim succeeds == (db.coaches.row(tx.user_id) == school_id)

  if db.coaches.get(tx.user_id) != school_id {
    fail calls.forbidden("Only a coach of this student's school can answer for them.")
  }
}
