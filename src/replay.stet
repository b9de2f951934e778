// Follows each student through a contest's history, to find what a correction has to know and the
// list no longer shows.
import server/private_rows { Private }
import ../share/moves { Move }
import ../share/past { Absent, Past }
import ../share/places { Entrant, Status }
import ../share/setup { Finisher, Identity, StudentName }
import ./access { Viewer }
import ./contest_rules
import ./history
import ./state { History, Rename, State }

// `listed` is the results as they stand.
pub fn find_past(db: State, viewer: Viewer, id: Str, listed: [Finisher]) -> Past {
  claim has_recorded_turns(result, id, db.history)

  former_names = history.former_names(db.history, id)
  var story = Replay {}
  for row in db.history.all().under(id) {
    invariant story.has_recorded_turns(id, db.history)

    event = row.value()
    prove every move in event.moves {
      not move.had_lost_turn or contest_rules.records_lost_turn(db.history, id, move.school)
    }

    moved = event.moves.map(move => {
      name = history.former_name(former_names, row.key().1, move)
        else (db.students.get((id, move.id)) else panic("the history's students keep their names"))
      (copy move, Finisher { ..as_finisher(viewer, move.id, name), school: move.school })
    })

    // A student leaves under their old name, and any other move is made under their new one.
    for (move, finisher) in moved {
      invariant story.has_recorded_turns(id, db.history)

      if move.now is none { story.leave(finisher, move) }
    }

    for Rename { id: row_id, was, now } in event.renames {
      story.rename(as_finisher(viewer, row_id, was), as_finisher(viewer, row_id, now))
    }

    for (move, finisher) in moved {
      invariant story.has_recorded_turns(id, db.history)

      if move.now is some(status) { story.change_status(finisher, move.was, status) }
    }
  }

  early = listed.filter(it => access.early_answer(db, viewer, id, it.id) is not none)
  Past { ..story.finish(listed), early_ids: Set.of(early.map(it => it.id)) }
}

// Whether each lost turn is one that the server's rules can find in the history too.
pub spec fn has_recorded_turns(past: Past, id: Str, events: History) -> Bool {
  every identity, left in past.absent {
    left.lost_turn_rank is none or contest_rules.records_lost_turn(events, id, identity.0)
  }
}

fn as_finisher(viewer: Viewer, id: Int, stored: Private<StudentName>) -> Finisher {
  name = access.read_name(viewer, stored) else panic("a coordinator can read every name")
  Finisher { id, name, school: stored.owner }
}

data Student {
  entrant: Entrant,
  is_reoffered: Bool = false,
  // The rank that they last left with, if they had lost their turn.
  lost_turn_rank: Int? = none,
  // The names that they've given up since their first answer.
  answered_as: List<StudentName> = [],
  // Where all their old names are in `Replay.former`.
  former_at: List<Size> = [],
}

// The history doesn't say when a row with no answer was added. So a row is matched to its student
// when it's first mentioned.
type Replay {
  listed: Map<Int, Student> = Map(),  // by their row's id
  absent: Map<Identity, (StudentName, Student)> = Map(),
  removed_rows: Set<Int> = Set(),
  former: List<Finisher> = [],
}

spec fn Replay.has_recorded_turns(self, id: Str, events: History) -> Bool {
  every identity, left in @absent {
    left.1.lost_turn_rank is none or contest_rules.records_lost_turn(events, id, identity.0)
  }
}

fn Replay.student(edit self, row: Finisher) -> edit Student {
  if not @listed.has(row.id) {
    var found = @absent.swap_remove(row.identity())?.1
      else Student { entrant: Entrant { id: row.id, school: row.school } }
    found.entrant.id = row.id
    for at in found.former_at { @former[at].id = row.id }
    @listed[row.id] = found
  }

  @listed.get(row.id) else panic("it was just added")
}

fn Replay.change_status(edit self, row: Finisher, was: Status, now: Status) {
  edit student = @student(row)
  student.entrant.status = now
  if was is :declined | :lapsed {
    (student.entrant.has_rejoined, student.is_reoffered) = (true, false)
  }

  if now is :offered { student.is_reoffered = student.entrant.has_rejoined }
}

fn Replay.give_up_name(edit self, row: Finisher) {
  at = @former.size
  @student(row).former_at.push(at)
  @former.push(row)
}

fn Replay.leave(edit self, row: Finisher, move: Move) {
  @give_up_name(row)
  var student = copy @student(row)
  student.entrant.status = if move.was is :declined | :lapsed { move.was } else { :waiting }
  student.lost_turn_rank = if move.had_lost_turn { move.rank } else { none }
  _ = @listed.swap_remove(row.id)
  _ = @removed_rows.add(row.id)
  @absent[row.identity()] = (row.name, student)
}

fn Replay.rename(edit self, was: Finisher, now: Finisher) {
  // The student who had this row has left it, so `now` has just been entered.
  if @removed_rows.has(was.id) and not @listed.has(was.id) {
    _ = @student(now)
    return
  }

  edit student = @student(was)
  if student.entrant.has_answer() { student.answered_as.push(was.name) }
  _ = @absent.swap_remove(now.identity())
  @give_up_name(was)
}

fn Replay.finish(edit self, listed: [Finisher]) -> Past {
  claim every identity, left in result.absent {
    (old @absent).get(identity) is some((_, was)) and was.lost_turn_rank == left.lost_turn_rank
  }

  var past = Past {}
  for row in listed {
    invariant every identity, left in @absent { (old @absent).get(identity) == left }

    if @student(row).is_reoffered { _ = past.reoffered.add(row.listing()) }
  }

  for identity, (name, student) in @absent {
    Student { entrant, answered_as, is_reoffered, lost_turn_rank, .. } = student
    past.absent[identity] = Absent { name, entrant, answered_as, is_reoffered, lost_turn_rank }
  }

  Past { ..past, former: @former }
}
