// The record of what has happened to each contest since its offers were sent.
import server/backend { User }
import server/private_rows { Private }
import ../share/moves { Move }
import ../share/places { Entrant }
import ../share/setup { StudentName }
import ./access { Viewer }
import ./account
import ./state { Action, Event, GivenEarly, History, Rename, State }

// Each early answer that a change used gets an event of its own, under the coach who gave it.
// `entrants` is the list after the change, and `ended` has the early answers that it ended.
pub fn record(
  edit history: History,
  id: Str,
  event: Event,
  entrants: [Entrant],
  ended: Map<Int, GivenEarly>,
) {
  claim every key: (Text, Int) {
    (old history).row(key) is none or history.row(key) == (old history).row(key)
  }

  claim history.row((id, (old history).count_under(id))) is some(saved)
    and saved.by == event.by
    and saved.at == event.at
    and saved.renames == event.renames

  is_step = event.action is :answered | :passed_on | :applied_early
  parts: List<List<Move>> = if is_step {
    moves.split_by_answer(event.moves, entrants)
  } else {
    [event.moves]
  }

  first = history.count_under(id)
  applied = if event.action is :applied_early { copy ended.get(parts[0][0].id) } else { none }
  history.insert((id, first), Event { ..event, moves: parts[0], early: applied })
  for at in 1..parts.size {
    early =
      ended.get(parts[at][0].id) else panic("only an early answer answers for a waiting student")
    history.insert((id, first + at), Event {
      at: event.at,
      by: early.by,
      action: :used_early,
      moves: parts[at],
      early,
    })
  }
}

// `name` is what the student was called at the time, and is none for another school's student.
pub data NamedMove { move: Move, name: Text?, school: Text }
pub data NewName { was: Text, now: Text }

// Who gave an early answer, by name, and when.
pub data EarlyGiving { by: Text, at: Moment }

pub data Entry {
  key number: Int,
  at: Moment,
  by: Text,
  action: Action,
  moves: List<NamedMove>,
  renames: List<NewName>,
  early: EarlyGiving?,
}

// `next` is what to pass as `before` for the following page, if there is one.
pub data Page { entries: List<Entry>, next: Text? }

const page_size = 30

// Newest first.
export query page(user: User, db: State, id: Text, before: Text) -> Page {
  viewer = access.viewer(db, user)
  _ = access.contest(db, viewer, id)
  found = db.history.all()
    .under(id)
    .reversed()
    .page(before, page_size, (key, event) => (key.1, copy event))
  former = former_names(db.history, id)
  entries = found.items.map(((number, event)) => entry(db, viewer, id, number, event, former))
  Page { entries, next: found.next }
}

// The ids of the rows whose latest move put them back in line. This leaves out a student who is
// back in line and has been entered again since, because only their name says who they were.
pub fn rows_put_back(history: History, id: Str, entrants: [Entrant]) -> Set<Int> {
  var ids = Set<Int>()
  if not entrants.any(it => it.status is :waiting and it.has_rejoined) { return ids }
  for event in history.all().under(id) {
    for move in event.value().moves {
      is_put_back = move.was is :declined | :lapsed and move.now == :waiting
      _ = if is_put_back { ids.add(move.id) } else { ids.swap_remove(move.id) }
    }
  }

  ids
}

// A name that a row had, until the event with that number.
pub data FormerName { name: Private<StudentName>, until: Int }

// By each student's id, oldest first.
pub type FormerNames = Map<Int, List<FormerName>>

pub fn former_names(history: History, id: Str) -> FormerNames {
  var found: FormerNames = Map()
  for event in history.all().under(id) {
    for rename in event.value().renames {
      found.get_or_insert(rename.id, []).push(FormerName { name: rename.was, until: event.key().1 })
    }
  }

  found
}

// Gives none if the row still has the name that it had in this move.
pub fn former_name(former: FormerNames, number: Int, move: Move) -> Private<StudentName>? {
  // A student who is taken out leaves under the name that they had before the change.
  first = if move.now is none { number } else { number + 1 }
  copy (try former.get(move.id)).first_where(it => it.until >= first)?.name
}

// An old name could give away a current one, so the viewer has to be allowed to read both.
fn name_then(viewer: Viewer, current: StudentName?, former: Private<StudentName>?) -> Text? {
  name = try current
  if former is some(was) { access.read_name(viewer, was) } else { name }
}

fn entry(
  db: State,
  viewer: Viewer,
  id: Str,
  number: Int,
  event: Event,
  former: FormerNames,
) -> Entry {
  Entry {
    number,
    at: event.at,
    by: account.name_of(db, event.by),
    action: event.action,
    moves: event.moves.map(move => NamedMove {
      move,
      name: name_then(
        viewer,
        access.student_name(db, viewer, id, move.id),
        former_name(former, number, move),
      ),
      school: db.schools.get(move.school)?.name else "a former school",
    }),
    renames: event.renames.filter_map(rename => new_name(viewer, rename)),
    early: event.early.map(it => EarlyGiving { by: account.name_of(db, it.by), at: it.at }),
  }
}

// Only someone who may read both names is told, since even whether they differ is private.
fn new_name(viewer: Viewer, rename: Rename) -> NewName? {
  claim if result is not none and not viewer.is_coordinator {
    viewer.school_id == rename.was.owner and viewer.school_id == rename.now.owner
  }

  (was, now) = (try access.read_name(viewer, rename.was), try access.read_name(viewer, rename.now))
  if was == now { none } else { NewName { was, now } }
}
