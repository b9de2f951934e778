// The record of what has happened to each contest since its offers were sent.
import server/backend { Tx, User }
import server/private_rows { Private }
import ../share/moves { Move }
import ../share/places { Entrant }
import ../share/setup { StudentName }
import ./access { Viewer }
import ./account
import ./news_mail { EarlyNews }
import ./state {
  Action, Contest, Deadlines, EarlyAnswers, Event, GivenEarly, History, Rename, State,
}

// Every change to a saved contest goes through here, so that it's recorded, each new offer gets
// a deadline, no early answer outlasts its use, and the coaches are told.
pub fn save(
  edit db: State,
  edit tx: Tx,
  id: Str,
  contest: Contest,
  action: Action,
  renames: List<Rename> = [],
) {
  if contest.stage is not :draft {
    shown = as_coaches_saw_it(db, id)
    due = tx.now + 24h * contest.details.days_to_answer
    set_deadlines(edit db.deadlines, id, shown, contest.list.entrants, due)
    ended = end_early_answers(edit db.early_answers, id, shown, contest)
    moved = with_lost_turns(moves.between(shown, contest.list.entrants), db.contests.get(id))
    event = Event { at: tx.now, by: tx.user_id, action, moves: moved, renames }
    news_mail.tell_schools(
      db,
      edit tx,
      id,
      schools_to_tell(contest, action, moved),
      schools_of_renamed(contest, renames),
      early_news(db.early_answers, id, event, ended),
      is_announcement: action is :sent,
    )
    record(edit db.history, id, event, contest.list.entrants, ended)
  }

  db.contests.put(id, contest)
}

// The history doesn't have the order of the line, so this can't be worked out once they've left.
fn with_lost_turns(take moved: List<Move>, before: Contest?) -> List<Move> {
  if before is some(was) and moved.any(it => it.now is none) {
    is_overtaken = places.find_overtaken(was.list.entrants, was.list.limits)
    for edit move in moved {
      move.had_lost_turn = move.now is none and is_overtaken[move.rank - 1]
    }
  }

  moved
}

fn set_deadlines(
  edit deadlines: Deadlines,
  id: Str,
  before: [Entrant],
  after: [Entrant],
  due: Moment,
) {
  proved require places.has_unique_ids(before) and places.has_unique_ids(after)
  claim every key: (Text, Int) {
    key.0 == id or deadlines.row(key) == (old deadlines).row(key)
  }

  claim every offer in after {
    if offer.status is :offered {
      deadlines.row((id, offer.id))
        == if before.has(offer) { (old deadlines).row((id, offer.id)) } else { some(due) }
    }
  }

  for offer in before {
    invariant every kept in after {
      if before.has(kept) {
        deadlines.row((id, kept.id)) == (old deadlines).row((id, kept.id))
      }
    }

    if offer.status is :offered and not after.has(offer) { deadlines.remove((id, offer.id)) }
  }

  for at, offer in after {
    invariant every kept in after {
      if before.has(kept) {
        deadlines.row((id, kept.id)) == (old deadlines).row((id, kept.id))
      }
    }

    invariant every i in 0..at {
      if after[i].status is :offered and not before.has(after[i]) {
        deadlines.row((id, after[i].id)) == due
      }
    }

    if offer.status is :offered and not before.has(offer) { deadlines.put((id, offer.id), due) }
  }
}

// An early answer ends when its student answers an offer or leaves its school's results, or when
// the list is made final. Gives those that end, by their students' ids.
fn end_early_answers(
  edit early_answers: EarlyAnswers,
  id: Str,
  before: [Entrant],
  after: Contest,
) -> Map<Int, GivenEarly> {
  claim every key: (Text, Int) {
    was = (old early_answers).row(key)
    ends = was is some(given)
      and key.0 == id
      and before.any(it => it.id == key.1)
      and not stands(given, key.1, after)
    early_answers.row(key) == if ends { none } else { was }
  }

  var ended = Map<Int, GivenEarly>()
  for entrant in before {
    given = early_answers.get((id, entrant.id)) else continue
    if stands(given, entrant.id, after) { continue }
    early_answers.remove((id, entrant.id))
    ended[entrant.id] = given
  }

  ended
}

fn stands(given: GivenEarly, student_id: Int, contest: Contest) -> Bool {
  contest.stage is :open and contest.list.entrants.any(it => {
    it.id == student_id and it.school == given.school and it.status is :waiting | :offered
  })
}

// Each early answer that a change used gets an event of its own, under the coach who gave it.
fn record(
  edit history: History,
  id: Str,
  event: Event,
  entrants: [Entrant],
  ended: Map<Int, GivenEarly>,
) {
  claim every key: (Text, Int) {
    (old history).row(key) is none or history.row(key) == (old history).row(key)
  }

  claim history.row((id, (old history).count_under(id))) is some(saved)
    and saved.by == event.by
    and saved.at == event.at
    and saved.renames == event.renames

  is_step = event.action is :answered | :passed_on | :applied_early
  parts: List<List<Move>> = if is_step {
    moves.split_by_answer(event.moves, entrants)
  } else {
    [event.moves]
  }

  first = history.count_under(id)
  applied = if event.action is :applied_early { copy ended.get(parts[0][0].id) } else { none }
  history.insert((id, first), Event { ..event, moves: parts[0], early: applied })
  for at in 1..parts.size {
    early =
      ended.get(parts[at][0].id) else panic("only an early answer answers for a waiting student")
    history.insert((id, first + at), Event {
      at: event.at,
      by: early.by,
      action: :used_early,
      moves: parts[at],
      early,
    })
  }
}

fn schools_to_tell(contest: Contest, action: Action, moved: [Move]) -> List<Text> {
  if action is :sent { return contest.list.entrants.map(it => copy it.school) }
  moved.filter(news_mail.is_news).map(it => copy it.school)
}

// Only for students who have accepted.
fn schools_of_renamed(contest: Contest, renames: [Rename]) -> List<Text> {
  contest.list.entrants
    .filter(entrant => entrant.status is :accepted and renames.any(it => it.id == entrant.id))
    .map(it => copy it.school)
}

// By each school's id. `standing` has the early answers that are left after the event.
fn early_news(
  standing: EarlyAnswers,
  id: Str,
  event: Event,
  ended: Map<Int, GivenEarly>,
) -> Map<Text, EarlyNews> {
  var by_school = Map<Text, EarlyNews>()
  for move in event.moves {
    given = ended.get(move.id) else continue

    // A coach's own answer to an offer replaces the early one, and doesn't use it.
    if move.school != given.school or (event.action is :answered and move.was is :offered) {
      continue
    }

    edit news = by_school.get_or_insert(given.school, EarlyNews { school: given.school })
    if move.now is none {
      news.dropped += 1
    } else if given.answer is :yes {
      news.accepted += 1
    } else {
      news.declined += 1
    }
  }

  for rename in event.renames {
    given = standing.get((id, rename.id)) else continue
    by_school.get_or_insert(given.school, EarlyNews { school: given.school }).renamed += 1
  }

  by_school
}

// A draft's offers haven't been made yet.
fn as_coaches_saw_it(db: State, id: Str) -> List<Entrant> {
  saved = db.contests.get(id) else return []
  if saved.stage is :draft { [] } else { saved.list.entrants }
}

// `name` is what the student was called at the time, and is none for another school's student.
pub data NamedMove { move: Move, name: Text?, school: Text }
pub data NewName { was: Text, now: Text }

// Who gave an early answer, by name, and when.
pub data EarlyGiving { by: Text, at: Moment }

pub data Entry {
  key number: Int,
  at: Moment,
  by: Text,
  action: Action,
  moves: List<NamedMove>,
  renames: List<NewName>,
  early: EarlyGiving?,
}

// `next` is what to pass as `before` for the following page, if there is one.
pub data Page { entries: List<Entry>, next: Text? }

const page_size = 30

// Newest first.
export query page(user: User, db: State, id: Text, before: Text) -> Page {
  viewer = access.viewer(db, user)
  _ = access.contest(db, viewer, id)
  found = db.history.all()
    .under(id)
    .reversed()
    .page(before, page_size, (key, event) => (key.1, copy event))
  former = former_names(db.history, id)
  entries = found.items.map(((number, event)) => entry(db, viewer, id, number, event, former))
  Page { entries, next: found.next }
}

// The ids of the rows whose latest move put them back in line. A student who has been entered again
// since isn't among them, because only their name says who they were.
pub fn back_in_line(history: History, id: Str, entrants: [Entrant]) -> Set<Int> {
  var ids = Set<Int>()
  if not entrants.any(it => it.status is :waiting and it.has_rejoined) { return ids }
  for event in history.all().under(id) {
    for move in event.value().moves {
      is_put_back = move.was is :declined | :lapsed and move.now == :waiting
      _ = if is_put_back { ids.add(move.id) } else { ids.swap_remove(move.id) }
    }
  }

  ids
}

// A name that a row had, until the event with that number.
pub data FormerName { name: Private<StudentName>, until: Int }

// By each student's id, oldest first.
pub type FormerNames = Map<Int, List<FormerName>>

pub fn former_names(history: History, id: Str) -> FormerNames {
  var found: FormerNames = Map()
  for event in history.all().under(id) {
    for rename in event.value().renames {
      found.get_or_insert(rename.id, []).push(FormerName { name: rename.was, until: event.key().1 })
    }
  }

  found
}

// Gives none if the row still has the name that it had in this move.
pub fn former_name(former: FormerNames, number: Int, move: Move) -> Private<StudentName>? {
  // A student who is taken out leaves under the name that they had before the change.
  first = if move.now is none { number } else { number + 1 }
  copy (try former.get(move.id)).first_where(it => it.until >= first)?.name
}

// An old name could give away a current one, so the viewer has to be allowed to read both.
fn name_then(viewer: Viewer, current: StudentName?, former: Private<StudentName>?) -> Text? {
  name = try current
  if former is some(was) { access.read_name(viewer, was) } else { name }
}

fn entry(
  db: State,
  viewer: Viewer,
  id: Str,
  number: Int,
  event: Event,
  former: FormerNames,
) -> Entry {
  Entry {
    number,
    at: event.at,
    by: account.name_of(db, event.by),
    action: event.action,
    moves: event.moves.map(move => NamedMove {
      move,
      name: name_then(
        viewer,
        access.student_name(db, viewer, id, move.id),
        former_name(former, number, move),
      ),
      school: db.schools.get(move.school)?.name else "a former school",
    }),
    renames: event.renames.filter_map(rename => new_name(viewer, rename)),
    early: event.early.map(it => EarlyGiving { by: account.name_of(db, it.by), at: it.at }),
  }
}

// Only someone who may read both names is told, since even whether they differ is private.
fn new_name(viewer: Viewer, rename: Rename) -> NewName? {
  claim if result is not none and not viewer.is_coordinator {
    viewer.school_id == rename.was.owner and viewer.school_id == rename.now.owner
  }

  (was, now) = (try access.read_name(viewer, rename.was), try access.read_name(viewer, rename.now))
  if was == now { none } else { NewName { was, now } }
}
