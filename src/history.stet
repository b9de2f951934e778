// The record of what has happened to each contest since its offers were sent.
import server/backend { Tx, User }
import ../share/moves { Move }
import ../share/places { Entrant }
import ./access
import ./account
import ./news_mail
import ./state { Action, Contest, Event, State }

// Every change to a saved contest goes through here, so that it's recorded, each new offer gets
// a deadline, and the coaches are told.
pub fn save(edit db: State, edit tx: Tx, id: Str, contest: Contest, action: Action) {
  if contest.stage is not :draft {
    moved = moves.between(as_coaches_saw_it(db, id), contest.list.entrants)
    set_deadlines(edit db, id, moved, due: tx.now + 24h * contest.details.days_to_answer)
    news_mail.tell_schools(db, edit tx, id, schools_to_tell(contest, action, moved))
    event = Event { at: tx.now, by: tx.user_id, action, moves: moved }
    db.history.insert((id, db.history.count_under(id)), event)
  }

  db.contests.put(id, contest)
}

fn set_deadlines(edit db: State, id: Str, moved: [Move], due: Moment) {
  for move in moved {
    if move.now == :offered {
      db.deadlines.put((id, move.id), due)
    } else {
      db.deadlines.remove((id, move.id))
    }
  }
}

fn schools_to_tell(contest: Contest, action: Action, moved: [Move]) -> List<Text> {
  if action is :sent { return contest.list.entrants.map(it => copy it.school) }
  moved.filter(news_mail.is_news).map(it => copy it.school)
}

// A draft's offers haven't been made yet.
fn as_coaches_saw_it(db: State, id: Str) -> List<Entrant> {
  saved = db.contests.get(id) else return []
  if saved.stage is :draft { [] } else { saved.list.entrants }
}

// `name` is none for another school's student.
pub data NamedMove { move: Move, name: Text?, school: Text }
pub data Entry { key number: Int, at: Moment, by: Text, action: Action, moves: List<NamedMove> }

// `next` is what to pass as `before` for the following page, if there is one.
pub data Page { entries: List<Entry>, next: Text? }

const page_size = 30

// Newest first.
export query page(user: User, db: State, id: Text, before: Text) -> Page {
  viewer = access.viewer(db, user)
  _ = access.contest(db, viewer, id)
  found = db.history.all().under(id).reversed().page(before, page_size, (key, event) => Entry {
    number: key.1,
    at: event.at,
    by: account.name_of(db, event.by),
    action: event.action,
    moves: event.moves.map(move => NamedMove {
      move,
      name: access.student_name(db, viewer, id, move.id),
      school: db.schools.get(move.school)?.name else "a former school",
    }),
  })

  Page { entries: found.items, next: found.next }
}
