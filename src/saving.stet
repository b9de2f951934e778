// The one way that a change to a contest is saved, with all that has to follow from it.
import server/backend { Tx }
import ../share/moves
import ../share/places { Entrant, Limits }
import ../share/qualifying { QualifyingList }
import ./history
import ./news_mail
import ./state { Action, Contest, Deadlines, EarlyAnswers, Event, GivenEarly, Rename, State }

// Once the offers are sent, this also gives each new offer a deadline, ends the early answers that
// are no longer needed, tells the coaches, and records the change in the history.
pub fn save_contest(
  edit db: State,
  edit tx: Tx,
  id: Str,
  contest: Contest,
  action: Action,
  renames: List<Rename> = [],
) {
  if contest.stage is not :draft {
    shown = as_coaches_saw_it(db, id, contest.list.limits)
    due = tx.now + 24h * contest.details.days_to_answer
    set_deadlines(edit db.deadlines, id, shown.entrants, contest.list.entrants, due)
    ended = end_early_answers(edit db.early_answers, id, shown.entrants, contest)
    moved = moves.between(shown.entrants, contest.list.entrants, shown.limits)
    event = Event { at: tx.now, by: tx.user_id, action, moves: moved, renames }
    news_mail.tell_coaches(db, edit tx, id, contest.list.entrants, event, ended)
    history.record(edit db.history, id, event, contest.list.entrants, ended)
  }

  db.contests.put(id, contest)
}

// A draft's offers haven't been made yet, so they saw nobody.
fn as_coaches_saw_it(db: State, id: Str, limits: Limits) -> QualifyingList {
  if db.contests.get(id) is some(saved) and saved.stage is not :draft { return saved.list }
  qualifying.empty(limits)
}

fn set_deadlines(
  edit deadlines: Deadlines,
  id: Str,
  before: [Entrant],
  after: [Entrant],
  due: Moment,
) {
  proved require places.has_unique_ids(before) and places.has_unique_ids(after)
  claim every key: (Text, Int) {
    key.0 == id or deadlines.row(key) == (old deadlines).row(key)
  }

  claim every offer in after {
    if offer.status is :offered {
      deadlines.row((id, offer.id))
        == if before.has(offer) { (old deadlines).row((id, offer.id)) } else { some(due) }
    }
  }

  for offer in before {
    invariant every kept in after {
      if before.has(kept) {
        deadlines.row((id, kept.id)) == (old deadlines).row((id, kept.id))
      }
    }

    if offer.status is :offered and not after.has(offer) { deadlines.remove((id, offer.id)) }
  }

  for at, offer in after {
    invariant every kept in after {
      if before.has(kept) {
        deadlines.row((id, kept.id)) == (old deadlines).row((id, kept.id))
      }
    }

    invariant every i in 0..at {
      if after[i].status is :offered and not before.has(after[i]) {
        deadlines.row((id, after[i].id)) == due
      }
    }

    if offer.status is :offered and not before.has(offer) { deadlines.put((id, offer.id), due) }
  }
}

// An early answer ends when its student answers an offer or leaves its school's results, or when
// the list is made final. Gives those that end, by their students' ids.
fn end_early_answers(
  edit early_answers: EarlyAnswers,
  id: Str,
  before: [Entrant],
  after: Contest,
) -> Map<Int, GivenEarly> {
  claim every key: (Text, Int) {
    was = (old early_answers).row(key)
    ends = was is some(given)
      and key.0 == id
      and before.any(it => it.id == key.1)
      and not stands(given, key.1, after)
    early_answers.row(key) == if ends { none } else { was }
  }

  var ended = Map<Int, GivenEarly>()
  for entrant in before {
    given = early_answers.get((id, entrant.id)) else continue
    if stands(given, entrant.id, after) { continue }
    early_answers.remove((id, entrant.id))
    ended[entrant.id] = given
  }

  ended
}

fn stands(given: GivenEarly, student_id: Int, contest: Contest) -> Bool {
  contest.stage is :open and contest.list.entrants.any(it => {
    it.id == student_id and it.school == given.school and it.status is :waiting | :offered
  })
}
