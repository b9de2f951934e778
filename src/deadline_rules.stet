// How offers and their deadlines agree, for `State.rules` and `State.invariants`. Each rule is
// about one contest, or one row of `deadlines`.
import ../share/places { Entrant }
import ./contest_rules
import ./state { Contest, Deadlines, State }

// Whether each offer that's out has a deadline. A proof starts from any rows at all, so this lets
// off an offer that already had none. A start tests every row, so there isn't one.
pub fn has_deadlines(
  id: Str,
  before: Contest?,
  after: Contest?,
  old_deadlines: Deadlines,
  deadlines: Deadlines,
) -> Bool {
  now = after else return true
  now.stage is :draft or now.list.entrants.all(entrant => {
    entrant.status is not :offered
      or deadlines.has((id, entrant.id))
      or (was_sent(before, entrant) and not old_deadlines.has((id, entrant.id)))
  })
}

pub fn gives_full_time(
  id: Str,
  before: Contest?,
  after: Contest?,
  deadlines: Deadlines,
  time: Moment,
) -> Bool {
  now = after else return true
  due = time + 24h * now.details.days_to_answer
  now.stage is :draft or now.list.entrants.all(entrant => {
    entrant.status is not :offered
      or was_sent(before, entrant)
      or deadlines.get((id, entrant.id)) == due
  })
}

// A student may also come back as passed on, which `contest_rules.returns_as_left` covers.
pub fn passes_on_overdue(
  id: Str,
  before: Contest?,
  after: Contest?,
  old_deadlines: Deadlines,
  is_coordinator: Bool,
  time: Moment,
) -> Bool {
  now = after else return true
  now.list.entrants.all(entrant => {
    entrant.status is not :lapsed
      or was_sent(before, entrant)
      or contest_rules.is_entered(before, entrant)
      or (is_coordinator
        and was_sent(before, Entrant { ..entrant, status: :offered })
        and old_deadlines.get((id, entrant.id)) is some(due)
        and due <= time)
  })
}

// The offer that's out to the student with this key, if there is one.
pub fn offer_for(db: State, key: (Text, Int)) -> Entrant? {
  claim if result is some(offer) {
    offer.id == key.1 and offer.status is :offered and was_sent(db.contests.row(key.0), offer)
  }

  claim if result is none
      and db.contests.row(key.0) is some(contest)
      and contest.stage is not :draft {
    every it in contest.list.entrants { it.id != key.1 or it.status is not :offered }
  }

  try db.contests.read(key.0, contest => {
    if contest.stage is :draft { return none }
    copy contest.list.entrants.first_where(it => it.id == key.1 and it.status is :offered)
  })
}

// A draft's offers haven't been made yet.
fn was_sent(contest: Contest?, entrant: Entrant) -> Bool {
  contest is some(it) and it.stage is not :draft and it.list.entrants.has(entrant)
}
