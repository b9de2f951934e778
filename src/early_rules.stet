// How early answers are given, used and ended, for `State.rules` and `State.invariants`. Each rule
// is about one contest, or one row of `early_answers`.
import ../share/places { Entrant, Limits, Status }
import ./contest_rules
import ./state { Contest, Deadlines, EarlyAnswers, GivenEarly, State }

// The status of the student with this key, if they're at that school in an open list.
fn status_in_open_list(db: State, key: (Text, Int), school: Str) -> Status? {
  claim if result is some(status) {
    db.contests.row(key.0) is some(contest)
      and contest.stage is :open
      and any it in contest.list.entrants {
        it.id == key.1 and it.school == school and it.status == status
      }
  }

  claim if db.contests.row(key.0) is some(contest) and contest.stage is :open {
    every it in contest.list.entrants {
      it.id != key.1 or it.school != school or result == it.status
    }
  }

  try db.contests.read(key.0, contest => {
    if contest.stage is not :open { return none }
    contest.list.entrants.first_where(it => it.id == key.1 and it.school == school)?.status
  })
}

// Whether the user coaches this answer's school, and its student is waiting there.
pub fn is_users_to_set(db: State, key: (Text, Int), given: GivenEarly, user_id: Str) -> Bool {
  db.coaches.get(user_id) == given.school and status_in_open_list(db, key, given.school) == :waiting
}

// Whether this answer's student is at its school, in an open list, and hasn't answered an offer.
pub fn can_stand(db: State, key: (Text, Int), given: GivenEarly) -> Bool {
  status_in_open_list(db, key, given.school) is some(:waiting | :offered)
}

// Whether a change to a contest leaves no early answer behind that can't stand. A proof starts from
// any rows at all, so this only looks at those of the students who were listed.
pub fn leaves_none_behind(
  id: Str,
  before: Contest?,
  after: Contest?,
  early_answers: EarlyAnswers,
) -> Bool {
  was = before else return true
  was.stage is :draft or was.list.entrants.all(entrant => {
    given = early_answers.get((id, entrant.id)) else return true
    after is some(now) and now.stage is :open and now.list.entrants.any(it => {
      it.id == entrant.id and it.school == given.school and it.status is :waiting | :offered
    })
  })
}

// The status that this student's school has chosen for them, if they're offered a place.
pub fn early_status(early_answers: EarlyAnswers, id: Str, entrant: Entrant) -> Status? {
  given = try early_answers.get((id, entrant.id))
  if given.school != entrant.school { return none }
  if given.answer is :yes { :accepted } else { :declined }
}

// Whether each student who was waiting, and now has an answer, had been given that answer early,
// and had their turn at a free place. A correction gives nobody who is waiting an answer.
pub fn uses_in_turn(
  id: Str,
  before: Contest?,
  after: Contest?,
  early_answers: EarlyAnswers,
) -> Bool {
  (some(was), some(now)) = (before, after) else return true
  if contest_rules.is_corrected(was.list, now.list) {
    return now.list.entrants.all(entrant => {
      entrant.status is not :accepted | :declined
        or not was.list.entrants.any(
          it => it.id == entrant.id and it.school == entrant.school and it.status is :waiting
        )
    })
  }

  (old_entrants, entrants) = (was.list.entrants, now.list.entrants)
  is_used = List.filled_by(entrants.size, at => {
    old_entrants[at].status is :waiting and entrants[at].status is :accepted | :declined
  })

  if not is_used.has(true) { return true }
  were_given = every at, entrant in entrants {
    not is_used[at] or early_status(early_answers, id, entrant) == entrant.status
  }

  were_given and had_turns(is_used, as_freed(old_entrants, entrants), entrants, now.list.limits)
}

// The list as it was when a place came free, before that went to anyone who was waiting.
fn as_freed(before: [Entrant], after: [Entrant]) -> List<Entrant> {
  require before.size == after.size

  List.filled_by(after.size, at => if before[at].status is :waiting {
    copy before[at]
  } else {
    copy after[at]
  })
}

// Whether each of these students could have had the place, and everyone ahead of them who could
// have had it has declined.
fn had_turns(is_tested: [Bool], freed: [Entrant], after: [Entrant], limits: Limits) -> Bool {
  require is_tested.size == freed.size == after.size
  claim result == every at in 0..freed.size {
    not is_tested[at]
      or (places.has_room(freed, at, limits) and every ahead in 0..freed.size {
        not places.is_ahead(freed, ahead, at)
          or not places.has_room(freed, ahead, limits)
          or after[ahead].status is :declined
      })
  }

  is_best = places.find_bests(freed)
  had_room = List.filled_by(freed.size, at => places.has_room(freed, at, limits))
  every at in 0..freed.size {
    not is_tested[at]
      or (had_room[at] and every ahead in 0..freed.size {
        (if is_best[ahead] == is_best[at] { at <= ahead } else { is_best[at] })
          or not had_room[ahead]
          or after[ahead].status is :declined
      })
  }
}

// Whether an offer that was out has only been answered by its own school, or else by a coordinator
// once it was overdue, and not in a correction.
pub fn applies_only_overdue(
  id: Str,
  before: Contest?,
  after: Contest?,
  own_school: Text?,
  old_deadlines: Deadlines,
  is_coordinator: Bool,
  time: Moment,
) -> Bool {
  (some(was), some(now)) = (before, after) else return true
  now.list.entrants.all(entrant => {
    entrant.status is not :accepted | :declined
      or own_school == entrant.school
      or contest_rules.lists(before, entrant)
      or not contest_rules.was_offered(before, entrant)
      or (is_coordinator
        and not contest_rules.is_corrected(was.list, now.list)
        and old_deadlines.get((id, entrant.id)) is some(due)
        and due <= time)
  })
}

// A student may also come back as passed on, and then has no early answer from that school.
pub fn passes_on_none(
  id: Str,
  before: Contest?,
  after: Contest?,
  early_answers: EarlyAnswers,
) -> Bool {
  now = after else return true
  now.list.entrants.all(entrant => {
    entrant.status is not :lapsed
      or contest_rules.lists(before, entrant)
      or contest_rules.is_entered(before, entrant)
      or not early_answers.has((id, entrant.id))
  })
}
