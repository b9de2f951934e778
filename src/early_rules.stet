// How early answers come and go, for `State.rules` and `State.invariants`. Each rule is about one
// contest, or one row of `early_answers`.
import ../share/places { Status }
import ./state { Contest, EarlyAnswers, GivenEarly, State }

// The status of the student with this key, if they're at that school in an open list.
fn status_in_open_list(db: State, key: (Text, Int), school: Str) -> Status? {
  try db.contests.read(key.0, contest => {
    if contest.stage is not :open { return none }
    contest.list.entrants.first_where(it => it.id == key.1 and it.school == school)?.status
  })
}

// Whether the user coaches this answer's school, and its student is waiting there.
pub fn is_users_to_set(db: State, key: (Text, Int), given: GivenEarly, user_id: Str) -> Bool {
  db.coaches.get(user_id) == given.school and status_in_open_list(db, key, given.school) == :waiting
}

// Whether this answer's student is at its school, in an open list, and hasn't answered an offer.
pub fn can_stand(db: State, key: (Text, Int), given: GivenEarly) -> Bool {
  status_in_open_list(db, key, given.school) is some(:waiting | :offered)
}

// Whether a change to a contest leaves no early answer behind that can't stand. A proof starts from
// any rows at all, so this only looks at those of the students who were listed.
pub fn leaves_none_behind(
  id: Str,
  before: Contest?,
  after: Contest?,
  early_answers: EarlyAnswers,
) -> Bool {
  was = before else return true
  was.stage is :draft or was.list.entrants.all(entrant => {
    given = early_answers.get((id, entrant.id)) else return true
    after is some(now) and now.stage is :open and now.list.entrants.any(it => {
      it.id == entrant.id and it.school == given.school and it.status is :waiting | :offered
    })
  })
}
