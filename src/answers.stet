// A coach's answers for their own students.
import calls { Seen }
import server/backend { Tx, User }
import ../share/places { Status }
import ../share/qualifying { Step }
import ./access
import ./history
import ./standings { Standing }
import ./state { Contest, State }

pub type Answer = accept | decline | rejoin

table Answer.step(self) -> Step {
  :accept  => :accept
  :decline => :decline
  :rejoin  => :rejoin
}

// `seen` has only the one student, so other schools' answers don't get in this one's way.
export mutation give(
  user: User,
  edit db: State,
  edit tx: Tx,
  contest_id: Text,
  seen: Seen<Standing>,
  answer: Answer,
) {
  viewer = access.viewer(db, user)
  contest = access.contest(db, viewer, contest_id)
  at = position_of(contest, seen.value.id)
  entrant = contest.list.entrants[at]
  access.check_may_answer(db, tx, entrant.school)
  check_open(contest)

  current = standings.standing(db, viewer, contest_id, entrant)
  seen.check_unchanged(current, "That has just changed. {describe(entrant.status)}")
  list = contest.list.after_step(at, answer.step())
    else fail calls.invalid("That can't be done now. {describe(entrant.status)}")
  history.save(edit db, edit tx, contest_id, Contest { ..contest, list }, :answered)
}

fn position_of(contest: Contest, student_id: Int) -> Size {
  contest.list.entrants.find_where(it => it.id == student_id)
    else fail calls.not_found("That student is no longer in the results.")
}

fn check_open(contest: Contest) {
  match contest.stage {
    :draft => fail calls.invalid("The offers haven't been sent yet.")
    :open => {}
    :final => fail calls.invalid("The list is final. A coordinator can reopen it.")
  }
}

table describe(status: Status) -> Str {
  :waiting  => "This student is waiting, and doesn't hold an offer."
  :offered  => "This student holds an offer."
  :accepted => "This student has accepted a place."
  :declined => "This student has declined."
  :lapsed   => "This student's offer wasn't answered in time, and has been passed on."
}
