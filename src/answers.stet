// A coach's answers for their own students, and what a coordinator can do when none comes.
import calls { Seen }
import server/backend { Staff, Tx, User }
import ../share/early_answers { ByStudent, EarlyAnswer }
import ../share/places { Entrant, Status }
import ../share/qualifying { Step }
import ./access
import ./contest_rules
import ./early_rules
import ./saving
import ./standings { Standing }
import ./state { Contest, EarlyAnswers, GivenEarly, State }

pub type Answer = accept | decline | rejoin

table Answer.step(self) -> Step {
  :accept  => :accept
  :decline => :decline
  :rejoin  => :rejoin
}

// A coach may act only for their own school's students, and a coordinator for any.
type Caller = coach(User) | coordinator(Staff)

// Every mutation here begins with these checks, so the first of them that fails is the refusal that
// the caller gets. Gives the contest, and the student's position in it. `seen` has only the one
// student, so other schools' answers don't get in this one's way.
fn check_call(
  db: State,
  tx: Tx,
  caller: Caller,
  contest_id: Str,
  seen: Seen<Standing>,
) -> (Contest, Size) {
  claim if succeeds {
    (found, position) = result
    db.contests.row(contest_id) == found
      and found.stage is :open
      and position < found.list.entrants.size
      and found.list.entrants[position].id == seen.value.id
      and (caller is :coordinator(_)
        or db.coaches.row(tx.user_id) == found.list.entrants[position].school)
  }

  viewer = match caller {
    :coach(user) => access.viewer(db, user)
    :coordinator(staff) => access.coordinator(staff)
  }

  contest = access.contest(db, viewer, contest_id)
  at = position_of(contest, seen.value.id)
  entrant = contest.list.entrants[at]
  if caller is :coach(_) { access.check_may_answer(db, tx, entrant.school) }
  check_open(contest)
  current = standings.standing(db, viewer, contest_id, entrant)
  seen.check_unchanged(current, "That has just changed. {describe(entrant.status)}")
  (contest, at)
}

export mutation give(
  user: User,
  edit db: State,
  edit tx: Tx,
  contest_id: Text,
  seen: Seen<Standing>,
  answer: Answer,
) {
  (contest, at) = check_call(db, tx, :coach(user), contest_id, seen)
  answered = after_step(db.early_answers, contest_id, contest, at, answer.step())
  saving.save_contest(edit db, edit tx, contest_id, answered, :answered)
}

// Gives or changes a waiting student's early answer, or clears it if `answer` is none. This isn't
// in the history, where other schools would notice it.
export mutation give_early(
  user: User,
  edit db: State,
  edit tx: Tx,
  contest_id: Text,
  seen: Seen<Standing>,
  answer: EarlyAnswer?,
) {
  (contest, at) = check_call(db, tx, :coach(user), contest_id, seen)
  entrant = contest.list.entrants[at]
  if entrant.status is not :waiting { fail not_now(entrant.status) }
  key = (contest_id, entrant.id)
  if answer is some(chosen) {
    db.early_answers.put(key, GivenEarly {
      answer: chosen,
      school: entrant.school,
      by: tx.user_id,
      at: tx.now,
    })
  } else {
    db.early_answers.remove(key)
  }
}

export mutation pass_on(
  staff: Staff,
  edit db: State,
  edit tx: Tx,
  contest_id: Text,
  seen: Seen<Standing>,
) {
  (contest, at) = check_call(db, tx, :coordinator(staff), contest_id, seen)
  passed_on = after_step(db.early_answers, contest_id, contest, at, :pass_on)
  check_overdue(db, contest_id, seen.value.id, tx.now)
  if db.early_answers.has((contest_id, seen.value.id)) {
    fail calls.invalid("This student has an early answer. Apply that instead.")
  }

  saving.save_contest(edit db, edit tx, contest_id, passed_on, :passed_on)
}

// For an overdue offer that a correction made to a student with an early answer.
export mutation apply_early(
  staff: Staff,
  edit db: State,
  edit tx: Tx,
  contest_id: Text,
  seen: Seen<Standing>,
) {
  (contest, at) = check_call(db, tx, :coordinator(staff), contest_id, seen)
  entrant = contest.list.entrants[at]
  if entrant.status is not :offered { fail not_now(entrant.status) }
  check_overdue(db, contest_id, entrant.id, tx.now)
  answer = given_for(db.early_answers, contest_id, entrant)
    else fail calls.invalid("This student has no early answer.")
  step: Step = if answer is :yes { :accept } else { :decline }
  applied = after_step(db.early_answers, contest_id, contest, at, step)
  saving.save_contest(edit db, edit tx, contest_id, applied, :applied_early)
}

fn check_overdue(db: State, contest_id: Str, student_id: Int, now: Moment) {
  due = db.deadlines.get((contest_id, student_id))
    else panic("every offer that's out has a deadline")
  if now < due {
    fail calls.invalid("The coach still has time to answer that offer.")
  }
}

fn after_step(given: EarlyAnswers, id: Str, contest: Contest, at: Size, step: Step) -> Contest {
  require 0 <= at < contest.list.entrants.size
  claim fails == (qualifying.status_after(contest.list.entrants[at].status, step) is none)
  claim every possible_lost_turns: List<Entrant> {
    if succeeds {
      contest_rules.makes_offers_in_turn(contest, result, possible_lost_turns)
    }
  }

  claim if succeeds { early_rules.uses_in_turn(id, contest, result, given) }
  claim if succeeds { contest_rules.keeps_results(contest, result) }

  // Anyone else can only get an offer, and answer it as their school said.
  claim if succeeds {
    every i, was in contest.list.entrants {
      now = result.list.entrants[i]
      i == at
        or now == was
        or (was.status is :waiting
          and now == Entrant { ..was, status: now.status }
          and (now.status is :offered or early_rules.early_status(given, id, was) == now.status))
    }
  }

  claim if succeeds {
    (was, now) = (contest.list.entrants[at], result.list.entrants[at])
    now == Entrant { ..was, status: now.status, has_rejoined: was.has_rejoined or step is :rejoin }
      and qualifying.status_after(was.status, step) is some(next)
      and (now.status == next or (step is :rejoin and now.status is :offered))
  }

  early = waiting_answers(given, id, contest.list.entrants)
  list =
    contest.list.after_step(at, step, early) else fail not_now(contest.list.entrants[at].status)
  Contest { ..contest, list }
}

// The early answers that a step may use.
fn waiting_answers(early_answers: EarlyAnswers, id: Str, entrants: [Entrant]) -> ByStudent {
  proved require places.has_unique_ids(entrants)
  claim every entrant in entrants {
    result.get(entrant.id)
      == if entrant.status is :waiting { given_for(early_answers, id, entrant) } else { none }
  }

  var found: ByStudent = Map()
  for at, entrant in entrants {
    invariant every i, other in entrants {
      found.get(other.id)
        == if i < at and other.status is :waiting {
          given_for(early_answers, id, other)
        } else {
          none
        }
    }

    if entrant.status is :waiting and given_for(early_answers, id, entrant) is some(answer) {
      found[entrant.id] = answer
    }
  }

  found
}

fn given_for(early_answers: EarlyAnswers, id: Str, entrant: Entrant) -> EarlyAnswer? {
  given = try early_answers.get((id, entrant.id))
  if given.school == entrant.school { given.answer } else { none }
}

fn not_now(status: Status) -> calls.CallError {
  calls.invalid("That can't be done now. {describe(status)}")
}

fn position_of(contest: Contest, student_id: Int) -> Size {
  contest.list.entrants.find_where(it => it.id == student_id)
    else fail calls.not_found("That student is no longer in the results.")
}

fn check_open(contest: Contest) {
  match contest.stage {
    :draft => fail calls.invalid("The offers haven't been sent yet.")
    :open => {}
    :final => fail calls.invalid("The list is final. A coordinator can reopen it.")
  }
}

table describe(status: Status) -> Str {
  :waiting  => "This student is waiting, and doesn't hold an offer."
  :offered  => "This student holds an offer."
  :accepted => "This student has accepted a place."
  :declined => "This student has declined."
  :lapsed   => "This student's offer wasn't answered in time, and has been passed on."
}
