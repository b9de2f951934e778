// How a coordinator moves a contest on. Each mutation takes the list as they saw it.
import calls { Seen }
import server/backend { Staff, Tx }
import ../share/qualifying { QualifyingList }
import ./access
import ./saving
import ./state { Contest, State }

export mutation send_offers(
  staff: Staff,
  edit db: State,
  edit tx: Tx,
  id: Text,
  seen: Seen<QualifyingList>,
) {
  contest = access.contest(db, access.coordinator(staff), id)
  if contest.stage is not :draft { fail calls.invalid("The offers have already been sent.") }
  seen.check_unchanged(contest.list, "The list has just changed. Look it over, and send it again.")
  if contest.list.entrants.is_empty() { fail calls.invalid("Enter the finishing order first.") }
  saving.save_contest(edit db, edit tx, id, Contest { ..contest, stage: :open }, :sent)
}

export mutation finalize(
  staff: Staff,
  edit db: State,
  edit tx: Tx,
  id: Text,
  seen: Seen<QualifyingList>,
) {
  contest = access.contest(db, access.coordinator(staff), id)
  if contest.stage is not :open { fail calls.invalid("This list isn't open for answers.") }
  seen.check_unchanged(contest.list, "The list has just changed. Look it over, and try again.")
  unanswered = contest.list.entrants.count(it => it.status is :offered)
  if unanswered > 0 {
    fail calls.invalid("{unanswered.with_noun("offer has", "offers have")} no answer yet.")
  }

  saving.save_contest(edit db, edit tx, id, Contest { ..contest, stage: :final }, :finalized)
}

// For when a student drops out after the list was made final.
export mutation reopen(
  staff: Staff,
  edit db: State,
  edit tx: Tx,
  id: Text,
  seen: Seen<QualifyingList>,
) {
  contest = access.contest(db, access.coordinator(staff), id)
  if contest.stage is not :final { fail calls.invalid("This list isn't final.") }
  seen.check_unchanged(contest.list)
  saving.save_contest(edit db, edit tx, id, Contest { ..contest, stage: :open }, :reopened)
}
