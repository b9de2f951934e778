// What coordinators do to a contest: add it, enter or correct its results, and delete a draft.
import calls { Edit, Seen }
import unicode
import server/backend { Staff, Tx }
import server/private_rows { Private }
import ../share/corrections
import ../share/past { Past }
import ../share/places { Entrant, Limits }
import ../share/qualifying { QualifyingList }
import ../share/setup { Details, Finisher, Setup, StudentName }
import ./access { Viewer }
import ./contest_rules
import ./replay
import ./saving
import ./schools
import ./state { Contest, Rename, Stage, State, Students }

// A contest as its editor needs it. `past` is for `corrections.apply`.
pub data Editable { setup: Setup, past: Past, stage: Stage, list: QualifyingList }

export query editable(staff: Staff, db: State, id: Text) -> Editable {
  viewer = access.coordinator(staff)
  contest = access.contest(db, viewer, id)
  current = setup_of(db, viewer, id, contest)
  Editable {
    setup: current,
    past: replay.find_past(db, viewer, id, current.finishers),
    stage: contest.stage,
    list: contest.list,
  }
}

fn setup_of(db: State, viewer: Viewer, id: Str, contest: Contest) -> Setup {
  claim corrections.is_list_of(contest.list, result)

  var finishers = List<Finisher>()
  for Entrant { id: student_id, school, .. } in contest.list.entrants {
    name = access.student_name(db, viewer, id, student_id) else panic("every entrant has a name")
    finishers.push(Finisher { id: student_id, name, school })
  }

  Setup { details: contest.details, limits: contest.list.limits, finishers }
}

export mutation add(
  _: Staff,
  edit db: State,
  edit tx: Tx,
  details: Details,
  limits: Limits,
) -> Text {
  id = tx.new_id()
  list = qualifying.empty(limits)
  db.contests.insert(id, Contest { details, stage: :draft, list })
  id
}

// What a correction does depends on the answers so far, so `seen` is the list that the coordinator
// was shown its effect on, and `seen_early` has the students whom they knew to have early answers.
export mutation save(
  staff: Staff,
  edit db: State,
  edit tx: Tx,
  id: Text,
  seen: Seen<QualifyingList>,
  change: Edit<Setup>,
  // allow(unchecked-edit): a caller who leaves this out has seen none, and so can drop none.
  seen_early: Seen<Set<Int>> = Seen.of(Set()),
) -> Setup {
  viewer = access.coordinator(staff)
  saved = access.contest(db, viewer, id)
  if saved.stage is :final {
    fail calls.invalid("The list is final. Reopen it to make changes.")
  }

  current = setup_of(db, viewer, id, saved)
  past = replay.find_past(db, viewer, id, current.finishers)
  wanted = corrections.with_kept_rows(saved.list, current, past.early_ids, change.over(current))
  if wanted == current { return current }
  seen.check_unchanged(saved.list, "The list has just changed. Look it over, and save again.")

  contest = corrected(saved, current, past, wanted, schools.names(db))
  check_warned(corrections.losing_early_answers(current, past.early_ids, wanted), seen_early)

  // Once the offers are out, the history needs the names of students who have been removed.
  if saved.stage is :draft { remove_names(edit db.students, id) }
  renames = save_names(edit db.students, id, wanted.finishers)
  saving.save_contest(edit db, edit tx, id, contest, :corrected(wanted.limits), renames)
  setup_of(db, viewer, id, contest)
}

// An early answer is only dropped once the editor has said so.
fn check_warned(losing: [Finisher], seen_early: Seen<Set<Int>>) {
  if losing.any(it => not seen_early.value.has(it.id)) {
    fail calls.invalid(
      "This drops an early answer that has just been given. Look it over, and save again."
    )
  }
}

// This is apart from `save` so that the rule on the order of offers has a small proof of its own.
fn corrected(
  saved: Contest,
  current: Setup,
  past: Past,
  wanted: Setup,
  school_names: Map<Text, Text>,
) -> Contest {
  proved require corrections.is_list_of(saved.list, current)
  claim every possible_lost_turns: List<Entrant> {
    if succeeds and every it in result.list.entrants {
      possible_lost_turns.has(it) or not corrections.may_have_lost_turn(it, saved.list, past)
    } {
      contest_rules.makes_offers_in_turn(saved, result, possible_lost_turns)
        and contest_rules.corrects_offers(saved, result, possible_lost_turns)
    }
  }

  // The harm: a correction answers for a student.
  claim if succeeds {
    every was in saved.list.entrants {
      every now in result.list.entrants {
        if was.status is :waiting | :offered and now.id == was.id and now.school == was.school {
          now.status is :waiting | :offered
        }
      }
    }
  }

  claim if succeeds {
    result.stage == saved.stage
      and corrections.is_list_of(result.list, wanted)
      and places.has_unique_ids(setup.as_entrants(wanted.finishers))
  }

  list = corrections.apply(saved.list, current, past, wanted, school_names) catch refusal {
    fail calls.invalid(refusal.message)
  }

  prove contest_rules.is_corrected(saved.list, list) or list == saved.list
  prove if saved.list.ends_listed_offer(list.entrants) {
    contest_rules.ends_listed_offer(saved.list, list)
  }

  Contest { details: wanted.details, stage: saved.stage, list }
}

fn save_names(edit students: Students, id: Str, finishers: [Finisher]) -> List<Rename> {
  proved require places.has_unique_ids(setup.as_entrants(finishers))
  claim every key: (Text, Int) { key.0 == id or students.row(key) == (old students).row(key) }
  claim every finisher in finishers { students.row((id, finisher.id))?.owner == finisher.school }
  claim every student_id: Int {
    if (old students).row((id, student_id)) is some(was) {
      students.row((id, student_id)) is some(now)
        and (now == was or result.has(Rename { id: student_id, was, now }))
    }
  }

  var renames = List<Rename>()
  for finisher in finishers {
    now = Private<StudentName>(finisher.school, unicode.trim(finisher.name))
    if students.get((id, finisher.id)) is some(was) and was != now {
      renames.push(Rename { id: finisher.id, was, now })
    }

    students.put((id, finisher.id), now)
  }

  renames
}

fn remove_names(edit students: Students, id: Str) {
  claim every key: (Text, Int) { key.0 == id or students.row(key) == (old students).row(key) }

  for key in students.all().under(id).keys() { students.remove(key) }
}

export mutation delete(staff: Staff, edit db: State, id: Text, seen: Seen<QualifyingList>) {
  contest = access.contest(db, access.coordinator(staff), id)
  if contest.stage is not :draft {
    fail calls.invalid("This contest's offers have been sent, so it can't be deleted.")
  }

  seen.check_unchanged(contest.list)
  db.contests.remove(id)
  remove_names(edit db.students, id)
}
