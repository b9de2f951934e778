// What the server saves, and the rules that it follows. Rows are held in memory, and each change is
// synced to a log on disk before the reply is sent.
import unicode
import server/members
import server/private_rows { Private }
import server/saved_state
import server/store
import ../share/moves { Move }
import ../share/places { Limits }
import ../share/qualifying { QualifyingList }
import ../share/setup { Details, StudentName }
import ./contest_rules
import ./roles { Role }

// A form shows the message that follows each `where`.
pub type UserName = Text
  where not it.is_blank() and it.char_count() <= 100, "Enter a name of up to 100 characters."

pub type SchoolName = Text
  where not unicode.trim(it).is_empty() and it.char_count() <= 80,
    "Enter a name of up to 80 characters."

pub data School { name: SchoolName }
pub data SchoolIndexes { name: store.Index<Text> }

// A school that was listed twice would get two limits and two best finishers.
pub SchoolIndexes is store.Indexes<Text, School> {
  fn add_keys(edit self, _id: Text, school: School) {
    @name.add_unique(unicode.name_key(school.name))
  }
}

pub data CoachIndexes { school: store.Index<Text> }

pub CoachIndexes is store.Indexes<Text, Text> {
  fn add_keys(edit self, _user_id: Text, school_id: Text) { @school.add(school_id) }
}

// Only coordinators see a draft. Coaches answer while a contest is open.
pub type Stage = draft | open | final

pub data Contest { details: Details, stage: Stage, list: QualifyingList }
  where stage is not :draft or list.entrants.all(it => it.status is :waiting | :offered)

pub data ContestIndexes { school: store.Index<Text> }

pub ContestIndexes is store.Indexes<Text, Contest> {
  fn add_keys(edit self, _id: Text, contest: Contest) {
    for school_id in Set.of(contest.list.entrants.map(it => copy it.school)) {
      @school.add(school_id)
    }
  }
}

pub type Action = sent | answered | passed_on | corrected(Limits) | finalized | reopened

// `by` is a user's id.
pub data Event { at: Moment, by: Text, action: Action, moves: List<Move> }

pub type State {
  // By user id. Show these to others, and not email addresses.
  pub names: store.Table<Text, UserName> = store.Table(),
  pub schools: store.Table<Text, School, store.InMemory, SchoolIndexes> = store.Table(),  // by id
  // The id of the school that each coach answers for, by their user id.
  pub coaches: store.Table<Text, Text, store.InMemory, CoachIndexes> = store.Table(),
  pub contests: store.Table<Text, Contest, store.InMemory, ContestIndexes> = store.Table(),
  // By the contest's id and the entrant's. Each name's owner is the student's school.
  pub students: store.Table<(Text, Int), Private<StudentName>> = store.Table(),
  // When an answer is due to each offer that's out, under the same keys.
  pub deadlines: store.Table<(Text, Int), Moment> = store.Table(),
  // By the contest's id, and a number that counts its events from 0.
  pub history: store.Table<(Text, Int), Event> = store.Table(),
}

pub State is store.Tables

pub const database = saved_state.Database<State>.new()

// Users sign in with an email address that they've shown is theirs. Their session is in a cookie.
pub const store_options: saved_state.Options = saved_state.Options {
  members: members.Options {
    token_transport: :cookie,
    names: :confirmed_emails,
    // So that an admin who leaves can be removed by another. Any admin can then demote or disable
    // the rest.
    top_role: Role.admin.rank(),
  },
}

pub State is saved_state.Stored {
  keeps_members = true
  keeps_jobs = true
  staff_role = Role.coordinator.rank()  // The lowest rank for an export that takes `Staff`.

  // This runs after every change, whichever mutation, job or sign-up made it. If a rule is broken,
  // nothing is saved. state.tests breaks each one on purpose.
  fn rules(before: State, after: State, edit tx: saved_state.Tx) {
    State { names, schools, coaches, contests, students, deadlines: _, history } = after
    is_coordinator = tx.role >= Role.coordinator.rank()

    only_own_name = names.all_changes(before.names, (member_id, _, _) => member_id == tx.user_id)
    tx.guard_rule("only a coordinator can name someone else", only_own_name or is_coordinator)

    keeps_schools = is_coordinator or schools.all_changes(before.schools, (_, _, _) => false)
    tx.guard_rule("only a coordinator can change the schools", keeps_schools)

    keeps_coaches = is_coordinator or coaches.all_changes(before.coaches, (_, _, _) => false)
    tx.guard_rule("only a coordinator can say who coaches a school", keeps_coaches)

    keeps_results = is_coordinator
      or (students.all_changes(before.students, (_, _, _) => false)
        and contests.all_changes(
          before.contests,
          (_, was, now) => contest_rules.keeps_results(was, now),
        ))
    tx.guard_rule("only a coordinator can change a contest's results", keeps_results)

    own_school = before.coaches.get(tx.user_id)
    own_answers = contests.all_changes(before.contests, (_, was, now) => {
      contest_rules.answers_own_school(was, now, own_school)
    })

    tx.guard_rule("only a student's own coach can accept or decline for them", own_answers)

    only_offers = contests.all_changes(before.contests, (_, was, now) => {
      contest_rules.accepts_only_offers(was, now)
    })

    tx.guard_rule("only an offer can be accepted", only_offers)

    places_stay = contests.all_changes(before.contests, (_, was, now) => {
      contest_rules.keeps_accepted_places(was, now, own_school)
    })

    tx.guard_rule("only a student's own coach can give up their accepted place", places_stay)

    others_stay = is_coordinator or contests.all_changes(before.contests, (_, was, now) => {
      contest_rules.leaves_other_schools(was, now, own_school)
    })

    tx.guard_rule("a coach takes nothing from another school's students", others_stay)

    final_stays = contests.all_changes(before.contests, (_, was, now) => {
      contest_rules.keeps_final_list(was, now)
    })

    tx.guard_rule("a final list doesn't change until it's reopened", final_stays)

    tx.guard_rule("the history is never edited", history.all_old_rows(before.history, _ => false))
  }

  fn invariants(before: State, after: State, edit checks: saved_state.Checks) {
    State { schools, coaches, contests, .. } = after
    has_school = coaches.all_new_values(before.coaches, id => copy id, id => schools.has(id))
    checks.guard_rule("a coach's school exists", has_school)

    has_schools = contests.all_changes(before.contests, (_, _, contest) => {
      contest?.list.entrants.all(it => schools.has(it.school)) else true
    })

    checks.guard_rule("a student's school exists", has_schools)

    is_unused = schools.all_changes(before.schools, (id, _, _) => {
      schools.has(id)
        or (coaches.count_by(it => it.school, id) == 0
          and contests.count_by(it => it.school, id) == 0)
    })

    checks.guard_rule("a school that's in use isn't removed", is_unused)
  }
}
