// What the server saves. Rows are held in memory, and each change is synced to a log on disk before
// the reply is sent.
part rules

import unicode
import server/members
import server/private_rows { Private }
import server/saved_state
import server/store
import ../share/early_answers { EarlyAnswer }
import ../share/moves { Move }
import ../share/places { Limits }
import ../share/qualifying { QualifyingList }
import ../share/setup { Details, StudentName }
import ./contest_rules
import ./deadline_rules
import ./early_rules
import ./name_rules
import ./roles { Role }

// A form shows the message that follows each `where`.
pub type UserName = Text
  where not it.is_blank() and it.char_count() <= 100, "Enter a name of up to 100 characters."

pub type SchoolName = Text
  where not unicode.trim(it).is_empty() and it.char_count() <= 80,
    "Enter a name of up to 80 characters."

pub data School { name: SchoolName }
pub data SchoolIndexes { name: store.Index<Text> }

// A school that was listed twice would get two limits and two best finishers. schools.stet also
// compares names by `spelling.name_key`. This doesn't, so that any twins that are saved still load.
pub SchoolIndexes is store.Indexes<Text, School> {
  fn add_keys(edit self, _id: Text, school: School) {
    @name.add_unique(unicode.name_key(school.name))
  }
}

pub data CoachIndexes { school: store.Index<Text> }

pub CoachIndexes is store.Indexes<Text, Text> {
  fn add_keys(edit self, _user_id: Text, school_id: Text) { @school.add(school_id) }
}

// Only coordinators see a draft. Coaches answer while a contest is open.
pub type Stage = draft | open | final

pub data Contest { details: Details, stage: Stage, list: QualifyingList }
  where stage is not :draft or list.entrants.all(it => it.status is :waiting | :offered)

pub data ContestIndexes { school: store.Index<Text> }

pub ContestIndexes is store.Indexes<Text, Contest> {
  fn add_keys(edit self, _id: Text, contest: Contest) {
    for school_id in Set.of(contest.list.entrants.map(it => copy it.school)) {
      @school.add(school_id)
    }
  }
}

// An early answer is its school's. `by` is the id of the coach who gave it.
pub data GivenEarly { answer: EarlyAnswer, school: Text, by: Text, at: Moment }

pub type Action =
  | sent
  | answered
  | passed_on
  | corrected(Limits)
  | finalized
  | reopened
  | used_early
  | applied_early

// A student's saved name was replaced, or was filed under another school.
pub data Rename { id: Int, was: Private<StudentName>, now: Private<StudentName> }

// `by` is a user's id. `early` is there if the event is the use of an early answer.
pub data Event {
  at: Moment,
  by: Text,
  action: Action,
  moves: List<Move>,
  renames: List<Rename> = [],
  early: GivenEarly? = none,
}

pub type Schools = store.Table<Text, School, store.InMemory, SchoolIndexes>
pub type Coaches = store.Table<Text, Text, store.InMemory, CoachIndexes>
pub type Students = store.Table<(Text, Int), Private<StudentName>>
pub type Deadlines = store.Table<(Text, Int), Moment>
pub type EarlyAnswers = store.Table<(Text, Int), GivenEarly>
pub type History = store.Table<(Text, Int), Event>

pub type State {
  // By user id. Show these to others, and not email addresses.
  pub names: store.Table<Text, UserName> = store.Table(),
  pub schools: Schools = store.Table(),  // by id
  // The id of the school that each coach answers for, by their user id.
  pub coaches: Coaches = store.Table(),
  pub contests: store.Table<Text, Contest, store.InMemory, ContestIndexes> = store.Table(),
  // By the contest's id and the entrant's. Each name's owner is the student's school.
  pub students: Students = store.Table(),
  // When an answer is due to each offer that's out, under the same keys.
  pub deadlines: Deadlines = store.Table(),
  // Those that haven't been used, under the same keys. They're kept out of the list and the
  // history, which every coach sees.
  pub early_answers: EarlyAnswers = store.Table(),
  // By the contest's id, and a number that counts its events from 0.
  pub history: History = store.Table(),
}

pub State is store.Tables

pub const database = saved_state.Database<State>.new()

// Users sign in with an email address that they've shown is theirs. Their session is in a cookie.
pub const store_options: saved_state.Options = saved_state.Options {
  members: members.Options {
    token_transport: :cookie,
    names: :confirmed_emails,
    // So that an admin who leaves can be removed by another. Any admin can then demote or disable
    // the rest.
    top_role: Role.admin.rank(),
  },
}
