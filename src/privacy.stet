// Proves that a student's name, and an early answer that hasn't been used, make no difference to
// what another school's coach is sent. Nothing calls this code. Exports that take `Staff` aren't
// here, since coordinators see everything.
import calls { Seen }
import server/backend { Tx, User }
import server/private_rows { Private }
import ../share/early_answers { EarlyAnswer }
import ../share/setup { StudentName }
import ./answers { Answer }
import ./history
import ./roles { Role }
import ./standings { Standing }
import ./state { GivenEarly, State }

type Outcome<T, E> = replied(T) | refused(E)

fn outcome<T, E>(call: fn() -> T fails E) -> Outcome<T, E> {
  :replied(call() catch refusal { return :refused(refusal) })
}

// A student's new name, or their new early answer, which is none if it's cleared.
pub type Secret = name(StudentName) | early(GivenEarly?)

// Returns false, and changes nothing, if the user may see that secret. This doesn't use
// access.stet, or a mistake there would change the rule along with the code.
fn change_in_secret(edit db: State, user: User, key: (Text, Int), secret: Secret) -> Bool {
  if user.role >= Role.coordinator.rank() { return false }
  own_school = db.coaches.get(user.id)
  match secret {
    :name(name) => {
      stored = db.students.get(key) else return false
      if own_school == stored.owner { return false }
      db.students.put(key, Private(stored.owner, name))
    }
    :early(wanted) => {
      if db.early_answers.get(key) is some(was) and own_school == was.school { return false }
      if wanted is some(now) {
        if own_school == now.school { return false }
        db.early_answers.put(key, now)
      } else {
        db.early_answers.remove(key)
      }
    }
  }

  true
}

pub fn overview_hides_secrets(
  edit db: State,
  user: User,
  key: (Text, Int),
  secret: Secret,
) -> ProofOnly<Bool> fails nothing {
  claim result

  before = outcome(() => standings.overview(user, db))
  if not change_in_secret(edit db, user, key, secret) { return proof_only(true) }
  after = outcome(() => standings.overview(user, db))
  proof_only(identical(before, after))
}

pub fn board_hides_secrets(
  edit db: State,
  user: User,
  id: Text,
  key: (Text, Int),
  secret: Secret,
) -> ProofOnly<Bool> fails nothing {
  claim result

  before = outcome(() => standings.board(user, db, id))
  if not change_in_secret(edit db, user, key, secret) { return proof_only(true) }
  after = outcome(() => standings.board(user, db, id))
  proof_only(identical(before, after))
}

pub fn history_hides_secrets(
  edit db: State,
  user: User,
  id: Text,
  cursor: Text,
  key: (Text, Int),
  secret: Secret,
) -> ProofOnly<Bool> fails nothing {
  claim result

  before = outcome(() => history.page(user, db, id, cursor))
  if not change_in_secret(edit db, user, key, secret) { return proof_only(true) }
  after = outcome(() => history.page(user, db, id, cursor))
  proof_only(identical(before, after))
}

// A coach can't find a secret by guessing it in an answer, and seeing how that's refused.
pub fn answer_hides_secrets(
  edit db: State,
  edit tx: Tx,
  edit other_tx: Tx,
  user: User,
  id: Text,
  seen: Seen<Standing>,
  answer: Answer,
  key: (Text, Int),
  secret: Secret,
) -> ProofOnly<Bool> fails nothing {
  claim result

  var other_db = copy db

  // allow(lost-edit): the second run is only there to be compared.
  if tx.user_id != other_tx.user_id or not change_in_secret(edit other_db, user, key, secret) {
    return proof_only(true)
  }

  before = outcome(() => answers.give(user, edit db, edit tx, id, seen, answer))
  after = outcome(() => answers.give(user, edit other_db, edit other_tx, id, seen, answer))
  proof_only(identical(before, after))
}

pub fn early_answer_hides_secrets(
  edit db: State,
  edit tx: Tx,
  edit other_tx: Tx,
  user: User,
  id: Text,
  seen: Seen<Standing>,
  answer: EarlyAnswer?,
  key: (Text, Int),
  secret: Secret,
) -> ProofOnly<Bool> fails nothing {
  claim result

  var other_db = copy db

  // allow(lost-edit): the second run is only there to be compared.
  if tx.user_id != other_tx.user_id or not change_in_secret(edit other_db, user, key, secret) {
    return proof_only(true)
  }

  before = outcome(() => answers.give_early(user, edit db, edit tx, id, seen, answer))
  after = outcome(() => answers.give_early(user, edit other_db, edit other_tx, id, seen, answer))
  proof_only(identical(before, after))
}
