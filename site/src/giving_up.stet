// What a confirmation says before a place is given up.
import calls
import ../../share/early_answers { ByStudent }
import ../../share/forecasts { Forecast }
import ../../src/standings { Board, Standing, Student }
import ./wording

// On a slow line, a second button can be pressed before the first one's confirmation opens. These
// functions then give none for the first, since confirming either could make the other untrue.
var presses = 0

// For a coach who declines or withdraws.
pub fn for_coach(contest_id: Text, shown: Standing) -> Text? {
  (board, at) = try await look_again(contest_id, shown)
  forecast = forecasts.for_place(board.list, at, known_answers(board))
  taking_back = if forecast.destination is :empty {
    "If another student gets it later, it can't be taken back from them."
  } else {
    "It can't be taken back from them."
  }

  detail: Text = "{where_it_goes(forecast, board.students)} {taking_back}"
  if not forecast.risks_only_place(board.list, at) { return detail }
  school = board.students[at].school
  "{detail}\n\nThis is {school}'s only place, and it isn't reserved for the school."
}

// For a coordinator who passes an offer on, or applies an early no.
pub fn for_coordinator(contest_id: Text, shown: Standing) -> Text? {
  (board, at) = try await look_again(contest_id, shown)
  where_it_goes(forecasts.for_place(board.list, at, known_answers(board)), board.students)
}

// Gives the board as it is now, since a screen can be behind without knowing it, and the student's
// position there. Fails if the student or the stage has changed, as the decision itself would.
fn look_again(contest_id: Text, shown: Standing) -> (Board, Size)? {
  @presses += 1
  press = @presses
  board = await Server.standings.board(contest_id)
  if press != @presses { return none }
  if board.stage is :open and board.students.find_where(it => it.standing == shown) is some(at) {
    return (board, at)
  }

  Server.refresh()
  fail calls.invalid("That has just changed. Please look again.")
}

// A board has only the early answers that this user may see, so a forecast can't give one away.
fn known_answers(board: Board) -> ByStudent {
  var known: ByStudent = Map()
  for student in board.students {
    if student.standing.early is some(answer) { known[student.standing.id] = answer }
  }

  known
}

fn where_it_goes(forecast: Forecast, students: [Student]) -> Text {
  noes = forecast.early_noes.with_noun("early no", "early noes")
  match (forecast.early_noes, forecast.destination) {
    (0, :offered(at)) => "It will be offered to {who(students[at])}."
    (_, :offered(at)) => "It will pass {noes} and be offered to {who(students[at])}."
    (0, :taken(at)) => "{who(students[at])} will take it at once, with an early yes."
    (_, :taken(at)) => {
      "It will pass {noes}, and {who(students[at])} will take it at once, with an early yes."
    }
    (0, :empty) => "It will stay empty, since nobody else can have it."
    (_, :empty) => "It will pass {noes} and stay empty, since nobody else can have it."
  }
}

fn who(student: Student) -> Text {
  wording.with_finish(student.standing.name else "a student", student.rank, student.school)
}
