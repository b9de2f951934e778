// A coach's own students, with the buttons that answer for them.
import calls
import icons { Icon }
import locale
import widgets/dialog
import widgets/toasts
import ../../src/answers
import ../../src/standings { Board, Student }
import ./clock
import ./contest_parts { StatusBadge }
import ./wording

pub view MyStudents(board: Board) {
  live mine = board.students.filter(it => it.is_mine)

  <section class="stack" aria-label="Your students">
    <h2>"Your students"</h2>
    if @mine.is_empty() {
      <p class="muted">"None of your school's students are in these results."</p>
    }
    <ul class="team">
      for student in @mine key student.standing.id { <StudentRow student={student} board={board}/> }
    </ul>
  </section>
}

view StudentRow(student: Student, board: Board) {
  live standing = student.standing

  <li class="is-{@standing.status.name}" tabindex="-1">
    <span class="finish">{wording.ordinal(student.rank)}</span>
    <div>
      <div class="row">
        <h3>{@standing.name else ""}</h3>
        <StatusBadge status={@standing.status} stage={board.stage}/>
      </div>
      <p class="why">{wording.why(student, board.list.limits, board.stage)}</p>
      if @standing.due is some(due) { <Deadline due={due}/> }
    </div>
    if board.stage is :open { <AnswerButtons student={student} contest_id={board.id}/> }
  </li>
}

view Deadline(due: Moment) {
  if clock.has_passed(due) {
    <p class="due late">
      "An answer was due {locale.date_time(due)}. You can still give it, until a coordinator passes the offer on."
    </p>
  } else {
    <p class="due">"Please answer by {locale.date_time(due)}."</p>
  }
}

view AnswerButtons(student: Student, contest_id: Text) {
  live name = student.standing.name else ""
  live decision = calls.deciding_on(student.standing)

  fn accept() {
    await Server.answers.give(contest_id, @decision.seen, :accept)
    toasts.show("{@name} is going to regionals.", kind: :success)
  }

  fn decline() {
    detail = "It goes straight to the next eligible student, and can't be taken back from them."
    question: Text = "Give up the place for {@name}?"
    if await dialog.confirm(question, detail: detail, accept: "Give it up", is_destructive: true) {
      await Server.answers.give(contest_id, @decision.seen, :decline)
    }
  }

  <div class="row answers">
    match student.standing.status {
      :offered => {
        <button aria-label="Decline for {@name}" on.click={await decline()}>"Decline"</button>
        <button class="primary" aria-label="Accept for {@name}" on.click={await accept()}>
          <Icon name={icons.check}/>"Accept"
        </button>
      }
      :accepted => {
        <button class="ghost" aria-label="Withdraw {@name}" on.click={await decline()}>
          "Withdraw"
        </button>
      }
      :declined | :lapsed => {
        <button
          class="ghost"
          aria-label="Put {@name} back in line"
          on.click={await Server.answers.give(contest_id, @decision.seen, :rejoin)}
        >
          "Put back in line"
        </button>
      }
      :waiting => {}
    }
  </div>
}
