// A coach's own students, with the buttons that answer for them.
import calls
import icons { Icon }
import locale
import widgets/dialog
import widgets/toasts
import ../../share/early_answers { EarlyAnswer }
import ../../src/answers
import ../../src/standings { Board, Student }
import ./clock
import ./contest_parts { StatusBadge }
import ./giving_up
import ./wording

pub view MyStudents(board: Board) {
  live mine = board.students.filter(it => it.is_mine)

  <section class="stack" aria-label="Your students">
    <h2>"Your students"</h2>
    if @mine.is_empty() {
      <p class="muted">"None of your school's students are in these results."</p>
    }
    <ul class="team">
      for student in @mine key student.standing.id { <StudentRow student={student} board={board}/> }
    </ul>
  </section>
}

view StudentRow(student: Student, board: Board) {
  live standing = student.standing

  <li class="is-{@standing.status.name}" tabindex="-1">
    <span class="finish">{wording.ordinal(student.rank)}</span>
    <div>
      <div class="row">
        <h3>{@standing.name else ""}</h3>
        <StatusBadge status={@standing.status} stage={board.stage}/>
      </div>
      <p class="why">{wording.why(student, board.list.limits, board.stage)}</p>
      if @standing.status is :offered and @standing.early is some(answer) {
        <p class="unused">
          "Your early answer, “{wording.early_answer(answer)}”, hasn't been used, since a correction made this offer."
        </p>
      }
      if @standing.due is some(due) {
        <Deadline due={due} has_early_answer={@standing.early is not none}/>
      }
    </div>
    if board.stage is :open { <AnswerButtons student={student} contest_id={board.id}/> }
  </li>
}

view Deadline(due: Moment, has_early_answer: Bool) {
  live next = if has_early_answer { "applies your early answer" } else { "passes the offer on" }

  if clock.has_passed(due) {
    <p class="due late">
      "An answer was due {locale.date_time(due)}. You can still give it, until a coordinator {@next}."
    </p>
  } else {
    <p class="due">"Please answer by {locale.date_time(due)}."</p>
  }
}

view AnswerButtons(student: Student, contest_id: Text) {
  live name = student.standing.name else ""
  live decision = calls.deciding_on(student.standing)

  fn accept() {
    await Server.answers.give(contest_id, @decision.seen, :accept)
    toasts.show("{@name} is going to regionals.", kind: :success)
  }

  fn decline() {
    detail = await giving_up.for_coach(contest_id, student.standing) else return
    question: Text = "Give up the place for {@name}?"
    if await dialog.confirm(question, detail: detail, accept: "Give it up", is_destructive: true) {
      await Server.answers.give(contest_id, @decision.seen, :decline)
    }
  }

  fn answer_early(answer: EarlyAnswer?) {
    await Server.answers.give_early(contest_id, @decision.seen, answer)
  }

  <div class="row answers">
    match student.standing.status {
      :offered => {
        <button aria-label="Decline for {@name}" on.click={await decline()}>"Decline"</button>
        <button class="primary" aria-label="Accept for {@name}" on.click={await accept()}>
          <Icon name={icons.check}/>"Accept"
        </button>
      }
      :accepted => {
        <button class="ghost" aria-label="Withdraw {@name}" on.click={await decline()}>
          "Withdraw"
        </button>
      }
      :declined | :lapsed => {
        <button
          class="ghost"
          aria-label="Put {@name} back in line"
          on.click={await Server.answers.give(contest_id, @decision.seen, :rejoin)}
        >
          "Put back in line"
        </button>
      }
      :waiting => <EarlyButtons
        name={@name}
        given={student.standing.early}
        on.choose={await answer_early(value)}
      />
    }
  </div>
}

view EarlyButtons(name: Str, given: EarlyAnswer?, on.choose: EarlyAnswer?) {
  <div class="early" role="group" aria-label="Early answer for {name}">
    <div class="row">
      if given is not none {
        <button
          class="ghost"
          aria-label="Clear the early answer for {name}"
          on.click={await on.choose(none)}
        >
          "Clear"
        </button>
      }
      for answer in EarlyAnswer.all {
        label = wording.early_answer(answer)
        <button
          aria-label="{label}: {name}"
          aria-pressed={given == answer}
          on.click={await on.choose(answer)}
        >
          if given == answer { <Icon name={icons.check}/> }
          {label}
        </button>
      }
    </div>
    <small class="muted">"A yes takes the place without asking you again."</small>
  </div>
}
