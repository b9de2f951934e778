// The offers that weren't answered in time, which a coordinator may pass on, or apply an early
// answer to.
import calls
import locale
import widgets/dialog
import ../../share/early_answers { EarlyAnswer }
import ../../src/answers
import ../../src/standings { Board, Student }
import ./clock
import ./giving_up
import ./wording

pub view OverdueOffers(board: Board) {
  live overdue = board.students.filter(it => it.standing.due is some(due) and clock.has_passed(due))

  if not @overdue.is_empty() {
    <section class="stack" aria-label="Overdue offers">
      <h2>"Overdue offers"</h2>
      <ul class="team overdue">
        for student in @overdue key student.standing.id {
          <OverdueRow student={student} contest_id={board.id}/>
        }
      </ul>
    </section>
  }
}

view OverdueRow(student: Student, contest_id: Text) {
  live name = student.standing.name else ""
  live decision = calls.deciding_on(student.standing)

  fn pass_on() {
    where_it_goes = await giving_up.for_coordinator(contest_id, student.standing) else return
    detail: Text = "{where_it_goes} The coach can put {@name} back in line."
    question: Text = "Stop holding a place for {@name}?"
    if await dialog.confirm(question, detail: detail, accept: "Pass it on") {
      await Server.answers.pass_on(contest_id, @decision.seen)
    }
  }

  fn apply_early(answer: EarlyAnswer) {
    detail: Text = match answer {
      :yes => "It accepts the place, which only the school's coach can then give up."
      :no => {
        where_it_goes = await giving_up.for_coordinator(contest_id, student.standing) else return
        "This declines the place. {where_it_goes}"
      }
    }

    question: Text = "Apply “{wording.early_answer(answer)}” for {@name}?"
    if await dialog.confirm(question, detail: detail, accept: "Apply it") {
      await Server.answers.apply_early(contest_id, @decision.seen)
    }
  }

  <li tabindex="-1">
    <span class="finish">{wording.ordinal(student.rank)}</span>
    <div>
      <h3>"{@name}, {student.school}"</h3>
      if student.standing.due is some(due) {
        <p class="late">"An answer was due {locale.date_time(due)}."</p>
      }
      if student.standing.early is some(answer) {
        <p class="unused">"Their early answer is “{wording.early_answer(answer)}”."</p>
      }
    </div>
    if student.standing.early is some(answer) {
      <button aria-label="Apply the early answer for {@name}" on.click={await apply_early(answer)}>
        "Apply early answer"
      </button>
    } else {
      <button aria-label="Pass on the place held for {@name}" on.click={await pass_on()}>
        "Pass on"
      </button>
    }
  </li>
}
