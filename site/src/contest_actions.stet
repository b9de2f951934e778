// A coordinator's buttons for a contest.
import calls
import icons { Icon }
import router
import widgets/dialog
import widgets/toasts
import ../../src/contests
import ../../src/stages
import ../../src/standings { Board }

pub view ContestActions(board: Board) {
  live decision = calls.deciding_on(board.list)

  fn send_offers() {
    question: Text = "Send {board.tally.offered.with_noun("offer", "offers")}?"
    detail = "Coaches will see the list, and can start answering. You can still correct it."
    if await dialog.confirm(question, detail: detail, accept: "Send") {
      await Server.stages.send_offers(board.id, @decision.seen)
      toasts.show("The offers are out.", kind: :success)
    }
  }

  fn delete() {
    if await dialog.confirm("Delete this draft?", accept: "Delete", is_destructive: true) {
      await Server.contests.delete(board.id, @decision.seen)
      router.replace("/")
    }
  }

  <div class="row">
    if board.stage is :draft {
      <button class="ghost" on.click={await delete()}>"Delete draft"</button>
    }
    <a class="button" href="/contests/{board.id}/edit"><Icon name={icons.pencil}/>"Edit"</a>
    if board.stage is :draft {
      <button class="primary" disabled={board.students.is_empty()} on.click={await send_offers()}>
        <Icon name={icons.send}/>"Send offers"
      </button>
    }
  </div>
}
