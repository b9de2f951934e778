// A coordinator's buttons for a contest.
import calls
import icons { Icon }
import router
import widgets/dialog
import widgets/toasts
import ../../src/contests
import ../../src/stages
import ../../src/standings { Board }
import ./team_sheet

pub view ContestActions(board: Board) {
  live decision = calls.deciding_on(board.list)

  fn send_offers() {
    question: Text = "Send {board.tally.offered.with_noun("offer", "offers")}?"
    detail = "Each coach gets an email, and can start answering. You can still correct it."
    if await dialog.confirm(question, detail: detail, accept: "Send") {
      await Server.stages.send_offers(board.id, @decision.seen)
      toasts.show("The offers are out.", kind: :success)
    }
  }

  fn delete() {
    if await dialog.confirm("Delete this draft?", accept: "Delete", is_destructive: true) {
      await Server.contests.delete(board.id, @decision.seen)
      router.replace("/")
    }
  }

  fn finalize() {
    detail = "Coaches won't be able to change their answers, unless you reopen it. Any early answers are cleared."
    if await dialog.confirm("Make this list final?", detail: detail, accept: "Make it final") {
      await Server.stages.finalize(board.id, @decision.seen)
    }
  }

  <div class="row">
    match board.stage {
      :draft => {
        <button class="ghost" on.click={await delete()}>"Delete draft"</button>
        <EditLink id={board.id}/>
        <button class="primary" disabled={board.students.is_empty()} on.click={await send_offers()}>
          <Icon name={icons.send}/>"Send offers"
        </button>
      }
      :open => {
        <EditLink id={board.id}/>
        if board.tally.accepted > 0 { <DownloadButton board={board}/> }
        if board.tally.offered == 0 {
          <button class="primary" on.click={await finalize()}>
            <Icon name={icons.lock}/>"Finalize"
          </button>
        }
      }
      :final => {
        <button class="ghost" on.click={await Server.stages.reopen(board.id, @decision.seen)}>
          "Reopen"
        </button>
        <DownloadButton board={board}/>
      }
    }
  </div>
}

view EditLink(id: Text) {
  <a class="button" href="/contests/{id}/edit"><Icon name={icons.pencil}/>"Edit"</a>
}

view DownloadButton(board: Board) {
  <button on.click={team_sheet.download(board)}>
    <Icon name={icons.download}/>"Download the team"
  </button>
}
