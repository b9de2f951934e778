// What has happened to a contest, newest first.
import locale
import widgets/relative_time { RelativeTime }
import ../../src/history { Entry, NamedMove }
import ../../src/state { Action }
import ./layout { Empty }
import ./wording

pub view HistoryList(contest_id: Text) {
  var before = ""
  live found = Server.history.page(contest_id, @before)

  page = @found else return

  if page.entries.is_empty() {
    <Empty title="Nothing yet"><p>"The history begins when the offers are sent."</p></Empty>
  }
  <ol class="history">
    for entry in page.entries { <HistoryEntry entry={entry}/> }
  </ol>
  <div class="row">
    if not @before.is_empty() { <button on.click={@before = ""}>"Newest"</button> }
    if page.next is some(next) { <button on.click={@before = next}>"Older"</button> }
  </div>
}

view HistoryEntry(entry: Entry) {
  <li>
    <p>
      <b>"{entry.by} {what_they_did(entry.action)}"</b>
      <RelativeTime class="muted" at={entry.at} is_past={true}/>
    </p>
    <ul>
      for i, named in entry.moves key i { <li>"{who(named)} {wording.move(named.move)}."</li> }
      for i, name in entry.renames key i { <li>"{name.was} was renamed {name.now}."</li> }
      if entry.early is some(early) {
        <li class="muted">"{early.by} gave the early answer on {locale.date_time(early.at)}."</li>
      }
    </ul>
  </li>
}

fn what_they_did(action: Action) -> Text {
  match action {
    :sent => "sent the offers"
    :answered => "answered"
    :used_early => "gave an early answer, which was used"
    :applied_early => "applied an early answer to an overdue offer"
    :passed_on => "passed on an overdue offer"
    :finalized => "made the list final"
    :reopened => "reopened the list"
    :corrected(limits) => {
      places = limits.places.with_noun("place", "places")
      "edited the contest, which has {places} and at most {limits.per_school} from one school"
    }
  }
}

fn who(named: NamedMove) -> Text {
  wording.with_finish(named.name else "A student", named.move.rank, named.school)
}
