// One contest: where its places stand, and everyone's part in it.
import locale
import widgets/tabs
import ../../src/standings { Board }
import ./contest_actions { ContestActions }
import ./contest_parts { Seats, StageBadge }
import ./contest_tables { FinishingOrder, SchoolTotals }
import ./history_list { HistoryList }
import ./layout { Shell }
import ./my_students { MyStudents }
import ./overdue_offers { OverdueOffers }

table Section | label: Str {
  order       | "Finishing order"
  schools     | "Schools"
  history     | "History"
  rules       | "How it works"
}

view ContestScreen(id: Text, edit show: Section = :order) at "/contests/{id}" in Shell {
  live board = await Server.standings.board(id)
  live limits = @board.list.limits

  <title>{@board.details.title}</title>
  <a class="back" href="/">"← All contests"</a>
  <header>
    <hgroup>
      <div class="row"><h1>{@board.details.title}</h1><StageBadge stage={@board.stage}/></div>
      <p>
        "{@limits.places.with_noun("place", "places")} at regionals, and at most {@limits.per_school} from one school"
      </p>
    </hgroup>
    if @board.is_coordinator { <ContestActions board={@board}/> }
  </header>
  if not @board.details.note.is_blank() { <p class="note">{@board.details.note}</p> }
  <Seats tally={@board.tally} stage={@board.stage}/>
  if @board.is_coordinator {
    <Advice board={@board}/>
    <OverdueOffers board={@board}/>
  }
  if @board.is_coach { <MyStudents board={@board}/> }

  <tabs.Tabs
    id="sections"
    aria-label="Sections"
    items={Section.all}
    selected={@show}
    on.select={@show = value}
  >
    view label(section) { {section.label} }
  </tabs.Tabs>
  <tabs.Panel id="sections">
    match @show {
      :order => <FinishingOrder board={@board}/>
      :schools => <SchoolTotals board={@board}/>
      :history => <HistoryList contest_id={id}/>
      :rules => <Rules days_to_answer={@board.details.days_to_answer}/>
    }
  </tabs.Panel>
}

// Tells a coordinator what needs their attention.
view Advice(board: Board) {
  live coachless = board.schools.filter(it => it.offered > 0 and not it.has_coach)

  if board.stage is :draft {
    <p class="alert">"This is a preview. Coaches see nothing until you send the offers."</p>
  }
  if board.stage is :open and board.tally.offered == 0 {
    <p class="alert success">"No offer is waiting for an answer, so the list can be made final."</p>
  }
  if not @coachless.is_empty() {
    <p class="alert warning">
      <span>
        "Nobody can answer for {locale.list(@coachless.map(it => copy it.name))}. "
        <a href="/schools">"Add a coach."</a>
      </span>
    </p>
  }
}

view Rules(days_to_answer: Int) {
  <ol class="rules">
    <li>"Each school's best finisher is offered a place first, in order of rank."</li>
    <li>"The other places go by rank, passing over any school that has reached its limit."</li>
    <li>"Coaches accept or decline for their own students. An offer counts toward the limits."</li>
    <li>"A declined place goes at once to the first eligible student in that same order."</li>
    <li>
      "A coach can answer early for a student who is waiting. That holds no place, and other schools can't see it. It's used at once when a place is passed down to the student, and a yes takes the place without asking again."
    </li>
    <li>"Nobody's answer takes an offer or an accepted place from anyone else."</li>
    <li>
      "A coordinator may pass on an offer that isn't answered within {days_to_answer.with_noun("day", "days")}."
    </li>
    <li>
      "An offer that comes from a correction doesn't use an early answer. If it isn't answered in time, a coordinator may apply the early answer, and can't pass the offer on."
    </li>
  </ol>
}
