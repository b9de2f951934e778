// The first screen lists the contests that this person may see.
import icons { Icon }
import router
import widgets/dialog
import ../../src/account
import ../../src/contests
import ../../src/standings { Summary }
import ./contest_parts { Seats, StageBadge }
import ./layout { Empty, Field, Shell }

view HomeScreen() at "/" in Shell {
  live school = await Server.account.my_school()
  live is_coordinator = await Server.account.is_coordinator()
  live summaries = await Server.standings.overview()
  var is_adding = false

  <header>
    <hgroup>
      <h1>"Contests"</h1>
      if @school is some(name) { <p>"You answer for {name}."</p> }
    </hgroup>
    if @is_coordinator {
      <button class="primary" on.click={@is_adding = true}>
        <Icon name={icons.plus}/>"New contest"
      </button>
    }
  </header>
  if @summaries.is_empty() {
    <NoContests is_coordinator={@is_coordinator} has_school={@school is not none}/>
  }
  <div class="cards">
    for summary in @summaries { <ContestCard summary={summary}/> }
  </div>
  if @is_adding { <NewContestDialog on.close={@is_adding = false}/> }
}

view NoContests(is_coordinator: Bool, has_school: Bool) {
  if is_coordinator {
    <Empty title="No contests yet">
      <ol class="first-steps">
        <li><a href="/schools">"Add the schools"</a>", and invite their coaches."</li>
        <li>"Start a contest, and enter its finishing order."</li>
        <li>"Check who qualifies, and send the offers."</li>
      </ol>
    </Empty>
  } else if has_school {
    <Empty title="No results yet">
      <p>"A contest appears here as soon as the coordinator sends its offers."</p>
    </Empty>
  } else {
    <Empty title="You don't have a school yet">
      <p>"Ask the district's coordinator to add you as your school's coach."</p>
    </Empty>
  }
}

view ContestCard(summary: Summary) {
  <article class="card contest">
    <header>
      <h2><a href="/contests/{summary.id}">{summary.title}</a></h2>
      <StageBadge stage={summary.stage}/>
    </header>
    <p class="muted">{summary.entrant_count.with_noun("student", "students")}</p>
    <Seats tally={summary.tally} stage={summary.stage}/>
    if summary.stage is :open and summary.my_open_offers > 0 {
      <p class="to-do">
        "{summary.my_open_offers.with_noun("offer needs", "offers need")} your answer"
      </p>
    }
  </article>
}

view NewContestDialog(on.close) {
  <dialog.Dialog aria-label="New contest" on.close={on.close()}>
    <form
      on.submit={
        id = await Server.contests.add(form)
        router.push("/contests/{id}/edit")
      }
    >
      <h2>"New contest"</h2>
      <Field label="Title" name="title" placeholder="Grade 8 District Final" required autofocus/>
      <div class="pair">
        <Field label="Regional places" name="places" inputmode="numeric" required/>
        <Field label="Most from one school" name="per_school" inputmode="numeric" required/>
      </div>
      <p class="muted">"Coaches see nothing until you send the offers."</p>
      <footer>
        <button type="button" on.click={on.close()}>"Cancel"</button>
        <button class="primary">"Enter the results"</button>
      </footer>
    </form>
  </dialog.Dialog>
}
