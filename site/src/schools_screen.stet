// The coordinator's list of schools, each with its coaches.
import calls
import icons { Icon }
import locale
import widgets/dialog
import widgets/menus
import ../../src/coaches { Coach }
import ../../src/schools { School }
import ./layout { Empty, Shell }
import ./school_forms { AddCoachDialog, NewSchoolForm, RenameDialog }

view SchoolsScreen() at "/schools" in Shell {
  live all_schools = await Server.schools.list()
  live everyone = await Server.coaches.list()
  live waiting = @everyone.filter(it => it.school_id is none and not it.is_coordinator)

  <title>"Schools"</title>
  <header>
    <hgroup>
      <h1>"Schools"</h1>
      <p>"Only a school's own coaches can answer for its students."</p>
    </hgroup>
    <NewSchoolForm/>
  </header>
  if not @waiting.is_empty() {
    <p class="alert">
      "Waiting to be added to a school: {locale.list(@waiting.map(it => "{it.name} ({it.email})"))}"
    </p>
  }
  if @all_schools.is_empty() {
    <Empty title="No schools yet"><p>"Add each school that took part in the contest."</p></Empty>
  }
  <div class="cards">
    for school in @all_schools { <SchoolCard school={school} everyone={@everyone}/> }
  </div>
}

view SchoolCard(school: School, everyone: [Coach]) {
  live its_coaches = everyone.filter(coach => coach.school_id == school.id)
  live decision = calls.deciding_on(school)
  var is_renaming = false
  var is_adding_coach = false

  action remove() {
    skip if running

    if await dialog.confirm(
      "Remove {school.name}?",
      accept: "Remove school",
      is_destructive: true,
    ) {
      await Server.schools.remove(@decision.seen)
    }
  }

  <article class="card school">
    <header>
      <h2>{school.name}</h2>
      <menus.Menu class="ghost icon" aria-label="More for {school.name}">
        view label() { <Icon name={icons.ellipsis}/> }
        <menus.MenuItem on.click={@is_renaming = true}>"Rename"</menus.MenuItem>
        <menus.MenuItem on.click={remove()}>"Remove"</menus.MenuItem>
      </menus.Menu>
    </header>
    if @its_coaches.is_empty() {
      <p class="warning">"No coach yet, so nobody can answer for its students."</p>
    } else {
      <ul class="list">
        for coach in @its_coaches { <CoachRow coach={coach} school={school}/> }
      </ul>
    }
    <button
      class="small"
      aria-label="Add a coach to {school.name}"
      on.click={@is_adding_coach = true}
    >
      <Icon name={icons.user_plus}/>"Add a coach"
    </button>
    if @is_renaming {
      <RenameDialog school={school} on.close={@is_renaming = false}/>
    }
    if @is_adding_coach {
      <AddCoachDialog school={school} everyone={everyone} on.close={@is_adding_coach = false}/>
    }
  </article>
}

view CoachRow(coach: Coach, school: School) {
  live decision = calls.deciding_on(coach.school_id)

  <li>
    <div>{coach.name}<small>{coach.email}</small></div>
    if coach.is_invited { <span class="badge">"Invited"</span> }
    <button
      class="ghost icon small"
      aria-label="Take {coach.name} off {school.name}"
      on.click={await Server.coaches.move(coach.id, @decision.seen, none)}
    >
      <Icon name={icons.x}/>
    </button>
  </li>
}
