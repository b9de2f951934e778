// The coordinator's list of schools.
import ../../src/schools
import ./layout { Empty, Shell }

view SchoolsScreen() at "/schools" in Shell {
  live all = await Server.schools.list()

  <title>"Schools"</title>
  <header>
    <hgroup>
      <h1>"Schools"</h1><p>"Only a school's own coaches can answer for its students."</p>
    </hgroup>
    <NewSchoolForm/>
  </header>
  if @all.is_empty() {
    <Empty title="No schools yet"><p>"Add each school that took part in the contest."</p></Empty>
  }
  <div class="cards">
    for school in @all {
      <article class="card school"><h2>{school.name}</h2></article>
    }
  </div>
}

view NewSchoolForm() {
  <form
    class="row"
    on.submit={
      _ = await Server.schools.add(form)
      form.reset()
    }
  >
    <div><input name="name" aria-label="School name" placeholder="School name" required/></div>
    <button class="primary">"Add school"</button>
  </form>
}
