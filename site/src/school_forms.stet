// The forms that add a school, rename it and give it a coach.
import calls { Seen }
import editing { Draft }
import widgets/dialog
import ../../src/coaches { Coach }
import ../../src/schools { School }
import ./layout { Field }

pub view NewSchoolForm() {
  <form
    class="row"
    on.submit={
      _ = await Server.schools.add(form)
      form.reset()
    }
  >
    <div><input name="name" aria-label="School name" placeholder="School name" required/></div>
    <button class="primary">"Add school"</button>
  </form>
}

pub view RenameDialog(school: School, on.close) {
  var draft = Draft.of(school.name)

  <dialog.Dialog aria-label="Rename {school.name}" on.close={on.close()}>
    <form
      edits={edit @draft}
      key={school.id}
      on.submit={
        await Server.schools.rename(school.id, form)
        on.close()
      }
    >
      <h2>"Rename {school.name}"</h2>
      <Field label="New name" value={edit @draft} required autofocus/>
      <footer>
        <button type="button" on.click={on.close()}>"Cancel"</button>
        <button class="primary">"Save"</button>
      </footer>
    </form>
  </dialog.Dialog>
}

pub view AddCoachDialog(school: School, everyone: [Coach], on.close) {
  live unplaced = everyone.filter(person => person.school_id is none)

  <dialog.Dialog aria-label="Add a coach" on.close={on.close()}>
    <form
      on.submit={
        await Server.coaches.invite(school.id, form)
        on.close()
      }
    >
      <h2>"Add a coach to {school.name}"</h2>
      <Field label="Their name" name="name" required autocomplete="off" autofocus/>
      <Field label="Their email" name="email" type="email" required autocomplete="off"/>
      <footer>
        <button type="button" on.click={on.close()}>"Cancel"</button>
        <button class="primary">"Send invitation"</button>
      </footer>
    </form>
    if not @unplaced.is_empty() {
      <h3>"Or choose someone who has an account"</h3>
      <ul class="list">
        for person in @unplaced {
          <li>
            <div>{person.name}<small>{person.email}</small></div>
            <button
              class="small"
              aria-label="Add {person.email}"
              on.click={
                // allow(unchecked-edit): only people with no school are listed here.
                await Server.coaches.move(person.id, Seen.of(person.school_id), school.id)
                await on.close()
              }
            >
              "Add"
            </button>
          </li>
        }
      </ul>
    }
  </dialog.Dialog>
}
