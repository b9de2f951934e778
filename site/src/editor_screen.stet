// Where a coordinator enters or corrects a contest. Nothing changes until they save, so a
// correction that takes several moves is made all at once.
import calls
import drafts
import editing { Draft }
import router
import ../../share/setup { Setup }
import ../../src/contests
import ../../src/schools
import ./correction_preview { CorrectionPreview }
import ./finishers_editor { FinishersEditor }
import ./layout { Field, Shell }

view EditorScreen(id: Text) at "/contests/{id}/edit" in Shell {
  live saved = await Server.contests.editable(id)
  live all_schools = await Server.schools.list()
  live decision = calls.deciding_on(@saved.list)
  live early_decision = calls.deciding_on(@saved.past.early_ids)
  var draft = Draft.of(@saved.setup)

  <title>"Edit {@saved.setup.details.title}"</title>
  <h1>"Edit {@saved.setup.details.title}"</h1>
  <form
    class="editor"
    edits={edit @draft}
    key={id}
    on.submit={
      await Server.contests.save(id, @decision.seen, form, seen_early: @early_decision.seen)
      router.push("/contests/{id}")
    }
  >
    <FinishersEditor
      finishers={edit @draft.finishers}
      saved={@saved.setup.finishers}
      all_schools={@all_schools}
    />
    <aside class="card stack">
      <Settings draft={edit @draft}/>
      <CorrectionPreview saved={@saved} wanted={@draft.value()} all_schools={@all_schools}/>
      <drafts.Autosave name="contest {id}"/>
      <footer>
        <button
          type="button"
          on.click={
            form.reset()
            router.push("/contests/{id}")
          }
        >
          "Cancel"
        </button>
        <button class="primary">"Save"</button>
      </footer>
    </aside>
  </form>
}

view Settings(edit draft: Draft<Setup>) {
  <Field label="Title" value={edit @draft.details.title} required/>
  <div class="pair">
    <Field label="Regional places" value={edit @draft.limits.places} inputmode="numeric"/>
    <Field label="Most from one school" value={edit @draft.limits.per_school} inputmode="numeric"/>
  </div>
  <Field
    label="Days to answer an offer"
    value={edit @draft.details.days_to_answer}
    inputmode="numeric"
  />
  <label>
    "Note for coaches"
    <textarea
      value={edit @draft.details.note}
      placeholder="When and where regionals are"
    ></textarea>
  </label>
}
