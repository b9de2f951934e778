// Takes a whole finishing order at once.
import calls
import locale
import widgets/dialog
import ../../share/pasting { PastedRow }
import ../../share/spelling
import ../../src/schools { School, SchoolName }

type Reading = rows(List<PastedRow>) | problem(Text)

fn reading_of(text: Str) -> Reading {
  :rows(pasting.read_rows(text) catch bad { return :problem("Line {bad.number}: {bad.reason}") })
}

pub fn school_named(name: Str, all_schools: [School]) -> read School? {
  from all_schools

  wanted = spelling.name_key(name)
  all_schools.first_where(it => spelling.name_key(it.name) == wanted)
}

fn unknown_schools(rows: [PastedRow], all_schools: [School]) -> List<Text> {
  var seen = Set.of(all_schools.map(it => spelling.name_key(it.name))), unknown = List<Text>()
  for row in rows {
    if seen.add(spelling.name_key(row.school)) { unknown.push(row.school) }
  }

  unknown
}

// It only passes on rows whose schools are all known, since a misspelled school would get a limit
// and a best finisher of its own.
pub view PasteDialog(all_schools: [School], on.take_rows: List<PastedRow>, on.close) {
  var text = ""
  live reading = reading_of(@text)
  live rows: List<PastedRow> = if @reading is :rows(found) { found } else { [] }
  live unknown = unknown_schools(@rows, all_schools)

  <dialog.Dialog class="paste" aria-label="Paste the results" on.close={on.close()}>
    <div class="stack">
      <h2>"Paste the results"</h2>
      <label>
        "One student on each line, the winner first"
        <textarea
          aria-label="Results"
          placeholder="Ada Lindqvist, Lakeside\nBen Okafor, Oak Ridge"
          value={edit @text}
          autofocus
        ></textarea>
        <small>"Copy the name and school columns from a spreadsheet. They replace the list."</small>
      </label>
      if @reading is :problem(message) { <p class="alert danger" role="alert">{message}</p> }
      if not @unknown.is_empty() { <UnknownSchools names={@unknown}/> }
      <footer>
        <button type="button" on.click={on.close()}>"Cancel"</button>
        <button
          type="button"
          class="primary"
          disabled={@rows.is_empty() or not @unknown.is_empty()}
          on.click={on.take_rows(@rows)}
        >
          "Use {@rows.size.with_noun("student", "students")}"
        </button>
      </footer>
    </div>
  </dialog.Dialog>
}

view UnknownSchools(names: List<Text>) {
  <div class="alert warning" role="alert">
    <div class="stack">
      <p>"Not on the district's list: {locale.list(names)}. Check the spelling."</p>
      <div>
        <button
          type="button"
          class="small"
          on.click={
            for name in copy names {
              checked = SchoolName.of(name) else fail calls.invalid("“{name}” is too long.")
              _ = await Server.schools.add(checked)
            }
          }
        >
          "Add {names.size.with_noun("new school", "new schools")}"
        </button>
      </div>
    </div>
  </div>
}
