// The finishing order, as rows that can be typed in, dragged and removed.
import editing { Draft }
import icons { Icon }
import extra/sortable { Sortable }
import ../../share/pasting { PastedRow }
import ../../share/setup { Finisher }
import ../../src/schools { School }
import ./layout { Empty }
import ./paste_dialog { PasteDialog, school_named }

// Which of the draft's rows to draw, and what to call it.
data Slot { id: Int, at: Size, name: Text }

fn id_of(row: Draft<Finisher>) -> Int { row.id.value() else panic("a row is added with an id") }

fn new_id() -> Int { Random.below(1 << 50) }

// A row's name is focused by this id. With `autofocus`, it would also take the keyboard from the
// row's handle when the row is picked up.
fn name_field(id: Int) -> HtmlName { "finisher-{id}" }

// A student who was listed before keeps their id, and so their answer.
fn from_pasted(rows: [PastedRow], listed: [Finisher], all_schools: [School]) -> List<Finisher> {
  var ids = Map.of(listed, it => (it.identity(), it.id))
  rows.map(row => {
    school = school_named(row.school, all_schools) else panic("the dialog has checked each school")
    id = ids.swap_remove(setup.identity_of(school.id, row.name)) else new_id()
    Finisher { id, name: row.name, school: school.id }
  })
}

pub view FinishersEditor(
  edit finishers: Draft<List<Finisher>>,
  saved: [Finisher],
  all_schools: [School],
) {
  var is_pasting = false
  live slots = List.filled_by(@finishers.size, at => Slot {
    id: id_of(@finishers[at]),
    at,
    name: @finishers[at].name.text(),
  })

  fn move_row(move: sortable.Move<Int>) {
    moved = @finishers.remove(move.from.index)
    @finishers.insert(move.to.index, moved)
  }

  fn add_row() {
    id = new_id()
    @finishers.add().id.set(id)
    Window.focus(name_field(id))
  }

  <section class="stack">
    <div class="row">
      <h2>"Finishing order"</h2>
      <button type="button" class="end" on.click={@is_pasting = true}>
        <Icon name={icons.clipboard_paste}/>"Paste results"
      </button>
    </div>
    if @slots.is_empty() {
      <Empty title="No students yet">
        <p>"Paste the results from a spreadsheet, or add the students one by one, winner first."</p>
      </Empty>
    }
    <Sortable
      class="finishers"
      label="Finishing order"
      items={@slots}
      id={slot => slot.id}
      name={slot => slot.name}
      by_handle_only={true}
      on.move={move_row(value)}
    >
      view row(slot) {
        if slot.at < @finishers.size {
          <FinisherRow
            finisher={edit @finishers[slot.at]}
            rank={slot.at + 1}
            all_schools={all_schools}
            on.remove={@finishers.retain(it => id_of(it) != slot.id)}
          />
        }
      }
    </Sortable>
    <div class="row">
      <button type="button" on.click={add_row()}>
        <Icon name={icons.plus}/>"Add a student"
      </button>
    </div>
    if @is_pasting {
      <PasteDialog
        all_schools={all_schools}
        on.take_rows={
          @finishers.set(from_pasted(value, saved, all_schools))
          @is_pasting = false
        }
        on.close={@is_pasting = false}
      />
    }
  </section>
}

// A row only gets its fields when they're needed, since a thousand lists of schools are slow to
// draw.
view FinisherRow(edit finisher: Draft<Finisher>, rank: Int, all_schools: [School], on.remove) {
  var is_editing = @finisher.name.text().is_blank()
  live school = all_schools.first_where(it => it.id == @finisher.school.text())?.name

  <div class="finisher">
    <span class="rank">"{rank}"</span>
    if @is_editing {
      <FinisherFields finisher={edit @finisher} rank={rank} all_schools={all_schools}/>
    } else {
      <b>{@finisher.name.text()}</b>
      <span class="muted">{@school else "No school"}</span>
    }
    <div class="buttons">
      if not @is_editing {
        <button
          type="button"
          class="ghost icon"
          aria-label="Edit finisher {rank}"
          on.click={
            @is_editing = true
            Window.focus(name_field(id_of(@finisher)))
          }
        >
          <Icon name={icons.pencil}/>
        </button>
      }
      <button
        type="button"
        class="ghost icon"
        aria-label="Remove finisher {rank}"
        on.click={on.remove()}
      >
        <Icon name={icons.x}/>
      </button>
    </div>
  </div>
}

view FinisherFields(edit finisher: Draft<Finisher>, rank: Int, all_schools: [School]) {
  <div>
    <input
      id={name_field(id_of(@finisher))}
      aria-label="Name of finisher {rank}"
      placeholder="Name"
      autocomplete="off"
      value={edit @finisher.name}
    />
  </div>
  <div>
    <select aria-label="School of finisher {rank}" value={edit @finisher.school} required>
      <option value="">"Choose a school"</option>
      for school in all_schools { <option value={school.id}>{school.name}</option> }
    </select>
  </div>
}
