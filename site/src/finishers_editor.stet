// The finishing order, as rows that can be typed in, dragged and removed.
import editing { Draft }
import icons { Icon }
import extra/sortable { Sortable }
import ../../share/setup { Finisher }
import ../../src/schools { School }
import ./layout { Empty }

// Which of the draft's rows to draw, and what to call it.
data Slot { id: Int, at: Size, name: Text }

fn id_of(row: Draft<Finisher>) -> Int { row.id.value() else panic("a row is added with an id") }

fn new_id() -> Int { Random.below(1 << 50) }

pub view FinishersEditor(edit finishers: Draft<List<Finisher>>, all_schools: [School]) {
  live slots = List.filled_by(@finishers.size, at => Slot {
    id: id_of(@finishers[at]),
    at,
    name: @finishers[at].name.text(),
  })

  fn add_row() {
    id = new_id()
    @finishers.add().id.set(id)
    Window.focus("name-{id}")
  }

  fn move_row(move: sortable.Move<Int>) {
    moved = @finishers.remove(move.from.index)
    @finishers.insert(move.to.index, moved)
  }

  <section class="stack">
    <h2>"Finishing order"</h2>
    if all_schools.is_empty() {
      <p class="alert warning">
        <span>"There are no schools to choose from. "<a href="/schools">"Add them first."</a></span>
      </p>
    }
    if @slots.is_empty() {
      <Empty title="No students yet"><p>"Start with the winner, and break any ties."</p></Empty>
    }
    <Sortable
      class="finishers"
      label="Finishing order"
      items={@slots}
      id={slot => slot.id}
      name={slot => slot.name}
      by_handle_only={true}
      on.move={move_row(value)}
    >
      view row(slot) {
        if slot.at < @finishers.size {
          <FinisherRow
            finisher={edit @finishers[slot.at]}
            rank={slot.at + 1}
            all_schools={all_schools}
            on.remove={@finishers.retain(it => id_of(it) != slot.id)}
          />
        }
      }
    </Sortable>
    <div class="row">
      <button type="button" on.click={add_row()}><Icon name={icons.plus}/>"Add a student"</button>
    </div>
  </section>
}

view FinisherRow(edit finisher: Draft<Finisher>, rank: Int, all_schools: [School], on.remove) {
  <div class="finisher">
    <span class="rank">"{rank}"</span>
    <div>
      <input
        id="name-{id_of(@finisher)}"
        aria-label="Name of finisher {rank}"
        placeholder="Name"
        autocomplete="off"
        value={edit @finisher.name}
      />
    </div>
    <div>
      <select aria-label="School of finisher {rank}" value={edit @finisher.school} required>
        <option value="">"Choose a school"</option>
        for school in all_schools { <option value={school.id}>{school.name}</option> }
      </select>
    </div>
    <button
      type="button"
      class="ghost icon"
      aria-label="Remove finisher {rank}"
      on.click={on.remove()}
    >
      <Icon name={icons.x}/>
    </button>
  </div>
}
