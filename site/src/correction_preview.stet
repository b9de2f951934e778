// Says what a coordinator's unsaved changes would do.
import ../../share/corrections
import ../../share/moves
import ../../share/qualifying { QualifyingList }
import ../../share/setup { Setup }
import ../../src/contests { Editable }
import ../../src/schools { School }
import ./wording

type Outcome = refused(Text) | effects(List<Text>)

fn outcome(saved: Editable, typed: Setup, all_schools: [School]) -> Outcome {
  wanted = corrections.with_kept_rows(saved.list, saved.setup, saved.past.early_ids, typed)
  school_names = Map.of(all_schools, it => (copy it.id, Text(it.name)))
  list = corrections.apply(
    saved.list, saved.setup, saved.past, wanted, school_names,
  ) catch refusal {
    return :refused(refusal.message)
  }

  if saved.stage is :draft { return :effects([]) }
  :effects(
    early_drops(saved, wanted) + status_changes(saved, wanted, list) + renames(saved, wanted)
  )
}

fn early_drops(saved: Editable, wanted: Setup) -> List<Text> {
  corrections.losing_early_answers(saved.setup, saved.past.early_ids, wanted)
    .map(it => "{it.name}'s early answer is dropped, and won't come back.")
}

fn status_changes(saved: Editable, wanted: Setup, list: QualifyingList) -> List<Text> {
  moves.between(saved.list.entrants, list.entrants, saved.list.limits).filter_map(move => {
    if move.now == :offered {
      some("{wanted.finishers[move.rank - 1].name} gets an offer.")
    } else if move.was is :offered {
      some("{(try saved.setup.finishers.first_where(it => it.id == move.id)).name} loses an offer.")
    } else if move.now is some(status) {
      name = wanted.finishers[move.rank - 1].name
      some("{name} is entered again, and is still {wording.as_they_left(status)}.")
    } else {
      none
    }
  })
}

fn renames(saved: Editable, wanted: Setup) -> List<Text> {
  saved.list.entrants
    .filter(it => it.status is not :waiting or saved.past.early_ids.has(it.id))
    .filter_map(entrant => {
      was = try saved.setup.finishers.first_where(it => it.id == entrant.id)
      now = try wanted.finishers.first_where(it => it.id == entrant.id)
      if was.name == now.name { return none }
      some("{was.name} is renamed {now.name}, and counts as the same student.")
    })
}

// `wanted` is none while some field isn't filled in.
pub view CorrectionPreview(saved: Editable, wanted: Setup?, all_schools: [School]) {
  live found = wanted.map(it => outcome(saved, it, all_schools))

  <div class="preview" role="status">
    match @found {
      some(:refused(message)) => <p class="alert danger">{message}</p>
      some(:effects(effects)) if not effects.is_empty() => {
        <h3>"When you save"</h3>
        <ul>
          for i, effect in effects key i { <li>{effect}</li> }
        </ul>
      }
      some(:effects(_)) if saved.stage is :open => {
        <p class="muted">"The offers are out. So far, your changes don't affect any of them."</p>
      }
      else => {}
    }
  </div>
}
