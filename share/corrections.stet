// What saving a contest's setup would do to its list. The editor shows this before the server does
// it.
import unicode
import ./places { Entrant }
import ./qualifying { Conflict, QualifyingList }
import ./setup { Finisher, Setup, max_finishers }

pub data Refusal { message: Text }

// `list` and `saved` are the contest as it stands. `schools` has each school's name, by its id.
pub fn apply(
  list: QualifyingList,
  saved: Setup,
  wanted: Setup,
  schools: Map<Text, Text>,
) -> QualifyingList fails Refusal {
  // The list has just the students that were asked for, in that order, under those limits.
  claim if succeeds and is_list_of(list, saved) { is_list_of(result, wanted) }

  check_finishers(wanted.finishers, schools)
  check_not_retyped(list.entrants, saved.finishers, wanted.finishers)

  // Fixing a spelling never moves an offer.
  order = setup.as_entrants(wanted.finishers)
  if wanted.limits == saved.limits and order == setup.as_entrants(saved.finishers) { return list }

  list.corrected(order, wanted.limits) catch conflict {
    fail Refusal { message: explain(conflict, saved.finishers, schools) }
  }
}

pub spec fn is_list_of(list: QualifyingList, entered: Setup) -> Bool {
  list.limits == entered.limits
    and list.entrants.size == entered.finishers.size
    and every at, finisher in entered.finishers {
      list.entrants[at].id == finisher.id and list.entrants[at].school == finisher.school
    }
}

fn check_finishers(finishers: [Finisher], schools: Map<Text, Text>) {
  if finishers.size > max_finishers {
    fail Refusal { message: "A contest can have up to {max_finishers.with_commas()} students." }
  }

  if finishers.first_where(it => not schools.has(it.school)) is some(finisher) {
    fail Refusal { message: "Choose a school for {finisher.name}." }
  }

  if setup.find_repeat(finishers) is some(at) {
    name = finishers[at].name
    fail Refusal {
      message: "{name} is listed twice. If they're two students, add a middle initial.",
    }
  }
}

// An answer belongs to a row. So if two teammates' names were swapped by retyping them, one would
// get the other's place.
fn check_not_retyped(entrants: [Entrant], saved: [Finisher], wanted: [Finisher]) {
  answered = Set.of(entrants.filter(it => it.status is not :waiting | :offered).map(it => it.id))
  saved_ids = Map.of(saved, it => ((copy it.school, unicode.name_key(it.name)), it.id))
  for finisher in wanted {
    saved_id = saved_ids.get((finisher.school, unicode.name_key(finisher.name))) else continue
    if saved_id != finisher.id and (answered.has(saved_id) or answered.has(finisher.id)) {
      fail Refusal {
        message: "{finisher.name} was in another row. Move that row instead of retyping the name, so that each answer stays with its student.",
      }
    }
  }
}

fn explain(conflict: Conflict, saved: [Finisher], schools: Map<Text, Text>) -> Text {
  match conflict {
    :drops_student(id) => {
      name = saved.first_where(it => it.id == id)?.name else "A student"
      "{name} has accepted a place, so can't be removed or moved to another school. Their coach can give the place up."
    }
    :over_total(accepted) => "{accepted} places have been accepted, so there can't be fewer."
    :over_school(id, accepted) => {
      name = schools.get(id) else "A school"
      "{name} has accepted {accepted} places, so the limit for a school can't be lower."
    }
  }
}
