// What saving a contest's setup would do to its list. The editor shows this before the server does
// it.
import ./places { Entrant }
import ./qualifying { Conflict, QualifyingList }
import ./setup { Finisher, Setup, max_finishers }
import ./spelling

pub data Refusal { message: Text }

// `list` and `saved` are the contest as it stands, and `former` has the rows that have been renamed
// or removed since its offers were sent, as they were. `schools` has each school's name, by its id.
pub fn apply(
  list: QualifyingList,
  saved: Setup,
  former: [Finisher],
  wanted: Setup,
  schools: Map<Text, Text>,
) -> QualifyingList fails Refusal {
  // The list has just the students that were asked for, in that order, under those limits.
  claim if succeeds and is_list_of(list, saved) { is_list_of(result, wanted) }

  // The harm: a student gets another's answer, or loses their own, by being typed into another row.
  claim if succeeds {
    every now in wanted.finishers {
      every was in saved.finishers { not is_retyped(was, now, list, saved) }
        and every was in former { not is_retyped(was, now, list, saved) }
    }
  }

  check_finishers(wanted.finishers, schools)
  check_not_retyped(list, saved, former, wanted.finishers)

  // Fixing a spelling never moves an offer.
  order = setup.as_entrants(wanted.finishers)
  if wanted.limits == saved.limits and order == setup.as_entrants(saved.finishers) { return list }

  list.corrected(order, wanted.limits) catch conflict {
    fail Refusal { message: explain(conflict, saved.finishers, schools) }
  }
}

pub spec fn is_list_of(list: QualifyingList, entered: Setup) -> Bool {
  list.limits == entered.limits
    and list.entrants.size == entered.finishers.size
    and every at, finisher in entered.finishers {
      list.entrants[at].id == finisher.id and list.entrants[at].school == finisher.school
    }
}

fn check_finishers(finishers: [Finisher], schools: Map<Text, Text>) {
  if finishers.size > max_finishers {
    fail Refusal { message: "A contest can have up to {max_finishers.with_commas()} students." }
  }

  if finishers.first_where(it => not schools.has(it.school)) is some(finisher) {
    fail Refusal { message: "Choose a school for {finisher.name}." }
  }

  if setup.find_repeat(finishers) is some(at) {
    name = finishers[at].name
    fail Refusal {
      message: "{name} is listed twice. If they're two students, add a middle initial.",
    }
  }
}

// Whether `now` gives its row a name that another row has had, and one of the two has an answer.
spec fn is_retyped(was: Finisher, now: Finisher, list: QualifyingList, saved: Setup) -> Bool {
  was.id != now.id
    and is_namesake(was, now)
    and not (any it in saved.finishers { it.id == now.id and is_namesake(it, now) })
    and any it in list.entrants {
      (it.id == was.id or it.id == now.id)
        and (it.status is :accepted | :declined | :lapsed or it.has_rejoined)
    }
}

spec fn is_namesake(a: Finisher, b: Finisher) -> Bool {
  a.school == b.school and spelling.name_key(a.name) == spelling.name_key(b.name)
}

data Row { id: Int, name_key: Text, school: Text }

fn row_of(finisher: Finisher) -> Row {
  Row { id: finisher.id, name_key: spelling.name_key(finisher.name), school: finisher.school }
}

// An answer belongs to a row. So if two teammates' names were swapped by retyping them, in one save
// or in several, one would get the other's place.
fn check_not_retyped(list: QualifyingList, saved: Setup, former: [Finisher], wanted: [Finisher]) {
  claim if succeeds {
    every now in wanted {
      every was in saved.finishers { not is_retyped(was, now, list, saved) }
        and every was in former { not is_retyped(was, now, list, saved) }
    }
  }

  answered = list.entrants.filter(it => it.status is not :waiting | :offered or it.has_rejoined)
  if answered.is_empty() { return }
  (rows, former_rows) = (saved.finishers.map(row_of), former.map(row_of))
  for finisher in wanted {
    row = row_of(finisher)
    if not rows.has(row) and (clashes(row, rows, answered) or clashes(row, former_rows, answered)) {
      fail Refusal {
        message: "{finisher.name} was in another row. Move that row instead of retyping the name, so that each answer stays with its student.",
      }
    }
  }
}

fn clashes(row: Row, others: [Row], answered: [Entrant]) -> Bool {
  others.any(other => {
    other.name_key == row.name_key
      and other.school == row.school
      and other.id != row.id
      and answered.any(it => it.id == row.id or it.id == other.id)
  })
}

fn explain(conflict: Conflict, saved: [Finisher], schools: Map<Text, Text>) -> Text {
  match conflict {
    :drops_student(id) => {
      name = saved.first_where(it => it.id == id)?.name else "A student"
      "{name} has accepted a place, so can't be removed or moved to another school. Their coach can give the place up."
    }
    :over_total(accepted) => "{accepted} places have been accepted, so there can't be fewer."
    :over_school(id, accepted) => {
      name = schools.get(id) else "A school"
      "{name} has accepted {accepted} places, so the limit for a school can't be lower."
    }
  }
}
