// What saving a contest's setup would do to its list. The editor shows this before the server does
// it.
import ./places { Entrant }
import ./qualifying { Conflict, Earlier, QualifyingList }
import ./setup { Finisher, Identity, Setup, StudentName, max_finishers }
import ./spelling

pub data Refusal { message: Text }

// What has become of a contest's students since its offers were sent.
pub data Past {
  // The names that have been given up, oldest first, each with the id of its student's latest row.
  former: List<Finisher> = [],
  // The students who have left a school's results and haven't come back.
  absent: Map<Identity, Absent> = Map(),
  // The id and school of each listed student who has had a new offer since they last rejoined.
  reoffered: Set<(Int, Text)> = Set(),
}

// A student as they left. `answered_as` has any earlier names since their first answer.
pub data Absent {
  name: StudentName,
  entrant: Entrant,
  answered_as: List<StudentName> = [],
  is_reoffered: Bool = false,
} where not entrant.holds_place()

// A student who is removed and typed in again in one save has never left, so they keep their row.
// If they have an answer, `apply` refuses the save instead.
pub fn with_kept_rows(list: QualifyingList, saved: Setup, take wanted: Setup) -> Setup {
  wanted_ids = Set.of(wanted.finishers.map(it => it.id))
  answered_ids = Set.of(list.entrants.filter(it => it.has_answer()).map(it => it.id))
  removed = saved.finishers.filter(it => not wanted_ids.has(it.id) and not answered_ids.has(it.id))
  if removed.is_empty() { return wanted }
  old_ids = Map.of(removed, it => (it.identity(), it.id))
  for edit row in wanted.finishers {
    is_new = not saved.finishers.any(it => it.id == row.id)
    if is_new and old_ids.get(row.identity()) is some(id) { row.id = id }
  }

  wanted
}

// `list` and `saved` are the contest as it stands. `schools` has each school's name, by its id.
pub fn apply(
  list: QualifyingList,
  saved: Setup,
  past: Past,
  wanted: Setup,
  schools: Map<Text, Text>,
) -> QualifyingList fails Refusal {
  // The list has just the students that were asked for, in that order, under those limits.
  claim if succeeds and is_list_of(list, saved) { is_list_of(result, wanted) }

  // The harm: a student gets another's answer, or loses their own, by being typed into another row.
  claim if succeeds {
    every now in wanted.finishers {
      comes_back(now, saved, past)
        or (every was in saved.finishers { not is_retyped(was, now, list, saved) }
          and (is_own_name(now, past.former)
            or every was in past.former { not is_retyped(was, now, list, saved) }))
    }
  }

  check_finishers(wanted.finishers, schools)
  changed = wanted.finishers.filter(it => not saved.finishers.has(it))
  typed = changed.filter(it => not comes_back(it, saved, past))
  earlier = recall(saved, past, changed)
  check_not_replaced(list, saved, earlier, wanted.finishers, typed)
  check_not_absent(saved, past, typed)
  check_not_retyped(list, saved, past.former, typed)

  // Fixing a spelling never moves an offer.
  order = setup.as_entrants(wanted.finishers)
  if wanted.limits == saved.limits and order == setup.as_entrants(saved.finishers) { return list }

  list.corrected(order, wanted.limits, earlier) catch conflict {
    fail Refusal { message: explain(conflict, saved.finishers, schools) }
  }
}

fn recall(saved: Setup, past: Past, rows: [Finisher]) -> Earlier {
  claim every entrant in result.returning { not entrant.holds_place() }

  var earlier = Earlier { reoffered: past.reoffered }
  for row in rows {
    if past.absent.get(row.identity()) is some(student) and is_entered(row, saved) {
      earlier.returning.push(Entrant { ..student.entrant, id: row.id, school: row.school })
      if student.is_reoffered { _ = earlier.reoffered.add((row.id, row.school)) }
    }
  }

  earlier
}

// Whether this row has the name that a student left its school with, and is new to that school.
fn comes_back(row: Finisher, saved: Setup, past: Past) -> Bool {
  past.absent.has(row.identity()) and is_entered(row, saved)
}

fn is_entered(row: Finisher, saved: Setup) -> Bool {
  not saved.finishers.any(it => it.id == row.id and it.school == row.school)
}

pub spec fn is_list_of(list: QualifyingList, entered: Setup) -> Bool {
  list.limits == entered.limits
    and list.entrants.size == entered.finishers.size
    and every at, finisher in entered.finishers {
      list.entrants[at].id == finisher.id and list.entrants[at].school == finisher.school
    }
}

fn check_finishers(finishers: [Finisher], schools: Map<Text, Text>) {
  if finishers.size > max_finishers {
    fail Refusal { message: "A contest can have up to {max_finishers.with_commas()} students." }
  }

  if finishers.first_where(it => not schools.has(it.school)) is some(finisher) {
    fail Refusal { message: "Choose a school for {finisher.name}." }
  }

  if setup.find_repeat(finishers) is some(at) {
    name = finishers[at].name
    fail Refusal {
      message: "{name} is listed twice. If they're two students, add a middle initial.",
    }
  }
}

// A new name may be the removed student's, spelled another way, and would start afresh. Only the
// coordinator can tell.
fn check_not_replaced(
  list: QualifyingList,
  saved: Setup,
  earlier: Earlier,
  wanted: [Finisher],
  typed: [Finisher],
) {
  kept_ids = Set.of(wanted.map(it => it.id))
  removed = list.entrants.filter(it => {
    not kept_ids.has(it.id) and (it.status is :declined | :lapsed or earlier.is_back_in_line(it))
  })

  if removed.is_empty() { return }
  names = Set.of(saved.finishers.map(it => it.identity()))
  for row in typed {
    if is_entered(row, saved)
        and not names.has(row.identity())
        and removed.first_where(it => it.school == row.school) is some(student) {
      name = name_of(student.id, saved.finishers)
      fail Refusal {
        message: "This removes {name}, who has an answer, and adds {row.name} to the same school. If they're one student, edit {name}'s own row instead. If not, save the removal first.",
      }
    }
  }
}

// An answer guards a student's names while they're out of the results too.
fn check_not_absent(saved: Setup, past: Past, typed: [Finisher]) {
  var guarded = Map<Identity, StudentName>()
  for (school, key), student in past.absent {
    if student.entrant.has_answer() { guarded[(school, key)] = student.name }
    for name in student.answered_as { guarded[(school, spelling.name_key(name))] = student.name }
  }

  for row in typed {
    if guarded.get(row.identity()) is some(left_as)
        and not saved.finishers.any(it => it.id == row.id and it.identity() == row.identity()) {
      fail Refusal {
        message: "{row.name} was in another row. Add {left_as} as a new row instead, so that each answer stays with its student.",
      }
    }
  }
}

// Whether `now` gives its row a name that another row has had, and one of the two has an answer.
spec fn is_retyped(was: Finisher, now: Finisher, list: QualifyingList, saved: Setup) -> Bool {
  was.id != now.id
    and is_namesake(was, now)
    and not (any it in saved.finishers { it.id == now.id and is_namesake(it, now) })
    and any it in list.entrants {
      (it.id == was.id or it.id == now.id)
        and (it.status is :accepted | :declined | :lapsed or it.has_rejoined)
    }
}

// Whether this row's student was the last to give up that name.
spec fn is_own_name(now: Finisher, former: [Finisher]) -> Bool {
  any at, was in former {
    was.id == now.id
      and is_namesake(was, now)
      and every i in at + 1..former.size { not is_namesake(former[i], now) }
  }
}

spec fn is_namesake(a: Finisher, b: Finisher) -> Bool {
  a.school == b.school and spelling.name_key(a.name) == spelling.name_key(b.name)
}

data Row { id: Int, name_key: Text, school: Text }

fn row_of(finisher: Finisher) -> Row {
  Row { id: finisher.id, name_key: spelling.name_key(finisher.name), school: finisher.school }
}

// An answer belongs to a row. So if two teammates' names were swapped by retyping them, in one save
// or in several, one would get the other's place.
fn check_not_retyped(list: QualifyingList, saved: Setup, former: [Finisher], wanted: [Finisher]) {
  claim if succeeds {
    every now in wanted {
      every was in saved.finishers { not is_retyped(was, now, list, saved) }
        and (is_own_name(now, former)
          or every was in former { not is_retyped(was, now, list, saved) })
    }
  }

  answered = list.entrants.filter(it => it.has_answer())
  if answered.is_empty() { return }
  (rows, former_rows) = (saved.finishers.map(row_of), former.map(row_of))
  for finisher in wanted {
    row = row_of(finisher)
    if rows.has(row) { continue }
    last = former_rows.last_where(it => it.name_key == row.name_key and it.school == row.school)
    is_own = last?.id == row.id
    if clashes(row, rows, answered) or (not is_own and clashes(row, former_rows, answered)) {
      fail Refusal {
        message: "{finisher.name} was in another row. Move that row instead of retyping the name, so that each answer stays with its student.",
      }
    }
  }
}

fn clashes(row: Row, others: [Row], answered: [Entrant]) -> Bool {
  others.any(other => {
    other.name_key == row.name_key
      and other.school == row.school
      and other.id != row.id
      and answered.any(it => it.id == row.id or it.id == other.id)
  })
}

fn explain(conflict: Conflict, saved: [Finisher], schools: Map<Text, Text>) -> Text {
  match conflict {
    :drops_student(id) => {
      name = name_of(id, saved)
      "{name} has accepted a place, so can't be removed or moved to another school. Their coach can give the place up."
    }
    :over_total(accepted) => "{accepted} places have been accepted, so there can't be fewer."
    :over_school(id, accepted) => {
      name = schools.get(id) else "A school"
      "{name} has accepted {accepted} places, so the limit for a school can't be lower."
    }
  }
}

fn name_of(id: Int, saved: [Finisher]) -> Text {
  saved.first_where(it => it.id == id)?.name else "A student"
}
