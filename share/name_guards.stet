// Refuses a correction whose names could part a student from their answer. An answer belongs to a
// row, and a student is known by their name, so the two have to stay together.
import ./corrections { Refusal }
import ./free_place { Earlier }
import ./past { Past, is_entered }
import ./places { Entrant }
import ./qualifying { QualifyingList }
import ./setup { Finisher, Identity, Setup, StudentName }
import ./spelling

// `changed` has the rows of `wanted` that aren't saved just as they are, and `earlier` has the
// students whom those enter again.
pub fn check_names(
  list: QualifyingList,
  saved: Setup,
  past: Past,
  earlier: Earlier,
  wanted: [Finisher],
  changed: [Finisher],
) {
  typed = changed.filter(it => not past.comes_back(it, list))
  check_not_replaced(list, saved, earlier, wanted, typed)
  check_not_absent(saved, past, typed)
  check_not_retyped(list, saved, past, typed)
}

// The listed students whose names are guarded.
pub fn with_any_answer(list: QualifyingList, early_ids: Set<Int>) -> List<Entrant> {
  list.entrants.filter(it => it.has_answer() or early_ids.has(it.id))
}

// A new name may be the removed student's, spelled another way, and would start afresh. Only the
// coordinator can tell.
fn check_not_replaced(
  list: QualifyingList,
  saved: Setup,
  earlier: Earlier,
  wanted: [Finisher],
  typed: [Finisher],
) {
  kept_ids = Set.of(wanted.map(it => it.id))
  removed = list.entrants.filter(it => {
    not kept_ids.has(it.id) and (it.status is :declined | :lapsed or earlier.is_back_in_line(it))
  })

  if removed.is_empty() { return }
  names = Set.of(saved.finishers.map(it => it.identity()))
  for row in typed {
    if is_entered(row, list)
        and not names.has(row.identity())
        and removed.first_where(it => it.school == row.school) is some(student) {
      name = setup.name_of(student.id, saved.finishers)
      fail Refusal {
        message: "This removes {name}, who has an answer, and adds {row.name} to the same school. If they're one student, edit {name}'s own row instead. If not, save the removal first.",
      }
    }
  }
}

// An answer guards a student's names while they're out of the results too.
fn check_not_absent(saved: Setup, past: Past, typed: [Finisher]) {
  claim if succeeds {
    every now in typed {
      if past.absent.get(now.identity()) is some(left) and left.entrant.has_answer() {
        any it in saved.finishers { it.id == now.id and is_namesake(it, now) }
      }
    }
  }

  var by_earlier_name = Map<Identity, StudentName>()
  for (school, _), student in past.absent {
    for name in student.answered_as {
      by_earlier_name[setup.identity_of(school, name)] = student.name
    }
  }

  for row in typed {
    left_as = match past.absent.get(row.identity()) {
      some(student) if student.entrant.has_answer() => student.name
      else => by_earlier_name.get(row.identity()) else continue
    }

    if not saved.finishers.any(it => it.id == row.id and it.identity() == row.identity()) {
      fail Refusal {
        message: "{row.name} was in another row. Add {left_as} as a new row instead, so that each answer stays with its student.",
      }
    }
  }
}

// A name's key is slow to work out, so this keeps it.
data Row { id: Int, identity: Identity }

fn row_of(finisher: Finisher) -> Row { Row { id: finisher.id, identity: finisher.identity() } }

// An answer belongs to a row. So if two teammates' names were swapped by retyping them, in one save
// or in several, one would get the other's place.
fn check_not_retyped(list: QualifyingList, saved: Setup, past: Past, wanted: [Finisher]) {
  claim if succeeds {
    every now in wanted { may_have_name(now, list, saved, past) }
  }

  answered = with_any_answer(list, past.early_ids)
  if answered.is_empty() { return }
  (rows, former_rows) = (saved.finishers.map(row_of), past.former.map(row_of))
  for at, finisher in wanted {
    invariant every now in wanted[..at] { may_have_name(now, list, saved, past) }

    row = row_of(finisher)
    if rows.has(row) { continue }
    last = former_rows.last_where(it => it.identity == row.identity)
    is_own = last?.id == row.id
    if clashes(row, rows, answered) or (not is_own and clashes(row, former_rows, answered)) {
      fail Refusal {
        message: "{finisher.name} was in another row. Move that row instead of retyping the name, so that each answer stays with its student.",
      }
    }
  }
}

fn clashes(row: Row, others: [Row], answered: [Entrant]) -> Bool {
  others.any(other => {
    other.identity == row.identity
      and other.id != row.id
      and answered.any(it => it.id == row.id or it.id == other.id)
  })
}

// ## What the claims mean

// Whether this row's name is clear of every teammate's answer, or is its student's own to have
// back.
pub spec fn may_have_name(now: Finisher, list: QualifyingList, saved: Setup, past: Past) -> Bool {
  every was in saved.finishers { not is_retyped(was, now, list, saved, past) }
    and (is_own_name(now, past.former)
      or every was in past.former { not is_retyped(was, now, list, saved, past) })
}

// Whether `now` gives its row a name that another row has had, and one of the two has an answer.
spec fn is_retyped(
  was: Finisher,
  now: Finisher,
  list: QualifyingList,
  saved: Setup,
  past: Past,
) -> Bool {
  was.id != now.id
    and is_namesake(was, now)
    and not (any it in saved.finishers { it.id == now.id and is_namesake(it, now) })
    and any it in list.entrants {
      (it.id == was.id or it.id == now.id)
        and (it.status is :accepted | :declined | :lapsed
          or it.has_rejoined
          or past.early_ids.has(it.id))
    }
}

// Whether this row's student was the last to give up that name.
spec fn is_own_name(now: Finisher, former: [Finisher]) -> Bool {
  any at, was in former {
    was.id == now.id
      and is_namesake(was, now)
      and every i in at + 1..former.size { not is_namesake(former[i], now) }
  }
}

pub spec fn is_namesake(a: Finisher, b: Finisher) -> Bool {
  a.school == b.school and spelling.name_key(a.name) == spelling.name_key(b.name)
}
