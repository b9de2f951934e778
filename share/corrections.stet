// What saving a contest's setup would do to its list. The editor shows this before the server does
// it.
import ./free_place { Earlier }
import ./places { Entrant, Listing, is_listed, is_same_listing, listing_of }
import ./qualifying { Conflict, QualifyingList }
import ./setup { Finisher, Identity, Setup, StudentName, max_finishers }
import ./spelling

pub data Refusal { message: Text }

// What has become of a contest's students since its offers were sent.
pub data Past {
  // The names that have been given up, oldest first, each with the id of its student's latest row.
  former: List<Finisher> = [],
  // The students who have left a school's results and haven't come back.
  absent: Map<Identity, Absent> = Map(),
  // The listed students who have had a new offer since they last rejoined.
  reoffered: Set<Listing> = Set(),
  // The listed students who have an early answer, which guards their name as any answer does.
  early_ids: Set<Int> = Set(),
}

// A student as they left. `answered_as` has any earlier names since their first answer, and
// `lost_turn_rank` is their rank, if they had lost their turn.
pub data Absent {
  name: StudentName,
  entrant: Entrant,
  answered_as: List<StudentName> = [],
  is_reoffered: Bool = false,
  lost_turn_rank: Int? = none,
} where not entrant.holds_place()

// A student who is removed and typed in again in one save has never left, so they keep their row.
// If they have an answer, `apply` refuses the save instead.
pub fn with_kept_rows(
  list: QualifyingList,
  saved: Setup,
  early_ids: Set<Int>,
  take wanted: Setup,
) -> Setup {
  wanted_ids = Set.of(wanted.finishers.map(it => it.id))
  answered_ids = Set.of(with_any_answer(list, early_ids).map(it => it.id))
  removed = saved.finishers.filter(it => not wanted_ids.has(it.id) and not answered_ids.has(it.id))
  if removed.is_empty() { return wanted }
  old_ids = Map.of(removed, it => (it.identity(), it.id))
  for edit row in wanted.finishers {
    is_new = not saved.finishers.any(it => it.id == row.id)
    if is_new and old_ids.get(row.identity()) is some(id) { row.id = id }
  }

  wanted
}

fn with_any_answer(list: QualifyingList, early_ids: Set<Int>) -> List<Entrant> {
  list.entrants.filter(it => it.has_answer() or early_ids.has(it.id))
}

// The students whose early answers this save would drop, since they leave their school's results.
pub fn losing_early_answers(saved: Setup, early_ids: Set<Int>, wanted: Setup) -> List<Finisher> {
  if early_ids.is_empty() { return [] }
  staying = Set.of(wanted.finishers.map(it => it.listing()))
  saved.finishers.filter(it => early_ids.has(it.id) and not staying.has(it.listing()))
}

// `list` and `saved` are the contest as it stands. `schools` has each school's name, by its id.
pub fn apply(
  list: QualifyingList,
  saved: Setup,
  past: Past,
  wanted: Setup,
  schools: Map<Text, Text>,
) -> QualifyingList fails Refusal {
  // The list has just the students that were asked for, in that order, under those limits.
  claim if succeeds and is_list_of(list, saved) { is_list_of(result, wanted) }

  // The harm: a student gets another's answer, or loses their own, by being typed into another row.
  claim if succeeds {
    every now in wanted.finishers {
      comes_back(now, list, past)
        or (every was in saved.finishers { not is_retyped(was, now, list, saved, past) }
          and (is_own_name(now, past.former)
            or every was in past.former { not is_retyped(was, now, list, saved, past) }))
    }
  }

  // The harm: a refusal is forgotten while the student is out of the results.
  claim if succeeds and is_list_of(list, saved) {
    every at, now in wanted.finishers {
      if past.absent.get(now.identity()) is some(left)
          and left.entrant.status is :declined | :lapsed {
        result.entrants[at].status == left.entrant.status
          or any it in saved.finishers { it.id == now.id and is_namesake(it, now) }
      }
    }
  }

  // Answers stand, and the only new ones are those that a student comes back with.
  claim if succeeds {
    every was in list.entrants {
      (was.status is not :accepted or result.entrants.has(was)) and every now in result.entrants {
        if was.status is :declined | :lapsed and is_same_listing(now, was) { now == was }
      }
    }
  }

  claim if succeeds {
    every now in result.entrants {
      now.status is :waiting | :offered
        or list.entrants.has(now)
        or (now.status is not :accepted and not is_listed(now, list.entrants))
    }
  }

  // What the server's rules on the order of offers need. They can't see `past`, so they go by
  // whether a student has ever rejoined, and by `may_have_lost_turn`.
  claim if succeeds and is_list_of(list, saved) and is_list_of(list, wanted) { result == list }
  claim if succeeds {
    every chosen, now in result.entrants {
      every passed, other in result.entrants {
        if not list.entrants.has(now)
            and places.takes_turn(result.entrants, result.limits, chosen, passed) {
          list.ends_listed_offer(result.entrants)
            and (other.has_rejoined
              or may_have_lost_turn(other, list, past)
              or any at, it in list.entrants {
                it == other and places.find_lost_turns(list.entrants, list.limits)[at]
              })
        }
      }
    }
  }

  claim if succeeds and free_place.holds_nobody_back(list, Earlier {}) {
    (every at in 0..result.entrants.size { places.is_in_turn(result.entrants, result.limits, at) })
      or any now in result.entrants {
        may_have_lost_turn(now, list, past)
          or (now.has_rejoined and not is_listed(now, list.entrants))
      }
  }

  check_finishers(wanted.finishers, schools)
  changed = wanted.finishers.filter(it => not saved.finishers.has(it))
  typed = changed.filter(it => not comes_back(it, list, past))
  earlier = recall(list, past, changed)
  check_not_replaced(list, saved, earlier, wanted.finishers, typed)
  check_not_absent(saved, past, typed)
  check_not_retyped(list, saved, past, typed)

  // Fixing a spelling never moves an offer.
  order = setup.as_entrants(wanted.finishers)
  prove if is_list_of(list, saved) and is_list_of(list, wanted) {
    order == setup.as_entrants(saved.finishers)
  }

  if wanted.limits == saved.limits and order == setup.as_entrants(saved.finishers) { return list }

  corrected = list.corrected(order, wanted.limits, earlier) catch conflict {
    fail Refusal { message: explain(conflict, saved.finishers, schools) }
  }

  prove every now in wanted.finishers { saved.finishers.has(now) or changed.has(now) }
  prove every now in changed { typed.has(now) or comes_back(now, list, past) }
  prove every a in wanted.finishers {
    every b in wanted.finishers { a == b or a.id != b.id }
  }

  prove every now in wanted.finishers {
    every it in earlier.returning {
      if it.id == now.id { past.absent.get(now.identity())?.entrant.status == it.status }
    }
  }

  prove every at, now in wanted.finishers { is_listing_of(corrected.entrants[at], now) }

  prove every at, now in wanted.finishers {
    if changed.has(now) and comes_back(now, list, past) {
      earlier.returning.has(corrected.entrants[at])
        or earlier.returning.has(Entrant { ..corrected.entrants[at], status: :waiting })
    }
  }

  prove every a in earlier.returning {
    every b in earlier.returning { a == b or a.id != b.id }
  }

  prove every it in earlier.returning { is_listed(it, corrected.entrants) }

  prove every it in earlier.returning {
    any now in corrected.entrants {
      is_same_listing(now, it) and now.has_rejoined == it.has_rejoined
    }
  }

  prove every it in earlier.returning {
    not earlier.lost_turns.has(listing_of(it)) or may_have_lost_turn(it, list, past)
  }

  prove every chosen, now in corrected.entrants {
    every passed, other in corrected.entrants {
      if not list.entrants.has(now)
          and places.takes_turn(corrected.entrants, corrected.limits, chosen, passed) {
        other.has_rejoined
          or (earlier.returning.has(other) and earlier.lost_turns.has(listing_of(other)))
          or any at, it in list.entrants {
            it == other and places.find_lost_turns(list.entrants, list.limits)[at]
          }
      }
    }
  }

  prove if free_place.holds_nobody_back(list, Earlier {}) and every it in earlier.returning {
    not it.has_rejoined and not may_have_lost_turn(it, list, past)
  } {
    free_place.holds_nobody_back(list, earlier)
  }

  corrected
}

fn recall(list: QualifyingList, past: Past, rows: [Finisher]) -> Earlier {
  claim every entrant in result.returning {
    any row in rows {
      past.absent.get(row.identity()) is some(left)
        and is_entered(row, list)
        and entrant == Entrant { ..left.entrant, id: row.id, school: row.school }
    }
  }

  claim every row in rows {
    if comes_back(row, list, past) {
      any it in result.returning { is_listing_of(it, row) }
    }
  }

  claim every listing, rank in result.lost_turns {
    any row in rows {
      listing == (row.id, row.school)
        and is_entered(row, list)
        and past.absent.get(row.identity())?.lost_turn_rank == rank
    }
  }

  var earlier = Earlier { reoffered: past.reoffered }
  for row in rows {
    if past.absent.get(row.identity()) is some(student) and is_entered(row, list) {
      earlier.returning.push(Entrant { ..student.entrant, id: row.id, school: row.school })
      if student.is_reoffered { _ = earlier.reoffered.add(row.listing()) }
      if student.lost_turn_rank is some(rank) { earlier.lost_turns[row.listing()] = rank }
    }
  }

  earlier
}

// Whether this row has the name that a student left its school with, and is new to that school.
fn comes_back(row: Finisher, list: QualifyingList, past: Past) -> Bool {
  past.absent.has(row.identity()) and is_entered(row, list)
}

fn is_entered(row: Finisher, list: QualifyingList) -> Bool {
  listing = row.listing()
  not list.entrants.any(it => it.has_listing(listing))
}

// Whether this row is new to a school that someone left when they had lost their turn.
pub spec fn may_have_lost_turn(entrant: Entrant, list: QualifyingList, past: Past) -> Bool {
  not is_listed(entrant, list.entrants) and any identity, left in past.absent {
    identity.0 == entrant.school and left.lost_turn_rank is not none
  }
}

pub spec fn is_list_of(list: QualifyingList, entered: Setup) -> Bool {
  list.limits == entered.limits
    and list.entrants.size == entered.finishers.size
    and every at, finisher in entered.finishers { is_listing_of(list.entrants[at], finisher) }
}

spec fn is_listing_of(entrant: Entrant, row: Finisher) -> Bool {
  entrant.id == row.id and entrant.school == row.school
}

fn check_finishers(finishers: [Finisher], schools: Map<Text, Text>) {
  if finishers.size > max_finishers {
    fail Refusal { message: "A contest can have up to {max_finishers.with_commas()} students." }
  }

  if finishers.first_where(it => not schools.has(it.school)) is some(finisher) {
    fail Refusal { message: "Choose a school for {finisher.name}." }
  }

  if setup.find_repeat(finishers) is some(at) {
    name = finishers[at].name
    fail Refusal {
      message: "{name} is listed twice. If they're two students, add a middle initial.",
    }
  }
}

// A new name may be the removed student's, spelled another way, and would start afresh. Only the
// coordinator can tell.
fn check_not_replaced(
  list: QualifyingList,
  saved: Setup,
  earlier: Earlier,
  wanted: [Finisher],
  typed: [Finisher],
) {
  kept_ids = Set.of(wanted.map(it => it.id))
  removed = list.entrants.filter(it => {
    not kept_ids.has(it.id) and (it.status is :declined | :lapsed or earlier.is_back_in_line(it))
  })

  if removed.is_empty() { return }
  names = Set.of(saved.finishers.map(it => it.identity()))
  for row in typed {
    if is_entered(row, list)
        and not names.has(row.identity())
        and removed.first_where(it => it.school == row.school) is some(student) {
      name = name_of(student.id, saved.finishers)
      fail Refusal {
        message: "This removes {name}, who has an answer, and adds {row.name} to the same school. If they're one student, edit {name}'s own row instead. If not, save the removal first.",
      }
    }
  }
}

// An answer guards a student's names while they're out of the results too.
fn check_not_absent(saved: Setup, past: Past, typed: [Finisher]) {
  claim if succeeds {
    every now in typed {
      if past.absent.get(now.identity()) is some(left) and left.entrant.has_answer() {
        any it in saved.finishers { it.id == now.id and is_namesake(it, now) }
      }
    }
  }

  var by_earlier_name = Map<Identity, StudentName>()
  for (school, _), student in past.absent {
    for name in student.answered_as {
      by_earlier_name[setup.identity_of(school, name)] = student.name
    }
  }

  for row in typed {
    left_as = match past.absent.get(row.identity()) {
      some(student) if student.entrant.has_answer() => student.name
      else => by_earlier_name.get(row.identity()) else continue
    }

    if not saved.finishers.any(it => it.id == row.id and it.identity() == row.identity()) {
      fail Refusal {
        message: "{row.name} was in another row. Add {left_as} as a new row instead, so that each answer stays with its student.",
      }
    }
  }
}

// Whether `now` gives its row a name that another row has had, and one of the two has an answer.
spec fn is_retyped(
  was: Finisher,
  now: Finisher,
  list: QualifyingList,
  saved: Setup,
  past: Past,
) -> Bool {
  was.id != now.id
    and is_namesake(was, now)
    and not (any it in saved.finishers { it.id == now.id and is_namesake(it, now) })
    and any it in list.entrants {
      (it.id == was.id or it.id == now.id)
        and (it.status is :accepted | :declined | :lapsed
          or it.has_rejoined
          or past.early_ids.has(it.id))
    }
}

// Whether this row's student was the last to give up that name.
spec fn is_own_name(now: Finisher, former: [Finisher]) -> Bool {
  any at, was in former {
    was.id == now.id
      and is_namesake(was, now)
      and every i in at + 1..former.size { not is_namesake(former[i], now) }
  }
}

spec fn is_namesake(a: Finisher, b: Finisher) -> Bool {
  a.school == b.school and spelling.name_key(a.name) == spelling.name_key(b.name)
}

// A name's key is slow to work out, so this keeps it.
data Row { id: Int, identity: Identity }

fn row_of(finisher: Finisher) -> Row { Row { id: finisher.id, identity: finisher.identity() } }

// An answer belongs to a row. So if two teammates' names were swapped by retyping them, in one save
// or in several, one would get the other's place.
fn check_not_retyped(list: QualifyingList, saved: Setup, past: Past, wanted: [Finisher]) {
  claim if succeeds {
    every now in wanted {
      every was in saved.finishers { not is_retyped(was, now, list, saved, past) }
        and (is_own_name(now, past.former)
          or every was in past.former { not is_retyped(was, now, list, saved, past) })
    }
  }

  answered = with_any_answer(list, past.early_ids)
  if answered.is_empty() { return }
  (rows, former_rows) = (saved.finishers.map(row_of), past.former.map(row_of))
  for finisher in wanted {
    row = row_of(finisher)
    if rows.has(row) { continue }
    last = former_rows.last_where(it => it.identity == row.identity)
    is_own = last?.id == row.id
    if clashes(row, rows, answered) or (not is_own and clashes(row, former_rows, answered)) {
      fail Refusal {
        message: "{finisher.name} was in another row. Move that row instead of retyping the name, so that each answer stays with its student.",
      }
    }
  }
}

fn clashes(row: Row, others: [Row], answered: [Entrant]) -> Bool {
  others.any(other => {
    other.identity == row.identity
      and other.id != row.id
      and answered.any(it => it.id == row.id or it.id == other.id)
  })
}

fn explain(conflict: Conflict, saved: [Finisher], schools: Map<Text, Text>) -> Text {
  match conflict {
    :drops_student(id) => {
      name = name_of(id, saved)
      "{name} has accepted a place, so can't be removed or moved to another school. Their coach can give the place up."
    }
    :over_total(accepted) => "{accepted} places have been accepted, so there can't be fewer."
    :over_school(id, accepted) => {
      name = schools.get(id) else "A school"
      "{name} has accepted {accepted} places, so the limit for a school can't be lower."
    }
  }
}

fn name_of(id: Int, saved: [Finisher]) -> Text {
  saved.first_where(it => it.id == id)?.name else "A student"
}
