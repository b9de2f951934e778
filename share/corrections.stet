// What saving a contest's setup would do to its list. The editor shows this before the server does
// it.
part proofs/corrections

import ./free_place { Earlier }
import ./name_guards { is_namesake }
import ./past { Past }
import ./places { Entrant, is_listed, is_same_listing, listing_of }
import ./qualifying { Conflict, QualifyingList }
import ./setup { Finisher, Setup, is_listing_of, max_finishers }

pub data Refusal { message: Text }

// A student who is removed and typed in again in one save has never left, so they keep their row.
// If they have an answer, `apply` refuses the save instead.
pub fn with_kept_rows(
  list: QualifyingList,
  saved: Setup,
  early_ids: Set<Int>,
  take wanted: Setup,
) -> Setup {
  wanted_ids = Set.of(wanted.finishers.map(it => it.id))
  answered_ids = Set.of(name_guards.with_any_answer(list, early_ids).map(it => it.id))
  removed = saved.finishers.filter(it => not wanted_ids.has(it.id) and not answered_ids.has(it.id))
  if removed.is_empty() { return wanted }
  old_ids = Map.of(removed, it => (it.identity(), it.id))
  for edit row in wanted.finishers {
    is_new = not saved.finishers.any(it => it.id == row.id)
    if is_new and old_ids.get(row.identity()) is some(id) { row.id = id }
  }

  wanted
}

// The students whose early answers this save would drop, since they leave their school's results.
pub fn losing_early_answers(saved: Setup, early_ids: Set<Int>, wanted: Setup) -> List<Finisher> {
  if early_ids.is_empty() { return [] }
  staying = Set.of(wanted.finishers.map(it => it.listing()))
  saved.finishers.filter(it => early_ids.has(it.id) and not staying.has(it.listing()))
}

// `list` and `saved` are the contest as it stands. `schools` has each school's name, by its id. The
// claims are spelled out at the end of this file, and each `by` names a proof in
// proofs/corrections.stet.
pub fn apply(
  list: QualifyingList,
  saved: Setup,
  past: Past,
  wanted: Setup,
  schools: Map<Text, Text>,
) -> QualifyingList fails Refusal {
  claim if succeeds and is_list_of(list, saved) { is_list_of(result, wanted) }

  // The harms: a student gets another's answer, or an answer is forgotten, undone or made up.
  claim if succeeds { retypes_no_name(list, saved, past, wanted) }
  claim if succeeds and is_list_of(list, saved) {
    remembers_refusals(saved, past, wanted, result)
  } by {
    refusals_come_back(list, saved, past, wanted, result)
  }

  claim if succeeds { keeps_answers(list, result) }
  claim if succeeds { makes_up_no_answer(list, result) }

  // What the server's rules on the order of offers need.
  claim if succeeds and is_list_of(list, saved) and is_list_of(list, wanted) { result == list } by {
    same_list_has_same_order(list, saved, wanted)
  }

  claim if succeeds { passes_only_who_may_come_last(list, past, result) } by {
    only_held_back_are_passed(list, saved, past, wanted, result)
  }

  claim if succeeds { keeps_offers_in_turn(list, past, result) } by {
    nobody_new_is_held_back(list, saved, past, wanted, result)
  }

  check_finishers(wanted.finishers, schools)
  changed = changed_rows(saved, wanted)
  earlier = past.recall(list, changed)
  name_guards.check_names(list, saved, past, earlier, wanted.finishers, changed)

  // Fixing a spelling never moves an offer.
  order = setup.as_entrants(wanted.finishers)
  if wanted.limits == saved.limits and order == setup.as_entrants(saved.finishers) { return list }

  list.corrected(order, wanted.limits, earlier) catch conflict {
    fail Refusal { message: explain(conflict, saved.finishers, schools) }
  }
}

fn changed_rows(saved: Setup, wanted: Setup) -> List<Finisher> {
  wanted.finishers.filter(it => not saved.finishers.has(it))
}

fn check_finishers(finishers: [Finisher], schools: Map<Text, Text>) {
  if finishers.size > max_finishers {
    fail Refusal { message: "A contest can have up to {max_finishers.with_commas()} students." }
  }

  if finishers.first_where(it => not schools.has(it.school)) is some(finisher) {
    fail Refusal { message: "Choose a school for {finisher.name}." }
  }

  if setup.find_repeat(finishers) is some(at) {
    name = finishers[at].name
    fail Refusal {
      message: "{name} is listed twice. If they're two students, add a middle initial.",
    }
  }
}

fn explain(conflict: Conflict, saved: [Finisher], schools: Map<Text, Text>) -> Text {
  match conflict {
    :drops_student(id) => {
      name = setup.name_of(id, saved)
      "{name} has accepted a place, so can't be removed or moved to another school. Their coach can give the place up."
    }
    :over_total(accepted) => "{accepted} places have been accepted, so there can't be fewer."
    :over_school(id, accepted) => {
      name = schools.get(id) else "A school"
      "{name} has accepted {accepted} places, so the limit for a school can't be lower."
    }
  }
}

// ## What `apply` claims

// Whether the list has just the students that were entered, in that order, under those limits.
pub spec fn is_list_of(list: QualifyingList, entered: Setup) -> Bool {
  list.limits == entered.limits
    and list.entrants.size == entered.finishers.size
    and every at, finisher in entered.finishers { is_listing_of(list.entrants[at], finisher) }
}

// Whether no student gets another's answer, or loses their own, by being typed into another row.
spec fn retypes_no_name(list: QualifyingList, saved: Setup, past: Past, wanted: Setup) -> Bool {
  every now in wanted.finishers {
    past.comes_back(now, list) or name_guards.may_have_name(now, list, saved, past)
  }
}

// Whether each student who left as declined or passed on comes back that way.
spec fn remembers_refusals(saved: Setup, past: Past, wanted: Setup, after: QualifyingList) -> Bool {
  after.entrants.size == wanted.finishers.size and every at, now in wanted.finishers {
    if past.absent.get(now.identity()) is some(left)
        and left.entrant.status is :declined | :lapsed {
      after.entrants[at].status == left.entrant.status
        or any it in saved.finishers { it.id == now.id and is_namesake(it, now) }
    }
  }
}

// Whether each accepted place stands, and so does each refusal whose row is still listed.
spec fn keeps_answers(before: QualifyingList, after: QualifyingList) -> Bool {
  every was in before.entrants {
    (was.status is not :accepted or after.entrants.has(was)) and every now in after.entrants {
      if was.status is :declined | :lapsed and is_same_listing(now, was) { now == was }
    }
  }
}

// Whether the only new answers are refusals, in rows that are new to their schools.
spec fn makes_up_no_answer(before: QualifyingList, after: QualifyingList) -> Bool {
  every now in after.entrants {
    now.status is :waiting | :offered
      or before.entrants.has(now)
      or (now.status is not :accepted and not is_listed(now, before.entrants))
  }
}

// Whether a new offer takes someone's turn only when a listed student's offer ends, and then only
// from one who has rejoined or lost their turn. The server's rules can't see `past`, so this goes
// by whether a student has ever rejoined, and by `may_have_lost_turn`.
spec fn passes_only_who_may_come_last(
  before: QualifyingList,
  past: Past,
  after: QualifyingList,
) -> Bool {
  every chosen, now in after.entrants {
    every passed, other in after.entrants {
      if not before.entrants.has(now)
          and places.takes_turn(after.entrants, after.limits, chosen, passed) {
        before.ends_listed_offer(after.entrants)
          and (other.has_rejoined
            or may_have_lost_turn(other, before, past)
            or any at, it in before.entrants {
              it == other and places.find_lost_turns(before.entrants, before.limits)[at]
            })
      }
    }
  }
}

// Whether every offer is in turn, unless someone was waiting for a free place, or may be coming
// back to wait for one.
spec fn keeps_offers_in_turn(before: QualifyingList, past: Past, after: QualifyingList) -> Bool {
  not free_place.holds_nobody_back(before, Earlier {})
    or (every at in 0..after.entrants.size { places.is_in_turn(after.entrants, after.limits, at) })
    or any now in after.entrants {
      may_have_lost_turn(now, before, past)
        or (now.has_rejoined and not is_listed(now, before.entrants))
    }
}

// Whether this row is new to a school that someone left when they had lost their turn.
pub spec fn may_have_lost_turn(entrant: Entrant, list: QualifyingList, past: Past) -> Bool {
  not is_listed(entrant, list.entrants) and any identity, left in past.absent {
    identity.0 == entrant.school and left.lost_turn_rank is not none
  }
}
