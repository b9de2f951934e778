// What saving a contest's setup would do to its list. The editor shows this before the server does
// it.
import ./free_place { Earlier }
import ./name_guards { is_namesake }
import ./past { Past }
import ./places { Entrant, is_listed, is_same_listing, listing_of }
import ./qualifying { Conflict, QualifyingList }
import ./setup { Finisher, Setup, is_listing_of, max_finishers }

pub data Refusal { message: Text }

// A student who is removed and typed in again in one save has never left, so they keep their row.
// If they have an answer, `apply` refuses the save instead.
pub fn with_kept_rows(
  list: QualifyingList,
  saved: Setup,
  early_ids: Set<Int>,
  take wanted: Setup,
) -> Setup {
  wanted_ids = Set.of(wanted.finishers.map(it => it.id))
  answered_ids = Set.of(name_guards.with_any_answer(list, early_ids).map(it => it.id))
  removed = saved.finishers.filter(it => not wanted_ids.has(it.id) and not answered_ids.has(it.id))
  if removed.is_empty() { return wanted }
  old_ids = Map.of(removed, it => (it.identity(), it.id))
  for edit row in wanted.finishers {
    is_new = not saved.finishers.any(it => it.id == row.id)
    if is_new and old_ids.get(row.identity()) is some(id) { row.id = id }
  }

  wanted
}

// The students whose early answers this save would drop, since they leave their school's results.
pub fn losing_early_answers(saved: Setup, early_ids: Set<Int>, wanted: Setup) -> List<Finisher> {
  if early_ids.is_empty() { return [] }
  staying = Set.of(wanted.finishers.map(it => it.listing()))
  saved.finishers.filter(it => early_ids.has(it.id) and not staying.has(it.listing()))
}

// `list` and `saved` are the contest as it stands. `schools` has each school's name, by its id.
pub fn apply(
  list: QualifyingList,
  saved: Setup,
  past: Past,
  wanted: Setup,
  schools: Map<Text, Text>,
) -> QualifyingList fails Refusal {
  // The list has just the students that were asked for, in that order, under those limits.
  claim if succeeds and is_list_of(list, saved) { is_list_of(result, wanted) }

  // The harm: a student gets another's answer, or loses their own, by being typed into another row.
  claim if succeeds {
    every now in wanted.finishers {
      past.comes_back(now, list) or name_guards.may_have_name(now, list, saved, past)
    }
  }

  // The harm: a refusal is forgotten while the student is out of the results.
  claim if succeeds and is_list_of(list, saved) {
    every at, now in wanted.finishers {
      if past.absent.get(now.identity()) is some(left)
          and left.entrant.status is :declined | :lapsed {
        result.entrants[at].status == left.entrant.status
          or any it in saved.finishers { it.id == now.id and is_namesake(it, now) }
      }
    }
  }

  // Answers stand, and the only new ones are those that a student comes back with.
  claim if succeeds {
    every was in list.entrants {
      (was.status is not :accepted or result.entrants.has(was)) and every now in result.entrants {
        if was.status is :declined | :lapsed and is_same_listing(now, was) { now == was }
      }
    }
  }

  claim if succeeds {
    every now in result.entrants {
      now.status is :waiting | :offered
        or list.entrants.has(now)
        or (now.status is not :accepted and not is_listed(now, list.entrants))
    }
  }

  // What the server's rules on the order of offers need. They can't see `past`, so they go by
  // whether a student has ever rejoined, and by `may_have_lost_turn`.
  claim if succeeds and is_list_of(list, saved) and is_list_of(list, wanted) { result == list }
  claim if succeeds {
    every chosen, now in result.entrants {
      every passed, other in result.entrants {
        if not list.entrants.has(now)
            and places.takes_turn(result.entrants, result.limits, chosen, passed) {
          list.ends_listed_offer(result.entrants)
            and (other.has_rejoined
              or may_have_lost_turn(other, list, past)
              or any at, it in list.entrants {
                it == other and places.find_lost_turns(list.entrants, list.limits)[at]
              })
        }
      }
    }
  }

  claim if succeeds and free_place.holds_nobody_back(list, Earlier {}) {
    (every at in 0..result.entrants.size { places.is_in_turn(result.entrants, result.limits, at) })
      or any now in result.entrants {
        may_have_lost_turn(now, list, past)
          or (now.has_rejoined and not is_listed(now, list.entrants))
      }
  }

  check_finishers(wanted.finishers, schools)
  changed = wanted.finishers.filter(it => not saved.finishers.has(it))
  earlier = past.recall(list, changed)
  name_guards.check_names(list, saved, past, earlier, wanted.finishers, changed)

  // Fixing a spelling never moves an offer.
  order = setup.as_entrants(wanted.finishers)
  prove if is_list_of(list, saved) and is_list_of(list, wanted) {
    order == setup.as_entrants(saved.finishers)
  }

  if wanted.limits == saved.limits and order == setup.as_entrants(saved.finishers) { return list }

  corrected = list.corrected(order, wanted.limits, earlier) catch conflict {
    fail Refusal { message: explain(conflict, saved.finishers, schools) }
  }

  prove every now in wanted.finishers { saved.finishers.has(now) or changed.has(now) }
  prove every a in wanted.finishers {
    every b in wanted.finishers { a == b or a.id != b.id }
  }

  prove every now in wanted.finishers {
    every it in earlier.returning {
      if it.id == now.id { past.absent.get(now.identity())?.entrant.status == it.status }
    }
  }

  prove every at, now in wanted.finishers { is_listing_of(corrected.entrants[at], now) }

  prove every at, now in wanted.finishers {
    if changed.has(now) and past.comes_back(now, list) {
      earlier.returning.has(corrected.entrants[at])
        or earlier.returning.has(Entrant { ..corrected.entrants[at], status: :waiting })
    }
  }

  prove every a in earlier.returning {
    every b in earlier.returning { a == b or a.id != b.id }
  }

  prove every it in earlier.returning { is_listed(it, corrected.entrants) }

  prove every it in earlier.returning {
    any now in corrected.entrants {
      is_same_listing(now, it) and now.has_rejoined == it.has_rejoined
    }
  }

  prove every it in earlier.returning {
    not earlier.lost_turns.has(listing_of(it)) or may_have_lost_turn(it, list, past)
  }

  prove every chosen, now in corrected.entrants {
    every passed, other in corrected.entrants {
      if not list.entrants.has(now)
          and places.takes_turn(corrected.entrants, corrected.limits, chosen, passed) {
        other.has_rejoined
          or (earlier.returning.has(other) and earlier.lost_turns.has(listing_of(other)))
          or any at, it in list.entrants {
            it == other and places.find_lost_turns(list.entrants, list.limits)[at]
          }
      }
    }
  }

  prove if free_place.holds_nobody_back(list, Earlier {}) and every it in earlier.returning {
    not it.has_rejoined and not may_have_lost_turn(it, list, past)
  } {
    free_place.holds_nobody_back(list, earlier)
  }

  corrected
}

// Whether this row is new to a school that someone left when they had lost their turn.
pub spec fn may_have_lost_turn(entrant: Entrant, list: QualifyingList, past: Past) -> Bool {
  not is_listed(entrant, list.entrants) and any identity, left in past.absent {
    identity.0 == entrant.school and left.lost_turn_rank is not none
  }
}

pub spec fn is_list_of(list: QualifyingList, entered: Setup) -> Bool {
  list.limits == entered.limits
    and list.entrants.size == entered.finishers.size
    and every at, finisher in entered.finishers { is_listing_of(list.entrants[at], finisher) }
}

fn check_finishers(finishers: [Finisher], schools: Map<Text, Text>) {
  if finishers.size > max_finishers {
    fail Refusal { message: "A contest can have up to {max_finishers.with_commas()} students." }
  }

  if finishers.first_where(it => not schools.has(it.school)) is some(finisher) {
    fail Refusal { message: "Choose a school for {finisher.name}." }
  }

  if setup.find_repeat(finishers) is some(at) {
    name = finishers[at].name
    fail Refusal {
      message: "{name} is listed twice. If they're two students, add a middle initial.",
    }
  }
}

fn explain(conflict: Conflict, saved: [Finisher], schools: Map<Text, Text>) -> Text {
  match conflict {
    :drops_student(id) => {
      name = setup.name_of(id, saved)
      "{name} has accepted a place, so can't be removed or moved to another school. Their coach can give the place up."
    }
    :over_total(accepted) => "{accepted} places have been accepted, so there can't be fewer."
    :over_school(id, accepted) => {
      name = schools.get(id) else "A school"
      "{name} has accepted {accepted} places, so the limit for a school can't be lower."
    }
  }
}
