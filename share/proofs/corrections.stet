// The proofs of the claims on `apply`. Each is named in the `by` of the claim that it serves.
part of corrections

// Whether `after` is what `apply` gives when it works the list out again. A proof may only use a
// call's claims once `returns _` has said that it ends.
spec fn is_worked_out(
  list: QualifyingList,
  saved: Setup,
  past: Past,
  wanted: Setup,
  after: QualifyingList,
) -> Bool {
  (order, changed) = (setup.as_entrants(wanted.finishers), changed_rows(saved, wanted))
  places.has_unique_ids(order)
    and past.recall(list, changed) returns _
    and list.corrected(order, wanted.limits, past.recall(list, changed)) returns _
    and list.corrected(order, wanted.limits, past.recall(list, changed)) returns found
    and identical(found, after)
}

// A row that comes back is matched to just one student, and gets the status that they left with.
proof fn refusals_come_back(
  list: QualifyingList,
  saved: Setup,
  past: Past,
  wanted: Setup,
  after: QualifyingList,
) {
  claim if is_worked_out(list, saved, past, wanted, after) {
    every at, now in wanted.finishers {
      if not saved.finishers.has(now)
          and past.comes_back(now, list)
          and past.absent.get(now.identity()) is some(left)
          and left.entrant.status is :declined | :lapsed {
        after.entrants[at].status == left.entrant.status
      }
    }
  }

  if not is_worked_out(list, saved, past, wanted, after) { return }
  changed = changed_rows(saved, wanted)
  returning = past.recall(list, changed).returning
  list_follows_rows(list, saved, past, wanted, after)
  prove every now in wanted.finishers { saved.finishers.has(now) or changed.has(now) }
  prove every now in wanted.finishers {
    every it in returning {
      if it.id == now.id { past.absent.get(now.identity())?.entrant.status == it.status }
    }
  }

  prove every at, now in wanted.finishers {
    if changed.has(now) and past.comes_back(now, list) {
      returning.has(after.entrants[at])
        or returning.has(Entrant { ..after.entrants[at], status: :waiting })
    }
  }
}

proof fn same_list_has_same_order(list: QualifyingList, saved: Setup, wanted: Setup) {
  require is_list_of(list, saved), is_list_of(list, wanted)
  claim setup.as_entrants(wanted.finishers) == setup.as_entrants(saved.finishers)
}

// Only those who are held back are passed, and one who is held back for a turn that they lost
// before they left is one whom `may_have_lost_turn` counts.
proof fn only_held_back_are_passed(
  list: QualifyingList,
  saved: Setup,
  past: Past,
  wanted: Setup,
  after: QualifyingList,
) {
  claim if is_worked_out(list, saved, past, wanted, after) {
    passes_only_who_may_come_last(list, past, after)
  }

  if not is_worked_out(list, saved, past, wanted, after) { return }
  earlier = past.recall(list, changed_rows(saved, wanted))
  lost_turns_are_counted(list, saved, past, wanted)
  prove every chosen, now in after.entrants {
    every passed, other in after.entrants {
      if not list.entrants.has(now)
          and places.takes_turn(after.entrants, after.limits, chosen, passed) {
        other.has_rejoined
          or (earlier.returning.has(other) and earlier.lost_turns.has(listing_of(other)))
          or any at, it in list.entrants {
            it == other and places.find_lost_turns(list.entrants, list.limits)[at]
          }
      }
    }
  }
}

// Anyone who comes back to wait for a free place shows in the new list. If nobody does, nobody is
// held back who wasn't before.
proof fn nobody_new_is_held_back(
  list: QualifyingList,
  saved: Setup,
  past: Past,
  wanted: Setup,
  after: QualifyingList,
) {
  claim if is_worked_out(list, saved, past, wanted, after) {
    keeps_offers_in_turn(list, past, after)
  }

  if not is_worked_out(list, saved, past, wanted, after) { return }
  earlier = past.recall(list, changed_rows(saved, wanted))
  lost_turns_are_counted(list, saved, past, wanted)
  list_follows_rows(list, saved, past, wanted, after)
  prove every a in earlier.returning {
    every b in earlier.returning { a == b or a.id != b.id }
  }

  prove every it in earlier.returning { is_listed(it, after.entrants) }
  prove every it in earlier.returning {
    any now in after.entrants {
      is_same_listing(now, it) and now.has_rejoined == it.has_rejoined
    }
  }

  prove if free_place.holds_nobody_back(list, Earlier {}) and every it in earlier.returning {
    not it.has_rejoined and not may_have_lost_turn(it, list, past)
  } {
    free_place.holds_nobody_back(list, earlier)
  }
}

// ## Facts that two of those proofs share

proof fn list_follows_rows(
  list: QualifyingList,
  saved: Setup,
  past: Past,
  wanted: Setup,
  after: QualifyingList,
) {
  require is_worked_out(list, saved, past, wanted, after)
  claim is_list_of(after, wanted)
  claim every a in wanted.finishers {
    every b in wanted.finishers { a == b or a.id != b.id }
  }

  claim if past.recall(list, changed_rows(saved, wanted)) returns earlier {
    every now in after.entrants {
      if is_listed(now, earlier.returning) {
        earlier.returning.has(now) or earlier.returning.has(Entrant { ..now, status: :waiting })
      }
    }
  }
}

proof fn lost_turns_are_counted(list: QualifyingList, saved: Setup, past: Past, wanted: Setup) {
  claim if past.recall(list, changed_rows(saved, wanted)) returns earlier {
    every it in earlier.returning {
      not earlier.lost_turns.has(listing_of(it)) or may_have_lost_turn(it, list, past)
    }
  }
}
