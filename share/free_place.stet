// Who has to wait for a place to come free, so that no correction gives them someone else's offer.
// There are two kinds of such student:
// - One is *back in line* from when their coach puts them back until their next offer.
// - One has *lost their turn* if they're waiting ahead of an offer that they could have had, as
//   when a student who is back in line gets the place that they were next for. `places.takes_turn`
//   defines that. It can't be seen once they've left the results, so `Move.had_lost_turn` records
//   it.
//
// Three parts of the program ask who they are, and each knows a different amount:
// - `held_back`, here, is for a correction. It follows students who were entered again, and leaves
//   out one with a lost turn whom the correction moves up.
// - `Reason.waits_for_free_place` is for a coach, and is about the list as it stands. It goes by
//   `history.rows_put_back`, which reads no names. So it only counts a student who was entered
//   again while they have lost their turn.
// - `contest_rules.may_come_last` is the server's check on `held_back`, and is wider. It counts
//   anyone who has ever rejoined, and any row that's new to a school which someone left with a lost
//   turn.
import ./places { Entrant, Listing, Turn, listing_of }
import ./qualifying { QualifyingList }

// What a correction needs to know, and the list doesn't show.
pub data Earlier {
  // Everyone who is being entered again, as they left.
  returning: List<Entrant> = [],
  // Those who have had a new offer since they last rejoined.
  reoffered: Set<Listing> = Set(),
  // The rank that each returning student left with, if they had lost their turn.
  lost_turns: Map<Listing, Int> = Map(),
}

// Whether they were put back in line, and haven't had an offer since, even in an earlier row.
pub fn Earlier.is_back_in_line(self, entrant: Entrant) -> Bool {
  entrant.status is :waiting and entrant.has_rejoined and not @reoffered.has(entrant.listing())
}

// The students whom a correction to this order keeps waiting for a free place. One who has only
// lost their turn, and whom it moves up, has a reason of their own to be offered a place.
pub fn held_back(list: QualifyingList, order: [Entrant], earlier: Earlier) -> List<Entrant> {
  claim every entrant in result {
    entrant.status is :waiting and (list.entrants.has(entrant) or earlier.returning.has(entrant))
  }

  claim every entrant in list.entrants + earlier.returning {
    if entrant.status is :waiting
        and entrant.has_rejoined
        and not earlier.reoffered.has(listing_of(entrant)) {
      result.has(entrant)
    }
  }

  // The harm: a correction passes over a student who was in their proper place in line.
  claim every entrant in result {
    (entrant.has_rejoined and not earlier.reoffered.has(listing_of(entrant)))
      or (earlier.returning.has(entrant) and earlier.lost_turns.has(listing_of(entrant)))
      or any at in 0..list.entrants.size {
        list.entrants[at] == entrant and places.find_lost_turns(list.entrants, list.limits)[at]
      }
  }

  claim if holds_nobody_back(list, earlier) { result.is_empty() }

  has_lost_turn = places.find_lost_turns(list.entrants, list.limits)
  (old_turns, new_turns) = (turns_by_id(list.entrants), turns_by_id(order))
  had_offer = list.entrants.filter(it => it.status is not :waiting or earlier.is_back_in_line(it))
  var found = earlier.returning.filter(
    it => earlier.is_back_in_line(it) or earlier.returns_no_better(it, order)
  )
  for at, entrant in list.entrants {
    if earlier.is_back_in_line(entrant)
        or (has_lost_turn[at] and not moves_up(entrant.id, had_offer, old_turns, new_turns)) {
      found.push(entrant)
    }
  }

  found
}

// Whether they had lost their turn when they left, and come back with no better rank, and not as
// their school's best finisher.
fn Earlier.returns_no_better(self, entrant: Entrant, order: [Entrant]) -> Bool {
  rank = @lost_turns.get(entrant.listing()) else return false
  at = order.find_where(it => it.id == entrant.id) else return false
  entrant.status is :waiting and at + 1 >= rank and not places.is_school_best(order, at)
}

fn turns_by_id(entrants: [Entrant]) -> Map<Int, Turn> {
  Map.of(places.find_turns(entrants), turn => (entrants[turn.at].id, turn))
}

// Whether this student becomes their school's best finisher, or passes someone who has had an
// offer.
fn moves_up(id: Int, had_offer: [Entrant], before: Map<Int, Turn>, after: Map<Int, Turn>) -> Bool {
  (some(was), some(now)) = (before.get(id), after.get(id)) else return false
  (was.is_after_bests and not now.is_after_bests) or had_offer.any(other => {
    (some(other_was), some(other_now)) =
      (before.get(other.id), after.get(other.id)) else return false
    other_was < was and now < other_now
  })
}

pub spec fn holds_nobody_back(list: QualifyingList, earlier: Earlier) -> Bool {
  (list.entrants + earlier.returning).all(it => not earlier.is_back_in_line(it))
    and earlier.returning.all(it => not earlier.lost_turns.has(listing_of(it)))
    and every at in 0..list.entrants.size { places.is_in_turn(list.entrants, list.limits, at) }
}
