// What a change to a list means for its students.
import ./places { Entrant, Listing, Status }

// `now` is none for a student who has been taken out of the results, and then the history's
// `had_lost_turn` says whether they were waiting ahead of an offer that they could have had.
pub data Move {
  id: Int,
  rank: Int,
  school: Text,
  was: Status,
  now: Status?,
  had_lost_turn: Bool = false,
}

// New offers come last, since they follow from the rest. A new student counts as having been
// waiting, and one whose school has changed as having left and come back. One who comes back with
// an answer always has a move, even if they're waiting.
pub fn between(before: [Entrant], after: [Entrant]) -> List<Move> {
  (old_statuses, new_statuses) = (statuses(before), statuses(after))
  var moves = List<Move>()
  for at, entrant in before {
    Entrant { id, school, status, .. } = entrant
    if not new_statuses.has(entrant.listing()) {
      moves.push(Move { id, rank: at + 1, school, was: status, now: none })
    }
  }

  for at, entrant in after {
    Entrant { id, school, status, has_rejoined } = entrant
    found = old_statuses.get(entrant.listing())
    was = found else :waiting
    if was != status or (found is none and has_rejoined) {
      moves.push(Move { id, rank: at + 1, school, was, now: status })
    }
  }

  moves.sorted_by(move => move.now == :offered)
}

fn statuses(entrants: [Entrant]) -> Map<Listing, Status> {
  Map.of(entrants, it => (it.listing(), it.status))
}

// Splits what a step did to a list into parts: the step's own, and then one for each early answer
// that it used, in their turn. Each of those has the offer and then the answer. An offer that's
// still out comes last of all.
pub fn split_by_answer(moves: [Move], entrants: [Entrant]) -> List<List<Move>> {
  turns = places.find_turns(entrants)
  used = moves.filter(it => it.was is :waiting and it.now != :offered)
  var parts: List<List<Move>> = [moves.filter(it => it.was is not :waiting)]
  for move in used.sorted_by(it => turns[it.rank - 1]) {
    parts.push([Move { ..move, now: :offered }, Move { ..move, was: :offered }])
  }

  parts[parts.size - 1].extend(moves.filter(it => it.was is :waiting and it.now == :offered))
  parts
}
