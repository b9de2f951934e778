// What a change to a list means for its students.
import ./places { Entrant, Limits, Listing, Status }

// `now` is none for a student who has been taken out of the results, and then `had_lost_turn` says
// whether they had lost their turn. The history doesn't have the order of the line, so that can't
// be worked out later.
pub data Move {
  id: Int,
  rank: Int,
  school: Text,
  was: Status,
  now: Status?,
  had_lost_turn: Bool = false,
}

// New offers come last, since they follow from the rest. A new student counts as having been
// waiting, and one whose school has changed as having left and come back. One who comes back with
// an answer always has a move, even if they're waiting. `limits` are those that `before` had.
pub fn between(before: [Entrant], after: [Entrant], limits: Limits) -> List<Move> {
  (old_statuses, new_statuses) = (statuses(before), statuses(after))
  var moves = departures(before, limits, new_statuses)
  for at, entrant in after {
    Entrant { id, school, status, has_rejoined } = entrant
    found = old_statuses.get(entrant.listing())
    was = found else :waiting
    if was != status or (found is none and has_rejoined) {
      moves.push(Move { id, rank: at + 1, school, was, now: status })
    }
  }

  moves.sorted_by(move => move.now == :offered)
}

fn departures(before: [Entrant], limits: Limits, staying: Map<Listing, Status>) -> List<Move> {
  first = before.find_where(it => not staying.has(it.listing())) else return []
  turns = places.find_turns(before)
  var moves = List<Move>()
  for at in first..before.size {
    if staying.has(before[at].listing()) { continue }
    Entrant { id, school, status, .. } = before[at]
    had_lost_turn = places.has_lost_turn(before, limits, turns, at)
    moves.push(Move { id, rank: at + 1, school, was: status, now: none, had_lost_turn })
  }

  moves
}

fn statuses(entrants: [Entrant]) -> Map<Listing, Status> {
  Map.of(entrants, it => (it.listing(), it.status))
}

// Splits what a step did to a list into parts: the step's own, and then one for each early answer
// that it used, in their turn. Each of those has the offer and then the answer. An offer that's
// still out comes last of all.
pub fn split_by_answer(moves: [Move], entrants: [Entrant]) -> List<List<Move>> {
  turns = places.find_turns(entrants)
  used = moves.filter(it => it.was is :waiting and it.now != :offered)
  var parts: List<List<Move>> = [moves.filter(it => it.was is not :waiting)]
  for move in used.sorted_by(it => turns[it.rank - 1]) {
    parts.push([Move { ..move, now: :offered }, Move { ..move, was: :offered }])
  }

  parts[parts.size - 1].extend(moves.filter(it => it.was is :waiting and it.now == :offered))
  parts
}
