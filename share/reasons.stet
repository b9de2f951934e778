// Why a student who is waiting has no place.
import json { Json }
import ./places { Turn, held, held_by }
import ./qualifying { QualifyingList }

pub type Cause =
  | school_limit  // Their school is full, and so they were passed over.
  | no_places     // The places ran out, though their school has room.
  | both          // The places ran out before their turn, and their school is full too.

pub data Reason {
  cause: Cause,
  // Lower finishers who hold a place because they're their school's best.
  lower_bests: Int,
  // Students who are behind them in line, and hold a place that the school's limit doesn't explain.
  // Unless this student is waiting for a free place, they have all accepted.
  holders_behind: Int,
  // Students who are waiting ahead of them in line, and are eligible or from their own school.
  ahead: Int,
  // They have lost their turn, or their row's latest move put them back in line.
  waits_for_free_place: Bool = false,
}

// A tab that's open from an earlier build asks for the field by that name.
pub Reason is Json { holders_behind as "lower_keepers" }

// What's needed of each student to explain the others, worked out once.
data InLine { school: Text, turn: Turn, holds_place: Bool, is_waiting: Bool, is_eligible: Bool }

// Gives a reason for each student who is waiting, in finishing order. `rows_put_back` has the ids
// of the rows whose latest move put them back in line.
pub fn reasons(list: QualifyingList, rows_put_back: Set<Int> = Set()) -> List<Reason?> {
  claim result.size == list.entrants.size
  claim every at, entrant in list.entrants {
    (result[at] is not none) == (entrant.status is :waiting)
  }

  // The harm: a coach is told that their school, or the list, is full when it isn't.
  claim every at, entrant in list.entrants {
    if result[at] is some(reason) { is_true(reason.cause, list, entrant.school) }
  }

  // The harms: a student is said to wait for a free place for no cause, or an offer behind them is
  // said to have been accepted.
  claim every at, entrant in list.entrants {
    if result[at] is some(reason) {
      reason.waits_for_free_place
        == (rows_put_back.has(entrant.id) or any chosen in 0..list.entrants.size {
          places.takes_turn(list.entrants, list.limits, chosen, at)
        })
    }
  }

  has_lost_turn = places.find_lost_turns(list.entrants, list.limits)
  turns = places.find_turns(list.entrants)
  line = List.filled_by(list.entrants.size, at => in_line(list, at, turns[at]))
  List.filled_by(list.entrants.size, at => {
    reason_for(list, line, at, has_lost_turn[at] or rows_put_back.has(list.entrants[at].id))
  })
}

spec fn is_true(cause: Cause, list: QualifyingList, school: Str) -> Bool {
  is_school_full = held_by(list.entrants, school) >= list.limits.per_school
  is_list_full = held(list.entrants) == list.limits.places
  match cause {
    :school_limit => is_school_full
    :no_places => is_list_full and not is_school_full
    :both => is_list_full and is_school_full
  }
}

fn in_line(list: QualifyingList, at: Int, turn: Turn) -> InLine {
  entrant = list.entrants[at]
  InLine {
    school: entrant.school,
    turn,
    holds_place: entrant.holds_place(),
    is_waiting: entrant.status is :waiting,
    is_eligible: places.is_eligible(entrant, list.entrants, list.limits),
  }
}

fn reason_for(
  list: QualifyingList,
  line: [InLine],
  at: Int,
  waits_for_free_place: Bool,
) -> Reason? {
  school = list.entrants[at].school
  if list.entrants[at].status is not :waiting { return none }

  var lower_bests = 0, ahead = 0, teammates_behind = 0, others_behind = 0
  for i, other in line {
    is_ahead = other.turn < line[at].turn
    is_teammate = other.school == school
    if other.holds_place and not is_ahead {
      if is_teammate { teammates_behind += 1 } else { others_behind += 1 }
    }

    if other.holds_place and is_ahead and i > at { lower_bests += 1 }
    if is_ahead and other.is_waiting and (other.is_eligible or is_teammate) { ahead += 1 }
  }

  cause = cause_for(list, school, is_passed_over: others_behind > 0)
  holders_behind = teammates_behind + (if cause is :no_places { others_behind } else { 0 })
  Reason { cause, lower_bests, holders_behind, ahead, waits_for_free_place }
}

fn cause_for(list: QualifyingList, school: Str, is_passed_over: Bool) -> Cause {
  if held_by(list.entrants, school) < list.limits.per_school { return :no_places }
  if is_passed_over or held(list.entrants) < list.limits.places { :school_limit } else { :both }
}
