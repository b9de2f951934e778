// What a place that has come free does when it meets students whose coaches have answered early.
import ./places { Entrant, Limits, Status, has_room }

pub type EarlyAnswer = yes | no

pub table EarlyAnswer.status(self) -> Status {
  :yes => :accepted
  :no  => :declined
}

// By each student's id.
pub type ByStudent = Map<Int, EarlyAnswer>

// Whether a free place gets as far as this student: they could have it, and everyone ahead of them
// in line who could have it has said no.
pub spec fn is_reached(entrants: [Entrant], limits: Limits, early: ByStudent, at: Int) -> Bool {
  require 0 <= at < entrants.size

  has_room(entrants, at, limits) and every ahead in 0..entrants.size {
    if places.is_ahead(entrants, ahead, at) and has_room(entrants, ahead, limits) {
      early.get(entrants[ahead].id) == :no
    }
  }
}

// Uses the early answer of each student whom one free place reaches. A no leaves the same students
// eligible, so this finds where the place stops, and doesn't work the offers out again after each.
pub fn with_answers_used(entrants: [Entrant], limits: Limits, early: ByStudent) -> List<Entrant> {
  claim result.size == entrants.size and every at, was in entrants {
    if early.get(was.id) is some(answer) and is_reached(entrants, limits, early, at) {
      result[at] == Entrant { ..was, status: answer.status() }
    } else {
      result[at] == was
    }
  }

  if early.is_empty() { return entrants }
  is_best = places.find_bests(entrants)
  stop = find_stop(entrants, limits, early, is_best)
  List.filled_by(entrants.size, at => {
    was = entrants[at]
    answer = early.get(was.id) else return copy was
    is_behind_stop =
      stop is some(last) and (if is_best[at] == is_best[last] { last < at } else { is_best[last] })
    if is_behind_stop or not has_room(entrants, at, limits) { return copy was }
    Entrant { ..was, status: answer.status() }
  })
}

// The first student in line who could have a place, and hasn't said no.
fn find_stop(entrants: [Entrant], limits: Limits, early: ByStudent, is_best: [Bool]) -> Size? {
  stops = List.filled_by(entrants.size, at => {
    early.get(entrants[at].id) != :no and has_room(entrants, at, limits)
  })

  best_stops = List.filled_by(entrants.size, at => stops[at] and is_best[at])
  best_stops.find(true) else stops.find(true)
}
