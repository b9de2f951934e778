// What a place that has come free does when it meets students whose coaches have answered early.
import ./places { Entrant, Limits, Status, Turn, has_room, held, held_by }

pub type EarlyAnswer = yes | no

pub table EarlyAnswer.status(self) -> Status {
  :yes => :accepted
  :no  => :declined
}

// By each student's id.
pub type ByStudent = Map<Int, EarlyAnswer>

// Whether a free place gets as far as this student: they could have it, and everyone ahead of them
// in line who could have it has said no.
pub spec fn is_reached(entrants: [Entrant], limits: Limits, early: ByStudent, at: Int) -> Bool {
  require 0 <= at < entrants.size

  has_room(entrants, at, limits) and every ahead in 0..entrants.size {
    if places.is_ahead(entrants, ahead, at) and has_room(entrants, ahead, limits) {
      early.get(entrants[ahead].id) == :no
    }
  }
}

// Uses the early answer of each student whom one free place reaches. A no leaves the same students
// eligible, so this finds where the place stops, and doesn't work the offers out again after each.
pub fn with_answers_used(entrants: [Entrant], limits: Limits, early: ByStudent) -> List<Entrant> {
  claim result.size == entrants.size and every at, was in entrants {
    if early.get(was.id) is some(answer) and is_reached(entrants, limits, early, at) {
      result[at] == Entrant { ..was, status: answer.status() }
    } else {
      result[at] == was
    }
  }

  if early.is_empty() { return entrants }
  turns = places.find_turns(entrants)
  stop = find_stop(entrants, limits, early, turns)
  List.filled_by(entrants.size, at => {
    was = entrants[at]
    answer = early.get(was.id) else return copy was
    is_behind_stop = stop is some(last) and turns[last] < turns[at]
    if is_behind_stop or not has_room(entrants, at, limits) { return copy was }
    Entrant { ..was, status: answer.status() }
  })
}

// The first student in line who could have a place, and hasn't said no.
fn find_stop(entrants: [Entrant], limits: Limits, early: ByStudent, turns: [Turn]) -> Size? {
  stops = List.filled_by(entrants.size, at => {
    early.get(entrants[at].id) != :no and has_room(entrants, at, limits)
  })

  best_stops = List.filled_by(entrants.size, at => stops[at] and not turns[at].is_after_bests)
  best_stops.find(true) else stops.find(true)
}

// At most one student accepts, and there's room for them.
pub proof fn used_answers_fit(entrants: [Entrant], limits: Limits, early: ByStudent) {
  require places.fits(entrants, limits)
  claim places.fits(with_answers_used(entrants, limits, early), limits)

  used = with_answers_used(entrants, limits, early)
  if range_list(0, entrants.size)
        .first_where(i => used[i].holds_place() and not entrants[i].holds_place())
      is some(at) {
    most = entrants.with_item_at(at, used[at])
    prove places.fits(most, limits)
    places.fewer_fit(used, most, limits)
  } else {
    places.fewer_fit(used, entrants, limits)
  }
}

// With the offers that follow, only students who had room get a place or refuse one, each in turn.
pub proof fn used_answers_skip_nobody(entrants: [Entrant], limits: Limits, early: ByStudent) {
  require places.fits(entrants, limits)

  spec after = places.with_offers(with_answers_used(entrants, limits, early), limits)
  claim places.skips_nobody(entrants, after, limits)
  claim every at, was in entrants {
    (after[at] == was or has_room(entrants, at, limits))
      and places.is_school_best(after, at) == places.is_school_best(entrants, at)
  }

  used = with_answers_used(entrants, limits, early)
  used_answers_fit(entrants, limits, early)
  prove every at in 0..entrants.size {
    places.is_school_best(used, at) == places.is_school_best(entrants, at)
  }

  prove every it in entrants { held_by(entrants, it.school) <= held_by(after, it.school) } by {
    fewer_hold_less(entrants, after, it.school)
  }

  prove every at, was in entrants { after[at] == was or has_room(entrants, at, limits) } by {
    fewer_hold_less(entrants, after, was.school)
  }
}

proof fn fewer_hold_less(fewer: [Entrant], more: [Entrant], school: Text) {
  require fewer.size == more.size
  require every i, entrant in fewer {
    more[i].school == entrant.school and (more[i].holds_place() or not entrant.holds_place())
  }

  claim held_by(fewer, school) <= held_by(more, school)
  claim every i, entrant in fewer {
    if entrant.school == school and more[i].holds_place() and not entrant.holds_place() {
      held(fewer) < held(more) and held_by(fewer, school) < held_by(more, school)
    }
  }
}
