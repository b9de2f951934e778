// A contest's qualifying list, and the two ways that it changes: by a step for one student, and by
// a coordinator's correction.
import bytes { Bytes }
import json { Json }
import ./places {
  Entrant, Limits, Status, fits, held, held_by, has_unique_ids, is_filled, with_offers,
}

// No list can be made or loaded that's over a limit, keeps a free place from someone, or has two
// students under one id.
pub type QualifyingList { pub readonly limits: Limits, pub readonly entrants: List<Entrant> }
  where fits(entrants, limits) and is_filled(entrants, limits)
  claim has_unique_ids(@entrants)

pub QualifyingList is Bytes<bytes.InStore>  // This is store.Row, which a page can't import.
pub QualifyingList is Json

pub fn empty(limits: Limits) -> QualifyingList { QualifyingList { limits, entrants: [] } }

// The brief's limits, in its own terms, in case `fits` says less than it should.
pub proof fn never_too_many(list: QualifyingList, school: Text) {
  claim list.entrants.count(it => it.status is :offered | :accepted) <= list.limits.places
  claim list.entrants.count(it => it.status is :offered | :accepted and it.school == school)
    <= list.limits.per_school
}

pub type Step = accept | decline | rejoin | pass_on

// Gives none if that step can't be taken from that status.
pub table status_after(status: Status, step: Step) -> Status? {
  :offered              | :accept  => :accepted
  :offered or :accepted | :decline => :declined
  :offered              | :pass_on => :lapsed
  :declined or :lapsed  | :rejoin  => :waiting
  _                     | _        => none
}

// A step can't jump the line, since only `with_offers` gives out places.
claim every status: Status {
  every step: Step {
    status_after(status, step) != :offered
      and (status_after(status, step) != :accepted or status is :offered)
  }
}

// Takes a step for one student, and offers any place that's then free.
pub fn QualifyingList.after_step(self, at: Int, step: Step) -> QualifyingList? {
  require 0 <= at < @entrants.size
  claim (result is none) == (status_after(@entrants[at].status, step) is none)
  claim never panics

  // The step is taken, and what it frees goes to the first eligible student in line.
  claim if result is some(list) and status_after(@entrants[at].status, step) is some(next) {
    stepped = @entrants.with_item_at(at, Entrant { ..@entrants[at], status: next })
    list.limits == @limits
      and places.only_adds_offers(stepped, list.entrants)
      and places.skips_nobody(stepped, list.entrants, @limits)
  }

  // The harm: nobody else loses an offer or an accepted place by it.
  claim if result is some(list) {
    every i, other in @entrants {
      if i != at and other.holds_place() { list.entrants.get(i) == other }
    }
  }

  var entrants = copy @entrants
  entrants[at].status = try status_after(entrants[at].status, step)
  QualifyingList { limits: @limits, entrants: with_offers(entrants, @limits) }
}

// Why a correction can't be made. Each would take away a place that has been accepted.
pub type Conflict =
  | drops_student(id: Int)
  | over_total(accepted: Int)
  | over_school(school: Text, accepted: Int)

// Starts again from a new finishing order and limits. Answers stand, and the offers that haven't
// been answered are worked out afresh. The statuses in `order` are ignored.
pub fn QualifyingList.corrected(self, order: [Entrant], limits: Limits) -> QualifyingList {
  proved require has_unique_ids(order)
  claim never panics
  claim if succeeds {
    result.limits == limits
      and places.only_adds_offers(@with_answers(order), result.entrants)
      and places.skips_nobody(@with_answers(order), result.entrants, limits)
  }

  // The harms: an accepted place is lost, or an answer is made up.
  claim if succeeds {
    every was in @entrants {
      if was.status is :accepted { result.entrants.has(was) }
    }
  }

  claim if succeeds {
    every now in result.entrants { now.status is :waiting | :offered or @entrants.has(now) }
  }

  entrants = @with_answers(order)
  if @entrants.first_where(it => it.status is :accepted and not entrants.has(it)) is some(lost) {
    fail Conflict.drops_student(lost.id)
  }

  if held(entrants) > limits.places { fail Conflict.over_total(held(entrants)) }
  if entrants.first_where(it => held_by(entrants, it.school) > limits.per_school) is some(extra) {
    fail Conflict.over_school(extra.school, held_by(entrants, extra.school))
  }

  QualifyingList { limits, entrants: with_offers(entrants, limits) }
}

fn QualifyingList.with_answers(self, order: [Entrant]) -> List<Entrant> {
  order.map(entrant => Entrant { ..entrant, status: @answer_for(entrant) })
}

// An answer belongs to the school that gave it, so it doesn't follow a student to another.
fn QualifyingList.answer_for(self, entrant: Entrant) -> Status {
  saved = @entrants.first_where(it => it.id == entrant.id and it.school == entrant.school)
  if saved is some(was) and was.status is not :offered { was.status } else { :waiting }
}
