// A contest's qualifying list, and the two ways that it changes: by a step for one student, and by
// a coordinator's correction.
part proofs/qualifying

import bytes { Bytes }
import json { Json }
import ./early_answers { ByStudent, with_answers_used }
import ./free_place { Earlier }
import ./places {
  Entrant, Limits, Listing, Status, fits, held, held_by, has_unique_ids, is_filled, is_listed,
  is_same_listing, with_offers,
}

// No list can be made or loaded that's over a limit, keeps a free place from someone, or has two
// students under one id.
pub type QualifyingList { pub readonly limits: Limits, pub readonly entrants: List<Entrant> }
  where fits(entrants, limits) and is_filled(entrants, limits)
  claim has_unique_ids(@entrants)

pub QualifyingList is Bytes<bytes.InStore>  // This is store.Row, which a page can't import.
pub QualifyingList is Json

pub fn empty(limits: Limits) -> QualifyingList { QualifyingList { limits, entrants: [] } }

// The brief's limits, in its own terms, in case `fits` says less than it should.
pub proof fn never_too_many(list: QualifyingList, school: Text) {
  claim list.entrants.count(it => it.status is :offered | :accepted) <= list.limits.places
  claim list.entrants.count(it => it.status is :offered | :accepted and it.school == school)
    <= list.limits.per_school
}

pub type Step = accept | decline | rejoin | pass_on

// Gives none if that step can't be taken from that status.
pub table status_after(status: Status, step: Step) -> Status? {
  :offered              | :accept  => :accepted
  :offered or :accepted | :decline => :declined
  :offered              | :pass_on => :lapsed
  :declined or :lapsed  | :rejoin  => :waiting
  _                     | _        => none
}

// A step can't jump the line, since only `with_offers` gives out places.
claim every status: Status {
  every step: Step {
    status_after(status, step) != :offered
      and (status_after(status, step) != :accepted or status is :offered)
  }
}

// Takes a step for one student, and offers any place that's then free, using the early answers that
// it meets.
pub fn QualifyingList.after_step(
  self,
  at: Int,
  step: Step,
  early: ByStudent = Map(),
) -> QualifyingList? {
  require 0 <= at < @entrants.size
  claim (result is none) == (status_after(@entrants[at].status, step) is none)
  claim never panics

  // The step is taken, and what it frees goes to the first eligible student in line.
  claim if result is some(list) and status_after(@entrants[at].status, step) is some(next) {
    has_rejoined = @entrants[at].has_rejoined or step is :rejoin
    stepped = @entrants.with_item_at(at, Entrant { ..@entrants[at], status: next, has_rejoined })
    answered = with_answers_used(stepped, @limits, early)
    list.limits == @limits
      and places.only_adds_offers(answered, list.entrants)
      and places.skips_nobody(stepped, list.entrants, @limits)
  }

  // The harm: an early answer is used though no place has come free.
  claim if result is some(list) and step is :accept | :rejoin {
    every i, other in @entrants { i == at or list.entrants.get(i) == other }
  }

  // The harm: a new offer jumps the line.
  claim if result is some(list) {
    every i, now in list.entrants {
      now == @entrants[i] or places.is_in_turn(list.entrants, @limits, i)
    }
  }

  // The harm: nobody else loses an offer or an accepted place by it.
  claim if result is some(list) {
    every i, other in @entrants {
      if i != at and other.holds_place() { list.entrants.get(i) == other }
    }
  }

  var entrants = copy @entrants
  entrants[at].status = try status_after(entrants[at].status, step)
  if step is :rejoin { entrants[at].has_rejoined = true }
  proof early_answers.used_answers_fit(entrants, @limits, early)
  answered = with_answers_used(entrants, @limits, early)
  proof early_answers.used_answers_skip_nobody(entrants, @limits, early)
  prove if step is :accept | :rejoin {
    every i in 0..entrants.size { i == at or not places.has_room(entrants, i, @limits) }
  }

  QualifyingList { limits: @limits, entrants: with_offers(answered, @limits) }
}

// Why a correction can't be made. Each would take away a place that has been accepted.
pub type Conflict =
  | drops_student(id: Int)
  | over_total(accepted: Int)
  | over_school(school: Text, accepted: Int)

// Starts again from a new finishing order and limits. Answers stand, and the offers that haven't
// been answered are worked out afresh, except that a student who is held back takes nobody's. Only
// the ids and schools in `order` are used.
pub fn QualifyingList.corrected(
  self,
  order: [Entrant],
  limits: Limits,
  earlier: Earlier = Earlier {},
) -> QualifyingList {
  spec held_back = free_place.held_back(self, order, earlier)
  proved require has_unique_ids(order)
  proved require every left in earlier.returning {
    not left.holds_place() and not is_listed(left, @entrants)
  }

  claim never panics

  // It's refused only if it leaves out someone who has accepted, or has no room for them all.
  claim succeeds
    == (fits(@with_answers(order, earlier.returning), limits)
      and every was in @entrants { was.status is not :accepted or is_listed(was, order) })

  claim if succeeds {
    result.limits == limits
      and result.entrants.size == order.size
      and every at, now in result.entrants { is_same_listing(now, order[at]) }
  }

  claim if succeeds {
    places.only_adds_offers(@with_answers(order, earlier.returning), result.entrants)
  }

  // No new offer jumps the line, except past those who are held back when a listed student's offer
  // ends.
  claim if succeeds {
    every chosen, now in result.entrants {
      every passed, other in result.entrants {
        if not @entrants.has(now) and places.takes_turn(result.entrants, limits, chosen, passed) {
          @ends_listed_offer(result.entrants)
            and held_back.has(other)
            and not held_back.has(Entrant { ..now, status: :waiting })
        }
      }
    }
  }

  // No offer at all is out of turn, unless someone is held back.
  claim if succeeds and free_place.holds_nobody_back(self, earlier) {
    every at in 0..result.entrants.size { places.is_in_turn(result.entrants, limits, at) }
  }

  // The harm: a listed student's offer goes to someone who is waiting for a free place, though an
  // ordinary student could have had it.
  claim if succeeds and @ends_listed_offer(result.entrants) {
    every now in result.entrants {
      every other in result.entrants {
        if now.status is :offered
            and held_back.has(Entrant { ..now, status: :waiting })
            and other.status is :waiting
            and not held_back.has(other) {
          other.school != now.school and held_by(result.entrants, other.school) >= limits.per_school
        }
      }
    }
  }

  // An offer stands if a fresh start without those who are held back would make it again.
  claim if succeeds {
    afresh = with_offers(set_aside(@with_answers(order, earlier.returning), held_back), limits)
    every at, now in afresh {
      if now.status is :offered and @entrants.has(now) { result.entrants[at] == now }
    }
  }

  // The harms: an accepted place is lost, a refusal is undone, or an answer is made up.
  claim if succeeds {
    every was in @entrants {
      if was.status is :accepted { result.entrants.has(was) }
    }
  }

  claim if succeeds {
    every was in @entrants {
      every now in result.entrants {
        if was.status is :declined | :lapsed and is_same_listing(now, was) { now == was }
      }
    }
  }

  claim if succeeds {
    every now in result.entrants {
      now.status is :waiting | :offered or @entrants.has(now) or earlier.returning.has(now)
    }
  }

  // A student who is entered again comes back as they left, and may then get an offer.
  claim if succeeds {
    every now in result.entrants {
      if is_listed(now, earlier.returning) {
        earlier.returning.has(now) or earlier.returning.has(Entrant { ..now, status: :waiting })
      }
    }
  }

  entrants = @with_answers(order, earlier.returning)
  if @entrants.first_where(it => it.status is :accepted and not entrants.has(it)) is some(lost) {
    fail Conflict.drops_student(lost.id)
  }

  if held(entrants) > limits.places { fail Conflict.over_total(held(entrants)) }
  if entrants.first_where(it => held_by(entrants, it.school) > limits.per_school) is some(extra) {
    fail Conflict.over_school(extra.school, held_by(entrants, extra.school))
  }

  QualifyingList {
    limits,
    entrants: @with_new_offers(entrants, free_place.held_back(self, order, earlier), limits),
  }
}

// Gives out the places that nobody has accepted. Those who are held back have their turn at any
// that are still free after the first offers. The claims are spelled out at the end of this file,
// and each `by` names a proof in proofs/qualifying.stet.
fn QualifyingList.with_new_offers(
  self,
  entrants: [Entrant],
  held_back: [Entrant],
  limits: Limits,
) -> List<Entrant> {
  proved require @is_ready_for_offers(entrants, held_back, limits)
  claim never panics
  claim fits(result, limits) and is_filled(result, limits) by {
    first_offers_fit(self, entrants, held_back, limits)
  }

  claim places.only_adds_offers(entrants, result) by {
    fresh_offers_stand(self, entrants, held_back, limits)
  }

  claim @keeps_fresh_offers(entrants, held_back, limits, result) by {
    // The same lemma proves this claim and the one above.
    fresh_offers_stand(self, entrants, held_back, limits)
  }

  claim @passes_only_held_back(entrants, held_back, limits, result) by {
    only_held_back_are_passed(self, entrants, held_back, limits)
  }

  claim @puts_held_back_last(entrants, held_back, limits, result) by {
    held_back_get_spare_places(self, entrants, held_back, limits)
  }

  if held_back.is_empty() { return with_offers(entrants, limits) }
  with_offers(@with_first_offers(entrants, held_back, limits), limits)
}

// First comes each offer that's out, and would be made again if those who are held back stayed out.
// If a listed student loses theirs, so do the other offers that would then be made.
fn QualifyingList.with_first_offers(
  self,
  entrants: [Entrant],
  held_back: [Entrant],
  limits: Limits,
) -> List<Entrant> {
  afresh = with_offers(set_aside(entrants, held_back), limits)
  others_come_first = @ends_listed_offer(afresh)
  List.filled_by(entrants.size, at => {
    is_first = afresh[at].status is :offered and (others_come_first or @entrants.has(afresh[at]))
    if is_first { copy afresh[at] } else { copy entrants[at] }
  })
}

// Whether a student loses their offer but stays in the results, even at another school.
pub fn QualifyingList.ends_listed_offer(self, after: [Entrant]) -> Bool {
  @entrants.any(was => was.status is :offered and after.any(now => now.id == was.id and now != was))
}

// They stay in the list, as if they had declined, so that each school has the same best finisher.
fn set_aside(entrants: [Entrant], held_back: [Entrant]) -> List<Entrant> {
  // The claims on `corrected` call this too, so only this claim would notice a mistake in it.
  claim result.size == entrants.size and every at, was in entrants {
    result[at] == Entrant { ..was, status: if held_back.has(was) { :declined } else { was.status } }
  }

  entrants.map(it => if held_back.has(it) { Entrant { ..it, status: :declined } } else { copy it })
}

fn QualifyingList.with_answers(self, order: [Entrant], returning: [Entrant]) -> List<Entrant> {
  proved require every left in returning { not left.holds_place() }

  // The claims on `corrected` call this too. Nobody has an offer, and nobody gains or loses an
  // answer.
  claim result.size == order.size and every at, now in result {
    is_same_listing(now, order[at])
      and (now.status is :waiting
        or (now.status is not :offered and (@entrants.has(now) or returning.has(now))))
  }

  claim every was in @entrants {
    every now in result {
      if is_same_listing(now, was) {
        now == Entrant { ..was, status: if was.status is :offered { :waiting } else { was.status } }
      }
    }
  }

  claim every now in result {
    if is_listed(now, returning) { returning.has(now) or is_listed(now, @entrants) }
  }

  order.map(entrant => @with_answer(entrant.listing(), returning))
}

fn QualifyingList.with_answer(self, listing: Listing, returning: [Entrant]) -> Entrant {
  (id, school) = listing
  was = @entrants.first_where(it => it.has_listing(listing))
    else returning.first_where(it => it.has_listing(listing))
    else return Entrant { id, school }
  Entrant { ..was, status: if was.status is :offered { :waiting } else { was.status } }
}

// ## What `with_new_offers` requires and claims

// Whether `entrants` has no offers yet, and everyone who is held back was waiting without one.
spec fn QualifyingList.is_ready_for_offers(
  self,
  entrants: [Entrant],
  held_back: [Entrant],
  limits: Limits,
) -> Bool {
  fits(entrants, limits)
    and (every it in entrants { it.status is not :offered })
    and every it in held_back {
      it.status is :waiting and not @entrants.has(Entrant { ..it, status: :offered })
    }
}

// Whether each offer stands that a fresh start without those who are held back would make again.
spec fn QualifyingList.keeps_fresh_offers(
  self,
  entrants: [Entrant],
  held_back: [Entrant],
  limits: Limits,
  after: [Entrant],
) -> Bool {
  every at, now in with_offers(set_aside(entrants, held_back), limits) {
    if now.status is :offered and @entrants.has(now) { after.get(at) == now }
  }
}

// Whether a new offer takes someone's turn only when a listed student's offer ends, and then only
// as an ordinary student passes one who is held back. If nobody is held back, no offer at all does.
spec fn QualifyingList.passes_only_held_back(
  self,
  entrants: [Entrant],
  held_back: [Entrant],
  limits: Limits,
  after: [Entrant],
) -> Bool {
  after.size == entrants.size and every chosen, now in after {
    every passed, other in after {
      if (held_back.is_empty() or not @entrants.has(now))
          and places.takes_turn(after, limits, chosen, passed) {
        @ends_listed_offer(after) and held_back.has(other) and not held_back.has(entrants[chosen])
      }
    }
  }
}

// Whether, when a listed student's offer ends, one who is held back gets only a place that no
// ordinary waiting student could have.
spec fn QualifyingList.puts_held_back_last(
  self,
  entrants: [Entrant],
  held_back: [Entrant],
  limits: Limits,
  after: [Entrant],
) -> Bool {
  after.size == entrants.size
    and if @ends_listed_offer(after) {
      every chosen, now in after {
        every other in after {
          if now.status is :offered
              and held_back.has(entrants[chosen])
              and other.status is :waiting
              and not held_back.has(other) {
            other.school != now.school and held_by(after, other.school) >= limits.per_school
          }
        }
      }
    } else {
      true
    }
}
