// Who is offered a place. The server decides with this, and the page uses it to preview a change.
//
// A list of entrants is always in finishing order, so the winner is at position 0.

pub type PlaceCount = Int where 1 <= it <= 1_000, "Enter a number from 1 to 1,000."
pub data Limits { places: PlaceCount, per_school: PlaceCount }

// An offer has lapsed if a coordinator passed it on because it wasn't answered in time.
pub type Status = waiting | offered | accepted | declined | lapsed

// Students' names are private, so they're kept apart, under these ids. `has_rejoined` is true from
// the first time that their coach puts them back in line, even after they've had a new offer.
pub data Entrant {
  key id: Int,
  school: Text,
  status: Status = :waiting,
  has_rejoined: Bool = false,
}

// A row's id and its school. An answer belongs to the school that gave it, so a row that's moved to
// another school has a new listing, and starts afresh.
pub type Listing = (Int, Text)

pub fn Entrant.listing(self) -> Listing { (@id, @school) }

pub fn Entrant.has_listing(self, listing: Listing) -> Bool {
  (id, school) = listing
  @id == id and @school == school
}

// Claims use these three, so that they don't share a mistake with the two above.
pub spec fn listing_of(entrant: Entrant) -> Listing { (entrant.id, entrant.school) }

pub spec fn is_same_listing(a: Entrant, b: Entrant) -> Bool {
  a.id == b.id and a.school == b.school
}

pub spec fn is_listed(entrant: Entrant, entrants: [Entrant]) -> Bool {
  any it in entrants { is_same_listing(it, entrant) }
}

pub fn Entrant.holds_place(self) -> Bool { @status is :offered | :accepted }

// Being passed on, or put back in line, counts as an answer.
pub fn Entrant.has_answer(self) -> Bool { @status is not :waiting | :offered or @has_rejoined }

pub fn has_unique_ids(entrants: [Entrant]) -> Bool {
  every i in 0..entrants.size {
    every j in 0..i { entrants[j].id != entrants[i].id }
  }
}

pub fn held(entrants: [Entrant]) -> Int { entrants.count(it => it.holds_place()) }

pub fn held_by(entrants: [Entrant], school: Str) -> Int {
  entrants.count(it => it.holds_place() and it.school == school)
}

// Whether offers and acceptances together are within the total and every school's limit.
pub fn fits(entrants: [Entrant], limits: Limits) -> Bool {
  held(entrants) <= limits.places
    and entrants.all(
      it => not it.holds_place() or held_by(entrants, it.school) <= limits.per_school
    )
}

pub proof fn fewer_fit(fewer: [Entrant], more: [Entrant], limits: Limits) {
  require fits(more, limits), fewer.size == more.size
  require every i, entrant in fewer {
    if entrant.holds_place() { more[i].holds_place() and more[i].school == entrant.school }
  }

  claim fits(fewer, limits)
}

// Whether this student could have a place, if one were free.
pub fn is_eligible(entrant: Entrant, entrants: [Entrant], limits: Limits) -> Bool {
  entrant.status is :waiting and held_by(entrants, entrant.school) < limits.per_school
}

// Whether every place that could be offered has been.
pub fn is_filled(entrants: [Entrant], limits: Limits) -> Bool {
  held(entrants) >= limits.places or entrants.all(it => not is_eligible(it, entrants, limits))
}

// Once a list is filled, a further place can't be one that a waiting student could have had.
pub proof fn only_spare_places_remain(
  filled: [Entrant],
  more: [Entrant],
  limits: Limits,
  added: Int,
  waiting: Int,
) {
  require is_filled(filled, limits), fits(more, limits), filled.size == more.size
  require every i, entrant in filled {
    more[i].school == entrant.school and (more[i].holds_place() or not entrant.holds_place())
  }

  require 0 <= added < filled.size, more[added].holds_place(), not filled[added].holds_place()
  require 0 <= waiting < filled.size, filled[waiting].status is :waiting
  claim filled[waiting].school != filled[added].school
  claim held_by(more, filled[waiting].school) >= limits.per_school

  prove held(filled) < held(more)
  prove held_by(filled, filled[added].school) < held_by(more, filled[added].school)
  prove held_by(filled, filled[waiting].school) <= held_by(more, filled[waiting].school)
}

pub fn is_school_best(entrants: [Entrant], at: Int) -> Bool {
  require 0 <= at < entrants.size
  claim result == every i in 0..at { entrants[i].school != entrants[at].school }

  not entrants[..at].any(it => it.school == entrants[at].school)
}

// `is_school_best` for every student, in one pass.
pub fn find_bests(entrants: [Entrant]) -> List<Bool> {
  claim result.size == entrants.size
  claim every at in 0..entrants.size { result[at] == is_school_best(entrants, at) }

  var schools = List<Text>(), is_best = List<Bool>()
  for at, entrant in entrants {
    invariant is_best.size == at and every i in 0..at { is_best[i] == is_school_best(entrants, i) }
    invariant every school: Text {
      schools.has(school) == any i in 0..at { entrants[i].school == school }
    }

    is_new = not schools.has(entrant.school)
    is_best.push(is_new)
    if is_new { schools.push(entrant.school) }
  }

  is_best
}

// The order of the line for places: each school's best finisher, and then the rest, both by rank.
pub spec fn is_ahead(entrants: [Entrant], a: Int, b: Int) -> Bool {
  require 0 <= a < entrants.size, 0 <= b < entrants.size

  if is_school_best(entrants, a) == is_school_best(entrants, b) {
    a < b
  } else {
    is_school_best(entrants, a)
  }
}

// A student's turn in line. An earlier one is less.
pub data Turn { is_after_bests: Bool, at: Int }
pub Turn is Ordered

// Each student's turn, in finishing order. Code compares these to find who is ahead.
pub fn find_turns(entrants: [Entrant]) -> List<Turn> {
  claim result.size == entrants.size
  claim every a in 0..entrants.size {
    every b in 0..entrants.size { (result[a] < result[b]) == is_ahead(entrants, a, b) }
  }

  is_best = find_bests(entrants)
  List.filled_by(entrants.size, at => Turn { is_after_bests: not is_best[at], at })
}

// Whether `chosen` holds an offer, though `passed` is waiting ahead of them in line and could have
// that place instead. `passed` has then lost their turn.
pub spec fn takes_turn(entrants: [Entrant], limits: Limits, chosen: Int, passed: Int) -> Bool {
  require 0 <= chosen < entrants.size, 0 <= passed < entrants.size

  entrants[chosen].status is :offered
    and entrants[passed].status is :waiting
    and is_ahead(entrants, passed, chosen)
    and (entrants[passed].school == entrants[chosen].school
      or held_by(entrants, entrants[passed].school) < limits.per_school)
}

// Whether this student, if they hold an offer, takes nobody's turn.
pub spec fn is_in_turn(entrants: [Entrant], limits: Limits, chosen: Int) -> Bool {
  require 0 <= chosen < entrants.size

  every passed in 0..entrants.size { not takes_turn(entrants, limits, chosen, passed) }
}

// Says of each student whether they have lost their turn.
pub fn find_lost_turns(entrants: [Entrant], limits: Limits) -> List<Bool> {
  claim result.size == entrants.size
  claim every passed in 0..entrants.size {
    result[passed]
      == any chosen in 0..entrants.size { takes_turn(entrants, limits, chosen, passed) }
  }

  turns = find_turns(entrants)
  List.filled_by(entrants.size, at => has_lost_turn(entrants, limits, turns, at))
}

// `turns` is what `find_turns` gives for these entrants.
pub fn has_lost_turn(entrants: [Entrant], limits: Limits, turns: [Turn], at: Int) -> Bool {
  if entrants[at].status is not :waiting { return false }
  school = entrants[at].school
  school_has_room = held_by(entrants, school) < limits.per_school
  any chosen in 0..entrants.size {
    entrants[chosen].status is :offered
      and turns[at] < turns[chosen]
      and (school_has_room or entrants[chosen].school == school)
  }
}

// Whether the only difference is that some students who were waiting now have offers.
pub spec fn only_adds_offers(before: [Entrant], after: [Entrant]) -> Bool {
  after.size == before.size and every i, was in before {
    after[i] == was or (was.status is :waiting and after[i] == Entrant { ..was, status: :offered })
  }
}

// Whether nobody was given an offer over a student who is ahead of them in line, unless that
// student is from another school, and that school is full.
pub spec fn skips_nobody(before: [Entrant], after: [Entrant], limits: Limits) -> Bool {
  after.size == before.size and every chosen in 0..before.size {
    every passed in 0..before.size {
      if after[chosen].status != before[chosen].status
          and after[passed].status is :waiting
          and is_ahead(before, passed, chosen) {
        before[passed].school != before[chosen].school
          and held_by(after, before[passed].school) >= limits.per_school
      }
    }
  }
}

// Offers each free place to the first eligible student in line.
pub fn with_offers(entrants: [Entrant], limits: Limits) -> List<Entrant> {
  claim only_adds_offers(entrants, result)
  claim if fits(entrants, limits) { fits(result, limits) }
  claim is_filled(result, limits)
  claim skips_nobody(entrants, result, limits)

  is_best = find_bests(entrants)
  var list = copy entrants
  for at in 0..entrants.size {
    // Everyone who is ahead in line has had their turn, so an offer here skips nobody.
    invariant every i in 0..at {
      if is_school_best(entrants, i) { not has_room(list, i, limits) }
    }

    if is_best[at] and has_room(list, at, limits) { list[at].status = :offered }
  }

  for at in 0..entrants.size {
    invariant every i in 0..entrants.size {
      if i < at or is_school_best(entrants, i) { not has_room(list, i, limits) }
    }

    if has_room(list, at, limits) { list[at].status = :offered }
  }

  list
}

// The harm: at the start, one school gets a second offer while another school has none.
pub proof fn best_finishers_come_first(entrants: [Entrant], limits: Limits, best: Int, other: Int) {
  require every entrant in entrants { entrant.status is :waiting }
  require 0 <= best < entrants.size, is_school_best(entrants, best)
  require 0 <= other < entrants.size, not is_school_best(entrants, other)
  claim if with_offers(entrants, limits)[other].status is :offered {
    with_offers(entrants, limits)[best].status is :offered
  }
}

pub fn has_room(entrants: [Entrant], at: Int, limits: Limits) -> Bool {
  held(entrants) < limits.places and is_eligible(entrants[at], entrants, limits)
}
