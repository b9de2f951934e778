// How a contest may change, for `State.rules`. Each rule gets the contest before and after, or none
// where it doesn't exist. `own_school` is the one that whoever made the change coaches.
//
// These only compare saved values. Of the code that makes the changes, they use just the
// definitions in places.stet of what a school holds, its best finisher, and who has lost their
// turn.
import ../share/places { Entrant, Status }
import ../share/qualifying { QualifyingList }
import ./early_rules
import ./state { Contest, EarlyAnswers, Event, History }

// Whether nothing but students' statuses has changed.
pub fn keeps_results(before: Contest?, after: Contest?) -> Bool {
  (some(was), some(now)) = (before, after) else return false
  was.details == now.details and was.stage == now.stage and not is_corrected(was.list, now.list)
}

// Whether the limits, the finishing order or a student's school has changed.
pub fn is_corrected(was: QualifyingList, now: QualifyingList) -> Bool {
  was.limits != now.limits
    or was.entrants.size != now.entrants.size
    or any i, entrant in was.entrants {
      now.entrants[i].id != entrant.id or now.entrants[i].school != entrant.school
    }
}

// Whether each acceptance and refusal was there before, or is the user's to give, or was given
// early, for which early_rules says when. A refusal may also come back with a student who is
// entered again, which `returns_as_left` covers.
pub fn answers_own_school(
  id: Str,
  before: Contest?,
  after: Contest?,
  own_school: Text?,
  early: EarlyAnswers,
) -> Bool {
  now = after else return true
  now.list.entrants.all(entrant => {
    entrant.status is not :accepted | :declined
      or own_school == entrant.school
      or lists(before, entrant)
      or (entrant.status is :declined and is_entered(before, entrant))
      or ((was_waiting(before, entrant) or was_offered(before, entrant))
        and early_rules.early_status(early, id, entrant) == entrant.status)
  })
}

// Whether this row is being added to its school's results.
pub fn is_entered(before: Contest?, entrant: Entrant) -> Bool {
  before is some(was)
    and was.list.entrants.all(it => it.id != entrant.id or it.school != entrant.school)
}

// Whether a row is only entered as declined, or passed on, if a student has left its school that
// way.
pub fn returns_as_left(id: Str, before: Contest?, after: Contest?, history: History) -> Bool {
  now = after else return true
  entered =
    now.list.entrants.filter(it => it.status is :declined | :lapsed and is_entered(before, it))
  if entered.is_empty() { return true }
  var ways_left = Set<(Text, Status)>()
  for event in history.all().under(id) {
    for move in event.value().moves {
      if move.now is none { _ = ways_left.add((move.school, move.was)) }
    }
  }

  entered.all(it => ways_left.has((it.school, it.status)))
}

// An early yes takes its offer in the change that makes it, which `early_rules.uses_in_turn`
// covers.
pub fn accepts_only_offers(before: Contest?, after: Contest?) -> Bool {
  now = after else return true
  now.list.entrants.all(entrant => {
    entrant.status is not :accepted
      or lists(before, entrant)
      or was_offered(before, entrant)
      or was_waiting(before, entrant)
  })
}

pub fn keeps_accepted_places(before: Contest?, after: Contest?, own_school: Text?) -> Bool {
  was = before else return true
  was.list.entrants.all(entrant => {
    entrant.status is not :accepted or own_school == entrant.school or lists(after, entrant)
  })
}

// Whether each student who was out, and is still listed, is either still out or has been put back
// in line by the user. A correction holds back only those who are marked as having rejoined.
pub fn keeps_refusals(before: Contest?, after: Contest?, own_school: Text?) -> Bool {
  (some(was), some(now)) = (before, after) else return true
  was.list.entrants.all(out => {
    out.status is not :declined | :lapsed or now.list.entrants.all(entrant => {
      entrant.id != out.id
        or entrant.school != out.school
        or entrant == out
        or (own_school == out.school and entrant.has_rejoined)
    })
  })
}

// Whether all that has happened to other schools' students is that some got offers, and gave their
// early answers to them.
pub fn leaves_other_schools(
  id: Str,
  before: Contest?,
  after: Contest?,
  own_school: Text?,
  early: EarlyAnswers,
) -> Bool {
  was = before else return true
  was.list.entrants.all(entrant => {
    own_school == entrant.school
      or lists(after, entrant)
      or (entrant.status is :waiting and lists(after, Entrant { ..entrant, status: :offered }))
      or (entrant.status is :waiting
        and early_rules.early_status(early, id, entrant) is some(status)
        and lists(after, Entrant { ..entrant, status }))
  })
}

pub fn keeps_final_list(before: Contest?, after: Contest?) -> Bool {
  was = before else return true
  was.stage is not :final
    or (after is some(now) and now.list == was.list and now.stage is not :draft)
}

// A draft can be deleted, and is hidden from coaches, so a list that has been sent never becomes
// one.
pub fn follows_stages(before: Contest?, after: Contest?) -> Bool {
  match (before?.stage, after?.stage) {
    (none | some(:draft), none | some(:draft))
      | (some(_), some(:open))
      | (some(:final), some(:final)) => true
    (some(:open), some(:final)) =>
      after is some(now) and now.list.entrants.all(it => it.status is not :offered)
    else => false
  }
}

// ## The order of offers

// The rows that may be students who come back after losing their turn. The rules can't read names,
// so that's each row that's being added to a school which someone has left that way.
pub fn find_possible_lost_turns(
  id: Str,
  before: Contest?,
  after: Contest?,
  history: History,
) -> List<Entrant> {
  claim every entrant: Entrant {
    result.has(entrant)
      == (lists(after, entrant)
        and is_entered(before, entrant)
        and records_lost_turn(history, id, entrant.school))
  }

  entered = (after else return []).list.entrants.filter(it => is_entered(before, it))
  if entered.is_empty() { return [] }
  schools = schools_with_lost_turns(history, id)
  entered.filter(it => schools.has(it.school))
}

fn schools_with_lost_turns(history: History, id: Str) -> Set<Text> {
  claim every school: Text { result.has(school) == records_lost_turn(history, id, school) }

  var schools = Set<Text>()
  keys = history.all().under(id).keys()
  for at, key in keys {
    invariant every school: Text {
      schools.has(school) == any i in 0..at { shows_lost_turn(history.row(keys[i]), school) }
    }

    event = history.get(key) else panic("the key is the history's own")
    for move in event.moves.filter(it => it.had_lost_turn) { _ = schools.add(move.school) }
  }

  schools
}

pub spec fn records_lost_turn(history: History, id: Str, school: Str) -> Bool {
  any key: (Text, Int) { key.0 == id and shows_lost_turn(history.row(key), school) }
}

spec fn shows_lost_turn(event: Event?, school: Str) -> Bool {
  event is some(found) and found.moves.any(it => it.had_lost_turn and it.school == school)
}

pub fn makes_offers_in_turn(
  before: Contest?,
  after: Contest?,
  possible_lost_turns: [Entrant],
) -> Bool {
  now = after else return true
  are_in_turn(
    now.list,
    now.list.entrants.map(it => it.status is :offered and not lists(before, it)),
    may_come_last(before, now.list, possible_lost_turns),
  )
}

// Says of each student whether a new offer may pass them. That's only in a correction that ends a
// listed student's offer, and only if they have rejoined or lost their turn, perhaps before they
// left.
fn may_come_last(
  before: Contest?,
  list: QualifyingList,
  possible_lost_turns: [Entrant],
) -> List<Bool> {
  claim result.size == list.entrants.size and every at, entrant in list.entrants {
    result[at]
      == (before is some(was)
        and is_corrected(was.list, list)
        and ends_listed_offer(was.list, list)
        and (entrant.has_rejoined
          or possible_lost_turns.has(entrant)
          or any i, it in was.list.entrants {
            it == entrant and places.find_lost_turns(was.list.entrants, was.list.limits)[i]
          }))
  }

  if before is some(was) and is_corrected(was.list, list) and ends_listed_offer(was.list, list) {
    has_lost_turn = places.find_lost_turns(was.list.entrants, was.list.limits)
    return list.entrants.map(entrant => {
      entrant.has_rejoined
        or possible_lost_turns.has(entrant)
        or any at, it in was.list.entrants { has_lost_turn[at] and it == entrant }
    })
  }

  List.filled(list.entrants.size, false)
}

pub fn ends_listed_offer(was: QualifyingList, now: QualifyingList) -> Bool {
  was.entrants.any(offer => {
    offer.status is :offered
      and not now.entrants.has(offer)
      and now.entrants.any(it => it.id == offer.id)
  })
}

// Whether a correction leaves every offer in turn. It needn't if anyone may be waiting for a free
// place: a student who has rejoined and is waiting or being entered again, one who may be coming
// back with a lost turn, or one who had already lost their turn in the list.
pub fn corrects_offers(before: Contest?, after: Contest?, possible_lost_turns: [Entrant]) -> Bool {
  (some(was), some(now)) = (before, after) else return true
  not is_corrected(was.list, now.list)
    or all_in_turn(now.list)
    or was.list.entrants.any(it => it.status is :waiting and it.has_rejoined)
    or now.list.entrants.any(it => it.has_rejoined and is_entered(before, it))
    or not possible_lost_turns.is_empty()
    or not all_in_turn(was.list)
}

pub fn keeps_offers(before: Contest?, after: Contest?) -> Bool {
  (some(was), some(now)) = (before, after) else return true
  is_corrected(was.list, now.list) or every i, entrant in was.list.entrants {
    entrant.status is not :offered | :accepted or now.list.entrants[i].status is not :waiting
  }
}

fn all_in_turn(list: QualifyingList) -> Bool {
  claim result
    == every at in 0..list.entrants.size { places.is_in_turn(list.entrants, list.limits, at) }

  are_in_turn(
    list,
    list.entrants.map(it => it.status is :offered),
    List.filled(list.entrants.size, false),
  )
}

// Whether everyone who is waiting ahead of these offers may be passed, or is from another school
// that's full.
fn are_in_turn(list: QualifyingList, is_tested: [Bool], may_be_passed: [Bool]) -> Bool {
  proved require is_tested.size == may_be_passed.size == list.entrants.size
  proved require every at, entrant in list.entrants {
    not is_tested[at] or entrant.status is :offered
  }

  claim result == every chosen in 0..list.entrants.size {
    every passed in 0..list.entrants.size {
      not is_tested[chosen]
        or may_be_passed[passed]
        or not places.takes_turn(list.entrants, list.limits, chosen, passed)
    }
  }

  entrants = list.entrants
  if not is_tested.has(true) { return true }
  is_best = places.find_bests(entrants)
  every passed in 0..entrants.size {
    entrants[passed].status is not :waiting
      or may_be_passed[passed]
      or is_passed_fairly(list, passed, is_tested, is_best)
  }
}

fn is_passed_fairly(list: QualifyingList, passed: Int, is_tested: [Bool], is_best: [Bool]) -> Bool {
  proved require is_tested.size == is_best.size == list.entrants.size
  proved require 0 <= passed < list.entrants.size and list.entrants[passed].status is :waiting
  proved require every at, entrant in list.entrants {
    is_best[at] == places.is_school_best(list.entrants, at)
      and (not is_tested[at] or entrant.status is :offered)
  }

  claim result == every chosen in 0..list.entrants.size {
    not is_tested[chosen] or not places.takes_turn(list.entrants, list.limits, chosen, passed)
  }

  school = list.entrants[passed].school
  is_full = places.held_by(list.entrants, school) >= list.limits.per_school
  every chosen in 0..list.entrants.size {
    not is_tested[chosen]
      or (if is_best[chosen] == is_best[passed] { chosen <= passed } else { is_best[chosen] })
      or (is_full and list.entrants[chosen].school != school)
  }
}

fn was_waiting(before: Contest?, entrant: Entrant) -> Bool {
  lists(before, Entrant { ..entrant, status: :waiting })
}

pub fn was_offered(before: Contest?, entrant: Entrant) -> Bool {
  lists(before, Entrant { ..entrant, status: :offered })
}

pub fn lists(contest: Contest?, entrant: Entrant) -> Bool {
  contest is some(it) and it.list.entrants.has(entrant)
}
