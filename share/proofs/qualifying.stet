// The proofs of the claims on `with_new_offers`. Each is named in the `by` of the claim that it
// serves. `afresh` has the offers of a fresh start without those who are held back, and `filled` is
// the result.
part of qualifying

proof fn first_offers_fit(
  list: QualifyingList,
  entrants: [Entrant],
  held_back: [Entrant],
  limits: Limits,
) {
  require list.is_ready_for_offers(entrants, held_back, limits)
  claim fits(with_offers(set_aside(entrants, held_back), limits), limits)
  claim fits(list.with_first_offers(entrants, held_back, limits), limits)

  others = set_aside(entrants, held_back)
  places.fewer_fit(
    list.with_first_offers(entrants, held_back, limits),
    with_offers(others, limits),
    limits,
  )
}

proof fn fresh_offers_stand(
  list: QualifyingList,
  entrants: [Entrant],
  held_back: [Entrant],
  limits: Limits,
) {
  spec filled = with_offers(list.with_first_offers(entrants, held_back, limits), limits)

  require list.is_ready_for_offers(entrants, held_back, limits)

  claim if held_back.is_empty() { identical(set_aside(entrants, held_back), entrants) }
  claim places.only_adds_offers(entrants, filled)
  claim list.keeps_fresh_offers(entrants, held_back, limits, filled)
}

// Each round of offers skips nobody, and both rounds have the same line.
proof fn only_held_back_are_passed(
  list: QualifyingList,
  entrants: [Entrant],
  held_back: [Entrant],
  limits: Limits,
) {
  spec filled = with_offers(list.with_first_offers(entrants, held_back, limits), limits)

  require list.is_ready_for_offers(entrants, held_back, limits)

  claim held_back.is_empty() or list.passes_only_held_back(entrants, held_back, limits, filled)

  if held_back.is_empty() { return }
  (others, first) =
    (set_aside(entrants, held_back), list.with_first_offers(entrants, held_back, limits))
  afresh = with_offers(others, limits)
  fresh_offers_stand(list, entrants, held_back, limits)
  second_round_adds_spare_places(list, entrants, held_back, limits)
  prove every at in 0..entrants.size {
    places.is_school_best(filled, at) == places.is_school_best(first, at)
  }

  prove every at in 0..entrants.size {
    places.is_school_best(filled, at) == places.is_school_best(others, at)
  }

  prove every now in afresh {
    if list.ends_listed_offer(afresh) { held_by(afresh, now.school) <= held_by(filled, now.school) }
  }
}

proof fn held_back_get_spare_places(
  list: QualifyingList,
  entrants: [Entrant],
  held_back: [Entrant],
  limits: Limits,
) {
  spec filled = with_offers(list.with_first_offers(entrants, held_back, limits), limits)

  require list.is_ready_for_offers(entrants, held_back, limits)

  claim list.puts_held_back_last(entrants, held_back, limits, filled)

  second_round_adds_spare_places(list, entrants, held_back, limits)
}

// The last two proofs share this. Once a listed student's offer ends, the result has every place
// that the fresh start gave, and any other is one that nobody who is left waiting there could have.
proof fn second_round_adds_spare_places(
  list: QualifyingList,
  entrants: [Entrant],
  held_back: [Entrant],
  limits: Limits,
) {
  spec afresh = with_offers(set_aside(entrants, held_back), limits)
  spec filled = with_offers(list.with_first_offers(entrants, held_back, limits), limits)

  require list.is_ready_for_offers(entrants, held_back, limits)

  claim list.ends_listed_offer(filled) == list.ends_listed_offer(afresh)
  claim if list.ends_listed_offer(afresh) {
    every at, now in afresh {
      filled[at].school == now.school
        and (filled[at].holds_place() or not now.holds_place())
        and (held_back.has(entrants[at]) or filled[at] == now)
    }
  }

  claim every added in 0..entrants.size {
    every waiting in 0..entrants.size {
      if list.ends_listed_offer(afresh)
          and filled[added].holds_place()
          and not afresh[added].holds_place()
          and afresh[waiting].status is :waiting {
        afresh[waiting].school != afresh[added].school
          and held_by(filled, afresh[waiting].school) >= limits.per_school
      }
    }
  }

  first_offers_fit(list, entrants, held_back, limits)
  fresh_offers_stand(list, entrants, held_back, limits)
  if list.ends_listed_offer(afresh) {
    prove every added in 0..entrants.size {
      every waiting in 0..entrants.size {
        if filled[added].holds_place()
            and not afresh[added].holds_place()
            and afresh[waiting].status is :waiting {
          afresh[waiting].school != afresh[added].school
            and held_by(filled, afresh[waiting].school) >= limits.per_school
        }
      }
    } by {
      places.only_spare_places_remain(afresh, filled, limits, added, waiting)
    }

    prove every at, now in afresh { held_back.has(entrants[at]) or filled[at] == now }
    prove list.ends_listed_offer(filled)
  }
}
