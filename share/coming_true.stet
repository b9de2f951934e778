// Proves that a place goes where its forecast said it would. Nothing calls this code.
import ./by_hand { stepped, with_status }
import ./early_answers { ByStudent, is_reached }
import ./forecasts { Destination }
import ./places { Entrant, Limits, has_room, held, held_by, is_filled }
import ./qualifying { QualifyingList, Step }

// The harm: a confirmation says something that turns out false. `early` has every early answer,
// and the reader knows any part of them.
pub proof fn comes_true(
  list: QualifyingList,
  at: Int,
  step: Step,
  known: ByStudent,
  early: ByStudent,
  after: QualifyingList,
) {
  require 0 <= at < list.entrants.size, step is :decline | :pass_on
  require list.after_step(at, step, early) == after
  require every it in list.entrants {
    it.status is not :waiting or known.get(it.id) is none or known.get(it.id) == early.get(it.id)
  }

  spec forecast = forecasts.for_place(list, at, known)

  // An offer stays out, unless an early answer that the reader doesn't know settles it.
  claim match forecast.destination {
    :offered(next) => {
      was = list.entrants[next]
      was.status is :waiting
        and known.get(was.id) is none
        and after.entrants[next].status == (early.get(was.id)?.status() else :offered)
    }
    :taken(next) =>
      list.entrants[next].status is :waiting and after.entrants[next].status is :accepted
    :empty => every i, now in after.entrants {
      list.entrants[i].holds_place() or not now.holds_place()
    }
  }

  claim forecast.early_noes == range_list(0, list.entrants.size)
    .count(i => declines_before(list, after, forecast.destination, i))

  (limits, freed, refused) = (list.limits, stepped(list, at, step), stepped(list, at, :decline))
  tried = list.after_step(at, :decline, known) else never
  goes_where_it_reaches(list, at, step, early, after)
  goes_where_it_reaches(list, at, :decline, known, tried)
  same_line(list, at, step)
  same_line(list, at, :decline)
  prove every i in 0..freed.size { has_room(freed, i, limits) == has_room(refused, i, limits) }
  prove every i in 0..freed.size {
    is_reached(refused, limits, known, i) == is_reached(freed, limits, known, i)
  }

  prove every i in 0..freed.size {
    if is_reached(freed, limits, known, i) { is_reached(freed, limits, early, i) }
  }

  match forecast.destination {
    :offered(next) | :taken(next) => {
      prove is_reached(freed, limits, known, next) and known.get(freed[next].id) != :no
      prove every i in 0..freed.size {
        (is_reached(freed, limits, known, i) and known.get(freed[i].id) == :no)
          == (has_room(freed, i, limits) and places.is_ahead(freed, i, next))
      }
    }
    :empty => {
      prove every i in 0..freed.size {
        if is_reached(freed, limits, known, i) { known.get(freed[i].id) == :no }
      }

      all_say_no(freed, limits, known)
      prove every i in 0..freed.size {
        is_reached(freed, limits, known, i) == has_room(freed, i, limits)
      }
    }
  }

  prove every i, was in list.entrants {
    declines_before(list, after, forecast.destination, i)
      == (was.status is :waiting and tried.entrants[i].status is :declined)
  }
}

// Whether this student goes from waiting to declined, and is ahead of anyone who was to be offered
// it.
spec fn declines_before(
  list: QualifyingList,
  after: QualifyingList,
  destination: Destination,
  at: Int,
) -> Bool {
  list.entrants.get(at)?.status == :waiting
    and after.entrants.get(at)?.status == :declined
    and if destination is :offered(next) {
      next < list.entrants.size and places.is_ahead(list.entrants, at, next)
    } else {
      true
    }
}

proof fn same_line(list: QualifyingList, at: Int, step: Step) {
  require 0 <= at < list.entrants.size
  claim every i in 0..list.entrants.size {
    places.is_school_best(stepped(list, at, step), i) == places.is_school_best(list.entrants, i)
  }
}

// If everyone whom a place reaches has said no, so has everyone who could have it.
proof fn all_say_no(entrants: [Entrant], limits: Limits, early: ByStudent) {
  require every i in 0..entrants.size {
    if is_reached(entrants, limits, early, i) { early.get(entrants[i].id) == :no }
  }

  claim every i in 0..entrants.size {
    if has_room(entrants, i, limits) { early.get(entrants[i].id) == :no }
  }

  stops = List.filled_by(
    entrants.size,
    i => has_room(entrants, i, limits) and early.get(entrants[i].id) != :no,
  )
  best_stops = List.filled_by(entrants.size, i => stops[i] and places.is_school_best(entrants, i))
  if (best_stops.find(true) else stops.find(true)) is some(first) {
    prove is_reached(entrants, limits, early, first)
  }
}

// A waiting student gets an offer, and gives any early answer to it, just if the place reaches
// them.
proof fn goes_where_it_reaches(
  list: QualifyingList,
  at: Int,
  step: Step,
  early: ByStudent,
  after: QualifyingList,
) {
  require 0 <= at < list.entrants.size, step is :decline | :pass_on
  require list.after_step(at, step, early) == after
  claim after.entrants.size == list.entrants.size and every i, was in list.entrants {
    if was.status is :waiting {
      after.entrants[i].status
        == if is_reached(stepped(list, at, step), list.limits, early, i) {
          early.get(was.id)?.status() else :offered
        } else {
          :waiting
        }
    } else {
      was.holds_place() or not after.entrants[i].holds_place()
    }
  }

  (limits, freed) = (list.limits, stepped(list, at, step))
  prove places.fits(freed, limits)
  early_answers.used_answers_skip_nobody(freed, limits, early)
  prove every i in 0..freed.size {
    if has_room(freed, i, limits) { is_filled(with_status(freed, i, :offered), limits) }
  } by {
    if has_room(freed, i, limits) { one_offer_fills(list, at, step, i) }
  }

  offers_where_it_reaches(freed, limits, early, after.entrants)
}

proof fn one_offer_fills(list: QualifyingList, at: Int, step: Step, next: Int) {
  require 0 <= at < list.entrants.size, 0 <= next < list.entrants.size
  require step is :decline | :pass_on,
    qualifying.status_after(list.entrants[at].status, step) is not none
  require has_room(stepped(list, at, step), next, list.limits)
  claim is_filled(with_status(stepped(list, at, step), next, :offered), list.limits)
}

proof fn offers_where_it_reaches(
  freed: [Entrant],
  limits: Limits,
  early: ByStudent,
  now: [Entrant],
) {
  require places.fits(now, limits), is_filled(now, limits), places.skips_nobody(freed, now, limits)
  require places.only_adds_offers(early_answers.with_answers_used(freed, limits, early), now)
  require every i, was in freed { now[i] == was or has_room(freed, i, limits) }
  require every i in 0..freed.size {
    if has_room(freed, i, limits) { is_filled(with_status(freed, i, :offered), limits) }
  }

  claim every i, was in freed {
    now[i].status
      == if is_reached(freed, limits, early, i) {
        early.get(was.id)?.status() else :offered
      } else {
        was.status
      }
  }

  prove every i, was in freed {
    now[i].school == was.school and (now[i].holds_place() or not was.holds_place())
  }

  if range_list(0, freed.size).first_where(i => now[i].holds_place() and not freed[i].holds_place())
      is some(next) {
    one = with_status(freed, next, :offered)
    prove has_room(freed, next, limits)
    prove every i, was in freed { i == next or now[i].holds_place() == was.holds_place() } by {
      if i != next and now[i].holds_place() and not was.holds_place() {
        places.only_spare_places_remain(one, now, limits, i, i)
      }
    }

    prove every it in freed {
      it.school == freed[next].school or held_by(now, it.school) <= held_by(freed, it.school)
    }

    // Nobody else gains a place, so everyone ahead who could have had it has said no.
    prove is_reached(freed, limits, early, next)
  } else {
    // Nobody gains a place, so everyone who could have had it has said no.
    prove every i, was in freed { now[i].holds_place() == was.holds_place() }
  }
}
