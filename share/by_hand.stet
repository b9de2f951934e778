// Proves that early answers leave a list as if each had been given by hand, as its offer came.
// Nothing calls this code.
import ./early_answers { ByStudent, with_answers_used }
import ./places { Entrant, Limits, fits, has_room, held, held_by, is_filled, with_offers }
import ./qualifying { QualifyingList, Step }

// `plain` is what a step would do with no early answers, and it makes an offer to the student at
// `next`. If they have an early answer, the step ends as their coach's answer to that offer would.
// That answer is a step too, so this covers a chain of any length.
pub proof fn same_as_by_hand(
  list: QualifyingList,
  at: Int,
  step: Step,
  early: ByStudent,
  plain: QualifyingList,
  next: Int,
) {
  require 0 <= at < list.entrants.size, 0 <= next < list.entrants.size
  require list.after_step(at, step) == plain
  require plain.entrants[next].status is :offered, list.entrants[next].status is not :offered
  claim list.after_step(at, step, early) == match early.get(list.entrants[next].id) {
    some(:yes) => plain.after_step(next, :accept, early)
    some(:no) => plain.after_step(next, :decline, early)
    none => some(plain)
  }

  (limits, freed) = (list.limits, stepped(list, at, step))
  only_one_offer(list, at, step, next)
  prove identical(plain.entrants, with_status(freed, next, :offered))
  if early.get(freed[next].id) is some(answer) {
    answered = with_status(freed, next, answer.status())
    prove identical(stepped(plain, next, if answer is :yes { :accept } else { :decline }), answered)
    first_answer_comes_first(freed, limits, early, next, answer)
  } else {
    prove identical(with_answers_used(freed, limits, early), freed)
  }
}

// A step that would make no offer uses no early answer.
pub proof fn unused_without_offer(
  list: QualifyingList,
  at: Int,
  step: Step,
  early: ByStudent,
  plain: QualifyingList,
) {
  require 0 <= at < list.entrants.size, list.after_step(at, step) == plain
  require every i, now in plain.entrants {
    now.status is not :offered or list.entrants[i].status is :offered
  }

  claim list.after_step(at, step, early) == plain

  freed = stepped(list, at, step)
  prove identical(plain.entrants, freed)
  prove identical(with_answers_used(freed, list.limits, early), freed)
}

// The list once a step has been taken, before any place is offered.
pub spec fn stepped(list: QualifyingList, at: Int, step: Step) -> [Entrant] {
  require 0 <= at < list.entrants.size

  was = list.entrants[at]
  status = qualifying.status_after(was.status, step) else was.status
  list.entrants.with_item_at(at, Entrant {
    ..was,
    status,
    has_rejoined: was.has_rejoined or step is :rejoin,
  })
}

pub spec fn with_status(entrants: [Entrant], at: Int, status: places.Status) -> [Entrant] {
  require 0 <= at < entrants.size

  entrants.with_item_at(at, Entrant { ..entrants[at], status })
}

spec fn is_first_with_room(entrants: [Entrant], limits: Limits, at: Int) -> Bool {
  require 0 <= at < entrants.size

  has_room(entrants, at, limits) and every i in 0..entrants.size {
    not places.is_ahead(entrants, i, at) or not has_room(entrants, i, limits)
  }
}

// A step frees one place at most.
proof fn only_one_offer(list: QualifyingList, at: Int, step: Step, next: Int) {
  require 0 <= at < list.entrants.size, 0 <= next < list.entrants.size
  require qualifying.status_after(list.entrants[at].status, step) is not none
  require stepped(list, at, step)[next].status is :waiting
  require with_offers(stepped(list, at, step), list.limits)[next].status is :offered
  claim identical(
    with_offers(stepped(list, at, step), list.limits),
    with_status(stepped(list, at, step), next, :offered),
  )
  claim is_first_with_room(stepped(list, at, step), list.limits, next)

  (limits, freed) = (list.limits, stepped(list, at, step))
  (one, all) = (with_status(freed, next, :offered), with_offers(freed, limits))
  prove fits(freed, limits)
  places.fewer_fit(one, all, limits)
  prove has_room(freed, next, limits)
  prove is_filled(one, limits)
  prove every i in 0..freed.size { all[i] == one[i] }
}

proof fn first_answer_comes_first(
  entrants: [Entrant],
  limits: Limits,
  early: ByStudent,
  next: Int,
  answer: early_answers.EarlyAnswer,
) {
  require 0 <= next < entrants.size, early.get(entrants[next].id) == answer
  require is_first_with_room(entrants, limits, next),
    is_filled(with_status(entrants, next, :offered), limits)
  claim identical(
    with_answers_used(entrants, limits, early),
    with_answers_used(with_status(entrants, next, answer.status()), limits, early),
  )

  answered = with_status(entrants, next, answer.status())
  if answer is :yes {
    prove is_filled(answered, limits)
  } else {
    prove every i in 0..entrants.size {
      i == next or has_room(answered, i, limits) == has_room(entrants, i, limits)
    }

    prove every i in 0..entrants.size {
      places.is_school_best(answered, i) == places.is_school_best(entrants, i)
    }
  }
}
