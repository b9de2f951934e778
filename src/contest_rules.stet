// How a contest may change, for `State.rules`. Each rule gets the contest before and after, or none
// where it doesn't exist. `own_school` is the one that whoever made the change coaches.
//
// These only compare saved values, and use none of the code that makes the changes.
import ../share/places { Entrant }
import ./state { Contest }

// Whether nothing but students' statuses has changed.
pub fn keeps_results(before: Contest?, after: Contest?) -> Bool {
  (some(was), some(now)) = (before, after) else return false
  was.details == now.details
    and was.stage == now.stage
    and was.list.limits == now.list.limits
    and was.list.entrants.size == now.list.entrants.size
    and every i, entrant in was.list.entrants {
      now.list.entrants[i].id == entrant.id and now.list.entrants[i].school == entrant.school
    }
}

// Whether each acceptance and refusal was there before, or is the user's to give.
pub fn answers_own_school(before: Contest?, after: Contest?, own_school: Text?) -> Bool {
  now = after else return true
  now.list.entrants.all(entrant => {
    entrant.status is not :accepted | :declined
      or own_school == entrant.school
      or lists(before, entrant)
  })
}

pub fn accepts_only_offers(before: Contest?, after: Contest?) -> Bool {
  now = after else return true
  now.list.entrants.all(entrant => {
    entrant.status is not :accepted
      or lists(before, entrant)
      or lists(before, Entrant { ..entrant, status: :offered })
  })
}

pub fn keeps_accepted_places(before: Contest?, after: Contest?, own_school: Text?) -> Bool {
  was = before else return true
  was.list.entrants.all(entrant => {
    entrant.status is not :accepted or own_school == entrant.school or lists(after, entrant)
  })
}

// Whether each student who was out, and is still listed, is either still out or has been put back
// in line by the user. A correction holds back only those who are marked as having rejoined.
pub fn keeps_refusals(before: Contest?, after: Contest?, own_school: Text?) -> Bool {
  (some(was), some(now)) = (before, after) else return true
  was.list.entrants.all(out => {
    out.status is not :declined | :lapsed or now.list.entrants.all(entrant => {
      entrant.id != out.id
        or entrant.school != out.school
        or entrant == out
        or (own_school == out.school and entrant.has_rejoined)
    })
  })
}

// Whether all that has happened to other schools' students is that some got offers.
pub fn leaves_other_schools(before: Contest?, after: Contest?, own_school: Text?) -> Bool {
  was = before else return true
  was.list.entrants.all(entrant => {
    own_school == entrant.school
      or lists(after, entrant)
      or (entrant.status is :waiting and lists(after, Entrant { ..entrant, status: :offered }))
  })
}

pub fn keeps_final_list(before: Contest?, after: Contest?) -> Bool {
  was = before else return true
  was.stage is not :final
    or (after is some(now) and now.list == was.list and now.stage is not :draft)
}

fn lists(contest: Contest?, entrant: Entrant) -> Bool {
  contest is some(it) and it.list.entrants.has(entrant)
}
