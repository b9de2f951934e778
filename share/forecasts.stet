// Where a place would go if it were given up, for the page to say before it is.
import ./early_answers { ByStudent }
import ./places { Status }
import ./qualifying { QualifyingList }

// Each holds a student's position. A place is taken by an early yes.
pub type Destination = offered(Size) | taken(Size) | empty

// The place passes the early noes on its way to the destination.
pub data Forecast { early_noes: Int, destination: Destination }

// Tries a refusal, since passing an offer on frees its place in the same way. `known` has just the
// early answers that the reader may see, so the forecast stops at a student who has a hidden one.
pub fn for_place(list: QualifyingList, at: Int, known: ByStudent) -> Forecast {
  require 0 <= at < list.entrants.size, list.entrants[at].holds_place()
  claim never panics

  tried = list.after_step(at, :decline, known) else panic("a place that's held can be given up")

  // What becomes of each student who was waiting.
  outcomes = List.filled_by(list.entrants.size, i => {
    if list.entrants[i].status is :waiting { tried.entrants[i].status } else { Status.waiting }
  })

  destination: Destination = match (outcomes.find(:accepted), outcomes.find(:offered)) {
    (some(next), _) => :taken(next)
    (none, some(next)) => :offered(next)
    (none, none) => :empty
  }

  Forecast { early_noes: outcomes.count(it => it is :declined), destination }
}

// Whether this is the only place that the student's school holds, and no teammate is named for it.
pub fn Forecast.risks_only_place(self, list: QualifyingList, at: Int) -> Bool {
  school = list.entrants[at].school
  places.held_by(list.entrants, school) == 1 and match @destination {
    :offered(next) | :taken(next) => list.entrants[next].school != school
    :empty => true
  }
}
