fn told(cause: Cause, lower_bests: Int, holders_behind: Int, ahead: Int, stage: Stage) -> Text {
  reason = Reason { cause, lower_bests, holders_behind, ahead }
  why_waiting(reason, "Elm", Limits { places: 6, per_school: 1 }, stage)
}

expect [1, 2, 3, 4, 11, 13, 21, 112].map(ordinal).join(" ")
  == "1st 2nd 3rd 4th 11th 13th 21st 112th"

expect told(:no_places, 2, 1, 3, :open)
  == "Every place is held. 2 lower finishers came first as the best from their school. 1 student who is further back in line has accepted a place, and keeps it. 3 eligible students are ahead in line."

expect told(:school_limit, 2, 0, 1, :open)
  == "Passed over because Elm already holds 1 place, the most that a school may. If a teammate gives up a place, 1 student is ahead in line for it."

test "a student who is waiting for a free place isn't said to be passed over for the limit" {
  reason = Reason {
    cause: :school_limit,
    lower_bests: 0,
    holders_behind: 2,
    ahead: 0,
    waits_for_free_place: true,
  }

  limits = Limits { places: 6, per_school: 2 }
  expect why_waiting(reason, "Elm", limits, :open)
    == "Elm holds 2 places, the most that a school may. This student is waiting for a free place, and so comes last for an offer that a correction moves. 2 students who are further back in line hold places. If a teammate gives up a place, this student gets it."

  // Nobody waits for a place once the list is final.
  expect why_waiting(reason, "Elm", limits, :final)
    .ends_with("may. 2 students who are further back in line have accepted places, and keep them.")
}

// A final list promises nothing.
expect told(:no_places, 0, 0, 3, :final) == "Every place is held."
