import ./list_helpers { Few, Plan, School, early_answers_in, new_list, planned, stepped }
import ./moves { Move }
import ./qualifying { Step }

// For the student with that rank.
fn told(list: QualifyingList, rank: Int, known: Str) -> (Int, Destination) {
  forecast = for_place(list, rank - 1, early_answers_in(known))
  (forecast.early_noes, forecast.destination)
}

test "a forecast counts the early noes as far as the place gets" {
  list = new_list("aaaaa", 1, 1)
  expect told(list, 1, ".....") == (0, :offered(1))
  expect told(list, 1, ".n.nn") == (1, :offered(2))
  expect told(list, 1, ".nnyn") == (2, :taken(3))
  expect told(list, 1, ".nnnn") == (4, :empty)
}

// A school's best finisher has the first turn, and a full school is passed over.
expect told(new_list("aabc", 1, 2), 1, ".nn.") == (1, :offered(3))
expect told(new_list("abbba", 2, 1), 1, "..ny.") == (0, :offered(4))

// Earlier refusals and offers aren't counted, and nor is an early answer beside an offer.
expect told(stepped(new_list("aaaa", 2, 2), [(1, :decline)]), 2, ".nn.") == (0, :offered(3))

// A student who is back in line can be next.
expect told(stepped(new_list("aaa", 1, 1), [(1, :decline), (1, :rejoin)]), 2, "")
  == (0, :offered(0))

// Reads the outcome from what the history would record, and hides other schools' answers.
test "a coach's forecast is how the history goes on, whatever other schools have said" (
  students: List<(School, Plan)>,
  total: Few,
  per_school: Few,
  steps: List<(u8, Step)>,
) {
  var (list, early) = planned(students, total, per_school)
  for (pick, step) in steps {
    suited = list.entrants.filter(it => qualifying.status_after(it.status, step) is not none)
    if suited.is_empty() { continue }
    at = suited[pick % suited.size].id - 1
    after = list.after_step(at, step, early) else panic("the step suits the student")
    if step is :decline | :pass_on {
      var known = copy early
      known.retain((id, _) => list.entrants[id - 1].school == list.entrants[at].school)
      moved = moves.between(list.entrants, after.entrants, list.limits)
      parts = moves.split_by_answer(moved, after.entrants)
      expect_to_follow(for_place(list, at, known), parts.flat_map(part => copy part)[1..])
    }

    list = after
  }
}

fn expect_to_follow(forecast: Forecast, recorded: [Move]) {
  for i in 0..forecast.early_noes {
    expect recorded[2 * i].now == :offered and recorded[2 * i + 1].now == :declined
  }

  rest = recorded[2 * forecast.early_noes..].map(it => (it.rank - 1, it.now))
  match forecast.destination {
    :offered(next) => expect rest[0] == (next, :offered)
    :taken(next) => expect rest == [(next, :offered), (next, :accepted)]
    :empty => expect rest.is_empty()
  }
}
