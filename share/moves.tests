import ./list_helpers { field }

const one_place = Limits { places: 1, per_school: 1 }

expect between(field("ab"), field("ab").reversed(), one_place).is_empty()

test "a student who changes schools loses one offer and gets another" {
  var before = field("a"), after = field("b")
  (before[0].status, after[0].status) = (:offered, :offered)
  expect between(before, after, one_place) == [
    Move { id: 1, rank: 1, school: "a", was: :offered, now: none },
    Move { id: 1, rank: 1, school: "b", was: :waiting, now: :offered },
  ]
}

test "a student who leaves had lost their turn only if they were ahead of an offer" {
  var before = field("aaa")
  before[1].status = :offered
  expect between(before, [], one_place).map(it => it.had_lost_turn) == [true, false, false]
}

test "early answers are told in their turn, which isn't always their rank's" {
  var before = field("aaab"), after = field("aaab")
  before[0].status = :accepted
  for at, status in [Status.declined, :declined, :offered, :declined] { after[at].status = status }
  told = split_by_answer(between(before, after, one_place), after)
    .map(part => part.map(it => "{it.rank} {it.now?.name else "out"}").join(", "))
  expect told == ["1 declined", "4 offered, 4 declined", "2 offered, 2 declined, 3 offered"]
}
