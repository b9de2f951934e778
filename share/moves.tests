import ./list_helpers { field }

expect between(field("ab"), field("ab").reversed()).is_empty()

test "a student who changes schools loses one offer and gets another" {
  var before = field("a"), after = field("b")
  (before[0].status, after[0].status) = (:offered, :offered)
  expect between(before, after) == [
    Move { id: 1, rank: 1, school: "a", was: :offered, now: none },
    Move { id: 1, rank: 1, school: "b", was: :waiting, now: :offered },
  ]
}

test "early answers are told in their turn, which isn't always their rank's" {
  var before = field("aaab"), after = field("aaab")
  before[0].status = :accepted
  for at, status in [Status.declined, :declined, :offered, :declined] { after[at].status = status }
  told = split_by_answer(between(before, after), after)
    .map(part => part.map(it => "{it.rank} {it.now?.name else "out"}").join(", "))
  expect told == ["1 declined", "4 offered, 4 declined", "2 offered, 2 declined, 3 offered"]
}
