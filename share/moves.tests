import ./places { field }

expect between(field("ab"), field("ab").reversed()).is_empty()

test "a student who changes schools loses one offer and gets another" {
  var before = field("a"), after = field("b")
  (before[0].status, after[0].status) = (:offered, :offered)
  expect between(before, after) == [
    Move { id: 1, rank: 1, school: "a", was: :offered, now: none },
    Move { id: 1, rank: 1, school: "b", was: :waiting, now: :offered },
  ]
}
