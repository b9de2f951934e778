import ./places { Few, PlaceCount, School, field, holders, model }

pub fn new_list(schools: Str, total: PlaceCount, per_school: PlaceCount) -> QualifyingList {
  limits = Limits { places: total, per_school }
  QualifyingList { limits, entrants: with_offers(field(schools), limits) }
}

// For tests that need a list which no answer or correction would give.
pub fn list_of(limits: Limits, entrants: List<Entrant>) -> QualifyingList {
  require has_unique_ids(entrants)

  QualifyingList { limits, entrants }
}

// Takes each step for the student with that rank.
pub fn stepped(start: QualifyingList, steps: [(Int, Step)]) -> QualifyingList {
  var list = copy start
  for (rank, step) in steps {
    list = list.after_step(rank - 1, step) else panic("not allowed")
  }

  list
}

test "a list isn't loaded if two students share an id, it's over a limit or a place is kept back" {
  text = json.encode(new_list("aab", 2, 2))
  expect json.try_decode<QualifyingList>(text) == new_list("aab", 2, 2)
  (was, now) =
    each((`"id":3`, `"id":1`), (`"places":2`, `"places":1`), (`"places":2`, `"places":3`))
  expect json.try_decode<QualifyingList>(text.replace(was, now)) is none
}

test "a declined place goes to the highest finisher whose school has room" {
  list = new_list("aaabbc", 4, 2)
  expect holders(list.entrants) == "AAaBbC"
  expect holders(stepped(list, [(6, :decline)]).entrants) == "AAaBBc"
  expect holders(stepped(list, [(1, :decline)]).entrants) == "aAABbC"
}

test "a school doesn't keep the place that its best finisher declines" {
  expect holders(stepped(new_list("aabb", 2, 2), [(3, :decline)]).entrants) == "AAbb"
}

test "a school's best finisher who is still waiting comes before a higher finisher" {
  expect holders(stepped(new_list("aabc", 2, 2), [(3, :decline)]).entrants) == "AabC"
}

test "a student who rejoins takes nobody's offer, and gets the next place that's free" {
  list = stepped(new_list("aaaa", 2, 2), [(1, :decline), (1, :rejoin)])
  expect holders(list.entrants) == "aAAa"
  expect holders(stepped(list, [(2, :pass_on)]).entrants) == "AaAa"
}

test "a student who is waiting can't accept" {
  expect new_list("aa", 1, 1).after_step(1, :accept) is none
}

test "a correction moves an offer, but not an accepted place" {
  list = stepped(new_list("aaaa", 2, 2), [(1, :accept)])
  corrected = list.corrected(list.entrants.reversed(), list.limits)
  expect corrected.entrants.map(it => it.status) == [:offered, :waiting, :waiting, :accepted]
}

test "a correction that would take an accepted place is refused" {
  list = stepped(new_list("aab", 3, 2), [(1, :accept), (2, :accept)])
  expect list.corrected(field("aab")[1..], list.limits) fails Conflict.drops_student(1)
  expect list.corrected(field("abb"), list.limits) fails Conflict.drops_student(2)
  expect list.corrected(field("aab"), Limits {
    places: 1,
    per_school: 2,
  }) fails Conflict.over_total(2)

  expect list.corrected(field("aab"), Limits {
    places: 3,
    per_school: 1,
  }) fails Conflict.over_school("a", 2)

  expect holders(list.corrected(field("aab"), Limits { places: 2, per_school: 2 }).entrants)
    == "AAb"
}

// Until someone rejoins, the list depends only on the answers, and not on the order that they came
// in.
test "after any answers, the offers are those that a fresh start would give" (
  schools: List<School>,
  total: Few,
  per_school: Few,
  steps: List<(u8, Step)>,
) {
  var list = new_list("ab" + schools.map(it => it.name).join(""), total, per_school)
  for (pick, step) in steps {
    if step is :rejoin { continue }
    holding = list.entrants.filter(it => it.holds_place())
    if holding.is_empty() { return }
    list = list.after_step(holding[pick % holding.size].id - 1, step) else continue
    expect list.entrants == model(list.entrants, list.limits)
    expect list.corrected(list.entrants, list.limits) == list
  }
}
