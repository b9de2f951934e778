import ./list_helpers { Few, School, field, holders }

fn offers(schools: Str, places: PlaceCount, per_school: PlaceCount) -> Text {
  holders(with_offers(field(schools), Limits { places, per_school }))
}

// Each school's best finisher comes first, however low they finished.
expect offers("aaabbc", 4, 3) == "AAaBbC"

// A full school is passed over.
expect offers("aaabbc", 5, 2) == "AAaBBC"

// With more schools than places, the best finishers go by rank.
expect offers("aabcd", 3, 2) == "AaBCd"

// The schools' limits can leave places empty.
expect offers("aaab", 9, 2) == "AAaB"
expect offers("", 3, 1) == ""

test "offers and acceptances both count toward each limit" {
  var entrants = field("aab")
  (entrants[0].status, entrants[1].status) = (:accepted, :offered)
  expect fits(entrants, Limits { places: 2, per_school: 2 })
  expect not fits(entrants, Limits { places: 1, per_school: 2 })
  expect not fits(entrants, Limits { places: 2, per_school: 1 })
  expect is_filled(entrants, Limits { places: 2, per_school: 2 })
  expect not is_filled(entrants, Limits { places: 3, per_school: 2 })
}

// ## Against a plain model

// Sorts the students into their line, and hands out places from the front. It shares no code with
// places.stet. Students who are out, or have accepted, stay as they are.
pub fn model(entrants: [Entrant], limits: Limits) -> List<Entrant> {
  var seen = Set<Text>(), line = List<(Int, Int)>(), list = copy entrants, sent = List<Text>()
  for at, entrant in entrants {
    line.push((if seen.add(entrant.school) { 0 } else { 1 }, at))
    if entrant.status is :accepted { sent.push(entrant.school) }
  }

  for (_, at) in line.sorted() {
    if entrants[at].status is not :waiting | :offered { continue }
    from_school = sent.count(school => school == entrants[at].school)
    is_in = sent.size < limits.places and from_school < limits.per_school
    if is_in { sent.push(entrants[at].school) }
    list[at].status = if is_in { :offered } else { :waiting }
  }

  list
}

test "offers match the model" (schools: List<School>, places: Few, per_school: Few) {
  (entrants, limits) = (field(schools.map(it => it.name).join("")), Limits { places, per_school })
  expect with_offers(entrants, limits) == model(entrants, limits)
}
