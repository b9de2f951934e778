import ./list_helpers { Few, School, field, holders, new_list, stepped }
import ./places { model }

// Only this module can build a list directly, so this isn't in list_helpers.tests.
pub fn list_of(limits: Limits, entrants: List<Entrant>) -> QualifyingList {
  require has_unique_ids(entrants)

  QualifyingList { limits, entrants }
}

test "a list isn't loaded if two students share an id, it's over a limit or a place is kept back" {
  text = json.encode(new_list("aab", 2, 2))
  expect json.try_decode<QualifyingList>(text) == new_list("aab", 2, 2)
  (was, now) =
    each((`"id":3`, `"id":1`), (`"places":2`, `"places":1`), (`"places":2`, `"places":3`))
  expect json.try_decode<QualifyingList>(text.replace(was, now)) is none
}

test "a declined place goes to the highest finisher whose school has room" {
  list = new_list("aaabbc", 4, 2)
  expect holders(list.entrants) == "AAaBbC"
  expect holders(stepped(list, [(6, :decline)]).entrants) == "AAaBBc"
  expect holders(stepped(list, [(1, :decline)]).entrants) == "aAABbC"
}

test "a school doesn't keep the place that its best finisher declines" {
  expect holders(stepped(new_list("aabb", 2, 2), [(3, :decline)]).entrants) == "AAbb"
}

test "a school's best finisher who is still waiting comes before a higher finisher" {
  expect holders(stepped(new_list("aabc", 2, 2), [(3, :decline)]).entrants) == "AabC"
}

test "a student who rejoins takes nobody's offer, and gets the next place that's free" {
  list = stepped(new_list("aaaa", 2, 2), [(1, :decline), (1, :rejoin)])
  expect holders(list.entrants) == "aAAa"
  expect holders(stepped(list, [(2, :pass_on)]).entrants) == "AaAa"
}

test "a student who is waiting can't accept" {
  expect new_list("aa", 1, 1).after_step(1, :accept) is none
}

test "a correction moves an offer, but not an accepted place" {
  list = stepped(new_list("aaaa", 2, 2), [(1, :accept)])
  corrected = list.corrected(list.entrants.reversed(), list.limits)
  expect corrected.entrants.map(it => it.status) == [:offered, :waiting, :waiting, :accepted]
}

test "a correction that would take an accepted place is refused" {
  list = stepped(new_list("aab", 3, 2), [(1, :accept), (2, :accept)])
  expect list.corrected(field("aab")[1..], list.limits) fails Conflict.drops_student(1)
  expect list.corrected(field("abb"), list.limits) fails Conflict.drops_student(2)
  expect list.corrected(field("aab"), Limits {
    places: 1,
    per_school: 2,
  }) fails Conflict.over_total(2)

  expect list.corrected(field("aab"), Limits {
    places: 3,
    per_school: 1,
  }) fails Conflict.over_school("a", 2)

  expect holders(list.corrected(field("aab"), Limits { places: 2, per_school: 2 }).entrants)
    == "AAb"
}

// Until someone rejoins, the list depends only on the answers, and not on the order that they came
// in.
test "after any answers, the offers are those that a fresh start would give" (
  schools: List<School>,
  total: Few,
  per_school: Few,
  steps: List<(u8, Step)>,
) {
  var list = new_list("ab" + schools.map(it => it.name).join(""), total, per_school)
  for (pick, step) in steps {
    if step is :rejoin { continue }
    holding = list.entrants.filter(it => it.holds_place())
    if holding.is_empty() { return }
    list = list.after_step(holding[pick % holding.size].id - 1, step) else continue
    expect list.entrants == model(list.entrants, list.limits)
    expect list.corrected(list.entrants, list.limits) == list
  }
}

// ## Corrections after a student is put back in line

// Ben declined, his teammate Cam got the offer, and Ben is back in line.
fn ben_rejoined() -> QualifyingList {
  stepped(new_list("aaabb", 3, 2), [(2, each(:decline, :pass_on)), (2, :rejoin)])
}

test "adding a last finisher doesn't hand an offer to a student who has rejoined" {
  list = ben_rejoined()
  expect holders(list.entrants) == "AaABb"
  expect holders(list.corrected(field("aaabbb"), list.limits).entrants) == "AaABbb"
}

test "a student who has rejoined gets a place that a correction frees, in their turn" {
  list = ben_rejoined()
  expect holders(list.corrected(field("aaabb"), Limits { places: 4, per_school: 3 }).entrants)
    == "AAABb"
  expect holders(list.corrected(field("aaabb")[1..], list.limits).entrants) == "AABb"

  // Eli's corrected rank ends Cam's offer. Ben is ahead of both, but that place isn't free.
  order = [0, 1, 3, 4, 2].map(at => copy list.entrants[at])
  expect holders(list.corrected(order, list.limits).entrants) == "AaBBa"

  // Unless nobody else may have it.
  alone = stepped(new_list("aab", 2, 1), [(1, :decline), (1, :rejoin)])
  expect holders(alone.corrected(field("abb"), alone.limits).entrants) == "ABb"
}

test "raising a school's limit doesn't hand an offer to a student who has rejoined" {
  list = stepped(new_list("aaabb", 4, 2), [(2, :decline), (3, :accept), (2, :rejoin)])
  expect holders(list.corrected(field("aaabb"), Limits { places: 4, per_school: 3 }).entrants)
    == "AaABB"
}

test "a correction doesn't move an offer to someone whose place went to a student who rejoined" {
  list = stepped(new_list("abbbcc", 4, 2), [(1, :decline), (1, :rejoin), (3, :decline)])
  expect holders(list.entrants) == "ABbbCC"
  expect holders(list.corrected(field("abbbccc"), list.limits).entrants) == "ABbbCCc"
}

test "someone whose place went to a student who rejoined gets an offer if they turn out to have won" {
  list = stepped(new_list("abbbcc", 4, 2), [(1, :decline), (1, :rejoin), (3, :decline)])
  expect holders(list.entrants) == "ABbbCC"
  order = [3, 0, 1, 2, 4, 5].map(at => copy list.entrants[at])
  expect holders(list.corrected(order, list.limits).entrants) == "BABbCc"
}

// Each pick is one of the students whom that step can be taken for.
fn after_picks(start: QualifyingList, steps: [(u8, Step)]) -> QualifyingList {
  var list = copy start
  for (pick, step) in steps {
    choices = list.entrants.filter(it => status_after(it.status, step) is not none)
    if not choices.is_empty() {
      list = stepped(list, [(choices[pick % choices.size].id, step)])
    }
  }

  list
}

test "after any steps, a correction that only adds a last finisher moves no offer" (
  schools: List<School>,
  total: Few,
  per_school: Few,
  steps: List<(u8, Step)>,
) {
  letters: Text = "abbbaa" + schools.map(it => it.name).join("")
  list = after_picks(new_list(letters, total, per_school), steps)
  expect list.corrected(field(letters), list.limits) == list
  expect list.corrected(field("{letters}b"), list.limits).entrants.starts_with(list.entrants)
}

test "no correction costs anyone an offer that they'd have kept if a student hadn't rejoined" (
  schools: List<School>,
  total: Few,
  per_school: Few,
  new_total: Few,
  new_per_school: Few,
  steps: List<(u8, Step)>,
  swaps: List<(u8, u8)>,
) {
  letters: Text = "abbbaa" + schools.map(it => it.name).join("")
  list = after_picks(new_list(letters, total, per_school), [(0, :decline)] + steps)
  var order = field(letters)
  for (a, b) in swaps { order.swap(a % order.size, b % order.size) }
  limits = Limits { places: new_total, per_school: new_per_school }
  without = list.corrected(order, limits) catch _ { return }
  kept = without.entrants.filter(it => it.status is :offered and list.entrants.has(it))
  for out in list.entrants.filter(it => it.status is :declined | :lapsed) {
    rejoined = stepped(list, [(out.id, :rejoin)])
    if rejoined.entrants[out.id - 1].holds_place() { continue }  // A place was free for them.
    now = rejoined.corrected(order, limits)
    expect kept.all(it => now.entrants.has(it))
  }
}

fn is_best(entrants: [Entrant], id: Int) -> Bool {
  school = entrants.first_where(it => it.id == id)?.school
  entrants.first_where(it => it.school == school)?.id == id
}

// The students who are ahead of this one in line.
fn ahead_of(entrants: [Entrant], id: Int) -> List<Entrant> {
  line = entrants.sorted_by(it => not is_best(entrants, it.id))
  line[..line.find_where(it => it.id == id) else panic("not listed")]
}

// Whether they're waiting, though they could have an offer that's held behind them in line.
fn is_out_of_turn(list: QualifyingList, id: Int) -> Bool {
  student = list.entrants.first_where(it => it.id == id) else panic("not listed")
  (ahead, sent) = (ahead_of(list.entrants, id), held_by(list.entrants, student.school))
  student.status is :waiting and list.entrants.any(it => {
    it.status is :offered
      and not ahead.has(it)
      and (it.school == student.school or sent < list.limits.per_school)
  })
}

fn expect_nobody_left_behind(list: QualifyingList, order: [Entrant], limits: Limits) {
  now = list.corrected(order, limits) catch _ { return }
  for student in now.entrants.filter(it => is_out_of_turn(now, it.id) and not it.has_rejoined) {
    ahead = ahead_of(now.entrants, student.id)
    if ahead.any(it => it.status is :offered and not list.entrants.has(it)) { continue }

    // The place didn't go to someone ahead of them, so they must stand no better than they did.
    expect is_out_of_turn(list, student.id)
    expect is_best(list.entrants, student.id) or not is_best(order, student.id)
    for was_ahead in ahead_of(list.entrants, student.id) {
      has_had_offer = was_ahead.status is not :waiting or was_ahead.has_rejoined
      if has_had_offer and order.any(it => it.id == was_ahead.id) {
        expect ahead.any(it => it.id == was_ahead.id)
      }
    }
  }
}

type FewSchools = List<School> where it.size <= 6
type FewSteps = List<(u8, Step)> where it.size <= 8

test "a correction leaves nobody behind a lower offer, unless they were and stand no better" (
  schools: FewSchools,
  new_total: Few,
  new_per_school: Few,
  steps: FewSteps,
  swap: (u8, u8),
  removed: u8,
) {
  // The first three steps give the fourth student's turn to the winner, who has rejoined.
  letters: Text = "abbbcc" + schools.map(it => it.name).join("")
  fresh = new_list(letters, if schools.has(:d) { 5 } else { 4 }, 2)
  start = stepped(fresh, [(1, :decline), (1, :rejoin), (3, :decline)])
  var swapped = field(letters)
  swapped.swap(swap.0 % letters.size, swap.1 % letters.size)
  shortened = swapped.filter(it => it.id != removed % letters.size + 1)
  for taken in 0..=steps.size {
    list = after_picks(start, steps[..taken])
    for limits in [list.limits, Limits { places: new_total, per_school: new_per_school }] {
      expect_nobody_left_behind(list, swapped, limits)
      expect_nobody_left_behind(list, shortened, limits)
    }
  }
}

fn expect_offers_well_placed(list: QualifyingList, order: [Entrant], limits: Limits) {
  now = list.corrected(order, limits) catch _ { return }
  held_back = free_place.held_back(list, order, Earlier {})
  is_held_back = now.entrants.map(it => held_back.has(Entrant { ..it, status: :waiting }))
  ends_listed_offer = list.entrants.any(was => {
    was.status is :offered and not now.entrants.has(was) and order.any(it => it.id == was.id)
  })

  for at, chosen in now.entrants {
    if chosen.status is not :offered or list.entrants.has(chosen) { continue }
    for i, passed in now.entrants {
      could_have_it = passed.status is :waiting
        and (passed.school == chosen.school
          or held_by(now.entrants, passed.school) < limits.per_school)
      if not could_have_it { continue }
      if ends_listed_offer and is_held_back[at] != is_held_back[i] {
        expect is_held_back[i]
      } else {
        expect ahead_of(now.entrants, passed.id).has(chosen)
      }
    }
  }
}

test "those who wait for a free place come last just when a listed student's offer ends" (
  schools: FewSchools,
  new_total: Few,
  new_per_school: Few,
  steps: FewSteps,
  swap: (u8, u8),
  picked: u8,
  new_school: School,
) {
  letters: Text = "abbbcc" + schools.map(it => it.name).join("")
  fresh = new_list(letters, if schools.has(:d) { 5 } else { 4 }, 2)
  var swapped = field(letters)
  swapped.swap(swap.0 % letters.size, swap.1 % letters.size)
  var shortened = copy swapped, moved = copy swapped
  _ = shortened.remove(picked % letters.size)
  moved[picked % letters.size].school = new_school.name

  // The winner is back in line. After the third step, the fourth student has lost their turn.
  all_steps = [(u8(0), Step.decline), (0, :rejoin), (1, :decline)] + steps
  for taken in 2..=all_steps.size {
    list = after_picks(fresh, all_steps[..taken])
    for limits in [list.limits, Limits { places: new_total, per_school: new_per_school }] {
      for order in [copy swapped, copy shortened, copy moved] {
        expect_offers_well_placed(list, order, limits)
      }
    }
  }
}
