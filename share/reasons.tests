import ./list_helpers { Few, School, new_list, stepped }
import ./qualifying { Step }

fn reason(list: QualifyingList, rank: Int) -> Reason { reasons(list)[rank - 1] else panic("none") }

test "each waiting student is told which limit stopped them" {
  list = new_list("aaabbbcc", 5, 2)
  expect reason(list, 3)
    == Reason { cause: :school_limit, lower_bests: 2, holders_behind: 0, ahead: 0 }
  expect reason(list, 6) == Reason { cause: :both, lower_bests: 1, holders_behind: 0, ahead: 0 }
  expect reason(list, 8)
    == Reason { cause: :no_places, lower_bests: 0, holders_behind: 0, ahead: 0 }
}

test "a school's limit is the cause when places are left empty" {
  expect reason(new_list("aaa", 5, 1), 3).cause is :school_limit
}

test "a waiting best finisher is ahead in line of a higher finisher" {
  list = new_list("aaabc", 2, 3)
  expect [2, 3, 5].map(rank => reason(list, rank).ahead) == [1, 2, 0]
}

test "a student who rejoined waits for a free place, while a lower finisher has theirs" {
  list = stepped(new_list("aba", 2, 2), [(2, :decline), (2, :rejoin)])
  expect reason(list, 2) == Reason {
    cause: :no_places,
    lower_bests: 0,
    holders_behind: 1,
    ahead: 0,
    waits_for_free_place: true,
  }
}

test "what a reason promises about a teammate's place comes true" (
  schools: List<School>,
  total: Few,
  per_school: Few,
  steps: List<(u8, Step)>,
) {
  var list = new_list("aa" + schools.map(it => it.name).join(""), total, per_school)
  var has_rejoined = false
  for (pick, step) in steps {
    list = list.after_step(pick % list.entrants.size, step) else continue
    if step is :rejoin { has_rejoined = true }
  }

  for at, found in reasons(list) {
    why = found else continue
    expect has_rejoined or why.holders_behind == 0
    school = list.entrants[at].school
    teammate =
      list.entrants.find_where(it => it.holds_place() and it.school == school) else continue
    freed = stepped(list, [(teammate + 1, :decline)])
    expect freed.entrants[at].holds_place() == (why.ahead == 0)
  }
}
