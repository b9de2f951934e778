import ./list_helpers { Few, Plan, School, early_answers_in, new_list, planned }
import ./qualifying { QualifyingList, Step }

// Takes a step for the student with that rank.
fn after(list: QualifyingList, rank: Int, step: Step, early: Str) -> Text {
  changed = list.after_step(rank - 1, step, early_answers_in(early)) else panic("not allowed")
  changed.entrants.map(it => it.status.name).join(" ")
}

test "a place moves on through each early no, and stops at a yes or at a student with no answer" {
  (list, step) = (new_list("aaaaa", 1, 1), each(Step.decline, Step.pass_on))
  expect after(list, 1, step, ".nnyn").ends_with(" declined declined accepted waiting")
  expect after(list, 1, step, ".n.yn").ends_with(" declined offered waiting waiting")
  expect after(list, 1, step, ".nnnn").ends_with(" declined declined declined declined")
}

// A school's best finisher has the first turn.
expect after(new_list("aabc", 1, 2), 1, :decline, ".nny") == "declined waiting declined accepted"

// A full school is passed over, whatever it has said.
expect after(new_list("abbba", 2, 1), 1, :decline, "..nyy")
  == "declined offered waiting waiting accepted"

// An offer that was already out isn't answered, and a step that frees no place uses nothing.
expect after(new_list("aaa", 2, 2), 1, :decline, ".yy") == "declined offered accepted"
expect after(new_list("aaa", 2, 2), 1, :accept, ".yn") == "accepted offered waiting"

// Waits for each new offer, and then answers it as its coach would.
fn by_hand(list: QualifyingList, at: Int, step: Step, early: ByStudent) -> QualifyingList? {
  changed = try list.after_step(at, step)
  for i, entrant in changed.entrants {
    is_new_offer = entrant.status is :offered and list.entrants[i].status is :waiting
    if is_new_offer and early.get(entrant.id) is some(answer) {
      return by_hand(changed, i, if answer is :yes { :accept } else { :decline }, early)
    }
  }

  changed
}

test "early answers leave the list as answers by hand would" (
  students: List<(School, Plan)>,
  total: Few,
  per_school: Few,
  steps: List<(u8, Step)>,
) {
  var (list, early) = planned(students, total, per_school)
  for (pick, step) in steps {
    suited = list.entrants.filter(it => qualifying.status_after(it.status, step) is not none)
    if suited.is_empty() { continue }
    at = suited[pick % suited.size].id - 1
    _ = early.swap_remove(at + 1)
    expect list.after_step(at, step, early) == by_hand(list, at, step, early)
    list = list.after_step(at, step, early) else panic("the step suits the student")
  }
}
