import ./disguises { Disguise }
import ./list_helpers { new_list, stepped }
import ./past { Absent }
import ./qualifying { Step }
import ./setup { Details }

const school_names = Map.of(["a", "b"], id => (Text(id), "School {id}"))

fn setup_for(list: QualifyingList) -> Setup {
  finishers = list.entrants.map(it => Finisher { id: it.id, name: "S{it.id}", school: it.school })
  Setup { details: Details { title: "Grade 8" }, limits: list.limits, finishers }
}

fn edited(list: QualifyingList, make_edit: fn(edit Setup)) -> QualifyingList {
  var wanted = setup_for(list)
  make_edit(edit wanted)
  apply(list, setup_for(list), Past {}, wanted, school_names)
}

test "fixing a spelling doesn't hand an offer to a student who has rejoined" {
  list = stepped(new_list("aa", 1, 1), [(1, :decline), (1, :rejoin)])
  expect edited(list, it => { it.finishers[0].name = "Ada" }) == list
}

test "retyping two names can't give one student the other's answer" {
  list = new_list("aa", 1, 1)
  expect edited(list, swap_names) == list
  expect edited(stepped(list, [(1, each(:accept, :decline))]), swap_names) fails refusal
    and refusal.message.starts_with("S2 was in another row.")
}

test "retyping two names can't give an offer to a student who has rejoined" {
  list = stepped(new_list("aa", 1, 1), [(1, :decline), (1, :rejoin)])
  expect edited(list, swap_names) fails refusal
    and refusal.message.starts_with("S2 was in another row.")
}

test "an accepted row can't be given what reads as a former teammate's name" (disguise: Disguise) {
  list = stepped(new_list("a", 1, 1), [(1, :accept)])
  var wanted = setup_for(list)
  wanted.finishers[0].name = disguise.of_name("Ben Ito")
  former = [Finisher { id: 2, name: "Ben Ito", school: "a" }]
  expect apply(list, setup_for(list), Past { former }, wanted, school_names) fails refusal
    and refusal.message.contains("was in another row.")
}

// Earlier builds let a row take such a name.
test "a row that already has a name which an absent student answered under can keep it" {
  list = new_list("aa", 1, 1)
  entrant = Entrant { id: 8, school: "a", status: :declined }
  gone = Absent { name: "Gone", entrant, answered_as: ["S1"] }
  past = Past { absent: Map.of([gone], it => ((Text("a"), Text("gone")), copy it)) }
  var wanted = setup_for(list)
  wanted.finishers[0].name = each("S1", "s1")
  expect apply(list, setup_for(list), past, wanted, school_names) == list
}

type Fate = untouched | declined | passed_on | rejoined | reoffered
type Newcomer = nobody | added | moved_over | entered_again | renamed_teammate

// S1 and S2 are from school a, and S3 and S4 from b. Gone was removed in an earlier save.
test "one save doesn't trade a student who is out of line for a new name at their school" {
  fate = each(Fate.all)
  steps: List<(Int, Step)> = match fate {
    :untouched => []
    :declined => [(1, :decline)]
    :passed_on => [(1, :pass_on)]
    :rejoined | :reoffered => [(1, :decline), (1, :rejoin)]
  }

  list = stepped(new_list("aabb", 2, 1), steps)
  (is_removed, newcomer, school) = (each(true, false), each(Newcomer.all), each("a", "b"))
  gone = Absent { name: "Gone", entrant: Entrant { id: 8, school } }
  var past = Past { absent: Map.of([gone], it => ((Text(school), Text("gone")), copy it)) }
  if fate is :reoffered { _ = past.reoffered.add((1, "a")) }
  (teammate, rival) = if school == "a" { (1, 3) } else { (3, 1) }
  var wanted = setup_for(list)
  match newcomer {
    :nobody => {}
    :added => wanted.finishers.push(Finisher { id: 9, name: "New", school })
    :moved_over => wanted.finishers[rival] = Finisher { id: rival + 1, name: "New", school }
    :entered_again => wanted.finishers.push(Finisher { id: 9, name: "Gone", school })
    :renamed_teammate => wanted.finishers[teammate].name = "New"
  }

  if is_removed { _ = wanted.finishers.remove(0) }
  if is_removed
      and fate is not :untouched | :reoffered
      and school == "a"
      and newcomer is :added | :moved_over {
    expect apply(list, setup_for(list), past, wanted, school_names) fails refusal
      and refusal.message.contains("S1")
      and refusal.message.contains("New")
  } else {
    _ = apply(list, setup_for(list), past, wanted, school_names)
  }
}

fn swap_names(edit wanted: Setup) {
  (wanted.finishers[0].name, wanted.finishers[1].name) = ("S2", "S1")
}

test "a contest has up to a thousand students" {
  size = each(1_000, 1_001)
  crowd = List.filled_by(size, id => Finisher { id, name: "S{id}", school: "a" })
  expect (edited(new_list("", 1, 1), it => { it.finishers = crowd }) fails _) == (size > 1_000)
}
