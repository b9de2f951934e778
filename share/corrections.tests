import ./qualifying { new_list, stepped }
import ./setup { Details, Disguise }

const school_names = Map.of(["a", "b"], id => (Text(id), "School {id}"))

fn setup_for(list: QualifyingList) -> Setup {
  finishers = list.entrants.map(it => Finisher { id: it.id, name: "S{it.id}", school: it.school })
  Setup { details: Details { title: "Grade 8" }, limits: list.limits, finishers }
}

fn edited(list: QualifyingList, make_edit: fn(edit Setup)) -> QualifyingList {
  var wanted = setup_for(list)
  make_edit(edit wanted)
  apply(list, setup_for(list), Past {}, wanted, school_names)
}

test "fixing a spelling doesn't hand an offer to a student who has rejoined" {
  list = stepped(new_list("aa", 1, 1), [(1, :decline), (1, :rejoin)])
  expect edited(list, it => { it.finishers[0].name = "Ada" }) == list
}

test "retyping two names can't give one student the other's answer" {
  list = new_list("aa", 1, 1)
  expect edited(list, swap_names) == list
  expect edited(stepped(list, [(1, each(:accept, :decline))]), swap_names) fails refusal
    and refusal.message.starts_with("S2 was in another row.")
}

test "retyping two names can't give an offer to a student who has rejoined" {
  list = stepped(new_list("aa", 1, 1), [(1, :decline), (1, :rejoin)])
  expect edited(list, swap_names) fails refusal
    and refusal.message.starts_with("S2 was in another row.")
}

test "an accepted row can't be given what reads as a former teammate's name" (disguise: Disguise) {
  list = stepped(new_list("a", 1, 1), [(1, :accept)])
  var wanted = setup_for(list)
  wanted.finishers[0].name = disguise.of_name("Ben Ito")
  former = [Finisher { id: 2, name: "Ben Ito", school: "a" }]
  expect apply(list, setup_for(list), Past { former }, wanted, school_names) fails refusal
    and refusal.message.contains("was in another row.")
}

fn swap_names(edit wanted: Setup) {
  (wanted.finishers[0].name, wanted.finishers[1].name) = ("S2", "S1")
}

test "a contest has up to a thousand students" {
  size = each(1_000, 1_001)
  crowd = List.filled_by(size, id => Finisher { id, name: "S{id}", school: "a" })
  expect (edited(new_list("", 1, 1), it => { it.finishers = crowd }) fails _) == (size > 1_000)
}
