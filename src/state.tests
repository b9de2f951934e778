// These tests break each rule in `State.rules` on purpose. The mutations never do, so nothing else
// would notice if a rule were weakened or removed.

import ../share/places { Entrant, Limits, Status }

// A contest with two places, in which Oak Ridge's student beat Lakeside's.
fn contest(stage: Stage, oak: Status, lake: Status) -> Contest {
  entrants: List<Entrant> = [
    Entrant { id: 1, school: "oak", status: oak },
    Entrant { id: 2, school: "lake", status: lake },
  ]

  list = QualifyingList { limits: Limits { places: 2, per_school: 1 }, entrants }
  Contest { details: Details { title: "Grade 8" }, stage, list }
}

// Cora is the coordinator, and Ann coaches Oak Ridge.
fn is_allowed(user_id: Str, make_edit: fn(edit State)) -> Bool {
  role = if user_id == "cora" { Role.coordinator } else { Role.coach }
  var before = State {}
  before.schools.insert("oak", School { name: "Oak Ridge" })
  before.schools.insert("lake", School { name: "Lakeside" })
  before.coaches.insert("ann", "oak")
  var after = copy before, tx = saved_state.fake_tx(user_id, Moment.epoch(), role.rank())
  make_edit(edit after)
  saved_state.run_rules(before, after, edit tx)
  tx.broken_rule is none
}

test "only a coordinator can name someone else" {
  expect is_allowed(each("ann", "cora"), db => db.names.put("ann", "Ann"))
  expect not is_allowed("bo", db => db.names.put("ann", "Ann"))
}

test "only a coordinator can change the schools" {
  (id, school) = (each("oak", "elm"), School { name: "Elm Street" })
  expect is_allowed("cora", db => db.schools.put(id, school))
  expect not is_allowed("ann", db => db.schools.put(id, school))
}

test "only a coordinator can say who coaches a school" {
  expect is_allowed("cora", db => db.coaches.put("bo", "oak"))
  expect not is_allowed(each("ann", "bo"), db => db.coaches.put("bo", "oak"))
  expect not is_allowed("bo", db => db.coaches.remove("ann"))
}

test "a coach's school exists" {
  expect not is_allowed("cora", db => db.coaches.put("bo", "elm"))
  expect not is_allowed("cora", db => db.schools.remove("oak"))
}

test "only a coordinator can change a contest's results" {
  user_id = each("ann", "cora")
  draft = contest(:draft, :offered, :offered)
  expect is_allowed(user_id, db => db.contests.put("new", draft)) == (user_id == "cora")
  expect is_allowed(user_id, db => db.students.put(("new", 1), Private("oak", "Ada")))
    == (user_id == "cora")
}

test "a student's school exists" {
  expect not is_allowed("cora", db => {
    db.contests.put("new", contest(:draft, :offered, :offered))
    db.schools.remove("lake")
  })
}
