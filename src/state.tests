// These tests break each rule in `State.rules` on purpose. The mutations never do, so nothing else
// would notice if a rule were weakened or removed.

import ../share/places { Entrant, Limits, PlaceCount, Status }
import ../share/qualifying { list_of }

// A contest with two places, in which Oak Ridge's student beat Lakeside's.
fn contest(stage: Stage, oak: Status, lake: Status) -> Contest {
  entrants: List<Entrant> = [
    Entrant { id: 1, school: "oak", status: oak },
    Entrant { id: 2, school: "lake", status: lake },
  ]

  list = list_of(Limits { places: 2, per_school: 1 }, entrants)
  Contest { details: Details { title: "Grade 8" }, stage, list }
}

const sending = Event { at: Moment.epoch(), by: "cora", action: :sent, moves: [] }

// Cora is the coordinator, and Ann coaches Oak Ridge.
fn is_allowed(user_id: Str, make_edit: fn(edit State)) -> Bool {
  broken_rule(user_id, contest(:open, :offered, :offered), make_edit) is none
}

fn broken_rule(user_id: Str, saved: Contest, make_edit: fn(edit State)) -> Text? {
  broken_between(user_id, district_with(saved), make_edit)
}

fn district_with(saved: Contest) -> State {
  var before = State {}
  before.schools.insert("oak", School { name: "Oak Ridge" })
  before.schools.insert("lake", School { name: "Lakeside" })
  put_contest(edit before, "cora", saved, due: Moment.epoch())
  before.coaches.insert("ann", "oak")
  before
}

fn broken_between(user_id: Str, before: State, make_edit: fn(edit State)) -> Text? {
  role = if user_id == "cora" { Role.coordinator } else { Role.coach }
  var after = copy before, tx = saved_state.fake_tx(user_id, Moment.epoch(), role.rank())
  make_edit(edit after)
  saved_state.run_rules(before, after, edit tx)
  tx.broken_rule.map(rule => "{rule.text()}")
}

fn refusal(user_id: Str, was: Contest, now: Contest) -> Text? {
  broken_rule(user_id, was, db => put_contest(edit db, user_id, now))
}

// Saves the contest with the rows that go with it, so that a test breaks just the rule that it's
// about. Each change is made at the epoch, when the first offers have just become overdue.
fn put_contest(edit db: State, user_id: Str, saved: Contest, due: Moment = Moment.epoch() + 120h) {
  shown = db.contests.get("8")?.list.entrants else []
  for entrant in saved.list.entrants {
    db.students.put(("8", entrant.id), Private(entrant.school, "Student {entrant.id}"))
    if entrant.status is :offered and not shown.has(entrant) {
      db.deadlines.put(("8", entrant.id), due)
    }
  }

  db.history.put(("8", db.history.count_under("8")), Event { ..sending, by: user_id })
  db.contests.put("8", saved)
}

test "only a coordinator can name someone else" {
  expect is_allowed(each("ann", "cora"), db => db.names.put("ann", "Ann"))
  expect not is_allowed("bo", db => db.names.put("ann", "Ann"))
}

test "only a coordinator can change the schools" {
  (id, school) = (each("oak", "elm"), School { name: "Elm Street" })
  expect is_allowed("cora", db => db.schools.put(id, school))
  expect not is_allowed("ann", db => db.schools.put(id, school))
}

test "only a coordinator can say who coaches a school" {
  expect is_allowed("cora", db => db.coaches.put("bo", "oak"))
  expect not is_allowed(each("ann", "bo"), db => db.coaches.put("bo", "oak"))
  expect not is_allowed("bo", db => db.coaches.remove("ann"))
}

test "a coach's school exists" {
  expect not is_allowed("cora", db => db.coaches.put("bo", "elm"))
  expect not is_allowed("cora", db => db.schools.remove("oak"))
}

test "only a coordinator can change a contest's results" {
  user_id = each("ann", "cora")
  draft = Contest { ..lined_up("", 1, 1), stage: :draft }
  expect is_allowed(user_id, db => db.contests.put("new", draft)) == (user_id == "cora")
  expect is_allowed(user_id, db => db.students.put(("new", 1), Private("oak", "Ada")))
    == (user_id == "cora")
}

test "a student's school exists" {
  was = contest(:draft, :offered, :offered)
  list = was.list.corrected([Entrant { id: 1, school: "elm" }], was.list.limits)
  expect refusal("cora", was, Contest { ..was, list }) == "a student's school exists"
  expect not is_allowed("cora", db => db.schools.remove("lake"))
}

test "a coach can't change a contest's title, stage, limits or order" {
  was = contest(:open, :accepted, :accepted)
  now = each(
    Contest { ..was, details: Details { title: "Grade 9" } },
    Contest { ..was, stage: :final },
    Contest { ..was, list: list_of(Limits { places: 3, per_school: 1 }, was.list.entrants) },
    Contest { ..was, list: list_of(was.list.limits, was.list.entrants.reversed()) },
  )

  expect refusal("cora", was, now) is none
  expect refusal("ann", was, now) == "only a coordinator can change a contest's results"
}

test "only a student's own coach can accept or decline for them" {
  (was, answer) = (contest(:open, :offered, :offered), each(Status.accepted, Status.declined))
  expect refusal("ann", was, contest(:open, answer, :offered)) is none
  expect refusal(each("ann", "cora"), was, contest(:open, :offered, answer))
    == "only a student's own coach can accept or decline for them"
}

test "a row only comes with an answer that a student left its school with" {
  (words, status) = each(("o1! l2-", Status.declined), ("o1! l2~", Status.lapsed))
  (school, was, now) =
    (each("lake", "oak"), each(status, Status.offered), each(none, some(Status.waiting)))
  var before = district_with(lined_up("o1!", 1, 1))
  before.history.put(("8", 1), Event {
    ..sending,
    moves: [Move { id: 7, rank: 2, school, was, now }],
  })

  broken = broken_between("cora", before, db => put_contest(edit db, "cora", lined_up(words, 1, 1)))
  if (school, was, now) == ("lake", status, none) {
    expect broken is none
  } else {
    expect broken == "a row only comes with an answer that a student left its school with"
  }
}

test "only an offer can be accepted" {
  expect refusal("ann", contest(:open, :declined, :offered), contest(:open, :accepted, :offered))
    == "only an offer can be accepted"
}

test "only a student's own coach can give up their accepted place" {
  rule = "only a student's own coach can give up their accepted place"
  was = contest(:open, :accepted, :accepted)
  expect refusal("ann", was, contest(:open, :declined, :accepted)) is none
  expect refusal(each("ann", "cora"), was, contest(:open, :accepted, :offered)) == rule
  expect broken_rule("cora", was, db => db.contests.remove("8")) == rule
}

test "only a student's own coach can put them back in line" {
  rule = "only a student's own coach can put them back in line"
  was = contest(:open, each(:declined, :lapsed), :offered)
  unmarked = contest(:open, :offered, :offered)
  var entrants = copy unmarked.list.entrants
  entrants[0].has_rejoined = true
  now = Contest { ..was, list: list_of(was.list.limits, entrants) }
  expect refusal("ann", was, now) is none
  expect refusal("cora", was, now) == rule
  expect refusal("ann", was, unmarked) == rule
}

test "a coach takes nothing from another school's students" {
  (was, now) = (contest(:open, :offered, :offered), contest(:open, :offered, :lapsed))
  expect refusal("cora", was, now) is none
  expect refusal("ann", was, now) == "a coach takes nothing from another school's students"
}

test "the history is never edited" {
  expect is_allowed("cora", db => db.history.put(("8", 1), sending))
  expect not is_allowed("cora", db => db.history.put(("8", 0), Event { ..sending, by: "ann" }))
  expect not is_allowed("cora", db => db.history.remove(("8", 0)))
}

test "a final list doesn't change until it's reopened" {
  was = contest(:final, :accepted, :declined)
  expect refusal("cora", was, Contest { ..was, stage: :open }) is none
  expect refusal("ann", was, contest(:final, :declined, :declined))
    == "a final list doesn't change until it's reopened"
  expect broken_rule("cora", was, db => db.students.put(("8", 1), Private("oak", "Cam")))
    == "a final list doesn't change until it's reopened"
}

test "a list is sent once, and is final only when every offer is answered" {
  rule = "a list is sent once, and is final only when every offer is answered"
  sent = contest(:open, :offered, :offered)
  expect refusal("cora", sent, Contest { ..sent, stage: each(:draft, :final) }) == rule
  expect broken_rule("cora", sent, db => db.contests.remove("8")) == rule
  expect broken_rule("cora", sent, db => db.contests.put("new", lined_up("", 1, 1))) == rule
  expect broken_rule("cora", Contest { ..sent, stage: :draft }, db => db.contests.remove("8"))
    is none
}

test "the history says who changed a list, and when" {
  rule = "the history says who changed a list, and when"
  (was, now) = (contest(:open, :offered, :offered), contest(:open, :accepted, :offered))
  expect broken_rule("ann", was, db => db.contests.put("8", now)) == rule
  expect broken_rule("ann", was, db => put_contest(edit db, "cora", now)) == rule
  expect broken_rule("ann", was, db => {
    db.contests.put("8", now)
    db.history.put(("8", 1), Event { ..sending, by: "ann", at: Moment.epoch() + 1s })
  }) == rule
}

// ## The order of offers

// A word for each student, with their school, id and status. So "o1! l2" has Oak Ridge's student 1
// holding an offer, and Lakeside's student 2 waiting. A + has accepted, a - has declined, a ~ has
// been passed on, and a * is waiting after being put back in line.
fn lined_up(words: Str, total: PlaceCount, per_school: PlaceCount) -> Contest {
  entrants = words.words().list().map(word => Entrant {
    id: word[1..2].to_int() else panic("no id"),
    school: if word[0] == 'o' { "oak" } else { "lake" },
    status: match word[2..] {
      "!" => :offered
      "+" => :accepted
      "-" => :declined
      "~" => :lapsed
      else => :waiting
    },
    has_rejoined: word[2..] == "*",
  })

  Contest {
    ..contest(:open, :offered, :offered),
    list: list_of(Limits { places: total, per_school }, entrants),
  }
}

test "a place goes to the first eligible student in line" {
  (was, right, wrong, total, per_school) = each(
    // by rank, within a school and across schools
    ("o1! o2 o3", "o1- o2! o3", "o1- o2 o3!", 1, 1),
    ("o1! l2! l3 o4", "o1- l2! l3! o4", "o1- l2! l3 o4!", 2, 2),
    // A full school is passed over, but a teammate isn't.
    ("o1! l2! l3 o4 o5", "o1- l2! l3 o4! o5", "o1- l2! l3 o4 o5!", 2, 1),
    // A school's best finisher comes first.
    ("o1! o2 l3", "o1- o2 l3!", "o1- o2! l3", 1, 2),
  )

  before = lined_up(was, total, per_school)
  expect refusal("ann", before, lined_up(right, total, per_school)) is none
  expect refusal("ann", before, lined_up(wrong, total, per_school))
    == "a place goes to the first eligible student in line"
}

test "only a correction that ends a listed student's offer may pass someone who is back in line" {
  (rule, was) =
    ("a place goes to the first eligible student in line", lined_up("o1* o2! o3 o4", 1, 1))
  expect refusal("cora", was, lined_up("o1* o3! o2 o4", 1, 1)) is none
  expect refusal("cora", was, lined_up("o1* o3 o4! o2", 1, 1)) == rule
  expect refusal("cora", was, lined_up("o1* o3! o4", 1, 1)) == rule
  expect refusal("ann", was, lined_up("o1* o2- o3! o4", 1, 1)) == rule

  // Nor does it matter that the one who's passed never rejoined, if they had lost their turn.
  expect refusal("cora", lined_up("o1 o2! o3", 1, 1), lined_up("o1 o3! o2", 1, 1)) is none
}

test "a correction puts the offers in order" {
  (rule, was) = ("a correction puts the offers in order", lined_up("o1! o2! o3", 2, 2))
  expect refusal("cora", was, lined_up("o1! o3! o2", 2, 2)) is none
  expect refusal("cora", was, lined_up("o1! o3 o2!", 2, 2)) == rule
  expect refusal("cora", was, lined_up("o1 o2! o3", 1, 2)) == rule
  expect refusal("cora", lined_up("o1* o2!", 1, 1), lined_up("o1* o2! o3", 1, 1)) is none
}

test "an offer may stay behind a new row only if someone left its school with a lost turn" {
  (school, had_lost_turn) = (each("oak", "lake"), each(true, false))
  (words, rule) = each(
    ("o4 o2! o3", "a correction puts the offers in order"),
    ("o4 o3! o2", "a place goes to the first eligible student in line"),
  )

  var before = district_with(lined_up("o2! o3", 1, 1))
  before.history.put(("8", 1), Event {
    ..sending,
    moves: [Move { id: 1, rank: 1, school, was: :waiting, now: none, had_lost_turn }],
  })

  broken = broken_between("cora", before, db => put_contest(edit db, "cora", lined_up(words, 1, 1)))
  if school == "oak" and had_lost_turn { expect broken is none } else { expect broken == rule }

  // It's no excuse for passing a student who has been listed all along.
  expect broken_between(
    "cora",
    before,
    db => put_contest(edit db, "cora", lined_up("o3 o2!", 1, 1)),
  ) == "a correction puts the offers in order"
}

test "only a correction takes an offer back" {
  expect refusal(each("ann", "cora"), lined_up("o1 o2!", 1, 1), lined_up("o1! o2", 1, 1))
    == "only a correction takes an offer back"
}

// ## Deadlines

test "a new offer gets the contest's days to answer" {
  (was, now) = (lined_up("o1! o2", 1, 1), lined_up("o1- o2!", 1, 1))
  rule = "a new offer gets the contest's days to answer"
  expect refusal("ann", was, now) is none
  expect broken_rule("ann", was, db => db.contests.put("8", now)) == rule
  due = Moment.epoch() + each(119h, 121h)
  expect broken_rule("ann", was, db => put_contest(edit db, "ann", now, due)) == rule
}

test "sending a draft's offers gives them deadlines" {
  (was, now) = (contest(:draft, :offered, :offered), contest(:open, :offered, :offered))
  expect refusal("cora", was, now) == "a new offer gets the contest's days to answer"
}

test "an offer that stands keeps its deadline" {
  (was, rule) = (contest(:open, :offered, :accepted), "an offer that stands keeps its deadline")
  expect broken_rule("cora", was, db => db.deadlines.put(("8", 1), Moment.epoch() + 1h)) == rule
  expect broken_rule("cora", was, db => db.deadlines.remove(("8", 1))) == rule
}

test "only a coordinator can pass on an offer, once it's overdue" {
  rule = "only a coordinator can pass on an offer, once it's overdue"
  (was, now) = (contest(:open, :offered, :offered), contest(:open, :lapsed, :offered))
  expect refusal("cora", was, now) is none
  expect refusal("ann", was, now) == rule
  expect refusal("cora", lined_up("o1! o2", 1, 1), lined_up("o1! o2~", 1, 1)) == rule

  var before = district_with(was)
  if each(true, false) {
    before.deadlines.put(("8", 1), Moment.epoch() + 1ms)
  } else {
    before.deadlines.remove(("8", 1))
  }

  expect broken_between("cora", before, db => put_contest(edit db, "cora", now)) == rule
}

// No change can break this without breaking a rule above, so it's tested as a start would test it.
test "every offer that's out has a deadline" {
  (stage, empty) = (each(Stage.draft, Stage.open), State {})
  saved = contest(stage, :offered, :offered)
  var db = district_with(saved)
  expect deadline_rules.has_deadlines("8", none, saved, empty.deadlines, db.deadlines)
  db.deadlines.remove(("8", 2))
  expect deadline_rules.has_deadlines("8", none, saved, empty.deadlines, db.deadlines)
    == (stage is :draft)
}

// ## Early answers

const anns_yes = GivenEarly { answer: :yes, school: "oak", by: "ann", at: Moment.epoch() }

// Bo coaches Lakeside. Each of these students has that early answer from their school.
fn with_early(saved: Contest, answers: [(Int, EarlyAnswer)]) -> State {
  var db = district_with(saved)
  db.coaches.insert("bo", "lake")
  for (id, answer) in answers {
    school = saved.list.entrants.first_where(it => it.id == id)?.school else panic("not listed")
    db.early_answers.put(("8", id), GivenEarly { ..anns_yes, answer, school })
  }

  db
}

fn giving_early(user_id: Str, saved: Contest, id: Int, given: GivenEarly) -> Text? {
  broken_between(user_id, with_early(saved, []), db => db.early_answers.put(("8", id), given))
}

test "only a waiting student's own coach can answer early for them" {
  rule = "only a waiting student's own coach can answer early for them"
  saved = lined_up("o1! o2 l3", 1, 1)
  expect giving_early("ann", saved, 2, anns_yes) is none
  for other in ["bo", "cora"] {
    expect giving_early(other, saved, 2, GivenEarly { ..anns_yes, by: other }) == rule
  }

  expect giving_early("ann", saved, each(1, 3, 4), anns_yes) == rule
  expect giving_early("ann", Contest { ..saved, stage: :draft }, 2, anns_yes) == rule
  expect giving_early("ann", saved, 2, GivenEarly { ..anns_yes, by: "bo" }) == rule
  expect giving_early("ann", saved, 2, GivenEarly { ..anns_yes, at: Moment.epoch() + 1s }) == rule
}

test "an early answer stands until its school changes it" {
  rule = "an early answer stands until its school changes it"
  before = with_early(lined_up("o1! o2", 1, 1), [(1, :yes), (2, :yes)])
  expect broken_between("ann", before, db => db.early_answers.remove(("8", 2))) is none
  expect broken_between("ann", before, db => db.early_answers.remove(("8", 1))) == rule
  expect broken_between(each("bo", "cora"), before, db => db.early_answers.remove(("8", 2))) == rule
}

test "an early answer is for an unanswered student in an open list" {
  was = lined_up("o1+ o2", 1, 1)
  now = each(lined_up("o1+", 1, 1), Contest { ..was, stage: :final })
  before = with_early(was, [(2, :no)])
  expect broken_between("cora", before, db => put_contest(edit db, "cora", now))
    == "an early answer is for an unanswered student in an open list"
  expect broken_between("cora", before, db => {
    put_contest(edit db, "cora", now)
    db.early_answers.remove(("8", 2))
  }) is none

  // As a start would test it.
  expect early_rules.can_stand(before, ("8", 2), anns_yes)
  expect not early_rules.can_stand(before, ("8", 1), anns_yes)
  expect not early_rules.can_stand(before, ("8", 2), GivenEarly { ..anns_yes, school: "lake" })
}

// Changes the list, and removes the early answers of the students who then have an answer.
fn using_early(user_id: Str, was: Contest, answers: [(Int, EarlyAnswer)], now: Contest) -> Text? {
  broken_between(user_id, with_early(was, answers), db => {
    put_contest(edit db, user_id, now)
    for entrant in now.list.entrants {
      if entrant.has_answer() { db.early_answers.remove(("8", entrant.id)) }
    }
  })
}

test "another school's student gets only the answer that they were given early" {
  (was, now) = (lined_up("o1! l2", 1, 1), lined_up("o1- l2+", 1, 1))
  rule = "only a student's own coach can accept or decline for them"
  expect using_early("ann", was, [(2, :yes)], now) is none
  expect using_early("ann", was, [(2, :no)], now) == rule
  expect using_early("ann", was, [], now) == rule

  // Nor does it answer an offer that was already out.
  expect using_early("ann", lined_up("o1! l2!", 2, 1), [(2, :yes)], lined_up("o1- l2+", 2, 1))
    == "a coach takes nothing from another school's students"
}

const used_out_of_turn = "an early answer is used only when a free place reaches its student"

test "an early answer is used only when a free place reaches its student" {
  (was, right, wrong, total, per_school) = each(
    // No place has come free, or it stopped at someone who is ahead.
    ("o1! l2 l3", "o1+ l2 l3", "o1+ l2- l3", 1, 1),
    ("o1! l2 o4 l3", "o1- l2- o4! l3", "o1- l2- o4 l3+", 1, 1),
    ("o1! o4 o2", "o1- o4! o2", "o1- o4! o2-", 1, 1),
    // A full school is passed over, and a school's best finisher comes first.
    ("o1! l5! l2 o4", "o1- l5! l2 o4!", "o1- l5! l2- o4!", 2, 1),
    ("o1! o2 l4", "o1- o2 l4!", "o1- o2- l4!", 1, 1),
  )

  before = lined_up(was, total, per_school)
  answers: List<(Int, EarlyAnswer)> = if was.has('3') { [(2, :no), (3, :yes)] } else { [(2, :no)] }
  expect using_early("ann", before, answers, lined_up(right, total, per_school)) is none
  expect using_early("ann", before, answers, lined_up(wrong, total, per_school)) == used_out_of_turn
}

test "neither a correction nor a coach's own change answers for a student who is waiting" {
  was = lined_up("o1! o2", 1, 2)
  expect using_early("cora", was, [(2, :yes)], lined_up("o1! o2!", 2, 2)) is none
  expect using_early("cora", was, [(2, :yes)], lined_up("o1! o2+", 2, 2)) == used_out_of_turn
  expect using_early("ann", was, [], lined_up("o1- o2+", 1, 2)) == used_out_of_turn
}

test "only a coordinator can apply an early answer, once it's overdue" {
  rule = "only a coordinator can apply an early answer, once it's overdue"
  (was, now) = (lined_up("o1!", 1, 1), lined_up("o1+", 1, 1))
  expect using_early("cora", was, [(1, :yes)], now) is none
  expect using_early("cora", was, [(1, :no)], now)
    == "only a student's own coach can accept or decline for them"
  expect using_early("cora", was, [(1, :yes)], lined_up("o1+", 2, 1)) == rule

  var before = with_early(was, [(1, :yes)])
  before.deadlines.put(("8", 1), Moment.epoch() + 1ms)
  expect broken_between("cora", before, db => {
    put_contest(edit db, "cora", now)
    db.early_answers.remove(("8", 1))
  }) == rule
}

test "a student with an early answer is never passed on" {
  (was, now) = (lined_up("o1!", 1, 1), lined_up("o1~", 1, 1))
  expect using_early("cora", was, [], now) is none
  expect using_early("cora", was, [(1, each(:yes, :no))], now)
    == "a student with an early answer is never passed on"
}

// ## Names

test "a student's name is filed under their own school" {
  rule = "a student's name is filed under their own school"
  was = contest(:draft, :offered, :offered)
  expect broken_rule("cora", was, db => db.students.put(("8", 1), Private("oak", "Ada"))) is none
  expect broken_rule("cora", was, db => db.students.put(("8", 1), Private("lake", "Ada"))) == rule
  expect broken_rule("cora", was, db => db.students.remove(("8", 1))) == rule

  // One student changes schools, or another is added, and the names stay as they were.
  now = Contest { ..lined_up(each("l1! l2", "o1! l2! l3"), 2, 1), stage: :draft }
  expect refusal("cora", was, now) is none
  expect broken_rule("cora", was, db => db.contests.put("8", now)) == rule
}

test "the history has each change to a student's name" {
  rule = "the history has each change to a student's name"
  was = contest(:open, :accepted, :offered)
  rename = Rename { id: 1, was: Private("oak", "Student 1"), now: Private("oak", "Cam") }
  expect broken_rule("cora", was, db => rename_first(edit db, [rename])) is none
  expect broken_rule("cora", was, db => db.students.remove(("8", 1))) == rule
  expect broken_rule("cora", was, db => db.students.put(("8", 1), rename.now)) == rule
  wrong = each(
    Rename { ..rename, id: 2 },
    Rename { ..rename, was: rename.now },
    Rename { ..rename, now: rename.was },
  )
  expect broken_rule("cora", was, db => rename_first(edit db, [wrong])) == rule
}

fn rename_first(edit db: State, renames: List<Rename>) {
  db.students.put(("8", 1), Private("oak", "Cam"))
  db.history.put(("8", 1), Event { ..sending, renames })
}
