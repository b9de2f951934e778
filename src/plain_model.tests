// Plays generated actions on the server and on a plain model of NOTES.md, which shares no code with
// it. The proofs would pass a server that refused too much, and this doesn't.
import calls { Seen }
import test_tabs { css }
import server/scenarios { TestClient, kill, start, wait }
import ../share/early_answers { EarlyAnswer }
import ../share/list_helpers { Few }
import ../share/places { Limits, Status }
import ../share/setup { Finisher }
import ./answers { Answer }
import ./contest_helpers { District, drafted, opened, screen_of }
import ./history { Entry }
import ./main { play }
import ./standings { Standing }

with scenarios

type Team = elm | oak
type Name = ada | ben | cam | dev | eli

// A u8 picks a student.
type Action =
  | answer(u8, Answer)
  | answer_early(u8, EarlyAnswer?)
  | pass_on(u8)
  | apply_early(u8)
  | wait_13_hours
  | crash
  | set_limits(Few, Few)
  | swap(u8, u8)
  | add(Name, Team)
  | remove(u8)
  | enter_again(u8, u8)
  | replace(u8, Name)
  | rename(u8, Name)
  | change_school(u8)

type Actions = List<Action> where it.size <= 30

// `student` is the same for all the rows that one student has had at a school. `lost_turn_at` is
// the position that they left from, if they're away and had lost their turn.
data Row {
  id: Int,
  name: Name,
  team: Team,
  status: Status = :waiting,
  has_rejoined: Bool = false,
  is_back_in_line: Bool = false,
  offered_at: Int = 0,
  answered_as: List<Name> = [],
  student: Int? = none,
  early: EarlyAnswer? = none,
  lost_turn_at: Size? = none,
}

fn Row.has_answer(self) -> Bool { @has_rejoined or @status is not :waiting | :offered }

fn Row.is_namesake(self, other: Row) -> Bool { (@name, @team) == (other.name, other.team) }

// `past` has each row as it has ever been, and `away` has those who have left and not come back.
data Model {
  rows: List<Row>,
  total: Few,
  per_school: Few,
  past: List<Row> = [],
  away: List<Row> = [],
  hour: Int = 0,
}

fn Model.lists(self, row: Row) -> Bool { @rows.any(it => (it.id, it.team) == (row.id, row.team)) }

fn Model.comes_back(self, row: Row) -> Row? {
  if @lists(row) { none } else { copy @away.first_where(it => it.is_namesake(row)) }
}

fn Model.line(self) -> List<Int> {
  var seen = Set<Team>(), bests = List<Int>(), rest = List<Int>()
  for at, row in @rows {
    if seen.add(row.team) { bests.push(at) } else { rest.push(at) }
  }

  bests + rest
}

fn Model.sent(self, team: Team) -> Int {
  @rows.count(it => it.team == team and it.status is :offered | :accepted)
}

fn Model.fill(edit self, skipped_ids: [Int] = []) {
  for at in @line() {
    has_room = @sent(:elm) + @sent(:oak) < @total and @sent(@rows[at].team) < @per_school
    if @rows[at].status is :waiting and has_room and not skipped_ids.has(@rows[at].id) {
      @rows[at] = Row { ..@rows[at], status: :offered, is_back_in_line: false, offered_at: @hour }
    }
  }
}

// Answers an offer, as its coach would, and makes the offers that follow.
fn Model.take_early(edit self, at: Int) {
  @rows[at].status = if @rows[at].early == :yes { :accepted } else { :declined }
  @rows[at].early = none
  @fill_after_step()
}

fn Model.fill_after_step(edit self) {
  before = copy @rows
  @fill()
  for at, was in before {
    if was.status is :waiting and @rows[at].status is :offered and was.early is not none {
      @take_early(at)
    }
  }
}

fn Model.is_overdue(self, at: Int) -> Bool {
  @rows[at].status is :offered and @hour >= @rows[at].offered_at + 24
}

fn Model.is_best(self, row: Row) -> Bool {
  @rows.first_where(it => it.team == row.team)?.id == row.id
}

fn Model.ids_behind(self, row: Row) -> List<Int> {
  ids = @line().map(at => @rows[at].id)
  ids[(ids.find(row.id) else ids.size)..]
}

fn Model.moves_up(self, row: Row, wanted: Model) -> Bool {
  passed = wanted.ids_behind(row).filter(id => not @ids_behind(row).has(id))
  (wanted.is_best(row) and not @is_best(row))
    or @rows.any(it => passed.has(it.id) and (it.status is not :waiting or it.is_back_in_line))
}

fn Model.held_back(self, wanted: Model) -> List<Row> {
  var found = List<Row>(), offers_behind = List<Team>()
  for at in reverse @line() {
    row = @rows[at]
    could_swap = offers_behind.any(team => team == row.team or @sent(row.team) < @per_school)
    stays_behind = could_swap and not @moves_up(row, wanted)
    if row.status is :waiting and (row.is_back_in_line or stays_behind) { found.push(row) }
    if row.status is :offered { offers_behind.push(row.team) }
  }

  found
}

fn Model.has_answer(self, id: Int) -> Bool {
  @rows.any(it => it.id == id and (it.has_answer() or it.early is not none))
}

fn Model.may_have_name(self, row: Row) -> Bool {
  if @rows.has(row) or @comes_back(row) is not none { return true }
  namesakes = (@past + @rows).filter(it => it.is_namesake(row))
  is_own = namesakes.last()?.id == row.id
  (is_own
      or namesakes.all(it => it.id == row.id or not (@has_answer(it.id) or @has_answer(row.id))))
    and not @away.any(it => it.team == row.team and it.answered_as.has(row.name))
}

// The row with no answer that this save removes and types in again, if there is one.
fn Model.retyped(self, row: Row, wanted: Model) -> Row? {
  if @rows.any(it => it.id == row.id) { return none }
  copy @rows.first_where(
    it => it.is_namesake(row) and not @has_answer(it.id) and not wanted.lists(it)
  )
}

fn Model.replaces_answer(self, wanted: Model) -> Bool {
  newcomers = wanted.rows.filter(row => {
    not @lists(row) and not (@rows + @away).any(it => it.is_namesake(row))
  })

  @rows.any(row => {
    (row.status is :declined | :lapsed or row.is_back_in_line)
      and not wanted.rows.any(it => it.id == row.id)
      and newcomers.any(it => it.team == row.team)
  })
}

fn Model.allows(self, wanted: Model) -> Bool {
  accepted = @rows.filter(it => it.status is :accepted)
  accepted.size <= wanted.total
    and not @replaces_answer(wanted)
    and accepted.all(row => {
      accepted.count(it => it.team == row.team) <= wanted.per_school and wanted.lists(row)
    })
    and wanted.rows.all(row => {
      wanted.rows.count(it => it.is_namesake(row)) == 1 and @may_have_name(row)
    })
}

fn Model.corrected(self, take wanted: Model) -> Model {
  wanted.past = @past + @rows
  var held_back = @held_back(wanted).filter(row => wanted.lists(row))
  are_best = wanted.rows.map(row => wanted.is_best(row))
  for at, edit row in wanted.rows {
    if @comes_back(row) is some(left) {
      row = Row { ..left, id: row.id, early: none, lost_turn_at: none }
      for edit was in wanted.past {
        if was.student == row.student { was.id = row.id }
      }

      stands_no_better = left.lost_turn_at is some(was) and at >= was and not are_best[at]
      if row.is_back_in_line or stands_no_better { held_back.push(row) }
    }

    if row.status is :offered { row.status = :waiting }
  }

  leavers = @rows.filter(it => not wanted.lists(it)).map(row => {
    Row { ..row, lost_turn_at: if @held_back(self).has(row) { @rows.find(row) } else { none } }
  })

  wanted.away = (@away + leavers).filter(left => not wanted.rows.any(it => it.is_namesake(left)))
  var afresh = copy wanted
  afresh.fill(held_back.map(it => it.id))
  for at, row in afresh.rows {
    had_offer = @rows.any(it => (it.id, it.team, it.status) == (row.id, row.team, :offered))
    if had_offer and row.status is :offered { wanted.rows[at].status = :offered }
  }

  ends_listed_offer = @rows.any(was => {
    was.status is :offered
      and wanted.rows.any(it => it.id == was.id and (it.team, it.status) != (was.team, :offered))
  })

  if ends_listed_offer { wanted.fill(held_back.map(it => it.id)) }
  wanted.fill()
  wanted
}

fn answered(status: Status, answer: Answer) -> Status? {
  match answer {
    :accept if status is :offered => :accepted
    :decline if status is :offered | :accepted => :declined
    :rejoin if status is :declined | :lapsed => :waiting
    else => none
  }
}

type Game { district: District, coaches: List<TestClient>, model: Model, next_id: Int = 100 }

fn new_game() -> Game {
  entered: List<(Name, Team)> = [
    (:ada, :elm), (:ben, :elm), (:cam, :elm), (:dev, :oak), (:eli, :oak),
  ]
  draft = drafted(entered.map(((name, team)) => (Text(name.name), Text(team.name))), total: 3)
  draft.correct(it => { it.details.days_to_answer = 1 })
  rows =
    List.filled_by(entered.size, at => Row { id: at + 1, name: entered[at].0, team: entered[at].1 })
  var model = Model { rows, total: 3, per_school: 2 }
  model.fill()
  Game { district: opened(draft), coaches: Team.all.map(team => draft.coach(team.name)), model }
}

// Gives the position of one of the students who suit the step, or of anyone if none does.
fn Game.choose(self, pick: u8, suits: fn(Row) -> Bool) -> Int {
  suited = @model.line().filter(at => suits(@model.rows[at]))
  if suited.is_empty() { pick % @model.rows.size } else { suited[pick % suited.size] }
}

fn Game.seen(self, at: Int) -> Seen<Standing> {
  Seen.of(@district.coordinator.send(Server.standings.board(@district.id)).students[at].standing)
}

fn Game.answer(edit self, pick: u8, answer: Answer) {
  at = @choose(pick, row => answered(row.status, answer) is not none)
  next = answered(@model.rows[at].status, answer)
  reply = @coaches[Int(@model.rows[at].team)].post_call(
    Server.answers.give(@district.id, @seen(at), answer)
  )
  expect reply.status() == if next is none { 400 } else { 200 }
  @model.rows[at].status = next else return
  @model.rows[at].early = none
  if answer is :rejoin {
    (@model.rows[at].has_rejoined, @model.rows[at].is_back_in_line) = (true, true)
  }

  @model.fill_after_step()
}

fn Game.answer_early(edit self, pick: u8, answer: EarlyAnswer?) {
  at = @choose(pick, row => row.status is :waiting)
  is_waiting = @model.rows[at].status is :waiting
  reply = @coaches[Int(@model.rows[at].team)].post_call(
    Server.answers.give_early(@district.id, @seen(at), answer)
  )
  expect reply.status() == if is_waiting { 200 } else { 400 }
  if is_waiting { @model.rows[at].early = answer }
}

fn Game.apply_early(edit self, pick: u8) {
  at = @choose(pick, row => row.status is :offered and row.early is not none)
  is_allowed = @model.is_overdue(at) and @model.rows[at].early is not none
  reply = @district.coordinator.post_call(Server.answers.apply_early(@district.id, @seen(at)))
  expect reply.status() == if is_allowed { 200 } else { 400 }
  if is_allowed { @model.take_early(at) }
}

fn Game.pass_on(edit self, pick: u8) {
  at = @choose(pick, row => row.status is :offered)
  is_allowed = @model.is_overdue(at) and @model.rows[at].early is none
  reply = @district.coordinator.post_call(Server.answers.pass_on(@district.id, @seen(at)))
  expect reply.status() == if is_allowed { 200 } else { 400 }
  if is_allowed { @model.rows[at].status = :lapsed }
  @model.fill_after_step()
}

fn Game.correct(edit self, make_edit: fn(edit Model)) {
  var wanted = copy @model
  make_edit(edit wanted)
  finishers = wanted.rows.map(it => Finisher {
    id: it.id,
    name: it.name.name,
    school: @district.school(it.team.name),
  })

  limits = Limits { places: wanted.total, per_school: wanted.per_school }
  wanted.rows = wanted.rows.map(row => @model.retyped(row, wanted) else row)
  if @model.allows(wanted) {
    @district.correct(it => { (it.finishers, it.limits) = (finishers, limits) })
    @model = @model.corrected(wanted)
  } else {
    expect @district.correct(it => { (it.finishers, it.limits) = (finishers, limits) }) fails e
      and e.kind is :invalid
  }
}

fn Game.act(edit self, action: Action) {
  (size, id) = (@model.rows.size, @next_id)
  @next_id += 1
  for edit row in @model.rows {
    if row.student is none { row.student = 100 * id + row.id }
    if row.has_answer() { row.answered_as.push(row.name) }
  }

  match action {
    :answer(pick, answer) => @answer(pick, answer)
    :answer_early(pick, answer) => @answer_early(pick, answer)
    :pass_on(pick) => @pass_on(pick)
    :apply_early(pick) => @apply_early(pick)
    :wait_13_hours => {
      wait(13h)
      @model.hour += 13
    }
    :crash => {
      kill()
      start([])
    }
    :set_limits(total, per_school) =>
      @correct(it => { (it.total, it.per_school) = (total, per_school) })
    :swap(a, b) => @correct(it => it.rows.swap(a % size, b % size))
    :add(name, team) => @correct(it => it.rows.push(Row { id, name, team }))
    :remove(pick) => if size > 1 {
      @correct(it => { _ = it.rows.remove(pick % size) })
    }
    :enter_again(pick, rank) => if not @model.away.is_empty() {
      left = copy @model.away[pick % @model.away.size]
      @correct(it => it.rows.insert(rank % size, Row { id, name: left.name, team: left.team }))
    }
    :replace(pick, name) => @correct(it => {
      it.rows[pick % size] = Row { id, name, team: it.rows[pick % size].team }
    })
    :rename(pick, name) => @correct(it => { it.rows[pick % size].name = name })
    :change_school(pick) => @correct(it => {
      was = it.rows[pick % size]
      it.rows[pick % size] = Row {
        id: was.id,
        name: was.name,
        team: if was.team is :elm { :oak } else { :elm },
      }
    })
  }
}

// As a coordinator reads it, oldest first.
fn Game.history(self) -> List<Entry> {
  var entries = List<Entry>(), cursor: Text? = ""
  while cursor is some(before) {
    page = @district.coordinator.send(Server.history.page(@district.id, before))
    entries.extend(page.entries)
    cursor = page.next
  }

  entries.reversed()
}

// What the history has said stays as it was, and a new entry names the students whom it's about.
fn Game.check_history(self, earlier: [Entry], was: Model) {
  entries = @history()
  expect entries.starts_with(earlier)
  for named in entries[earlier.size..].flat_map(it => copy it.moves) {
    row = (if named.move.now is none { was.rows } else { @model.rows })[named.move.rank - 1]
    expect named.name == row.name.name and named.school == row.team.name
  }
}

fn play_both(actions: [Action]) {
  play(() => {
    var game = new_game()
    for action in actions {
      (earlier, was) = (game.history(), copy game.model)
      game.act(action)
      game.check_history(earlier, was)
      board = game.district.coordinator.send(Server.standings.board(game.district.id))
      expect board.students.map(
        it => "{it.standing.name else "?"} {it.school} {it.standing.status.name}"
      ) == game.model.rows.map(it => "{it.name.name} {it.team.name} {it.status.name}")
      expect board.students.map(it => it.standing.early) == game.model.rows.map(it => it.early)
      expect board.students.all(
        it => (it.standing.due is not none) == (it.standing.status is :offered)
      )
    }
  })
}

test "the server agrees with a plain model" (actions: Actions) {
  set_time_limit(5m)
  play_both(actions)
}

// Generated actions seldom begin this way.
test "the server agrees with a plain model after a student has rejoined" (actions: Actions) {
  set_time_limit(5m)
  play_both(
    [:answer(2, :decline), :answer(0, :rejoin), :answer(0, :accept), :wait_13_hours] + actions
  )
}

test "the server agrees with a plain model after students with answers have left" (
  actions: Actions,
) {
  set_time_limit(5m)
  rejoining: List<Action> = [:answer(2, :decline), :answer(0, :rejoin)]
  play_both(rejoining + [:answer(0, :decline), :remove(0), :remove(0)] + actions)
}

test "the server agrees with a plain model after a student who rejoined has had a new offer" (
  actions: Actions,
) {
  set_time_limit(5m)
  play_both([:answer(2, :decline), :answer(0, :rejoin), :answer(2, :decline)] + actions)
}

test "the server agrees with a plain model after a student who lost their turn has left" (
  meanwhile: Action,
  rank: u8,
  actions: Actions,
) {
  set_time_limit(5m)
  losing_turn: List<Action> = [:answer(1, :decline), :answer(0, :rejoin), :answer(1, :decline)]
  play_both(losing_turn + [:remove(2), meanwhile, :enter_again(0, rank)] + actions)
}

test "the server agrees with a plain model once everyone who is waiting has an early answer" (
  first: EarlyAnswer,
  second: EarlyAnswer,
  is_corrected: Bool,
  actions: Actions,
) {
  set_time_limit(5m)
  var opening: List<Action> = [:answer_early(0, first), :answer_early(1, second)]
  if is_corrected {
    opening.extend([:set_limits(4, 2), :wait_13_hours, :wait_13_hours])
  }

  play_both(opening + actions)
}

// ## What coaches are told

// Those behind this student in line who hold a place that the school's limit would let them have.
fn Model.holders_behind(self, row: Row) -> List<Row> {
  @rows.filter(it => {
    it.status is :offered | :accepted
      and @ids_behind(row).has(it.id)
      and (it.team == row.team or @sent(row.team) < @per_school)
  })
}

// Whether one sentence about a waiting student is true. One that the model doesn't know isn't.
fn Model.bears_out(self, sentence: Str, at: Int) -> Bool {
  row = @rows[at]
  (count, behind) = (sentence.cut(' ').0.to_int(), @holders_behind(row))
  lower_bests = @rows[at + 1..].count(it => {
    it.status is :offered | :accepted and @is_best(it) and not @is_best(row)
  })

  rivals = @rows.count(it => {
    it.status is :waiting
      and not @ids_behind(row).has(it.id)
      and (it.team == row.team or @sent(it.team) < @per_school)
  })

  facts: List<(Text, Bool)> = [
    ("Every place is held", @sent(:elm) + @sent(:oak) == @total),
    ("the most that a school may", @sent(row.team) == @per_school),
    ("Passed over because", behind.all(it => it.status is :accepted)),
    ("came first as the best", count == lower_bests),
    ("waiting for a free place", @held_back(self).has(row)),
    ("further back in line hold", count == behind.size),
    ("accepted", count == behind.size and behind.all(it => it.status is :accepted)),
    ("this student gets it", rivals == 0),
    ("ahead in line", sentence.contains(if rivals == 0 { "No " } else { "{rivals} " })),
  ]

  stated = facts.filter(it => sentence.contains(it.0))
  not stated.is_empty() and stated.all(it => it.1)
}

fn Game.check_reasons(self, team: Team) {
  tab = screen_of(@coaches[Int(team)], @district)
  positions = @model.line().sorted().filter(at => @model.rows[at].team == team)
  for nth, told in tab.texts(css(".why")) {
    at = positions[nth]
    if @model.rows[at].status is not :waiting { continue }
    if @model.holders_behind(@model.rows[at]).any(it => it.status is :offered) {
      expect told.contains("waiting for a free place")
    }

    for sentence in told.split_text(". ") { expect @model.bears_out(sentence, at) }
  }

  tab.close()
}

// Ben declines and is put back in line, or Dev does and then gets the place that Cam was next for.
type Opening = back_in_line | lost_turn
type FewActions = List<Action> where it.size <= 8

test "each sentence about why a student is waiting is true, and a passed one is told why" (
  opening: Opening,
  actions: FewActions,
) with test_tabs {
  set_time_limit(5m)
  first: List<Action> = match opening {
    :back_in_line => [:answer(2, :decline), :answer(0, :rejoin)]
    :lost_turn => [:answer(1, :decline), :answer(0, :rejoin), :answer(1, :decline)]
  }

  play(() => {
    var game = new_game()
    for action in first + actions {
      game.act(action)
      for team in Team.all { game.check_reasons(team) }
    }
  })
}
