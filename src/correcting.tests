// What a coordinator's corrections do to the answers that have been given, and to the offers.
import calls { Seen }
import test_tabs { css }
import server/scenarios { TestClient, kill, start, wait }
import ../share/list_helpers { Few }
import ../share/places { Limits }
import ../share/setup { Finisher }
import ./answers { Answer }
import ./contest_helpers {
  District, Results, answering, as_pasted, drafted, editor_of, opened, passing_on, screen_of, sent,
  standing_of, two_schools,
}
import ./main { play }
import ./standings

with scenarios

const without_fay: Results = two_schools[..5]

fn row_of(finishers: [Finisher], name: Str) -> Size {
  finishers.find_where(it => it.name == name) else panic("not listed")
}

fn remove(district: District, name: Str) {
  district.correct(it => { _ = it.finishers.remove(row_of(it.finishers, name)) })
}

fn enter(district: District, name: Str, school: Str, rank: Int, id: Int = 9) {
  finisher = Finisher { id, name, school: district.school(school) }
  district.correct(it => it.finishers.insert(rank - 1, finisher))
}

fn rename(district: District, name: Str, new_name: Str) {
  district.correct(it => { it.finishers[row_of(it.finishers, name)].name = new_name })
}

fn change_school(district: District, name: Str, school: Str) {
  district.correct(it => {
    it.finishers[row_of(it.finishers, name)].school = district.school(school)
  })
}

fn move_to(district: District, name: Str, rank: Int) {
  district.correct(it => {
    moved = it.finishers.remove(row_of(it.finishers, name))
    it.finishers.insert(rank - 1, moved)
  })
}

// ## Students who leave the results, and come back

test "a student who declined, or was passed on, comes back that way" {
  play(() => {
    (district, lakeside, _) = sent(without_fay)
    if each(true, false) {
      lakeside.send(answering(district, "Ben", :decline))
    } else {
      wait(120h)
      district.coordinator.send(
        Server.answers.pass_on(district.id, Seen.of(standing_of(district, "Ben")))
      )
    }

    left_as = standing_of(district, "Ben").status
    others = ["Ada", "Cam", "Dev"].map(name => standing_of(district, name))
    wait(1h)
    remove(district, "Ben")
    enter(district, "ben", "Lakeside", rank: 2, id: each(2, 9))
    expect standing_of(district, "ben").status == left_as
    expect ["Ada", "Cam", "Dev"].map(name => standing_of(district, name)) == others

    lakeside.send(answering(district, "ben", :rejoin))
    expect standing_of(district, "ben").status is :waiting and district.holders() == "Ada Cam Dev"
  })
}

test "a student starts afresh at another school, and is declined again back at their own" {
  play(() => {
    (district, lakeside, _) = sent(without_fay)
    lakeside.send(answering(district, "Ben", :decline))
    change_school(district, "Ben", "Oak Ridge")
    expect district.holders() == "Ada Ben Cam"
    change_school(district, "Ben", "Lakeside")
    expect standing_of(district, "Ben").status is :declined and district.holders() == "Ada Cam Dev"
  })
}

test "a student who was put back in line comes back waiting for a free place" {
  play(() => {
    (district, lakeside, oak_ridge) = sent(without_fay)
    lakeside.send(answering(district, "Ben", :decline))
    lakeside.send(answering(district, "Ben", :rejoin))
    for id in [9, 10] {
      remove(district, "Ben")
      enter(district, "Ben", "Lakeside", rank: 2, id: id)
      expect district.holders() == "Ada Cam Dev"
    }

    oak_ridge.send(answering(district, "Dev", :decline))
    expect district.holders() == "Ada Ben Cam"
  })
}

test "another name is a new student, whose row can't be given the name of one who declined" {
  play(() => {
    (district, lakeside, _) = sent(without_fay)
    lakeside.send(answering(district, "Ben", :decline))
    remove(district, "Ben")
    enter(district, "Bea", "Lakeside", rank: 2, id: each(2, 9))
    expect district.holders() == "Ada Bea Cam"
    expect rename(district, "Bea", "Ben") fails e
      and e.message.starts_with("Ben was in another row. Add Ben as a new row instead")
    enter(district, "Ben", "Lakeside", rank: 1, id: 10)
    expect standing_of(district, "Ben").status is :declined
  })
}

test "a refusal isn't forgotten by renaming the student before they're removed" {
  play(() => {
    (district, lakeside, _) = sent(without_fay)
    rename(district, "Ben", "Bea")
    rename(district, "Bea", "Ben")
    lakeside.send(answering(district, "Ben", :decline))
    rename(district, "Ben", "Benn")
    remove(district, "Benn")
    expect enter(district, "Ben", "Lakeside", rank: 2) fails e
      and e.message.starts_with("Ben was in another row. Add Benn as a new row instead")

    // Nobody declined as Bea.
    enter(district, "Bea", "Lakeside", rank: 2)
    expect district.holders() == "Ada Bea Cam"
  })
}

test "the editor and the history say that a student comes back declined" with test_tabs {
  play(() => {
    (district, lakeside, _) = sent(without_fay)
    lakeside.send(answering(district, "Ben", :decline))
    remove(district, "Ben")
    tab = editor_of(district)
    tab.click("Paste results")
    tab.type("Results", as_pasted(without_fay))
    tab.click("Use 5 students")
    expect tab.texts(css(".preview li")) == ["Ben is entered again, and is still declined."]
    tab.click("Save")

    page = screen_of(lakeside, district, "history")
    expect page.texts(css(".team .badge")) == ["Offered", "Declined"]
    expect page.texts(css(".history li li"))[..2] == [
      "Ben (2nd, Lakeside) was entered again, and was still declined.",
      "Ben (2nd, Lakeside) was taken out of the results.",
    ]
  })
}

// Gives what the editor said before the save.
fn remove_ben_and_paste_again(district: District) -> List<Text> {
  remove(district, "Ben")
  tab = editor_of(district)
  tab.click("Paste results")
  tab.type("Results", as_pasted(two_schools))
  tab.click("Use 6 students")
  preview = tab.texts(css(".preview li"))
  tab.click("Save")
  preview
}

test "the editor and the history say that a student comes back passed on" with test_tabs {
  play(() => {
    (district, _, _) = sent()
    wait(120h)
    district.coordinator.send(passing_on(district, "Ben"))
    expect district.holders() == "Ada Cam Dev"
    expect remove_ben_and_paste_again(district) == ["Ben is entered again, and is still passed on."]
    expect district.holders() == "Ada Cam Dev"
    lines = screen_of(district.coordinator, district, "history").texts(css(".history li li"))
    expect lines[0] == "Ben (2nd, Lakeside) was entered again, and was still passed on."
    expect lines.has("Ben (2nd, Lakeside) had no answer in time.")
  })
}

test "pasting the results again with a name respelled doesn't undo a refusal" with test_tabs {
  play(() => {
    (district, lakeside, _) = sent(without_fay)
    lakeside.send(answering(district, "Ben", :decline))
    before = district.editable()
    tab = editor_of(district)
    tab.click("Paste results")
    tab.type("Results", as_pasted(without_fay).replace("Ben", "Benn"))
    tab.click("Use 5 students")
    tab.click("Save")
    expect district.editable() == before
    expect tab.texts(css(".preview .alert")) == [
      "This removes Ben, who has an answer, and adds Benn to the same school. If they're one student, edit Ben's own row instead. If not, save the removal first.",
    ]

    rename(district, "Ben", "Benn")
    expect standing_of(district, "Benn").status is :declined and district.holders() == "Ada Cam Dev"
  })
}

type Name = ada | ben | cam
type Team = lakeside | oak_ridge

// A u8 picks a row.
type Slip = remove(u8) | enter(Name, Team) | rename(u8, Name) | change_school(u8)

// A save makes one slip or two.
type Turn = decline(u8) | save(Slip, Slip?)
type Turns = List<Turn> where it.size <= 12

fn make_slip(edit finishers: List<Finisher>, slip: Slip, schools: [Text]) {
  size = finishers.size
  match slip {
    :remove(pick) => if size > 1 { _ = finishers.remove(pick % size) }
    :enter(name, team) => {
      // This is often the id of a row that has been removed.
      id = 1 + (finishers.map(it => it.id).max() else 0)
      finishers.insert(0, Finisher { id, name: name.name, school: schools[Int(team)] })
    }
    :rename(pick, name) => finishers[pick % size].name = name.name
    :change_school(pick) => {
      is_first = finishers[pick % size].school == schools[0]
      finishers[pick % size].school = schools[if is_first { 1 } else { 0 }]
    }
  }
}

// Calls `check` after each turn.
fn play_turns(turns: [Turn], check: fn(District)) {
  district = opened(drafted([("ada", "Lakeside"), ("ben", "Oak Ridge"), ("cam", "Lakeside")]))
  schools = ["Lakeside", "Oak Ridge"].map(name => district.school(name))
  coaches = ["Lakeside", "Oak Ridge"].map(name => district.coach(name))
  for turn in turns {
    match turn {
      :decline(pick) => {
        students = district.coordinator.send(Server.standings.board(district.id)).students
        student = students[pick % students.size]
        coach = coaches[if student.school == "Lakeside" { 0 } else { 1 }]
        _ = coach.post_call(Server.answers.give(district.id, Seen.of(student.standing), :decline))
      }
      :save(first, second) => district.correct(it => {
        make_slip(edit it.finishers, first, schools)
        if second is some(slip) { make_slip(edit it.finishers, slip, schools) }
      }) catch e {
        expect e.kind is :invalid
      }
    }

    check(district)
  }
}

test "no corrections put a name that a coach has declined for back in line" (turns: Turns) {
  set_time_limit(5m)
  play(() => {
    var declined = Set<(Text?, Text)>()
    play_turns([Turn.decline(0), :decline(2)] + turns, district => {
      for student in district.coordinator.send(Server.standings.board(district.id)).students {
        who = (student.standing.name.map(it => it.lower_ascii()), copy student.school)
        if student.standing.status is :declined {
          _ = declined.add(who)
        } else {
          expect not declined.has(who)
        }
      }
    })
  })
}

// ## Students who are waiting for a free place

// Ben, Cam and Dev have the offers.
fn ada_back_in_line() -> (District, TestClient) {
  (district, lakeside, _) = sent(without_fay)
  for answer in [Answer.decline, :rejoin] { lakeside.send(answering(district, "Ada", answer)) }
  (district, lakeside)
}

test "an offer that a correction ends goes to the student whom it moves up" {
  play(() => {
    (district, lakeside) = ada_back_in_line()
    move_to(district, "Eli", rank: 3)
    expect district.holders() == "Ben Eli Cam"
    expect ["Ada", "Dev"].all(name => standing_of(district, name).status is :waiting)
    lakeside.send(answering(district, "Ben", :decline))
    expect district.holders() == "Ada Eli Cam"
  })
}

test "a student who changes schools doesn't leave their offer to one who is back in line" {
  play(() => {
    (district, _) = ada_back_in_line()
    change_school(district, "Dev", "Lakeside")
    expect district.holders() == "Ben Cam Dev"
  })
}

test "a student who is removed and typed in again in one save stays in the results" {
  play(() => {
    (district, _) = ada_back_in_line()
    (rank, holders) = each((4, "Ben Cam dev"), (5, "Ben Cam Eli"))
    dev = Finisher { id: 9, name: "dev", school: district.school("Oak Ridge") }
    district.correct(it => {
      _ = it.finishers.remove(3)
      it.finishers.insert(rank - 1, dev)
    })

    expect district.holders() == holders
  })
}

test "a student who is back in line gets a new place, or a removed student's, in their turn" {
  play(() => {
    (district, _) = ada_back_in_line()
    if each(true, false) {
      district.correct(it => { it.limits.places = 4 })
      expect district.holders() == "Ada Ben Cam Dev"
    } else {
      remove(district, "Dev")
      expect district.holders() == "Ada Ben Cam"
    }
  })
}

// Dev has declined, and Ada, Ben and Cam have the offers.
fn ben_offered_again() -> (District, TestClient) {
  (district, lakeside, oak_ridge) = sent(without_fay)
  for answer in [Answer.decline, :rejoin] { lakeside.send(answering(district, "Ben", answer)) }
  oak_ridge.send(answering(district, "Dev", :decline))
  expect district.holders() == "Ada Ben Cam"
  (district, lakeside)
}

test "undoing a mistake gives the offer back to a student who had been put back in line" {
  play(() => {
    (district, _) = ben_offered_again()
    is_removed = each(false, true)
    if is_removed { remove(district, "Ben") } else { move_to(district, "Ben", rank: 5) }
    expect district.holders() == "Ada Cam Eli"
    if is_removed {
      enter(district, "Ben", "Lakeside", rank: 2)
    } else {
      move_to(district, "Ben", rank: 2)
    }

    expect district.holders() == "Ada Ben Cam"
  })
}

test "a student who is put back in line a second time waits for a free place again" {
  play(() => {
    (district, lakeside) = ben_offered_again()
    for answer in [Answer.decline, :rejoin] { lakeside.send(answering(district, "Ben", answer)) }
    enter(district, "Fay", "Oak Ridge", rank: 6)
    expect district.holders() == "Ada Cam Eli"
  })
}

test "a new offer at another school doesn't end a student's wait at their own" {
  play(() => {
    (district, lakeside, oak_ridge) = sent(without_fay)
    for answer in [Answer.decline, :rejoin] { lakeside.send(answering(district, "Ben", answer)) }
    change_school(district, "Ben", "Oak Ridge")
    for answer in [Answer.decline, :rejoin] { oak_ridge.send(answering(district, "Ben", answer)) }
    oak_ridge.send(answering(district, "Cam", :decline))
    expect district.holders() == "Ada Ben Dev"
    change_school(district, "Ben", "Lakeside")
    expect district.holders() == "Ada Dev Eli"
  })
}

test "a student's earlier answer guards their name after a new offer" {
  play(() => {
    (district, _) = ben_offered_again()
    move_to(district, "Ben", rank: 5)
    if each(true, false) { rename(district, "Ben", "Benn") } else { remove(district, "Ben") }
    expect rename(district, "Ada", "Ben") fails e
      and e.message.starts_with("Ben was in another row.")
  })
}

type Shuffle = swap(u8, u8) | set_limits(Few, Few) | remove_and_enter_again(u8)
type Shuffles = List<Shuffle> where it.size <= 8

test "once nobody is back in line, any corrections give a fresh start's offers" (
  shuffles: Shuffles,
) {
  set_time_limit(5m)
  play(() => {
    (district, _) = ben_offered_again()
    for number, shuffle in shuffles {
      match shuffle {
        :swap(a, b) => district.correct(it => it.finishers.swap(a % 5, b % 5))
        :set_limits(total, per_school) =>
          district.correct(it => { it.limits = Limits { places: total, per_school } })
        :remove_and_enter_again(pick) => {
          row = district.editable().setup.finishers[pick % 5]
          remove(district, row.name)
          district.correct(it => it.finishers.insert(pick % 5, Finisher { ..row, id: 10 + number }))
        }
      }

      list = district.editable().list
      expect list.entrants == places.model(list.entrants, list.limits)
    }
  })
}

// ## Students who have lost their turn

const with_westbrook: Results = without_fay + [("Gia", "Westbrook"), ("Hal", "Westbrook")]

// Ben got the place that Eli was next for, so Eli is waiting ahead of Hal's offer. The coach is
// his.
fn eli_lost_turn() -> (District, TestClient) {
  district = opened(drafted(with_westbrook, total: 5))
  (lakeside, oak_ridge) = (district.coach("Lakeside"), district.coach("Oak Ridge"))
  for answer in [Answer.decline, :rejoin] { lakeside.send(answering(district, "Ben", answer)) }
  oak_ridge.send(answering(district, "Dev", :decline))
  expect district.holders() == "Ada Ben Cam Gia Hal"
  (district, oak_ridge)
}

test "a student who had lost their turn comes back waiting for a free place" with test_tabs {
  play(() => {
    (district, _) = eli_lost_turn()
    holders = ["Ada", "Ben", "Cam", "Gia", "Hal"]
    before = holders.map(name => standing_of(district, name))
    wait(1h)
    remove(district, "Eli")
    kill()
    start([])

    tab = editor_of(district)
    tab.click("Paste results")
    tab.type("Results", as_pasted(with_westbrook))
    tab.click("Use 7 students")
    expect tab.has_text(css(".preview"), "your changes don't affect any of them")
    tab.click("Save")
    expect holders.map(name => standing_of(district, name)) == before
    expect standing_of(district, "Eli").status is :waiting

    district.coach("Westbrook").send(answering(district, "Gia", :decline))
    expect district.holders() == "Ada Ben Cam Eli Hal"
  })
}

test "a student who lost their turn competes again if they come back at a better rank" {
  play(() => {
    (district, _) = eli_lost_turn()
    remove(district, "Eli")
    (rank, holders) = each((3, "Ada Ben Eli Cam Gia"), (4, "Ada Ben Cam Eli Gia"))
    enter(district, "Eli", "Oak Ridge", rank: rank)
    expect district.holders() == holders
  })
}

test "a student who lost their turn competes again if they come back as their school's best finisher" {
  play(() => {
    (district, _) = eli_lost_turn()
    remove(district, "Eli")
    for name in ["Cam", "Dev"] { move_to(district, name, rank: 6) }
    enter(district, "Eli", "Oak Ridge", rank: 5)
    expect standing_of(district, "Eli").status is :offered
  })
}

test "any other waiting student who is entered again competes" {
  play(() => {
    (district, lakeside, _) = sent(without_fay)
    remove(district, "Dev")
    lakeside.send(answering(district, "Ben", :decline))
    expect district.holders() == "Ada Cam Eli"
    enter(district, "Dev", "Oak Ridge", rank: 4)
    expect district.holders() == "Ada Cam Dev"
  })
}

type Answers = List<(u8, Answer)> where it.size <= 6

// A school's best finisher is left alone, since without them a teammate goes up the line.
test "leaving a waiting student out, and putting them back no higher, moves no offer" (
  answers: Answers,
  lower_by: u8,
) {
  set_time_limit(5m)
  play(() => {
    district = opened(drafted(with_westbrook + [("Ivy", "Lakeside")], total: 5))
    coaches = Map.of(district.school_ids.keys(), school => (copy school, district.coach(school)))
    for (pick, answer) in [(u8(1), Answer.decline), (1, :rejoin), (3, :decline)] + answers {
      board = district.coordinator.send(Server.standings.board(district.id))
      student = board.students[pick % 8]
      coach = coaches.get(student.school) else panic("no coach")
      _ = coach.post_call(Server.answers.give(district.id, Seen.of(student.standing), answer))
    }

    holders = district.holders()
    for student in district.coordinator.send(Server.standings.board(district.id)).students {
      if student.standing.status is not :waiting or student.is_school_best { continue }
      name = student.standing.name else panic("a coordinator sees every name")
      rank = 1 + row_of(district.editable().setup.finishers, name)
      remove(district, name)
      enter(district, name, student.school, min(rank + lower_by % 3, 8), id: 100 + student.rank)
      expect district.holders() == holders
    }
  })
}

// ## What a coach is told about a student whom a correction passes

fn told(district: District, coach: TestClient, row: Size) -> Text {
  screen_of(coach, district).texts(css(".why"))[row]
}

const comes_last = "This student is waiting for a free place, and so comes last for an offer that a correction moves."

test "a coach is told that a student who is back in line comes last for an offer" with test_tabs {
  play(() => {
    (district, lakeside, oak_ridge) = sent()
    for answer in [Answer.decline, :rejoin] { lakeside.send(answering(district, "Ben", answer)) }
    move_to(district, "Eli", rank: 4)
    expect district.holders() == "Ada Cam Eli"
    if each(false, true) { oak_ridge.send(answering(district, "Eli", :accept)) }

    expect told(district, lakeside, 1)
      == "Every place is held. 1 lower finisher came first as the best from their school. {comes_last} 1 student who is further back in line holds a place. No eligible student is ahead in line."
  })
}

test "a coach is told the same of a student who lost their turn" with test_tabs {
  play(() => {
    (district, oak_ridge) = eli_lost_turn()
    enter(district, "Ivy", "Westbrook", rank: 7)
    expect district.holders() == "Ada Ben Cam Gia Ivy"
    expect told(district, oak_ridge, 2)
      == "Every place is held. 1 lower finisher came first as the best from their school. {comes_last} 1 student who is further back in line holds a place. No eligible student is ahead in line."
  })
}

test "a student who is entered again in line is said to come last only until the place is accepted"
    with test_tabs {
  play(() => {
    (district, lakeside, oak_ridge) = sent()
    for answer in [Answer.decline, :rejoin] { lakeside.send(answering(district, "Ben", answer)) }
    expect remove_ben_and_paste_again(district) == ["Ben is entered again, and is still in line."]
    expect told(district, lakeside, 1).contains(comes_last)
    oak_ridge.send(answering(district, "Dev", :accept))
    expect told(district, lakeside, 1)
      == "Every place is held. 1 lower finisher came first as the best from their school. 1 student who is further back in line has accepted a place, and keeps it. No eligible student is ahead in line."
  })
}

test "a student who has had a new offer since rejoining isn't said to come last" with test_tabs {
  play(() => {
    (district, lakeside) = ben_offered_again()
    lakeside.send(answering(district, "Ada", :accept))
    move_to(district, "Ben", rank: 1)
    district.correct(it => { it.limits.per_school = 1 })
    expect told(district, lakeside, 0)
      == "Passed over because Lakeside already holds 1 place, the most that a school may. 1 student who is further back in line has accepted a place, and keeps it. If a teammate gives up a place, this student gets it."
  })
}

// ## Renaming

test "a student who was entered again can have their own name back" {
  play(() => {
    (district, lakeside, oak_ridge) = sent(without_fay)
    left_as = each("Dev", "Deb")
    rename(district, "Dev", left_as)
    remove(district, left_as)
    enter(district, left_as, "Oak Ridge", rank: 4)
    lakeside.send(answering(district, "Ben", :decline))
    oak_ridge.send(answering(district, left_as, :accept))
    rename(district, left_as, "Devv")
    wait(24h)
    rename(district, "Devv", "Dev")
    expect standing_of(district, "Dev").status is :accepted
  })
}

test "a row can't have an old name back once a teammate has had it since" {
  play(() => {
    (district, lakeside, _) = sent(without_fay)
    district.correct(it => {
      (it.finishers[0].name, it.finishers[1].name) = ("Ben", "Ada")
    })

    lakeside.send(answering(district, "Ben", :accept))
    rename(district, "Ada", "Tmp")
    expect rename(district, "Ben", "Ada") fails e
      and e.message.starts_with("Ada was in another row.")
  })
}

test "after any corrections, a mistyped name can be put right" (turns: Turns) {
  set_time_limit(5m)
  play(() => {
    play_turns(turns + [Turn.decline(0), :decline(1)], district => {
      before = district.editable()
      district.correct(it => {
        for edit row in it.finishers { row.name = "{row.name} {row.id}" }
      })

      district.correct(it => { it.finishers = before.setup.finishers })
      expect district.editable().list == before.list
    })
  })
}
