// Coaches' early answers for students who are waiting: who gives and sees them, and what uses them.
import calls { Edit, ExportCall, Seen }
import tasks
import test_tabs { css }
import server/scenarios { TestClient, checkpoint, kill, set_peer, start, wait }
import ../share/setup { Finisher }
import ./answers
import ./coaches
import ./contest_helpers {
  District, answering, answering_early, as_pasted, editor_of, from_now, news, passing_on, screen_of,
  sent, standing_of, table_rows, two_schools, where_are,
}
import ./contests
import ./history
import ./main { play }
import ./people
import ./stages
import ./standings
import ./user_helpers { coach_id, coach_of }

with scenarios

// ## Giving one

test "a coach gives, changes and clears an early answer, and no offer moves" {
  play(() => {
    (district, _, oak_ridge) = sent()
    oak_ridge.send(answering_early(district, "Dev", :no))
    oak_ridge.send(answering_early(district, "Eli", :yes))
    expect where_are(district, "Dev Eli") == "waiting no, waiting yes"
    oak_ridge.send(answering_early(district, "Dev", :yes))
    oak_ridge.send(answering_early(district, "Eli", none))
    expect where_are(district, "Dev Eli") == "waiting yes, waiting"
    expect district.holders() == "Ada Ben Cam"
  })
}

test "only a waiting student's own coach can give, change or clear an early answer" {
  play(() => {
    (district, lakeside, oak_ridge) = sent()
    oak_ridge.send(answering_early(district, "Eli", :no))
    for other in [copy lakeside, copy district.coordinator] {
      for call in [answering_early(district, "Dev", :yes), answering_early(district, "Eli", none)] {
        expect other.send(call) fails e and e.kind is :forbidden
      }
    }

    expect oak_ridge.send(answering_early(district, "Cam", :yes)) fails e
      and e.message == "That can't be done now. This student holds an offer."
    expect where_are(district, "Cam Dev Eli") == "offered, waiting, waiting no"
  })
}

test "a screen that's behind can't change what a fellow coach has just said" {
  play(() => {
    (district, _, oak_ridge) = sent()
    (fellow, late) =
      (coach_of(district.school("Oak Ridge"), "bo"), answering_early(district, "Dev", :yes))
    oak_ridge.send(answering_early(district, "Dev", :no))
    expect fellow.send(late) fails e and e.code == "changed_elsewhere"
    fellow.send(answering_early(district, "Dev", :yes))
    expect where_are(district, "Dev") == "waiting yes"
  })
}

test "only coordinators are told how many waiting students have no early answer" {
  play(() => {
    (district, lakeside, oak_ridge) = sent()
    oak_ridge.send(answering_early(district, "Eli", :yes))
    lakeside.send(answering_early(district, "Fay", :yes))
    board = Server.standings.board(district.id)
    expect district.coordinator.send(board).schools.map(it => it.undecided) == [some(0), some(1)]
    shown = lakeside.send(board)
    expect shown.schools.all(it => it.undecided is none)
    expect shown.students.filter(it => it.standing.early is not none).map(it => it.rank) == [6]
  })
}

test "making a list final clears its early answers" {
  play(() => {
    (district, lakeside, oak_ridge) = sent()
    oak_ridge.send(answering_early(district, "Dev", :yes))
    for name in ["Ada", "Ben"] { lakeside.send(answering(district, name, :accept)) }
    oak_ridge.send(answering(district, "Cam", :accept))
    district.coordinator.send(Server.stages.finalize(district.id, district.seen()))
    expect oak_ridge.send(answering_early(district, "Dev", :yes)) fails e
      and e.message == "The list is final. A coordinator can reopen it."
    district.coordinator.send(Server.stages.reopen(district.id, district.seen()))
    lakeside.send(answering(district, "Ben", :decline))
    expect where_are(district, "Dev") == "offered"
  })
}

// ## Using one

test "a refusal uses two early answers, which its school couldn't see till then" with test_tabs {
  play(() => {
    (district, lakeside, oak_ridge) = sent()
    (board, page) = (Server.standings.board(district.id), Server.history.page(district.id, ""))
    before = (lakeside.send(board), lakeside.send(page))
    oak_ridge.send(answering_early(district, "Dev", :no))
    wait(24h)
    oak_ridge.send(answering_early(district, "Eli", :yes))
    expect (lakeside.send(board), lakeside.send(page)) == before

    wait(24h)
    lakeside.send(answering(district, "Ben", :decline))
    expect where_are(district, "Dev Eli Fay") == "declined, accepted, waiting"
    tab = screen_of(oak_ridge, district, "history")
    expect tab.texts(css(".history b")) == [
      "oakridge gave an early answer, which was used",
      "oakridge gave an early answer, which was used",
      "lakeside answered",
      "Admin sent the offers",
    ]

    expect tab.texts(css(".history li li"))[..7].map(it => Text(it.cut_text(", 9:").0)) == [
      "Eli (5th, Oak Ridge) was offered a place.",
      "Eli (5th, Oak Ridge) accepted.",
      "oakridge gave the early answer on Mar 2, 2027",
      "Dev (4th, Oak Ridge) was offered a place.",
      "Dev (4th, Oak Ridge) declined.",
      "oakridge gave the early answer on Mar 1, 2027",
      "A student (2nd, Lakeside) declined.",
    ]
  })
}

test "a student whose school is full is passed over, and keeps their early answer" {
  play(() => {
    (district, lakeside, oak_ridge) = sent()
    oak_ridge.send(answering_early(district, "Eli", :yes))
    lakeside.send(answering_early(district, "Fay", :yes))
    lakeside.send(answering(district, "Ben", :decline))
    expect where_are(district, "Dev Eli Fay") == "offered, waiting yes, waiting yes"
    lakeside.send(answering(district, "Ada", :decline))
    expect where_are(district, "Dev Eli Fay") == "offered, waiting yes, accepted"
    oak_ridge.send(answering(district, "Cam", :decline))
    expect where_are(district, "Dev Eli Fay") == "offered, accepted, accepted"
  })
}

test "an early answer that was cleared isn't used, and one that was used can't be changed" {
  play(() => {
    (district, lakeside, oak_ridge) = sent()
    oak_ridge.send(answering_early(district, "Dev", :no))
    (is_cleared, late_yes) = (each(true, false), answering_early(district, "Dev", :yes))
    if is_cleared { oak_ridge.send(answering_early(district, "Dev", none)) }
    lakeside.send(answering(district, "Ben", :decline))
    expect oak_ridge.send(late_yes) fails e and e.code == "changed_elsewhere"
    expect where_are(district, "Dev") == (if is_cleared { "offered" } else { "declined" })
  })
}

test "a student who is back in line needs a new early answer, which lasts through a restart" {
  play(() => {
    (district, lakeside, oak_ridge) = sent()
    oak_ridge.send(answering_early(district, "Dev", :no))
    lakeside.send(answering(district, "Ben", :decline))
    expect where_are(district, "Dev Eli") == "declined, offered"
    oak_ridge.send(answering(district, "Dev", :rejoin))
    expect where_are(district, "Dev Eli") == "waiting, offered"
    oak_ridge.send(answering_early(district, "Dev", :yes))
    expect where_are(district, "Dev Eli") == "waiting yes, offered"
    kill()
    start([])
    wait(120h)
    district.coordinator.send(passing_on(district, "Eli"))
    expect where_are(district, "Dev Eli") == "accepted, lapsed"
  })
}

test "an early answer outlasts its coach, and the next one can withdraw the student" {
  play(() => {
    (district, lakeside, oak_ridge) = sent()
    admin = district.coordinator
    oak_ridge.send(answering_early(district, "Dev", :yes))
    admin.send(Server.people.set_disabled(coach_id(admin, "oakridge"), true))
    lakeside.send(answering(district, "Ben", :accept))
    lakeside.send(answering(district, "Ben", :decline))
    expect where_are(district, "Dev") == "accepted"
    expect admin.send(Server.history.page(district.id, "")).entries[0].by == "oakridge"
    coach_of(district.school("Oak Ridge"), "bo").send(answering(district, "Dev", :decline))
    expect where_are(district, "Dev Eli") == "declined, offered"
  })
}

// ## Offers that a correction makes

test "a mistyped limit accepts nothing, and leaves an early answer as it was" {
  play(() => {
    (district, lakeside, oak_ridge) = sent()
    oak_ridge.send(answering_early(district, "Dev", :yes))
    district.correct(it => { it.limits.places = 30 })
    expect standing_of(district, "Dev").due is not none
    lakeside.send(answering(district, "Ada", :accept))
    expect oak_ridge.send(answering_early(district, "Dev", each(none, some(:no)))) fails e
      and e.message == "That can't be done now. This student holds an offer."
    expect where_are(district, "Dev") == "offered yes"
    district.correct(it => { it.limits.places = 3 })
    expect where_are(district, "Dev") == "waiting yes"
    lakeside.send(answering(district, "Ben", :decline))
    expect where_are(district, "Dev") == "accepted"
  })
}

fn applying(district: District, name: Str) -> ExportCall<()> {
  Server.answers.apply_early(district.id, Seen.of(standing_of(district, name)))
}

// Dev has an early no beside an offer, and Eli is waiting with an early yes.
fn raised_to_four() -> (District, TestClient, TestClient) {
  (district, lakeside, oak_ridge) = sent()
  oak_ridge.send(answering_early(district, "Dev", :no))
  oak_ridge.send(answering_early(district, "Eli", :yes))
  district.correct(it => { it.limits.places = 4 })
  expect where_are(district, "Dev Eli") == "offered no, waiting yes"
  (district, lakeside, oak_ridge)
}

test "an overdue offer with an early answer isn't passed on, and a coordinator applies that" {
  play(() => {
    (district, lakeside, _) = raised_to_four()
    admin = district.coordinator
    wait(119h)
    expect admin.send(applying(district, "Dev")) fails e
      and e.message == "The coach still has time to answer that offer."
    wait(1h)
    expect admin.send(passing_on(district, "Dev")) fails e
      and e.message == "This student has an early answer. Apply that instead."
    expect lakeside.send(applying(district, "Dev")) fails e and e.kind is :forbidden
    expect admin.send(applying(district, "Cam")) fails e
      and e.message == "This student has no early answer."
    expect admin.send(applying(district, "Eli")) fails e and e.message.contains("is waiting")
    admin.send(applying(district, "Dev"))
    expect where_are(district, "Dev Eli") == "declined, accepted"
    entries = admin.send(Server.history.page(district.id, "")).entries[..2]
    expect entries.map(it => "{it.by} {it.early?.by else "nobody"}")
      == ["oakridge oakridge", "Admin oakridge"]
  })
}

test "a coach's answer to an offer replaces the early one, and no other answer sets that off" {
  play(() => {
    (district, lakeside, oak_ridge) = raised_to_four()
    lakeside.send(answering(district, "Ben", :decline))
    expect where_are(district, "Dev Eli") == "offered no, waiting yes"
    oak_ridge.send(answering(district, "Dev", :accept))
    expect where_are(district, "Dev Eli") == "accepted, waiting yes"
    expect oak_ridge.send(Server.history.page(district.id, "")).entries[0].early is none
  })
}

// ## Correcting a student who has one

test "an early answer stays with its student, until they change schools" {
  play(() => {
    (district, lakeside, oak_ridge) = sent()
    oak_ridge.send(answering_early(district, "Dev", :yes))
    oak_ridge.send(answering_early(district, "Eli", :no))
    expect district.correct(it => {
      (it.finishers[3].name, it.finishers[4].name) = ("Eli", "Dev")
    }) fails e and e.message.starts_with("Eli was in another row.")

    district.correct(it => it.finishers.swap(3, 4))
    expect where_are(district, "Dev Eli") == "waiting yes, waiting no"
    for school in ["Lakeside", "Oak Ridge"] {
      district.correct(it => { it.finishers[4].school = district.school(school) })
      expect where_are(district, "Dev") == "waiting"
    }

    lakeside.send(answering(district, "Ben", :decline))
    expect where_are(district, "Dev Eli") == "offered, declined"
  })
}

test "an early answer guards a name through several saves, but only while it stands" {
  play(() => {
    (district, _, oak_ridge) = sent()
    oak_ridge.send(answering_early(district, "Dev", :yes))
    expect district.correct(it => { it.finishers[3].id = 9 }) fails e
      and e.message.starts_with("Dev was in another row. Move that row")
    district.correct(it => {
      (it.finishers[3].name, it.finishers[4].name) = ("One", "Two")
    })

    (at, name) = each((3, "Eli"), (4, "Dev"))
    expect district.correct(it => { it.finishers[at].name = name }) fails e
      and e.message.starts_with("{name} was in another row.")
    oak_ridge.send(answering_early(district, "One", none))
    district.correct(it => { it.finishers[at].name = name })
  })
}

test "an early answer doesn't come back with a student who was removed" {
  play(() => {
    (district, _, oak_ridge) = sent()
    oak_ridge.send(answering_early(district, "Dev", :yes))
    district.correct(it => { _ = it.finishers.remove(3) })
    dev = Finisher { id: each(4, 9), name: "Dev", school: district.school("Oak Ridge") }
    district.correct(it => it.finishers.insert(3, dev))
    expect where_are(district, "Dev") == "waiting"
  })
}

test "a paste keeps early answers, and the editor says which one it drops" with test_tabs {
  play(() => {
    (district, _, oak_ridge) = sent()
    oak_ridge.send(answering_early(district, "Dev", :yes))
    oak_ridge.send(answering_early(district, "Eli", :no))
    pasted = as_pasted(two_schools)
    tab = editor_of(district)
    tab.click("Paste results")
    tab.type("Results", pasted.replace("Eli, Oak Ridge", "Eli, Lakeside").replace("Dev", "DEV"))
    tab.click("Use 6 students")
    expect tab.texts(css(".preview li")) == [
      "Eli's early answer is dropped, and won't come back.",
      "Dev is renamed DEV, and counts as the same student.",
    ]

    tab.click("Save")
    expect tab.address() == "/contests/{district.id}"
    expect where_are(district, "DEV Eli") == "waiting yes, waiting"
  })
}

test "an editor that's behind can't drop an early answer that it hasn't shown" {
  play(() => {
    (district, _, oak_ridge) = sent()
    shown = district.editable()
    oak_ridge.send(answering_early(district, "Dev", :yes))
    (seen, seen_early) = (Seen.of(shown.list), Seen.of(shown.past.early_ids))
    var without_dev = copy shown.setup, without_eli = copy shown.setup
    _ = (without_dev.finishers.remove(3), without_eli.finishers.remove(4))
    saves = [without_dev, without_eli].map(wanted => {
      Server.contests.save(district.id, seen, Edit.of(shown.setup, wanted), seen_early)
    })

    expect district.coordinator.send(saves[0]) fails e
      and e.message.starts_with("This drops an early answer that has just been given.")
    _ = district.coordinator.send(saves[1])
    expect where_are(district, "Dev") == "waiting yes"
  })
}

// ## Between people

test "an early answer is changed as a place reaches it, and the one that's saved is used" {
  play(() => {
    simulate(only: [], () => {
      (district, lakeside, oak_ridge) = sent()
      oak_ridge.send(answering_early(district, "Dev", :no))
      coaches = [oak_ridge, lakeside]
      given = [answering_early(district, "Dev", :yes), answering(district, "Ben", :decline)]
      is_saved = tasks.map_index(2, i => coaches[i].post_call(given[i]).status() == 200)
      expect is_saved[1]
      expect where_are(district, "Dev Eli")
        == (if is_saved[0] { "accepted, waiting" } else { "declined, offered" })
    })
  })
}

test "early answers are used once, even if the server crashes or its disk fails" {
  play(() => {
    (district, lakeside, oak_ridge) = sent()
    oak_ridge.send(answering_early(district, "Dev", :no))
    oak_ridge.send(answering_early(district, "Eli", :yes))
    coach = lakeside.with_header("idempotency-key", "first-answer")
    declining = answering(district, "Ben", :decline)
    _ = simulate(() => coach.post_call(declining))
    coach.send(declining)
    expect where_are(district, "Dev Eli Fay") == "declined, accepted, waiting"
    expect district.coordinator.send(Server.history.page(district.id, "")).entries.size == 4
  })
}

// ## Email

fn used(counts: Str) -> List<Text> { ["Early answers from Oak Ridge have been used: {counts}."] }

test "a school's coach gets one mail when another's answer uses its early ones, with no name" {
  play(() => {
    (district, lakeside, oak_ridge) = sent()
    since = from_now()
    oak_ridge.send(answering_early(district, "Dev", :no))
    is_eli_going = each(true, false)
    if is_eli_going { oak_ridge.send(answering_early(district, "Eli", :yes)) }
    lakeside.send(answering(district, "Ben", :decline))
    counts = if is_eli_going {
      "1 place accepted and 1 declined"
    } else {
      "0 places accepted and 1 declined"
    }

    expect news("oakridge", since) == used(counts) and news("lakeside", since).is_empty()
    body = since.outgoing_calls("MAIL oakridge@example.com")[0].body
    expect body.contains(if is_eli_going { "has 1 offer" } else { "has 2 offers" })
    expect two_schools.all(((name, _)) => not body.contains(name))
  })
}

test "a coach hears of an early answer that's applied, and not of one that they replace" {
  play(() => {
    (district, _, oak_ridge) = raised_to_four()
    _ = coach_of(district.school("Oak Ridge"), "bo")
    wait(120h)
    since = checkpoint()
    if each(true, false) {
      district.coordinator.send(applying(district, "Dev"))
      expect news("oakridge", since) == used("1 place accepted and 1 declined")
    } else {
      oak_ridge.send(answering(district, "Dev", :decline))
      expect news("oakridge", since).is_empty()
      expect news("bo", since) == used("1 place accepted and 0 declined")
    }
  })
}

test "a coach hears when a correction drops an early answer, or renames its student" {
  play(() => {
    (district, _, oak_ridge) = sent()
    for name in ["Dev", "Eli"] { oak_ridge.send(answering_early(district, name, :yes)) }
    reordering = from_now()
    district.correct(it => {
      it.finishers.swap(3, 4)
      it.finishers[5].name = "Faye"
    })

    expect news("oakridge", reordering).is_empty()

    renaming = checkpoint()
    district.correct(it => { it.finishers[4].name = "Devv" })
    expect news("oakridge", renaming) == [
      "A coordinator has changed the name of 1 student with an early answer from Oak Ridge. Please check it in the contest's history.",
    ]

    dropping = checkpoint()
    if each(true, false) {
      district.correct(it => { it.finishers[4].school = district.school("Lakeside") })
    } else {
      district.correct(it => { _ = it.finishers.remove(4) })
    }

    expect news("oakridge", dropping) == [
      "A correction has dropped 1 early answer from Oak Ridge, by removing a student or moving them to another school.",
    ]

    expect not dropping.outgoing_calls("MAIL oakridge@example.com")[0].body.contains("name")
    expect news("lakeside", reordering).is_empty()
  })
}

test "a mail that's held up tells a coach who has changed schools nothing of early answers" {
  play(() => {
    (district, _, oak_ridge) = sent()
    admin = district.coordinator
    oak_ridge.send(answering_early(district, "Dev", :yes))
    since = from_now()
    set_peer("smtp", :down)
    district.correct(it => { _ = it.finishers.remove(3) })
    was = Seen<Text?>.of(district.school("Oak Ridge"))
    admin.send(Server.coaches.move(coach_id(admin, "oakridge"), was, district.school("Lakeside")))
    set_peer("smtp", :ok)
    wait(5m)
    expect news("oakridge", since) == ["Lakeside has 2 offers of a place at regionals to answer."]
  })
}

// ## The screens

test "a coach's buttons give, change and clear an early answer, which a coordinator sees"
    with test_tabs {
  play(() => {
    (district, lakeside, oak_ridge) = sent()
    tab = screen_of(oak_ridge, district)
    expect tab.texts(css(".early small"))
      == List.filled(2, Text("A yes takes the place without asking you again."))
    tab.click("Yes, if offered: Dev")
    tab.click("No, can't go: Dev")
    tab.click("Yes, if offered: Eli")
    expect tab.texts(css(".early [aria-pressed=true]")) == ["No, can't go", "Yes, if offered"]
    tab.click("Clear the early answer for Dev")
    expect where_are(district, "Dev Eli") == "waiting, waiting yes"

    lakeside.send(answering_early(district, "Fay", :no))
    office = screen_of(district.coordinator, district)
    expect office.texts(css(".early-note"))
      == ["Early answer: Yes, if offered", "Early answer: No, can't go"]
    office.click(css("[role=tab]", text: "Schools"))
    expect office.texts(css("thead th")).last() == "Waiting with no early answer"
    expect table_rows(office) == ["Lakeside | 3 | 0 | 2 | 0 | 0", "Oak Ridge | 3 | 0 | 1 | 1 | 1"]

    rival = screen_of(lakeside, district)
    expect rival.texts(css(".early-note")) == ["Early answer: No, can't go"]
    rival.click(css("[role=tab]", text: "Schools"))
    expect table_rows(rival) == ["Lakeside | 3 | 0 | 2 | 0", "Oak Ridge | 3 | 0 | 1 | 1"]
    rival.click(css("[role=tab]", text: "How it works"))
    expect rival.has_text(css(".rules"), "A coach can answer early for a student who is waiting.")
  })
}

test "both screens show an unused early answer, and a coordinator applies it" with test_tabs {
  play(() => {
    (district, _, oak_ridge) = raised_to_four()
    wait(120h)
    (office, tab) = (
      screen_of(district.coordinator, district, "history"),
      screen_of(oak_ridge, district, "history"),
    )
    expect tab.texts(css(".unused")) == [
      "Your early answer, “No, can't go”, hasn't been used, since a correction made this offer.",
    ]

    expect tab.texts(css(".due"))[1].ends_with("until a coordinator applies your early answer.")
    expect tab.is_visible("Accept for Dev") and not tab.is_visible("Yes, if offered: Dev")
    expect office.texts(css(".unused")) == ["Their early answer is “No, can't go”."]
    expect not office.is_visible("Pass on the place held for Dev")
    office.click("Apply the early answer for Dev")
    office.click("Apply it")
    expect where_are(district, "Dev Eli") == "declined, accepted"
    expect office.texts(css(".history b"))[1] == "Admin applied an early answer to an overdue offer"
    expect office.texts(css(".history li li"))[3] == "Dev (4th, Oak Ridge) declined."
    expect office.texts(css(".history li li"))[4]
      .starts_with("oakridge gave the early answer on Mar 1")
  })
}
