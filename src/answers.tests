import calls { Edit }
import tasks
import test_tabs { css }
import server/scenarios { becomes_true, kill, start, wait }
import ../share/setup { Finisher }
import ./coaches
import ./contest_helpers {
  answering, answering_early, drafted, opened, passing_on, screen_of, sent, standing_of,
  three_schools,
}
import ./contests
import ./history
import ./main { play }
import ./stages
import ./user_helpers { coach_id, coach_of, joined }

with scenarios

test "a coach accepts, declines and withdraws, and the places move down" with test_tabs {
  play(() => {
    district = opened(drafted())
    tab = district.coach("Lakeside").open_tab("/")
    expect tab.is_visible("2 offers need your answer")
    tab.click("Grade 8")
    tab.click("Accept for Ada")
    tab.click("Decline for Ben")
    tab.click("Give it up")
    expect tab.texts(css(".team h3")) == ["Ada", "Ben", "Cam"]
    expect tab.texts(css(".team .badge")) == ["Accepted", "Declined", "Offered"]
    expect tab.texts(css("figcaption span")) == ["1 accepted", "4 awaiting an answer"]

    tab.click("Withdraw Ada")
    tab.click("Give it up")
    expect district.holders() == "Cam Dev Eli Gia Hal"
    tab.click("Put Ada back in line")
    expect tab.texts(css(".team .badge")) == ["Waiting", "Declined", "Offered"]
    tab.visit("/")
    expect tab.is_visible("1 offer needs your answer")
  })
}

test "another coach's screen shows the offer that a refusal frees" with test_tabs {
  play(() => {
    district = opened(drafted())
    lakeside = district.coach("Lakeside")
    lakeside.send(answering(district, "Ben", :decline))
    tab = screen_of(district.coach("Westbrook"), district)
    expect not tab.is_visible("Accept for Hal")
    lakeside.send(answering(district, "Cam", :decline))
    expect becomes_true(15s, () => tab.is_visible("Accept for Hal"))
  })
}

test "nobody answers for a student but their own coach" {
  play(() => {
    district = opened(drafted())
    (rival, stranger) = (district.coach("Oak Ridge"), joined("mal"))
    for answer in Answer.all {
      call = answering(district, "Ada", answer)
      expect stranger.send(call) fails e and e.kind is :not_found
      for other in [copy rival, copy district.coordinator] {
        expect other.send(call) fails e
          and e.message == "Only a coach of this student's school can answer for them."
      }
    }
  })
}

test "a coach who has been moved answers for their new school, and not their old one" {
  play(() => {
    district = opened(drafted())
    (admin, coach) = (district.coordinator, district.coach("Lakeside"))
    was = Seen<Text?>.of(district.school("Lakeside"))
    admin.send(Server.coaches.move(coach_id(admin, "lakeside"), was, district.school("Westbrook")))
    expect coach.send(answering(district, "Ada", :accept)) fails e and e.kind is :forbidden
    coach.send(answering(district, "Gia", :accept))
  })
}

test "a coach can't accept for a student who holds no offer" {
  play(() => {
    district = opened(drafted())
    expect district.coach("Lakeside").send(answering(district, "Cam", :accept)) fails e
      and e.message == "That can't be done now. This student is waiting, and doesn't hold an offer."
  })
}

test "a screen that's behind can't give up a place that has been accepted since" {
  play(() => {
    district = opened(drafted())
    (coach, late_refusal) = (district.coach("Lakeside"), answering(district, "Ada", :decline))
    coach.send(answering(district, "Ada", :accept))
    expect coach.send(late_refusal) fails e
      and e.message == "That has just changed. This student has accepted a place."
  })
}

test "a missing student is refused first, then another school's coach, and then a final list" {
  play(() => {
    (district, lakeside, oak_ridge) = sent()
    declining = answering(district, "Ada", :decline)
    early_yes = answering_early(district, "Fay", :yes)
    for name in ["Ada", "Ben"] { lakeside.send(answering(district, name, :accept)) }
    oak_ridge.send(answering(district, "Cam", :accept))
    district.correct(it => { _ = it.finishers.remove(5) })
    district.coordinator.send(Server.stages.finalize(district.id, district.seen()))

    expect oak_ridge.send(declining) fails e
      and e.message == "Only a coach of this student's school can answer for them."
    expect lakeside.send(declining) fails e
      and e.message == "The list is final. A coordinator can reopen it."
    for coach in [lakeside, oak_ridge] {
      expect coach.send(early_yes) fails e
        and e.message == "That student is no longer in the results."
    }
  })
}

test "a coordinator's correction can't take away an accepted place" {
  play(() => {
    district = opened(drafted())
    coach = district.coach("Lakeside")
    for name in ["Ada", "Ben"] { coach.send(answering(district, name, :accept)) }
    expect district.correct(it => { _ = it.finishers.remove(0) }) fails e
      and e.message.starts_with("Ada has accepted a place, so can't be removed")
    expect district.correct(it => { it.limits.places = 1 }) fails e
      and e.message == "2 places have been accepted, so there can't be fewer."
    expect district.correct(it => { it.limits.per_school = 1 }) fails e
      and e.message == "Lakeside has accepted 2 places, so the limit for a school can't be lower."
    district.correct(it => it.finishers.reverse())
    expect district.holders() == "Hal Gia Fay Ben Ada"
  })
}

test "a refusal stands through a correction, even if the student is taken out for a while" {
  play(() => {
    district = opened(drafted())
    district.coach("Lakeside").send(answering(district, "Ada", :decline))
    district.correct(it => it.finishers.swap(0, 1))
    expect standing_of(district, "Ada").status is :declined

    ada = district.editable().setup.finishers[1]
    expect district.correct(it => { it.finishers[1].id = 9 }) fails e
      and e.message.starts_with("Ada was in another row.")
    district.correct(it => { _ = it.finishers.remove(1) })
    district.correct(it => it.finishers.push(Finisher { ..ada, id: 9 }))
    expect standing_of(district, "Ada").status is :declined
  })
}

test "a correction doesn't give a teammate's offer to a student who was put back in line" {
  play(() => {
    district = opened(drafted(three_schools[..5], total: 3))
    coach = district.coach("Lakeside")
    for answer in [Answer.decline, :rejoin] { coach.send(answering(district, "Ben", answer)) }
    fay = Finisher { id: 6, name: "Fay", school: district.school("Oak Ridge") }
    district.correct(it => it.finishers.push(fay))
    expect district.holders() == "Ada Cam Dev"
    coach.send(answering(district, "Ada", :decline))
    expect district.holders() == "Ben Cam Dev"
  })
}

// ## Offers that aren't answered

test "only a coordinator can pass on an offer, and only once it's overdue" {
  play(() => {
    district = opened(drafted())
    (admin, coach) = (district.coordinator, district.coach("Lakeside"))
    coach.send(answering(district, "Ada", :accept))
    wait(119h)
    expect admin.send(passing_on(district, "Ben")) fails e
      and e.message == "The coach still has time to answer that offer."
    wait(1h)
    expect coach.send(passing_on(district, "Dev")) fails e and e.kind is :forbidden
    expect admin.send(passing_on(district, "Ada")) fails e
      and e.message == "That can't be done now. This student has accepted a place."
    admin.send(passing_on(district, "Ben"))
    expect district.holders() == "Ada Cam Dev Eli Gia"

    // Cam's five days have only just begun.
    expect admin.send(passing_on(district, "Cam")) fails e and e.message.contains("still has time")
  })
}

test "a late answer counts, and stops a coordinator who was about to pass the offer on" {
  play(() => {
    district = opened(drafted())
    coach = district.coach("Lakeside")
    wait(200h)
    passing = passing_on(district, "Ada")
    coach.send(answering(district, "Ada", :accept))
    expect district.coordinator.send(passing) fails e
      and e.message == "That has just changed. This student has accepted a place."
  })
}

test "a correction doesn't restart the clock on an offer that stands" {
  play(() => {
    district = opened(drafted())
    due = standing_of(district, "Ada").due
    wait(24h)
    district.correct(it => { it.limits.places = 4 })
    expect due is not none and standing_of(district, "Ada").due == due
    expect standing_of(district, "Eli").due is none
  })
}

test "a change to the days to answer affects only later offers" {
  play(() => {
    (district, lakeside, _) = sent()
    deadlines = ["Ada", "Cam"].map(name => standing_of(district, name).due)
    district.correct(it => { it.details.days_to_answer = 2 })
    wait(1h)
    lakeside.send(answering(district, "Ben", :decline))
    expect ["Ada", "Cam"].map(name => standing_of(district, name).due) == deadlines
    offered_at = district.coordinator.send(Server.history.page(district.id, "")).entries[0].at
    expect standing_of(district, "Dev").due == offered_at + 48h
  })
}

test "both screens show that an offer is overdue, and a coordinator passes it on" with test_tabs {
  play(() => {
    draft = drafted(total: 1)
    draft.correct(it => { it.details.days_to_answer = 1 })
    district = opened(draft)
    coach = district.coach("Lakeside")
    wait(23h + 55m)
    (office, tab) =
      (screen_of(district.coordinator, district, "rules"), screen_of(coach, district, "rules"))
    expect tab.has_text(css(".due"), "Please answer by Mar 2, 2027, 9:0")
    expect not office.is_visible("Overdue offers")

    wait(6m)
    expect tab.has_text(css(".due"), "You can still give it")
    expect office.texts(css(".overdue h3")) == ["Ada, Lakeside"]
    office.click("Pass on the place held for Ada")
    office.click("Pass it on")
    expect district.holders() == "Dev" and not office.is_visible("Overdue offers")
    expect becomes_true(15s, () => tab.is_visible("Put Ada back in line"))
  })
}

// ## Between people

test "three coaches answer at once, and the list is the same whoever is first" {
  play(() => {
    simulate(only: [], () => {
      district = opened(drafted())
      coaches = ["Lakeside", "Oak Ridge", "Westbrook"].map(school => district.coach(school))
      given = [
        answering(district, "Ada", :decline),
        answering(district, "Dev", :accept),
        answering(district, "Gia", :decline),
      ]

      replies = tasks.map_index(3, i => coaches[i].post_call(given[i]))
      expect replies.all(reply => reply.status() == 200)
      expect district.holders() == "Ben Cam Dev Eli Hal"
    })
  })
}

test "two coaches of one school answer differently at once, and just one of them counts" {
  play(() => {
    simulate(only: [], () => {
      district = opened(drafted())
      coaches = ["ann", "bo"].map(name => coach_of(district.school("Lakeside"), name))
      given = [answering(district, "Ada", :accept), answering(district, "Ada", :decline)]
      is_saved = tasks.map_index(2, i => coaches[i].post_call(given[i]).status() == 200)
      expect is_saved[0] != is_saved[1]
      expect district.holders()
        == (if is_saved[0] { "Ada Ben Dev Eli Gia" } else { "Ben Cam Dev Eli Gia" })
    })
  })
}

test "a coach accepts as a coordinator cuts that place, and just one of them counts" {
  play(() => {
    simulate(only: [], () => {
      district = opened(drafted())
      (coach, accepting) = (district.coach("Oak Ridge"), answering(district, "Eli", :accept))
      shown = district.editable()
      var wanted = copy shown.setup
      wanted.limits.places = 4
      cutting = Server.contests.save(district.id, Seen.of(shown.list), Edit.of(shown.setup, wanted))
      is_saved = tasks.map_index(2, i => {
        reply = if i == 0 {
          coach.post_call(accepting)
        } else {
          district.coordinator.post_call(cutting)
        }

        reply.status() == 200
      })

      expect is_saved[0] != is_saved[1]
      expect district.holders()
        == (if is_saved[0] { "Ada Ben Dev Eli Gia" } else { "Ada Ben Dev Gia" })
    })
  })
}

test "a coach whose offer has just been corrected away is told so" with test_tabs {
  play(() => {
    district = opened(drafted())
    tab = screen_of(district.coach("Oak Ridge"), district, "rules")
    tab.set_network(:late_request(2s))
    tab.click("Accept for Eli")
    district.correct(it => { it.limits.places = 4 })
    told = "That has just changed. This student is waiting, and doesn't hold an offer."
    expect becomes_true(15s, () => tab.has_text(css("body"), told))
    expect district.holders() == "Ada Ben Dev Gia"
  })
}

test "a refusal frees one place, whatever the network does" with test_tabs {
  play(() => {
    district = opened(drafted())
    tab = screen_of(district.coach("Lakeside"), district, "rules")
    tab.click("Decline for Ada")
    tab.set_network(each(:lost_request(1), :lost_reply(1), :repeat(5s)))
    tab.click("Give it up")
    wait(45s)
    expect tab.texts(css(".team .badge")) == ["Declined", "Offered", "Offered"]
    expect not tab.has_text(css("body"), "has just changed")
    expect district.coordinator.send(Server.history.page(district.id, "")).entries.size == 2
  })
}

test "an answer is saved once, even if the server crashes or its disk fails" {
  play(() => {
    district = opened(drafted())
    coach = district.coach("Lakeside").with_header("idempotency-key", "first-answer")
    declining = answering(district, "Ada", :decline)
    _ = simulate(() => coach.post_call(declining))
    coach.send(declining)
    expect district.holders() == "Ben Cam Dev Eli Gia"
    expect district.coordinator.send(Server.history.page(district.id, "")).entries.size == 2
  })
}

test "a restart loses no answer or deadline" {
  play(() => {
    district = opened(drafted())
    district.coach("Lakeside").send(answering(district, "Ada", :accept))
    before = district.coordinator.send(Server.standings.board(district.id))
    kill()
    start([])
    expect district.coordinator.send(Server.standings.board(district.id)) == before
  })
}
