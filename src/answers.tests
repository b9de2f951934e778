import calls { ExportCall }
import test_tabs { css }
import server/scenarios { becomes_true }
import ./account { joined }
import ./coaches { coach_id }
import ./contests { District, drafted }
import ./main { play }
import ./stages { opened }

with scenarios

pub fn standing_of(district: District, name: Str) -> Standing {
  board = district.coordinator.send(Server.standings.board(district.id))
  copy (board.students.first_where(it => it.standing.name == name)
    else panic("no student")).standing
}

// The call that a screen which is up to date would make.
pub fn answering(district: District, name: Str, answer: Answer) -> ExportCall<()> {
  Server.answers.give(district.id, Seen.of(standing_of(district, name)), answer)
}

test "a coach accepts, declines and withdraws, and the places move down" with test_tabs {
  play(() => {
    district = opened(drafted())
    tab = district.coach("Lakeside").open_tab("/")
    expect tab.is_visible("2 offers need your answer")
    tab.click("Grade 8")
    tab.click("Accept for Ada")
    tab.click("Decline for Ben")
    tab.click("Give it up")
    expect tab.texts(css(".team h3")) == ["Ada", "Ben", "Cam"]
    expect tab.texts(css(".team .badge")) == ["Accepted", "Declined", "Offered"]
    expect tab.texts(css("figcaption span")) == ["1 accepted", "4 awaiting an answer"]

    tab.click("Withdraw Ada")
    tab.click("Give it up")
    expect district.holders() == "Cam Dev Eli Gia Hal"
    tab.click("Put Ada back in line")
    expect tab.texts(css(".team .badge")) == ["Waiting", "Declined", "Offered"]
    tab.visit("/")
    expect tab.is_visible("1 offer needs your answer")
  })
}

test "another coach's screen shows the offer that a refusal frees" with test_tabs {
  play(() => {
    district = opened(drafted())
    lakeside = district.coach("Lakeside")
    lakeside.send(answering(district, "Ben", :decline))
    tab = district.coach("Westbrook").open_tab("/contests/{district.id}")
    expect not tab.is_visible("Accept for Hal")
    lakeside.send(answering(district, "Cam", :decline))
    expect becomes_true(15s, () => tab.is_visible("Accept for Hal"))
  })
}

test "nobody answers for a student but their own coach" {
  play(() => {
    district = opened(drafted())
    (rival, stranger) = (district.coach("Oak Ridge"), joined("mal"))
    for answer in Answer.all {
      call = answering(district, "Ada", answer)
      expect stranger.send(call) fails e and e.kind is :not_found
      for other in [copy rival, copy district.coordinator] {
        expect other.send(call) fails e
          and e.message == "Only a coach of this student's school can answer for them."
      }
    }
  })
}

test "a coach who has been moved answers for their new school, and not their old one" {
  play(() => {
    district = opened(drafted())
    (admin, coach) = (district.coordinator, district.coach("Lakeside"))
    was = Seen<Text?>.of(district.school("Lakeside"))
    admin.send(Server.coaches.move(coach_id(admin, "lakeside"), was, district.school("Westbrook")))
    expect coach.send(answering(district, "Ada", :accept)) fails e and e.kind is :forbidden
    coach.send(answering(district, "Gia", :accept))
  })
}

test "a coach can't accept for a student who holds no offer" {
  play(() => {
    district = opened(drafted())
    expect district.coach("Lakeside").send(answering(district, "Cam", :accept)) fails e
      and e.message == "That can't be done now. This student is waiting, and doesn't hold an offer."
  })
}

test "a screen that's behind can't give up a place that has been accepted since" {
  play(() => {
    district = opened(drafted())
    (coach, late_refusal) = (district.coach("Lakeside"), answering(district, "Ada", :decline))
    coach.send(answering(district, "Ada", :accept))
    expect coach.send(late_refusal) fails e
      and e.message == "That has just changed. This student has accepted a place."
  })
}

test "a coordinator's correction can't take away an accepted place" {
  play(() => {
    district = opened(drafted())
    coach = district.coach("Lakeside")
    for name in ["Ada", "Ben"] { coach.send(answering(district, name, :accept)) }
    expect district.correct(it => { _ = it.finishers.remove(0) }) fails e
      and e.message.starts_with("Ada has accepted a place, so can't be removed")
    expect district.correct(it => { it.limits.places = 1 }) fails e
      and e.message == "2 places have been accepted, so there can't be fewer."
    expect district.correct(it => { it.limits.per_school = 1 }) fails e
      and e.message == "Lakeside has accepted 2 places, so the limit for a school can't be lower."
    district.correct(it => it.finishers.reverse())
    expect district.holders() == "Hal Gia Fay Ben Ada"
  })
}
