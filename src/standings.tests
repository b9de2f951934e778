import test_tabs { css }
import server/scenarios { anonymous }
import ./contest_helpers { answering, drafted, opened, screen_of, table_rows }
import ./main { play }
import ./user_helpers { coach_of, joined }

with scenarios

test "a coordinator previews who would be offered a place" with test_tabs {
  play(() => {
    tab = drafted().coordinator.open_tab("/")
    tab.click("Grade 8")
    expect tab.is_visible("5 places at regionals, and at most 2 from one school")
    expect tab.has_text(css("main"), "Nobody can answer for Lakeside, Oak Ridge, and Westbrook.")
    expect table_rows(tab) == [
      "1 | Ada | Lakeside | To be offered | School's best finisher",
      "2 | Ben | Lakeside | To be offered | By rank",
      "3 | Cam | Lakeside | Waiting | School at its limit",
      "4 | Dev | Oak Ridge | To be offered | School's best finisher",
      "5 | Eli | Oak Ridge | To be offered | By rank",
      "6 | Fay | Oak Ridge | Waiting | No places left, and school at its limit",
      "7 | Gia | Westbrook | To be offered | School's best finisher",
      "8 | Hal | Westbrook | Waiting | No places left",
    ]

    tab.click(css("[role=tab]", text: "Schools"))
    expect table_rows(tab)
      == ["Lakeside | 3 | 0 | 2 | 0", "Oak Ridge | 3 | 0 | 2 | 0", "Westbrook | 2 | 0 | 1 | 1"]
  })
}

test "a coach sees the whole list, with only their own students' names" {
  play(() => {
    district = opened(drafted())
    board = district.coach("Oak Ridge").send(Server.standings.board(district.id))
    expect board.students.map(it => it.standing.name else "?").join(" ") == "? ? ? Dev Eli Fay ? ?"
    expect board.students.filter(it => it.is_mine).map(it => it.rank) == [4, 5, 6]
  })
}

test "a coach can't see a draft" {
  play(() => {
    district = drafted()
    coach = coach_of(district.school("Lakeside"), "ann")
    expect coach.send(Server.standings.overview()).is_empty()
    expect coach.send(Server.standings.board(district.id)) fails e and e.kind is :not_found
  })
}

test "a visitor, or someone with no school, can't see a contest" {
  play(() => {
    (district, stranger) = (opened(drafted()), joined("mal"))
    expect stranger.send(Server.standings.overview()).is_empty()
    expect stranger.send(Server.standings.board(district.id)) fails e and e.kind is :not_found
    expect anonymous().send(Server.standings.board(district.id)) fails e and e.kind is :signed_out
  })
}

test "each coach is told why their students qualified or were passed over" with test_tabs {
  play(() => {
    district = opened(drafted())
    expect screen_of(district.coach("Lakeside"), district).texts(css(".why")) == [
      "Qualified as the best finisher from Lakeside.",
      "Qualified by rank.",
      "Passed over because Lakeside already holds 2 places, the most that a school may. If a teammate gives up a place, this student gets it.",
    ]

    expect screen_of(district.coach("Oak Ridge"), district).texts(css(".why"))[2]
      == "Every place is held, and Oak Ridge has 2 places, the most that a school may. 1 lower finisher came first as the best from their school. If a teammate gives up a place, this student gets it."
    expect screen_of(district.coach("Westbrook"), district).texts(css(".why"))[1]
      == "Every place is held. No eligible student is ahead in line."
  })
}

test "a coordinator's figures follow the answers" with test_tabs {
  play(() => {
    district = opened(drafted())
    (lakeside, oak_ridge) = (district.coach("Lakeside"), district.coach("Oak Ridge"))
    for name in ["Ada", "Ben"] { lakeside.send(answering(district, name, :accept)) }
    for name in ["Dev", "Eli"] { oak_ridge.send(answering(district, name, :decline)) }

    tab = screen_of(district.coordinator, district)
    expect tab.count(css(".seat.accepted")) == 2 and tab.count(css(".seat.offered")) == 3
    expect tab.texts(css("p.alert")) == ["Nobody can answer for Westbrook. Add a coach."]
    expect not tab.is_visible("Finalize") and not tab.is_visible("Your students")
    expect tab.texts(css("tbody .badge")).join(" ")
      == "Accepted Accepted Waiting Declined Declined Offered Offered Offered"

    tab.click(css("[role=tab]", text: "Schools"))
    expect table_rows(tab) == [
      "Lakeside | 3 | 2 | 0 | 0 | 1",
      "Oak Ridge | 3 | 0 | 1 | 1 | 0",
      "Westbrook | 2 | 0 | 2 | 0 | 0",
    ]
  })
}

test "a coach's screen has their students' ranks, and none of a coordinator's buttons"
    with test_tabs {
  play(() => {
    district = opened(drafted())
    tab = screen_of(district.coach("Westbrook"), district)
    expect tab.texts(css(".team .finish")) == ["7th", "8th"]
    expect table_rows(tab)[5..7] == [
      "6 | Hidden | Oak Ridge | Waiting | No places left, and school at its limit",
      "7 | Gia | Westbrook | Offered | School's best finisher",
    ]

    expect not tab.is_visible("Edit")
    tab.visit("/contests/{district.id}/edit")
    expect not tab.is_visible("Save")
  })
}
