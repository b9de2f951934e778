import csv
import test_tabs { css }
import server/scenarios { becomes_true }
import ./contest_helpers { answering, drafted, opened, screen_of }
import ./contests
import ./main { play }

with scenarios

test "a coach's screen shows a contest once its offers are sent" with test_tabs {
  play(() => {
    district = drafted()
    coach = district.coach("Lakeside").open_tab("/")
    expect coach.is_visible("No results yet")
    tab = screen_of(district.coordinator, district)
    tab.click("Send offers")
    expect tab.is_visible("Send 5 offers?")
    tab.click("Send")
    expect becomes_true(15s, () => coach.is_visible("Offers out"))
    expect coach.texts(css("figcaption span")) == ["0 accepted", "5 awaiting an answer"]
  })
}

test "offers aren't sent from a screen that's behind, twice, or to nobody" {
  play(() => {
    district = drafted()
    stale = Server.stages.send_offers(district.id, district.seen())
    district.correct(it => { it.limits.places = 6 })
    expect district.coordinator.send(stale) fails e and e.code == "changed_elsewhere"
    expect opened(opened(district)) fails e and e.message == "The offers have already been sent."
    expect opened(drafted([])) fails e and e.message == "Enter the finishing order first."
  })
}

test "only a draft can be deleted" with test_tabs {
  play(() => {
    (sent, draft) = (opened(drafted()), drafted([]))
    expect sent.coordinator.send(Server.contests.delete(sent.id, sent.seen())) fails e
      and e.message == "This contest's offers have been sent, so it can't be deleted."
    tab = screen_of(draft.coordinator, draft)
    tab.click("Delete draft")
    tab.click("Delete")
    expect tab.address() == "/" and tab.texts(css(".contest .badge")) == ["Offers out"]
  })
}

test "a coordinator finalizes the list, and downloads those who accepted" with test_tabs {
  play(() => {
    district = opened(drafted([("=Ada", "Elm"), ("Ben", "Elm"), ("Li, Cam", "Elm")], total: 3))
    coach = district.coach("Elm")
    coach.send(answering(district, "=Ada", :accept))
    coach.send(answering(district, "Ben", :decline))
    expect district.coordinator.send(Server.stages.finalize(district.id, district.seen())) fails e
      and e.message == "1 offer has no answer yet."
    coach.send(answering(district, "Li, Cam", :accept))

    tab = screen_of(district.coordinator, district)
    tab.click("Finalize")
    tab.click("Make it final")
    expect tab.is_visible("Final")
    expect tab.texts(css("figcaption span")) == ["2 accepted", "1 unfilled"]
    tab.click("Download the team")

    // The apostrophe stops a spreadsheet from running a name as a formula.
    expect csv.rows(tab.downloads()[0].text(), ',').map(cells => cells.join("|"))
      == ["Rank|Name|School", "1|'=Ada|Elm", "3|Li, Cam|Elm"]
  })
}

test "the downloaded team is marked as UTF-8" with test_tabs {
  play(() => {
    district = opened(drafted([("José Muñoz", "Elm"), ("李明", "Elm")], total: 2))
    coach = district.coach("Elm")
    for name in ["José Muñoz", "李明"] { coach.send(answering(district, name, :accept)) }
    district.coordinator.send(Server.stages.finalize(district.id, district.seen()))
    tab = screen_of(district.coordinator, district)
    tab.click("Download the team")
    expect tab.downloads()[0].body
      == "\u{feff}Rank,Name,School\r\n1,José Muñoz,Elm\r\n2,李明,Elm\r\n".bytes
  })
}

test "nobody changes a final list until it's reopened" with test_tabs {
  play(() => {
    district = opened(drafted(total: 1))
    (admin, coach) = (district.coordinator, district.coach("Lakeside"))
    coach.send(answering(district, "Ada", :accept))
    admin.send(Server.stages.finalize(district.id, district.seen()))

    tab = screen_of(coach, district)
    expect tab.texts(css(".team .badge")) == ["Accepted", "No place", "No place"]
    expect tab.count(css(".team button")) == 0
    expect coach.send(answering(district, "Ada", :decline)) fails e
      and e.message == "The list is final. A coordinator can reopen it."
    expect coach.send(Server.stages.reopen(district.id, district.seen())) fails e
      and e.kind is :forbidden
    expect district.correct(it => { it.limits.places = 2 }) fails e
      and e.message == "The list is final. Reopen it to make changes."

    screen_of(admin, district).click("Reopen")
    coach.send(answering(district, "Ada", :decline))
    expect district.holders() == "Dev"
  })
}

test "a coach can't send, finalize, reopen or delete a list" {
  play(() => {
    district = opened(drafted())
    (coach, id, seen) = (district.coach("Lakeside"), district.id, district.seen())
    for call in [
      Server.stages.send_offers(id, seen),
      Server.stages.finalize(id, seen),
      Server.stages.reopen(id, seen),
      Server.contests.delete(id, seen),
    ] {
      expect coach.send(call) fails e and e.kind is :forbidden
    }
  })
}
