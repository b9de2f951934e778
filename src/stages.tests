import test_tabs { css }
import server/scenarios { becomes_true }
import ./contests { District, drafted }
import ./main { play }

with scenarios

pub fn opened(district: District) -> District {
  district.coordinator.send(Server.stages.send_offers(district.id, district.seen()))
  district
}

test "a coach's screen shows a contest once its offers are sent" with test_tabs {
  play(() => {
    district = drafted()
    coach = district.coach("Lakeside").open_tab("/")
    expect coach.is_visible("No results yet")
    tab = district.coordinator.open_tab("/contests/{district.id}")
    tab.click("Send offers")
    expect tab.is_visible("Send 5 offers?")
    tab.click("Send")
    expect becomes_true(15s, () => coach.is_visible("Offers out"))
    expect coach.texts(css("figcaption span")) == ["0 accepted", "5 awaiting an answer"]
  })
}

test "offers aren't sent from a screen that's behind, twice, or to nobody" {
  play(() => {
    district = drafted()
    stale = Server.stages.send_offers(district.id, district.seen())
    district.correct(it => { it.limits.places = 6 })
    expect district.coordinator.send(stale) fails e and e.code == "changed_elsewhere"
    expect opened(opened(district)) fails e and e.message == "The offers have already been sent."
    expect opened(drafted([])) fails e and e.message == "Enter the finishing order first."
  })
}

test "only a draft can be deleted" with test_tabs {
  play(() => {
    (sent, draft) = (opened(drafted()), drafted([]))
    expect sent.coordinator.send(Server.contests.delete(sent.id, sent.seen())) fails e
      and e.message == "This contest's offers have been sent, so it can't be deleted."
    tab = draft.coordinator.open_tab("/contests/{draft.id}")
    tab.click("Delete draft")
    tab.click("Delete")
    expect tab.address() == "/" and tab.texts(css(".contest .badge")) == ["Offers out"]
  })
}
