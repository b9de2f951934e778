// What a confirmation says of where a place will go, and that it then goes there.
import calls { Seen }
import test_server
import test_tabs { BrowserTab, css }
import server/scenarios { becomes_true, wait }
import ./answers { Answer }
import ./coaches
import ./contest_helpers { answering, answering_early, from_now, news, screen_of, sent, where_are }
import ./history
import ./main { play }
import ./stages
import ./standings
import ./user_helpers { coach_id, coach_of }

with scenarios

// Presses the button, and reads the confirmation that it opens.
fn told(tab: BrowserTab, button: Str) -> Text {
  tab.click(button)
  tab.texts(css("dialog p")).join("")
}

const for_good = "It can't be taken back from them."
const if_filled = "If another student gets it later, it can't be taken back from them."
const warning = "This is Oak Ridge's only place, and it isn't reserved for the school."

// ## A coach's confirmation

test "another school's student isn't named, and cancelling changes nothing" with test_tabs {
  play(() => {
    (district, lakeside, _) = sent()
    (board, page) = (Server.standings.board(district.id), Server.history.page(district.id, ""))
    admin = district.coordinator
    since = from_now()
    before = (admin.send(board), admin.send(page))
    tab = screen_of(lakeside, district)
    said: Text = "It will be offered to a student (4th, Oak Ridge). {for_good}"
    expect told(tab, "Decline for Ben") == said
    tab.click("Cancel")
    expect news("lakeside", since).is_empty() and news("oakridge", since).is_empty()
    expect (admin.send(board), admin.send(page)) == before

    expect told(tab, "Decline for Ben") == said
    tab.click("Give it up")
    expect where_are(district, "Ben Dev") == "declined, offered"
  })
}

test "a withdrawal names the teammate who is next" with test_tabs {
  play(() => {
    (district, _, oak_ridge) = sent()
    tab = screen_of(oak_ridge, district)
    tab.click("Accept for Cam")
    expect told(tab, "Withdraw Cam") == "It will be offered to Dev (4th, Oak Ridge). {for_good}"
    tab.click("Give it up")
    expect where_are(district, "Cam Dev") == "declined, offered"
  })
}

test "a confirmation follows the school's own early no to its early yes" with test_tabs {
  play(() => {
    (district, _, oak_ridge) = sent()
    tab = screen_of(oak_ridge, district)
    tab.click("No, can't go: Dev")
    tab.click("Yes, if offered: Eli")
    expect told(tab, "Decline for Cam")
      == "It will pass 1 early no, and Eli (5th, Oak Ridge) will take it at once, with an early yes. {for_good}"
    tab.click("Give it up")
    expect where_are(district, "Dev Eli") == "declined, accepted"
  })
}

test "a place that passes every early no stays empty" with test_tabs {
  play(() => {
    (district, _, oak_ridge) = sent()
    for name in ["Dev", "Eli"] { oak_ridge.send(answering_early(district, name, :no)) }
    tab = screen_of(oak_ridge, district)
    expect told(tab, "Decline for Cam")
      == "It will pass 2 early noes and stay empty, since nobody else can have it. {if_filled} {warning}"
    tab.click("Give it up")
    expect where_are(district, "Dev Eli Fay") == "declined, declined, waiting"
  })
}

test "a full school is passed over" with test_tabs {
  play(() => {
    (district, lakeside, _) = sent()
    tab = screen_of(lakeside, district)
    lakeside.send(answering(district, "Ben", :decline))
    expect told(tab, "Decline for Ada") == "It will be offered to Fay (6th, Lakeside). {for_good}"
    tab.click("Give it up")
    expect district.holders() == "Cam Dev Fay"
  })
}

test "a coach is warned before their school's only place goes to another school" with test_tabs {
  play(() => {
    (district, _, oak_ridge) = sent()
    district.correct(it => { it.limits.places = 2 })
    tab = screen_of(oak_ridge, district)
    said: Text = "It will be offered to a student (2nd, Lakeside). {for_good} {warning}"
    expect told(tab, "Decline for Cam") == said
    tab.click("Cancel")
    tab.click("Accept for Cam")
    expect told(tab, "Withdraw Cam") == said
    tab.click("Give it up")
    expect district.holders() == "Ada Ben"
  })
}

test "an accepted place counts as the school's, so its other one brings no warning" with test_tabs {
  play(() => {
    (district, lakeside, _) = sent()
    lakeside.send(answering(district, "Ada", :accept))
    expect told(screen_of(lakeside, district), "Decline for Ben").ends_with(for_good)
  })
}

test "the warning doesn't give away that an early no will send the place back" with test_tabs {
  play(() => {
    (district, lakeside, oak_ridge) = sent()
    district.correct(it => { it.limits.places = 2 })
    lakeside.send(answering_early(district, "Ben", :no))
    tab = screen_of(oak_ridge, district)
    expect told(tab, "Decline for Cam")
      == "It will be offered to a student (2nd, Lakeside). {for_good} {warning}"
    tab.click("Give it up")
    expect where_are(district, "Ben Dev") == "declined, offered"
  })
}

test "another school's early answers make no difference to a confirmation" with test_tabs {
  play(() => {
    (district, lakeside, oak_ridge) = sent()
    oak_ridge.send(answering_early(district, "Dev", each(:yes, :no)))
    oak_ridge.send(answering_early(district, "Eli", :no))
    lakeside.send(answering_early(district, "Fay", :yes))
    tab = screen_of(lakeside, district)
    expect told(tab, "Decline for Ben")
      == "It will be offered to a student (4th, Oak Ridge). {for_good}"
    tab.click("Give it up")
    tab.click(css("[role=tab]", text: "History"))
    expect tab.is_visible("A student (4th, Oak Ridge) was offered a place.")
  })
}

// ## A coordinator's confirmation

test "a coordinator is told where a place goes when it's passed on, or an early no is applied"
    with test_tabs {
  play(() => {
    (district, _, oak_ridge) = sent()
    oak_ridge.send(answering_early(district, "Dev", :no))
    wait(120h)
    office = screen_of(district.coordinator, district)
    expect told(office, "Pass on the place held for Ben")
      == "It will pass 1 early no and be offered to Eli (5th, Oak Ridge). The coach can put Ben back in line."
    office.click("Cancel")
    expect where_are(district, "Ben Dev Eli") == "offered, waiting no, waiting"

    oak_ridge.send(answering_early(district, "Eli", :yes))
    district.correct(it => { it.limits.places = 4 })
    office.close()
    wait(120h)
    later = screen_of(district.coordinator, district)
    expect told(later, "Apply the early answer for Dev")
      == "This declines the place. Eli (5th, Oak Ridge) will take it at once, with an early yes."
    later.click("Apply it")
    expect where_are(district, "Dev Eli") == "declined, accepted"
  })
}

test "passing on a school's only place brings no warning, even if it stays empty" with test_tabs {
  play(() => {
    (district, _, _) = sent()
    district.correct(it => it.finishers.truncate(3))
    wait(120h)
    office = screen_of(district.coordinator, district)
    expect told(office, "Pass on the place held for Cam")
      == "It will stay empty, since nobody else can have it. The coach can put Cam back in line."
    office.click("Pass it on")
    expect district.holders() == "Ada Ben"
  })
}

test "applying an early yes gives up no place, so names nobody else" with test_tabs {
  play(() => {
    (district, _, oak_ridge) = sent()
    oak_ridge.send(answering_early(district, "Dev", :yes))
    district.correct(it => { it.limits.places = 4 })
    wait(120h)
    expect told(screen_of(district.coordinator, district), "Apply the early answer for Dev")
      == "It accepts the place, which only the school's coach can then give up."
  })
}

test "a coordinator who answers as a coach follows every early answer, and is warned"
    with test_tabs {
  play(() => {
    (district, lakeside, _) = sent()
    admin = district.coordinator
    district.correct(it => { it.limits.places = 2 })
    lakeside.send(answering_early(district, "Ben", :yes))
    no_school = Seen<Text?>.of(none)
    admin.send(
      Server.coaches.move(coach_id(admin, "admin"), no_school, district.school("Oak Ridge"))
    )
    expect told(screen_of(admin, district), "Decline for Cam")
      == "Ben (2nd, Lakeside) will take it at once, with an early yes. {for_good} {warning}"
  })
}

// ## When the list changes

// The screen hears of nobody else's changes, though its other calls still work.
fn stop_following(tab: BrowserTab) {
  tab.set_network(:lost_request(test_server.every_time), only: "/_calls/live")
  wait(30s)
}

test "confirming goes through after another student is answered for" with test_tabs {
  play(() => {
    (district, lakeside, oak_ridge) = sent()
    tab = screen_of(lakeside, district)
    expect told(tab, "Decline for Ben").contains("a student (4th, Oak Ridge)")
    oak_ridge.send(answering(district, "Cam", :decline))
    wait(15s)
    tab.click("Give it up")
    expect where_are(district, "Ben Dev Eli") == "declined, offered, offered"
  })
}

test "a screen that's behind still says who is next now" with test_tabs {
  play(() => {
    (district, lakeside, oak_ridge) = sent()
    tab = screen_of(lakeside, district)
    stop_following(tab)
    oak_ridge.send(answering(district, "Cam", :decline))
    expect tab.count(css(".is-declined")) == 0
    expect told(tab, "Decline for Ben").starts_with("It will be offered to a student (5th,")
    tab.click("Give it up")
    expect where_are(district, "Ben Eli") == "declined, offered"
  })
}

test "a screen that's behind asks nothing about a student who has changed" with test_tabs {
  play(() => {
    (district, lakeside, _) = sent()
    (tab, answer) = (screen_of(lakeside, district), each(Answer.accept, Answer.decline))
    stop_following(tab)
    coach_of(district.school("Lakeside"), "bo").send(answering(district, "Ben", answer))
    expect told(tab, "Decline for Ben") == ""
    expect tab.has_text(css("body"), "That has just changed. Please look again.")
    expect not tab.is_visible("Decline for Ben")
  })
}

test "a screen that's behind asks nothing once the list is final" with test_tabs {
  play(() => {
    (district, lakeside, oak_ridge) = sent()
    for name in ["Ada", "Ben"] { lakeside.send(answering(district, name, :accept)) }
    oak_ridge.send(answering(district, "Cam", :accept))
    tab = screen_of(lakeside, district)
    stop_following(tab)
    district.coordinator.send(Server.stages.finalize(district.id, district.seen()))
    expect told(tab, "Withdraw Ben") == ""
    expect tab.has_text(css("body"), "That has just changed.") and tab.is_visible("Final")
  })
}

test "an offer that has just reached the screen can be declined at the first try" with test_tabs {
  play(() => {
    (district, lakeside, oak_ridge) = sent()
    tab = screen_of(oak_ridge, district)
    lakeside.send(answering(district, "Ben", :decline))
    expect becomes_true(15s, () => tab.is_visible("Decline for Dev"))
    expect told(tab, "Decline for Dev") == "It will be offered to Eli (5th, Oak Ridge). {for_good}"
    tab.click("Give it up")
    expect where_are(district, "Dev Eli") == "declined, offered"
  })
}

test "a confirmation waits for an early answer that's still being saved" with test_tabs {
  play(() => {
    (district, _, oak_ridge) = sent()
    tab = screen_of(oak_ridge, district)
    tab.set_network(:late_request(1500ms))
    tab.click("No, can't go: Dev")
    tab.click("Decline for Cam")
    wait(5s)
    expect tab.has_text(css("dialog p"), "It will pass 1 early no and be offered to Eli (5th,")
  })
}

test "of two presses on a slow line, only the later one asks" with test_tabs {
  play(() => {
    (district, lakeside, _) = sent()
    tab = screen_of(lakeside, district)
    tab.set_network(:late_reply(1500ms), only: "/_calls/standings/board")
    tab.click("Decline for Ben")
    tab.click("Decline for Ada")
    wait(5s)
    tab.click("Give it up")
    wait(5s)
    expect district.holders() == "Ben Cam Dev" and tab.count(css("dialog p")) == 0
    expect told(tab, "Decline for Ben") == "It will be offered to Fay (6th, Lakeside). {for_good}"
  })
}
