import test_tabs { css }
import server/scenarios
import ./account { joined }
import ./answers { answering }
import ./contests { drafted }
import ./main { play }
import ./stages { opened }

with scenarios

test "a coach reads who did what, with only their own students named" with test_tabs {
  play(() => {
    district = opened(drafted(total: 3))
    district.coach("Westbrook").send(answering(district, "Gia", :decline))
    district.correct(it => { it.limits.places = 2 })
    tab = district.coach("Lakeside").open_tab("/contests/{district.id}?show=history")
    expect tab.texts(css(".history b")) == [
      "Admin edited the contest, which has 2 places and at most 2 from one school",
      "westbrook answered",
      "Admin sent the offers",
    ]

    expect tab.texts(css(".history li li")) == [
      "Ben (2nd, Lakeside) no longer holds an offer.",
      "A student (7th, Westbrook) declined.",
      "Ben (2nd, Lakeside) was offered a place.",
      "Ada (1st, Lakeside) was offered a place.",
      "A student (4th, Oak Ridge) was offered a place.",
      "A student (7th, Westbrook) was offered a place.",
    ]

    expect joined("mal").send(Server.history.page(district.id, "")) fails e and e.kind is :not_found
  })
}

test "the second page of the history starts where the first one ends" {
  play(() => {
    district = opened(drafted())
    for number in 1..=31 {
      district.correct(it => { it.details.note = "{number}" })
    }

    first = district.coordinator.send(Server.history.page(district.id, ""))
    second = district.coordinator.send(Server.history.page(district.id, first.next else ""))
    expect first.entries.size == 30 and second.entries.map(it => it.number) == [1, 0]
  })
}
