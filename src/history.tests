import calls { Seen }
import test_tabs { css }
import server/scenarios
import ../share/setup { Finisher }
import ./contest_helpers { answering, drafted, opened, screen_of, sent, two_schools }
import ./main { play }
import ./schools
import ./user_helpers { joined }

with scenarios

test "a coach reads who did what, with only their own students named" with test_tabs {
  play(() => {
    district = opened(drafted(total: 3))
    district.coach("Westbrook").send(answering(district, "Gia", :decline))
    district.correct(it => { it.limits.places = 2 })
    tab = screen_of(district.coach("Lakeside"), district, "history")
    expect tab.texts(css(".history b")) == [
      "Admin edited the contest, which has 2 places and at most 2 from one school",
      "westbrook answered",
      "Admin sent the offers",
    ]

    expect tab.texts(css(".history li li")) == [
      "Ben (2nd, Lakeside) no longer holds an offer.",
      "A student (7th, Westbrook) declined.",
      "Ben (2nd, Lakeside) was offered a place.",
      "Ada (1st, Lakeside) was offered a place.",
      "A student (4th, Oak Ridge) was offered a place.",
      "A student (7th, Westbrook) was offered a place.",
    ]

    expect joined("mal").send(Server.history.page(district.id, "")) fails e and e.kind is :not_found
  })
}

test "another school's coach reads of a withdrawal, and of the offer that it made" with test_tabs {
  play(() => {
    (district, lakeside, oak_ridge) = sent()
    lakeside.send(answering(district, "Ada", :accept))
    lakeside.send(answering(district, "Ada", :decline))
    expect screen_of(oak_ridge, district, "history").texts(css(".history li li"))[..2]
      == ["A student (1st, Lakeside) withdrew.", "Dev (4th, Oak Ridge) was offered a place."]
  })
}

test "a school that has been removed is called a former school" with test_tabs {
  play(() => {
    (district, _, _) = sent(two_schools + [("Gia", "Westbrook")])
    admin = district.coordinator
    expect district.holders() == "Ada Cam Gia"
    district.correct(it => { _ = it.finishers.remove(6) })
    expect district.holders() == "Ada Ben Cam"
    westbrook = admin.send(Server.schools.list())[2]
    admin.send(Server.schools.remove(Seen.of(westbrook)))
    expect screen_of(admin, district, "history").texts(css(".history li li"))[0]
      == "Gia (7th, a former school) was taken out of the results."
  })
}

test "a new name is in the history, for coordinators and the student's own coach" with test_tabs {
  play(() => {
    district = opened(drafted())
    district.correct(it => {
      (it.finishers[0].name, it.finishers[5].name) = ("Ada Li", "Faye")
      it.finishers[2].school = district.school("Oak Ridge")
      it.finishers[7] = Finisher { id: 8, name: "Hugo", school: district.school("Lakeside") }
    })

    newest = district.coordinator.send(Server.history.page(district.id, "")).entries[0]
    expect newest.renames.map(it => "{it.was} > {it.now}")
      == ["Ada > Ada Li", "Fay > Faye", "Hal > Hugo"]
    tab = screen_of(district.coach("Lakeside"), district, "history")
    expect tab.texts(css(".history li li")).filter(it => it.contains("renamed"))
      == ["Ada was renamed Ada Li."]
    expect not screen_of(district.coach("Westbrook"), district, "history")
      .has_text(css(".history"), "renamed")
  })
}

test "a student who is typed over another isn't said to have given their answer" with test_tabs {
  play(() => {
    district = opened(drafted(total: 3))
    westbrook = district.coach("Westbrook")
    westbrook.send(answering(district, "Gia", :decline))
    district.correct(it => {
      it.finishers[6] = Finisher { id: 7, name: "Hugo", school: district.school("Lakeside") }
    })

    (reader, name) = match each("coordinator", "new school", "old school") {
      "coordinator" => (copy district.coordinator, "Gia")
      "new school" => (district.coach("Lakeside"), "A student")
      else => (westbrook, "A student")
    }

    tab = screen_of(reader, district, "history")
    expect tab.texts(css(".history li li")).filter(it => it.contains("7th")) == [
      "{name} (7th, Westbrook) was taken out of the results.",
      "{name} (7th, Westbrook) declined.",
      "{name} (7th, Westbrook) was offered a place.",
    ]
  })
}

test "the second page of the history starts where the first one ends" {
  play(() => {
    district = opened(drafted())
    for number in 1..=31 {
      district.correct(it => { it.details.note = "{number}" })
    }

    first = district.coordinator.send(Server.history.page(district.id, ""))
    second = district.coordinator.send(Server.history.page(district.id, first.next else ""))
    expect first.entries.size == 30 and second.entries.map(it => it.number) == [1, 0]
  })
}
