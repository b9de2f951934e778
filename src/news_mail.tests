import calls { Seen }
import server/scenarios { checkpoint, kill, set_peer, start, wait }
import ./coaches
import ./contest_helpers { answering, drafted, news, opened }
import ./main { play }
import ./people
import ./standings
import ./user_helpers { coach_id }

with scenarios

test "every coach hears when the offers go out, and after that only of their own" {
  play(() => {
    draft = drafted(total: 2)
    (lakeside, _, _) = (draft.coach("Lakeside"), draft.coach("Oak Ridge"), draft.coach("Westbrook"))
    since = checkpoint()
    district = opened(draft)
    expect news("lakeside", since) == ["Lakeside has 1 offer of a place at regionals to answer."]
    expect news("westbrook", since) == ["Westbrook has no offer to answer at the moment."]
    announcement = since.outgoing_calls("MAIL lakeside@example.com")[0].body
    expect not announcement.contains("Ada") and announcement.contains("give them an early answer")

    later = checkpoint()
    lakeside.send(answering(district, "Ada", :decline))
    expect news("westbrook", later) == ["Westbrook has 1 offer of a place at regionals to answer."]
    expect news("lakeside", later).is_empty() and news("oakridge", later).is_empty()
    expect not later.outgoing_calls("MAIL westbrook@example.com")[0].body.contains("early")

    last = checkpoint()
    district.correct(it => { it.limits.places = 1 })
    expect news("westbrook", last) == ["Westbrook has no offer to answer at the moment."]
  })
}

const renamed = "A coordinator has changed the name of a student who accepted a place for Oak Ridge. Please check it in the contest's history."

test "a school's coach hears each time that an accepted student is renamed, with no name" {
  play(() => {
    district = opened(drafted())
    (_, oak_ridge) = (district.coach("Lakeside"), district.coach("Oak Ridge"))
    oak_ridge.send(answering(district, "Dev", :accept))
    for name in ["Devv", "Dev"] {
      wait(24h)
      since = checkpoint()
      district.correct(it => { it.finishers[3].name = name })
      expect news("oakridge", since) == [renamed] and news("lakeside", since).is_empty()
      expect not since.outgoing_calls("MAIL oakridge@example.com")[0].body.contains("Dev")
    }

    // Eli only has an offer, and Fay is waiting.
    later = checkpoint()
    district.correct(it => {
      (it.finishers[4].name, it.finishers[5].name) = ("Elly", "Faye")
    })

    expect news("oakridge", later).is_empty()
  })
}

test "a rename and a lost offer make one mail, for each coach but the one who saved them" {
  play(() => {
    district = opened(drafted())
    (admin, oak_ridge) = (district.coordinator, district.coach("Oak Ridge"))
    unassigned = Seen<Text?>.of(none)
    admin.send(
      Server.coaches.move(coach_id(admin, "admin"), unassigned, district.school("Oak Ridge"))
    )
    oak_ridge.send(answering(district, "Dev", :accept))
    wait(1m)
    since = checkpoint()
    district.correct(it => { (it.finishers[3].name, it.limits.places) = ("Devv", 4) })
    expect news("oakridge", since) == [renamed] and news("admin", since).is_empty()
    expect since.outgoing_calls("MAIL oakridge@example.com")[0].body
      .contains("has no offer to answer")
  })
}

test "news that couldn't be sent goes out after a restart" {
  play(() => {
    draft = drafted()
    _ = draft.coach("Lakeside")
    since = checkpoint()
    set_peer("smtp", :down)
    _ = opened(draft)
    wait(5s)
    kill()
    set_peer("smtp", :ok)
    start([])
    wait(1m)
    expect news("lakeside", since) == ["Lakeside has 2 offers of a place at regionals to answer."]
  })
}

test "a coach who has been disabled hears nothing, and no longer counts as their school's" {
  play(() => {
    draft = drafted()
    (admin, _) = (draft.coordinator, draft.coach("Lakeside"))
    admin.send(Server.people.set_disabled(coach_id(admin, "lakeside"), true))
    since = checkpoint()
    district = opened(draft)
    expect news("lakeside", since).is_empty()
    expect not admin.send(Server.standings.board(district.id)).schools[0].has_coach
  })
}
