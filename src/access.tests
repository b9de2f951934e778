import calls { Edit, Seen }
import server/access_test { Customer }
import server/scenarios { Reply, TestClient, anonymous }
import server/two_worlds
import ./account
import ./answers { Answer }
import ./contest_helpers { District, answering, answering_early, drafted, opened, standing_of }
import ./contests
import ./main { play }
import ./people
import ./stages
import ./standings { Standing }
import ./user_helpers { coach_of, invited, joined, signed_in }

// This fails if a user can see or change what's another's, or use what's only for staff. It finds
// each export by itself.
test "each route keeps users apart" with scenarios {
  set_time_limit(5m)
  access_test.run(play, set_up_users, [
    :shared("/_calls/account/join"),
    :shared("/_calls/reset/*"),
    // Every coach sees each list that has been sent. The tests below cover what's hidden in it.
    :shared("/_calls/standings/*"),
    :shared("/_calls/history/page"),
  ])
}

// The test above lets a `:shared` route send anything. This one plays a scene twice, changing only
// a secret, and fails if any route then sends an outsider something different.
test "only staff can tell what a member's email address is" with scenarios {
  set_time_limit(5m)
  two_worlds.run(play, worlds => {
    (admin, (bo, _)) = (signed_in("admin"), invited("bo"))
    district = drafted([])
    _ = worlds.secretly_either(
      owner: admin,
      outsiders: [bo, anonymous()],
      () => admin.post_call(Server.people.invite("Ann", "ann@example.com", :coach)),
      () => admin.post_call(Server.people.invite("Ann", "amy@example.com", :coach)),
    )

    try_coordinators_calls(district, [copy bo, anonymous()])
  })
}

test "another school's coach can't tell what a student's name is" with scenarios {
  set_time_limit(5m)
  two_worlds.run(play, worlds => {
    district = opened(drafted())
    rival = district.coach("Oak Ridge")
    outsiders: List<TestClient> = [copy rival, joined("mal"), anonymous()]
    _ = worlds.secretly_either(
      owner: district.coordinator,
      outsiders: outsiders,
      () => rename_winner(district, "Amy"),
      () => rename_winner(district, "Ava"),
    )

    // A right guess has to get the same refusal as a wrong one.
    guess = Standing { ..standing_of(district, "Ben"), id: 1, name: "Amy" }
    expect rival.send(Server.answers.give(district.id, Seen.of(guess), :accept)) fails e
      and e.kind is :forbidden
    try_coordinators_calls(district, outsiders)
  })
}

test "another school's coach can't tell whether there's an early answer, or what it is"
    with scenarios {
  set_time_limit(5m)
  two_worlds.run(play, worlds => {
    district = opened(drafted())
    (coach, rival) = (district.coach("Oak Ridge"), district.coach("Lakeside"))
    outsiders: List<TestClient> = [copy rival, joined("mal"), anonymous()]
    (guess, giving) = (standing_of(district, "Fay"), answering_early(district, "Fay", :no))
    _ = worlds.secretly(owner: coach, outsiders: outsiders, () => coach.post_call(giving))

    // The place that this frees goes to Cam, and doesn't reach Fay.
    rival.send(answering(district, "Ben", :decline))
    expect rival.send(Server.answers.give_early(district.id, Seen.of(guess), :yes)) fails e
      and e.kind is :forbidden
    try_coordinators_calls(district, outsiders)
  })
}

test "a coach can't tell what's in a draft, even of their own students" with scenarios {
  set_time_limit(5m)
  two_worlds.run(play, worlds => {
    district = drafted()
    coach = district.coach("Lakeside")
    _ = worlds.secretly(
      owner: district.coordinator,
      outsiders: [copy coach],
      () => rename_winner(district, "Amy"),
    )

    try_coordinators_calls(district, [coach])
  })
}

// two_worlds can't make up a list that these calls would take, so the scene sends them.
fn try_coordinators_calls(district: District, outsiders: [TestClient]) {
  (id, seen, shown) = (district.id, district.seen(), district.editable().setup)
  var guess = copy shown
  for edit finisher in guess.finishers { finisher.name = "Amy" }
  for outsider in outsiders {
    replies = [
      outsider.post_call(Server.stages.send_offers(id, seen)),
      outsider.post_call(Server.stages.finalize(id, seen)),
      outsider.post_call(Server.stages.reopen(id, seen)),
      outsider.post_call(Server.contests.save(id, seen, Edit.of(guess, guess))),
    ]

    refusal = if outsider.post_call(Server.account.my_name()).status() == 200 { 403 } else { 401 }
    expect replies.all(reply => reply.status() == refusal)
  }
}

fn rename_winner(district: District, name: Str) -> Reply {
  shown = district.editable()
  var wanted = copy shown.setup
  wanted.finishers[0].name = name
  change = Edit.of(shown.setup, wanted)
  district.coordinator.post_call(Server.contests.save(district.id, Seen.of(shown.list), change))
}

// List what a lower role may use after `except`, so that a route that's added later is refused too.
const only_for_admins = """
  /_calls/people/* except /_calls/people/list /_calls/people/invite /_calls/people/withdraw
  /_calls/people/set_disabled
  """

// This is called for each of two users, on one server. If the test can't make an export work, it
// prints a line to add here, and a release waits for that.
fn set_up_users(name: Str) -> Customer {
  (signed_out, admin) = (joined("old-{name}"), signed_in("admin"))
  expect signed_out.post("/_calls/sign_out", "").status() == 204
  ((clerk, _), (leaver, leaver_id)) =
    (invited("clerk-{name}", :coordinator), invited("left-{name}", :coordinator))

  students = ["one", "two", "three"].map(it => (Text("{name} {it}"), Text("{name} school")))
  draft = drafted(students)
  coach = coach_of(draft.school("{name} school"), name)
  district = opened(draft)
  coach.send(answering(district, "{name} one", :accept))
  for answer in [Answer.decline, :rejoin] { coach.send(answering(district, "{name} two", answer)) }
  coach.send(answering_early(district, "{name} two", :no))
  coach.send(answering_early(district, "{name} two", :yes))

  Customer {
    people: [coach],
    staff: [copy admin, copy clerk],  // They may see every user's data.
    staff_only: [
      "/_calls/answers/apply_early", "/_calls/answers/pass_on", "/_calls/coaches/*",
      "/_calls/contests/*", "/_calls/people/*", "/_calls/schools/*", "/_calls/stages/*",
    ],
    refused: [(signed_out, "/_calls/account/my_name"), (clerk, only_for_admins)],
    leavers: [(leaver, admin.new_call(Server.people.set_disabled(leaver_id, true)))],
  }
}
