import test_tabs { css }
import server/scenarios { anonymous, becomes_true, checkpoint }
import ./contest_helpers { drafted }
import ./main { play }
import ./people
import ./reset
import ./standings
import ./user_helpers { coach_id, coach_of, joined, mailed_code, signed_in }

with scenarios

test "a coach who is invited to a school finds it when they sign in" with test_tabs {
  play(() => {
    admin = signed_in("admin")
    _ = admin.send(Server.schools.add("Lakeside"))
    (tab, since) = (admin.open_tab("/schools"), checkpoint())
    expect tab.is_visible("No coach yet, so nobody can answer for its students.")
    tab.click("Add a coach to Lakeside")
    tab.type("Their name", "Ann Ito")
    tab.type("Their email", "ann@example.com")
    tab.click("Send invitation")
    expect tab.texts(css(".school li small")) == ["ann@example.com"] and tab.is_visible("Invited")

    anonymous().send(Server.reset.set_password(mailed_code("ann", since), "a-password"))
    expect signed_in("ann").send(Server.account.my_school()) == "Lakeside"
  })
}

test "someone who joins waits until a coordinator gives them a school" with test_tabs {
  play(() => {
    (admin, newcomer) = (signed_in("admin"), joined("ann").open_tab("/"))
    expect newcomer.is_visible("You don't have a school yet")
    _ = admin.send(Server.schools.add("Lakeside"))
    tab = admin.open_tab("/schools")
    expect tab.texts(css(".alert")) == ["Waiting to be added to a school: ann (ann@example.com)"]
    tab.click("Add a coach to Lakeside")
    tab.click("Add ann@example.com")
    expect tab.count(css(".alert")) == 0
    expect becomes_true(15s, () => newcomer.is_visible("You answer for Lakeside."))
  })
}

test "nobody gives themselves a school, and a screen that's behind can't move a coach" {
  play(() => {
    (admin, ann) = (signed_in("admin"), joined("ann"))
    lake = admin.send(Server.schools.add("Lakeside"))
    oak = admin.send(Server.schools.add("Oak Ridge"))
    (id, unplaced) = (coach_id(admin, "ann"), Seen<Text?>.of(none))
    expect ann.send(Server.coaches.move(id, unplaced, lake)) fails e and e.kind is :forbidden
    admin.send(Server.coaches.move(id, unplaced, lake))
    expect admin.send(Server.coaches.move(id, unplaced, oak)) fails e
      and e.message == "Someone has just changed that coach's school."
    expect ann.send(Server.account.my_school()) == "Lakeside"
  })
}

test "an invitation can't rename or move someone who already has an account" {
  play(() => {
    admin = signed_in("admin")
    ann = coach_of(admin.send(Server.schools.add("Lakeside")), "ann")
    oak = admin.send(Server.schools.add("Oak Ridge"))
    expect admin.send(Server.coaches.invite(oak, "Other", "ann@example.com")) fails e
      and e.message == "That name or email address already has an account."
    expect ann.send(Server.account.my_school()) == "Lakeside"
  })
}

test "a screen that's behind can't give a school to someone who has just been disabled" {
  play(() => {
    (admin, _) = (signed_in("admin"), joined("ann"))
    (lake, id) = (admin.send(Server.schools.add("Lakeside")), coach_id(admin, "ann"))
    admin.send(Server.people.set_disabled(id, true))
    expect admin.send(Server.coaches.move(id, Seen<Text?>.of(none), lake)) fails e
      and e.message == "That person's account has been disabled."
  })
}

type Staffing = invite | disable | enable | add | take_off | withdraw
type Staffings = List<Staffing> where it.size <= 8

test "whatever is done to an account, a school has a coach just when one is listed for it" (
  steps: Staffings,
) {
  set_time_limit(2m)
  play(() => {
    district = drafted([("Ada", "Lakeside")])
    (admin, lake) = (district.coordinator, district.school("Lakeside"))
    admin.send(Server.people.invite("Ann", "ann@example.com", :coach))
    id = coach_id(admin, "ann")
    for step in steps {
      // Each comes from a screen that may be behind, so it may be refused.
      _ = match step {
        :invite => admin.post_call(Server.coaches.invite(lake, "Ann", "ann@example.com"))
        :disable => admin.post_call(Server.people.set_disabled(id, true))
        :enable => admin.post_call(Server.people.set_disabled(id, false))
        :add => admin.post_call(Server.coaches.move(id, Seen<Text?>.of(none), lake))
        :take_off => admin.post_call(Server.coaches.move(id, Seen<Text?>.of(lake), none))
        :withdraw => admin.post_call(Server.people.withdraw(id))
      }

      expect admin.send(Server.standings.board(district.id)).schools[0].has_coach
        == admin.send(Server.coaches.list()).any(it => it.school_id == lake)
    }
  })
}
