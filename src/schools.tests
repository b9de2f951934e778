import calls { Edit, Seen }
import test_tabs { css }
import server/scenarios
import ../share/disguises { Disguise }
import ./main { play }
import ./user_helpers { coach_of, joined, signed_in }

with scenarios

test "a coordinator adds schools, and each is listed once" with test_tabs {
  play(() => {
    tab = signed_in("admin").open_tab("/schools")
    expect tab.is_visible("No schools yet")
    for name in ["Oak Ridge", " lakeside ", "OAK RIDGE "] {
      tab.type("School name", name)
      tab.click("Add school")
    }

    expect tab.is_visible("Oak Ridge is already on the list.")
    expect tab.texts(css(".school h2")) == ["lakeside", "Oak Ridge"]
  })
}

test "no two schools read the same, whether added or renamed" (a: Disguise, b: Disguise) {
  set_time_limit(2m)
  play(() => {
    (admin, twin) = (signed_in("admin"), b.of_name("Oak Ridge"))
    _ = admin.send(Server.schools.add(a.of_name("Oak Ridge")))
    other = admin.send(Server.schools.add("Oak Ridge East"))
    expect admin.send(Server.schools.add(twin)) fails e
      and e.message.contains("already on the list")
    expect admin.send(Server.schools.rename(other, Edit.of("Oak Ridge East", twin))) fails e
      and e.message.contains("already on the list")
  })
}

test "a coach can't add a school" {
  play(() => {
    expect joined("ann").send(Server.schools.add("Lakeside")) fails e and e.kind is :forbidden
  })
}

test "a coordinator renames a school, and removes it once it has no coach" with test_tabs {
  play(() => {
    admin = signed_in("admin")
    _ = coach_of(admin.send(Server.schools.add("Oak Rige")), "ann")
    tab = admin.open_tab("/schools")
    tab.click("More for Oak Rige")
    tab.click("Rename")
    tab.type("New name", "Oak Ridge")
    tab.click("Save")
    expect tab.texts(css(".school h2")) == ["Oak Ridge"]

    seen = Seen.of(admin.send(Server.schools.list())[0])
    expect admin.send(Server.schools.remove(seen)) fails e
      and e.message == "Oak Ridge still has a coach. Take them off it first."
    tab.click("Take ann off Oak Ridge")
    tab.click("More for Oak Ridge")
    tab.click("Remove")
    tab.click("Remove school")
    expect tab.is_visible("No schools yet")
  })
}
