import calls { Seen }
import test_tabs { css }
import server/scenarios
import ./account { joined, signed_in }
import ./coaches { coach_of }
import ./main { play }

with scenarios

test "a coordinator adds schools, and each is listed once" with test_tabs {
  play(() => {
    tab = signed_in("admin").open_tab("/schools")
    expect tab.is_visible("No schools yet")
    for name in ["Oak Ridge", " lakeside ", "OAK RIDGE "] {
      tab.type("School name", name)
      tab.click("Add school")
    }

    expect tab.is_visible("Oak Ridge is already on the list.")
    expect tab.texts(css(".school h2")) == ["lakeside", "Oak Ridge"]
  })
}

test "a coach can't add a school" {
  play(() => {
    expect joined("ann").send(Server.schools.add("Lakeside")) fails e and e.kind is :forbidden
  })
}

test "a coordinator renames a school, and removes it once it has no coach" with test_tabs {
  play(() => {
    admin = signed_in("admin")
    _ = coach_of(admin.send(Server.schools.add("Oak Rige")), "ann")
    tab = admin.open_tab("/schools")
    tab.click("More for Oak Rige")
    tab.click("Rename")
    tab.type("New name", "Oak Ridge")
    tab.click("Save")
    expect tab.texts(css(".school h2")) == ["Oak Ridge"]

    seen = Seen.of(admin.send(Server.schools.list())[0])
    expect admin.send(Server.schools.remove(seen)) fails e
      and e.message == "Oak Ridge still has a coach. Take them off it first."
    tab.click("Take ann off Oak Ridge")
    tab.click("More for Oak Ridge")
    tab.click("Remove")
    tab.click("Remove school")
    expect tab.is_visible("No schools yet")
  })
}
