import test_tabs { css }
import server/scenarios
import ./account { joined, signed_in }
import ./main { play }

with scenarios

test "a coordinator adds schools, and each is listed once" with test_tabs {
  play(() => {
    tab = signed_in("admin").open_tab("/schools")
    expect tab.is_visible("No schools yet")
    for name in ["Oak Ridge", " lakeside ", "OAK RIDGE "] {
      tab.type("School name", name)
      tab.click("Add school")
    }

    expect tab.is_visible("Oak Ridge is already on the list.")
    expect tab.texts(css(".school h2")) == ["lakeside", "Oak Ridge"]
  })
}

test "a coach can't add a school" {
  play(() => {
    expect joined("ann").send(Server.schools.add("Lakeside")) fails e and e.kind is :forbidden
  })
}
