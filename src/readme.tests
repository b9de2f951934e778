// Follows the steps under "Trying it" in README.md, so change the two together.
import test_tabs { css, open_tab }
import server/scenarios { checkpoint }
import ./contest_helpers { table_rows }
import ./main { play }
import ./user_helpers { mailed_code, sign_in_by_form }

test "the README's example runs as it's shown" with scenarios, test_tabs {
  play(() => {
    office = open_tab("/")
    sign_in_by_form(office, "admin", "a-password")
    office.click("New contest")
    office.type("Title", "Grade 8")
    office.type("Regional places", "3")
    office.type("Most from one school", "2")
    office.click("Enter the results")
    office.click("Paste results")
    office.type(
      "Results",
      "1. Ada, Lakeside\n2. Ben, Lakeside\n3. Cam, Oak Ridge\n4. Dev, Oak Ridge",
    )
    for button in ["Add 2 new schools", "Use 4 students", "Save", "Send offers", "Send"] {
      office.click(button)
    }

    expect office.texts(css("tbody .badge")) == ["Offered", "Offered", "Offered", "Waiting"]

    office.click(css("nav a", text: "Schools"))
    office.click("Add a coach to Lakeside")
    office.type("Their name", "Ann")
    office.type("Their email", "ann@example.com")
    since = checkpoint()
    office.click("Send invitation")

    ann = open_tab("/reset#{mailed_code("ann", since)}", browser: "private")
    ann.type("Password", "anns-password")
    ann.click("Set password")
    ann.click("Sign in with it")
    sign_in_by_form(ann, "ann", "anns-password")
    ann.click("Grade 8")
    ann.click("Decline for Ben")
    expect ann.has_text(css("dialog p"), "It will be offered to a student (4th, Oak Ridge).")
    ann.click("Give it up")

    office.click("Contests")
    office.click("Grade 8")
    expect table_rows(office) == [
      "1 | Ada | Lakeside | Offered | School's best finisher",
      "2 | Ben | Lakeside | Declined | ",
      "3 | Cam | Oak Ridge | Offered | School's best finisher",
      "4 | Dev | Oak Ridge | Offered | By rank",
    ]
  })
}
