import test_tabs { css }
import server/scenarios
import ../share/disguises { Disguise }
import ./contest_helpers { District, answering, drafted, editor_of, opened, two_schools }
import ./main { play }
import ./user_helpers { signed_in }

with scenarios

test "saving the results works out the offers, and a correction works them out again" {
  play(() => {
    district = drafted()
    expect district.holders() == "Ada Ben Dev Eli Gia"
    district.correct(it => { it.limits.per_school = 3 })
    expect district.holders() == "Ada Ben Cam Dev Gia"
    district.correct(it => it.finishers.reverse())
    expect district.holders() == "Hal Gia Fay Eli Cam"
  })
}

test "a student can't be listed twice, or without a school" {
  play(() => {
    district = drafted()
    expect district.correct(it => { it.finishers[1].name = " ADA" }) fails e
      and e.message.contains("ADA is listed twice")
    expect district.correct(it => { it.finishers[1].id = 1 }) fails e
      and e.message.contains("Ben is listed twice")
    expect district.correct(it => { it.finishers[1].school = "" }) fails e
      and e.message == "Choose a school for Ben."

    // Two schools may each have an Ada.
    district.correct(it => { it.finishers[3].name = "Ada" })
  })
}

test "a coordinator's save doesn't undo another's" {
  play(() => {
    district = drafted()
    shown = district.editable()
    district.correct(it => { it.finishers[0].name = "Ada L." })
    var wanted = copy shown.setup
    wanted.limits.places = 6
    saving = Server.contests.save(district.id, Seen.of(shown.list), Edit.of(shown.setup, wanted))
    expect district.coordinator.send(saving) fails e and e.code == "changed_elsewhere"
  })
}

test "a school can't be removed until the draft that lists it is deleted" {
  play(() => {
    district = drafted()
    admin = district.coordinator
    removing = Server.schools.remove(Seen.of(admin.send(Server.schools.list())[0]))
    expect admin.send(removing) fails e
      and e.message == "Lakeside has students in a contest, so it can't be removed."
    admin.send(Server.contests.delete(district.id, district.seen()))
    expect district.editable() fails e and e.kind is :not_found
    admin.send(removing)
  })
}

// ## Names

// Ada has accepted, and her teammate Cam is waiting.
fn ada_accepted() -> District {
  district = opened(drafted())
  district.coach("Lakeside").send(answering(district, "Ada", :accept))
  district
}

test "two names can't be swapped in two saves" with test_tabs {
  play(() => {
    district = ada_accepted()
    district.correct(it => {
      (it.finishers[0].name, it.finishers[2].name) = ("Tmp", "Tmp2")
    })

    expect district.correct(it => {
      (it.finishers[0].name, it.finishers[2].name) = ("Cam", "Ada")
    }) fails e and e.message.starts_with("Cam was in another row.")

    expect district.correct(it => { it.finishers[2].name = " ADA" }) fails e
      and e.message.contains("ADA was in another row.")

    tab = editor_of(district)
    tab.click("Edit finisher 1")
    tab.type("Name of finisher 1", "Cam")
    expect tab.has_text(css(".preview"), "Cam was in another row.")

    // Each row may have its own name back.
    district.correct(it => {
      (it.finishers[0].name, it.finishers[2].name) = ("Ada", "Cam")
    })

    expect district.holders() == "Ada Ben Dev Eli Gia"
  })
}

test "an accepted row can't take the name of a teammate who was removed, or moved away" {
  play(() => {
    district = ada_accepted()
    if each(true, false) {
      district.correct(it => { _ = it.finishers.remove(2) })
    } else {
      district.correct(it => { it.finishers[2].school = district.school("Westbrook") })
    }

    expect district.correct(it => { it.finishers[0].name = "Cam" }) fails e
      and e.message.starts_with("Cam was in another row.")

    // Cam has no answer to lose, so can be entered again. Another school's Dev is someone else.
    cam = Finisher { id: 9, name: "Cam", school: district.school("Lakeside") }
    district.correct(it => it.finishers.push(cam))
    district.correct(it => { it.finishers[0].name = "Dev" })
  })
}

test "two names that were swapped before either had an answer don't stop a later save" {
  play(() => {
    district = opened(drafted())
    district.correct(it => {
      (it.finishers[0].name, it.finishers[2].name) = ("Cam", "Ada")
    })

    district.coach("Lakeside").send(answering(district, "Cam", :accept))
    district.correct(it => { it.limits.places = 6 })
    expect district.holders() == "Cam Ben Dev Eli Gia Hal"
  })
}

// ## Through the page

test "a coordinator starts a contest, and types in its results" with test_tabs {
  play(() => {
    admin = signed_in("admin")
    _ = admin.send(Server.schools.add("Lakeside"))
    tab = admin.open_tab("/")
    expect tab.is_visible("No contests yet")
    tab.click("New contest")
    tab.type("Title", "Grade 7")
    tab.type("Regional places", "0")
    tab.type("Most from one school", "2")
    tab.click("Enter the results")
    expect tab.is_visible("Enter a number from 1 to 1,000.")
    tab.type("Regional places", "5")
    tab.click("Enter the results")

    for at, name in ["Ada", "Ben", "Cam"] {
      tab.click("Add a student")
      expect tab.is_focused("Name of finisher {at + 1}")
      tab.type("Name of finisher {at + 1}", name)
      tab.type("School of finisher {at + 1}", "Lakeside")
    }

    tab.click("Save")
    tab.visit("/")
    expect tab.texts(css(".contest p")) == ["3 students"]
    expect tab.texts(css("figcaption span")) == ["2 to be offered", "3 unfilled"]
    expect tab.count(css(".seat")) == 5 and tab.count(css(".seat.offered")) == 2
  })
}

test "a coordinator moves one student and removes another" with test_tabs {
  play(() => {
    district = drafted()
    tab = editor_of(district)
    tab.click("Move Cam")
    for key in ["up", "up", "enter"] { tab.press(key) }
    tab.click("Remove finisher 4")
    expect tab.texts(css(".finisher b")).join(" ") == "Cam Ada Ben Eli Fay Gia Hal"
    expect district.holders() == "Ada Ben Dev Eli Gia"
    tab.click("Save")
    expect district.holders() == "Cam Ada Eli Fay Gia"
  })
}

test "a new row is moved by keyboard, and isn't saved until Save is pressed" with test_tabs {
  play(() => {
    district = opened(drafted(two_schools, total: 3))
    before = district.editable()
    tab = editor_of(district)
    tab.click("Add a student")
    tab.type("Name of finisher 7", "Zoe")
    tab.type("School of finisher 7", "Oak Ridge")
    tab.focus("Move Zoe")
    for key in ["enter", "up", "up", "up", "up", "up", "up", "enter"] { tab.press(key) }
    expect district.editable() == before
    expect tab.value("Name of finisher 1") == "Zoe"
    expect tab.texts(css(".finisher .rank")).join(" ") == "1 2 3 4 5 6 7"
    expect tab.texts(css(".preview li")) == ["Cam loses an offer.", "Zoe gets an offer."]
    tab.click("Save")
    expect district.holders() == "Zoe Ada Ben"
  })
}

test "a row that's being edited is moved by keyboard, and keeps its name" with test_tabs {
  play(() => {
    district = opened(drafted(two_schools, total: 3))
    tab = editor_of(district)
    tab.click("Edit finisher 4")
    expect tab.is_focused("Name of finisher 4")
    tab.focus("Move Dev")
    for key in ["space", "up", "space"] { tab.press(key) }
    expect tab.value("Name of finisher 3") == "Dev"
    tab.click("Save")
    expect district.holders() == "Ada Ben Dev"
  })
}

// Each way to pick a row up, and then to drop it or put it back.
const key_pairs: List<(Text, Text)> = [
  ("enter", "enter"), ("enter", "space"), ("enter", "escape"), ("space", "enter"),
  ("space", "space"), ("space", "escape"),
]

test "moving any row by keyboard changes just the order, and saves nothing" with test_tabs {
  set_time_limit(5m)
  play(() => {
    district = drafted([("Ada", "Elm"), ("Ben", "Elm")])
    before = district.editable()
    tab = editor_of(district)
    tab.click("Edit finisher 1")
    tab.click("Add a student")
    tab.type("Name of finisher 3", "Zoe")
    tab.type("School of finisher 3", "Elm")

    // Ada's row is being edited, Ben's isn't, and Zoe's is new.
    var order: List<Text> = ["Ada", "Ben", "Zoe"]
    name = each("Ada", "Ben", "Zoe")
    for (first_key, last_key) in key_pairs {
      for arrows in ["", "up", "down down down", "up up up down"] {
        from = Int(order.find(name) else panic("not listed"))
        var to = from
        tab.press_in("Move {name}", first_key)
        for arrow in arrows.words() {
          tab.press(arrow)
          to = if arrow == "up" { max(to - 1, 0) } else { min(to + 1, 2) }
        }

        tab.press(last_key)
        if last_key != "escape" { order.insert(to, order.remove(from)) }
        expect district.editable() == before and tab.is_focused("Move {name}")
        expect tab.value("Name of finisher {1 + (order.find("Zoe") else panic("not listed"))}")
          == "Zoe"
      }
    }

    tab.click("Save")
    expect district.editable().setup.finishers.map(it => Text(it.name)) == order
  })
}

test "pasted results replace the list, once each school is known" with test_tabs {
  play(() => {
    district = drafted()
    tab = editor_of(district)
    tab.click("Paste results")
    tab.type("Results", "Ivy, Hillcrest\nJo")
    expect tab.is_visible("Line 2: Give a name and then a school, with a comma between them.")
    tab.type("Results", "Ivy, Hillcrest\nben, LAKESIDE\nJo, hillcrest")
    expect tab.is_visible("Not on the district's list: Hillcrest. Check the spelling.")
    expect tab.is_disabled("Use 3 students")
    tab.click("Add 1 new school")
    tab.click("Use 3 students")
    tab.click("Save")
    expect district.holders() == "Ivy ben Jo"

    // Ben is the same student as before, so any answer of his stays with him.
    expect district.editable().setup.finishers[1].id == 2
  })
}

test "pasted ranks may have gaps, and a space inside a name makes another student" with test_tabs {
  play(() => {
    district = drafted([("Ada", "Lakeside")])
    tab = editor_of(district)
    tab.click("Paste results")
    tab.type("Results", "1.\tAda, Lakeside")
    expect tab.is_visible("Line 1: Give a name and then a school, with a comma between them.")
    tab.type("Results", "1. Ada, Lakeside\n3. DeShawn Li, Lakeside\n7. De Shawn Li, Lakeside")
    tab.click("Use 3 students")
    expect tab.texts(css(".finisher .rank")) == ["1", "2", "3"]
    tab.click("Save")
    expect district.editable().setup.finishers.map(it => Text(it.name))
      == ["Ada", "DeShawn Li", "De Shawn Li"]
  })
}

test "a stray space in pasted results doesn't give a school a second limit" with test_tabs {
  play(() => {
    district = drafted([], per_school: 1)
    tab = editor_of(district)
    tab.click("Paste results")
    tab.type("Results", "Ada\tOak Ridge\nBen\tOak  Ridge\nCam\tOak\u{a0}Ridge")
    expect tab.is_visible("Not on the district's list: Oak Ridge. Check the spelling.")
    tab.click("Add 1 new school")
    tab.click("Use 3 students")
    tab.click("Save")
    expect district.holders() == "Ada"
  })
}

test "a pasted line that reads the same is the same student" (disguise: Disguise) with test_tabs {
  set_time_limit(2m)
  play(() => {
    district = drafted([("Ada Li", "Oak Ridge")])
    tab = editor_of(district)
    tab.click("Paste results")
    line: Text = "{disguise.of_name("Ada Li")},{disguise.of_name("Oak Ridge")}"
    tab.type("Results", "Ben, Oak Ridge\n{line.replace("\t", " ")}")
    tab.click("Use 2 students")
    tab.click("Save")
    expect district.editable().setup.finishers.get(1)?.id == 1
  })
}

test "a coordinator sees what a correction will do before they save it" with test_tabs {
  play(() => {
    district = opened(drafted())
    district.coach("Lakeside").send(answering(district, "Ada", :accept))
    tab = editor_of(district)
    expect tab.has_text(css(".preview"), "your changes don't affect any of them")
    tab.type("Most from one school", "3")
    tab.click("Edit finisher 1")
    tab.type("Name of finisher 1", "Ada Li")
    expect tab.texts(css(".preview li")) == [
      "Eli loses an offer.",
      "Cam gets an offer.",
      "Ada is renamed Ada Li, and counts as the same student.",
    ]

    tab.click("Save")
    expect district.holders() == "Ada Li Ben Cam Dev Gia"
    tab.visit("/contests/{district.id}/edit")
    tab.click("Remove finisher 1")
    expect tab.has_text(css(".preview"), "Ada Li has accepted a place, so can't be removed")
  })
}

test "a correction isn't saved unseen if a coach has answered meanwhile" {
  play(() => {
    district = opened(drafted())
    shown = district.editable()
    district.coach("Lakeside").send(answering(district, "Ben", :decline))
    var wanted = copy shown.setup
    wanted.limits.places = 4
    saving = Server.contests.save(district.id, Seen.of(shown.list), Edit.of(shown.setup, wanted))
    expect district.coordinator.send(saving) fails e
      and e.message == "The list has just changed. Look it over, and save again."
  })
}

test "results that haven't been saved come back after a reload" with test_tabs {
  play(() => {
    district = drafted()
    tab = editor_of(district)
    tab.click("Paste results")
    tab.type("Results", "Hal, Westbrook\nIvy, Lakeside\nAda, Lakeside")
    tab.click("Use 3 students")
    scenarios.wait(5s)
    tab.reload()
    expect tab.texts(css(".finisher b")) == ["Hal", "Ivy", "Ada"]
    tab.click("Save")
    expect district.holders() == "Hal Ivy Ada"
  })
}
