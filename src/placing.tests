// A teacher chooses dates on the page.
import test_tabs { css }
import server/scenarios { becomes_true, wait }
import ../share/term { Term, march }
import ../share/work { work_in }
import ./in_editor { fill_in, reason_field }
import ./main { play }
import ./school { busy_school, open_school }
import ./subjects

with scenarios

test "a teacher sees who'd be overloaded, and takes the nearest date that fits" with test_tabs {
  play(() => {
    school = busy_school()
    tab = school.ann.open_tab("/")
    tab.click("New assignment")
    expect tab.value("Start date") == "2027-03-01" and tab.value("Subject") == school.english
    fill_in(tab, "Poems", "English", 8, 16, 91)
    expect tab.texts(css(".overloads li")) == [
      "Artists (12 students): 1 night over, reaching 90 min on Mon, Mar 15 "
        + "Also that night: Bo's “Sketch” (60 min)",
      "Scientists (20 students): 1 night over, reaching 64 min on Mon, Mar 8 "
        + "Also that night: Bo's “Lab report” (33 min)",
    ]
    expect tab.is_visible("Use Mar 16 – Mar 24")

    fill_in(tab, "Poems", "English", 16, 18, 200)
    expect tab.is_visible("The nearest due date that fits is Tue, Mar 23.")
    tab.click("Use Tue, Mar 23")
    expect tab.is_visible("It comes to 4 nights of 50 min.")
    tab.click("Put on the calendar")
    expect tab.texts(css("tbody td:first-child")) == ["Essay", "Poems"]
    expect school.assignments()[3].details.work == work_in(school.english, 16, 23, 200)
  })
}

test "an assignment that's being edited isn't counted twice, and only its teacher can open it"
    with test_tabs {
  play(() => {
    school = busy_school()
    tab = school.bo.open_tab("/assignments")
    expect not tab.is_visible("Edit Essay")
    tab.click("Edit Sketch")
    expect tab.is_visible("It comes to 1 night of 60 min.")
    expect school.ann.open_tab(tab.address())
      .is_visible("That's Bo's assignment, so you can't change it.")

    tab.type("Due date", "2027-03-20")
    tab.click("Put on the calendar")
    expect tab.has_text(css(".form-error"), "There's no school on that due date.")
    tab.click("Use Fri, Mar 19")
    tab.click("Put on the calendar")
    expect school.assignments()[2].details.work.due == march(19)
  })
}

test "of two teachers who both see room, the second is told that it has gone" with test_tabs {
  play(() => {
    school = busy_school()
    (ann, bo) = (school.ann.open_tab("/assignments/new"), school.bo.open_tab("/assignments/new"))
    fill_in(ann, "Poems", "English", 22, 23, 40)
    fill_in(bo, "Collage", "Art", 22, 23, 40)
    bo.set_network(:late_request(2s))
    bo.click("Put on the calendar")
    ann.click("Put on the calendar")
    expect becomes_true(10s, () => bo.screen().contains("That would take Artists over the limit."))
    expect becomes_true(10s, () => bo.is_visible("Use Wed, Mar 24"))
    expect bo.value("Title") == "Collage" and not school.titles().has("Collage")
  })
}

test "an assignment is added once, whatever the network does" with test_tabs {
  play(() => {
    school = busy_school()
    tab = school.ann.open_tab("/assignments/new")
    fill_in(tab, "Poems", "English", 22, 23, 20)
    tab.set_network(each(:lost_request(1), :lost_reply(1), :repeat(5s)))
    tab.click("Put on the calendar")
    wait(45s)
    expect school.titles() == ["Essay", "Lab report", "Sketch", "Poems"]
  })
}

test "each day shows whether it fits, and the preview follows the one that's picked"
    with test_tabs {
  play(() => {
    tab = busy_school().ann.open_tab("/assignments/new")
    tab.type("Minutes in all", "68")
    expect tab.texts(css(".month .fits")) == ["3"]
    expect tab.texts(css(".month > *"))[..10].join(" ") == "March M T W T F S S 1 2"
    expect tab.texts(css(".month .too-much")).join(" ") == "2 4 5 8 9 15 16 17 18 19 22 23 24 25 26"

    tab.click("Fri, Mar 5: Overloads Scientists")
    expect tab.value("Due date") == "2027-03-05" and tab.is_visible("Use Wed, Mar 3")
    expect tab.texts(css(".preview strong")) == ["Artists", "Scientists"]
    expect tab.texts(css(".pile")).join(",") == "43,43,42,42,,,43,43,76,75,33,"
    expect tab.texts(css(".pile.over")) == ["76", "75"]
  })
}

test "the preview of an edit leaves out the assignment's old place" with test_tabs {
  play(() => {
    tab = busy_school().bo.open_tab("/assignments")
    tab.click("Edit Lab report")
    tab.type("Due date", "2027-03-15")
    expect tab.texts(css(".preview strong")) == ["Scientists"]
    expect tab.texts(css(".pile"))[..7] == ["26", "26", "50", "50", "25", "25", ""]
  })
}

test "a later term is judged and previewed by its own limit and work" with test_tabs {
  play(() => {
    school = busy_school()
    next = Term { name: "Next", first_day: march(29), last_day: march(31), nightly_limit: 20 }
    tab = school.ann.open_tab("/assignments?term={school.cora.send(Server.terms.add(next))}")
    tab.click("New assignment")
    fill_in(tab, "Collage", "Art", 29, 31, 41)
    expect tab.texts(css(".overloads li"))
      == ["Artists (12 students): 1 night over, reaching 21 min on Mon, Mar 29"]
    tab.type("Minutes in all", "40")
    tab.click("Put on the calendar")

    tab.click("Edit Collage")
    tab.type("Due date", "2027-03-30")
    tab.type(reason_field, "It's for the show.")
    tab.click("Ask for approval")
    cora = school.cora.open_tab("/approvals")
    expect cora.texts(css(".pile")) == ["40", "", ""] and cora.texts(css(".pile.over")) == ["40"]
  })
}

test "overdue work is only offered due dates that are still to come" with test_tabs {
  play(() => {
    school = busy_school()
    wait(24h * 7)
    tab = school.ann.open_tab("/assignments")
    tab.click("Edit Essay")
    expect tab.texts(css(".month button")).join(" ") == "9 15 16 17 18 19 22 23 24 25 26"
  })
}

test "work in a subject that no group takes needs no approval, and is in no chart" with test_tabs {
  play(() => {
    school = open_school()
    _ = school.cora.send(Server.subjects.add("Latin"))
    tab = school.ann.open_tab("/assignments/new")
    fill_in(tab, "Ode", "Latin", 1, 2, 600)
    expect tab.is_visible("This needs no approval.")
    expect tab.is_visible("No group takes this subject yet, so it won't show in the charts.")
    tab.click("Put on the calendar")
    expect school.titles() == ["Ode"] and school.first_week() == [[0, 0, 0, 0], [0, 0, 0, 0]]
  })
}
