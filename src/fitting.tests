// A teacher fits their work around their colleagues', on the page.
import calls { Seen }
import test_tabs { css }
import server/scenarios { becomes_true, wait }
import ../share/work { with_nights, work_in }
import ./assignments
import ./in_editor { enter_essay, fill_in, minutes_shown, reason_field, settings_shown }
import ./main { play }
import ./school { open_school }

with scenarios

const fit = "Fit around other work"

test "where no due date fits, fitting fills in the form and saves nothing" with test_tabs {
  play(() => {
    school = open_school()
    (tab, _) = enter_essay(school)
    expect tab.texts(css(".overloads li")) == [
      "Artists (12 students): 1 night over, reaching 98 min on Tue, Mar 2 "
        + "Also that night: Bo's “Sketch” (60 min)",
    ]
    expect not tab.has_text(css(".verdict"), "No due date fits")
      and tab.count(css(".month .fits")) == 0
    is_set = each(false, true)
    if is_set { tab.type("Minutes on Thu, Mar 4", "51") }

    tab.click(fit)
    expect minutes_shown(tab) == if is_set { "60, 0, 40, 51" } else { "56, 0, 40, 55" }
    expect settings_shown(tab) == ["", "0", "40", if is_set { "51" } else { "" }]
    expect tab.is_visible("This needs no approval.") and not school.titles().has("Essay")
  })
}

test "the editor only says that no due date fits where it doesn't offer fitting" with test_tabs {
  play(() => {
    school = open_school()
    _ = school.assign(school.bo, "Sketch", work_in(school.art, 2, 3, 60))
    tab = school.ann.open_tab("/assignments/new")
    fill_in(tab, "Essay", "English", 1, 5, 150)
    expect tab.texts(css(".verdict button")) == [fit, "Use Mar 15 – Mar 19"]
    expect tab.texts(css(".verdict p")) == ["Starting later would also work."]

    tab.type("Minutes in all", "181")
    expect tab.texts(css(".verdict button")) == ["Use Mar 15 – Mar 19"]
    expect tab.texts(css(".verdict p")) == [
      "It has 1 minute too many to fit around other work.",
      "No due date fits with this start date, but starting later does.",
    ]

    // The term's last week has no later start.
    _ = school.assign(school.bo, "Collage", work_in(school.art, 23, 24, 60))
    fill_in(tab, "Essay", "English", 22, 26, 150)
    expect becomes_true(10s, () => tab.texts(css(".verdict button")) == [fit])
    expect tab.texts(css(".verdict p"))
      == ["You could also try another start date, or fewer minutes."]
    tab.type("Minutes in all", "181")
    expect tab.is_visible("No due date fits. Try another start date, or fewer minutes.")
  })
}

test "work that can't fit is told how many minutes too many it has" with test_tabs {
  play(() => {
    (tab, _) = enter_essay(open_school())
    tab.type("Minutes in all", "161")
    expect tab.is_visible("It has 1 minute too many to fit around other work.")
    expect not tab.is_visible(fit)
    tab.type("Minutes in all", "160")
    tab.click(fit)
    expect minutes_shown(tab) == "60, 0, 40, 60"
  })
}

test "a night that its teacher has set gives no more room than that" with test_tabs {
  play(() => {
    tab = open_school().ann.open_tab("/assignments/new")
    fill_in(tab, "Essay", "English", 1, 5, 200)
    tab.type("Minutes on Tue, Mar 2", "0")
    expect tab.is_visible("It has 20 minutes too many to fit around other work.")
  })
}

test "a fit that a colleague overtakes is refused and can be made again, and then stays put"
    with test_tabs {
  play(() => {
    school = open_school()
    (tab, sketch) = enter_essay(school)
    tab.click(fit)
    tab.set_network(:late_request(2s))
    tab.click("Put on the calendar")
    _ = school.assign(school.bo, "Doodle", work_in(school.art, 1, 2, 5))
    expect becomes_true(10s, () => tab.screen().contains("That would take Artists over the limit."))
    tab.set_network(:ok)
    expect becomes_true(10s, () => tab.is_visible(fit))
    expect settings_shown(tab) == ["", "0", "40", ""]

    tab.click(fit)
    tab.click("Put on the calendar")
    id = school.assignments().first_where(it => it.details.title == "Essay")?.id
      else panic("unsaved")
    expect school.nights_of(id) == [55, 0, 40, 56]
    school.bo.send(Server.assignments.remove(sketch, Seen.of(school.assignment(sketch).details)))
    expect school.nights_of(id) == [55, 0, 40, 56]
  })
}

test "begun work is fitted into the nights that it has left" with test_tabs {
  play(() => {
    school = open_school()
    id = school.assign(school.ann, "Essay", work_in(school.english, 1, 5, 240))
    _ = school.assign(school.bo, "Sketch", work_in(school.art, 8, 9, 30))
    wait(24h * 3)
    tab = school.ann.open_tab("/assignments/{id}/edit")
    tab.click("Tue, Mar 9: Fits")
    tab.click("Put on the calendar")
    expect school.nights_of(id) == [60, 60, 60, 30, 30]

    tab.click("Edit Essay")
    tab.type("Minutes in all", "270")
    expect tab.texts(css(".overloads li")) == [
      "Artists (12 students): 1 night over, reaching 75 min on Mon, Mar 8 "
        + "Also that night: Bo's “Sketch” (30 min)",
    ]
    tab.click(fit)
    tab.click("Put on the calendar")
    expect school.nights_of(id) == [60, 60, 60, 60, 30]
  })
}

test "a warning leaves out work that has no minutes on the worst night, and its own old place"
    with test_tabs {
  play(() => {
    school = open_school()
    _ = school.assign(school.bo, "Mural", with_nights(work_in(school.art, 1, 3, 20), [(1, 0)]))
    _ = school.assign(school.cora, "Lab", work_in(school.biology, 1, 2, 5))
    id = school.assign(school.ann, "Essay", work_in(school.english, 1, 2, 30))
    ann = school.ann.open_tab("/assignments/{id}/edit")
    ann.type("Minutes in all", "70")
    named: List<Text> = ["Also that night: Coordinator's “Lab” (5 min)"]
    expect ann.count(css(".overloads li")) == 2 and ann.texts(css(".overloads small")) == named

    ann.type(reason_field, "It has grown.")
    ann.click("Ask for approval")
    expect school.cora.open_tab("/approvals").texts(css(".overloads small")) == named
  })
}
