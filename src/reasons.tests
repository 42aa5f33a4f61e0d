// A reason belongs to the one unfinished assignment that it was typed beside.
import test_tabs { BrowserTab, css }
import server/scenarios { wait }
import ./main { play }
import ./placing { fill_in }
import ./school { ask_for_essay, first_waiting, open_school }
import ./typing { reason_field }

with scenarios

const better_reason = "The board moved the deadline"

test "a reason that was left at school doesn't replace one from home, unless it's chosen"
    with test_tabs {
  play(() => {
    school = open_school()
    _ = ask_for_essay(school)
    tab = school.ann.open_tab("/assignments")
    tab.click("Change Essay")
    tab.type(reason_field, "Because the")
    tab.click("Calendar")

    home = school.ann.open_tab("/assignments", browser: "home")
    home.click("Change Essay")
    home.type(reason_field, better_reason)
    home.click("Ask for approval")

    tab.click("Assignments")
    tab.click("Change Essay")
    expect tab.value(reason_field) == "Because the"
    expect tab.screen().contains("This changed to “{better_reason}” while you were editing.")
    tab.type("Minutes in all", "270")
    for _ in 0..2 { tab.click("Ask for approval") }
    expect first_waiting(school).reason == better_reason

    choice = each("Use theirs", "Keep mine")
    tab.click(choice)
    tab.click("Ask for approval")
    request = first_waiting(school)
    expect request.reason == if choice == "Keep mine" { "Because the" } else { better_reason }
    expect request.details.work.minutes == 270
  })
}

fn begin_project(tab: BrowserTab) {
  fill_in(tab, "Project", "English", 15, 19, 280)
  tab.type(reason_field, "The board")
}

test "a reason outlasts the saving of other work, but not Discard" with test_tabs {
  play(() => {
    school = open_school()
    monday = school.ann.open_tab("/assignments/new")
    begin_project(monday)
    monday.close()
    wait(24h)

    tab = school.ann.open_tab("/assignments/new")
    fill_in(tab, "Quiz", "English", 2, 3, 20)
    tab.click("Put on the calendar")
    tab.click("New assignment")
    tab.click("Continue here")
    expect tab.value("Title") == "Project" and tab.value(reason_field) == "The board"

    tab.reload()
    tab.click("Discard")
    fill_in(tab, "Poems", "English", 3, 4, 90)
    expect tab.value(reason_field) == ""
  })
}

test "two new assignments in two tabs each have their own reason" with test_tabs {
  play(() => {
    school = open_school()
    first = school.ann.open_tab("/assignments/new")
    begin_project(first)
    second = school.ann.open_tab("/assignments/new")
    fill_in(second, "Poems", "English", 2, 3, 90)
    expect second.value(reason_field) == ""
    second.type(reason_field, "The poet")

    for tab in [first, second] { tab.reload() }
    expect first.value("Title") == "Project" and first.value(reason_field) == "The board"
    expect second.value("Title") == "Poems" and second.value(reason_field) == "The poet"
  })
}
