// Work is renamed while a change to it is waiting.
import test_tabs { BrowserTab, css }
import server/scenarios { wait }
import ../share/plan { Assignment, Details }
import ../share/term { march }
import ../share/work { Work, with_nights, work_in }
import ./assignments
import ./in_editor { press_save, reason_field }
import ./main { play }
import ./requests { ShownRequest }
import ./school { School, ask_for_essay, edit_of, first_waiting, open_school }

with scenarios

// Ann has "Esay" on the calendar with 200 minutes, and has asked for `work` in its place.
fn misspelled_essay(school: School, work: Work) -> Text {
  school.assign_then_ask("Esay", work_in(school.english, 1, 5, 200), work)
}

fn rename_from_row(school: School) -> BrowserTab {
  tab = school.ann.open_tab("/assignments")
  tab.click("Edit Esay")
  expect tab.screen().contains("the work on the calendar is renamed at once")
  tab.type("Title", "Essay")
  press_save(tab)
  tab
}

test "a new title reaches the calendar at once, and stays once the request has gone"
    with test_tabs {
  play(() => {
    school = open_school()
    id = misspelled_essay(school, work_in(school.english, 1, 5, 280))
    ann = rename_from_row(school)
    expect school.bo.open_tab("/assignments").texts(css("tbody td:first-child")) == ["Essay"]
    expect school.nights_of(id) == [50, 50, 50, 50]
    expect first_waiting(school).details
      == Details { title: "Essay", work: work_in(school.english, 1, 5, 280) }

    school.decline_first("No.")
    wait(5s)
    ann.click("Withdraw Essay")
    ann.click("Withdraw it")
    expect school.titles() == ["Essay"] and school.ann.send(Server.requests.mine()).is_empty()
  })
}

test "a request that has lapsed takes the title too, and still can't be approved" with test_tabs {
  play(() => {
    school = open_school()
    id = misspelled_essay(school, work_in(school.english, 1, 5, 280))
    wait(96h)
    before = first_waiting(school)
    expect rename_from_row(school).is_visible("Can't be approved")
    expect school.titles() == ["Essay"] and school.nights_of(id) == [50, 50, 50, 50]
    expect first_waiting(school)
      == ShownRequest { ..before, details: Details { ..before.details, title: "Essay" } }
  })
}

test "an approval outlasts a rename, whatever has become of the request" with test_tabs {
  set_time_limit(2m)
  (is_declined, start, today) = (each(false, true), each(1, 2), each(1, 3, 5))
  play(() => {
    school = open_school()
    id = misspelled_essay(school, with_nights(work_in(school.english, 1, 5, 280), [(2, 40)]))
    school.approve_first()
    placed = school.assignment(id)
    school.ask_to_change(id, Work { ..placed.details.work, start: march(start), minutes: 300 })
    if is_declined { school.decline_first("No.") }

    wait(24h * (today - 1))
    _ = rename_from_row(school)
    expect school.assignment(id)
      == Assignment { ..placed, details: Details { ..placed.details, title: "Essay" } }

    // A declined request is asked for again, unless the editor opens it with a start that has
    // passed.
    [request] = school.ann.send(Server.requests.mine()) else panic("it's still a request")
    is_stuck = today == 5 or (is_declined and start == 2 and today == 3)
    expect request.details.title == "Essay"
      and (request.refusal is not none) == (is_declined and is_stuck)
    expect request.details.work.start
      == march(if start == 2 and today == 3 and not is_stuck { 3 } else { start })
  })
}

test "a lapsed request with nothing on the calendar still can't be renamed" {
  play(() => {
    school = open_school()
    (id, essay) = ask_for_essay(school)
    wait(96h)
    renaming = edit_of(essay, Details { ..essay, title: "Long essay" })
    expect school.ann.send(Server.assignments.update(id, renaming, none)) fails e
      and e.message == "That start date has already passed."
  })
}

test "a title that's changed with the work waits, and so does one for another subject"
    with test_tabs {
  play(() => {
    school = open_school()
    _ = misspelled_essay(school, work_in(school.english, 1, 5, 280))
    tab = school.ann.open_tab("/assignments")
    saves: [List<(Text, Text)>] = [
      [("Title", "Long essay"), ("Minutes in all", "290")],
      [(reason_field, "Pretty please")],
      [("Title", "Mural"), ("Subject", "Art"), ("Minutes in all", "280")],
      [("Title", "Big mural")],
    ]

    for changes in saves {
      tab.click("Edit Esay")
      for (field, text) in changes { tab.type(field, text) }
      press_save(tab)
      expect school.titles() == ["Esay"]
    }

    expect first_waiting(school).details
      == Details { title: "Big mural", work: work_in(school.art, 1, 5, 280) }
  })
}

test "renaming a request that now fits puts its work on the calendar, with no approver"
    with test_tabs {
  play(() => {
    school = open_school()
    id = misspelled_essay(school, work_in(school.english, 1, 5, 280))
    school.set_limit(70)
    tab = school.ann.open_tab("/assignments/{id}/edit")
    tab.type("Title", "Essay")
    tab.click("Put on the calendar")
    expect school.titles() == ["Essay"] and school.nights_of(id) == [70, 70, 70, 70]
    expect school.assignment(id).approver is none
    expect school.ann.send(Server.requests.mine()).is_empty()
  })
}

test "a title that was changed with the work only reaches the calendar by way of another"
    with test_tabs {
  play(() => {
    school = open_school()
    id = misspelled_essay(school, work_in(school.english, 1, 5, 280))
    tab = school.ann.open_tab("/assignments")
    saves = [
      ("Long essay", "Esay"),
      ("Long essay", "Esay"),
      ("Long", "Long"),
      ("Long essay", "Long essay"),
    ]

    for (typed, on_calendar) in saves {
      tab.click("Edit {school.titles()[0]}")
      tab.type("Title", typed)
      tab.type("Minutes in all", "290")
      tab.click("Ask for approval")
      expect school.titles() == [on_calendar] and school.nights_of(id) == [50, 50, 50, 50]
      expect first_waiting(school).details
        == Details { title: typed, work: work_in(school.english, 1, 5, 290) }
    }
  })
}

test "the editor only speaks of renaming at once while a change in the same subject is asked for"
    with test_tabs {
  play(() => {
    school = open_school()
    (light, heavy) = (work_in(school.english, 1, 5, 20), work_in(school.english, 1, 5, 280))
    ids = [
      school.assign_then_ask("Changed", light, heavy),
      school.assign_then_ask("Recast", light, Work { ..heavy, subject_id: school.art }),
      school.assign(school.ann, "Placed", light),
      school.ask(school.ann, "Asked", heavy),
    ]

    for i, id in ids {
      screen = school.ann.open_tab("/assignments/{id}/edit").screen()
      expect screen.contains("is renamed at once") == (i == 0)
    }
  })
}
