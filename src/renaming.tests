// Work is renamed while a change to it is waiting.
import calls { Seen }
import test_tabs { BrowserTab, css }
import server/scenarios { wait }
import ../share/plan { Details }
import ../share/work { Work, work_in }
import ./assignments
import ./main { play }
import ./requests { ShownRequest }
import ./school { School, edit_of, first_waiting, open_school }
import ./typing { reason_field }

with scenarios

// Ann has "Esay" on the calendar with 200 minutes, and has asked for `work` in its place.
fn ask_to_change(school: School, work: Work) -> Text {
  placed = Details { title: "Esay", work: work_in(school.english, 1, 5, 200) }
  id = school.assign(school.ann, placed.title, placed.work)
  asking = edit_of(placed, Details { ..placed, work })
  _ = school.ann.send(Server.assignments.update(id, asking, "Please"))
  id
}

fn save(tab: BrowserTab) { tab.click(css("#assignment button.primary")) }

fn rename_from_row(school: School) -> BrowserTab {
  tab = school.ann.open_tab("/assignments")
  tab.click("Edit Esay")
  tab.type("Title", "Essay")
  save(tab)
  tab
}

test "a new title reaches the calendar at once, and stays once the request has gone"
    with test_tabs {
  play(() => {
    school = open_school()
    id = ask_to_change(school, work_in(school.english, 1, 5, 280))
    ann = rename_from_row(school)
    expect school.bo.open_tab("/assignments").texts(css("tbody td:first-child")) == ["Essay"]
    expect school.nights_of(id) == [50, 50, 50, 50]
    request = first_waiting(school)
    expect request.details == Details { title: "Essay", work: work_in(school.english, 1, 5, 280) }

    school.cora.send(Server.requests.decline(Seen.of(request), "No."))
    wait(5s)
    ann.click("Withdraw Essay")
    ann.click("Withdraw it")
    expect school.titles() == ["Essay"] and school.ann.send(Server.requests.mine()).is_empty()
  })
}

test "a request that has lapsed takes the title too, and still can't be approved" with test_tabs {
  play(() => {
    school = open_school()
    id = ask_to_change(school, work_in(school.english, 1, 5, 280))
    wait(96h)
    before = first_waiting(school)
    expect rename_from_row(school).is_visible("Can't be approved")
    expect school.titles() == ["Essay"] and school.nights_of(id) == [50, 50, 50, 50]
    expect first_waiting(school)
      == ShownRequest { ..before, details: Details { ..before.details, title: "Essay" } }
  })
}

test "a title that's changed with the work waits, and so does one for another subject"
    with test_tabs {
  play(() => {
    school = open_school()
    _ = ask_to_change(school, work_in(school.english, 1, 5, 280))
    tab = school.ann.open_tab("/assignments")
    saves: [List<(Text, Text)>] = [
      [("Title", "Long essay"), ("Minutes in all", "290")],
      [(reason_field, "Pretty please")],
      [("Title", "Mural"), ("Subject", "Art"), ("Minutes in all", "280")],
      [("Title", "Big mural")],
    ]

    for changes in saves {
      tab.click("Edit Esay")
      for (field, text) in changes { tab.type(field, text) }
      save(tab)
      expect school.titles() == ["Esay"]
    }

    expect first_waiting(school).details
      == Details { title: "Big mural", work: work_in(school.art, 1, 5, 280) }
  })
}
