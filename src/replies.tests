// A coordinator's reply stays until its teacher has been shown it.
import test_tabs { BrowserTab, css }
import server/scenarios { wait }
import ../share/plan { Details, Remark }
import ../share/work { work_in }
import ./assignments
import ./in_editor { reason_field }
import ./main { play }
import ./requests
import ./school { ask_for_essay, edit_of, first_waiting, open_school }

with scenarios

test "a save that crosses a reply is refused, and works once the reply is shown" with test_tabs {
  play(() => {
    school = open_school()
    (id, _) = ask_for_essay(school)
    wait(each(0h, 24h))  // A day later, the editor opens with a start that has moved.
    ann = school.ann.open_tab("/assignments/{id}/edit")
    ann.type("Title", "Long essay")
    ann.type(reason_field, "It's their last.")
    ann.set_network(:late_request(2s))
    ann.click("Ask for approval")
    school.decline_first("Not in exam week.")
    wait(10s)

    expect ann.is_visible("The coordinator says: Not in exam week.")
    expect ann.has_text(css(".form-error"), "The coordinator has replied")
    expect ann.value("Title") == "Long essay"
    ann.set_network(:ok)
    ann.click("Ask for approval")
    request = first_waiting(school)
    expect request.details.title == "Long essay" and request.reason == "It's their last."
  })
}

// Each way in which a teacher's call does away with a request.
type Eraser = ask_again | settle | withdraw | remove

fn erase(tab: BrowserTab, eraser: Eraser) {
  match eraser {
    :ask_again => tab.click("Ask for approval")
    :settle => tab.click("Put on the calendar")
    :withdraw => {
      tab.click("Withdraw Epic")
      tab.click("Withdraw it")
    }
    :remove => {
      tab.click("Remove Epic")
      tab.click("Remove")
    }
  }
}

test "whatever a teacher does, a reply goes only once it has been on their screen" with test_tabs {
  set_time_limit(5m)
  (eraser, is_in_flight) = (Eraser.all[each(0..Eraser.all.size)], each(true, false))

  // An earlier reply may be on the screen, even one with the same words.
  earlier: Remark? = each(none, some("Why?"), some("No."))
  play(() => {
    school = open_school()
    epic = Details { title: "Epic", work: work_in(school.english, 2, 3, 90) }
    id = school.assign_then_ask(epic.title, work_in(school.english, 2, 3, 10), epic.work)
    if earlier is some(reply) { school.decline_first(reply) }

    editor = "/assignments/{id}/edit"
    tab = school.ann.open_tab(if eraser is :ask_again | :settle { editor } else { "/assignments" })
    if eraser is :settle { tab.type("Minutes in all", "60") }
    if is_in_flight {
      tab.set_network(:late_request(5s))
      erase(tab, eraser)
    }

    // She answers the earlier reply from another device.
    if school.ann.send(Server.assignments.open(id)).refusal is some(reply) {
      _ = school.ann.send(
        Server.assignments.update(id, edit_of(epic, epic), "Please", seen_reply: reply)
      )
    }

    school.decline_first("No.")
    wait(20s)
    expect school.ann.send(Server.requests.counts()).declined == 1
    expect tab.is_visible("The coordinator says: No.")

    tab.set_network(:ok)
    erase(tab, eraser)
    expect school.ann.send(Server.requests.counts()).declined == 0
  })
}
