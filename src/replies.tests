// A coordinator's reply stays until its teacher has been shown it.
import calls { Seen }
import test_tabs { css }
import server/scenarios { wait }
import ../share/plan { Remark }
import ./main { play }
import ./requests
import ./school { School, ask_for_essay, first_waiting, open_school }

with scenarios

fn decline_first(school: School, reply: Remark) {
  school.cora.send(Server.requests.decline(Seen.of(first_waiting(school)), reply))
}

test "a save that crosses a reply is refused, and works once the reply is shown" with test_tabs {
  play(() => {
    school = open_school()
    (id, _) = ask_for_essay(school)
    ann = school.ann.open_tab("/assignments/{id}/edit")
    ann.type("Title", "Long essay")
    ann.type("Or tell the coordinator why it can't move", "It's their last.")
    ann.set_network(:late_request(2s))
    ann.click("Ask for approval")
    decline_first(school, "Not in exam week.")
    wait(10s)

    expect ann.is_visible("The coordinator says: Not in exam week.")
    expect ann.has_text(css(".form-error"), "The coordinator has replied")
    expect ann.value("Title") == "Long essay"
    ann.set_network(:ok)
    ann.click("Ask for approval")
    request = first_waiting(school)
    expect request.details.title == "Long essay" and request.reason == "It's their last."
  })
}
