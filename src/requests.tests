// The first scenes call the server directly, as anyone with an account could.
import calls { Edit }
import tasks
import test_tabs { css }
import server/scenarios { kill, start, wait }
import ../share/plan { ListedTerm }
import ../share/term { Term, march, spring }
import ../share/work { work_in }
import ./assignments
import ./drawn { Lag }
import ./in_editor { fill_in, reason_field }
import ./main { play }
import ./school { ask_for_essay, busy_school, edit_of, first_waiting, moving, open_school }
import ./terms

with scenarios

test "a request stays off the calendar until a coordinator approves it" {
  play(() => {
    school = open_school()
    id = school.ask(school.ann, "Epic", work_in(school.english, 2, 3, 90))
    kill()
    start([])
    seen = Seen.of(first_waiting(school))
    for teacher in [school.ann, school.bo] {
      expect teacher.send(Server.requests.approve(seen)) fails e and e.kind is :forbidden
      expect teacher.send(Server.requests.decline(seen, "No")) fails e and e.kind is :forbidden
    }

    expect school.bo.send(Server.assignments.open(id)) fails e and e.kind is :not_found
    expect school.bo.send(Server.requests.withdraw(id, Seen.of(seen.value.details))) fails e
      and e.kind is :not_found
    expect school.titles().is_empty() and school.cora.send(Server.requests.mine()).is_empty()

    school.cora.send(Server.requests.approve(seen))
    expect school.assignments()[0].teacher == "Ann"
      and school.assignments()[0].approver == "Coordinator"
    expect school.ann.send(Server.requests.mine()).is_empty()
  })
}

test "the queue is in the order of start dates, and only a coordinator is given its size" {
  play(() => {
    school = open_school()
    _ = school.ask(school.ann, "Later", work_in(school.english, 8, 9, 90))
    _ = school.ask(school.bo, "Sooner", work_in(school.art, 2, 3, 90))
    expect school.cora.send(Server.requests.waiting()).map(it => it.teacher) == ["Bo", "Ann"]
    expect school.cora.send(Server.requests.counts())
      == Counts { to_answer: 2, declined: 0, unapprovable: 0, own: 0 }
    expect school.ann.send(Server.requests.counts())
      == Counts { to_answer: 0, declined: 0, unapprovable: 0, own: 1 }
  })
}

test "work that fits goes on the calendar, even if it comes with a reason" {
  play(() => {
    school = open_school()
    _ = school.ask(school.ann, "Haiku", work_in(school.english, 2, 3, 60))
    expect school.assignments()[0].approver is none
  })
}

test "an approval lasts through a new title, but can't be stretched to other work" {
  play(() => {
    school = open_school()
    id = school.ask(school.ann, "Epic", work_in(school.english, 2, 3, 90))
    request = first_waiting(school)
    school.approve_first()

    saga = Details { ..request.details, title: "Saga" }
    _ = school.ann.send(Server.assignments.update(id, edit_of(request.details, saga), none))
    expect school.assignments()[0].approver == "Coordinator"
    expect school.ann.send(moving(id, saga, work_in(school.english, 2, 3, 91))) fails _
    expect school.ann.send(moving(id, saga, work_in(school.english, 3, 4, 90))) fails _
    _ = school.ann.send(moving(id, saga, work_in(school.english, 2, 3, 80)))
    expect school.assignments()[0].approver is none
  })
}

test "approved work can be cut at once, and can change subject at once if it then fits" {
  play(() => {
    school = open_school()
    (id, essay) = ask_for_essay(school)
    school.approve_first()

    shorter = school.ann.send(moving(id, essay, work_in(school.english, 1, 5, 260))).details()
    expect school.first_week() == [[65, 65, 65, 65], [65, 65, 65, 65]]
    _ = school.ann.send(moving(id, shorter, work_in(school.art, 1, 5, 240)))
    expect school.first_week() == [[60, 60, 60, 60], [0, 0, 0, 0]]
  })
}

test "a request isn't approved on stale figures, or after its last night" {
  play(() => {
    school = busy_school()
    _ = school.ask(school.ann, "Epic", work_in(school.english, 1, 2, 40))
    stale = Seen.of(first_waiting(school))
    _ = school.assign(school.bo, "Quiz", work_in(school.art, 1, 2, 30))
    expect school.cora.send(Server.requests.approve(stale)) fails e
      and e.code == "changed_elsewhere"

    wait(24h)
    expect school.approve_first() fails e
      and e.message == "There's no school night left before it's due."
  })
}

test "of an approval and a refusal at the same moment, just one counts" (lags: [Lag; 2]) {
  play(() => {
    simulate(only: [], () => {
      school = open_school()
      _ = school.ask(school.ann, "Epic", work_in(school.english, 2, 3, 90))
      seen = Seen.of(first_waiting(school))
      answers = [Server.requests.approve(seen), Server.requests.decline(seen, "No")]
      worked = tasks.map_index(2, i => {
        wait(1ms * lags[i])
        school.cora.post_call(answers[i]).status() == 200
      })

      expect worked[0] != worked[1] and school.titles().has("Epic") == worked[0]
    })
  })
}

test "a request goes when its assignment or its term does" {
  play(() => {
    school = open_school()
    rushed = work_in(school.english, 2, 3, 90)
    id = school.assign_then_ask("Epic", work_in(school.english, 2, 4, 90), rushed)
    school.cora.send(Server.assignments.remove(id, Seen.of(school.assignment(id).details)))
    expect school.ann.send(Server.requests.mine()).is_empty()

    _ = school.ask(school.ann, "Epic", rushed)
    school.cora.send(Server.terms.remove(Seen.of(ListedTerm {
      id: school.term_id,
      term: spring(),
    })))

    expect school.ann.send(Server.requests.mine()).is_empty()
  })
}

test "removing a term leaves the other terms' requests" {
  play(() => {
    school = open_school()
    _ = school.ask(school.ann, "Epic", work_in(school.english, 2, 3, 90))
    term = Term { name: "Next", first_day: march(29), last_day: march(31) }
    id = school.cora.send(Server.terms.add(term))
    school.cora.send(Server.terms.remove(Seen.of(ListedTerm { id, term })))
    expect school.ann.send(Server.requests.mine()).map(it => it.details.title) == ["Epic"]
  })
}

// ## Through the page

test "a teacher asks, and the coordinator sees the harm and approves" with test_tabs {
  play(() => {
    school = busy_school()
    (ann, cora) = (school.ann.open_tab("/assignments/new"), school.cora.open_tab("/approvals"))
    fill_in(ann, "Poems", "English", 3, 5, 20)
    ann.type(reason_field, "The poet visits on Friday.")
    ann.click("Ask for approval")
    expect ann.is_visible("Waiting") and ann.texts(css("tbody td:first-child")) == ["Essay"]

    wait(5s)
    expect cora.texts(css("nav .badge")) == ["1"]
      and cora.is_visible("“The poet visits on Friday.”")
    expect cora.is_visible("20 min from Wed, Mar 3, due Fri, Mar 5")
    expect cora.texts(css(".overloads li")) == [
      "Scientists (20 students): 2 nights over, reaching 69 min on Wed, Mar 3 "
        + "Also that night: Ann's “Essay” (25 min), Bo's “Lab report” (34 min)",
    ]
    expect cora.texts(css(".pile.over")) == ["69", "68"]
    cora.click("Approve Poems")
    expect cora.is_visible("Poems is on the calendar.")
      and cora.is_visible("Nothing is waiting for you.")

    wait(5s)
    expect ann.is_visible("Approved by Coordinator") and not ann.is_visible("Waiting")
    ann.click("Calendar")
    expect ann.texts(css(".heat.heat-over")) == ["69", "68"]
  })
}

test "a request that there's now room for stays off the calendar until it's approved"
    with test_tabs {
  play(() => {
    school = open_school()
    (id, _) = ask_for_essay(school)
    school.set_limit(70)
    cora = school.cora.open_tab("/approvals")
    expect school.titles().is_empty()
    expect cora.is_visible("There's room for this now, so it overloads nobody.")

    cora.click("Approve Essay")
    expect school.nights_of(id) == [70, 70, 70, 70]
    expect school.ann.open_tab("/assignments").is_visible("Approved by Coordinator")
  })
}

test "a request whose subject has been removed can't be approved" with test_tabs {
  play(() => {
    school = open_school()
    _ = school.ask(school.bo, "Mural", work_in(school.art, 1, 5, 280))
    cora = school.cora.open_tab("/setup")
    for name in ["Artists", "Art"] {
      cora.click("Remove {name}")
      cora.click("Remove")
    }

    cora.visit("/approvals")
    expect cora.is_visible("Can't be approved") and cora.is_visible("Removed subject · Bo")
    expect cora.is_visible("That subject has been removed.") and cora.is_disabled("Approve Mural")
    expect school.bo.open_tab("/").texts(css("nav .badge")) == ["1"]
  })
}

test "approved work needs a new approval for a new subject" with test_tabs {
  play(() => {
    school = open_school()
    (id, essay) = ask_for_essay(school)
    school.approve_first()
    expect school.ann.send(moving(id, essay, work_in(school.art, 1, 5, 280))) fails e
      and e.message.starts_with("That would take Artists over the limit.")

    ann = school.ann.open_tab("/assignments/{id}/edit")
    ann.type("Subject", "Art")
    warning = "Artists (12 students): 4 nights over, reaching 70 min on Mon, Mar 1"
    expect ann.texts(css(".overloads li")) == [warning]
    expect ann.texts(css(".pile.over")) == ["70", "70", "70", "70"]
    expect ann.is_visible("Fri, Mar 5: Overloads Artists") and ann.is_visible("Use Tue, Mar 9")

    ann.type(reason_field, "It's illustrated now.")
    ann.click("Ask for approval")
    expect ann.is_visible("Waiting") and ann.is_visible("Approved by Coordinator")
    expect school.assignments().map(it => it.details) == [essay]

    cora = school.cora.open_tab("/approvals")
    expect cora.texts(css(".overloads li")) == [warning]
    cora.click("Approve Essay")
    expect school.assignments().map(it => it.subject.name) == ["Art"]
  })
}

test "a declined teacher reads why, and moves to a date that fits" with test_tabs {
  play(() => {
    school = open_school()
    _ = school.ask(school.ann, "Epic", work_in(school.english, 2, 3, 90))
    cora = school.cora.open_tab("/approvals")
    cora.click("Decline Epic")
    cora.type("Tell Ann why", "Give them another night.")
    cora.click("Decline it")
    expect cora.count(css("nav .badge")) == 0

    ann = school.ann.open_tab("/assignments")
    expect ann.texts(css("nav .badge")) == ["1"]
      and ann.is_visible("The coordinator says: Give them another night.")
    ann.click("Change Epic")
    ann.click("Use Thu, Mar 4")
    ann.click("Put on the calendar")
    expect school.titles() == ["Epic"] and not ann.is_visible("Declined")
  })
}

test "a teacher who is changing a request sees that it has been declined meanwhile" with test_tabs {
  play(() => {
    school = open_school()
    id = school.ask(school.ann, "Epic", work_in(school.english, 2, 3, 90))
    ann = school.ann.open_tab("/assignments/{id}/edit")
    school.decline_first("Not that week.")
    wait(5s)
    expect ann.is_visible("The coordinator says: Not that week.")
  })
}

test "every screen from which a reply can be erased shows it, for as long as it stands"
    with test_tabs {
  set_time_limit(2m)
  play(() => {
    school = open_school()
    epic = Details { title: "Epic", work: work_in(school.english, 2, 3, 90) }

    // With 60 minutes the request changes work that's on the calendar, and with 61 it's for new
    // work.
    id = school.ask(school.ann, epic.title, work_in(school.english, 2, 3, each(60, 61)))
    school.ask_to_change(id, epic.work)
    ann = school.ann.open_tab("/assignments")
    if each(false, true) { ann.click("Change Epic") }

    school.decline_first("No.")
    if each(false, true) { ann.reload() } else { wait(5s) }
    expect ann.is_visible("The coordinator says: No.")

    reply = school.ann.send(Server.assignments.open(id)).refusal
    _ = school.ann.send(
      Server.assignments.update(
        id,
        edit_of(epic, epic),
        "Pretty please",
        seen_reply: reply,
        seen_reason: "Please",
      )
    )
    wait(5s)
    expect not ann.is_visible("The coordinator says: No.")
  })
}

test "an assignment stays put while a change waits, and when that's withdrawn" with test_tabs {
  play(() => {
    school = busy_school()
    (before, tab) = (school.assignments(), school.ann.open_tab("/assignments"))
    tab.click("Edit Essay")
    tab.type("Due date", "2027-03-02")
    tab.type(reason_field, "Reports are due.")
    tab.click("Ask for approval")
    expect tab.is_visible("On the calendar now: 102 min from Mon, Mar 1, due Fri, Mar 5")
    tab.click("Withdraw Essay")
    tab.click("Withdraw it")
    expect not tab.is_visible("Waiting") and school.assignments() == before
  })
}

test "requests come ten at a time, and a page that's emptied gives way to the one before"
    with test_tabs {
  play(() => {
    school = open_school()
    for n in 1..=10 {
      _ = school.ask(school.ann, "Epic {n}", work_in(school.art, 8, 9, 90))
    }

    _ = school.ask(school.ann, "Urgent", work_in(school.art, 2, 3, 90))

    ann = school.ann.open_tab("/assignments")
    expect ann.count(css("article")) == 10
    ann.click("Page 2")
    expect ann.texts(css("article h3")) == ["Urgent"]

    cora = school.cora.open_tab("/approvals")
    expect cora.count(css("article")) == 10 and cora.texts(css("article h3"))[0] == "Urgent"
    cora.click("Page 2")
    expect cora.texts(css("article h3")) == ["Epic 10"]
    cora.click("Approve Epic 10")
    expect cora.count(css("article")) == 10 and not cora.is_visible("Page 2")
  })
}

test "a teacher isn't offered the coordinator's screens, and is refused them" with test_tabs {
  play(() => {
    tab = open_school().ann.open_tab("/")
    expect tab.texts(css("header nav a")) == ["Calendar", "Assignments"]
    for address in ["/approvals", "/setup", "/setup/new-term", "/people"] {
      tab.visit(address)
      expect tab.texts(css("h1")) == ["You don't have permission to do that."]
    }
  })
}
