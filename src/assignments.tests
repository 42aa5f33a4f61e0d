// The first scenes call the server directly, as anyone with an account could.
import tasks
import test_tabs { css }
import server/scenarios { anonymous, kill, start, wait }
import ../share/term { Break, Term, march, spring }
import ../share/plan { ListedTerm }
import ../share/work { work_in }
import ./calendar
import ./drawn { Lag }
import ./main { play }
import ./school { busy_school, edit_of, moving, open_school }
import ./state { is_allowed_at, noon, sample_state, set_by }
import ./subjects
import ./terms

with scenarios

test "only its teacher moves an assignment, though a coordinator may remove it" {
  play(() => {
    school = open_school()
    essay = Details { title: "Essay", work: work_in(school.english, 1, 5, 100) }
    id = school.assign(school.ann, essay.title, essay.work)
    move = moving(id, essay, work_in(school.english, 2, 9, 100))
    for other in [school.bo, school.cora] {
      expect other.send(move) fails e
        and e.message == "That's Ann's assignment, so you can't change it."
    }

    removal = Server.assignments.remove(id, Seen.of(essay))
    expect school.bo.send(removal) fails e and e.kind is :forbidden
    expect anonymous().send(Server.calendar.plan(none)) fails e and e.kind is :signed_out

    moved = school.ann.send(move)
    expect school.assignments()[0].details.work.due == march(9)
    expect school.cora.send(removal) fails e and e.code == "changed_elsewhere"
    school.cora.send(Server.assignments.remove(id, Seen.of(moved.details())))
    expect school.titles().is_empty()
  })
}

test "an overload is refused, even a coordinator's, and work isn't counted against itself" {
  play(() => {
    school = open_school()
    id = school.assign(school.ann, "Lab", work_in(school.biology, 1, 5, 200))
    expect school.assign(school.cora, "Essay", work_in(school.english, 1, 5, 41)) fails e
      and e.message.starts_with("That would take Scientists over the limit.")

    lab = school.assignments()[0].details
    expect school.ann.send(moving(id, lab, work_in(school.biology, 1, 4, 200))) fails _
    _ = school.ann.send(moving(id, lab, work_in(school.biology, 1, 5, 240)))
    expect school.titles() == ["Lab"]
  })
}

test "six saves race for a night that has room for two" (lags: [Lag; 6]) {
  play(() => {
    simulate(only: [], () => {
      school = open_school()
      quiz = Details { title: "Quiz", work: work_in(school.english, 2, 3, 25) }
      teachers = [school.ann, school.bo, school.cora]
      replies = tasks.map_index(6, i => {
        wait(1ms * lags[i])
        teachers[i % 3].post_call(Server.assignments.add(school.term_id, Entries.of(quiz), none))
      })

      expect replies.count(reply => reply.status() == 200) == 2 and school.titles().size == 2
    })
  })
}

test "an assignment is saved once, even if it's sent again after a restart" {
  play(() => {
    school = open_school()
    same_call = school.ann.with_header("idempotency-key", "essay")
    id = school.assign(same_call, "Essay", work_in(school.english, 1, 5, 40))
    kill()
    start([])
    expect school.assign(same_call, "Essay", work_in(school.english, 1, 5, 40)) == id
    expect school.titles() == ["Essay"]
  })
}

test "a start date has passed once it's midnight at the school" {
  play(() => {
    school = open_school()
    in_chicago = Term { ..spring(), time_zone: "America/Chicago" }
    _ = school.cora.send(Server.terms.update(school.term_id, Edit.of(spring(), in_chicago)))
    wait(20h)  // It's 23:00 there, and already March 2 in UTC.
    _ = school.assign(school.ann, "In time", work_in(school.art, 1, 5, 40))
    wait(1h)
    expect school.assign(school.ann, "Late", work_in(school.art, 1, 5, 40)) fails e
      and e.message == "That start date has already passed."
  })
}

test "an assignment can't be moved into the past, with a reason or without" {
  play(() => {
    school = open_school()
    quiz = Details { title: "Quiz", work: work_in(school.english, 8, 9, 60) }
    id = school.assign(school.ann, quiz.title, quiz.work)
    wait(24h * 3)

    backdated = Details { ..quiz, work: work_in(school.english, 1, 9, each(60, 600)) }
    reason: Remark? = each(none, some("Please"))
    expect school.ann.send(Server.assignments.update(id, edit_of(quiz, backdated), reason)) fails e
      and e.message == "That start date has already passed."
    expect school.assignments().map(it => it.details) == [quiz]
  })
}

test "a mutation that goes by the wrong time can't move an assignment into the past" {
  var before = sample_state()
  before.assignments.put("quiz", set_by("ann", work_in("art", 8, 9, 60)))

  // With 20 minutes it would go on the calendar, and with 600 it would become a request.
  backdated = set_by("ann", work_in("art", 1, 9, each(20, 600)))
  today = each(1, 4)
  is_allowed = is_allowed_at(noon(today), before, "ann", db => {
    _ = place(edit db, Moment.epoch(), "quiz", backdated, "Please") catch _ { panic("refused") }
  })

  expect is_allowed == (today == 1)
}

test "the setup can't be pulled out from under an assignment" {
  play(() => {
    school = open_school()
    (cora, id) = (school.cora, school.term_id)
    latin = cora.send(Server.subjects.add("Latin"))
    _ = school.assign(school.ann, "Ode", work_in(latin, 22, 24, 40))

    snow = Break { id: 2, name: "Snow", first_day: march(22), last_day: march(23) }
    for changed in [Term { ..spring(), breaks: [snow] }, Term { ..spring(), last_day: march(23) }] {
      expect cora.send(Server.terms.update(id, Edit.of(spring(), changed))) fails e
        and e.message.contains("Ann's “Ode” (Mar 22 – Mar 24)")
    }

    expect cora.send(Server.terms.remove(Seen.of(ListedTerm { id, term: spring() }))) fails e
      and e.message == "A term can't be removed while it has assignments."
    expect cora.send(Server.subjects.remove(Seen.of(school.assignments()[0].subject))) fails e
      and e.message == "Latin can't be removed while it has assignments."
    expect school.assign(school.ann, "Lost", work_in("greek", 1, 5, 40)) fails e
      and e.message == "That subject has been removed."
  })
}

// ## Through the page

test "the table has each assignment's spread, and offers only what the server allows"
    with test_tabs {
  play(() => {
    school = busy_school()
    school.set_limit(57)
    tab = school.ann.open_tab("/assignments")
    expect tab.texts(css("tbody tr:first-child td"))[..8] == [
      "Essay",
      "English",
      "Ann",
      "Mon, Mar 1",
      "Fri, Mar 5",
      "102",
      "4 nights of 25–26 min",
      "2",
    ]
    expect tab.texts(css("tbody td:nth-child(7)"))[1..]
      == ["3 nights of 33–34 min", "1 night of 60 min"]
    expect tab.texts(css("tbody td:nth-child(8)")) == ["2", "2", "1"]
    expect not tab.is_visible("Remove Sketch")
    expect school.cora.open_tab("/assignments").is_visible("Remove Sketch")

    tab.click("Only mine")
    expect tab.count(css("tbody tr")) == 1
    tab.click("Remove Essay")
    tab.click("Remove")
    expect school.titles() == ["Lab report", "Sketch"] and tab.is_visible("No assignments yet.")
  })
}

test "work isn't blamed for a night that's only heavy for other groups" with test_tabs {
  play(() => {
    school = busy_school()
    _ = school.assign(school.cora, "Doodle", work_in(school.art, 3, 4, 5))
    school.set_limit(57)
    expect school.cora.open_tab("/assignments?mine=true").texts(css("tbody td:nth-child(8)"))
      == ["0"]
  })
}
