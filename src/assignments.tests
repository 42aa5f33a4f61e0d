// These call the server directly, as anyone with an account could.
import tasks
import server/scenarios { anonymous, kill, start, wait }
import ../share/term { Break, Term, march, spring }
import ../share/plan { ListedTerm }
import ../share/work { work_in }
import ./calendar
import ./main { play }
import ./school { moving, open_school }
import ./subjects
import ./terms

with scenarios

test "only its teacher moves an assignment, though a coordinator may remove it" {
  play(() => {
    school = open_school()
    essay = Details { title: "Essay", work: work_in(school.english, 1, 5, 100) }
    id = school.assign(school.ann, essay.title, essay.work)
    move = moving(id, essay, work_in(school.english, 2, 9, 100))
    for other in [school.bo, school.cora] {
      expect other.send(move) fails e
        and e.message == "That's Ann's assignment, so you can't change it."
    }

    removal = Server.assignments.remove(id, Seen.of(essay))
    expect school.bo.send(removal) fails e and e.kind is :forbidden
    expect anonymous().send(Server.calendar.plan(none)) fails e and e.kind is :signed_out

    moved = school.ann.send(move)
    expect school.assignments()[0].details.work.due == march(9)
    expect school.cora.send(removal) fails e and e.code == "changed_elsewhere"
    school.cora.send(Server.assignments.remove(id, Seen.of(moved)))
    expect school.titles().is_empty()
  })
}

test "an overload is refused, even a coordinator's, and work isn't counted against itself" {
  play(() => {
    school = open_school()
    id = school.assign(school.ann, "Lab", work_in(school.biology, 1, 5, 200))
    expect school.assign(school.cora, "Essay", work_in(school.english, 1, 5, 41)) fails e
      and e.message.starts_with("That would take Scientists over the limit.")

    lab = school.assignments()[0].details
    expect school.ann.send(moving(id, lab, work_in(school.biology, 1, 4, 200))) fails _
    _ = school.ann.send(moving(id, lab, work_in(school.biology, 1, 5, 240)))
    expect school.titles() == ["Lab"]
  })
}

test "six saves race for a night that has room for two" {
  play(() => {
    simulate(only: [], () => {
      school = open_school()
      quiz = Details { title: "Quiz", work: work_in(school.english, 2, 3, 25) }
      teachers = [school.ann, school.bo, school.cora]
      replies = tasks.map_index(
        6,
        i => teachers[i % 3].post_call(Server.assignments.add(school.term_id, quiz)),
      )
      expect replies.count(reply => reply.status() == 200) == 2 and school.titles().size == 2
    })
  })
}

test "an assignment is saved once, even if it's sent again after a restart" {
  play(() => {
    school = open_school()
    same_call = school.ann.with_header("idempotency-key", "essay")
    id = school.assign(same_call, "Essay", work_in(school.english, 1, 5, 40))
    kill()
    start([])
    expect school.assign(same_call, "Essay", work_in(school.english, 1, 5, 40)) == id
    expect school.titles() == ["Essay"]
  })
}

test "a start date has passed once it's midnight at the school" {
  play(() => {
    school = open_school()
    in_chicago = Term { ..spring(), time_zone: "America/Chicago" }
    _ = school.cora.send(Server.terms.update(school.term_id, Edit.of(spring(), in_chicago)))
    wait(20h)  // It's 23:00 there, and already March 2 in UTC.
    _ = school.assign(school.ann, "In time", work_in(school.art, 1, 5, 40))
    wait(1h)
    expect school.assign(school.ann, "Late", work_in(school.art, 1, 5, 40)) fails e
      and e.message == "That start date has already passed."
  })
}

test "the setup can't be pulled out from under an assignment" {
  play(() => {
    school = open_school()
    (cora, id) = (school.cora, school.term_id)
    latin = cora.send(Server.subjects.add("Latin"))
    _ = school.assign(school.ann, "Ode", work_in(latin, 22, 24, 40))

    snow = Break { id: 2, name: "Snow", first_day: march(22), last_day: march(23) }
    for changed in [Term { ..spring(), breaks: [snow] }, Term { ..spring(), last_day: march(23) }] {
      expect cora.send(Server.terms.update(id, Edit.of(spring(), changed))) fails e
        and e.message.contains("Ann's “Ode” (Mar 22 – Mar 24)")
    }

    expect cora.send(Server.terms.remove(Seen.of(ListedTerm { id, term: spring() }))) fails e
      and e.message == "A term can't be removed while it has assignments."
    expect cora.send(Server.subjects.remove(Seen.of(school.assignments()[0].subject))) fails e
      and e.message == "Latin can't be removed while it has assignments."
    expect school.assign(school.ann, "Lost", work_in("greek", 1, 5, 40)) fails e
      and e.message == "That subject has been removed."
  })
}
