import calls { Seen }
import server/access_test { Customer }
import server/scenarios { anonymous }
import server/two_worlds
import ../share/assignment_form { Entries }
import ../share/plan { Details }
import ../share/term { spring }
import ../share/work { work_in }
import ./account { signed_in }
import ./assignments
import ./calendar
import ./main { play }
import ./people { invited }
import ./requests
import ./school { edit_of, first_waiting, moving, open_school }
import ./terms

// This finds each export by itself, and fails if a teacher can change what's another's, see what
// isn't listed here as shared, or use what's only for coordinators.
test "each route keeps users apart" with scenarios {
  set_time_limit(5m)
  access_test.run(play_at_school, set_up_users, [
    :shared("/_calls/reset/*"),
    :shared("/_calls/calendar/plan"),
    // The editor is sent the calendar too, and a refusal names the teacher that the calendar shows.
    :shared_reply("/_calls/assignments/open"),
    :shared_reply("/_calls/assignments/update"),
    :shared_reply("/_calls/assignments/remove"),
    // A request's overloads count everyone's work on the calendar.
    :shared_reply("/_calls/requests/mine"),
  ])
}

// The test above lets a `:shared` route send anything. This one plays a scene twice, changing only
// a secret, and fails if any route then sends an outsider something different.
test "only a coordinator can tell what a teacher's email address is" with scenarios {
  set_time_limit(5m)
  two_worlds.run(play, worlds => {
    (admin, (bo, _)) = (signed_in("admin"), invited("bo"))
    _ = admin.send(Server.terms.add(spring()))
    _ = worlds.secretly_either(
      owner: admin,
      outsiders: [bo, anonymous()],
      () => admin.post_call(Server.people.invite("Ann", "ann@example.com", :teacher)),
      () => admin.post_call(Server.people.invite("Ann", "amy@example.com", :teacher)),
    )
  })
}

test "a colleague can't tell that a teacher has made a request, or that it was declined"
    with scenarios {
  set_time_limit(5m)
  two_worlds.run(play, worlds => {
    school = open_school()
    _ = school.assign(school.bo, "Sketch", work_in(school.art, 2, 3, 10))
    _ = school.ask(school.bo, "Mural", work_in(school.art, 2, 3, 90))
    _ = worlds.secretly(owner: school.ann, outsiders: [school.bo, anonymous()], () => {
      _ = school.ask(school.ann, "Epic", work_in(school.english, 1, 3, 200))
      _ = school.ask(school.ann, "Saga", work_in(school.english, 2, 3, 200))
      school.cora.post_call(Server.requests.decline(Seen.of(first_waiting(school)), "Too long."))
    })
  })
}

test "a colleague can't tell that a teacher has asked to change work that's on the calendar"
    with scenarios {
  set_time_limit(5m)
  two_worlds.run(play, worlds => {
    school = open_school()
    essay = Details { title: "Essay", work: work_in(school.english, 1, 5, 100) }
    id = school.assign(school.ann, essay.title, essay.work)
    rushed = Details { title: "Epic", work: work_in(school.english, 1, 2, 100) }
    _ = worlds.secretly(owner: school.ann, outsiders: [school.bo], () => {
      school.ann.post_call(Server.assignments.update(id, edit_of(essay, rushed), "Please"))
    })

    // Bo guesses both what's on the calendar and what was asked for.
    for guess in [essay, rushed] {
      _ = school.bo.post_call(moving(id, guess, essay.work))
      _ = school.bo.post_call(Server.assignments.remove(id, Seen.of(guess)))
      _ = school.bo.post_call(Server.requests.withdraw(id, Seen.of(guess)))
    }
  })
}

fn play_at_school(scene: fn()) {
  play(() => {
    _ = open_school()
    scene()
  })
}

// This is called for each of two teachers, on one server.
fn set_up_users(name: Str) -> Customer {
  (teacher, signed_out, admin) = (invited(name).0, invited("old-{name}").0, signed_in("admin"))
  expect signed_out.post("/_calls/sign_out", "").status() == 204
  (leaver, leaver_id) = invited("left-{name}", :coordinator)

  // The first of these goes on the calendar, and the second becomes a request.
  plan = teacher.send(Server.calendar.plan(none)) else panic("the school has a term")
  for (title, minutes) in [("{name}'s sketch", 10), ("{name}'s mural", 900)] {
    details = Details { title, work: work_in(plan.subjects[0].id, 15, 19, minutes) }
    _ = teacher.send(
      Server.assignments.add(plan.term_id, Entries.of(details), "{name} has a reason")
    )
  }

  Customer {
    people: [teacher],
    staff: [copy admin],
    staff_only: [
      "/_calls/groups/*", "/_calls/people/*", "/_calls/subjects/*", "/_calls/terms/*",
      "/_calls/requests/waiting", "/_calls/requests/approve", "/_calls/requests/decline",
    ],
    refused: [(signed_out, "/_calls/account/me")],
    leavers: [(leaver, admin.new_call(Server.people.set_disabled(leaver_id, true)))],
  }
}
