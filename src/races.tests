// Calls that arrive together have the effect of being made one after another, in some order.
import tasks
import server/scenarios { Reply, TestClient, wait }
import ../share/grade { Group }
import ../share/plan { Details }
import ../share/term { Term, spring }
import ../share/work { work_in }
import ./account { signed_in }
import ./comparing { answers_alike, expected_screens, model_of_setup, post, real_screens }
import ./drawn { Lag }
import ./groups
import ./main { play }
import ./model { Call, Model, Person }
import ./school { open_school }
import ./subjects
import ./terms

with scenarios

// Each of these touches the night of March 2, whose limit is 60 minutes. Ann has a quiz of 20 on
// it, and has asked to make that 70.
type Move =
  | approve
  | decline
  | withdraw
  | ask_for_more
  | settle_for_less
  | remove_quiz
  | add_work
  | add_other_work
  | lower_limit
  | close_school
  | regroup

fn quiz(subject_id: Str, minutes: Int) -> Details {
  Details { title: "Quiz", work: work_in(subject_id, 2, 3, minutes) }
}

test "any two calls at the same moment act as one after the other" {
  set_time_limit(2m)
  moves = [Move.all[each(0..Move.all.size)], Move.all[each(0..Move.all.size)]]
  play(() => {
    school = open_school()
    (clients, term_id) = ([school.cora, school.ann, school.bo], school.term_id)
    var model = model_of_setup(school.cora)
    (placed, asked) = (quiz(school.art, 20), quiz(school.art, 70))
    make(edit model, school.ann, :ann, :add(term_id, placed, none))
    id = copy model.calendar.keys()[0]
    make(edit model, school.ann, :ann, :update(id, placed, asked, "Please", false))
    (request, artists) = (model.request(id) else never, school.cora.send(Server.groups.list())[0])

    calls: List<(Person, Call)> = moves.map(move => match move {
      :approve => (:cora, :approve(request))
      :decline => (:cora, :decline(request, "No"))
      :withdraw => (:ann, :withdraw(id, asked, false))
      :ask_for_more => (:ann, :update(id, asked, quiz(school.art, 500), "Please", false))
      :settle_for_less => (:ann, :update(id, asked, quiz(school.art, 60), none, false))
      :remove_quiz => (:cora, :remove(id, placed, false))
      :add_work => (:bo, :add(term_id, quiz(school.english, 40), none))
      :add_other_work => (:bo, :add(term_id, quiz(school.biology, 50), "Please"))
      :lower_limit =>
        (:cora, :update_term(term_id, spring(), Term { ..spring(), nightly_limit: 30 }))
      :close_school =>
        (:cora, :update_term(term_id, spring(), Term { ..spring(), school_days: [:monday] }))
      :regroup => (
        :cora,
        :update_group(artists, Group {
          ..artists.group,
          subject_ids: [school.art, school.biology],
        }),
      )
    })

    race(model, clients, calls, [0, 0])
  })
}

test "two saves, an approval and a refusal race from one coordinator's tabs" (lags: [Lag; 4]) {
  set_time_limit(2m)
  play(() => {
    cora = signed_in("admin")
    (term_id, art) = (cora.send(Server.terms.add(spring())), cora.send(Server.subjects.add("Art")))
    cora.send(Server.groups.add(Group { name: "Artists", students: 12, subject_ids: [art] }))
    var model = model_of_setup(cora)
    make(edit model, cora, :cora, :add(term_id, quiz(art, 70), "Please"))
    request = model.request(model.asked.keys()[0]) else never

    save = Call.add(term_id, quiz(art, 40), none)
    calls: List<Call> = [save, save, :approve(request), :decline(request, "No")]
    simulate(only: [], () => race(model, [cora], calls.map(call => (Person.cora, call)), lags))
  })
}

fn make(edit model: Model, client: TestClient, who: Person, call: Call) {
  reply = post(client, call)
  expect reply.status() == 200 and answers_alike(edit model, who, call, reply)
}

fn race(model: Model, clients: [TestClient], calls: [(Person, Call)], lags: [Lag]) {
  answered = tasks.map_index(calls.size, i => {
    (who, call) = calls[i]
    wait(1ms * lags[i])
    (who, call, post(clients[Int(who)], call))
  })

  screens = real_screens(clients)
  expect endings(model, answered)
    .any(ending => expected_screens(ending, Person.all[..clients.size]) == screens)
}

// The model after each order of the calls that would have given these replies.
fn endings(model: Model, answered: [(Person, Call, Reply)]) -> List<Model> {
  if answered.is_empty() { return [model] }

  var found = List<Model>()
  for i, (who, call, reply) in answered {
    var next = copy model
    if answers_alike(edit next, who, call, reply) {
      found.append(endings(next, answered[..i] + answered[i + 1..]))
    }
  }

  found
}
