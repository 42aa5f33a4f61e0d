// Sends the model's calls to the real server, and compares what each of them then shows.
import calls { Edit, Seen }
import server/scenarios { Reply, TestClient }
import ../share/assignment_form { Entries }
import ../share/by_hand
import ../share/paging { PageNumber }
import ../share/pencilling { Waitlist }
import ../share/plan { ShownReply }
import ./assignments
import ./calendar
import ./groups
import ./model { Call, Entry, Model, Person }
import ./requests { Counts, ShownRequest }
import ./school { edit_of }
import ./subjects
import ./terms

pub fn post(client: TestClient, call: Call) -> Reply {
  reply = match call {
    :add(term_id, details, reason) =>
      client.post_call(Server.assignments.add(term_id, Entries.of(details), reason))
    :update(id, was, details, reason, has_read) => {
      shown = request_on_screen(client, id, has_read)
      (seen_reply, seen_reason) = (shown?.refusal, shown?.reason else "")
      client.post_call(
        Server.assignments.update(
          id,
          edit_of(was, details),
          reason,
          seen_reply: seen_reply,
          seen_reason: seen_reason,
        )
      )
    }
    :remove(id, seen, has_read) => {
      seen_reply = request_on_screen(client, id, has_read)?.refusal
      client.post_call(Server.assignments.remove(id, Seen.of(seen), seen_reply: seen_reply))
    }
    :withdraw(id, seen, has_read) => {
      seen_reply = request_on_screen(client, id, has_read)?.refusal
      client.post_call(Server.requests.withdraw(id, Seen.of(seen), seen_reply: seen_reply))
    }
    :approve(seen) => client.post_call(Server.requests.approve(Seen.of(seen)))
    :decline(seen, refusal) => client.post_call(Server.requests.decline(Seen.of(seen), refusal))
    :update_term(id, was, term) => client.post_call(Server.terms.update(id, Edit.of(was, term)))
    :add_group(group) => client.post_call(Server.groups.add(group))
    :update_group(was, group) =>
      client.post_call(Server.groups.update(was.id, Edit.of(was.group, group)))
    :remove_group(seen) => client.post_call(Server.groups.remove(Seen.of(seen)))
    :remove_subject(seen) => client.post_call(Server.subjects.remove(Seen.of(seen)))
  }

  // A panic or a broken rule isn't a refusal.
  expect reply.status() == 200 or 400 <= reply.status() < 500
  reply
}

fn request_on_screen(client: TestClient, id: Str, has_read: Bool) -> ShownRequest? {
  if not has_read { return none }
  all_pages(page => client.send(Server.requests.mine(page))).first_where(it => it.id == id)
}

// Makes the call in the model too, and returns whether both accepted it or both refused it.
pub fn answers_alike(edit model: Model, who: Person, call: Call, reply: Reply) -> Bool {
  model.apply(who, call, new_id: reply.body.replace("\"", "")) == (reply.status() == 200)
}

// The model of a school that has been set up, and has no work yet.
pub fn model_of_setup(cora: TestClient) -> Model {
  plan = cora.send(Server.calendar.plan(none)) else panic("the school has a term")
  Model {
    today: plan.today,
    terms: Map.of(plan.all_terms, it => (it.id, it.term)),
    subjects: Map.of(plan.subjects, it => (it.id, it)),
    groups: Map.of(plan.groups, it => (Text(it.group.name), it.group)),
  }
}

// All that people can see. The charts are by term id and group name, the requests by their id,
// and the waitlists by reader and term id.
pub data Screens {
  setup: Model,
  calendar: Map<Text, Entry> = Map(),
  charts: Map<(Text, Text), List<Int>> = Map(),
  waiting: Map<Text, ShownRequest> = Map(),
  own_requests: Map<(Person, Text), ShownRequest> = Map(),
  waitlists: Map<(Person, Text), Waitlist> = Map(),
  counts: List<Counts> = [],
}

// The clients are in the order of `Person.all`.
pub fn real_screens(clients: [TestClient]) -> Screens {
  cora = clients[0]
  setup = model_of_setup(cora)
  var screens = Screens {
    setup,
    waiting: Map.of(all_pages(page => cora.send(Server.requests.waiting(page))), it => (it.id, it)),
  }

  for term_id, _ in setup.terms {
    plan = cora.send(Server.calendar.plan(term_id)) else panic("the term exists")
    for load in plan.loads() { screens.charts[(term_id, load.group.name)] = load.minutes }
    for it in plan.assignments {
      teacher = Person.all.first_where(who => who.shown == it.teacher) else panic("a stranger")
      screens.calendar[it.id] = Entry {
        teacher,
        term_id,
        details: it.details,
        is_approved: it.approver is not none,
      }
    }
  }

  for i, client in clients {
    for it in all_pages(page => client.send(Server.requests.mine(page))) {
      // The model can't know a reply's id.
      refusal = it.refusal.map(reply => ShownReply { ..reply, id: "" })
      screens.own_requests[(Person.all[i], it.id)] = ShownRequest { ..it, refusal }
    }

    for term_id, _ in setup.terms {
      screens.waitlists[(Person.all[i], term_id)] = client.send(Server.requests.waitlist(term_id))
    }

    screens.counts.push(client.send(Server.requests.counts()))
  }

  screens
}

fn all_pages(
  fetch: fn(PageNumber) -> List<ShownRequest> fails calls.CallError,
) -> List<ShownRequest> {
  var found = List<ShownRequest>(), page: PageNumber = 1
  loop {
    // After the last page, the server sends that one again.
    fresh = fetch(page).filter(it => not found.has(it))
    found.extend(fresh)
    if fresh.size < paging.page_size { return found }
    page += 1
  }
}

pub fn expected_screens(model: Model, people: [Person]) -> Screens {
  var screens = Screens {
    setup: Model { ..model, calendar: Map(), asked: Map() },
    calendar: model.calendar,
  }

  for term_id, term in model.terms {
    for name, group in model.groups {
      screens.charts[(term_id, name)] = by_hand.dealt(term, group, model.works(term_id))
    }

    for who in people {
      screens.waitlists[(who, term_id)] = model.waitlist(who, term_id)
    }
  }

  for id, asked in model.asked {
    request = model.request(id) else never
    screens.own_requests[(asked.entry.teacher, id)] = request
    if asked.refusal is none { screens.waiting[id] = request }
  }

  screens.counts = people.map(who => Counts {
    to_answer: if who == :cora { screens.waiting.size } else { 0 },
    declined: model.asked.count((_, it) => it.entry.teacher == who and it.refusal is not none),
    unapprovable: screens.waiting.count(
      (_, it) => it.teacher == who.shown and it.problem is not none
    ),
    own: model.asked.count((_, it) => it.entry.teacher == who),
  })

  screens
}
