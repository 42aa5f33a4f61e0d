// Draws weeks of a school's life, and checks the server against the model after every step.
import random { Rng }
import time { Date }
import server/scenarios { TestClient, kill, start, wait }
import ../share/grade { Group }
import ../share/plan { Details, Remark }
import ../share/term { Break, Term, Weekday, march }
import ../share/work { SetNight, Work }
import ./account { signed_in }
import ./comparing { answers_alike, expected_screens, model_of_setup, post, real_screens }
import ./groups
import ./main { play }
import ./model { Call, Model, Person }
import ./school { open_school }
import ./subjects
import ./terms

with scenarios

const steps_in_a_run = 200

test "the server agrees with the model through a long run" (seed: u32) {
  set_time_limit(5m)
  play(() => { _ = run(seed) })
}

// Without this, a slip in the drawing could leave the test above with nothing but refusals.
test "long runs have every kind of call, both accepted and refused" {
  set_time_limit(5m)
  var outcomes = Set<(Kind, Bool)>()
  for seed in 1..=3 {
    play(() => {
      for outcome in run(u32(seed)) { outcomes.add(outcome) }
    })
  }

  expect Kind.all.filter(kind => not outcomes.has((kind, true))) == []
  expect Kind.all.filter(kind => not outcomes.has((kind, false))) == []
}

// Returns each kind of call that was made, with whether it was accepted.
fn run(seed: u32) -> Set<(Kind, Bool)> {
  school = open_school()
  for name in ["Latin", "Music"] { _ = school.cora.send(Server.subjects.add(name)) }
  _ = school.cora.send(Server.terms.add(Term {
    name: "April",
    first_day: march(29),
    last_day: later(march(29), 25),
  }))

  var clients = [school.cora, school.ann, school.bo]
  var model = model_of_setup(school.cora), rng = random.new(seed), outcomes = Set<(Kind, Bool)>()
  for _ in 0..steps_in_a_run {
    kind = draw_kind(edit rng)
    (who, call) = draw_call(edit rng, kind, model, clients[0]) else continue

    // These come after the call is drawn, so it's sent from a screen that was left open.
    if rng.chance(0.15) {
      wait(24h)
      model.today = later(model.today, 1)

      // A run can outlast a session.
      clients = [signed_in("admin"), signed_in("Ann"), signed_in("Bo")]
    }

    if rng.chance(0.01) {
      kill()
      start([])
    }

    reply = post(clients[Int(who)], call)
    expect answers_alike(edit model, who, call, reply)
    expect real_screens(clients) == expected_screens(model, Person.all)
    outcomes.add((kind, reply.status() == 200))
  }

  outcomes
}

// ## Drawing calls

fn later(day: Date, days: Int) -> Date { day.plus_days(days) else never }

table Kind       | weight: F64 {
  add            | 8.0
  update         | 8.0
  rename         | 3.0
  remove         | 1.0
  withdraw       | 1.0
  approve        | 3.0
  decline        | 1.5
  change_term    | 2.0
  change_group   | 1.5
  remove_subject | 0.5
}

fn draw_kind(edit rng: Rng) -> Kind {
  Kind.all[rng.weighted(Kind.all.map(it => it.weight)) else never]
}

// Most calls are made by someone who may make them. It's none if there's nothing to act on.
fn draw_call(edit rng: Rng, kind: Kind, model: Model, cora: TestClient) -> (Person, Call)? {
  (placed, asked) = (model.calendar.keys(), model.asked.keys())
  term_id = try rng.choice(model.terms.keys())
  reason: Remark? = if rng.chance(0.7) { "Reason {rng.below(100)}" } else { none }
  has_read = rng.chance(0.7)
  call: Call = match kind {
    :add =>
      :add(term_id, Details { title: "Work", work: draw_work(edit rng, model, term_id) }, reason)
    :update => {
      id = try rng.choice(placed + asked)
      was = (try model.latest(id)).details
      :update(id, was, draw_edit(edit rng, model, was), reason, has_read)
    }
    :rename => {
      request = try model.request(try rng.choice(asked.filter(id => placed.has(id))))
      var details = Details { ..request.details, title: "Work {rng.below(100)}" }
      if request.moved is some(moved) and rng.chance(0.7) { details.work.start = moved.start }
      kept: Remark? = if rng.chance(0.6) { request.reason } else { reason }
      :update(request.id, request.details, details, kept, has_read)
    }
    :remove => {
      id = try rng.choice(placed)
      :remove(id, (try model.calendar.get(id)).details, has_read)
    }
    :withdraw => {
      id = try rng.choice(asked)
      :withdraw(id, (try model.latest(id)).details, has_read)
    }
    :approve => :approve(try model.request(try rng.choice(asked)))
    :decline => :decline(try model.request(try rng.choice(asked)), "Reply {rng.below(100)}")
    :change_term =>
      :update_term(term_id, model.term(term_id), draw_term(edit rng, model.term(term_id)))
    :change_group => draw_group_call(edit rng, model, cora)
    :remove_subject => :remove_subject(try rng.choice(model.subjects.values()))
  }

  who: Person = match call {
    _ if kind is :add or rng.chance(0.2) => try rng.choice(Person.all)
    :update(id, _, _, _, _) | :remove(id, _, _) | :withdraw(id, _, _) =>
      (try model.latest(id)).teacher
    else => :cora
  }

  (who, call)
}

// The last subjects are seldom used, so that they can sometimes be removed.
fn draw_subject(edit rng: Rng, model: Model) -> Text {
  ids = model.subjects.keys()
  rng.choice(if rng.chance(0.95) { ids[..min(3, ids.size)] } else { ids[..] }) else "gone"
}

fn draw_work(edit rng: Rng, model: Model, term_id: Str) -> Work {
  first = later(max(model.today, model.term(term_id).first_day), rng.between(-1, 8))
  var work = Work {
    subject_id: draw_subject(edit rng, model),
    start: first,
    due: later(first, rng.between(0, 8)),
    // So that nights often just reach a limit.
    minutes: 30 * rng.between(1, 6) + rng.between(-1, 1),
  }

  while rng.chance(0.3) { set_a_night(edit rng, edit work) }
  work
}

// The day is sometimes not one of the work's nights, and now and then it's set twice.
fn set_a_night(edit rng: Rng, edit work: Work) {
  night = later(work.start, rng.between(0, 3))
  if rng.chance(0.9) { work.set_nights.retain(it => it.night != night) }
  work.set_nights.push(SetNight { night, minutes: 30 * rng.between(0, 2) })
}

fn draw_edit(edit rng: Rng, model: Model, was: Details) -> Details {
  var details = copy was
  edit work = details.work
  match rng.below(9) {
    0 => work.subject_id = draw_subject(edit rng, model)
    1 => work.start = later(work.start, rng.between(-2, 3))
    2 => work.due = later(work.due, rng.between(-2, 5))
    3 => work.minutes = max(1, work.minutes + (rng.choice([-60, -1, 1, 60]) else never))
    4 => (work.start, work.due) = (model.today, later(model.today, rng.between(1, 5)))
    5 | 6 => set_a_night(edit rng, edit work)
    7 => _ = work.set_nights.pop()
    else => return Details { ..was, title: "Work {rng.below(100)}" }
  }

  details
}

fn draw_term(edit rng: Rng, was: Term) -> Term {
  day = later(was.first_day, rng.below(25))
  pause = Break { id: 1, name: "Break", first_day: day, last_day: later(day, rng.below(4)) }
  match rng.below(5) {
    0 => Term { ..was, nightly_limit: 30 * rng.between(1, 4) }
    1 => Term { ..was, breaks: [pause] }
    2 => Term { ..was, homework_nights: rng.sample(Weekday.all, rng.between(3, 7)) }
    3 => Term { ..was, school_days: rng.sample(Weekday.all, rng.between(4, 7)) }
    else => Term { ..was, last_day: later(was.first_day, rng.between(20, 30)) }
  }
}

fn draw_group_call(edit rng: Rng, model: Model, cora: TestClient) -> Call {
  name = rng.choice(["Artists", "Linguists", "Scientists"]) else never
  subject_ids = List.filled_by(rng.between(1, 3), _ => draw_subject(edit rng, model))
  group = Group { name, students: rng.between(1, 30), subject_ids }
  listed = cora.send(Server.groups.list())
  was = listed.first_where(it => it.group.name == name) else return :add_group(group)
  if rng.chance(0.25) { :remove_group(was) } else { :update_group(was, group) }
}
