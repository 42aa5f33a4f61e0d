// Decides whether some work can go on the calendar, from the rows as they're saved.
import calls
import time { Date }
import ../share/grade { Group }
import ../share/load { Change, Overload }
import ../share/plan { ListedGroup, Plan }
import ../share/planner {
  Placed, Planner, from_today, is_allowed, allowed_work_adds_to_no_gone_night,
}
import ../share/settling
import ../share/term { Term }
import ../share/work { SetNight, Work }
import ./calendar
import ./groups
import ./rules
import ./state { Request, SavedAssignment, State }
import ./terms

part proofs/placing

// Returns the groups that would be overloaded if the assignment `id` became `work`. It fails if no
// approval could allow that work.
pub fn overloads(db: State, now: Moment, term_id: Str, id: Str, work: Work) -> List<Overload> {
  claim succeeds == could_be_placed(db, now, term_id, id, work)
  claim if succeeds and db.terms.row(term_id) is some(saved) {
    change_of(db, saved.term, term_id, id, work)
      .is_told_by(result, groups.all(db).map(it => it.group))
  }

  claim if succeeds { result.is_empty() == has_room(db, term_id, id, work) }

  check_subject_exists(db, work)
  planner = planner_for(db, now, term_id, id)
  prove planner.current == current_work(db, term_id, id)
  if planner.problem(work) is some(problem) { fail calls.invalid("{problem.message}") }
  spec others = other_work(db, term_id, id)
  spec change = change_of(db, planner.term, term_id, id, work)
  spec all_groups = groups.all(db).map(it => it.group)
  proof places_the_same_work(db.assignments.entries().filter(row => row.1.term_id == term_id), id)
  proof load.names_every_overload(
    planner.room,
    change,
    all_groups,
    others,
    db.saved_work(term_id),
    work,
  )
  proof lists_every_group(db, groups.all(db), change)
  planner.room.overloads(work)
}

fn check_subject_exists(db: State, work: Work) {
  if not db.subjects.has(work.subject_id) { fail calls.invalid("That subject has been removed.") }
}

// Returns the work that a teacher's save of `entered` comes to. `had` has the settings of their
// last version of it.
pub fn as_saved(
  db: State,
  now: Moment,
  term_id: Str,
  id: Str,
  had: [SetNight],
  entered: Work,
) -> Work {
  claim succeeds == (saved_form(db, now, term_id, id, had, entered) is not none)
  claim if succeeds { saved_form(db, now, term_id, id, had, entered) == result }

  planner = date_planner_for(db, now, term_id, id)
  if settling.objection(planner.term, planner.today, had, entered) is some(reason) {
    fail calls.invalid("{reason}")
  }

  planner.as_saved(entered)
}

// This is none if the term has gone, or a new setting isn't for one of the work's nights to come.
pub spec fn saved_form(
  db: State,
  now: Moment,
  term_id: Str,
  id: Str,
  had: [SetNight],
  entered: Work,
) -> Work? {
  opaque

  term = try db.terms.row(term_id)?.term
  today = terms.today(term, now)
  if settling.objection(term, today, had, entered) is not none { return none }
  settling.as_saved(term, today, current_work(db, term_id, id), entered)
}

// What approving a request would save, or why nothing would be.
pub type Approval = saves(Work) | declined | impossible(why: Text)

pub fn approval_today(db: State, now: Moment, id: Str, request: Request) -> Approval {
  claim (result is :declined) == (request.refusal is not none)
  claim if request.refusal is none {
    if as_approved(db, now, request.term_id, id, request.details.work) returns work {
      result == :saves(work)
    } else {
      result is :impossible(_)
    }
  }

  if request.refusal is not none { return :declined }
  work = as_approved(db, now, request.term_id, id, request.details.work) catch problem {
    return :impossible(problem.message)
  }

  :saves(work)
}

// Returns the work that an approval of `asked` would save now. It fails if there can't be one.
pub fn as_approved(db: State, now: Moment, term_id: Str, id: Str, asked: Work) -> Work {
  claim if db.terms.row(term_id) is some(saved) {
    (today, current) = (terms.today(saved.term, now), current_work(db, term_id, id))
    wanted = from_today(saved.term, today, current, asked)
    has_a_night_left = has_night_from(saved.term, today, asked)
    succeeds == (has_a_night_left and could_be_placed(db, now, term_id, id, wanted))
      and if succeeds {
        result == wanted and not result.adds_before(today, saved.term.nights(), current)
      }
  }

  claim if succeeds { could_be_placed(db, now, term_id, id, result) }
  claim if succeeds and db.terms.row(term_id) is some(saved) {
    rules.is_as_asked(saved.term, terms.today(saved.term, now), asked, result)
  }

  planner = date_planner_for(db, now, term_id, id)
  check_subject_exists(db, asked)
  check_a_night_is_left(planner, asked)

  work = planner.as_approved(asked)
  prove could_be_placed(db, now, term_id, id, work)
      == is_allowed(planner.term, planner.today, planner.current, work) by {
    unfold could_be_placed(db, now, term_id, id, work)
  }

  if planner.problem(work) is some(problem) { fail calls.invalid("{problem.message}") }
  prove has_night_from(planner.term, planner.today, asked)
  proof allowed_work_adds_to_no_gone_night(planner.term, planner.today, planner.current, work)
  work
}

fn check_a_night_is_left(planner: Planner, asked: Work) {
  claim succeeds
    == (asked.start >= planner.today or has_night_from(planner.term, planner.today, asked))

  if asked.start < planner.today
      and not (asked.last_night(planner.room.nights) is some(night) and night >= planner.today) {
    fail calls.invalid("There's no school night left before it's due.")
  }
}

spec fn has_night_from(term: Term, day: Date, work: Work) -> Bool {
  opaque

  any night: Date { night >= day and term.is_night_for(work, night) }
}

// Whether the subject and the term exist, and the dates and the set minutes are allowed.
pub spec fn could_be_placed(db: State, now: Moment, term_id: Str, id: Str, work: Work) -> Bool {
  opaque

  term = db.terms.row(term_id)?.term else return false
  db.subjects.row(work.subject_id) is not none
    and is_allowed(term, terms.today(term, now), current_work(db, term_id, id), work)
}

// Whether no saved group would be overloaded if the assignment `id` became `work`.
pub spec fn has_room(db: State, term_id: Str, id: Str, work: Work) -> Bool {
  opaque

  db.terms.row(term_id) is some(saved)
    and db.spares_every_group(change_of(db, saved.term, term_id, id, work))
}

// Whether `work` has all that `State.invariants` asks of an assignment: a subject that exists,
// school nights in its term, and no more set minutes than its total.
pub spec fn meets_the_invariants(db: State, term_id: Str, work: Work) -> Bool {
  term = db.terms.row(term_id)?.term else return false
  db.subjects.row(work.subject_id) is not none
    and term.has_nights_for(work)
    and work.set_minutes() <= work.minutes
}

// Whether no night that has gone would get more minutes if the assignment `id` became `work`.
pub spec fn adds_to_no_gone_night(
  db: State,
  now: Moment,
  term_id: Str,
  id: Str,
  work: Work,
) -> Bool {
  term = db.terms.row(term_id)?.term else return false
  not work.adds_before(terms.today(term, now), term.nights(), current_work(db, term_id, id))
}

// Whether the assignment `id`, as a change has left it, needs no approval, has no new start in the
// past, and adds to no night that has gone.
pub spec fn keeps_limit_and_past(
  before: State,
  after: State,
  now: Moment,
  term_id: Str,
  id: Str,
) -> Bool {
  saved = after.assignments.row(id) else return false
  work = saved.details.work
  keeps_subject = before.assignments.row(id)?.details.work.subject_id == work.subject_id
  saved.term_id == term_id
    and rules.overloads_nobody(before, after, term_id)
    and (keeps_subject or rules.is_within_limit(after, term_id, work))
    and rules.is_in_time(before, after, now, term_id, id, work)
    and adds_to_no_gone_night(before, now, term_id, id, work)
}

spec fn change_of(db: State, term: Term, term_id: Str, id: Str, work: Work) -> Change {
  (others, current) = (other_work(db, term_id, id), current_work(db, term_id, id))
  Change {
    nights: term.nights(),
    limit: term.nightly_limit,
    before: load.baseline(others, db.saved_work(term_id), current?.subject_id, work),
    after: others + [work],
  }
}

spec fn current_work(db: State, term_id: Str, id: Str) -> Work? {
  saved = try db.assignments.row(id)
  if saved.term_id == term_id { saved.details.work } else { none }
}

spec fn other_work(db: State, term_id: Str, id: Str) -> List<Work> {
  rows = db.assignments.entries().filter(row => row.1.term_id == term_id)
  rows.filter(row => row.0 != id).map(row => row.1.details.work)
}

fn planner_for(db: State, now: Moment, term_id: Str, id: Str) -> Planner {
  claim succeeds == (db.terms.row(term_id) is not none)
  claim if succeeds and db.terms.row(term_id) is some(saved) {
    result.is_for(
      saved.term,
      terms.today(saved.term, now),
      groups.all(db).map(it => it.group),
      db.placed_work(term_id),
      id,
    )
  }

  term = terms.get(db, term_id)
  placed = db.assignments_in(term_id).map(row => Placed { id: row.0, work: row.1.details.work })
  Planner(term, terms.today(term, now), groups.all(db).map(it => it.group), placed, id)
}

// This doesn't read the groups or the other work, so it can't judge overloads.
fn date_planner_for(db: State, now: Moment, term_id: Str, id: Str) -> Planner {
  claim succeeds == (db.terms.row(term_id) is not none)
  claim if succeeds and db.terms.row(term_id) is some(saved) {
    identical(result.term, saved.term)
      and result.today == terms.today(saved.term, now)
      and result.current == current_work(db, term_id, id)
  }

  term = terms.get(db, term_id)
  saved = db.assignments.get(id)
  current = if saved?.term_id == term_id { saved?.details.work } else { none }
  Planner.without_groups(term, terms.today(term, now), current)
}

// From the plan that it's sent, the page makes the very planner that the server judges a save by.
// `edited` is the id that the page knows the assignment by, which is none for a new one.
pub proof fn page_and_server_agree(db: State, now: Moment, sent: Plan, id: Str, edited: Text?) {
  require calendar.is_plan_of(sent, db, now, sent.term_id)
  require edited == id or (edited is none and db.assignments.row(id) is none)
  claim if sent.planner(edited) returns page
      and planner_for(db, now, sent.term_id, id) returns server {
    identical(page, server)
  }

  if sent.planner(edited) returns page and planner_for(db, now, sent.term_id, id) returns server {
    shown = sent.assignments.map(it => Placed { id: it.id, work: it.details.work })
    saved = db.placed_work(sent.term_id)
    prove every it in saved { db.assignments.row(it.id)?.details.work == it.work }
    judge_alike(page, server, sent.groups.map(it => it.group), shown, saved, edited, id)
  }
}
