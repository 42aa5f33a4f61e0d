// Renames work while there's a request to change it. A save of a request would otherwise leave the
// calendar alone, so everyone would go on seeing the old title.
//
// `assignments.update` comes here if it changes only such a request's title. The request is saved
// again like any other, or just takes the title if it can't go ahead. Its assignment then takes the
// title too, unless the request is for another subject. Work with no request needs none of this.
import calls { Edit }
import server/backend { Tx, User }
import server/private_rows { Private }
import ../share/assignment_form { Entries }
import ../share/plan { Details, Remark, ShownReply }
import ../share/work { Work }
import ./access
import ./assignments { is_acceptable, is_saved_as_entered }
import ./placing
import ./rules
import ./state { Request, SavedAssignment, State }
import ./terms

// Whether `details` change just the title of a request whose assignment is on the calendar. The
// editor opens a waiting one with its start where it is today, so that's no change either.
pub fn changes_only_the_title(
  db: State,
  now: Moment,
  id: Str,
  request: Request,
  details: Details,
) -> Bool {
  claim if result and db.terms.row(request.term_id) is some(saved) {
    rules.is_as_asked(saved.term, terms.today(saved.term, now), request.details.work, details.work)
  }

  Request { term_id, details: asked, .. } = request
  if not db.assignments.has(id) or details.title == asked.title { return false }
  unchanged = placing.as_saved(db, now, term_id, id, asked.work.set_nights, asked.work) catch _ {
    return false
  }

  details.work == unchanged or placing.approval_today(db, now, id, request) == :saves(details.work)
}

// Saves `wanted`, which changes only the title of `request`. This returns the details that the
// teacher's latest version is left with.
pub fn save(
  edit db: State,
  now: Moment,
  id: Str,
  request: Request,
  wanted: SavedAssignment,
  reason: Remark?,
) -> Details {
  proved require wanted.term_id == request.term_id and db.terms.row(wanted.term_id) is not none
  proved require wanted.details.work.subject_id == request.details.work.subject_id
  proved require db.assignments.row(id) is not none
  proved require db.requests.row(id) is some(stored)
    and stored.owner == wanted.teacher_id
    and rules.holds(stored, request)
  spec is_stuck = takes_only_the_title(old db, now, id, request, wanted.details.work, reason)
  claim succeeds == (is_stuck or is_acceptable(old db, now, id, wanted, reason))
  claim if succeeds {
    is_renamed(old db, db, id, request, wanted, reason, is_stuck)
  }

  // The proofs of `State.rules` need the rest.
  claim db.requests.differs_only_at(old db.requests, id)
  claim if succeeds and is_stuck {
    db.requests.row(id) is some(stored) and rules.is_retitling((old db).requests.row(id), stored)
  }

  claim if succeeds and not is_stuck {
    rules.is_in_time(old db, db, now, wanted.term_id, id, wanted.details.work)
  }

  claim if succeeds {
    identical(db.assignments, old db.assignments)
      or placing.keeps_limit_and_past(old db, db, now, wanted.term_id, id)
  }

  var details = copy wanted.details
  if takes_only_the_title(db, now, id, request, details.work, reason) {
    details.work = request.details.work
    retitled = Request { ..request, details }
    prove rules.holds(Private(wanted.teacher_id, retitled), retitled)
    db.requests.put(id, Private(wanted.teacher_id, retitled))
  } else {
    assignments.place(edit db, now, id, wanted, reason)

    // If there's room for it by now, it has taken its assignment's place.
    if not db.requests.has(id) { return details }
  }

  placed = db.assignments.get(id) else never
  if placed.term_id == wanted.term_id
      and placed.details.work.subject_id == details.work.subject_id {
    db.assignments.put(id, SavedAssignment {
      ..placed,
      details: Details { ..placed.details, title: details.title },
    })

    proof placing.a_new_title_keeps_limit_and_past(old db, db, now, id)
  }

  details
}

// A request that can't go ahead is left as it is, apart from its title. One with a new reason is
// asked for again all the same, so that the reason is refused and not lost.
fn takes_only_the_title(
  db: State,
  now: Moment,
  id: Str,
  request: Request,
  work: Work,
  reason: Remark?,
) -> Bool {
  (reason is none or reason == request.reason) and not can_go_ahead(db, now, id, request, work)
}

// Whether `request` could be asked for again as `work`, and could then be approved today.
fn can_go_ahead(db: State, now: Moment, id: Str, request: Request, work: Work) -> Bool {
  claim result
    == (placing.as_approved(db, now, request.term_id, id, request.details.work) returns _
      and placing.could_be_placed(db, now, request.term_id, id, work))

  // Saving a declined request asks for it again, so its refusal doesn't stand in the way.
  asked_again = Request { ..request, refusal: none }
  if placing.approval_today(db, now, id, asked_again) is not :saves(_) { return false }
  _ = placing.overloads(db, now, request.term_id, id, work) catch _ { return false }
  true
}

// ## What's proved of `assignments.update`

// Whether a save of `details` comes here.
pub spec fn applies(db: State, user: User, now: Moment, id: Str, details: Details) -> Bool {
  access.own_request(db, user, id) is some(request)
    and changes_only_the_title(db, now, id, request, details)
}

// This only states the claims, and nothing runs it.
pub fn update_renames(
  user: User,
  edit db: State,
  edit tx: Tx,
  id: Text,
  change: Edit<Entries>,
  reason: Remark?,
  seen_reply: ShownReply?,
  seen_reason: Text,
) {
  // A teacher can always rename their work, unless they've asked to change its subject.
  claim if access.own_request(old db, user, id) is some(request)
      and (old db).assignments.row(id) is some(placed)
      and change.over(Entries.of(request.details)) returns typed {
    Request { term_id, details: asked, .. } = request
    is_new_title = typed.title != asked.title and typed.work == asked.work
    is_same_subject =
      placed.term_id == term_id and placed.details.work.subject_id == asked.work.subject_id
    is_up_to_date =
      reason == request.reason and not access.has_unseen_reply(old db, user, id, seen_reply)
    is_readable =
      placing.saved_form(old db, tx.now, term_id, id, asked.work.set_nights, asked.work) is not none
    if is_new_title and is_same_subject and is_up_to_date and is_readable {
      succeeds and db.assignments.row(id)?.details.title == typed.title
    }
  }

  // Just when a rename is accepted, and all that it changes.
  claim if access.own_version(old db, user, id) returns was
      and change.over(Entries.of(was.details)) returns typed
      and assignments.as_edited(old db, user, tx.now, id, was, typed) is some(wanted)
      and access.own_request(old db, user, id) is some(request)
      and applies(old db, user, tx.now, id, wanted.details) {
    has_read = assignments.has_read_the_latest(old db, user, id, reason, seen_reply, seen_reason)
    is_stuck = takes_only_the_title(old db, tx.now, id, request, wanted.details.work, reason)
    succeeds == (has_read and (is_stuck or is_acceptable(old db, tx.now, id, wanted, reason)))
      and if succeeds {
        is_renamed(old db, db, id, request, wanted, reason, is_stuck)
      }
  }

  _ = assignments.update(
    user,
    edit db,
    edit tx,
    id,
    change,
    reason,
    seen_reply: seen_reply,
    seen_reason: seen_reason,
  )
}

// A request that there's now room for goes on the calendar. Any other takes the title, and so does
// its assignment if that has the same subject. Nothing else on the calendar changes.
spec fn is_renamed(
  before: State,
  after: State,
  id: Str,
  was: Request,
  wanted: SavedAssignment,
  reason: Remark?,
  is_stuck: Bool,
) -> Bool {
  SavedAssignment { teacher_id, term_id, details, .. } = wanted
  if not is_stuck and placing.has_room(before, term_id, id, details.work) {
    return is_saved_as_entered(before, after, id, wanted, reason)
  }

  (some(placed), some(stored)) =
    (before.assignments.row(id), after.requests.row(id)) else return false
  request = if is_stuck {
    Request { ..was, details: Details { ..was.details, title: details.title } }
  } else {
    Request { term_id, details, reason: reason else was.reason }
  }

  is_same_subject =
    placed.term_id == term_id and placed.details.work.subject_id == was.details.work.subject_id
  title = if is_same_subject { details.title } else { placed.details.title }
  (stored.owner == teacher_id and rules.holds(stored, request))
    and after.assignments.differs_only_at(before.assignments, id)
    and after.assignments.row(id)
      == SavedAssignment { ..placed, details: Details { ..placed.details, title } }
}
