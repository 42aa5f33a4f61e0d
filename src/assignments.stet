// What teachers do with their own assignments. If one would overload a group, saving it with a
// `reason` asks a coordinator for approval, and saving it without one is refused.
import calls { CallError, Edit, Seen }
import server/backend { Now, Tx, User }
import server/private_rows { Private }
import ../share/assignment_form { Entries, Opened }
import ../share/load { Overload }
import ../share/plan { Details, Remark, ShownReply }
import ../share/work { SetNight, Work }
import ./access
import ./calendar
import ./placing
import ./renaming
import ./rules
import ./state { Request, SavedAssignment, State }
import ./terms

export query open(user: User, db: State, now: Now, id: Text) -> Opened {
  claim if succeeds {
    calendar.is_plan_of(result.plan, db, now, access.own_version(db, user, id).term_id)
  }

  claim if succeeds {
    result.is_request() == (access.own_request(db, user, id) is not none)
  }

  saved = access.own_version(db, user, id)
  request = access.own_request(db, user, id)
  start = if request is some(asked) and placing.approval_today(db, now, id, asked) is :saves(work) {
    work.start
  } else {
    saved.details.work.start
  }

  Opened {
    details: saved.details,
    start,
    reason: request?.reason else "",
    refusal: request?.reply(),
    plan: calendar.plan_of(db, user, now, saved.term_id),
  }
}

export mutation add(
  user: User,
  edit db: State,
  edit tx: Tx,
  term_id: Text,
  details: Entries,
  reason: Remark?,
) -> Text {
  spec entered = SavedAssignment { teacher_id: user.id, term_id, details: details.details() }
  claim if succeeds { (old db).assignments.row(result) is none }
  claim if succeeds {
    as_saved(old db, tx.now, result, [], entered) is some(wanted)
      and is_saved_as_entered(old db, db, result, wanted, reason)
      and is_acceptable(old db, tx.now, result, wanted, reason)
  }

  claim if fails {
    any unused: Text {
      (old db).assignments.row(unused) is none
        and not (as_saved(old db, tx.now, unused, [], entered) is some(wanted)
          and is_acceptable(old db, tx.now, unused, wanted, reason))
    }
  }

  id = tx.new_id()
  if db.assignments.has(id) or db.requests.has(id) { panic("a new id is never in use") }
  work = placing.as_saved(db, tx.now, term_id, id, [], details.work)
  saved = SavedAssignment {
    teacher_id: user.id,
    term_id,
    details: Details { title: details.title, work },
  }

  place(edit db, tx.now, id, saved, reason)
  id
}

export mutation update(
  user: User,
  edit db: State,
  edit tx: Tx,
  id: Text,
  change: Edit<Entries>,
  reason: Remark?,
  seen_reply: ShownReply? = none,
  seen_reason: Text = "",
) -> Entries {
  claim if succeeds { not access.has_unseen_reply(old db, user, id, seen_reply) }

  // A saved reason only gives way to another if it was on the screen.
  claim if succeeds
      and access.own_request(old db, user, id) is some(was)
      and access.own_request(db, user, id) is some(left) {
    left.reason == was.reason or seen_reason == was.reason
  }

  // An edit is accepted and saved just as new work is. renaming.stet has the one exception.
  claim if access.own_version(old db, user, id) returns was
      and change.over(Entries.of(was.details)) returns typed {
    if as_edited(old db, user, tx.now, id, was, typed) is some(wanted) {
      has_read = has_read_the_latest(old db, user, id, reason, seen_reply, seen_reason)
      if not renaming.applies(old db, user, tx.now, id, wanted.details) {
        succeeds == (has_read and is_acceptable(old db, tx.now, id, wanted, reason))
          and if succeeds {
            result.details() == wanted.details
              and is_saved_as_entered(old db, db, id, wanted, reason)
          }
      }
    } else {
      fails
    }
  }

  saved = access.own_version(db, user, id)
  typed = change.over(Entries.of(saved.details))
  access.check_reply_was_seen(db, user, id, seen_reply)
  request = access.own_request(db, user, id)
  if replaces_unseen_reason(request, reason, seen_reason) {
    fail calls.invalid("The saved reason has changed. Check which one you want, and try again.")
  }

  work = placing.as_saved(db, tx.now, saved.term_id, id, saved.details.work.set_nights, typed.work)
  details = Details { title: typed.title, work }
  wanted = SavedAssignment { ..saved, details }
  if request is some(asked) and renaming.changes_only_the_title(db, tx.now, id, asked, details) {
    return Entries.of(renaming.save(edit db, tx.now, id, asked, wanted, reason))
  }

  place(edit db, tx.now, id, wanted, reason)
  Entries.of(details)
}

// `seen` is the saved reason that `reason` was typed over, or chosen over.
fn replaces_unseen_reason(request: Request?, reason: Remark?, seen: Str) -> Bool {
  (some(saved), some(given)) = (request?.reason, reason) else return false
  saved != given and saved != seen
}

export mutation remove(
  user: User,
  edit db: State,
  id: Text,
  seen: Seen<Details>,
  seen_reply: ShownReply? = none,
) {
  claim if succeeds { not access.has_unseen_reply(old db, user, id, seen_reply) }

  // Just the work that they saw goes, and no request is left that could bring it back.
  claim if succeeds {
    (old db).assignments.row(id)?.details == seen.value
      and db.assignments.differs_only_at(old db.assignments, id)
      and (db.assignments.row(id) is none and db.requests.row(id) is none)
  }

  seen.check_unchanged(access.assignment(db, user, id, :remove).details)
  access.check_reply_was_seen(db, user, id, seen_reply)
  db.assignments.remove(id)
  db.requests.remove(id)
}

// Puts `wanted` on the calendar if there's room for it, and otherwise makes it a request.
pub fn place(edit db: State, now: Moment, id: Str, wanted: SavedAssignment, reason: Remark?) {
  claim succeeds == is_acceptable(old db, now, id, wanted, reason)
  claim if succeeds { is_saved_as_entered(old db, db, id, wanted, reason) }
  claim if succeeds {
    rules.is_in_time(old db, db, now, wanted.term_id, id, wanted.details.work)
      and placing.adds_to_no_gone_night(old db, now, wanted.term_id, id, wanted.details.work)
      and placing.meets_the_invariants(old db, wanted.term_id, wanted.details.work)
  }

  claim identical(db.assignments, old db.assignments)
    or rules.overloads_nobody(old db, db, wanted.term_id)
  claim identical(db.assignments, old db.assignments)
    or (old db).assignments.row(id)?.details.work.subject_id == wanted.details.work.subject_id
    or rules.is_within_limit(db, wanted.term_id, wanted.details.work)

  SavedAssignment { teacher_id, term_id, details, .. } = wanted
  overloads = placing.overloads(db, now, term_id, id, details.work)
  if overloads.is_empty() {
    approver_id = standing_approver(db, id, details)
    db.assignments.put(id, SavedAssignment { teacher_id, term_id, details, approver_id })
    db.requests.remove(id)
    proof placing.saving_overloads_nobody(old db, db, id, db.assignments.row(id) else never)
    proof placing.new_subject_is_within_limit(old db, db, id, db.assignments.row(id) else never)
  } else {
    request = Request { term_id, details, reason: reason else fail over_the_limit(overloads) }
    prove rules.holds(Private(teacher_id, request), request)
    db.requests.put(id, Private(teacher_id, request))
  }

  proof placing.allowed_work_keeps_past_and_invariants(old db, db, now, term_id, id, details.work)
}

// What was entered, with the settings that a save keeps. It's none if one of them is refused.
spec fn as_saved(
  db: State,
  now: Moment,
  id: Str,
  had: [SetNight],
  entered: SavedAssignment,
) -> SavedAssignment? {
  work = try placing.saved_form(db, now, entered.term_id, id, had, entered.details.work)
  SavedAssignment { ..entered, details: Details { ..entered.details, work } }
}

// The same, for what was `typed` over a teacher's latest version of an assignment.
pub spec fn as_edited(
  db: State,
  user: User,
  now: Moment,
  id: Str,
  was: SavedAssignment,
  typed: Entries,
) -> SavedAssignment? {
  entered = SavedAssignment { teacher_id: user.id, term_id: was.term_id, details: typed.details() }
  as_saved(db, now, id, was.details.work.set_nights, entered)
}

// Whether a save would erase no reply, and replace no reason, that its teacher hasn't seen.
pub spec fn has_read_the_latest(
  db: State,
  user: User,
  id: Str,
  reason: Remark?,
  seen_reply: ShownReply?,
  seen_reason: Str,
) -> Bool {
  not access.has_unseen_reply(db, user, id, seen_reply)
    and not replaces_unseen_reason(access.own_request(db, user, id), reason, seen_reason)
}

pub spec fn is_acceptable(
  db: State,
  now: Moment,
  id: Str,
  wanted: SavedAssignment,
  reason: Remark?,
) -> Bool {
  placing.could_be_placed(db, now, wanted.term_id, id, wanted.details.work)
    and (placing.has_room(db, wanted.term_id, id, wanted.details.work) or reason is not none)
}

// Work that there's room for goes on the calendar. Any other becomes a request, and leaves the
// calendar as it was.
pub spec fn is_saved_as_entered(
  before: State,
  after: State,
  id: Str,
  wanted: SavedAssignment,
  reason: Remark?,
) -> Bool {
  SavedAssignment { teacher_id, term_id, details, .. } = wanted
  if placing.has_room(before, term_id, id, details.work) {
    after.assignments.row(id) is some(saved)
      and (saved.teacher_id == teacher_id and saved.term_id == term_id and saved.details == details)
      and after.assignments.differs_only_at(before.assignments, id)
      and after.requests.row(id) is none
  } else {
    after.requests.row(id) is some(stored)
      and stored.owner == teacher_id
      and reason is some(given)
      and rules.holds(stored, Request { term_id, details, reason: given })
      and identical(after.assignments, before.assignments)
  }
}

// An approval is for the work that the coordinator saw, whatever its title.
fn standing_approver(db: State, id: Str, details: Details) -> Text? {
  saved = try db.assignments.get(id)
  if saved.details.work == details.work { saved.approver_id } else { none }
}

fn over_the_limit(overloads: [Overload]) -> CallError {
  names = overloads.map(it => it.group).join(", ")
  calls.invalid("That would take {names} over the limit. Change the dates, or ask for approval.")
}
