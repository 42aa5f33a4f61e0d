// What teachers do with their own assignments. If one would overload a group, saving it with a
// `reason` asks a coordinator for approval, and saving it without one is refused.
import calls { CallError, Edit, Seen }
import server/backend { Now, Tx, User }
import server/private_rows { Private }
import ../share/load { Overload }
import ../share/plan { Details, Plan, Remark }
import ./access
import ./calendar
import ./placing
import ./rules
import ./state { Request, SavedAssignment, State }

// What the editor starts from.
pub data Opened { details: Details, reason: Text, plan: Plan }

export query open(user: User, db: State, now: Now, id: Text) -> Opened {
  saved = access.own_version(db, user, id)
  reason = access.own_request(db, user, id)?.reason else ""
  Opened { details: saved.details, reason, plan: calendar.plan_of(db, user, now, saved.term_id) }
}

export mutation add(
  user: User,
  edit db: State,
  edit tx: Tx,
  term_id: Text,
  details: Details,
  reason: Remark?,
) -> Text {
  id = tx.new_id()
  if db.assignments.has(id) or db.requests.has(id) { panic("a new id is never in use") }
  place(edit db, tx.now, id, SavedAssignment { teacher_id: user.id, term_id, details }, reason)
  id
}

export mutation update(
  user: User,
  edit db: State,
  edit tx: Tx,
  id: Text,
  change: Edit<Details>,
  reason: Remark?,
) -> Details {
  saved = access.own_version(db, user, id)
  details = change.over(saved.details)
  place(edit db, tx.now, id, SavedAssignment { ..saved, details }, reason)
  details
}

export mutation remove(user: User, edit db: State, id: Text, seen: Seen<Details>) {
  seen.check_unchanged(access.assignment(db, user, id, :remove).details)
  db.assignments.remove(id)
  db.requests.remove(id)
}

fn place(edit db: State, now: Moment, id: Str, wanted: SavedAssignment, reason: Remark?) {
  claim identical(db.assignments, old db.assignments)
    or rules.overloads_nobody(old db, db, wanted.term_id)

  SavedAssignment { teacher_id, term_id, details, .. } = wanted
  overloads = placing.overloads(db, now, term_id, id, details.work)
  if overloads.is_empty() {
    approver_id = standing_approver(db, id, details)
    db.assignments.put(id, SavedAssignment { teacher_id, term_id, details, approver_id })
    db.requests.remove(id)
    proof placing.saving_overloads_nobody(old db, db, id, db.assignments.row(id) else never)
  } else {
    request = Request { term_id, details, reason: reason else fail over_the_limit(overloads) }
    db.requests.put(id, Private(teacher_id, request))
  }
}

// An approval is for the work that the coordinator saw, whatever its title.
fn standing_approver(db: State, id: Str, details: Details) -> Text? {
  saved = try db.assignments.get(id)
  if saved.details.work == details.work { saved.approver_id } else { none }
}

fn over_the_limit(overloads: [Overload]) -> CallError {
  names = overloads.map(it => it.group).join(", ")
  calls.invalid("That would take {names} over the limit. Change the dates, or ask for approval.")
}
