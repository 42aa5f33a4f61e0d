// What teachers do with their own assignments.
import calls { CallError, Edit, Seen }
import server/backend { Now, Tx, User }
import ../share/load { Overload }
import ../share/plan { Details, Plan }
import ./access
import ./calendar
import ./placing
import ./state { SavedAssignment, State }

// What the editor starts from.
pub data Opened { details: Details, plan: Plan }

export query open(user: User, db: State, now: Now, id: Text) -> Opened {
  saved = access.assignment(db, user, id, :change)
  Opened { details: saved.details, plan: calendar.plan_of(db, user, now, saved.term_id) }
}

export mutation add(
  user: User,
  edit db: State,
  edit tx: Tx,
  term_id: Text,
  details: Details,
) -> Text {
  id = tx.new_id()
  if db.assignments.has(id) { panic("a new id is never in use") }
  place(edit db, tx.now, id, SavedAssignment { teacher_id: user.id, term_id, details })
  id
}

export mutation update(
  user: User,
  edit db: State,
  edit tx: Tx,
  id: Text,
  change: Edit<Details>,
) -> Details {
  saved = access.assignment(db, user, id, :change)
  details = change.over(saved.details)
  place(edit db, tx.now, id, SavedAssignment { ..saved, details })
  details
}

export mutation remove(user: User, edit db: State, id: Text, seen: Seen<Details>) {
  seen.check_unchanged(access.assignment(db, user, id, :remove).details)
  db.assignments.remove(id)
}

fn place(edit db: State, now: Moment, id: Str, wanted: SavedAssignment) {
  overloads = placing.overloads(db, now, wanted.term_id, id, wanted.details.work)
  if not overloads.is_empty() { fail over_the_limit(overloads) }
  db.assignments.put(id, wanted)
}

fn over_the_limit(overloads: [Overload]) -> CallError {
  names = overloads.map(it => it.group).join(", ")
  calls.invalid("That would take {names} over the limit. Change the dates, or ask for approval.")
}
