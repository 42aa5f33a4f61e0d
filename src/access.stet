// Who may see and do what. Everyone who is signed in may see the calendar, and an export that takes
// `Staff` is only for coordinators. Every other test of who the user is belongs here.
import calls
import server/backend { User }
import ./account
import ./roles
import ./state { SavedAssignment, State }

pub type Action = change | remove

pub fn may(user: User, action: Action, saved: SavedAssignment) -> Bool {
  claim if action is :change { result == (saved.teacher_id == user.id) }

  permits(
    action,
    is_own: saved.teacher_id == user.id,
    is_coordinator: roles.is_coordinator(user.role),
  )
}

table permits(action: Action, is_own: Bool, is_coordinator: Bool) -> Bool {
  _       | true | _    => true
  :remove | _    | true => true
  _       | _    | _    => false
}

// Returns the assignment if `user` may do `action` to it.
pub fn assignment(db: State, user: User, id: Str, action: Action) -> SavedAssignment {
  saved = db.assignments.get(id) else fail calls.not_found("That assignment has been removed.")
  if not may(user, action, saved) {
    fail calls.forbidden(
      "That's {account.name_of(db, saved.teacher_id)}'s assignment, so you can't {action.name} it."
    )
  }

  saved
}
