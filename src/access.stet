// Who may see and do what. Everyone who is signed in may see the calendar, and an export that takes
// `Staff` is only for coordinators. Every other test of who the user is belongs here.
import calls
import server/backend { Staff, User }
import server/private_rows { Private }
import ../share/plan { ShownReply }
import ./account
import ./roles
import ./state { Request, SavedAssignment, State }

// ## Assignments

pub type Action = change | remove

pub fn may(user: User, action: Action, saved: SavedAssignment) -> Bool {
  claim if action is :change { result == (saved.teacher_id == user.id) }

  permits(
    action,
    is_own: saved.teacher_id == user.id,
    is_coordinator: roles.is_coordinator(user.role),
  )
}

table permits(action: Action, is_own: Bool, is_coordinator: Bool) -> Bool {
  _       | true | _    => true
  :remove | _    | true => true
  _       | _    | _    => false
}

// Returns the assignment if `user` may do `action` to it.
pub fn assignment(db: State, user: User, id: Str, action: Action) -> SavedAssignment {
  saved = db.assignments.get(id) else fail calls.not_found("That assignment has been removed.")
  expect_one_teacher(db, id)
  if not may(user, action, saved) {
    fail calls.forbidden(
      "That's {account.name_of(db, saved.teacher_id)}'s assignment, so you can't {action.name} it."
    )
  }

  saved
}

// A teacher's latest version of an assignment, which is their request if they've made one.
pub fn own_version(db: State, user: User, id: Str) -> SavedAssignment {
  request = own_request(db, user, id) else return assignment(db, user, id, :change)
  expect_one_teacher(db, id)
  SavedAssignment { teacher_id: user.id, term_id: request.term_id, details: request.details }
}

// ## Requests

// This is the only way for an export to look inside a request.
pub fn read_request(user_id: Str, rank: Int, stored: Private<Request>) -> read Request? {
  from stored
  claim (result is not none) == (stored.owner == user_id or roles.is_coordinator(rank))

  reader_id = if roles.is_coordinator(rank) { stored.owner[..] } else { user_id }
  stored.read(private_rows.read_as(reader_id))
}

pub data OpenRequest { id: Text, teacher_id: Text, request: Request }

pub fn visible_requests(db: State, user_id: Str, rank: Int) -> List<OpenRequest> {
  claim if not roles.is_coordinator(rank) {
    result == requests_by(db, user_id).filter_map(row => open_row(user_id, rank, row))
  }

  rows = db.requests.all().to_list()
  proof skips_colleagues(rows, user_id, rank)
  rows.filter_map(row => open_row(user_id, rank, row))
}

pub type RequestRow = (Text, Private<Request>)

fn open_row(user_id: Str, rank: Int, row: RequestRow) -> OpenRequest? {
  (id, stored) = row
  OpenRequest { id, teacher_id: stored.owner, request: try read_request(user_id, rank, stored) }
}

pub spec fn requests_by(db: State, user_id: Str) -> List<RequestRow> {
  db.requests.entries().filter(row => row.1.owner == user_id)
}

proof fn skips_colleagues(rows: [RequestRow], user_id: Str, rank: Int) {
  claim if not roles.is_coordinator(rank) {
    rows.filter_map(row => open_row(user_id, rank, row))
      == rows.filter(row => row.1.owner == user_id).filter_map(row => open_row(user_id, rank, row))
  }

  if rows.size > 0 { skips_colleagues(rows[..rows.size - 1], user_id, rank) }
}

pub fn own_requests(db: State, user: User) -> List<OpenRequest> {
  visible_requests(db, user.id, user.role).filter(opened => opened.teacher_id == user.id)
}

pub fn own_request(db: State, user: User, id: Str) -> Request? {
  stored = try db.requests.get(id)
  if stored.owner == user.id { try read_request(user.id, user.role, stored) } else { none }
}

// A reply goes when its request does, so a teacher's call that replaces or removes one calls this.
// `seen` is the reply that was on their screen.
pub fn check_reply_was_seen(db: State, user: User, id: Str, seen: ShownReply?) {
  if own_request(db, user, id)?.reply() is some(latest) and seen != latest {
    fail calls.invalid(
      "The coordinator has replied to your request. Read that, and then try again."
    )
  }
}

pub spec fn has_unseen_reply(db: State, user: User, id: Str, seen: ShownReply?) -> Bool {
  own_request(db, user, id) is some(request)
    and request.refusal is some(text)
    and seen != ShownReply { id: request.refusal_id, text }
}

pub fn requests_to_answer(db: State, user_id: Str, rank: Int) -> List<OpenRequest> {
  if not roles.is_coordinator(rank) { return [] }
  visible_requests(db, user_id, rank).filter(opened => opened.request.refusal is none)
}

pub fn request_to_answer(db: State, staff: Staff, id: Str) -> OpenRequest {
  stored = db.requests.get(id) else fail request_is_gone()
  request = read_request(staff.id, staff.role, stored) else fail request_is_gone()
  if request.refusal is not none { fail request_is_gone() }
  expect_one_teacher(db, id)
  OpenRequest { id, teacher_id: stored.owner, request }
}

pub fn request_is_gone() -> calls.CallError {
  calls.not_found("That request has already been answered or withdrawn.")
}

// `State.invariants` guards this, but a proof starts from any rows at all.
fn expect_one_teacher(db: State, id: Str) {
  if not db.has_one_teacher(id) { panic("a request is for someone else's assignment") }
}
