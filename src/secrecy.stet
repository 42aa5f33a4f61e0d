// Proofs that a teacher can't tell whether a colleague has a request, or what it says. Each makes a
// call, adds, replaces or removes a colleague's request, and makes the call again. Nothing runs
// them.
import server/backend { Now, User }
import server/private_rows { Private }
import ../share/paging { PageNumber }
import ./access
import ./assignments
import ./calendar
import ./requests
import ./roles
import ./state { Request, State }

pub data Secret { id: Text, request: Private<Request>? }

// Returns false if `user` may see that request, as it was or as it would be.
fn change_secret(edit db: State, user: User, secret: Secret) -> Bool {
  spec is_own =
    (old db).requests.row(secret.id)?.owner == user.id or secret.request?.owner == user.id
  claim result == not (is_own or roles.is_coordinator(user.role))
  claim if result { identical(db.requests.row(secret.id), secret.request) }
  claim if result {
    identical(access.requests_by(db, user.id), access.requests_by(old db, user.id))
  }

  if roles.is_coordinator(user.role) { return false }
  if db.requests.get(secret.id)?.owner == user.id or secret.request?.owner == user.id {
    return false
  }

  match secret.request {
    some(stored) => db.requests.put(secret.id, stored)
    none => db.requests.remove(secret.id)
  }

  proof leaves_own_requests(old db, db, user.id)
  true
}

proof fn leaves_own_requests(before: State, after: State, user_id: Str) {
  require every id: Text {
    if before.requests.row(id)?.owner == user_id or after.requests.row(id)?.owner == user_id {
      identical(before.requests.row(id), after.requests.row(id))
    }
  }

  claim identical(access.requests_by(after, user_id), access.requests_by(before, user_id))

  (old_rows, new_rows) = (access.requests_by(before, user_id), access.requests_by(after, user_id))
  prove every row in old_rows { identical(after.requests.row(row.0), some(row.1)) }

  prove every row in new_rows { identical(before.requests.row(row.0), some(row.1)) }
  prove every row in new_rows {
    any other in before.requests.entries() { identical(other, row) }
  }

  same_members_sorted(old_rows, new_rows, (a, b) => a.0 < b.0)
}

// A refusal can give a secret away too.
pub type Outcome<T, E> = replied(T) | refused(E)

pub fn outcome<T, E>(call: fn() -> T fails E) -> Outcome<T, E> {
  :replied(call() catch refusal { return :refused(refusal) })
}

pub fn the_calendar_keeps(
  edit db: State,
  user: User,
  secret: Secret,
  now: Now,
  term_id: Text?,
) -> ProofOnly<Bool> fails nothing {
  claim result

  before = outcome(() => calendar.plan(user, db, now, term_id))
  if not change_secret(edit db, user, secret) { return proof_only(true) }
  after = outcome(() => calendar.plan(user, db, now, term_id))
  proof_only(identical(before, after))
}

pub fn the_editor_keeps(
  edit db: State,
  user: User,
  secret: Secret,
  now: Now,
  id: Text,
) -> ProofOnly<Bool> fails nothing {
  claim result

  before = outcome(() => assignments.open(user, db, now, id))
  if not change_secret(edit db, user, secret) { return proof_only(true) }
  after = outcome(() => assignments.open(user, db, now, id))
  proof_only(identical(before, after))
}

pub fn the_counts_keep(edit db: State, user: User, secret: Secret, now: Now) -> ProofOnly<Bool>
    fails nothing {
  claim result

  before = outcome(() => requests.counts(user, db, now))
  if not change_secret(edit db, user, secret) { return proof_only(true) }
  after = outcome(() => requests.counts(user, db, now))
  proof_only(identical(before, after))
}

pub fn own_requests_keep(
  edit db: State,
  user: User,
  secret: Secret,
  now: Now,
  page: PageNumber,
) -> ProofOnly<Bool> fails nothing {
  claim result

  before = outcome(() => requests.mine(user, db, now, page))
  if not change_secret(edit db, user, secret) { return proof_only(true) }
  after = outcome(() => requests.mine(user, db, now, page))
  proof_only(identical(before, after))
}

pub fn the_waitlist_keeps(
  edit db: State,
  user: User,
  secret: Secret,
  now: Now,
  term_id: Text,
) -> ProofOnly<Bool> fails nothing {
  claim result

  before = outcome(() => requests.waitlist(user, db, now, term_id))
  if not change_secret(edit db, user, secret) { return proof_only(true) }
  after = outcome(() => requests.waitlist(user, db, now, term_id))
  proof_only(identical(before, after))
}
