// Proofs that a request counts for nothing while it's only pencilled in, even to someone who may
// see it. Each makes a call, replaces all the requests, and makes the call again. Nothing runs
// them.
import server/backend { Now, User }
import ../../share/work { Work }
import ../calendar
import ../placing
import ../secrecy { outcome }
import ../state { State }

// The page works out every chart, suggested date and fit, and the editor's warning, from the plan.
pub fn the_plan_ignores_requests(
  edit db: State,
  other: State,
  user: User,
  now: Now,
  term_id: Text,
) -> ProofOnly<Bool> fails nothing {
  claim result

  before = outcome(() => calendar.plan_of(db, user, now, term_id))
  db.requests = copy other.requests
  after = outcome(() => calendar.plan_of(db, user, now, term_id))
  proof_only(identical(before, after))
}

// These are the warnings on a request's card, and decide whether a save needs approval.
pub fn overloads_ignore_requests(
  edit db: State,
  other: State,
  now: Now,
  term_id: Text,
  id: Text,
  work: Work,
) -> ProofOnly<Bool> fails nothing {
  claim result

  before = outcome(() => placing.overloads(db, now, term_id, id, work))
  db.requests = copy other.requests
  after = outcome(() => placing.overloads(db, now, term_id, id, work))
  proof_only(identical(before, after))
}
