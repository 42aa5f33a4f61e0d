// Proofs about pencilled requests that take more than one call. Nothing runs them.
import calls { Seen }
import server/backend { Now, Staff, Tx, User }
import ../../share/work { Work }
import ../access
import ../calendar
import ../placing
import ../requests { ShownRequest }
import ../secrecy { outcome }
import ../state { State }

// An approval saves just the work that `requests.waitlist` spreads for that request.
pub fn approval_saves_the_pencilled_work(
  edit db: State,
  staff: Staff,
  edit tx: Tx,
  seen: Seen<ShownRequest>,
) {
  claim if succeeds {
    opened = access.request_to_answer(old db, staff, seen.value.id)
    (term_id, asked) = (opened.request.term_id, opened.request.details.work)
    requests.could_be_approved(old db, tx.now, term_id, opened)
      and db.assignments.row(opened.id)?.details.work
        == placing.as_approved(old db, tx.now, term_id, opened.id, asked)
  }

  requests.approve(staff, edit db, edit tx, seen)
}

// Replacing all the requests leaves the plan as it was, even for someone who may see them. The page
// works out every chart, suggested date and fit, and the editor's warning, from that.
pub fn the_plan_ignores_requests(
  edit db: State,
  other: State,
  user: User,
  now: Now,
  term_id: Text,
) -> ProofOnly<Bool> fails nothing {
  claim result

  before = outcome(() => calendar.plan_of(db, user, now, term_id))
  db.requests = copy other.requests
  after = outcome(() => calendar.plan_of(db, user, now, term_id))
  proof_only(identical(before, after))
}

// These are the warnings on a request's card, and decide whether a save needs approval.
pub fn overloads_ignore_requests(
  edit db: State,
  other: State,
  now: Now,
  term_id: Text,
  id: Text,
  work: Work,
) -> ProofOnly<Bool> fails nothing {
  claim result

  before = outcome(() => placing.overloads(db, now, term_id, id, work))
  db.requests = copy other.requests
  after = outcome(() => placing.overloads(db, now, term_id, id, work))
  proof_only(identical(before, after))
}
