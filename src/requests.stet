// Requests to go over the limit. A teacher makes one by saving an assignment with a reason.
import calls { Seen }
import time { Date }
import unicode
import server/backend { Now, Staff, Tx, User }
import server/private_rows { Private }
import ../share/load { Overload }
import ../share/paging { PageNumber }
import ../share/pencilling { Pencilled, Waitlist }
import ../share/plan { Details, Remark, ShownReply }
import ../share/work { Work }
import ./access { OpenRequest }
import ./account
import ./placing
import ./rules
import ./state { Request, SavedAssignment, State }
import ./terms

// All that a decision depends on. The page passes this back, so nobody decides on stale figures.
pub data ShownRequest {
  key id: Text,
  teacher: Text,
  term_id: Text,
  details: Details,
  subject: Text,
  reason: Text,
  refusal: ShownReply?,
  current: Work?,       // Where the assignment is now, if it's on the calendar.
  moved: Work? = none,  // What an approval would save, if nights have gone since it was asked.
  overloads: List<Overload> = [],
  problem: Text? = none,  // Why it can't be approved any more.
}

fn shown(db: State, now: Moment, opened: OpenRequest) -> ShownRequest {
  OpenRequest { id, teacher_id, request } = opened
  var described = ShownRequest {
    id,
    teacher: account.name_of(db, teacher_id),
    term_id: request.term_id,
    details: request.details,
    subject: db.subjects.get(request.details.work.subject_id)?.name else "Removed subject",
    reason: request.reason,
    refusal: request.reply(),
    current: db.assignments.get(id)?.details.work,
  }

  // A declined request shows what it would do if it were asked for again as it is.
  work = match placing.approval_today(db, now, id, request) {
    :saves(work) => work
    :declined => request.details.work
    :impossible(why) => return ShownRequest { ..described, problem: why }
  }

  described.overloads = placing.overloads(db, now, request.term_id, id, work) catch problem {
    return ShownRequest { ..described, problem: problem.message }
  }

  if work != request.details.work { described.moved = work }
  described
}

export query mine(user: User, db: State, now: Now, page: PageNumber = 1) -> List<ShownRequest> {
  claim if succeeds { result.size <= paging.page_size }

  paging.page_of(access.own_requests(db, user), page).map(opened => shown(db, now, opened))
}

// The most urgent comes first, since a request loses nights once its start date has passed.
export query waiting(
  staff: Staff,
  db: State,
  now: Now,
  page: PageNumber = 1,
) -> List<ShownRequest> {
  claim if succeeds { result.size <= paging.page_size }

  queue = access.requests_to_answer(db, staff.id, staff.role)
    .sorted_by(opened => opened.request.details.work.start)
  paging.page_of(queue, page).map(opened => shown(db, now, opened))
}

// The term's requests that could be approved today. A teacher gets only their own, as everywhere.
export query waitlist(user: User, db: State, now: Now, term_id: Text) -> Waitlist {
  spec visible = access.visible_requests(db, user.id, user.role)
  claim if succeeds {
    db.terms.row(term_id) is some(saved)
      and (result.nights == saved.term.nights() and result.today == terms.today(saved.term, now))
  }

  claim if succeeds {
    every it in result.requests {
      any opened in visible { is_pencilled_as(db, now, term_id, result.nights, opened, it) }
    }
  }

  claim if succeeds {
    every opened in visible {
      if could_be_approved(db, now, term_id, opened) {
        any it in result.requests { it.id == opened.id }
      }
    }
  }

  queue = access.visible_requests(db, user.id, user.role)
    .sorted_by(it => place_in_list(it.request.details))
  waitlist_of(db, now, term_id, queue)
}

fn place_in_list(asked: Details) -> (Date, Text) {
  (asked.work.start, unicode.name_key(asked.title))
}

fn waitlist_of(db: State, now: Moment, term_id: Str, queue: [OpenRequest]) -> Waitlist {
  spec listed = queue.filter(opened => could_be_approved(db, now, term_id, opened))
  claim if succeeds {
    result.requests.size == listed.size and every k, it in result.requests {
      is_pencilled_as(db, now, term_id, result.nights, listed[k], it)
    }
  }

  term = terms.get(db, term_id)
  nights = term.nights()
  requests = queue.filter_map(opened => pencilled(db, now, term_id, nights, opened))
  Waitlist { today: terms.today(term, now), nights, requests }
}

fn pencilled(
  db: State,
  now: Moment,
  term_id: Str,
  nights: [Date],
  opened: OpenRequest,
) -> Pencilled? {
  claim (result is not none) == could_be_approved(db, now, term_id, opened)
  claim if result is some(it) { is_pencilled_as(db, now, term_id, nights, opened, it) }

  OpenRequest { id, teacher_id, request } = opened
  if request.term_id != term_id { return none }
  :saves(work) = placing.approval_today(db, now, id, request) else return none
  Pencilled {
    id,
    teacher: account.name_of(db, teacher_id),
    title: request.details.title,
    subject_id: work.subject_id,
    minutes: work.spread(nights),
  }
}

pub spec fn could_be_approved(db: State, now: Moment, term_id: Str, opened: OpenRequest) -> Bool {
  opaque

  opened.request.term_id == term_id
    and opened.request.refusal is none
    and placing.as_approved(db, now, term_id, opened.id, opened.request.details.work) returns _
}

// Whether `it` is that request, with the minutes that `approve` would put on each of `nights`.
spec fn is_pencilled_as(
  db: State,
  now: Moment,
  term_id: Str,
  nights: [Date],
  opened: OpenRequest,
  it: Pencilled,
) -> Bool {
  could_be_approved(db, now, term_id, opened)
    and placing.as_approved(db, now, term_id, opened.id, opened.request.details.work) returns work
    and (it.id == opened.id and it.teacher == account.name_of(db, opened.teacher_id))
    and (it.title == opened.request.details.title and it.subject_id == work.subject_id)
    and it.minutes == work.spread(nights)
}

// How many requests need this user's attention, and how many they've made.
pub data Counts { to_answer: Size, declined: Size, unapprovable: Size, own: Size }

export query counts(user: User, db: State, now: Now) -> Counts {
  own = access.own_requests(db, user)
  Counts {
    to_answer: access.requests_to_answer(db, user.id, user.role).size,
    declined: own.count(opened => opened.request.refusal is not none),
    unapprovable: own.count(
      it => placing.approval_today(db, now, it.id, it.request) is :impossible(_)
    ),
    own: own.size,
  }
}

export mutation approve(staff: Staff, edit db: State, edit tx: Tx, seen: Seen<ShownRequest>) {
  // What goes on the calendar is what the coordinator saw, and it does just the harm that they saw.
  spec asked = seen.value
  spec work = asked.moved else asked.details.work
  claim if succeeds {
    db.assignments.row(asked.id) is some(saved)
      and (saved.term_id == asked.term_id and saved.details == Details { ..asked.details, work })
      and db.assignments.differs_only_at(old db.assignments, asked.id)
      and placing.overloads(old db, tx.now, asked.term_id, asked.id, work) == asked.overloads
  }

  // It's what was asked for, as far as the nights that have gone allow.
  claim if succeeds {
    access.request_to_answer(old db, staff, asked.id).request.details == asked.details
      and (old db).terms.row(asked.term_id) is some(saved)
      and rules.is_as_asked(saved.term, terms.today(saved.term, tx.now), asked.details.work, work)
  }

  claim if succeeds {
    rules.is_in_time(old db, db, tx.now, asked.term_id, asked.id, work)
      and placing.adds_to_no_gone_night(old db, tx.now, asked.term_id, asked.id, work)
      and placing.meets_the_invariants(old db, asked.term_id, work)
  }

  opened = access.request_to_answer(db, staff, seen.value.id)
  latest = shown(db, tx.now, opened)
  if latest.problem is some(problem) { fail calls.invalid("{problem}") }
  seen.check_unchanged(latest)

  Request { term_id, details, .. } = opened.request
  approved = SavedAssignment {
    teacher_id: opened.teacher_id,
    term_id,
    details: Details { ..details, work: latest.moved else details.work },
    approver_id: tx.user_id,
  }

  db.assignments.put(opened.id, approved)
  db.requests.remove(opened.id)
  proof placing.allowed_work_keeps_past_and_invariants(
    old db,
    db,
    tx.now,
    asked.term_id,
    asked.id,
    work,
  )
}

export mutation decline(
  staff: Staff,
  edit db: State,
  edit tx: Tx,
  seen: Seen<ShownRequest>,
  refusal: Remark,
) {
  opened = access.request_to_answer(db, staff, seen.value.id)
  seen.check_unchanged(shown(db, tx.now, opened))
  declined = Request { ..opened.request, refusal, refusal_id: tx.new_id() }
  db.requests.put(opened.id, Private(opened.teacher_id, declined))
}

export mutation withdraw(
  user: User,
  edit db: State,
  id: Text,
  seen: Seen<Details>,
  seen_reply: ShownReply? = none,
) {
  claim if succeeds { not access.has_unseen_reply(old db, user, id, seen_reply) }

  request = access.own_request(db, user, id) else fail access.request_is_gone()
  seen.check_unchanged(request.details)
  access.check_reply_was_seen(db, user, id, seen_reply)
  db.requests.remove(id)
}
