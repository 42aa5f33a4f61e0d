// The tests behind `State.rules` and `State.invariants`. Each compares the State before a change
// with the State after it, so it holds whichever mutation made the change.
import time { Date }
import server/private_rows { Private }
import ../share/grade { Group }
import ../share/load { Change }
import ../share/plan { Details }
import ../share/term { Term }
import ../share/work { Work }
import ./names
import ./state { Request, SavedAssignment, State }
import ./terms

// A name that's already saved may be kept, even if it would now be refused.
pub fn new_names_are_allowed(before: State, after: State) -> Bool {
  after.names.all_changes(before.names, (id, old_name, new_name) => {
    name = new_name else return true
    old_name == name or names.objection(after, id, name) is none
  })
}

pub fn setup_is_unchanged(before: State, after: State) -> Bool {
  after.terms.all_changes(before.terms, (_, _, _) => false)
    and after.subjects.all_changes(before.subjects, (_, _, _) => false)
    and after.groups.all_changes(before.groups, (_, _, _) => false)
}

pub fn writes_only_own_work(
  before: State,
  after: State,
  now: Moment,
  user_id: Str,
  is_coordinator: Bool,
) -> Bool {
  after.assignments.all_changes(before.assignments, (id, old_row, new_row) => {
    saved = new_row else return true
    if old_row is some(was) and was.teacher_id != saved.teacher_id { return false }
    saved.teacher_id == user_id
      or (is_coordinator and uses_up_request(before, after, now, id, saved))
  })
}

// Whether this user is approving `saved` in this very change.
fn is_approval(
  before: State,
  after: State,
  now: Moment,
  user_id: Str,
  is_coordinator: Bool,
  id: Str,
  saved: SavedAssignment,
) -> Bool {
  is_coordinator and saved.approver_id == user_id and uses_up_request(before, after, now, id, saved)
}

// Whether its teacher's request for just this was waiting for an answer, and is now gone.
fn uses_up_request(
  before: State,
  after: State,
  now: Moment,
  id: Str,
  saved: SavedAssignment,
) -> Bool {
  stored = before.requests.get(id) else return false
  term = after.terms.get(saved.term_id)?.term else return false
  request = contents(stored)
  stored.owner == saved.teacher_id
    and request.refusal is none
    and request.term_id == saved.term_id
    and saved.details.title == request.details.title
    and matches(term, terms.today(term, now), request.details.work, saved.details.work)
    and not after.requests.has(id)
}

// A start that has passed may have become today, and other rules say what gone nights get.
pub spec fn is_as_asked(term: Term, today: Date, asked: Work, work: Work) -> Bool {
  opaque

  (work.subject_id == asked.subject_id and work.due == asked.due and work.minutes == asked.minutes)
    and (work.start == asked.start or (asked.start < work.start and work.start == today))
    and every day: Date {
      if term.includes(day) and day >= today and work.covers(day) {
        work.setting(day) == asked.setting(day)
      }
    }
}

fn matches(term: Term, today: Date, asked: Work, work: Work) -> Bool {
  claim result == is_as_asked(term, today, asked, work)

  (work.subject_id == asked.subject_id and work.due == asked.due and work.minutes == asked.minutes)
    and (work.start == asked.start or (asked.start < work.start and work.start == today))
    and term.days()
      .all(day => day < today or not work.covers(day) or work.setting(day) == asked.setting(day))
}

fn contents(stored: Private<Request>) -> Request {
  stored.read(private_rows.read_as(stored.owner)) else never
}

// This is only for proofs, so no export can read a request through it.
pub spec fn holds(stored: Private<Request>, request: Request) -> Bool {
  contents(stored) == request
}

pub fn removes_only_own_work(before: State, after: State, user_id: Str) -> Bool {
  after.assignments.all_changes(before.assignments, (_, old_row, new_row) => {
    new_row is not none or old_row?.teacher_id == user_id
  })
}

// An approval is either a coordinator's answer to a request, or kept by work that hasn't changed.
pub fn approvals_are_real(
  before: State,
  after: State,
  now: Moment,
  user_id: Str,
  is_coordinator: Bool,
) -> Bool {
  after.assignments.all_changes(before.assignments, (id, old_row, new_row) => {
    saved = new_row else return true
    approver_id = saved.approver_id else return true
    if is_approval(before, after, now, user_id, is_coordinator, id, saved) { return true }

    was = old_row else return false
    was.approver_id == approver_id and was.details.work == saved.details.work
  })
}

pub fn requests_are_real(before: State, after: State, user_id: Str, is_coordinator: Bool) -> Bool {
  after.requests.all_changes(before.requests, (_, old_row, new_row) => {
    stored = new_row else return is_coordinator or old_row?.owner == user_id
    if old_row is some(was) and was.owner != stored.owner { return false }

    request = contents(stored)
    if stored.owner == user_id and (request.refusal is none or is_retitling(old_row, stored)) {
      return true
    }

    if request.refusal is none { return false }
    is_coordinator
      and old_row is some(asked)
      and request
        == Request { ..contents(asked), refusal: request.refusal, refusal_id: request.refusal_id }
  })
}

// Whether a request is what it was, apart from its title.
pub fn is_retitling(old_row: Private<Request>?, stored: Private<Request>) -> Bool {
  (was, request) = (contents(old_row else return false), contents(stored))
  request == Request { ..was, details: Details { ..was.details, title: request.details.title } }
}

// This adds up the saved rows, and doesn't ask the planner, so that it can catch a mistake there.
// Only an approval that's being given now lets work off, and not one that it already had.
pub fn keeps_to_the_limit(
  before: State,
  after: State,
  now: Moment,
  user_id: Str,
  is_coordinator: Bool,
) -> Bool {
  after.assignments.all_changes(before.assignments, (id, _, new_row) => {
    saved = new_row else return true
    is_approval(before, after, now, user_id, is_coordinator, id, saved)
      or no_night_is_pushed_over(before, after, saved.term_id)
  })
}

// A night needn't get heavier for work that nobody approved to end up over the limit.
pub fn new_subjects_fit(
  before: State,
  after: State,
  now: Moment,
  user_id: Str,
  is_coordinator: Bool,
) -> Bool {
  after.assignments.all_changes(before.assignments, (id, old_row, new_row) => {
    (some(was), some(saved)) = (old_row, new_row) else return true
    work = saved.details.work
    work.subject_id == was.details.work.subject_id
      or is_approval(before, after, now, user_id, is_coordinator, id, saved)
      or is_on_no_heavy_night(after, saved.term_id, work)
  })
}

// Whether each night that has some of `work` is within the limit, for every group that takes it.
pub spec fn is_within_limit(db: State, term_id: Str, work: Work) -> Bool {
  opaque

  term = db.terms.row(term_id)?.term else return false
  every id: Text {
    if db.groups.row(id) is some(saved) {
      has_time_for(saved.group, work, db.saved_work(term_id), term.nights(), term.nightly_limit)
    }
  }
}

spec fn has_time_for(group: Group, work: Work, all: [Work], nights: [Date], limit: Int) -> Bool {
  not group.takes(work.subject_id) or every i in 0..nights.size {
    work.share_on(nights, i) == 0 or load.minutes_on(group, all, nights, i) <= limit
  }
}

fn is_on_no_heavy_night(db: State, term_id: Str, work: Work) -> Bool {
  claim result == is_within_limit(db, term_id, work)

  term = db.terms.get(term_id)?.term else return false
  (works, nights) = (db.works_in(term_id), term.nights())
  groups = db.groups.all().values()
  prove is_within_limit(db, term_id, work) == (every saved in groups {
    has_time_for(saved.group, work, works, nights, term.nightly_limit)
  }) by {
    unfold is_within_limit(db, term_id, work)
  }

  (shares, loads) =
    (work.spread(nights), load.nightly_for_each(groups.map(it => it.group), works, nights))
  for g, saved in groups {
    if saved.group.takes(work.subject_id) and not fits_in(shares, loads[g], term.nightly_limit) {
      return false
    }
  }

  true
}

fn fits_in(shares: [Int], totals: [Int], limit: Int) -> Bool {
  require shares.size == totals.size
  claim result == (every i in 0..totals.size { shares[i] <= 0 or totals[i] <= limit })

  for i, minutes in totals {
    if shares[i] > 0 and minutes > limit { return false }
  }

  true
}

// Whether every group's every night in the term ends up within the limit, or no heavier than it
// was.
pub spec fn overloads_nobody(before: State, after: State, term_id: Str) -> Bool {
  opaque

  term = after.terms.row(term_id)?.term else return false
  after.spares_every_group(Change {
    nights: term.nights(),
    limit: term.nightly_limit,
    before: before.saved_work(term_id),
    after: after.saved_work(term_id),
  })
}

fn no_night_is_pushed_over(before: State, after: State, term_id: Str) -> Bool {
  claim result == overloads_nobody(before, after, term_id)

  term = after.terms.get(term_id)?.term else return false
  (old_works, new_works, nights) =
    (before.works_in(term_id), after.works_in(term_id), term.nights())
  spec change = Change { nights, limit: term.nightly_limit, before: old_works, after: new_works }
  prove overloads_nobody(before, after, term_id) == after.spares_every_group(change) by {
    unfold overloads_nobody(before, after, term_id)
  }

  groups = after.groups.all().values()
  prove after.spares_every_group(change)
    == (every saved in groups { not change.overloads(saved.group) })
  are_spared(groups.map(it => it.group), nights, term.nightly_limit, old_works, new_works)
}

fn are_spared(groups: [Group], nights: [Date], limit: Int, before: [Work], after: [Work]) -> Bool {
  claim result
    == (every group in groups { not Change { nights, limit, before, after }.overloads(group) })

  old_loads = load.nightly_for_each(groups, before, nights)
  for g, totals in load.nightly_for_each(groups, after, nights) {
    if not is_spared(old_loads[g], totals, limit) { return false }
  }

  true
}

fn is_spared(before: [Int], after: [Int], limit: Int) -> Bool {
  require before.size == after.size
  claim result == (every i in 0..after.size { after[i] <= limit or after[i] <= before[i] })

  for i, minutes in after {
    if minutes > limit and minutes > before[i] { return false }
  }

  true
}

// `now` is the time of the change itself, so it doesn't matter what time a mutation went by.
pub fn starts_in_time(before: State, after: State, now: Moment) -> Bool {
  after.assignments.all_changes(before.assignments, (id, _, new_row) => {
    saved = new_row else return true
    may_start(before, after, now, saved.term_id, id, saved.details.work)
  })
    and after.requests.all_changes(before.requests, (id, old_row, new_row) => {
      stored = new_row else return true
      request = contents(stored)
      request.refusal is not none
        or is_retitling(old_row, stored)
        or may_start(before, after, now, request.term_id, id, request.details.work)
    })
}

// Whether `work` starts today or later, or else keeps the start, the subject and the gone
// nights of the assignment `id`.
pub spec fn is_in_time(
  before: State,
  after: State,
  now: Moment,
  term_id: Str,
  id: Str,
  work: Work,
) -> Bool {
  opaque

  term = after.terms.row(term_id)?.term else return false
  row = before.assignments.row(id)
  today = terms.today(term, now)
  work.start >= today
    or (row?.term_id == term_id and work.keeps_past(today, term.nights(), row?.details.work))
}

fn may_start(before: State, after: State, now: Moment, term_id: Str, id: Str, work: Work) -> Bool {
  claim result == is_in_time(before, after, now, term_id, id, work)

  term = after.terms.get(term_id)?.term else return false
  today = terms.today(term, now)
  if work.start >= today { return true }

  begun = before.assignments.get(id) else return false
  begun.term_id == term_id and has_same_past(today, term.nights(), begun.details.work, work)
}

fn has_same_past(today: Date, nights: [Date], was: Work, work: Work) -> Bool {
  claim result == work.keeps_past(today, nights, was)

  if work.subject_id != was.subject_id or work.start != was.start { return false }
  had = was.spread(nights)
  for i, minutes in work.spread(nights) {
    if nights[i] < today and minutes != had[i] { return false }
  }

  true
}

// Students can't do work on a night that has gone, so minutes there would only hide an overload.
pub fn spares_the_past(before: State, after: State, now: Moment) -> Bool {
  after.assignments.all_changes(before.assignments, (_, old_row, new_row) => {
    saved = new_row else return true
    term = after.terms.get(saved.term_id)?.term else return false
    was = if old_row?.term_id == saved.term_id { old_row?.details.work } else { none }
    adds_nothing_before(terms.today(term, now), term.nights(), was, saved.details.work)
  })
}

fn adds_nothing_before(today: Date, nights: [Date], was: Work?, work: Work) -> Bool {
  claim result == not work.adds_before(today, nights, was)

  had = if was is some(begun) and begun.subject_id == work.subject_id {
    begun.spread(nights)
  } else {
    List.filled(nights.size, 0)
  }

  for i, minutes in work.spread(nights) {
    if nights[i] < today and minutes > had[i] { return false }
  }

  true
}

// This can be broken by changing an assignment, or by changing or removing its term.
pub fn work_has_nights(before: State, after: State) -> Bool {
  after.assignments.all_new_values(
    before.assignments,
    saved => (saved.term_id, saved.details.work),
    ((term_id, work)) => has_nights(after, term_id, work),
  )
    and after.terms.all_changes(before.terms, (id, _, _) => {
      after.assignments_in(id)
        .all(((_, saved)) => has_nights(after, saved.term_id, saved.details.work))
    })
}

fn has_nights(db: State, term_id: Str, work: Work) -> Bool {
  db.terms.get(term_id) is some(row) and row.term.has_nights_for(work)
}

// So no change to a term can leave the unset nights with less than nothing.
pub fn settings_are_within_totals(before: State, after: State) -> Bool {
  after.assignments.all_new_values(
    before.assignments,
    saved => saved.details.work,
    work => work.set_minutes() <= work.minutes,
  )
}

pub fn used_subjects_exist(before: State, after: State) -> Bool {
  State { subjects, groups, assignments, .. } = after
  groups.all_new_values(
    before.groups,
    saved => saved.group.subject_ids,
    ids => ids.all(id => subjects.has(id)),
  )
    and assignments.all_new_values(
      before.assignments,
      saved => saved.details.work.subject_id,
      id => subjects.has(id),
    )
    and subjects.all_changes(
      before.subjects,
      (id, _, _) => subjects.has(id) or not uses_subject(after, id),
    )
}

fn uses_subject(db: State, id: Str) -> Bool {
  db.assignments.count_by(it => it.subject, id) > 0
    or db.groups.all().values().any(saved => saved.group.takes(id))
}

pub fn requests_match_work(before: State, after: State) -> Bool {
  after.requests.all_changes(before.requests, (id, _, _) => after.has_one_teacher(id))
    and after.assignments.all_changes(before.assignments, (id, _, _) => after.has_one_teacher(id))
}
