// The term plan, which every teacher may see.
import server/backend { Now, User }
import ../share/plan { Assignment, ListedTerm, Plan }
import ../share/planner { Placed }
import ./access
import ./account
import ./groups
import ./state { SavedAssignment, State }
import ./subjects
import ./terms

// With no `term_id`, this gives the current term's plan, or none if there are no terms.
export query plan(user: User, db: State, now: Now, term_id: Text?) -> Plan? {
  claim if succeeds and result is some(sent) {
    is_plan_of(sent, db, now, term_id else sent.term_id)
  }

  plan_of(db, user, now, term_id else (try current_term(db, now)).id)
}

// In the holidays that's the next term, or the last one if no more have been set up.
fn current_term(db: State, now: Moment) -> ListedTerm? {
  all_terms = terms.all(db)
  all_terms.first_where(it => terms.today(it.term, now) <= it.term.last_day)
    else try all_terms.last()
}

pub fn plan_of(db: State, user: User, now: Moment, term_id: Str) -> Plan {
  claim if succeeds { is_plan_of(result, db, now, term_id) }

  term = terms.get(db, term_id)
  assignments = db.assignments_in(term_id).map(((id, saved)) => shown(db, user, id, saved))
  spec by_id = assignments
  in_order = assignments.sorted_by(it => (it.details.work.start, it.details.work.due))
  prove by_id.map(it => Placed { id: it.id, work: it.details.work }) == db.placed_work(term_id)
  proof permutation_map(in_order, by_id, it => Placed { id: it.id, work: it.details.work })
  Plan {
    term_id,
    term,
    today: terms.today(term, now),
    all_terms: terms.all(db),
    subjects: subjects.all(db),
    groups: groups.all(db),
    assignments: in_order,
  }
}

// Whether `sent` has the saved term, every group, and each of the term's assignments once.
pub spec fn is_plan_of(sent: Plan, db: State, now: Moment, term_id: Str) -> Bool {
  placed = sent.assignments.map(it => Placed { id: it.id, work: it.details.work })
  sent.term_id == term_id
    and db.terms.row(term_id)?.term == sent.term
    and sent.today == terms.today(sent.term, now)
    and sent.groups == groups.all(db)
    and is_permutation(placed, db.placed_work(term_id))
}

fn shown(db: State, user: User, id: Str, saved: SavedAssignment) -> Assignment {
  claim if succeeds { result.id == id and result.details == saved.details }

  // The stacked bars go by this subject, and the warnings by the one in the details.
  claim if succeeds { result.subject.id == saved.details.work.subject_id }

  Assignment {
    id,
    details: saved.details,
    subject: subjects.get(db, saved.details.work.subject_id),
    teacher: account.name_of(db, saved.teacher_id),
    approver: saved.approver_id.map(approver_id => account.name_of(db, approver_id)),
    is_mine: access.may(user, :change, saved),
    may_remove: access.may(user, :remove, saved),
  }
}
