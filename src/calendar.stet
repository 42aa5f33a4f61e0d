// The term plan, which every teacher may see.
import server/backend { Now, User }
import ../share/plan { Assignment, ListedTerm, Plan }
import ./access
import ./account
import ./groups
import ./state { SavedAssignment, State }
import ./subjects
import ./terms

// With no `term_id`, this gives the current term's plan, or none if there are no terms.
export query plan(user: User, db: State, now: Now, term_id: Text?) -> Plan? {
  plan_of(db, user, now, term_id else (try current_term(db, now)).id)
}

// In the holidays that's the next term, or the last one if no more have been set up.
fn current_term(db: State, now: Moment) -> ListedTerm? {
  all_terms = terms.all(db)
  all_terms.first_where(it => terms.today(it.term, now) <= it.term.last_day)
    else try all_terms.last()
}

pub fn plan_of(db: State, user: User, now: Moment, term_id: Str) -> Plan {
  term = terms.get(db, term_id)
  assignments = db.assignments_in(term_id).map(((id, saved)) => shown(db, user, id, saved))
  Plan {
    term_id,
    term,
    today: terms.today(term, now),
    all_terms: terms.all(db),
    subjects: subjects.all(db),
    groups: groups.all(db),
    assignments: assignments.sorted_by(it => (it.details.work.start, it.details.work.due)),
  }
}

fn shown(db: State, user: User, id: Str, saved: SavedAssignment) -> Assignment {
  Assignment {
    id,
    details: saved.details,
    subject: subjects.get(db, saved.details.work.subject_id),
    teacher: account.name_of(db, saved.teacher_id),
    approver: saved.approver_id.map(approver_id => account.name_of(db, approver_id)),
    is_mine: access.may(user, :change, saved),
    may_remove: access.may(user, :remove, saved),
  }
}
