// Decides whether some work can go on the calendar, from the rows as they're saved.
import calls
import ../share/load { Overload }
import ../share/planner { Placed, Planner }
import ../share/work { Work }
import ./groups
import ./state { State }
import ./terms

// Returns the groups that would be overloaded if the assignment `id` became `work`. It fails if no
// approval could allow that work.
pub fn overloads(db: State, now: Moment, term_id: Str, id: Str, work: Work) -> List<Overload> {
  if not db.subjects.has(work.subject_id) { fail calls.invalid("That subject has been removed.") }

  planner = planner_for(db, now, term_id, id)
  if planner.problem(work) is some(problem) { fail calls.invalid("{problem.message}") }
  planner.room.overloads(work)
}

fn planner_for(db: State, now: Moment, term_id: Str, id: Str) -> Planner {
  term = terms.get(db, term_id)
  placed = db.assignments_in(term_id).map(row => Placed { id: row.0, work: row.1.details.work })
  Planner(term, terms.today(term, now), groups.all(db).map(it => it.group), placed, id)
}
